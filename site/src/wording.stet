// Puts numbers, names and lists into words.
import ./cast { name_of }
import ./fact { Count, Fact }
import ./sticks { Pair }

// Joins words as in "Ada, Bram and Cora".
pub fn listed(words: [Text]) -> Text {
  if words.size < 2 { return words.join("") }
  "{words[..words.size - 1].join(", ")} and {words[words.size - 1]}"
}

pub fn sticks_phrase(sticks: Int) -> Text {
  if sticks == 0 { "no sticks" } else { sticks.with_noun("stick", "sticks") }
}

pub fn amount(fact: Fact) -> Text {
  if fact.low == 0 and fact.high is none { return "not known" }
  high = fact.high else return "at least {sticks_phrase(fact.low)}"
  if high == 0 { return "no sticks" }
  if high == fact.low { return "exactly {sticks_phrase(high)}" }
  if fact.low == 0 { "at most {sticks_phrase(high)}" } else { "{fact.low} to {high} sticks" }
}

// The same, for a list in which most of the amounts are exact.
pub fn quantity(fact: Fact) -> Text {
  if fact.exactly() is some(sticks) { sticks_phrase(sticks) } else { amount(fact) }
}

pub fn shorthand(fact: Fact) -> Text {
  high = fact.high else return if fact.low == 0 { "?" } else { "{fact.low}+" }
  if high == fact.low { "{high}" } else { "{fact.low}–{high}" }
}

pub fn pair_names(pair: Pair) -> Text { "{name_of(pair.first)} and {name_of(pair.second)}" }

pub fn capitalized(text: Str) -> Text { text[..1].upper_ascii() + text[1..] }

pub fn signed(number: Int) -> Text {
  if number < 0 { "−{-number}" } else if number > 0 { "+{number}" } else { "0" }
}

// A number with a proper minus sign, and no plus.
pub fn figure(number: Int) -> Text {
  if number < 0 { signed(number) } else { "{number}" }
}

pub fn how_often(times: Int) -> Text {
  match times {
    1 => "once"
    2 => "twice"
    else => "{figure(times)} times"
  }
}

pub fn pair_label(pair: Pair) -> Text { "{name_of(pair.first)}–{name_of(pair.second)}" }

pub fn pence_phrase(pence: Int) -> Text { pence.with_noun("penny", "pence") }

pub fn cite(counts: [Count]) -> Text {
  if counts.size > 6 { return "{counts.size} of your counts" }
  numbers = counts.map(count => count.number).sorted().map(number => "{number}")
  "{if counts.size == 1 { "count" } else { "counts" }} {listed(numbers)}"
}

expect listed(["Ada"]) == "Ada" and listed(["Ada", "Bram", "Cora"]) == "Ada, Bram and Cora"
expect [0, 1, 2].map(sticks_phrase) == ["no sticks", "1 stick", "2 sticks"]
