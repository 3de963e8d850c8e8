// Puts sums into words: what one counts, what it settles, and why one is refused.
import ./by_hand { Counted, Reading, Refusal, Settled, Taken, Written }
import ./cast { name_of }
import ./finishing { Obstacle }
import ./sticks { Pair, Villager }
import ./wording { how_often, listed, pair_label, sticks_phrase }
import ./working { Working }

// Names a few pairs, and gives only the number of more.
fn some_pairs(pairs: [Pair]) -> Text {
  if pairs.size > 3 { "{pairs.size} pairs" } else { listed(pairs.map(pair_label)) }
}

// A player's sum, as in "2 × count 1 + count 2 − count 3".
pub fn formula(taken: [Taken]) -> Text {
  var text = ""
  for at, one in taken {
    if one.times < 0 { text += " − " } else if at > 0 { text += " + " }
    if one.times.abs() > 1 { text += "{one.times.abs()} × " }
    text += "count {one.count.number}"
  }

  text.trim()
}

// The pairs that a sum counts, as in "Ada–Bram 3 times; Ada–Cora and Ada–Edith once each".
pub fn tally(open: [Counted]) -> Text {
  Set.of(open.map(counted => counted.times))
    .keys()
    .sorted_by(times => -times)
    .map(times => {
      pairs = open.filter(counted => counted.times == times).map(counted => counted.pair)
      "{some_pairs(pairs)} {how_often(times)}{if pairs.size > 1 { " each" } else { "" }}"
    })
    .join("; ")
}

// The same as a sentence, which stays short however many pairs there are.
pub fn summary(open: [Counted]) -> Text {
  if open.is_empty() { return "It counts no unsettled pair." }
  if open.size <= 4 { return "It counts {tally(open)}." }
  added = open.count(counted => counted.times > 0)
  if added == 0 { return "It takes away {open.size} pairs." }
  if added == open.size { return "It adds {added} pairs." }
  "It adds {added.with_noun("pair", "pairs")}, and takes away {open.size - added}."
}

// What a sum settles, as in "Ada–Bram and Ada–Cora at none, and Ada–Dunstan at 1".
pub fn settlements(settled: [Settled]) -> Text {
  cleared = settled.filter(found => found.sticks == 0).map(found => found.pair)
  var parts = settled
    .filter(found => found.sticks > 0)
    .map(found => "{pair_label(found.pair)} at {found.sticks}")
  if not cleared.is_empty() { parts.insert(0, "{some_pairs(cleared)} at none") }
  parts.join(", and ")
}

pub fn sum_news(written: Written) -> Text { "Your sum settles {settlements(written.settled)}." }

// Takes a written sum through the rule's steps.
pub fn explanation(reading: Reading) -> Text {
  (total, cleared) = (reading.sign() * reading.total, reading.cleared())
  var text = "Your sum counts {tally(reading.open)}."
  if reading.sign() < 0 {
    text += " With every sign turned round, the total is {total}."
  }

  if not cleared.is_empty() {
    text += " A pair that’s counted more times than the total has no sticks, which clears "
      + "{listed(cleared.map(counted => pair_label(counted.pair)))}."
  }

  if reading.left() is [last] {
    times = last.times.abs()
    division = if times == 1 { "" } else { "{total} ÷ {times} = " }
    share = "{division}{sticks_phrase(total / times)}"
    text += if cleared.is_empty() {
      " So that pair has {share}."
    } else {
      " That leaves {pair_label(last.pair)}, with {share}."
    }
  }

  text
}

pub table refusal_reason(refusal: Refusal) -> Str {
  :no_counts     => "This sum has no counts in it. Add one, or take one away."
  :no_open_pair  => "This sum counts no unsettled pair, so it has nothing new to say."
  :both_ways     => "This sum adds some pairs and takes away others, so it settles nothing."
  :too_many_ways => "This sum leaves more than one pair, and counts none of them more times than the total."
}

pub fn obstacle_reason(villager: Villager, obstacle: Obstacle) -> Text {
  badge = "{name_of(villager)}’s badge"
  match obstacle {
    :guesses(pairs) => "{badge} is full only with what you’ve guessed for {listed(pairs.map(pair_label))}. A guess proves nothing, so settle that with a sum first."
    :unplaced(sticks) => "{badge} is full only with sticks that are ruled out. Your sums have {sticks_phrase(sticks)} still to place."
  }
}

// Says what a sum's total means for the sticks that it's about.
pub fn conclusion(working: Working) -> Text {
  answer = if working.divisor == 1 {
    "{working.answer}"
  } else {
    "{working.total()} ÷ {working.divisor} = {working.answer}"
  }

  "Each of these sticks is counted {how_often(working.divisor)}, " + match working.relation {
    :exactly => "and no other is left in the sum. That makes {answer}."
    :at_most => "and any others can only add to the sum. That makes at most {answer}."
    :at_least => "and any others can only take from the sum. That makes at least {answer}."
  }
}
