import ./helpers { between }
import ./sticks { pairs }
import ./working { Relation, Row }

fn count(number: Int, sticks: Int) -> Count { Count { number, span: between("A", "B"), sticks } }

fn fact(low: Int, high: Int?) -> Fact {
  ceiling = if high is some(most) {
    Fact.counted(count(2, most))
  } else {
    Fact.unknown(between("A", "B"))
  }

  Fact.between(Fact.counted(count(1, low)), ceiling)
}

fn said(low: Int, high: Int?) -> Text {
  known = fact(low, high)
  "{amount(known)} | {quantity(known)} | {shorthand(known)}"
}

test said {
  0, none => "not known | not known | ?"
  2, none => "at least 2 sticks | at least 2 sticks | 2+"
  0, 0    => "no sticks | no sticks | 0"
  1, 1    => "exactly 1 stick | 1 stick | 1"
  0, 3    => "at most 3 sticks | at most 3 sticks | 0–3"
  1, 3    => "1 to 3 sticks | 1 to 3 sticks | 1–3"
}

fn cited(numbers: [Int]) -> Text { cite(numbers.map(number => count(number, 0))) }

test cited {
  [4]                   => "count 4"
  [10, 9]               => "counts 9 and 10"
  [1, 2, 3, 4, 5, 9]    => "counts 1, 2, 3, 4, 5 and 9"
  [1, 2, 3, 4, 5, 6, 9] => "7 of your counts"
}

fn concluded(relation: Relation, divisor: Int) -> Text {
  rows = [Row { times: divisor, note: 0, fact: fact(2, 2), sticks: 2 }]
  conclusion(Working { relation, rows, divisor, answer: 2 })
}

test "a sum's conclusion says how often each stick was counted, and which way any others pull" {
  expect concluded(:exactly, 7)
    == "Each of these sticks is counted 7 times, and no other is left in the sum. That makes 14 ÷ 7 = 2."
  expect concluded(:at_most, 1)
    == "Each of these sticks is counted once, and any others can only add to the sum. That makes at most 2."
  expect concluded(:at_least, 1)
    == "Each of these sticks is counted once, and any others can only take from the sum. That makes at least 2."
}

test verdict {
  4, 5 => "That beats the innkeeper, who needs 5."
  5, 5 => "That’s just what the innkeeper needs."
  6, 5 => "The innkeeper can do it for 5."
}

fn summed_up(times: [Int]) -> Text {
  summary(List.filled_by(times.size, at => Counted { pair: pairs(10)[at], times: times[at] }))
}

test summed_up {
  [-2]                 => "It counts Ada–Bram −2 times."
  [-1, 1, 1]           => "It counts Ada–Cora and Bram–Cora once each; Ada–Bram −1 times."
  [2, 2, 2, 2]         => "It counts 4 pairs twice each."
  [1, 1, 1, 1, 3]      => "It adds 5 pairs."
  [-1, -1, -1, -1, -1] => "It takes away 5 pairs."
  [1, -1, -1, -1, -1]  => "It adds 1 pair, and takes away 4."
}

// How the explanation ends, for a sum that counts the first pairs so many times.
fn last_step(times: [Int], total: Int) -> Text {
  open = List.filled_by(times.size, at => Counted { pair: pairs(10)[at], times: times[at] })
  words = explanation(Reading { taken: [], open, total, lines: [] })
  words.split_text(". ").list().last() else ""
}

test last_step {
  [1], 3    => "So that pair has 3 sticks."
  [-1], -1  => "So that pair has 1 stick."
  [-2], -2  => "So that pair has 2 ÷ 2 = 1 stick."
  [1, 3], 2 => "That leaves Ada–Bram, with 2 sticks."
  [5, 2], 4 => "That leaves Ada–Cora, with 4 ÷ 2 = 2 sticks."
  [1], 0    => "A pair that’s counted more times than the total has no sticks, which clears Ada–Bram."
}
