import ./fact { Count, Fact }
import ./helpers { between }
import ./sticks { pairs }
import ./working { Relation, Row }

fn concluded(relation: Relation, divisor: Int) -> Text {
  fact = Fact.counted(Count { number: 1, span: between("A", "B"), sticks: 2 })
  rows = [Row { times: divisor, note: 0, fact, sticks: 2 }]
  conclusion(Working { relation, rows, divisor, answer: 2 })
}

test "a sum's conclusion says how often each stick was counted, and which way any others pull" {
  expect concluded(:exactly, 7)
    == "Each of these sticks is counted 7 times, and no other is left in the sum. That makes 14 ÷ 7 = 2."
  expect concluded(:at_most, 1)
    == "Each of these sticks is counted once, and any others can only add to the sum. That makes at most 2."
  expect concluded(:at_least, 1)
    == "Each of these sticks is counted once, and any others can only take from the sum. That makes at least 2."
}

fn summed_up(times: [Int]) -> Text {
  summary(List.filled_by(times.size, at => Counted { pair: pairs(10)[at], times: times[at] }))
}

test summed_up {
  [-2]                 => "It counts Ada–Bram −2 times."
  [-1, 1, 1]           => "It counts Ada–Cora and Bram–Cora once each; Ada–Bram −1 times."
  [2, 2, 2, 2]         => "It counts 4 pairs twice each."
  [1, 1, 1, 1, 3]      => "It adds 5 pairs."
  [-1, -1, -1, -1, -1] => "It takes away 5 pairs."
  [1, -1, -1, -1, -1]  => "It adds 1 pair, and takes away 4."
}

// How the explanation ends, for a sum that counts the first pairs so many times.
fn last_step(times: [Int], total: Int) -> Text {
  open = List.filled_by(times.size, at => Counted { pair: pairs(10)[at], times: times[at] })
  words = explanation(Reading { taken: [], open, total, lines: [] })
  words.split_text(". ").list().last() else ""
}

test last_step {
  [1], 3    => "So that pair has 3 sticks."
  [-1], -1  => "So that pair has 1 stick."
  [-2], -2  => "So that pair has 2 ÷ 2 = 1 stick."
  [1, 3], 2 => "That leaves Ada–Bram, with 2 sticks."
  [5, 2], 4 => "That leaves Ada–Cora, with 4 ÷ 2 = 2 sticks."
  [1], 0    => "A pair that’s counted more times than the total has no sticks, which clears Ada–Bram."
}
