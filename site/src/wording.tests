import ./helpers { between }

fn count(number: Int, sticks: Int) -> Count { Count { number, span: between("A", "B"), sticks } }

fn fact(low: Int, high: Int?) -> Fact {
  ceiling = if high is some(most) {
    Fact.counted(count(2, most))
  } else {
    Fact.unknown(between("A", "B"))
  }

  Fact.between(Fact.counted(count(1, low)), ceiling)
}

fn said(low: Int, high: Int?) -> Text {
  known = fact(low, high)
  "{amount(known)} | {quantity(known)} | {shorthand(known)}"
}

test said {
  0, none => "not known | not known | ?"
  2, none => "at least 2 sticks | at least 2 sticks | 2+"
  0, 0    => "no sticks | no sticks | 0"
  1, 1    => "exactly 1 stick | 1 stick | 1"
  0, 3    => "at most 3 sticks | at most 3 sticks | 0–3"
  1, 3    => "1 to 3 sticks | 1 to 3 sticks | 1–3"
}

fn cited(numbers: [Int]) -> Text { cite(numbers.map(number => count(number, 0))) }

test cited {
  [4]                   => "count 4"
  [10, 9]               => "counts 9 and 10"
  [1, 2, 3, 4, 5, 9]    => "counts 1, 2, 3, 4, 5 and 9"
  [1, 2, 3, 4, 5, 6, 9] => "7 of your counts"
}
