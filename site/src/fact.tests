import ./helpers { between }

fn counted(number: Int, porch: Str, tavern: Str, sticks: Int) -> Fact {
  Fact.counted(Count { number, span: between(porch, tavern), sticks })
}

fn plus(fact: Fact) -> Term { Term { times: 1, fact } }

fn minus(fact: Fact) -> Term { Term { times: -1, fact } }

fn limits(fact: Fact) -> (Int, Int?) { (fact.low, fact.high) }

test "two villagers alone, less the two together, is twice the sticks between them" {
  terms = [
    plus(counted(1, "A", "BCD", 3)),
    plus(counted(2, "B", "ACD", 4)),
    minus(counted(5, "AB", "CD", 3)),
  ]
  fact = Fact.from_sum(between("A", "B"), 2, terms)
  expect fact.exactly() == 2
  expect fact.evidence.map(count => count.number) == [1, 2, 5]
}

test "a sum that counts other sticks too gives only an upper limit" {
  fact = Fact.from_sum(between("A", "B"), 1, [plus(counted(1, "A", "BCD", 3))])
  expect limits(fact) == (0, some(3))
  expect fact.exactly() is none
}

test "a sum that takes other sticks away gives only a lower limit, which is rounded up" {
  ada = counted(1, "A", "BCD", 3)
  elsewhere = counted(2, "AB", "CD", 2)
  expect limits(Fact.from_sum(between("A", "B"), 1, [plus(ada), minus(elsewhere)])) == (1, none)
  expect limits(Fact.from_sum(between("A", "B"), 2, [plus(ada), minus(elsewhere)])) == (1, none)
}

test "a sum that has nothing to do with the span says nothing about it" {
  expect limits(Fact.from_sum(between("C", "D"), 1, [plus(counted(1, "A", "BCD", 0))])) == (0, none)
  expect limits(Fact.from_sum(between("C", "D"), 1, [])) == (0, none)
}

test "a lower and an upper limit that meet settle a span, and each count is cited once" {
  ada = counted(1, "A", "BCD", 1)
  floor = Fact.from_sum(between("A", "B"), 1, [plus(ada), minus(counted(2, "AB", "CD", 0))])
  ceiling = Fact.from_sum(between("A", "B"), 1, [plus(ada)])
  fact = Fact.between(floor, ceiling)
  expect fact.exactly() == 1
  expect fact.evidence.map(count => count.number) == [1, 2]
}
