import ./helpers { between, group, village_of }

test "each pair's index is its place in the list of pairs" {
  all = pairs(max_villagers)
  expect all.size == 45
  for index, pair in all { expect pair.index() == index }
}

test "a span counts between two groups, or within one" {
  sticks = village_of(5, "AB BA AC CD DE").sticks
  expect between("A", "BC").count(sticks) == 3
  expect between("AB", "DE").count(sticks) == 0
  expect between("ACD", "ACD").count(sticks) == 2
}

expect group("AC").toggled(2).toggled(9).members() == [0, 9]
expect between("A", "BC").matches(between("BC", "A"))
expect not between("A", "BC").matches(between("A", "B"))
expect Pair.of(3, 3) is none
