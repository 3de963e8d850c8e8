import ./helpers { group, village_of }

test "the clerk counts every stick that spans the doorway, and repeated debts each time" {
  village = village_of(5, "AB BA AB BC CD")
  expect village.count_across(group("A")) == 3
  expect village.count_across(group("B")) == 4
  expect village.count_across(group("AB")) == 1
  expect village.count_across(group("AC")) == 5
  expect village.count_across(group("E")) == 0
}

test "nothing spans the doorway when one room is empty" {
  village = village_of(3, "AB BC")
  expect village.count_across(group("")) == 0
  expect village.count_across(group("ABC")) == 0
}

test "swapping the rooms gives the same count" (porch: Group) {
  village = village_of(10, "AJ JA BC CD DB EI FG")
  tavern = Group.everyone(10).without(porch)
  expect village.count_across(porch) == village.count_across(tavern)
}
