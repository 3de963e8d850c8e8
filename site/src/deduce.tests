import ./helpers { group, pair, village_of }
import ./sticks { Group, Stick, doorway, pairs }
import ./village { Village }

fn take_count(edit notebook: Notebook, village: Village, porch: Group) {
  notebook.record(doorway(porch, village.population), village.count_across(porch))
  deduce(edit notebook)
}

// Each word of `porches` is a group that's sent outside.
fn notebook_after(village: Village, porches: Str) -> Notebook {
  var notebook = Notebook(village.population)
  for porch in porches.words() { take_count(edit notebook, village, group(porch)) }
  notebook
}

fn cited(notebook: Notebook, initials: Str) -> List<Int> {
  notebook.about(pair(initials)).evidence.map(count => count.number).sorted()
}

test "a count of none clears every pair across the doorway, and no other" {
  notebook = notebook_after(village_of(4, "AB CD"), "AB")
  expect notebook.open_pairs() == [pair("AB"), pair("CD")]
  expect notebook.about(pair("AC")).exactly() == 0
}

test "one count of a busy villager limits their pairs, but proves no debt" {
  notebook = notebook_after(village_of(4, "AB AC"), "A")
  expect notebook.about(pair("AB")).high == 2 and notebook.about(pair("AB")).low == 0
  expect notebook.about(pair("BC")).high is none
}

test "when only one partner is left, the sticks must be theirs" {
  notebook = notebook_after(village_of(4, "AB BA CD"), "A C AB")
  expect notebook.about(pair("AB")).exactly() == 2
  expect cited(notebook, "AB") == [1, 3]
  expect notebook.about(pair("CD")).exactly() == 1
  expect cited(notebook, "CD") == [2, 3]
}

test "a debt can be proved before its size is known" {
  notebook = notebook_after(village_of(4, "AB AB AB AC"), "A AB")
  expect notebook.about(pair("AB")).low == 3
  expect notebook.about(pair("AB")).high == 4
}
