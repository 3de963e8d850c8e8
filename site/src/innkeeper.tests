import ./helpers { village_of }
import ./puzzle { Puzzle, Seed }

test "with no debts, she needs only to count all but one villager alone" {
  expect par(village_of(5, "")) == 4
}

test "her advice finishes any village, whatever the player asked before" (
  seed: Seed,
  first: [u8; 4],
) {
  village = Puzzle { population: 5 + seed % 3, seed }.deal()
  var notebook = Notebook(village.population), porches = first.map(bits => Group { bits })
  loop {
    porch = porches.pop() else advise(notebook)?.porch() else break
    notebook.record(doorway(porch, village.population), village.count_across(porch))
    deduce(edit notebook)
  }

  expect notebook.is_complete()
}
