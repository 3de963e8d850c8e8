import random
import ./game { Game }
import ./helpers { played, tangled_porches, tangled_puzzle, village_of }
import ./puzzle { Puzzle, Seed }

test "with no debts, she needs only to count all but one villager alone" {
  expect par(village_of(5, "")) == 4
}

test "her advice finishes any village, whatever the player asked before" (
  seed: Seed,
  first: [u8; 4],
) {
  village = Puzzle { population: 5 + seed % 3, seed }.deal()
  var notebook = Notebook(village.population), porches = first.map(bits => Group { bits })
  loop {
    porch = porches.pop() else advise(notebook)?.porch() else break
    notebook.record(doorway(porch, village.population), village.count_across(porch))
    deduce(edit notebook)
  }

  expect notebook.is_complete()
}

fn follow_advice(edit game: Game) {
  while advise(game.notebook) is some(advice) {
    expect game.can_ask(advice.porch())
    game.ask(advice.porch())
  }
}

test "her advice finishes a village of any size, after any number of large splits" (seed: Seed) {
  set_time_limit(120s)
  puzzle = Puzzle { population: each(4..=10), seed }
  var game = Game(puzzle.deal()), rng = random.new(seed)
  for _ in 0..rng.below(4 * puzzle.population) { game.ask(Group { bits: u16(rng.below(1024)) }) }
  follow_advice(edit game)
  expect game.notebook.is_complete()
}

test "she still has advice when every count can be foreseen, but pairs are open" {
  var game = played(tangled_puzzle, tangled_porches)
  expect game.notebook.open_pairs().size == 24
  follow_advice(edit game)
  expect game.notebook.is_complete()
}
