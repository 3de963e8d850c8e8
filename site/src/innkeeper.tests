import random
import ./game { Game }
import ./helpers { played, tangled_porches, tangled_puzzle, village_of }
import ./puzzle { Puzzle, Seed }
import ./tour { road }

test "with no debts, she needs only to count all but one villager alone" {
  expect par(village_of(5, "")) == 4
}

test "her advice finishes any village, whatever the player asked before" (
  seed: Seed,
  first: [u8; 4],
) {
  village = Puzzle { population: 5 + seed % 3, seed }.deal()
  var notebook = Notebook(village.population), porches = first.map(bits => Group { bits })
  loop {
    porch = porches.pop() else advise(notebook)?.porch() else break
    notebook.record(doorway(porch, village.population), village.count_across(porch))
    deduce(edit notebook)
  }

  expect notebook.is_complete()
}

fn follow_advice(edit game: Game) {
  while advise(game.notebook) is some(advice) {
    expect game.can_ask(advice.porch())
    game.ask(advice.porch())
  }
}

test "her advice finishes a village of any size, after any number of large splits" (seed: Seed) {
  set_time_limit(120s)
  puzzle = Puzzle { population: each(4..=10), seed }
  var game = Game(puzzle.deal()), rng = random.new(seed)
  for _ in 0..rng.below(4 * puzzle.population) { game.ask(Group { bits: u16(rng.below(1024)) }) }
  follow_advice(edit game)
  expect game.notebook.is_complete()
}

test "she still has advice when every count can be foreseen, but pairs are open" {
  var game = played(tangled_puzzle, tangled_porches)
  expect game.notebook.open_pairs().size == 24
  follow_advice(edit game)
  expect game.notebook.is_complete()
}

// Whether any one count would settle something, or any pair's own three, whether it's open or not.
fn has_simple_sum(notebook: Notebook) -> Bool {
  splits = notebook.counts.map(count => count.span)
  singles = splits.map(split => [(split, 1)].list())
  threes = pairs(notebook.population).map(pair => {
    porches = [
      ([pair.first].list(), 1),
      ([pair.second].list(), 1),
      ([pair.first, pair.second].list(), -1),
    ]
    porches.map(((porch, sign)) => (doorway(Group.of(porch), notebook.population), sign))
  })

  (singles + threes).any(parts => {
    times: List<Times> =
      splits.map(split => parts.sum(((part, sign)) => if part.matches(split) { sign } else { 0 }))
    times.count(often => often != 0) == parts.size
      and not read_sum(notebook, times).settles().is_empty()
  })
}

fn follow_hints_by_hand(edit game: Game) {
  while advise_by_hand(game.notebook) is some(hint) {
    were_open = game.notebook.open_pairs().size
    match hint {
      :sum(times) => {
        game.write_down(times)
        expect game.notebook.open_pairs().size < were_open
      }
      :count(advice) => {
        expect game.can_ask(advice.porch()) and not has_simple_sum(game.notebook)
        game.ask(advice.porch())
      }
    }
  }

  expect game.notebook.is_complete()
}

test "by hand, her hints alone finish each village on the road" {
  var game = Game(each(road).puzzle.deal(), is_by_hand: true)
  follow_hints_by_hand(edit game)
}

test "by hand, her hints finish a village of any size, whatever was counted before" (seed: Seed) {
  set_time_limit(120s)
  puzzle = Puzzle { population: 4 + seed % 7, seed }
  var game = Game(puzzle.deal(), is_by_hand: true), rng = random.new(seed)
  for _ in 0..rng.below(4 * puzzle.population) { game.ask(Group { bits: u16(rng.below(1024)) }) }
  follow_hints_by_hand(edit game)
}

test "a game that's handed over loses no settled pair, and her advice finishes it" (seed: Seed) {
  set_time_limit(120s)
  puzzle = Puzzle { population: 4 + seed % 5, seed }
  var game = Game(puzzle.deal(), is_by_hand: true), rng = random.new(seed)
  for _ in 0..rng.below(30) {
    match advise_by_hand(game.notebook) else break {
      :sum(times) if rng.below(2) == 0 => game.write_down(times)
      :sum(_) => game.ask(Group { bits: u16(rng.below(1024)) })
      :count(advice) => game.ask(advice.porch())
    }
  }

  were_open = game.notebook.open_pairs()
  game.hand_over()
  expect game.notebook.open_pairs().all(pair => were_open.has(pair))
  follow_advice(edit game)
  expect game.notebook.is_complete()
}
