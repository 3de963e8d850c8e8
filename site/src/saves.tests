import random
import ./helpers { group, little_tally_web, village_of, winning_moves }
import ./puzzle { Seed, first_puzzle }
import ./score_wording { bill }

test "a game is the same after it's saved and replayed" {
  var game = Game(first_puzzle.deal())
  game.charge_for_hint()
  game.ask(group("A"))
  game.draw(Drawing { sticks: village_of(4, "AB AC AD").sticks })
  game.hand_in()
  again = replay(first_puzzle, moves_in(game))
  expect again.pence() == 5 and again.drawing == game.drawing
  expect again.notebook.notes == game.notebook.notes
}

test "any moves at all can be replayed, and only the real web counts as solved" (moves: Moves) {
  game = replay(first_puzzle, moves)
  expect not game.is_solved or game.drawing.sticks == village_of(4, little_tally_web).sticks
}

test "a worse game doesn't take stars away" {
  var saves = Saves {}
  saves.visits[first_puzzle] = Visit { best_stars: 3 }
  expect saves.keep(first_puzzle, Visit { best_stars: 3 }, Game(first_puzzle.deal()), 5)
  expect saves.visit(first_puzzle).best_stars == 3
}

test "a save that claims the most wrong webs that it can hold can still be saved again" {
  drawn = village_of(4, "AB").sticks
  game = replay(first_puzzle, Moves { drawn, wrong_webs: 65535, is_solved: true })
  expect moves_in(game).wrong_webs == 65535
}

type Sticks = Int where 0 <= it <= 3
type Step = ask(u8) | draw(pair: u8, sticks: Sticks) | draw_the_web | hint | hand_in | reload
type Steps = List<Step> where it.size <= 24

// The rules as the README gives them. A web has the number of sticks for each of the ten pairs.
data Model {
  real: List<Int>,
  drawn: List<Int> = List.filled(10, 0),
  porches: List<Int> = [],
  pence: Int = 0,
  has_hint: Bool = false,
  is_won: Bool = false,
}

fn across(web: [Int], porch: Int) -> Int {
  var total = 0
  for at, pair in pairs(5) {
    if (porch >> pair.first) & 1 != (porch >> pair.second) & 1 { total += web[at] }
  }

  total
}

fn web_of(sticks: [Stick]) -> List<Int> {
  pairs(5).map(pair => sticks.count(stick => pair.has(stick.debtor) and pair.has(stick.creditor)))
}

fn Model.fits(self, porch: Int) -> Bool { across(@drawn, porch) == across(@real, porch) }

fn Model.ask(edit self, porch: Int) {
  if porch == 0 or porch == 31 or @porches.has(porch) or @porches.has(31 - porch) { return }
  @porches.push(porch)
  @pence += 1
  @has_hint = false
}

// `latest` is the game's own last porch, since the rules let the clerk choose his answer.
fn Model.hand_in(edit self, latest: Int) {
  if @drawn.sum() == 0 or not @porches.all(porch => @fits(porch)) { return }
  @is_won = @drawn == @real
  if @is_won { return }
  expect not @fits(latest)
  @porches.push(latest)
  @pence += 3
  @has_hint = false
}

fn Model.take_step(edit self, step: Step, latest: Int) {
  if @is_won { return }
  match step {
    :ask(bits) => @ask(bits % 32)
    :draw(pair, sticks) => @drawn[pair % 10] = sticks
    :draw_the_web => @drawn = copy @real
    :hint => if not replace(edit @has_hint, true) { @pence += 1 }
    :hand_in => @hand_in(latest)
    :reload => {}
  }
}

fn reloaded(puzzle: Puzzle, game: Game) -> Game {
  var saves = Saves {}
  expect saves.keep(puzzle, Visit {}, game, 0)
  visit = Visit.read(json.encode(saves.visit(puzzle))) else panic("a save can be read back")
  replay(puzzle, visit.moves)
}

fn take_step(edit game: Game, puzzle: Puzzle, step: Step) {
  match step {
    :ask(bits) => game.ask(Group { bits })
    :draw(pair, sticks) => {
      var drawing = copy game.drawing
      drawing.set(pairs(5)[pair % 10], sticks)
      game.draw(drawing)
    }
    :draw_the_web => game.draw(Drawing { sticks: puzzle.deal().sticks })
    :hint => game.charge_for_hint()
    :hand_in => game.hand_in()
    :reload => {
      notes = copy game.notebook.notes
      game = reloaded(puzzle, game)
      expect game.notebook.notes == notes
    }
  }
}

test "a game agrees with a plain model, with reloads at any point" (seed: Seed, steps: Steps) {
  puzzle = Puzzle { population: 5, seed }
  var game = Game(puzzle.deal()), model = Model { real: web_of(puzzle.deal().sticks) }
  for step in steps {
    take_step(edit game, puzzle, step)
    counts = game.notebook.counts.map(count => (Int(count.span.one.bits), count.sticks))
    model.take_step(step, counts.last()?.0 else 0)
    expect counts == model.porches.map(porch => (porch, across(model.real, porch)))
    expect web_of(game.drawing.sticks) == model.drawn
    expect (game.pence(), game.is_solved) == (model.pence, model.is_won)
  }
}

// Adds up a bill's items as a player would, at the prices in the help.
fn priced(bill: Str) -> Int {
  words = bill.words().list()
  var total = 0
  for at, word in words {
    number = word.to_int() else continue
    item = words[at + 1]
    if item.starts_with("count") or item.starts_with("hint") { total += number }
    if item == "wrong" { total += 3 * number }
  }

  total
}

test "the items on any game's bill add up to what was spent" (seed: Seed, steps: Steps) {
  puzzle = Puzzle { population: 5, seed }
  var game = Game(puzzle.deal())
  for step in steps {
    take_step(edit game, puzzle, step)
    expect bill(game).starts_with("You spent {priced(bill(game))} pen")
  }
}

test "a game of any size is the same after it's saved and read back" (
  puzzle: Puzzle,
  steps: Steps,
) {
  var game = Game(puzzle.deal()), rng = random.new(puzzle.seed)
  all = pairs(puzzle.population)
  for step in steps {
    match step {
      :ask(_) => game.ask(Group { bits: u16(rng.below(1024)) })
      :draw(_, sticks) => {
        var drawing = copy game.drawing
        drawing.set(all[rng.below(all.size)], sticks)
        game.draw(drawing)
      }
      else => take_step(edit game, puzzle, step)
    }
  }

  again = reloaded(puzzle, game)
  expect again.notebook.counts == game.notebook.counts
  expect all.all(pair => again.drawing.between(pair) == game.drawing.between(pair))
  expect (again.hints, again.pence(), again.is_solved) == (game.hints, game.pence(), game.is_solved)
}

fn by_hand(sums: List<List<Times>>) -> Game {
  replay(first_puzzle, Moves { porches: [1, 2, 3], by_hand: Handwork { sums } })
}

test "a saved sum is worked out again, and is dropped if it settles nothing" {
  expect by_hand([[1, 1, -1]]).notebook.open_pairs().size == 5
  game = by_hand([each([1, 1, 0, -1], [1, 1, -1, 1], [1, 1, 0], [1, 1], [])])
  expect game.is_by_hand() and game.sums.is_empty() and game.notebook.open_pairs().size == 6
}

test "a saved sum that takes a count more than nine times is damage" {
  times = each(-10, -9, 9, 10)
  text = json.fill(`{"moves":{"porches":[1],"by_hand":{"sums":[[?]]}}}`, times)
  expect (Visit.read(text) is none) == (times.abs() == 10)
}

test "a game that was never by hand is saved just as it was before there were games by hand" {
  text = json.encode(Visit { moves: Moves { porches: [1] }, best_stars: 2, is_later_try: true })
  expect text
    == `{"moves":{"porches":[1],"drawn":[],"hints":[],"wrong_webs":0,"is_solved":false},`
      + `"best_stars":2,"is_later_try":true}`
}

test "a quill outlasts starting over, and a later game that earns none" {
  moves = winning_moves(true)
  var saves = Saves {}
  expect saves.keep(first_puzzle, Visit {}, replay(first_puzzle, moves), 5)
  expect saves.start_over(first_puzzle, saves.visit(first_puzzle))
  expect saves.visit(first_puzzle).moves.by_hand is none
  expect saves.keep(first_puzzle, saves.visit(first_puzzle), Game(first_puzzle.deal()), 5)
  expect saves.visit(first_puzzle).has_quill
}

type HandStep = count(u8) | sum(a: u8, b: u8, c: u8) | hint | hand_over
type HandSteps = List<HandStep> where it.size <= 40

test "a game by hand is just the same after a reload, whenever it was handed over" (
  seed: Seed,
  steps: HandSteps,
) {
  puzzle = Puzzle { population: 4 + seed % 3, seed }
  var game = Game(puzzle.deal(), is_by_hand: true)
  for porch in ["A", "B", "AB"] { game.ask(group(porch)) }
  game.write_down([1, 1, -1])
  for step in steps {
    match step {
      :count(bits) => game.ask(Group { bits })
      :sum(a, b, c) => {
        var times: List<Times> = List.filled(game.notebook.counts.size, 0)
        for (at, sign) in [(a, 1), (b, 1), (c, -1)] { times[Int(at) % times.size] += sign }
        game.write_down(times)
      }
      :hint => game.charge_for_hint()
      :hand_over => game.hand_over()
    }
  }

  expect reloaded(puzzle, game) == game
}
