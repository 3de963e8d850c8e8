import random
import ./helpers { group, little_tally_web, pair, village_of, winning_porches, winning_sums }
import ./puzzle { Puzzle, Seed }

fn drawn(debts: Str) -> Drawing { Drawing { sticks: village_of(10, debts).sticks } }

fn game_after(porches: Str, is_by_hand: Bool = false) -> Game {
  var game = Game(village_of(4, "BA AB AD DB DC"), is_by_hand: is_by_hand)
  for porch in porches.words() { game.ask(group(porch)) }
  game
}

test "an empty room or a repeated split costs nothing" {
  var game = game_after("A ABCD A BCD")
  game.ask(Group {})
  expect game.notebook.counts.map(count => count.sticks) == [3]
  expect game.pence() == 1
}

test "each stick of a pair is marked by itself" {
  var game = game_after("A B AB")
  expect game.marks(pair("AB")) == [:waiting, :waiting]
  game.draw(drawn("AB AC AC CD"))
  expect game.marks(pair("AB")) == [:proved, :waiting]
  expect game.marks(pair("AC")) == [:guessed, :ruled_out]
  expect game.marks(pair("CD")) == [:guessed]
  expect game.marks(pair("BD")).is_empty()
}

test "the real web wins without being proved, and then nothing changes" {
  var game = game_after("A")
  game.draw(drawn(little_tally_web))
  expect game.revealed().is_empty()
  game.hand_in()
  expect game.is_solved and game.revealed().size == 5
  game.ask(group("B"))
  game.charge_for_hint()
  game.draw(drawn("AB"))
  game.hand_in()
  expect game.pence() == 1 and game.drawing.sticks.size == 5
}

test "a web that's empty or doesn't fit the counts is turned away for free" {
  var game = game_after("")
  game.hand_in()
  game.ask(group("A"))
  game.draw(drawn("AB AB"))
  game.hand_in()
  expect game.pence() == 1 and not game.is_solved
}

test "a wrong web is fined, and answered with a count that it doesn't fit" (
  seed: Seed,
  other: Seed,
) {
  village = Puzzle { population: 5, seed }.deal()
  var game = Game(village)
  game.draw(Drawing { sticks: Puzzle { population: 5, seed: other }.deal().sticks })
  game.hand_in()
  if game.is_solved { return }
  expect game.pence() == 3 and game.misfits().size == 1
  game.hand_in()
  expect game.pence() == 3
}

fn across(sticks: [Stick], porch: Group) -> Int {
  sticks.count(stick => porch.has(stick.debtor) != porch.has(stick.creditor))
}

test "a web that's one stick out is answered however full the notebook is" (seed: Seed) {
  set_time_limit(120s)
  village = Puzzle { population: each(4..=10), seed }.deal()
  var game = Game(village), drawing = Drawing { sticks: village.sticks }, rng = random.new(seed)
  all = pairs(village.population)
  (more, fewer) = (all[rng.below(all.size)], all[rng.below(all.size)])
  drawing.set(more, drawing.between(more) + 1)
  if fewer != more { drawing.set(fewer, drawing.between(fewer) - 1) }
  game.draw(drawing)

  // The counts that the clerk would try first are among those that may have been asked already.
  porches = [more.span().one, more.span().other, fewer.span().one, fewer.span().other]
    + List.filled_by(rng.below(24), _ => Group { bits: u16(rng.below(1024)) })
  for porch in porches {
    if across(drawing.sticks, porch) == across(village.sticks, porch) { game.ask(porch) }
  }

  asked = copy game.notebook.counts
  game.hand_in()
  expect not game.is_solved and game.pence() == asked.size + 3
  expect game.notebook.counts.size == asked.size + 1
  answer = game.notebook.counts[asked.size]
  expect answer.sticks == across(village.sticks, answer.span.one)
  expect answer.sticks != across(drawing.sticks, answer.span.one)
}

test "a hint is charged once between counts" {
  var game = game_after("")
  game.charge_for_hint()
  game.charge_for_hint()
  game.ask(group("A"))
  expect game.pence() == 2 and not game.has_hint()
}

test "a game doesn't follow one that has a count or a hint that it lacks" {
  var hinted = game_after("A")
  hinted.charge_for_hint()
  for later in [game_after("A B"), hinted] {
    expect later.follows(game_after("A")) and not game_after("A").follows(later)
  }
}

test "the choice can be changed until the first count or hint" {
  (is_by_hand, is_hinted) = (each(true, false), each(true, false))
  var game = game_after("")
  game.draw(drawn("AB"))
  for choice in [true, false, is_by_hand] { game.choose(choice) }
  if is_hinted { game.charge_for_hint() } else { game.ask(group("A")) }
  game.choose(not is_by_hand)
  expect game.is_by_hand() == is_by_hand and game.drawing == drawn("AB")
}

test "by hand, nothing is marked until a sum is written, and that's free" {
  var game = game_after("A B AB", is_by_hand: true)
  game.draw(drawn("AC AC"))
  expect game.marks(pair("AB")).is_empty() and game.marks(pair("AC")) == [:guessed, :guessed]
  game.write_down([1, 1, -1])
  game.write_down([1])
  expect game.marks(pair("AB")) == [:waiting, :waiting] and game.sums.size == 1
  expect game.marks(pair("AC")) == [:guessed, :guessed] and game.pence() == 3
}

test "a game that's handed over keeps its sums, takes no more, and can't go back" {
  var game = game_after("A B AB", is_by_hand: true)
  game.write_down([1, 1, -1])
  earlier = copy game
  game.hand_over()
  game.choose(true)
  expect not game.is_by_hand() and game.notebook.about(pair("AC")).high == 1
  expect game.follows(earlier) and not earlier.follows(game)
  for porch in ["C", "D"] { game.ask(group(porch)) }
  game.write_down([0, 0, 1, -1, -1])
  expect game.notebook.is_complete() and game.sums == earlier.sums
}

test "a hint is charged again after a written sum, but not after a refused one" {
  var game = game_after("A B AB", is_by_hand: true)
  game.charge_for_hint()
  game.write_down([1])
  expect game.has_hint()
  game.write_down([1, 1, -1])
  game.charge_for_hint()
  expect game.pence() == 5
}

type Lapse = no_lapse | hint | last_sum_missed | handed_over | not_handed_in

test "a quill needs a win by hand, with every pair settled and no hint" {
  lapse = each(Lapse.all)
  var game = game_after(winning_porches, is_by_hand: true)
  for times in winning_sums[..4] { game.write_down(times) }
  if lapse == :hint { game.charge_for_hint() }
  if lapse != :last_sum_missed { game.write_down(winning_sums[4]) }
  if lapse == :handed_over { game.hand_over() }
  game.draw(drawn(little_tally_web))
  if lapse != :not_handed_in { game.hand_in() }
  expect game.earns_quill() == (lapse == :no_lapse)
}

test "setting a pair leaves the rest of a drawing alone" {
  var drawing = drawn("AB AC AC")
  drawing.set(pair("AC"), 99)
  expect drawing.between(pair("AC")) == 5
  drawing.set(pair("AC"), -1)
  expect drawing == drawn("AB")
}

expect [9, 10, 11, 14, 15].map(pence => stars(pence, 10)) == [3, 3, 2, 2, 1]
