import random
import ./game { Game }
import ./helpers { crowded_porches, crowded_puzzle, played, tangled_porches, tangled_puzzle }
import ./puzzle { Puzzle, Seed }
import ./sticks { Group, pairs }

// Reads a working as a doubtful player would, with none of the notebook's own arithmetic.
fn is_convincing(working: Working, fact: Fact) -> Bool {
  excesses = pairs(10).map(pair => {
    (a, b) = (pair.first, pair.second)
    counted = working.rows.filter(row => row.fact.span.covers(a, b)).sum(row => row.times)
    if fact.span.covers(a, b) and counted != working.divisor { return 999 }
    if fact.span.covers(a, b) { 0 } else { counted }
  })

  not excesses.has(999)
    and working.total() == working.answer * working.divisor
    and match working.relation {
      :exactly => excesses.all(excess => excess == 0) and fact.exactly() == working.answer
      :at_most => excesses.all(excess => excess >= 0) and fact.high == working.answer
      :at_least => excesses.all(excess => excess <= 0) and fact.low == working.answer
    }
}

// A line that's added to an upper limit has to be an upper limit, and one that's taken away from
// it a lower limit. For a lower limit it's the other way round.
fn uses_the_right_limit(row: Row, relation: Relation) -> Bool {
  (is_least, is_most) = (row.sticks == row.fact.low, row.sticks == row.fact.high)
  match relation {
    :exactly => is_least and is_most
    :at_most => if row.times > 0 { is_most } else { is_least }
    :at_least => if row.times > 0 { is_least } else { is_most }
  }
}

fn expect_convincing_sums(notebook: Notebook) {
  for at, note in notebook.notes {
    :summed(sum) = note.reason else continue
    shown = workings(notebook, note.fact, sum)
    expect not shown.is_empty() and shown.all(working => is_convincing(working, note.fact))
    expect sum.lines.all(line => line.note < at)

    // The page keys a sum's lines by their notes.
    expect Set.of(sum.lines.map(line => line.note)).size == sum.lines.size

    relations = shown.map(working => working.relation)
    expect relations.has(:exactly) or relations.has(:at_least) == (note.fact.low > 0)
    expect relations.has(:exactly) or relations.has(:at_most) == (note.fact.high is not none)
    for working in shown {
      for row in working.rows {
        expect row.fact == notebook.notes[row.note].fact
        expect uses_the_right_limit(row, working.relation)
        expect row.fact.evidence.all(count => note.fact.evidence.has(count))
        expect not row.is_cleared_pair() or row.amount() == 0
      }
    }
  }
}

test "every sum that the notebook writes adds up, and cancels as its words say" (seed: Seed) {
  var game = Game(Puzzle { population: 5 + seed % 3, seed }.deal()), rng = random.new(seed)
  for _ in 0..14 {
    game.ask(Group { bits: u16(rng.below(128) & rng.below(128)) })
  }

  expect_convincing_sums(game.notebook)
}

test "so does every sum in a whole game of large splits, in a village of any size" (seed: Seed) {
  set_time_limit(120s)
  var game = Game(Puzzle { population: each(4..=10), seed }.deal()), rng = random.new(seed)
  for _ in 0..60 {
    if not game.notebook.is_complete() { game.ask(Group { bits: u16(rng.below(1024)) }) }
  }

  expect_convincing_sums(game.notebook)
}

test "so do the longest sums that we know of" {
  expect_convincing_sums(played(crowded_puzzle, "{crowded_porches} D").notebook)
  expect_convincing_sums(played(tangled_puzzle, "{tangled_porches} C").notebook)
}
