import random
import ./game { Game }
import ./puzzle { Puzzle, Seed }
import ./sticks { Group, pairs }

// Reads a working as a doubtful player would, with none of the notebook's own arithmetic.
fn is_convincing(working: Working, fact: Fact) -> Bool {
  excesses = pairs(10).map(pair => {
    (a, b) = (pair.first, pair.second)
    counted = working.rows.filter(row => row.fact.span.covers(a, b)).sum(row => row.times)
    if fact.span.covers(a, b) and counted != working.divisor { return 999 }
    if fact.span.covers(a, b) { 0 } else { counted }
  })

  not excesses.has(999)
    and working.total() == working.answer * working.divisor
    and match working.relation {
      :exactly => excesses.all(excess => excess == 0) and fact.exactly() == working.answer
      :at_most => excesses.all(excess => excess >= 0) and fact.high == working.answer
      :at_least => excesses.all(excess => excess <= 0) and fact.low == working.answer
    }
}

test "every sum that the notebook writes adds up, and cancels as its words say" (seed: Seed) {
  var game = Game(Puzzle { population: 5 + seed % 3, seed }.deal()), rng = random.new(seed)
  for _ in 0..14 {
    game.ask(Group { bits: u16(rng.below(128) & rng.below(128)) })
  }

  for at, note in game.notebook.notes {
    :summed(sum) = note.reason else continue
    shown = workings(game.notebook, note.fact, sum)
    expect not shown.is_empty() and shown.all(working => is_convincing(working, note.fact))
    expect sum.lines.all(line => line.note < at)
  }
}
