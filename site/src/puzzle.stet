// A puzzle is a size and a seed, from which anyone can deal the same village.
import random
import ./sticks { Stick, pairs }
import ./village { Village }

pub const seed_count = 1_000_000

pub type PuzzleSize = Int where 4 <= it <= 10
pub type Seed = Int where 0 <= it < seed_count
pub data Puzzle { population: PuzzleSize, seed: Seed }

// The village in which the innkeeper teaches the game.
pub const first_puzzle = Puzzle { population: 4, seed: 8 }

// The code goes in links, and is the key that a game is saved under.
pub fn Puzzle.code(self) -> Text { "{@population}-{@seed}" }

pub fn Puzzle.from_code(code: Str) -> Puzzle? {
  (population, some(seed)) = code.cut('-') else return none
  Puzzle {
    population: try PuzzleSize.of(try population.to_int()),
    seed: try Seed.of(try seed.to_int()),
  }
}

// About as many pairs have dealings as there are villagers, and some have more than one debt.
// Saved games and shared links rely on a code's village staying the same.
pub fn Puzzle.deal(self) -> Village {
  var rng = random.new(@seed * 16 + @population), sticks = List<Stick>()
  dealing = rng.sample(pairs(@population), @population - 2 + rng.below(3))
  for at, pair in dealing {
    repeats = if at == 0 or rng.below(6) == 0 { 2 + rng.below(4) / 3 } else { 1 }
    for _ in 0..repeats {
      (debtor, creditor) = if rng.below(2) == 0 {
        (pair.first, pair.second)
      } else {
        (pair.second, pair.first)
      }

      sticks.push(Stick { debtor, creditor })
    }
  }

  Village { population: @population, sticks }
}
