// The villages that have names: seven along the road, each larger than the last, and one a day.
import ./puzzle { Puzzle, first_puzzle, seed_count }

pub data Stop { title: Text, puzzle: Puzzle }

pub const road: List<Stop> = [
  Stop { title: "Little Tally", puzzle: first_puzzle },
  Stop { title: "Notchley", puzzle: Puzzle { population: 5, seed: 5 } },
  Stop { title: "Hazel End", puzzle: Puzzle { population: 6, seed: 6 } },
  Stop { title: "Owing-on-Wye", puzzle: Puzzle { population: 7, seed: 5 } },
  Stop { title: "Much Borrowing", puzzle: Puzzle { population: 8, seed: 1 } },
  Stop { title: "Arrears Green", puzzle: Puzzle { population: 9, seed: 2 } },
  Stop { title: "Great Reckoning", puzzle: Puzzle { population: 10, seed: 3 } },
]

// It changes at the player's own midnight, and is the same for everyone on the same date.
pub fn daily(now: Moment, utc_offset_minutes: Int) -> Puzzle {
  day = (now.ms() + utc_offset_minutes * 60_000).floor_div(86_400_000)
  Puzzle { population: 7, seed: day.floor_mod(seed_count) }
}

pub fn title_of(puzzle: Puzzle) -> Text {
  road.first_where(stop => stop.puzzle == puzzle)?.title else "Village {puzzle.code()}"
}

pub fn stop_after(puzzle: Puzzle) -> Stop? {
  road.get((try road.find_where(stop => stop.puzzle == puzzle)) + 1)
}
