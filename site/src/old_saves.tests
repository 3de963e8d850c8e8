import ./helpers { far_village, notchley, notchley_web, old_save, village_of }
import ./puzzle { first_puzzle }
import ./saves { Moves }

fn as_saved(puzzle: Puzzle) -> Visit {
  if puzzle != notchley { return Visit { moves: Moves { porches: [1, 2, 3] } } }
  drawn = village_of(5, notchley_web).sticks
  Visit { moves: Moves { drawn, is_solved: true }, best_stars: 3 }
}

fn Salvage.intact(self) -> List<Puzzle> {
  @visits.filter((puzzle, visit) => visit == as_saved(puzzle)).keys()
}

fn Salvage.lost(self) -> List<Puzzle> { @visits.filter((_, visit) => visit is none).keys() }

test "a whole save gives every game, and the village last visited" {
  found = salvage(each(old_save, json.pretty(old_save)))
  expect found.intact() == [notchley, far_village, first_puzzle]
  expect found.latest == far_village and not found.has_nameless_loss
}

test "only a village with stars and an unwon game is on a later try" {
  (stars, is_solved) = (each(0, 1), each(false, true))
  text = json.fill(`{"visits":{"4-8":{"moves":{"is_solved":?},"best_stars":?}}}`, is_solved, stars)
  expect salvage(text).visits[first_puzzle]?.is_later_try == ((stars, is_solved) == (1, false))
}

test "a save with no games has lost nothing" {
  found = salvage(`{"visits":{},"latest":"4-8"}`)
  expect found.visits.is_empty() and found.latest == first_puzzle and not found.has_nameless_loss
}

test "a stray character anywhere in a game loses that game alone, by name" {
  puzzle = each(notchley, far_village, first_puzzle)
  (before, some(rest)) = old_save.cut_text("\"{puzzle.code()}\":") else panic("it's in the save")
  for stray in ["x", "\"", "\{", "}", "[", "]", ",", "é"] {
    for at in 0..first_object(rest).size - 1 {
      found = salvage("{before}\"{puzzle.code()}\":{rest[..at]}{stray}{rest[at..]}")
      expect found.lost() == [puzzle] and found.intact().size == 2
      expect found.latest == far_village and not found.has_nameless_loss
    }
  }
}

test "a game whose code is damaged is lost without a name" {
  found = salvage(old_save.replace_first(`"6-123"`, each(`"6x123"`, `"6-123`, `"5-5"`, "")))
  expect found.intact() == [notchley, first_puzzle]
  expect found.lost().is_empty() and found.has_nameless_loss
}

test "a save that's cut short keeps the games before the cut, and may have lost others" {
  for size in 0..old_save.size {
    found = salvage(old_save[..size])
    ends = old_save[..size].count(`"best_stars":0}`) + old_save[..size].count(`"best_stars":3}`)
    expect found.intact().size == ends and found.has_nameless_loss
  }
}
