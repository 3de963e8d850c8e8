// What's kept between visits. Only the player's moves are saved, and never a count or a note. Those
// are worked out again, so saved text that has been changed can't put anything false on the page.
import json { Json }
import ./drawing { Drawing }
import ./fact { agrees }
import ./game { Game }
import ./puzzle { Puzzle }
import ./sticks { Group, Stick, pairs }

pub data Moves {
  porches: List<u16> = [],
  drawn: List<Stick> = [],
  hints: List<Int> = [],
  wrong_webs: u16 = 0,
  is_solved: Bool = false,
}

pub data Visit { moves: Moves = Moves {}, best_stars: Int = 0 }
pub Visit is Json { is_saved = true }

// It's none if the text is damaged. A field whose name has been changed counts as damage.
pub fn Visit.read(text: Str) -> Visit? {
  json.decode_saved<Visit>(text) catch _ { return none }
}

pub data Saves { visits: Map<Puzzle, Visit> = Map() }

pub fn Saves.visit(self, puzzle: Puzzle) -> Visit { @visits.get(puzzle) else Visit {} }

pub fn Saves.is_new_player(self) -> Bool {
  @visits.all((_, visit) => visit.moves.porches.is_empty())
}

// Saves `moves` in place of `seen`, which is the game that they were played on from. It returns
// false if another tab has saved a different one since.
pub fn Saves.keep(edit self, puzzle: Puzzle, seen: Moves, moves: Moves, stars: Int) -> Bool {
  // A game that the player hasn't seen is never saved over.
  claim result == (old @visit(puzzle).moves == seen)
  claim if result {
    @visit(puzzle).moves == moves
      and @visit(puzzle).best_stars == max(stars, old @visit(puzzle).best_stars)
  } else {
    identical(self, old self)
  }

  // No village's stars are ever lost, and nor is another village's game.
  claim every other: Puzzle {
    @visit(other).best_stars >= old @visit(other).best_stars
      and (other == puzzle or @visit(other) == old @visit(other))
  }

  if @visit(puzzle).moves != seen { return false }
  @visits[puzzle] = Visit { moves, best_stars: max(stars, @visit(puzzle).best_stars) }
  true
}

pub fn moves_in(game: Game) -> Moves {
  Moves {
    porches: game.notebook.counts.map(count => count.span.one.bits),
    drawn: game.drawing.sticks,
    hints: game.hints,
    // Saved text that has been changed can start this at its limit.
    wrong_webs: u16(min(game.wrong_webs, Int(u16.max_value()))),
    is_solved: game.is_solved,
  }
}

pub fn replay(puzzle: Puzzle, moves: Moves) -> Game {
  // However the saved text was changed, every count is true of the village that the code deals.
  claim agrees(puzzle.deal().sticks, result.notebook.counts)

  var game = Game(puzzle.deal(), hints: moves.hints, wrong_webs: moves.wrong_webs)
  var drawing = Drawing {}
  for bits in moves.porches { game.ask(Group { bits }) }
  for pair in pairs(puzzle.population) { drawing.set(pair, pair.span().count(moves.drawn)) }
  game.draw(drawing)
  if moves.is_solved { game.hand_in() }
  game
}
