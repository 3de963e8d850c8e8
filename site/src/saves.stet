// What's kept between visits. Only the player's moves are saved, and never a count or a note. Those
// are worked out again, so saved text that has been changed can't put anything false on the page.
import json { Json }
import ./by_hand { Times }
import ./drawing { Drawing }
import ./fact { agrees }
import ./game { Game, is_settled_by, is_the_web, stars }
import ./puzzle { Puzzle }
import ./sticks { Group, Pair, Stick, pairs }
import ./village { Village }

// Each sum is as long as the list of counts was when it was written.
pub data Handwork { sums: List<List<Times>> = [], handed_over_at: Int? = none }

pub data Moves {
  porches: List<u16> = [],
  drawn: List<Stick> = [],
  hints: List<Int> = [],
  wrong_webs: u16 = 0,
  is_solved: Bool = false,
  by_hand: Handwork? = none,
}

pub data Visit {
  moves: Moves = Moves {},
  best_stars: Int = 0,
  is_later_try: Bool = false,
  has_quill: Bool = false,
}

// An earlier release takes a field that it doesn't know for damage, so none is written needlessly.
pub Visit is Json {
  is_saved = true
  omits_defaults = true
}

// It's none if the text is damaged. A field whose name has been changed counts as damage.
pub fn Visit.read(text: Str) -> Visit? {
  json.decode_saved<Visit>(text) catch _ { return none }
}

pub fn Visit.is_begun(self) -> Bool { not @moves.porches.is_empty() and not @moves.is_solved }

// Whether a new game here would be a later try, since the player may know something of the web.
pub fn Visit.is_first_try_used(self) -> Bool {
  @is_later_try or not @moves.porches.is_empty() or @moves.is_solved
}

pub fn Visit.is_same_game(self, other: Visit) -> Bool {
  @moves == other.moves and @is_later_try == other.is_later_try
}

// The same game, with the better of the two visits' stars, and a quill if either has one.
pub fn Visit.with_honors_of(self, other: Visit) -> Visit {
  Visit {
    ..self,
    best_stars: max(@best_stars, other.best_stars),
    has_quill: @has_quill or other.has_quill,
  }
}

// What a game earns on this try.
pub fn Visit.stars_for(self, game: Game, par: Int) -> Int {
  claim if not game.is_solved { result == 0 }
  claim if @is_later_try and not game.is_all_proved() { result == 0 }
  claim if game.is_solved and (not @is_later_try or game.is_all_proved()) {
    result == stars(game.pence(), par)
  }

  is_earned = game.is_solved and (not @is_later_try or game.is_all_proved())
  if is_earned { stars(game.pence(), par) } else { 0 }
}

pub data Saves { visits: Map<Puzzle, Visit> = Map() }

pub fn Saves.visit(self, puzzle: Puzzle) -> Visit { @visits.get(puzzle) else Visit {} }

pub fn Saves.is_new_player(self) -> Bool {
  @visits.all((_, visit) => visit.moves.porches.is_empty())
}

// The begun villages, other than those in `shown`.
pub fn Saves.begun(self, shown: [Puzzle]) -> List<Puzzle> {
  claim every puzzle: Puzzle {
    moves = @visit(puzzle).moves
    result.has(puzzle) == (moves.porches.size > 0 and not moves.is_solved and not shown.has(puzzle))
  }

  claim every at in 1..result.size {
    (result[at - 1].population, result[at - 1].seed) <= (result[at].population, result[at].seed)
  }

  @visits.keys()
    .filter(puzzle => @visit(puzzle).is_begun() and not shown.has(puzzle))
    .sorted_by(puzzle => (puzzle.population, puzzle.seed))
}

// Saves `game` in place of `seen`, which is what it was played on from. It returns false if another
// tab has saved something else since.
pub fn Saves.keep(edit self, puzzle: Puzzle, seen: Visit, game: Game, par: Int) -> Bool {
  // A game that the player hasn't seen is never saved over.
  claim result == (old @visit(puzzle) == seen)
  claim if result {
    @visit(puzzle).moves == moves_in(game)
      and @visit(puzzle).best_stars == max(seen.stars_for(game, par), seen.best_stars)
      and @visit(puzzle).is_later_try == seen.is_later_try
      and @visit(puzzle).has_quill == (seen.has_quill or game.earns_quill())
  } else {
    identical(self, old self)
  }

  // No village's stars or quill are ever lost, and nor is another village's game.
  claim every other: Puzzle {
    @visit(other).best_stars >= old @visit(other).best_stars
      and (@visit(other).has_quill or not old @visit(other).has_quill)
      and (other == puzzle or @visit(other) == old @visit(other))
  }

  // A later try gains no star while its own counts leave room for some other web.
  claim every village: Village {
    if seen.is_later_try
        and village.population == game.population()
        and agrees(village.sticks, game.notebook.counts)
        and not is_the_web(game.drawing, village) {
      @visit(puzzle).best_stars <= max(0, old @visit(puzzle).best_stars)
    }
  }

  // A quill is gained only by a win with no hint, in which the player's sums settle every pair, and
  // whose counts leave room for no other web.
  claim if @visit(puzzle).has_quill and not old @visit(puzzle).has_quill {
    game.is_solved
      and game.hints.is_empty()
      and (every pair: Pair {
        pair.second >= game.population() or is_settled_by(game.sums, pair)
      })
      and every village: Village {
        if village.population == game.population()
            and agrees(village.sticks, game.notebook.counts) {
          is_the_web(game.drawing, village)
        }
      }
  }

  if @visit(puzzle) != seen { return false }
  best_stars = max(seen.stars_for(game, par), seen.best_stars)
  has_quill = seen.has_quill or game.earns_quill()
  @visits[puzzle] = Visit { ..seen, moves: moves_in(game), best_stars, has_quill }
  true
}

// Rubs out the game `seen`. It returns false if another tab has saved something else since.
pub fn Saves.start_over(edit self, puzzle: Puzzle, seen: Visit) -> Bool {
  claim result == (old @visit(puzzle) == seen)
  claim if result {
    @visit(puzzle).moves == Moves {}
      and @visit(puzzle).is_later_try
        == (seen.is_later_try or seen.moves.porches.size > 0 or seen.moves.is_solved)
  } else {
    identical(self, old self)
  }

  // Every star and quill stays, and so does every other village's game.
  claim every other: Puzzle {
    @visit(other).best_stars == old @visit(other).best_stars
      and @visit(other).has_quill == old @visit(other).has_quill
      and (other == puzzle or @visit(other) == old @visit(other))
  }

  if @visit(puzzle) != seen { return false }
  @visits[puzzle] = Visit { ..seen, moves: Moves {}, is_later_try: seen.is_first_try_used() }
  true
}

pub fn moves_in(game: Game) -> Moves {
  Moves {
    porches: game.notebook.counts.map(count => count.span.one.bits),
    drawn: game.drawing.sticks,
    hints: game.hints,
    // Saved text that has been changed can start this at its limit.
    wrong_webs: u16(min(game.wrong_webs, Int(u16.max_value()))),
    is_solved: game.is_solved,
    by_hand: handwork_in(game),
  }
}

fn handwork_in(game: Game) -> Handwork? {
  sums = game.sums.map(written => written.times)
  match game.keeper {
    :notebook => none
    :player => Handwork { sums }
    :handed_over(counts) => Handwork { sums, handed_over_at: counts }
  }
}

pub fn replay(puzzle: Puzzle, moves: Moves) -> Game {
  // However the saved text was changed, every count is true of the village that the code deals.
  claim agrees(puzzle.deal().sticks, result.notebook.counts)

  // It drops no hint or fine, and hands in no web that the player hadn't.
  claim result.hints == moves.hints and result.wrong_webs >= moves.wrong_webs
  claim moves.is_solved or Game.hand_in never called

  // It writes no sum but those that are saved.
  claim every written in result.sums {
    moves.by_hand is some(work) and work.sums.has(written.times)
  }

  var game = Game(
    puzzle.deal(),
    hints: moves.hints,
    wrong_webs: moves.wrong_webs,
    is_by_hand: moves.by_hand is not none,
  )
  var drawing = Drawing {}

  // What the notebook finds once it takes over depends on the order, so each move has its turn.
  work = moves.by_hand else Handwork {}
  for asked in 0..=moves.porches.size {
    for times in work.sums {
      if times.size == asked { game.write_down(times) }
    }

    if work.handed_over_at == asked { game.hand_over() }
    if moves.porches.get(asked) is some(bits) { game.ask(Group { bits }) }
  }

  for pair in pairs(puzzle.population) { drawing.set(pair, pair.span().count(moves.drawn)) }
  game.draw(drawing)
  if moves.is_solved { game.hand_in() }
  game
}
