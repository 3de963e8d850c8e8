// Reads the one text in which the first release saved every village. It may no longer be JSON, so
// each game is found by its code and read by itself.
import json { Json }
import ./puzzle { Puzzle }
import ./saves { Visit }

// Both fields go by a puzzle's code.
data OldSaves { visits: Map<Text, Visit> = Map(), latest: Text = "" }
OldSaves is Json

pub data Salvage {
  // A village whose game can't be read has none.
  visits: Map<Puzzle, Visit?>,
  latest: Puzzle?,
  // Whether games may be missing from `visits` altogether.
  has_nameless_loss: Bool,
}

pub fn salvage(text: Str) -> Salvage {
  is_whole = is_readable(text)
  var visits = Map<Puzzle, Visit?>(), rest = text
  while rest.cut('"') is (word, some(after)) {
    rest = after
    puzzle = Puzzle.from_code(word) else continue
    value = after.trim_start().strip_prefix(":") else continue
    edit visit = visits.get_or_insert(puzzle, none)
    game = first_object(value)

    // A stray brace can close a game early, before its stars.
    if visit is none and (is_whole or game.contains(`"best_stars"`)) { visit = read_visit(game) }
  }

  (_, tail) = text.cut_last_text(`"latest"`)
  is_cut_short = not is_whole and tail is none
  is_unexplained = not is_whole and visits.all((_, visit) => visit is not none)
  is_code_missing = max(text.count(`"moves"`), text.count(`"best_stars"`)) > visits.size
  Salvage {
    visits,
    latest: (tail else "").split_text("\"").filter_map(Puzzle.from_code).first(),
    has_nameless_loss: is_cut_short or is_unexplained or is_code_missing,
  }
}

// That release kept no record of starting over, but stars beside an unwon game are a sign of it.
fn read_visit(text: Str) -> Visit? {
  visit = try Visit.read(text)
  Visit { ..visit, is_later_try: visit.best_stars > 0 and not visit.moves.is_solved }
}

fn is_readable(text: Str) -> Bool {
  _ = json.decode_saved<OldSaves>(text) catch _ { return false }
  true
}

// The text up to the brace that closes its first one. No string in a save has a brace in it.
fn first_object(text: Str) -> Str {
  var depth = 0
  for at, byte in text.bytes {
    if byte == '{' { depth += 1 }
    if byte == '}' {
      depth -= 1
      if depth <= 0 { return text[..at + 1] }
    }
  }

  text
}
