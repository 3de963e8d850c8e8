// Keeps the saves in the browser. Each village has a text of its own, so damage to one, or a race
// to write it, can't reach another. A `storage.slot` has a single key, and `storage.records` lets a
// tab that has fallen behind save over a newer game, so this uses Storage itself.
import json
import ./game { Game }
import ./old_saves { salvage }
import ./puzzle { Puzzle }
import ./saves { Saves, Visit }

pub const village_prefix = "sticks-across-the-room/"
const latest_key = "sticks-across-the-room.latest"
const aside_prefix = "sticks-across-the-room.unread/"
const old_key = "sticks-across-the-room"

// Saved games that couldn't be read, and villages whose unsaved moves gave way to another tab's.
pub data Losses {
  villages: List<Puzzle> = [],
  has_nameless: Bool = false,
  overtaken: List<Puzzle> = [],
}

pub type Shelf {
  pub readonly saves: Saves = Saves {},
  pub readonly latest: Puzzle? = none,
  pub readonly untold: Losses = Losses {},
  // What each village's key held when this tab last read or wrote it.
  texts: Map<Puzzle, Text> = Map(),
  // What's still to be written, which outlasts a call only if storage is full.
  unsaved: Set<Puzzle> = Set(),
  is_latest_saved: Bool = true,
}

pub fn key_of(puzzle: Puzzle) -> Text { village_prefix + puzzle.code() }

pub fn Shelf.open() -> Shelf {
  var shelf = Shelf { latest: Puzzle.from_code(Storage.get(:local, latest_key) else "") }
  shelf.sync()
  if Storage.get(:local, old_key) is some(text) { shelf.bring_in(text) }
  shelf
}

pub fn Shelf.is_saved(self) -> Bool { @unsaved.is_empty() and @is_latest_saved }

// The losses that have been found since the last call.
pub fn Shelf.take_losses(edit self) -> Losses { replace(edit @untold, Losses {}) }

pub fn Shelf.set_latest(edit self, puzzle: Puzzle) {
  @latest = puzzle
  @is_latest_saved = Storage.set(:local, latest_key, puzzle.code())
}

// This and `start_over` return false if another tab has changed the village's game since this one
// last looked.
pub fn Shelf.keep(edit self, puzzle: Puzzle, game: Game, par: Int) -> Bool {
  @change(puzzle, (saves, seen) => saves.keep(puzzle, seen, game, par))
}

pub fn Shelf.start_over(edit self, puzzle: Puzzle) -> Bool {
  @change(puzzle, (saves, seen) => saves.start_over(puzzle, seen))
}

fn Shelf.change(edit self, puzzle: Puzzle, make_change: fn(edit Saves, Visit) -> Bool) -> Bool {
  seen = @saves.visit(puzzle)
  @sync()
  if not make_change(edit @saves, seen) { return false }
  @write(puzzle)
  true
}

// Takes in what other tabs have saved, and then writes whatever this one has that they lack.
pub fn Shelf.sync(edit self) {
  @read_all()
  @write_unsaved()
}

fn Shelf.read_all(edit self) {
  stored =
    Storage.keys(:local).filter_map(key => Puzzle.from_code(try key.strip_prefix(village_prefix)))
  for puzzle in Set.of(stored + @texts.keys()) { @read(puzzle) }
}

fn Shelf.read(edit self, puzzle: Puzzle) {
  // A village's game comes from its own text, and whatever that holds, no other's changes.
  claim before Storage.get(_, key) { key == key_of(puzzle) }
  claim every other: Puzzle {
    other == puzzle or @saves.visit(other) == old @saves.visit(other)
  }

  // Nothing that another tab writes takes away a star or a quill. They go only if the village's
  // text has been removed, and this tab had nothing left to save there.
  spec was = old @saves.visit(puzzle)
  claim (@saves.visit(puzzle).best_stars >= was.best_stars
      and (@saves.visit(puzzle).has_quill or not was.has_quill))
    or (Storage.get returned none and not old @unsaved.has(puzzle))

  stored = Storage.get(:local, key_of(puzzle))
  if stored == @texts.get(puzzle) { return }
  text = stored else {
    @note_cleared(puzzle)
    return
  }

  last_text: Text = @texts.get(puzzle) else ""
  @texts[puzzle] = text
  match Visit.read(text) {
    some(theirs) => @take_in(puzzle, theirs, last_text)
    none => @note_damaged(puzzle)
  }
}

// Clearing the storage is a way to make room, so it spares a game that's waiting for that.
fn Shelf.note_cleared(edit self, puzzle: Puzzle) {
  @texts.swap_remove(puzzle)
  if not @unsaved.has(puzzle) { @saves.visits.swap_remove(puzzle) }
}

// A tab that read the game before it was damaged has lost nothing, and plays on.
fn Shelf.note_damaged(edit self, puzzle: Puzzle) {
  if @saves.visits.has(puzzle) { return }
  @saves.visits[puzzle] = Visit {}
  @unsaved.add(puzzle)
  @untold.villages.push(puzzle)
}

// Whose game a village keeps when another tab has saved it, and whether the player is told. If this
// tab has nothing unsaved there, theirs stands. Otherwise `weigh` decides.
table Ruling    | keeps_mine: Bool | is_told: Bool {
  mine_stands   | true             | false
  theirs_stands | false            | false
  overtaken     | false            | true
}

// Weighs this tab's unsaved game against another tab's. `before` is what was stored when this tab
// last looked.
fn weigh(before: Visit, mine: Visit, theirs: Visit) -> Ruling {
  // They've made no move, though they may have saved some stars.
  if theirs.is_same_game(before) { return :mine_stands }

  // No move of mine is lost, since I've made none, or they've made the same.
  if mine.is_same_game(before) or mine.is_same_game(theirs) { return :theirs_stands }
  :overtaken
}

// Joins what another tab has saved with this tab's copy. `last_text` is what their save replaced,
// as far as this tab knows.
fn Shelf.take_in(edit self, puzzle: Puzzle, theirs: Visit, last_text: Str) {
  spec was = old @saves.visit(puzzle)

  // The village has the better stars and either's quill, and is unsaved if it has more than they
  // do.
  claim @saves.visit(puzzle).best_stars == max(was.best_stars, theirs.best_stars)
  claim @saves.visit(puzzle).has_quill == (was.has_quill or theirs.has_quill)
  claim @unsaved.has(puzzle) == (@saves.visit(puzzle) != theirs)

  // Only a game that's unsaved can outlast the other tab's.
  claim @saves.visit(puzzle).is_same_game(theirs)
    or (old @unsaved.has(puzzle) and @saves.visit(puzzle).is_same_game(was))

  mine = @saves.visit(puzzle)
  ruling: Ruling = if @unsaved.has(puzzle) {
    weigh(Visit.read(last_text) else Visit {}, mine, theirs)
  } else {
    :theirs_stands
  }

  kept = if ruling.keeps_mine { mine.with_honors_of(theirs) } else { theirs.with_honors_of(mine) }
  if ruling.is_told { @untold.overtaken.push(puzzle) }
  if kept == theirs { @unsaved.swap_remove(puzzle) } else { @unsaved.add(puzzle) }
  @saves.visits[puzzle] = kept
}

fn Shelf.write_unsaved(edit self) {
  for puzzle in @unsaved.keys() { @write(puzzle) }
  if not @is_latest_saved and @latest is some(latest) { @set_latest(latest) }
}

fn Shelf.write(edit self, puzzle: Puzzle) {
  // It writes over no other village's text, and changes no game.
  claim before Storage.set(_, key, _) {
    every other: Puzzle { other == puzzle or key != key_of(other) }
  }

  claim identical(@saves, old @saves)

  @unsaved.add(puzzle)
  if @texts.get(puzzle) is some(stored) and Visit.read(stored) is none {
    if not set_aside(puzzle.code(), stored) { return }
  }

  text = json.encode(@saves.visit(puzzle))
  if not Storage.set(:local, key_of(puzzle), text) { return }
  @texts[puzzle] = text
  @unsaved.swap_remove(puzzle)
}

// Moves the first release's games to their own keys. A village that has one already has been played
// since, and is left alone. The old text stays until all that's in it is safe.
fn Shelf.bring_in(edit self, text: Str) {
  claim every puzzle, visit in old @saves.visits { @saves.visits.get(puzzle) == visit }

  found = salvage(text)
  for puzzle, old_visit in found.visits {
    if @saves.visits.has(puzzle) { continue }
    if old_visit is none { @untold.villages.push(puzzle) }
    @saves.visits[puzzle] = old_visit else Visit {}
    @write(puzzle)
  }

  if @latest is none and found.latest is some(latest) { @set_latest(latest) }
  @untold.has_nameless = found.has_nameless_loss
  is_damaged = found.has_nameless_loss or found.visits.any((_, visit) => visit is none)
  if @is_saved() and (not is_damaged or set_aside("all", text)) {
    _ = Storage.set(:local, old_key, none)
  }
}

// Copies unreadable text to a key of its own, and returns false if there's no room.
fn set_aside(name: Str, text: Str) -> Bool {
  var number = 1
  loop {
    key = "{aside_prefix}{name}/{number}"
    kept = Storage.get(:local, key) else return Storage.set(:local, key, text)
    if kept == text { return true }
    number += 1
  }
}
