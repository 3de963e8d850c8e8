import page { FakeStorage }
import ./helpers { far_village, notchley, old_save, winning_moves }
import ./puzzle { first_puzzle }
import ./saves { Moves, replay }
import ./sticks { Group }

with Storage = FakeStorage()

fn texts_aside() -> List<Text> {
  Storage.keys(:local)
    .filter(key => key.starts_with(aside_prefix))
    .filter_map(key => Storage.get(:local, key))
}

// Adds a count that the shelf's game there doesn't have yet.
fn Shelf.play_on(edit self, puzzle: Puzzle) -> Bool {
  var game = replay(puzzle, @saves.visit(puzzle).moves)
  game.ask(Group { bits: u16(game.notebook.counts.size + 1) })
  @keep(puzzle, game, 0)
}

fn Shelf.counts_in(self, puzzle: Puzzle) -> Int { @saves.visit(puzzle).moves.porches.size }

test "each damaged text is kept, even when one village is damaged twice" {
  for text in ["first", "second"] {
    expect Storage.set(:local, key_of(notchley), text)
    expect Shelf.open().untold == Losses { villages: [notchley] }
  }

  expect texts_aside() == ["first", "second"] and Shelf.open().untold == Losses {}
}

test "an old save stays where it is until there's room to move it" {
  damaged = old_save.replace_first("[1,", "[x1,")
  expect Storage.set(:local, old_key, damaged)
  Storage.set.answer_next(false)
  var shelf = Shelf.open()
  expect shelf.saves.visit(notchley).best_stars == 3
  expect not shelf.is_saved() and Storage.get(:local, old_key) == damaged
  expect shelf.play_on(first_puzzle) and shelf.is_saved()
  again = Shelf.open()
  expect again.saves == shelf.saves and again.latest == far_village and again.untold == Losses {}
  expect texts_aside() == [damaged] and Storage.get(:local, old_key) is none
}

test "damaged text isn't written over or removed until there's room to set it aside" {
  key = each(key_of(notchley), "{old_key}")
  expect Storage.set(:local, key, "x")
  Storage.set.answer_next(false)
  expect Shelf.open().untold != Losses {} and Storage.get(:local, key) == "x"
}

test "an old game doesn't stand in for a newer one that's damaged" {
  expect Storage.set(:local, old_key, old_save) and Storage.set(:local, key_of(far_village), "x")
  shelf = Shelf.open()
  expect shelf.counts_in(far_village) == 0 and shelf.untold.villages == [far_village]
}

test "a move that had to wait for room isn't written over another tab's newer game" {
  var one = Shelf.open(), two = Shelf.open()
  Storage.set.answer_next(false)
  expect one.play_on(notchley) and not one.is_saved()
  expect two.play_on(notchley) and two.play_on(notchley)
  expect one.play_on(far_village)
  expect Shelf.open().counts_in(notchley) == 2
}

type Tab = Int where 0 <= it < 2
type Place = Int where 0 <= it < 3
type Step = move(Tab, Place) | hear(Tab) | reload(Tab) | overwrite(Text?)
type Steps = List<Step> where it.size <= 24

// Each of these codes starts with the one before, and only the middle one's text is meddled with.
test "two tabs lose no move, whatever becomes of another village's text" (steps: Steps) {
  places = [1, 12, 123].map(seed => Puzzle { population: 6, seed })
  var tabs = [Shelf.open(), Shelf.open()], made = [0, 0, 0]
  for step in steps {
    match step {
      :move(tab, place) => {
        is_current = tabs[tab].counts_in(places[place]) == made[place]
        is_kept = tabs[tab].play_on(places[place])
        expect place == 1 or is_kept == is_current
        if is_kept { made[place] += 1 }
      }
      :hear(tab) => tabs[tab].sync()
      :reload(tab) => tabs[tab] = Shelf.open()
      :overwrite(text) => expect Storage.set(:local, key_of(places[1]), text)
    }
  }

  shelf = Shelf.open()
  for place in [0, 2] { expect shelf.counts_in(places[place]) == made[place] }
}

type Par = Int where 2 <= it <= 5
type Move = count | win(par: Par, is_by_hand: Bool) | start_over

// `race` is a tab that was in the middle of saving, and so puts back the game that it last saw.
type Event = move(Tab, Move) | hear(Tab) | reload(Tab) | race(Tab) | fill(Bool)
type Events = List<Event> where it.size <= 24

fn Shelf.make(edit self, move: Move) -> Bool {
  match move {
    :count => @play_on(first_puzzle)
    :win(par, is_by_hand) =>
      @keep(first_puzzle, replay(first_puzzle, winning_moves(is_by_hand)), par)
    :start_over => @start_over(first_puzzle)
  }
}

fn stored_visit() -> Visit {
  Visit.read(Storage.get(:local, key_of(first_puzzle)) else "") else Visit {}
}

fn game_of(visit: Visit) -> (Moves, Bool) { (visit.moves, visit.is_later_try) }

// Has a tab catch up, or make a move, and checks where that leaves it. `last_seen` is what was
// stored when it last looked.
fn Shelf.expect_fair_turn(edit self, move: Move?, last_seen: Visit, has_room: Bool) {
  (mine, theirs) = (@saves.visit(first_puzzle), stored_visit())
  if move is none { @sync() }
  is_moved = move is some(made) and @make(made)
  now = @saves.visit(first_puzzle)
  (stars, has_quill) = (max(mine.best_stars, theirs.best_stars), mine.has_quill or theirs.has_quill)
  expect now.best_stars >= stars and (now.has_quill or not has_quill)
  if not is_moved {
    expect (now.best_stars, now.has_quill) == (stars, has_quill)
    expect game_of(now)
      == game_of(if game_of(theirs) == game_of(last_seen) { mine } else { theirs })
  }

  had_unsaved_moves = game_of(mine) != game_of(last_seen)
  is_replaced = not is_moved and game_of(now) != game_of(mine)
  expect (@take_losses() != Losses {}) == (had_unsaved_moves and is_replaced)

  // It's all saved at once if there's room, and the warning stays for as long as it isn't.
  expect (@is_saved() or not has_room) and (now == stored_visit() or not @is_saved())
}

test "whatever two tabs do, each keeps the best stars and quill, and is told what it loses" (
  events: Events,
) {
  var storage = FakeStorage(), tabs = [Shelf.open(), Shelf.open()], last_seen = [Visit {}, Visit {}]
  for event in events {
    if event is :fill(is_full) { storage.is_full = is_full }
    has_room = not storage.is_full
    with Storage = edit storage {
      match event {
        :move(tab, move) => tabs[tab].expect_fair_turn(move, last_seen[tab], has_room)
        :hear(tab) => tabs[tab].expect_fair_turn(none, last_seen[tab], has_room)
        :reload(tab) => tabs[tab] = Shelf.open()
        :race(tab) => _ = Storage.set(:local, key_of(first_puzzle), json.encode(last_seen[tab]))
        :fill(_) => {}
      }

      if event is :move(tab, _) | :hear(tab) | :reload(tab) { last_seen[tab] = stored_visit() }
    }
  }
}

test "a tab that only saves its stars drops none of another's unsaved moves" {
  var one = Shelf.open(), two = Shelf.open()
  Storage.set.answer_next(false)
  expect one.make(:win(5, true)) and two.make(:count)
  Storage.set.answer_next(false)
  expect two.make(:count)
  one.sync()
  two.sync()
  expect one.untold.overtaken == [first_puzzle] and two.untold == Losses {}
  expect stored_visit().moves.porches == [1, 2] and stored_visit().has_quill
}

test "an unsaved win outlasts clearing the storage to make room, and a saved one doesn't" {
  var shelf = Shelf.open()
  is_saved = each(true, false)
  expect shelf.make(:count)
  if not is_saved { Storage.set.answer_next(false) }
  expect shelf.make(:win(5, true)) and Storage.set(:local, key_of(first_puzzle), none)
  shelf.sync()
  for visit in [shelf.saves.visit(first_puzzle), stored_visit()] {
    expect (visit.best_stars, visit.moves.is_solved)
      == (if is_saved { (0, false) } else { (3, true) })
  }
}
