import page { FakeStorage }
import ./helpers { old_save }
import ./puzzle { first_puzzle }
import ./saves { replay }
import ./sticks { Group }

with Storage = FakeStorage()

const notchley = Puzzle { population: 5, seed: 5 }
const far_village = Puzzle { population: 6, seed: 123 }

fn texts_aside() -> List<Text> {
  Storage.keys(:local)
    .filter(key => key.starts_with(aside_prefix))
    .filter_map(key => Storage.get(:local, key))
}

// Adds a count that the shelf's game there doesn't have yet.
fn Shelf.play_on(edit self, puzzle: Puzzle) -> Bool {
  var game = replay(puzzle, @saves.visit(puzzle).moves)
  game.ask(Group { bits: u16(game.notebook.counts.size + 1) })
  @keep(puzzle, game, 0)
}

fn Shelf.counts_in(self, puzzle: Puzzle) -> Int { @saves.visit(puzzle).moves.porches.size }

test "each damaged text is kept, even when one village is damaged twice" {
  for text in ["first", "second"] {
    expect Storage.set(:local, key_of(notchley), text)
    expect Shelf.open().untold == Losses { villages: [notchley] }
  }

  expect texts_aside() == ["first", "second"] and Shelf.open().untold == Losses {}
}

test "an old save stays where it is until there's room to move it" {
  damaged = old_save.replace_first("[1,", "[x1,")
  expect Storage.set(:local, old_key, damaged)
  Storage.set.answer_next(false)
  var shelf = Shelf.open()
  expect shelf.saves.visit(notchley).best_stars == 3
  expect not shelf.is_saved() and Storage.get(:local, old_key) == damaged
  expect shelf.play_on(first_puzzle) and shelf.is_saved()
  again = Shelf.open()
  expect again.saves == shelf.saves and again.latest == far_village and again.untold == Losses {}
  expect texts_aside() == [damaged] and Storage.get(:local, old_key) is none
}

test "damaged text isn't written over or removed until there's room to set it aside" {
  key = each(key_of(notchley), "{old_key}")
  expect Storage.set(:local, key, "x")
  Storage.set.answer_next(false)
  expect Shelf.open().untold != Losses {} and Storage.get(:local, key) == "x"
}

test "an old game doesn't stand in for a newer one that's damaged" {
  expect Storage.set(:local, old_key, old_save) and Storage.set(:local, key_of(far_village), "x")
  shelf = Shelf.open()
  expect shelf.counts_in(far_village) == 0 and shelf.untold.villages == [far_village]
}

test "a move that had to wait for room isn't written over another tab's newer game" {
  var one = Shelf.open(), two = Shelf.open()
  Storage.set.answer_next(false)
  expect one.play_on(notchley) and not one.is_saved()
  expect two.play_on(notchley) and two.play_on(notchley)
  expect one.play_on(far_village)
  expect Shelf.open().counts_in(notchley) == 2
}

type Tab = Int where 0 <= it < 2
type Place = Int where 0 <= it < 3
type Step = move(Tab, Place) | hear(Tab) | reload(Tab) | overwrite(Text?)
type Steps = List<Step> where it.size <= 24

// Each of these codes starts with the one before, and only the middle one's text is meddled with.
test "two tabs lose no move, whatever becomes of another village's text" (steps: Steps) {
  places = [1, 12, 123].map(seed => Puzzle { population: 6, seed })
  var tabs = [Shelf.open(), Shelf.open()], made = [0, 0, 0]
  for step in steps {
    match step {
      :move(tab, place) => {
        is_current = tabs[tab].counts_in(places[place]) == made[place]
        is_kept = tabs[tab].play_on(places[place])
        expect place == 1 or is_kept == is_current
        if is_kept { made[place] += 1 }
      }
      :hear(tab) => tabs[tab].read_again()
      :reload(tab) => tabs[tab] = Shelf.open()
      :overwrite(text) => expect Storage.set(:local, key_of(places[1]), text)
    }
  }

  shelf = Shelf.open()
  for place in [0, 2] { expect shelf.counts_in(places[place]) == made[place] }
}
