import test_tabs { BrowserTab, css, open_blank_tab, open_tab }
import ./helpers { great_reckoning, hazel_end, played }
import ./saves { Moves, Visit }
import ./steps { ask, draw, plant, resume, strokes }
import ./sticks { Stick }
import ./tour { road }

with test_tabs

fn threads(tab: BrowserTab, kind: Str) -> List<Text> {
  ["AB", "AC", "AD", "BC", "BD", "CD"]
    .filter(pair => tab.count(css("{kind}[data-pair={pair}]")) == 1)
    .map(pair => "{pair}")
}

test "a stick is drawn by two clicks or by a drag, and rubbed out or undone" {
  tab = open_tab("/")
  draw(tab, "AC CA")
  tab.drag("Draw from Dunstan", "Draw from Bram")
  expect strokes(tab, "AC", "guessed") == 2 and strokes(tab, "BD", "guessed") == 1
  tab.click("Rub out a stick")
  expect tab.count(css("#web .stroke")) == 2 and tab.is_disabled("Rub out a stick")
  tab.click("Undo")
  expect strokes(tab, "BD", "guessed") == 1
  for _ in 0..3 { tab.click("Undo") }
  expect tab.count(css("#web .stroke")) == 0 and tab.is_disabled("Undo")
}

test "a stick that's begun and abandoned draws nothing" {
  tab = open_tab("/")
  draw(tab, "AA B")
  tab.press("escape")
  tab.drag("Draw from Cora", css("h1"))
  draw(tab, "D")
  expect tab.count(css("#web .stroke")) == 0
  expect tab.texts(css(".seat[aria-pressed=true] span")) == ["Dunstan"]
}

test "a stick runs between the faces of its own pair" {
  tab = open_tab("/")
  draw(tab, "BD")
  expect tab.attribute(css("#web .stroke .face"), "d") == "M74.75 25.25L25.25 74.75"
  (bram, dunstan) = (tab.bounding_box("Draw from Bram"), tab.bounding_box("Draw from Dunstan"))
  expect bram.x > dunstan.x and bram.y < dunstan.y
}

test "sticks are sealed or struck out only once the counts force it" {
  tab = open_tab("/")
  draw(tab, "AB AC AC")
  ask(tab, "A B")
  expect tab.count(css("#web .guessed")) == 3 and tab.count(css("#web .stroke")) == 3
  ask(tab, "AB")
  expect strokes(tab, "AB", "proved") == 1 and strokes(tab, "AB", "waiting") == 1
  expect strokes(tab, "AC", "guessed") == 1 and strokes(tab, "AC", "ruled_out") == 1
  expect tab.has_text(css(".verdict"), "The notebook proves at most 1 stick.")
  tab.click("Draw what’s proved")
  expect strokes(tab, "AB", "proved") == 2 and tab.is_disabled("Draw what’s proved")
}

test "clicking a proved stick draws it" {
  tab = open_tab("/")
  ask(tab, "A B AB")
  tab.click(css(".bundle[data-pair=AB]"))
  expect strokes(tab, "AB", "proved") == 2
  expect tab.has_text(css(".verdict"), "The notebook proves exactly 2 sticks.")
}

test "threads show the unsettled pairs, and which of them span the doorway" {
  tab = open_tab("/")
  ask(tab, "A B AB")
  tab.click("Bram on the porch")
  expect threads(tab, ".thread") == ["AC", "AD", "BC", "BD", "CD"]
  expect threads(tab, ".across") == ["AC", "AD"]
  expect tab.texts(css(".seat.outside span")) == ["Ada"]
}

test "a face shows how many of its sticks are drawn, once their total is known" {
  tab = open_tab("/")
  ask(tab, "AB")
  expect tab.count(css(".remainder")) == 0
  ask(tab, "A C")
  draw(tab, "AB CD BC")
  expect tab.texts(css(".remainder")) == ["1/3", "2/1"]
  expect tab.texts(css(".remainder.over")) == ["2/1"]
  expect tab.attribute(css(".remainder.over"), "data-tip")
    == "Cora holds 1 stick, by count 3. You’ve drawn 2."
}

test "drawing what's proved never rubs out a guess" {
  tab = open_tab("/")
  ask(tab, "A AB")
  draw(tab, "AB AB CD")
  tab.click(css(".bundle[data-pair=AB]"))
  tab.press("p")
  expect strokes(tab, "AB", "proved") == 1 and strokes(tab, "AB", "guessed") == 1
  expect strokes(tab, "CD", "guessed") == 1
}

test "the legend names each kind of stick beside its own picture" {
  tab = open_tab("/")
  expect tab.texts(css(".legend li:has(.guessed)")) == ["your guess"]
  expect tab.texts(css(".legend li:has(.waiting)")) == ["proved, to draw"]
  expect tab.texts(css(".legend li:has(.proved)")) == ["proved"]
  expect tab.texts(css(".legend li:has(.ruled_out)")) == ["ruled out"]
  expect tab.has_text(css(".legend .holding"), "sticks drawn, of all that a villager holds")
  expect tab.texts(css(".legend .holding b")) == ["0/3"]
}

test "every pair in the largest village shows just the sticks that the notebook has proved" {
  set_time_limit(120s)
  (puzzle, porches) = (great_reckoning, "A B F I J AJ BF FI GJ G CE D")
  (tab, notebook) = (resume(puzzle, porches), played(puzzle, porches).notebook)
  expect not notebook.is_complete() and strokes(tab, "AJ", "waiting") == 1
  for mark in ["waiting", "proved"] {
    for pair in pairs(10) {
      known = notebook.about(pair)
      expect strokes(tab, label(pair), mark) == known.low
      expect tab.count(css(".thread[data-pair={label(pair)}]"))
        == (if known.high == known.low { 0 } else { 1 })
    }

    expect tab.count(css("#web .stroke")) == tab.count(css("#web .{mark}"))
    tab.press("p")
  }
}

test "the buttons draw up to five sticks between a pair" {
  tab = open_tab("/")
  draw(tab, "AB")
  for _ in 0..4 { tab.click("Draw a stick") }
  expect strokes(tab, "AB", "guessed") == 5 and tab.is_disabled("Draw a stick")
}

// Each of a pair's seals, in the picture's own units.
fn seals_of(tab: BrowserTab, pair: Str) -> List<Point> {
  web = tab.bounding_box(css("#web"))
  tab.bounding_boxes(css("#web [data-pair={pair}] .seal circle")).map(box => Point {
    x: (box.x + box.width / 2.0 - web.x) * 100.0 / web.width,
    y: (box.y + box.height / 2.0 - web.y) * 100.0 / web.height,
  })
}

// Clicks whatever is at that point of the picture.
fn click_at(tab: BrowserTab, point: Point) {
  scale = tab.bounding_box(css("#web")).width / 100.0
  tab.point_at(css("#web"), point.x * scale, point.y * scale)
  tab.pointer_down()
  tab.pointer_up()
}

fn distance(from: Point, to: Point) -> F64 { Segment { from, to }.length() }

// How far a point is to one side of the line between a pair.
fn distance_aside(point: Point, pair: Pair, population: Int) -> F64 {
  Segment { from, to } = chord(pair, population)
  ((to.x - from.x) * (point.y - from.y) - (to.y - from.y) * (point.x - from.x)).abs()
    / distance(from, to)
}

// A seal is 4 across, and a guess is 1.1 wide.
test "a tick doesn't touch a guess that crosses its stick" {
  set_time_limit(120s)
  tab = resume(hazel_end, "B F BF")
  tab.set_reduced_motion(true)
  tab.click("Draw what’s proved")
  draw(tab, "AC")
  expect strokes(tab, "BF", "proved") == 1 and strokes(tab, "AC", "guessed") == 1
  expect distance_aside(seals_of(tab, "BF")[0], Pair { first: 0, second: 2 }, 6) > 2.55
}

test "where two proved sticks cross, both seals show, and a click on one draws its own" {
  set_time_limit(120s)
  tab = resume(hazel_end, "B F BF A C AC")
  tab.set_reduced_motion(true)
  expect distance(seals_of(tab, "AC")[0], seals_of(tab, "BF")[0]) > 4.0
  click_at(tab, seals_of(tab, "AC")[0])
  expect strokes(tab, "AC", "proved") == 1 and tab.count(css("#web .proved")) == 1
}

test "on the road, every seal is clear of the others, and a click on it draws its own pair" {
  set_time_limit(180s)
  puzzle = road[each(0..road.size)].puzzle
  (population, web) = (puzzle.population, puzzle.deal().sticks)
  alone = Group.everyone(population).members().map(villager => "{initial_of(villager)}")
  tab = resume(puzzle, (alone + pairs(population).map(label)).join(" "))
  tab.set_reduced_motion(true)
  expect tab.count(css(".thread")) == 0
  debts = pairs(population).filter(pair => pair.span().count(web) > 0)
  seals = Map.of(debts, pair => (pair, seals_of(tab, label(pair))))
  for pair, own in seals {
    for seal in own {
      for other, theirs in seals {
        if other == pair { continue }
        expect theirs.all(their => distance(seal, their) >= 3.7)

        // Sticks are 2.1 wide, and lie 2.7 apart.
        expect distance_aside(seal, other, population) > 1.05 + 1.35 * F64(theirs.size - 1)
      }

      click_at(tab, seal)
      expect strokes(tab, label(pair), "proved") == own.size
      expect tab.count(css("#web .proved")) == own.size
      tab.press("ctrl+z")
    }
  }
}

test "with a stick between every pair, on a phone, a click on any seal goes to its own pair" {
  set_time_limit(180s)
  tab = open_blank_tab()
  alone = Group.everyone(10).members().map(villager => Group.of([villager]).bits)
  moves = Moves {
    porches: alone + pairs(10).map(pair => pair.span().people().bits),
    drawn: pairs(10).map(pair => Stick { debtor: pair.first, creditor: pair.second }),
  }

  plant(tab, great_reckoning, Visit { moves })
  tab.resize(360, 1200)
  tab.set_reduced_motion(true)
  tab.visit("/?village=10-3")
  for pair in pairs(10) {
    click_at(tab, seals_of(tab, label(pair))[0])
    expect tab.texts(css(".pair .name")) == [name_of(pair.first), name_of(pair.second)]
  }
}
