import random
import ./helpers { cited, group, notchley, pair }
import ./puzzle { Puzzle, Seed, first_puzzle }
import ./sticks { Group, doorway }
import ./village { Village }

fn count(edit notebook: Notebook, village: Village, porch: Group) {
  split = doorway(porch, village.population)
  if split.one.is_empty() or split.other.is_empty() { return }
  if notebook.count_for(split) is none { notebook.record(split, village.count_across(porch)) }
}

fn counted(puzzle: Puzzle, porches: Str) -> Notebook {
  var notebook = Notebook(puzzle.population)
  for porch in porches.words() { count(edit notebook, puzzle.deal(), group(porch)) }
  notebook
}

fn initials(pair: Pair) -> Text { "{Char(u8(65 + pair.first))}{Char(u8(65 + pair.second))}" }

// How a sum reads, as in "AB×2 = 4".
fn shown(notebook: Notebook, times: [Times]) -> Text {
  reading = read_sum(notebook, times)
  "{reading.open.map(one => "{initials(one.pair)}×{one.times} ").join("")}= {reading.total}"
}

// What writing it down settles, as in "AB 2".
fn write(edit notebook: Notebook, times: [Times]) -> Text {
  written = write_sum(edit notebook, times) else return "nothing"
  written.settled.map(found => "{initials(found.pair)} {found.sticks}").join(", ")
}

test "each kind of sum that settles nothing has its own reason, and isn't written" {
  var notebook = counted(first_puzzle, "A B AB")
  expect shown(notebook, [1, 1, -1]) == "AB×2 = 4" and write(edit notebook, [1, 1, -1]) == "AB 2"
  expect shown(notebook, [1]) == "AC×1 AD×1 = 1"
  expect shown(notebook, [1, -1]) == "AC×1 BC×-1 AD×1 BD×-1 = 0"
  refused: List<List<Times>> = [[1], [1, -1], [1, 1, -1], [0, 0, 0]]
  expect refused.filter_map(times => read_sum(notebook, times).refusal())
    == [:too_many_ways, :both_ways, :no_open_pair, :no_counts]
  for times in refused { expect write(edit notebook, times) == "nothing" }
  expect write(edit notebook, [1, 1, 0, -1]) == "nothing" and notebook.notes.size == 4
}

test "a sum rests on the counts behind the pairs that were settled before it" {
  var notebook = counted(first_puzzle, "A B AB C D")
  expect write(edit notebook, [1, 1, -1]) == "AB 2" and cited(notebook, "AB") == [1, 2, 3]
  expect shown(notebook, [0, 0, 1, -1, -1]) == "CD×-2 = -2"
  expect write(edit notebook, [0, 0, 1, -1, -1]) == "CD 1"
  expect write(edit notebook, [0, 0, 0, 1]) == "AC 0, BC 0" and cited(notebook, "BC") == [3, 4, 5]
  expect notebook.about(pair("AD")).high is none
  expect write(edit notebook, [1]) == "AD 1" and cited(notebook, "AD") == [1, 2, 3, 4, 5]
  expect write(edit notebook, [0, 1]) == "BD 1" and notebook.is_complete()
}

test "pairs that are counted more times than the total have none, and a last one has the rest" {
  var notebook = counted(notchley, "A BC ABC E AE")
  expect shown(notebook, [2, 1, -1]) == "AB×3 AC×3 AD×1 AE×1 = 1"
  var other = copy notebook
  expect write(edit other, [2, 1, -1]) == "AB 0, AC 0" and other.open_pairs().size == 8
  expect write(edit notebook, [1, 0, 0, 1, -1]) == "AE 0"
  expect write(edit notebook, [2, 1, -1]) == "AB 0, AC 0, AD 1"
}

test "a written sum isn't read again when a later one settles a pair that it counts" {
  var notebook = counted(notchley, "A BC ABC E AE")
  expect write(edit notebook, [2, 1, -1]) == "AB 0, AC 0"
  expect write(edit notebook, [1, 0, 0, 1, -1]) == "AE 0"
  expect notebook.about(pair("AD")).high is none
}

// The README's four steps, on a plain list of what's known of each pair. It returns the total.
fn model(edit known: List<Int?>, all: [Pair], counts: [Count], times: [Times]) -> Int {
  var weights = List.filled(all.size, 0), total = 0
  for at, often in times {
    porch = counts[at].span.one
    total += often * counts[at].sticks
    for place, pair in all {
      if porch.has(pair.first) != porch.has(pair.second) { weights[place] += often }
    }
  }

  for place, sticks in known {
    if sticks is some(number) { total -= replace(edit weights[place], 0) * number }
  }

  shown_total = total
  if weights.all(weight => weight <= 0) { (weights, total) = (weights.map(n => -n), -total) }
  if weights.any(weight => weight < 0) { return shown_total }
  var left = List<Int>()
  for place, weight in weights {
    if weight > total { known[place] = 0 } else if weight > 0 { left.push(place) }
  }

  if left is [place] { known[place] = total / weights[place] }
  shown_total
}

// Most sums that are drawn blindly settle nothing, so half of these begin from a pair's own three.
test "any run of sums settles just what a plain model says, and truly" (seed: Seed) {
  set_time_limit(120s)
  village = Puzzle { population: 4 + seed % 7, seed }.deal()
  all = pairs(village.population)
  var notebook = Notebook(village.population), rng = random.new(seed)
  var known: List<Int?> = all.map(_ => none)
  for _ in 0..25 {
    span = all[rng.below(all.size)].span()
    porches = [span.one, span.other, span.people(), Group { bits: u16(rng.below(1024)) }]
    for porch in porches { count(edit notebook, village, porch) }
    var times: List<Times> = List.filled(notebook.counts.size, 0)
    if rng.below(2) == 0 {
      scale = rng.below(19) - 9
      for at, sign in [1, 1, -1] {
        number = notebook.count_for(doorway(porches[at], village.population))?.number else continue
        times[number - 1] = sign * scale
      }
    }

    for _ in 0..rng.below(3) { times[rng.below(times.size)] = rng.below(19) - 9 }
    before = copy known
    expect read_sum(notebook, times).total == model(edit known, all, notebook.counts, times)
    expect (write_sum(edit notebook, times) is none) == (known == before)
    for place, pair in all {
      expect notebook.about(pair).high == known[place]
      expect notebook.about(pair).low == (known[place] else 0)
      expect known[place] is none or known[place] == pair.span().count(village.sticks)
    }
  }
}
