import random
import ./drawing { Drawing }
import ./helpers { group, notchley, notchley_web, pair, village_of, villager }
import ./innkeeper { own_three }
import ./puzzle { Puzzle, Seed, first_puzzle }
import ./saves { moves_in, replay }
import ./sticks { pairs }

// A game by hand, in which each pair in `settled` has been settled from its own three counts.
fn game_after(puzzle: Puzzle, porches: Str, settled: Str, drawn: Str) -> Game {
  var game = Game(puzzle.deal(), is_by_hand: true)
  for porch in porches.words() { game.ask(group(porch)) }
  for initials in settled.words() {
    game.write_down(own_three(game.notebook, pair(initials)) else panic("it has its counts"))
  }

  game.draw(Drawing { sticks: village_of(puzzle.population, drawn).sticks })
  game
}

// Ada has a button, and pressing it changes nothing.
fn expect_refused(game: Game, reason: Obstacle) {
  var pressed = copy game
  finish_off(edit pressed, villager('A'))
  expect offers(game).has(villager('A')) and obstacle(game, villager('A')) == reason
  expect pressed == game
}

test "a villager's own count clears their open pairs, whichever room they stood in for it" {
  var game = game_after(notchley, each("A D AD", "BCDE D AD"), "AD", "AD")
  expect offers(game) == [villager('A')]
  finish_off(edit game, villager('A'))
  expect game.sums[1].times == [1, 0, 0] and offers(game).is_empty()
  expect game.sums[1].settled.map(found => (found.pair, found.sticks))
    == [(pair("AB"), 0), (pair("AC"), 0), (pair("AE"), 0)]
}

// Ada's one stick is with Dunstan.
test "a badge that's filled by a guess settles nothing, whether the guess is right or wrong" {
  guess = each("AB", "AD")
  expect_refused(game_after(notchley, "A", "", guess), :guesses([pair(guess)]))
}

test "a badge that's filled by a stick that's ruled out settles nothing" {
  expect_refused(game_after(notchley, "A B AB", "AB", "AB"), :unplaced(1))
}

test "a guess isn't struck out, though the stick that it stands in for is proved" {
  expect_refused(game_after(notchley, "A D AD", "AD", "AB"), :guesses([pair("AB")]))
}

test "a villager's last open pair is never settled at more than none" {
  for (drawn, reason) in [
    ("AB AB AD", Obstacle.guesses([pair("AD")])),
    ("AB AB AC", :unplaced(1)),
  ] {
    expect_refused(game_after(first_puzzle, "A B C AB AC", "AB AC", drawn), reason)
  }
}

test "there's no button once the game is won or handed over" {
  var game = game_after(notchley, "A D AD", "AD", notchley_web)
  expect offers(game) == [villager('A'), villager('D')]
  if each(true, false) { game.hand_in() } else { game.hand_over() }
  before = copy game
  finish_off(edit game, villager('A'))
  expect offers(game).is_empty() and game == before
}

// The model has the real web, and knows only which pairs are settled. Each round settles a pair,
// moves a stick of the drawing or puts it back, and presses a villager's button.
test "any run of presses settles just what a plain model says" (seed: Seed) {
  set_time_limit(120s)
  puzzle = Puzzle { population: 4 + seed % 7, seed }
  (web, all) = (puzzle.deal().sticks, pairs(puzzle.population))
  real = all.map(pair => web.count(stick => pair.has(stick.debtor) and pair.has(stick.creditor)))
  var game = Game(puzzle.deal(), is_by_hand: true), rng = random.new(seed)
  var is_settled = all.map(_ => false)
  for _ in 0..12 {
    stick = web[rng.below(web.size)]
    debt = Pair.of(stick.debtor, stick.creditor) else panic("a stick has two ends")
    next = if rng.below(3) == 0 { all[rng.below(all.size)] } else { debt }
    for porch in [next.span().one, next.span().other, next.span().people()] { game.ask(porch) }
    game.write_down(own_three(game.notebook, next) else panic("it has its counts"))
    is_settled[next.index()] = true

    who: Villager = if rng.below(2) == 0 { next.first } else { rng.below(puzzle.population) }
    if rng.below(2) == 0 { game.ask(Group.of([who])) }
    own = all.filter(pair => pair.has(who)).map(pair => pair.index())
    var drawn = copy real, drawing = Drawing {}
    if rng.below(2) == 0 {
      drawn.swap(own[rng.below(own.size)], own[rng.below(own.size)])
    }

    if rng.below(4) == 0 { drawn[own[rng.below(own.size)]] = rng.below(3) }
    for at, pair in all { drawing.set(pair, drawn[at]) }
    game.draw(drawing)

    open = own.filter(at => not is_settled[at])
    is_counted = game.notebook.counts.any(
      count => count.span.one.members() == [who] or count.span.other.members() == [who]
    )
    has_button = is_counted and own.sum(at => drawn[at] - real[at]) == 0 and not open.is_empty()
    is_done = has_button and open.all(at => drawn[at] == 0 and real[at] == 0)
    expect offers(game).has(who) == has_button
    expect not has_button or (obstacle(game, who) is none) == is_done

    before = copy game
    finish_off(edit game, who)
    for at in open { is_settled[at] = is_done }
    expect if is_done { game.sums.size == before.sums.size + 1 } else { game == before }
    for at, pair in all {
      expect game.notebook.about(pair).high == (if is_settled[at] { real[at] } else { none })
      expect game.marks(pair) == before.marks(pair)
    }
  }

  expect replay(puzzle, moves_in(game)) == game
}
