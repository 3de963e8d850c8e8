// The rule for finishing off a villager whose badge is full. It only writes down their own count as
// a sum, so it can settle nothing that the player couldn't have settled with “Make a sum”.
import ./by_hand { Settled, by_itself, read_by_itself }
import ./fact { Count, agrees }
import ./game { Game }
import ./sticks { Group, Pair, Stick, Villager }

// A badge counts every stick that's drawn, so it can be full before the villager's are all proved.
pub type Obstacle = guesses(List<Pair>) | unplaced(sticks: Int)

fn own_count(game: Game, villager: Villager) -> Count? {
  claim if result is some(count) {
    game.notebook.counts.has(count) and every pair: Pair {
      if pair.second < game.population() { count.span.includes(pair) == pair.has(villager) }
    }
  }

  game.notebook.count_for_porch(Group.of([villager]))
}

spec fn has_full_badge(game: Game, villager: Villager) -> Bool {
  own_count(game, villager) is some(count) and count.span.count(game.drawing.sticks) == count.sticks
}

spec fn is_open(game: Game, pair: Pair) -> Bool {
  pair.second < game.population() and game.notebook.about(pair).exactly() is none
}

// The villagers who have a button.
pub fn offers(game: Game) -> List<Villager> {
  claim every villager: Villager {
    result.has(villager)
      == (game.is_by_hand()
        and not game.is_solved
        and villager < game.population()
        and has_full_badge(game, villager)
        and any pair: Pair { pair.has(villager) and is_open(game, pair) })
  }

  if game.is_solved or not game.is_by_hand() { return [] }
  open = game.notebook.open_pairs()
  Group.everyone(game.population()).members().filter(villager => {
    own_count(game, villager) is some(count)
      and game.drawing.fits(count)
      and open.any(pair => pair.has(villager))
  })
}

// What stops the villager's button from working, if they have one.
pub fn obstacle(game: Game, villager: Villager) -> Obstacle? {
  count = try own_count(game, villager)
  reading = read_by_itself(game.notebook, count)
  guesses = reading.open.map(counted => counted.pair).filter(pair => game.drawing.between(pair) > 0)
  if not guesses.is_empty() { return :guesses(guesses) }
  if reading.total == 0 { none } else { :unplaced(reading.total) }
}

pub fn finish_off(edit game: Game, villager: Villager) {
  spec is_done = offers(old game).has(villager) and obstacle(old game, villager) is none

  // It's free, isn't a hint, and leaves the drawing alone.
  claim game.pence() == old game.pence() and game.hints == old game.hints
  claim game.drawing == old game.drawing
  claim is_done or identical(game, old game)
  claim old game.is_by_hand() or identical(game, old game)

  // It's one more sum, which settles each of the villager's open pairs at none.
  claim if is_done {
    game.sums.last() is some(written) and game.sums == old game.sums + [written]
  }

  claim every pair: Pair {
    if is_done and pair.has(villager) and is_open(old game, pair) {
      game.notebook.is_settled(pair)
        and game.sums.last() is some(written)
        and written.settled.has(Settled { pair, sticks: 0 })
    }
  }

  // Whatever has been drawn, it clears no pair that the counts leave room for a stick between.
  claim every sticks: List<Stick> {
    every pair: Pair {
      if is_done
          and agrees(sticks, game.notebook.counts)
          and pair.has(villager)
          and is_open(old game, pair) {
        pair.span().count(sticks) == 0
      }
    }
  }

  // It changes nothing about anyone else's pair, a settled one, or one that has a stick drawn.
  claim every pair: Pair {
    if not pair.has(villager) or not is_open(old game, pair) or game.drawing.between(pair) > 0 {
      game.notebook.about(pair) == (old game).notebook.about(pair)
    }
  }

  if not offers(game).has(villager) or obstacle(game, villager) is not none { return }
  count = own_count(game, villager) else panic("a badge needs its villager's own count")
  game.write_down(by_itself(game.notebook, count.span))
}
