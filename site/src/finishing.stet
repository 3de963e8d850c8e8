// The rule for finishing off a villager whose badge is full. It only writes down their own count as
// a sum, so it can settle nothing that the player couldn't have settled with “Make a sum”.
import ./by_hand { by_itself, read_sum }
import ./fact { Count }
import ./game { Game }
import ./sticks { Group, Pair, Villager, doorway }

// A badge counts every stick that's drawn, so it can be full before the villager's are all proved.
pub type Obstacle = guesses(List<Pair>) | unplaced(sticks: Int)

fn own_count(game: Game, villager: Villager) -> Count? {
  game.notebook.count_for(doorway(Group.of([villager]), game.population()))
}

// The villagers who have a button.
pub fn offers(game: Game) -> List<Villager> {
  if game.is_solved or not game.is_by_hand() { return [] }
  open = game.notebook.open_pairs()
  Group.everyone(game.population()).members().filter(villager => {
    own_count(game, villager) is some(count)
      and game.drawing.fits(count)
      and open.any(pair => pair.has(villager))
  })
}

// What stops the villager's button from working, if they have one.
pub fn obstacle(game: Game, villager: Villager) -> Obstacle? {
  count = try own_count(game, villager)
  reading = read_sum(game.notebook, by_itself(game.notebook, count.span))
  guesses = reading.open.map(counted => counted.pair).filter(pair => game.drawing.between(pair) > 0)
  if not guesses.is_empty() { return :guesses(guesses) }
  if reading.total == 0 { none } else { :unplaced(reading.total) }
}

pub fn finish_off(edit game: Game, villager: Villager) {
  if not offers(game).has(villager) or obstacle(game, villager) is not none { return }
  count = own_count(game, villager) else panic("a badge needs its villager's own count")
  game.write_down(by_itself(game.notebook, count.span))
}
