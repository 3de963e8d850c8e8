import ./helpers { group, village_of }
import ./puzzle { first_puzzle }

test "a game is the same after it's saved and replayed" {
  var game = Game(first_puzzle.deal())
  game.charge_for_hint()
  game.ask(group("A"))
  game.draw(Drawing { sticks: village_of(4, "AB AC AD").sticks })
  game.hand_in()
  again = replay(first_puzzle, moves_in(game))
  expect again.pence() == 5 and again.drawing == game.drawing
  expect again.notebook.notes == game.notebook.notes
}

test "any moves at all can be replayed, and only the real web counts as solved" (moves: Moves) {
  game = replay(first_puzzle, moves)
  expect not game.is_solved or game.drawing.sticks == village_of(4, "AB AB AD BD CD").sticks
}

test "a worse game doesn't take stars away" {
  var saves = Saves {}
  saves.keep(first_puzzle, Moves {}, 3)
  saves.keep(first_puzzle, Moves {}, 0)
  expect saves.visit(first_puzzle).best_stars == 3
}
