// What the innkeeper says: her hints, and the lesson that she gives in the first village.
import ./cast { name_of }
import ./game { Game }
import ./innkeeper { Advice }
import ./sticks { Group, Pair, doorway }
import ./wording { pair_names, sticks_phrase }

pub const premise = "Who has dealings with whom? Each debt is a split stick, and each party holds half. The clerk will say only how many sticks have a half in each room."

const ada_and_bram = Pair { first: 0, second: 1 }

pub fn hint(advice: Advice) -> Text {
  match advice {
    :alone(villager) =>
      "Count {name_of(villager)} alone. It pays to know how many sticks each of them holds."
    :together(pair) =>
      "Count {pair_names(pair)} together. Beside what they hold alone, that will settle their pair."
  }
}

// The lesson follows the game, so it picks up wherever the player has got to.
pub fn lesson(game: Game) -> Text {
  if game.notebook.is_complete() {
    return "That’s every pair settled. Draw what’s left, and hand your web in."
  }

  ada = answer(game, ada_and_bram.span().one)
    else return "{premise} Click Ada to send her out alone, and then ask him."

  bram = answer(game, ada_and_bram.span().other)
    else return "So Ada holds {sticks_phrase(ada)}, but with whom? Call her back in, and count Bram alone."

  both = answer(game, ada_and_bram.span().people())
    else return "Now count Ada and Bram together. Any stick that they share will stop spanning the doorway."

  if game.marks(ada_and_bram).has(:waiting) {
    return "Apart they make {ada} + {bram}, but together only {both}. Each stick that they share dropped out twice, so they share {(ada + bram - both) / 2}. Draw them in your web."
  }

  "That’s the trick of it. The rest is yours: settle every pair, for as few pence as you can."
}

fn answer(game: Game, porch: Group) -> Int? {
  game.notebook.count_for(doorway(porch, game.population()))?.sticks
}
