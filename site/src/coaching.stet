// What the innkeeper says: her hints, and the lesson that she gives in the first village.
import ./by_hand { Times, read_sum }
import ./cast { name_of }
import ./game { Game }
import ./innkeeper { Hint, own_three }
import ./notebook { Notebook }
import ./sticks { Pair }
import ./sum_wording { formula }
import ./wording { pair_names, sticks_phrase }

pub const premise = "Who has dealings with whom? Each debt is a split stick, and each party holds half. The clerk will say only how many sticks have a half in each room."

const ada_and_bram = Pair { first: 0, second: 1 }

pub fn hint(notebook: Notebook, suggestion: Hint) -> Text {
  match suggestion {
    :sum(times) =>
      "Try this sum: {formula(read_sum(notebook, times).taken)}. It has something to settle."
    :count(:alone(villager)) =>
      "Count {name_of(villager)} alone. It pays to know how many sticks each of them holds."
    :count(:together(pair)) =>
      "Count {pair_names(pair)} together. Beside what they hold alone, that will settle their pair."
  }
}

// The lesson follows the game, so it picks up wherever the player has got to.
pub fn lesson(game: Game) -> Text {
  if game.notebook.is_complete() {
    return "That’s every pair settled. Draw what’s left, and hand your web in."
  }

  answers =
    ada_and_bram.three_porches().map(part => game.notebook.count_for_porch(part.porch)?.sticks)
  ada = answers[0] else return "{premise} Click Ada to send her out alone, and then ask him."
  bram = answers[1]
    else return "So Ada holds {sticks_phrase(ada)}, but with whom? Call her back in, and count Bram alone."
  both = answers[2]
    else return "Now count Ada and Bram together. Any stick that they share will stop spanning the doorway."

  if game.is_by_hand() and game.sums.is_empty() {
    return "Those three counts are enough for a sum. Press “Make a sum”, and I’ll talk you through it for nothing."
  }

  if game.marks(ada_and_bram).has(:waiting) {
    return "Apart they make {ada} + {bram}, but together only {both}. Each stick that they share dropped out twice, so they share {(ada + bram - both) / 2}. Draw them in your web."
  }

  "That’s the trick of it. The rest is yours: settle every pair, for as few pence as you can."
}

// The lesson's part for a first sum by hand, which follows what the player has chosen so far.
pub fn sum_lesson(game: Game, chosen: [Times]) -> Text? {
  if not game.sums.is_empty() { return none }
  wanted = try own_three(game.notebook, ada_and_bram)
  for at, times in chosen {
    if times != 0 and wanted[at] == 0 {
      return "Count {at + 1} isn’t needed for this one. Put it back to 0."
    }
  }

  steps = [
    ("Add", "It counts each of Ada’s pairs."),
    ("Now add", "Ada–Bram is one of Bram’s pairs too, so it will be counted twice."),
    ("Now take away", "It has all of their other pairs, so those will cancel."),
  ]
  for at, part in ada_and_bram.three_porches() {
    (step, reason) = steps[at]
    number = (try game.notebook.count_for_porch(part.porch)).number
    if chosen[number - 1] != wanted[number - 1] {
      return "{step} count {number}, just once. {reason}"
    }
  }

  total = read_sum(game.notebook, chosen).total
  "Only Ada–Bram is left. It’s counted twice and the total is {total}, so they must share half of that. Write it down."
}
