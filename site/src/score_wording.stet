// Puts a game's score into words: the bill, how it compares, and what a later try needs for stars.
import ./game { Game }
import ./notebook { Progress }
import ./wording { listed, pence_phrase }

pub fn bill(game: Game) -> Text {
  // The count that answers a wrong web is part of that web's price. Saved text that has been
  // changed can have more wrong webs than counts.
  asked = max(0, game.notebook.counts.size - game.wrong_webs)
  var items: List<Text> = [asked.with_noun("count", "counts")]
  if not game.hints.is_empty() { items.push(game.hints.size.with_noun("hint", "hints")) }
  if game.wrong_webs > 0 {
    items.push(game.wrong_webs.with_noun("wrong web", "wrong webs"))
  }

  "You spent {pence_phrase(game.pence())}, on {listed(items)}."
}

pub fn verdict(pence: Int, par: Int) -> Text {
  if pence < par { return "That beats the innkeeper, who needs {par}." }
  if pence == par {
    "That’s just what the innkeeper needs."
  } else {
    "The innkeeper can do it for {par}."
  }
}

// What a later try needs for stars. It isn't always enough that the counts leave only one web.
pub const later_try_rule = "every pair has to be settled, by the notebook or by your own sums"

pub fn later_try_standing(game: Game) -> Text {
  Progress { settled, total, .. } = game.notebook.progress()
  "To earn them, {later_try_rule}. In this game, {settled} of {total} pairs {if settled == 1 { "is" } else { "are" }} settled."
}
