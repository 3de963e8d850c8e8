// The bar under the rooms, where the clerk is asked and answers.
import ./play
import ./sticks { Group }
import ./wording { cite, sticks_phrase }

pub view Counter() {
  <div id="counter" class="counter">
    <p role="status">{@status}</p>
    <div class="buttons">
      <button disabled={play.porch.is_empty()} on.click={play.arrange(Group {})}>
        "Everyone in"
      </button>
      <button class="primary" disabled={not play.game.can_ask(play.porch)} on.click={play.ask()}>
        "Ask the clerk"
      </button>
    </div>
  </div>
}

live status: Text = if play.game.is_solved {
  "The clerk has shut his book for the night."
} else if play.answer is some(count)
    and play.rebuttal == count.number
    and not play.game.drawing.fits(count) {
  "Not quite. He counts {sticks_phrase(count.sticks)} across this doorway, and your web has {play.game.drawing.predict(count.span)}."
} else if play.answer is some(count) {
  "Count {count.number}: {sticks_phrase(count.sticks)} across the doorway."
} else if not play.is_divided {
  "Move villagers until there’s someone in each room."
} else if play.foreseen is some(fact) {
  "Save your penny: by {cite(fact.evidence)}, he’ll say {fact.low}."
} else {
  "For a penny, he’ll count the sticks across the doorway."
}
