// The bar that says who makes the sums, and lets the player change that.
import widgets/dialog
import ./play

action hand_over() {
  skip if running

  is_agreed = await dialog.confirm(
    "Hand over to the notebook?",
    detail: "It will make every sum from now on. This game can’t go back to by hand, and won’t earn a quill.",
    accept: "Hand it over",
    decline: "Keep it by hand",
  )
  if is_agreed { play.hand_over() }
}

pub view KeeperBar() {
  if not play.game.can_choose() and not play.can_sum { return }

  <div class="keeper">
    if play.game.can_choose() {
      <label>
        <input
          type="checkbox"
          role="switch"
          checked={play.is_by_hand}
          on.change={play.choose(checked)}
        />
        "Keep the notebook by hand"
      </label>
      <small>"Make the sums yourself, and earn a quill."</small>
    } else {
      <button class="ghost small" on.click={hand_over()}>"Hand over to the notebook"</button>
      <button on.click={play.open_sum()}>"Make a sum"</button>
    }
  </div>
}
