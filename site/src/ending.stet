// Handing the web in, and the reckoning that follows.
import browser
import widgets/dialog
import widgets/toasts
import ./cast { owed_for }
import ./game { fine }
import ./honors { Quill, Stars }
import ./names { Names }
import ./play
import ./score_wording { bill, later_try_standing, verdict }
import ./sticks { Group }
import ./tour { stop_after, title_of }
import ./villages { choose_village, go_to }
import ./wording { cite, pence_phrase }

var is_reckoning_open = false

// A win with no stars was a guess on a later try, so its pence aren't a score to compare.
live is_scored = play.earned > 0

live judgment: Text = if @is_scored {
  verdict(play.game.pence(), play.par)
} else {
  "This guess earns no stars, since you’ve started the village over. {later_try_standing(play.game)}"
}

action hand_in() {
  skip if running

  is_warned = play.visit.is_later_try
  if not play.game.is_all_proved() and not await confirm_guess() { return }

  // Another tab may have started over while the question was open.
  if not is_warned and play.visit.is_later_try and not await confirm_guess() { return }
  play.hand_in()
  @is_reckoning_open = play.game.is_solved
  if not play.game.is_solved { Window.scroll_into_view("counter") }
}

fn confirm_guess() -> Bool {
  prover = if play.is_by_hand { "Your sums haven’t" } else { "The notebook hasn’t" }
  var detail = "{prover} proved all of it. If it’s wrong, the clerk will show you a count "
    + "that it doesn’t fit, and charge you {pence_phrase(fine + 1)}."
  if play.visit.is_later_try {
    detail += " You’ve started this village over, so even a right guess earns no stars. "
      + later_try_standing(play.game)
  }

  await dialog.confirm("Hand in a guess?", detail: detail, accept: "Risk it", decline: "Not yet")
}

fn travel_on() {
  @is_reckoning_open = false
  if stop_after(play.puzzle) is some(stop) { go_to(stop.puzzle) } else { choose_village() }
}

fn copy_challenge() {
  boast = "I untangled the debts of {title_of(play.puzzle)}"
  quill = if play.game.earns_quill() {
    ", and earned a quill for proving it all by hand"
  } else {
    ""
  }

  challenge = if @is_scored {
    "{boast} for {pence_phrase(play.game.pence())}{quill}. Can you do it for less?"
  } else {
    "{boast}. Can you?"
  }

  if await Clipboard.write("{challenge} {window.location.href}") {
    toasts.show("A link to this village is copied.", kind: :success)
  } else {
    toasts.show(
      "This browser wouldn’t copy. The page’s address leads to this village.",
      kind: :warning,
    )
  }
}

live readiness: Text = if play.game.is_solved {
  "The clerk has accepted your web."
} else if play.game.drawing.sticks.is_empty() {
  "Draw the debts, and then hand them in."
} else if not play.game.misfits().is_empty() {
  "Your web doesn’t fit {cite(play.game.misfits())}."
} else if play.game.is_all_proved() {
  "Every stick is proved."
} else {
  "It fits every count, but isn’t all proved."
}

pub view HandIn() {
  <footer class="hand-in">
    <p>{@readiness}</p>
    if play.game.is_solved {
      <button class="primary" on.click={@is_reckoning_open = true}>"See the reckoning"</button>
    } else {
      <button
        class.primary={play.game.can_hand_in()}
        disabled={not play.game.can_hand_in()}
        on.click={hand_in()}
      >
        "Hand it in"
      </button>
    }
  </footer>
}

pub view Reckoning() {
  if not @is_reckoning_open or not play.game.is_solved { return }

  <dialog.Dialog
    class="reckoning"
    aria-labelledby="reckoning-title"
    on.close={@is_reckoning_open = false}
  >
    <Stars class="large" count={play.earned}/>
    <h2 id="reckoning-title" tabindex="-1" autofocus>"Every stick accounted for"</h2>
    <p class="bill">"{bill(play.game)} {@judgment}"</p>
    if play.game.earns_quill() {
      <p class="award">
        <Quill/> "You’ve earned a quill: your own sums proved it all, with no hint."
      </p>
    }
    <Gossip/>
    <footer>
      <button on.click={@is_reckoning_open = false}>"Look at the web"</button>
      <button on.click={await copy_challenge()}>"Challenge a friend"</button>
      <button class="primary" on.click={travel_on()}>
        if stop_after(play.puzzle) is some(stop) { "On to {stop.title}" } else { "Another village" }
      </button>
    </footer>
  </dialog.Dialog>
}

// Now that the web is known, the villagers own up to what each stick was for.
view Gossip() {
  live sticks = play.game.revealed().sorted_by(stick => (stick.debtor, stick.creditor))

  <ul class="gossip">
    for at, stick in @sticks key at {
      earlier = @sticks[..at].count(other => other.creditor == stick.creditor)
      <li>
        <Names group={Group.of([stick.debtor])}/>
        "owes "
        <Names group={Group.of([stick.creditor])}/>
        "for {owed_for(stick.creditor, earlier)}."
      </li>
    }
  </ul>
}
