// The notices about saved games: what has been lost, and what has yet to be saved.
import widgets/toasts
import ./play
import ./shelf { Losses }
import ./tour { title_of }
import ./wording { listed }

task tell_of_losses {
  restart on play.untold_losses

  if loss_notice(play.take_losses()) is some(notice) {
    toasts.show(notice, kind: :warning, duration: 0s)
  }
}

task warn_while_unsaved {
  run while not play.is_saved

  warning = "Your changes couldn't be saved on this device."
  while await toasts.show_with_button(warning, "Try again", kind: :error, duration: 0s) {
    play.catch_up()
  }
}

fn loss_notice(losses: Losses) -> Text? {
  titles = listed(losses.villages.map(title_of))
  var sentences: List<Text> = match losses.villages.size {
    0 => []
    1 => ["The saved game in {titles} couldn’t be read, so it starts afresh."]
    else => ["The saved games in {titles} couldn’t be read, so they start afresh."]
  }

  if losses.has_nameless { sentences.insert(0, "Some saved games couldn’t be read.") }
  if not losses.overtaken.is_empty() {
    places = listed(losses.overtaken.map(title_of))
    sentences.push("Another tab has played in {places}, so your unsaved moves there were dropped.")
  }

  if sentences.is_empty() { none } else { sentences.join(" ") }
}

// Every other file's toasts show here too.
pub view Notices() { <toasts.ToastList/> }
