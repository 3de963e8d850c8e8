// The keyboard's shortcuts, and the dialog that explains the game.
import icons { Icon }
import widgets/dialog
import widgets/shortcuts { Command }
import ./cast { initial_of, name_of }
import ./finish_bar { focus_first_offer }
import ./game { fine }
import ./play
import ./score_wording { later_try_rule }
import ./sticks { Group, Villager }

type Shortcut = move(Villager) | ask | make_sum | no_more | everyone_in | draw_proved | undo | help

const general: List<Command<Shortcut>> = [
  Command { id: :ask, label: "Ask the clerk", keys: "q" },
  Command { id: :make_sum, label: "Make a sum, in a game by hand", keys: "s" },
  Command { id: :no_more, label: "Go to the “No more for…” buttons", keys: "n" },
  Command { id: :everyone_in, label: "Call everyone in", keys: "x" },
  Command { id: :draw_proved, label: "Draw what’s proved", keys: "p" },
  Command { id: :undo, label: "Undo a change to the web", keys: "mod+z" },
  Command { id: :help, label: "Show this help", keys: "?" },
]

live moves: List<Command<Shortcut>> = Group.everyone(play.population)
  .members()
  .map(villager => Command {
    id: :move(villager),
    label: "Move {name_of(villager)}",
    keys: initial_of(villager).lower_ascii(),
  })

var listener = shortcuts.Listener()
var is_open = false

pub fn press(key: KeyEvent) {
  match @listener.press(key, general + @moves) else return {
    :move(villager) => play.move(villager)
    :ask => play.ask()
    :make_sum => play.open_sum()
    :no_more => focus_first_offer()
    :everyone_in => play.arrange(Group {})
    :draw_proved => play.draw_all_proved()
    :undo => play.undo_drawing()
    :help => @is_open = true
  }
}

pub view HelpButton() {
  <button
    class="ghost icon help-button"
    aria-label="How to play"
    data-tip="How to play"
    on.click={@is_open = true}
  >
    <Icon name={icons.circle_help}/>
  </button>
}

pub view HelpDialog() {
  if not @is_open { return }

  <dialog.Dialog class="help" aria-labelledby="help-title" on.close={@is_open = false}>
    <h2 id="help-title" tabindex="-1" autofocus>"How to play"</h2>
    <p>
      "Each debt is a split stick, with one half held by each party. Two villagers may share several. Find how many sticks each pair shares. It doesn’t matter who owes whom."
    </p>
    <ol>
      <li>
        <b>"Divide the villagers."</b> " Click or drag them between the tavern and the porch."
      </li>
      <li><b>"Ask the clerk."</b> " He says how many sticks have a half in each room."</li>
      <li>
        <b>"Read the notebook."</b>
        " It combines your counts, and “Why?” shows its working. It never guesses, but it can miss things that you may see."
      </li>
      <li>
        <b>"Draw the web and hand it in."</b> " It has to fit every count, but needn’t be proved."
      </li>
    </ol>
    <p>
      "A count or a hint costs a penny, and a wrong web costs {fine + 1} pence. Spend no more than the innkeeper does to earn three stars."
    </p>
    <p>
      <b>"Starting over:"</b>
      " once you start a village over after a count or a win, every game there is a later try. For that to earn stars, {later_try_rule}. A right guess still wins, but with no stars. Stars that you’ve earned stay."
    </p>
    <p>
      <b>"To beat her:"</b>
      " she only sends out ones and twos. Once you know what each person holds, a count of three or four who share nothing clears all their pairs at once."
    </p>
    <h3>"Keeping the notebook by hand"</h3>
    <p>
      "Before your first count or hint, you can choose to make the sums yourself. Under “Make a sum”, add or take away each count up to nine times. You’ll see how many times each unsettled pair is counted, and the total, less the sticks of the pairs already settled. Writing it down is free:"
    </p>
    <ol>
      <li>"If all the pairs are counted negatively, every sign is turned round."</li>
      <li>"If some are added and others taken away, it settles nothing."</li>
      <li>"Otherwise, any pair that’s counted more times than the total has no sticks."</li>
      <li>"If just one pair is then left, it has the total divided by its times."</li>
    </ol>
    <p>
      "Two villagers alone, less the two together, always settles their pair. A written sum isn’t read again, but you can make it again. Only your sums prove anything, and a win that they prove whole, with no hint, earns a "
      <b>"quill"</b> ". If you’re stuck, you can hand the game over to the notebook, for good."
    </p>
    <p>
      "Once a villager’s badge is full, a button such as " <b>"“No more for Finn”"</b>
      " appears at the top of the notebook. It writes down their own count as one of your sums, which settles the rest of their pairs at none. It’s free, and isn’t a hint, but it won’t work while a guess is filling the badge."
    </p>
    <div class="wide-only">
      <h3>"Keys"</h3>
      <p>"Type a villager’s initial to move them."</p>
      <shortcuts.Sheet commands={general}/>
    </div>
    <footer><button class="primary" on.click={@is_open = false}>"Close"</button></footer>
  </dialog.Dialog>
}
