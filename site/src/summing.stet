// The dialog in which the player makes a sum, and sees what it counts.
import icons { Icon }
import widgets/dialog
import widgets/list_keys
import ./by_hand { Times }
import ./cast { initial_of, person }
import ./coaching { hint, sum_lesson }
import ./counter { Counsel }
import ./draft
import ./fact { Count }
import ./names { Names }
import ./play
import ./puzzle { first_puzzle }
import ./sticks { Group, Pair, pairs }
import ./sum_wording { formula, refusal_reason, summary }
import ./wording { figure, how_often, pair_names, signed, sticks_phrase }

live counsel: Text? = if play.game.has_hint() and play.hint is some(:sum(times)) {
  hint(play.notebook, :sum(times))
} else if play.puzzle == first_puzzle {
  sum_lesson(play.game, play.chosen)
} else {
  none
}

pub view SumDialog() {
  if not draft.is_open { return }

  <dialog.Dialog class="summing" aria-labelledby="sum-title" on.close={draft.close()}>
    <h2 id="sum-title">"Make a sum"</h2>
    <Counsel class="coach" words={@counsel}/>
    <Choices/>
    <div class="readout">
      <Triangle/>
      <Words/>
    </div>
    <footer>
      <button class="ghost" on.click={draft.clear()}>"Clear"</button>
      <button on.click={draft.close()}>"Close"</button>
      <button class="primary" on.click={play.write_down()}>"Write it down"</button>
    </footer>
  </dialog.Dialog>
}

// The Tab key stops at only one count, so the buttons below are never thirty presses away.
view Choices() {
  var current: Int = play.reading.taken.last()?.count.number else play.notebook.counts.size

  fn go_to(number: Int) {
    @current = number
    Window.focus("times-{number}")
  }

  fn move_by(key: KeyEvent, from: Int) {
    move = list_keys.move_for(key.key, :column) else return
    key.prevent_default()
    to = list_keys.item_after(move, from - 1, play.notebook.counts.size, :stop, _ => true)
    go_to((to else return) + 1)
  }

  <div class="choices">
    if play.notebook.counts.is_empty() { <p class="muted">"Ask the clerk for a count first."</p> }
    <ul aria-label="Your counts">
      for count in play.notebook.counts key count.number {
        <Choice
          count={count}
          is_current={count.number == @current}
          on.keydown={move_by(event, count.number)}
          on.use={go_to(count.number)}
        />
      }
    </ul>
    <small class="wide-only">
      "↑ and ↓ choose a count, ← and → take it away or add it, and Enter writes the sum down."
    </small>
  </div>
}

view Choice(count: Count, is_current: Bool, on.use, ...li) {
  live times = play.chosen.get(count.number - 1) else 0

  fn step(by: Int) {
    if Times.of(@times + by) is some(next) { draft.take_count(count.number, next) }
    on.use()
  }

  fn press(key: KeyEvent) {
    if key.ctrl or key.meta or key.alt { return }
    match key.key {
      "ArrowRight" | "+" | "=" => step(1)
      "ArrowLeft" | "-" => step(-1)
      "0" | "Backspace" | "Delete" => draft.take_count(count.number, 0)
      "Enter" => play.write_down()
      else => return
    }

    key.prevent_default()
  }

  <li class.added={@times > 0} class.less={@times < 0} ...>
    <small>{count.number}</small>
    <span id="porch-{count.number}">
      <Names group={count.span.one} max_spelled={2}/> <b>{count.sticks}</b>
    </span>
    <button
      class="icon"
      tabindex="-1"
      aria-label="Take away count {count.number}"
      on.click={step(-1)}
    >
      <Icon name={icons.minus}/>
    </button>
    <span
      id="times-{count.number}"
      class="times"
      role="slider"
      tabindex={if is_current { 0 } else { -1 }}
      autofocus={is_current}
      aria-label="Times for count {count.number}"
      aria-describedby="porch-{count.number}"
      aria-valuemin="-9"
      aria-valuemax="9"
      aria-valuenow={@times}
      on.keydown={press(event)}
      on.click={on.use()}
    >
      {signed(@times)}
    </span>
    <button class="icon" tabindex="-1" aria-label="Add count {count.number}" on.click={step(1)}>
      <Icon name={icons.plus}/>
    </button>
  </li>
}

// It's laid out as the Pairs page is, with the total in its empty corner.
view Triangle() {
  live gross = play.reading.taken.sum(one => one.times * one.count.sticks)

  <div
    class="triangle"
    role="group"
    aria-label="What the sum counts"
    style.--people={play.population}
  >
    <p class="total">
      <span>"Total " <b>{figure(play.reading.total)}</b></span>
      if @gross != play.reading.total {
        <small>"{figure(@gross)}, less {figure(@gross - play.reading.total)} settled"</small>
      }
      if play.progress.settled > 0 {
        <span class="key">"✓ sticks settled"</span>
      }
    </p>
    for villager in Group.everyone(play.population).members() {
      <b
        class="initial"
        aria-hidden="true"
        style.--row={villager + 1}
        style.--column={villager + 1}
        style.background-color={person(villager).coat}
      >
        {initial_of(villager)}
      </b>
    }
    for pair in pairs(play.population) key pair.index() { <Cell pair={pair}/> }
  </div>
}

view Cell(pair: Pair) {
  live settled_at = play.notebook.about(pair).exactly()
  live times = play.reading.open.first_where(counted => counted.pair == pair)?.times else 0
  live state = if @settled_at is some(sticks) {
    "settled at {sticks_phrase(sticks)}"
  } else if @times == 0 {
    "not counted"
  } else {
    "counted {how_often(@times)}"
  }

  <span
    class="cell"
    class.settled={@settled_at is not none}
    class.debt={@settled_at is some(sticks) and sticks > 0}
    class.added={@times > 0}
    class.less={@times < 0}
    role="img"
    aria-label="{pair_names(pair)}: {@state}"
    style.--row={pair.second + 1}
    style.--column={pair.first + 1}
  >
    if @settled_at is some(sticks) { "✓{sticks}" } else if @times != 0 { {signed(@times)} }
  </span>
}

view Words() {
  <div class="words" role="status">
    if draft.refusal is some(refusal) {
      <p class="refusal"><b>"Not written. "</b> {refusal_reason(refusal)}</p>
    } else if play.reading.taken.is_empty() {
      <p class="muted">
        "Add and take away counts, until the sum leaves just one pair, or counts a pair more times than the total."
      </p>
    } else {
      <p class="formula">{formula(play.reading.taken)}</p>
      <p class="tally">
        {summary(play.reading.open)}
        <span class="sr-only">" The total is {figure(play.reading.total)}."</span>
      </p>
    }
  </div>
}
