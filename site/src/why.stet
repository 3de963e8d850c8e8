// The dialog that shows why a note is true: its sum, and the counts that force it.
import widgets/dialog
import ./by_hand { Written }
import ./cast { initial_of, person }
import ./fact { Count }
import ./names { Names, SpanNames }
import ./notebook { Note }
import ./play
import ./ring { chord, seat }
import ./sticks { Group, Pair, Span, pairs }
import ./sum_wording { conclusion, explanation }
import ./wording { amount, capitalized, figure, pair_names, signed, sticks_phrase }
import ./working { Row, exact_rows, workings }

// The notes that have been opened, each from the one before it.
var trail: List<Int> = []

pub view WhyButton(note: Int, label: Str = "Why?") {
  <button class="link why" on.click={open(note)}>{label}</button>
}

fn open(note: Int) {
  @trail.push(note)
  Window.focus("why-title")
}

fn go_back() {
  _ = @trail.pop()
  Window.focus("why-title")
}

// A note's number means something else in another game.
task close_for_new_game {
  restart on play.puzzle, play.notebook.counts, play.game.sums, play.game.keeper

  @trail = []
}

pub view WhyDialog() {
  at = @trail.last() else return
  note = play.notebook.notes.get(at) else return

  <dialog.Dialog class="why-dialog" aria-labelledby="why-title" on.close={@trail = []}>
    <h2 id="why-title" tabindex="-1" autofocus>
      "{capitalized(amount(note.fact))} " <SpanNames span={note.fact.span}/>
    </h2>
    if play.game.sums.first_where(sum => sum.first_note <= at <= sum.last_note()) is some(written) {
      <OwnSum written={written}/>
    } else {
      <Reasoning note={note}/>
    }
    <Evidence counts={note.fact.evidence.sorted_by(count => count.number)}/>
    <footer>
      if @trail.size > 1 { <button on.click={go_back()}>"Back"</button> }
      <button class="primary" on.click={@trail = []}>"Close"</button>
    </footer>
  </dialog.Dialog>
}

// The player's sum is shown as they made it, whichever of its pairs was asked about.
view OwnSum(written: Written) {
  <Addition
    rows={exact_rows(play.notebook, written.reading.lines)}
    counted={written.reading.open.map(counted => counted.pair)}
    words={explanation(written.reading)}
  />
}

view Reasoning(note: Note) {
  match note.reason {
    :counted(number) => <p>"The clerk said so himself, in count {number}."</p>
    :summed(sum) => for working in workings(play.notebook, note.fact, sum) key working.relation {
      <Addition rows={working.rows} counted={pairs_in(note.fact.span)} words={conclusion(working)}/>
    }
    :squeezed(floor, ceiling) => {
      <p>"Two limits meet, which leaves only one number."</p>
      <ul class="sum">
        <Limit note={floor} words="At least {note.fact.low}"/>
        <Limit note={ceiling} words="At most {note.fact.low}"/>
      </ul>
    }
  }
}

view Limit(note: Int, words: Str) {
  span = play.notebook.notes[note].fact.span

  <li>
    <span></span>
    <Diagram counted={pairs_in(span)}/>
    <p>"{words} " <SpanNames span={span}/> <WhyButton note={note}/></p>
  </li>
}

view Addition(rows: [Row], counted: [Pair], words: Str) {
  live cleared = rows.filter(row => row.is_cleared_pair())

  <ul class="sum">
    for row in rows.filter(row => not row.is_cleared_pair()) key row.note {
      <Term row={row}/>
    }
    if not @cleared.is_empty() { <Cleared rows={@cleared}/> }
    <li class="total">
      <span class="times">"="</span>
      <Diagram counted={counted}/>
      <p>{words}</p>
      <b>{figure(rows.sum(row => row.amount()))}</b>
    </li>
  </ul>
}

view Term(row: Row) {
  <li class="term" class.less={row.times < 0}>
    <span class="times">
      {if row.times.abs() > 1 { "{signed(row.times)}×" } else if row.times > 0 { "+" } else { "−" }}
    </span>
    <Diagram counted={pairs_in(row.fact.span)}/>
    <p>
      if play.notebook.notes[row.note].reason is :counted(number) {
        "Count {number}, with " <Names group={row.fact.span.one}/> "on the porch"
      } else {
        if row.fact.exactly() is not none {
          "Already shown: {sticks_phrase(row.sticks)} "
        } else if row.sticks == row.fact.high {
          "At most {row.sticks} "
        } else {
          "At least {row.sticks} "
        }
        <SpanNames span={row.fact.span}/>
        <WhyButton note={row.note}/>
      }
    </p>
    <b>{signed(row.amount())}</b>
  </li>
}

view Cleared(rows: [Row]) {
  <li class="cleared">
    <p>
      "Already shown to have none: "
      for row in rows key row.note {
        pair = row.fact.span.as_pair() else continue
        <button
          class="link why"
          aria-label="Why none between {pair_names(pair)}?"
          on.click={open(row.note)}
        >
          "{initial_of(pair.first)}–{initial_of(pair.second)}"
        </button>
        " "
      }
    </p>
    <b>"0"</b>
  </li>
}

fn pairs_in(span: Span) -> List<Pair> { pairs(play.population).filter(pair => span.includes(pair)) }

// A small web, with a line for each pair that's counted.
view Diagram(counted: [Pair]) {
  <svg class="diagram" viewBox="0 0 100 100" aria-hidden="true">
    for pair in counted key pair.index() {
      <path d={chord(pair, play.population).path()}/>
    }
    for villager in Group.everyone(play.population).members() {
      place = seat(villager, play.population)
      <circle cx={place.x} cy={place.y} r="8" fill={person(villager).coat}/>
    }
  </svg>
}

view Evidence(counts: [Count]) {
  <h3>
    if counts.size == 1 { "The count that forces it" } else { "The counts that force it" }
  </h3>
  <ul class="evidence">
    for count in counts key count.number {
      <li>
        <small>"No. {count.number} "</small> <Names group={count.span.one}/> <b>{count.sticks}</b>
      </li>
    }
  </ul>
}
