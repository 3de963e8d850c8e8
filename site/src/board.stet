// The panel that holds the web, with the chosen pair and the drawing's tools below it.
import icons { Icon }
import ./drawing { Mark, max_drawn }
import ./ending { HandIn }
import ./names { Names }
import ./pencil
import ./play
import ./ring { Point, Segment }
import ./sticks { Pair, pairs }
import ./web { Seal, Stroke, Web }
import ./why { WhyButton }
import ./wording { amount }

table legend(mark: Mark) -> Str {
  :guessed   => "your guess"
  :waiting   => "proved, to draw"
  :proved    => "proved"
  :ruled_out => "ruled out"
}

pub view Board() {
  live has_waiting_sticks = pairs(play.population).any(pair => play.game.marks(pair).has(:waiting))

  <section class="panel board" aria-label="The web">
    <header>
      <h2>"Your web"</h2>
      <button
        class="ghost small"
        disabled={not @has_waiting_sticks}
        on.click={play.draw_all_proved()}
      >
        "Draw what’s proved"
      </button>
      <button
        class="ghost icon"
        aria-label="Undo"
        data-tip="Undo"
        disabled={not play.can_undo}
        on.click={play.undo_drawing()}
      >
        <Icon name={icons.undo_2}/>
      </button>
    </header>
    <div class="frame"><Web/></div>
    <Legend/>
    <div class="pair">
      if pencil.selected is some(pair) {
        <PairCard pair={pair}/>
      } else if play.game.is_solved {
        <p class="muted">"Click a stick to see what the notebook knows about it."</p>
      } else {
        <p class="muted">
          "Drag from one face to another to draw a stick, or click one and then the other. Click a line to look into it."
        </p>
      }
    </div>
    <HandIn/>
  </section>
}

view Legend() {
  <ul class="legend">
    <li><i></i>"unsettled"</li>
    <li><i class="across"></i>"spans the doorway"</li>
    for mark in [Mark.guessed, Mark.waiting, Mark.proved, Mark.ruled_out] key mark {
      <li>
        <svg viewBox="0 0 12 5" aria-hidden="true">
          <Stroke
            mark={mark}
            line={Segment { from: Point { x: 1.2, y: 2.5 }, to: Point { x: 10.8, y: 2.5 } }}
          />
          <Seal mark={mark} spot={Point { x: 6.0, y: 2.5 }}/>
        </svg>
        {legend(mark)}
      </li>
    }
    <li class="holding"><b>"0/3"</b> "sticks drawn, of all that a villager holds"</li>
  </ul>
}

view PairCard(pair: Pair) {
  live drawn = play.game.drawing.between(pair)

  <div>
    <Names group={pair.span().one}/> "and " <Names group={pair.span().other}/>
    <Verdict pair={pair}/>
  </div>
  if not play.game.is_solved {
    <div class="stepper" role="group" aria-label="Sticks drawn">
      <button
        class="icon"
        aria-label="Rub out a stick"
        disabled={@drawn == 0}
        on.click={play.remove_stick(pair)}
      >
        <Icon name={icons.minus}/>
      </button>
      <output>"{@drawn} drawn"</output>
      <button
        class="icon"
        aria-label="Draw a stick"
        disabled={@drawn >= max_drawn}
        on.click={play.add_stick(pair)}
      >
        <Icon name={icons.plus}/>
      </button>
    </div>
  }
}

view Verdict(pair: Pair) {
  live known = play.notebook.about(pair)
  live sources = play.notebook.sources_for(pair)
  live prover = if play.is_by_hand { "Your sum" } else { "The notebook" }

  <p class="verdict">
    match (@sources.floor, @sources.ceiling) {
      (none, none) if play.is_by_hand => "No sum of yours has settled it."
      (none, none) => "The notebook knows nothing yet."
      (some(floor), some(ceiling)) if floor != ceiling => {
        "The notebook proves " <WhyButton note={floor} label="at least {@known.low}"/> " and "
        <WhyButton note={ceiling} label="at most {@known.high else @known.low}"/> "."
      }
      (some(note), _) | (_, some(note)) => {
        "{@prover} proves {amount(@known)}. " <WhyButton note={note}/>
      }
    }
  </p>
}
