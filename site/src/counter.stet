// The bar under the rooms, where the clerk is asked and answers.
import ./coaching { hint, lesson, premise }
import ./figures { Innkeeper }
import ./keeper { KeeperBar }
import ./news { Remark }
import ./play
import ./puzzle { first_puzzle }
import ./solving { foresee }
import ./sticks { Group }
import ./sum_wording { sum_news }
import ./wording { cite, sticks_phrase }

pub view Counter() {
  <div id="counter" class="counter">
    <p role="status">{@status}</p>
    <div class="buttons">
      <button
        class="ghost"
        aria-label="Hint"
        disabled={play.game.is_solved or play.hint is none}
        data-tip={
          if play.is_by_hand {
            "For a penny, the innkeeper sets out a sum or suggests a count. This game then earns no quill."
          } else {
            "For a penny, the innkeeper suggests a count."
          }
        }
        on.click={play.take_hint()}
      >
        "Hint" <small aria-hidden="true">"1p"</small>
      </button>
      <button disabled={play.porch.is_empty()} on.click={play.arrange(Group {})}>
        "Everyone in"
      </button>
      <button class="primary" disabled={not play.game.can_ask(play.porch)} on.click={play.ask()}>
        "Ask the clerk"
      </button>
    </div>
  </div>
  <KeeperBar/>
  <Counsel words={@counsel}/>
}

pub view Counsel(words: Text?, ...div) {
  <div role="status" ...>
    if words is some(said) { <div class="counsel"><Innkeeper/><p>{said}</p></div> }
  </div>
}

live counsel: Text? = if play.game.is_solved {
  none
} else if play.game.has_hint() and play.hint is some(suggestion) {
  hint(play.notebook, suggestion)
} else if play.puzzle == first_puzzle {
  lesson(play.game)
} else if play.saved.is_new_player() {
  "{premise} Move some villagers, and ask him."
} else {
  none
}

live is_divided = not play.split.one.is_empty() and not play.split.other.is_empty()

live is_advised =
  play.hint is some(:count(advice)) and advice.split(play.population).matches(play.split)

// What the clerk would say, if the notebook can tell and the count isn't worth asking for anyway.
live foreseen = if not play.is_by_hand and play.game.can_ask(play.porch) and not @is_advised {
  foresee(play.notebook, play.split)
} else {
  none
}

live status: Text = if play.game.is_solved {
  "The clerk has shut his book for the night."
} else if play.news.remark(play.game, play.answer) is some(remark) {
  in_words(remark)
} else if not @is_divided {
  "Move villagers until there’s someone in each room."
} else if @foreseen is some(fact) {
  "Save your penny: by {cite(fact.evidence)}, he’ll say {fact.low}."
} else {
  "For a penny, he’ll count the sticks across the doorway."
}

fn in_words(remark: Remark) -> Text {
  match remark {
    :sum(written) => sum_news(written)
    :rebuttal(count) => "Not quite. He counts {sticks_phrase(count.sticks)} across this doorway, and your web has {play.game.drawing.predict(count.span)}."
    :count(count, newly_settled) => {
      said = "Count {count.number}: {sticks_phrase(count.sticks)} across the doorway."
      if newly_settled == 0 { return said }
      "{said} That settles {newly_settled.with_noun("pair", "pairs")}."
    }
  }
}
