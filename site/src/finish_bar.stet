// The buttons that finish off villagers. They're outside the web's panel, so that no face moves
// when one of them appears in the middle of drawing.
import ./cast { name_of }
import ./play
import ./sum_wording { obstacle_reason, sum_news }

pub fn focus_first_offer() {
  if play.offers.first() is some(villager) { Window.focus("no-more-{villager}") }
}

pub view FinishBar() {
  if play.offer_row.is_empty() { return }

  <div class="finishing" role="group" aria-label="Villagers whose badges are full" tabindex="-1">
    <div class="offers">
      for villager in play.offer_row {
        if play.offers.has(villager) {
          <button id="no-more-{villager}" on.click={play.finish_off(villager)}>
            "No more for {name_of(villager)}"
          </button>
        } else {
          <span class="done">"{name_of(villager)} is done"</span>
        }
      }
    </div>
    <Outcome/>
  </div>
}

// On a phone the clerk's bar is out of sight, so what a press has settled is said here too.
view Outcome() {
  live press = play.news.press()

  task show_it {
    restart on @press

    if @press is not none { Window.scroll_into_view("outcome") }
  }

  <div id="outcome" class="outcome">
    <div role="status">
      if @press is some(press) and press.outcome is :refused(obstacle) {
        <p class="refusal"><b>"Not written. "</b> {obstacle_reason(press.villager, obstacle)}</p>
      }
    </div>
    if @press?.outcome is some(:written(written)) {
      <p class="news">{sum_news(written)}</p>
    }
  </div>
}
