// The dialog for choosing a village.
import icons { Icon }
import widgets/dialog
import ./address
import ./figures { Portrait }
import ./honors { Quill, Stars }
import ./play
import ./puzzle { Puzzle, PuzzleSize, seed_count }
import ./score_wording { later_try_rule }
import ./sticks { Group }
import ./tour { daily, road, title_of }

var is_open = false

pub fn choose_village() { @is_open = true }

pub fn go_to(puzzle: Puzzle) {
  @is_open = false
  if puzzle != play.puzzle { address.go_to(puzzle) }
}

pub fn go_anywhere(population: PuzzleSize) {
  go_to(Puzzle { population, seed: Random.below(seed_count) })
}

action start_over() {
  skip if running

  is_warned = play.visit.is_first_try_used()
  if not await confirm_start_over() { return }

  // Another tab may have made the first count while the question was open.
  if not is_warned and play.visit.is_first_try_used() and not await confirm_start_over() { return }
  play.start_over()
  @is_open = false
}

fn confirm_start_over() -> Bool {
  work = if play.game.sums.is_empty() { "counts" } else { "counts, your sums" }
  kept = if play.visit.has_quill { "Your quill and any stars" } else { "Any stars" }
  var detail = "Your {work} and your web here will be rubbed out. {kept} are kept."
  if play.visit.is_first_try_used() {
    detail += " From now on a guess earns no stars here. To earn them, {later_try_rule}."
  }

  await dialog.confirm(
    "Start this village over?",
    detail: detail,
    accept: "Start over",
    is_destructive: true,
  )
}

pub view VillageButton() {
  <button
    class="village"
    aria-label="{title_of(play.puzzle)}: choose a village"
    on.click={choose_village()}
  >
    <Icon name={icons.signpost}/> {title_of(play.puzzle)} <Icon name={icons.chevron_down}/>
  </button>
}

pub view VillageDialog() {
  if @is_open { <Chooser/> }
}

view Chooser() {
  var today = daily(Clock.now(), Window.utc_offset_minutes())
  var population: PuzzleSize = play.puzzle.population
  live unfinished = play.saved.begun(road.map(stop => stop.puzzle) + [@today])

  <dialog.Dialog class="chooser" aria-labelledby="chooser-title" on.close={@is_open = false}>
    <h2 id="chooser-title" tabindex="-1" autofocus>"Where to tonight?"</h2>
    <div class="cards">
      for stop in road key stop.title { <Card title={stop.title} puzzle={stop.puzzle}/> }
      <Card title="Today’s village" puzzle={@today}/>
    </div>
    if not @unfinished.is_empty() {
      <h3>"Other villages that you’ve begun"</h3>
      <div class="cards">
        for puzzle in @unfinished key puzzle.code() {
          <Card title={title_of(puzzle)} puzzle={puzzle}/>
        }
      </div>
    }
    <div class="anywhere">
      <label>
        "Or somewhere new, with {@population} villagers"
        <input type="range" aria-label="Villagers" min="4" max="10" value={edit @population}/>
      </label>
      <button on.click={go_anywhere(@population)}>"Set off"</button>
    </div>
    <footer>
      <button class="ghost" on.click={start_over()}>"Start this village over"</button>
      <button on.click={@is_open = false}>"Close"</button>
    </footer>
  </dialog.Dialog>
}

view Card(title: Str, puzzle: Puzzle) {
  live visit = play.saved.visit(puzzle)

  <button class="plain stop" aria-current={puzzle == play.puzzle} on.click={go_to(puzzle)}>
    <b>{title}</b>
    <span class="honors">
      if @visit.has_quill { <Quill/> }
      <Stars count={@visit.best_stars}/>
    </span>
    <span class="faces">
      for villager in Group.everyone(puzzle.population).members() {
        <Portrait villager={villager}/>
      }
    </span>
    <small>
      "{puzzle.population} villagers" if @visit.is_begun() { ", begun" }
    </small>
  </button>
}
