// The game that's on the screen, and the moves that change it. Each move is saved at once.
import storage
import widgets/toasts
import ./address
import ./by_hand { Times, read_sum }
import ./draft
import ./drawing { Drawing }
import ./finishing
import ./game { Game }
import ./innkeeper { Hint }
import ./news { News, Press }
import ./pencil
import ./puzzle { Puzzle, first_puzzle }
import ./saves { moves_in, replay }
import ./shelf { Losses, Shelf, village_prefix }
import ./sticks { Group, Pair, Villager, doorway, pairs }

var shelf = Shelf.open()
live other_tabs = storage.watch(village_prefix, on.outside_change: catch_up())
pub live saved = @shelf.saves
pub live is_saved = @shelf.is_saved()
pub live untold_losses = @shelf.untold

pub var puzzle = or_latest(address.named_puzzle())
pub live visit = @saved.visit(@puzzle)
pub var game = saved_game()
pub var porch = Group {}
pub var news = News()

// Formulas that read these aren't worked out again when only the drawing changes.
pub live notebook = @game.notebook
pub live is_by_hand = @game.is_by_hand()

pub live par = innkeeper.par(@puzzle.deal())
pub live earned = @visit.stars_for(@game, @par)
pub live population = @game.population()
pub live split = doorway(@porch, @population)

// The clerk's count for the rooms as they stand, if he has given one.
pub live answer = @notebook.count_for_porch(@porch)

pub live hint: Hint? = if @is_by_hand {
  innkeeper.advise_by_hand(@notebook)
} else {
  innkeeper.advise(@notebook).map(advice => Hint.count(advice))
}

pub live progress = @notebook.progress()

pub live can_sum = @is_by_hand and not @game.is_solved
pub live chosen: List<Times> = draft.times_for(@notebook.counts)
pub live reading = read_sum(@notebook, @chosen)

// A button that has gone keeps its place for a while, so that a double press can't hit the next.
pub live offers = finishing.offers(@game)
pub live offer_row = @news.press()?.row else @offers

pub live can_undo = pencil.has_history and not @game.is_solved

// With no village named, the player goes back to where they last were.
fn or_latest(named: Puzzle?) -> Puzzle { named else @shelf.latest else first_puzzle }

pub fn enter(named: Puzzle?) {
  catch_up()
  wanted = or_latest(named)
  if wanted != @puzzle {
    @puzzle = wanted
    load()
  }

  @shelf.set_latest(wanted)
}

pub fn take_losses() -> Losses { @shelf.take_losses() }

// Tries any failed save again, and shows another tab's game if it has played on in this village.
pub fn catch_up() {
  @shelf.sync()
  if @visit.moves != moves_in(@game) { load() }
}

// Only this may call `replay` (app.stet). It takes no moves, so a caller can't make any up.
fn saved_game() -> Game { replay(@puzzle, @visit.moves) }

fn load() {
  @game = saved_game()
  (@porch, @news) = (Group {}, News())
  draft.discard()
  pencil.reset()
}

// Saves the game that a move leads to, and then shows it. Saving can bring news of another tab's
// game here. Then that one is shown, the move is dropped, and this returns false.
fn advance(take next: Game) -> ignorable Bool {
  if not next.follows(@game) { panic("only starting over takes a move back") }
  if not @shelf.keep(@puzzle, next, @par) {
    drop_stale_move()
    return false
  }

  @game = next
  @news.end_deed()
  true
}

pub fn start_over() {
  if @shelf.start_over(@puzzle) { load() } else { drop_stale_move() }
}

fn drop_stale_move() {
  catch_up()
  toasts.show("This game has changed in another tab, so your move wasn’t made.")
}

pub fn choose(is_by_hand: Bool) {
  var next = copy @game
  next.choose(is_by_hand)
  advance(next)
}

pub fn hand_over() {
  var next = copy @game
  next.hand_over()
  advance(next)
}

pub fn open_sum() {
  if @can_sum { draft.open() }
}

pub fn write_down() {
  if @reading.refusal() is some(refusal) {
    draft.refuse(refusal)
    return
  }

  var next = copy @game
  next.write_down(@chosen)
  if not advance(next) { return }
  if @game.sums.last() is some(written) { @news.record_sum(written) }
  draft.discard()
}

pub fn finish_off(villager: Villager) {
  if not @offers.has(villager) { return }
  row = copy @offer_row
  if finishing.obstacle(@game, villager) is some(obstacle) {
    @news.record_press(Press { villager, row, outcome: :refused(obstacle) })
    return
  }

  var next = copy @game
  finishing.finish_off(edit next, villager)
  if not advance(next) { return }
  written = @game.sums.last() else panic("a press that isn't refused writes a sum")
  @news.record_press(Press { villager, row, outcome: :written(written) })

  // A half-made sum is kept, unless it's this very one, which a hint may have set out.
  if written.times == @chosen { draft.clear() }
}

pub fn move(villager: Villager) { arrange(@porch.toggled(villager)) }

pub fn arrange(group: Group) {
  @porch = group
  @news.end_deed()
}

pub fn ask() {
  if not @game.can_ask(@porch) { return }
  were_settled = @progress.settled
  var next = copy @game
  next.ask(@porch)
  if advance(next) { @news.record_count(@progress.settled - were_settled) }
}

pub fn take_hint() {
  if @game.is_solved { return }
  suggestion = @hint else return
  var next = copy @game
  next.charge_for_hint()
  if not advance(next) { return }
  match suggestion {
    :count(advice) => @porch = advice.porch()
    :sum(times) => {
      for at, often in times { draft.take_count(at + 1, often) }
      open_sum()
    }
  }
}

pub fn hand_in() {
  if not @game.can_hand_in() { return }
  var next = copy @game
  next.hand_in()
  if not advance(next) { return }
  pencil.deselect()
  if not @game.is_solved and @game.notebook.counts.last() is some(count) {
    @porch = count.span.one
    @news.record_rebuttal(count)
  }
}

pub fn add_stick(pair: Pair) { set_sticks(pair, @game.drawing.between(pair) + 1) }

pub fn remove_stick(pair: Pair) { set_sticks(pair, @game.drawing.between(pair) - 1) }

// Touching a pair's sticks draws any of them that are proved.
pub fn touch(pair: Pair) {
  set_sticks(pair, max(@game.drawing.between(pair), @game.notebook.about(pair).low))
}

fn set_sticks(pair: Pair, sticks: Int) {
  var drawing = copy @game.drawing
  drawing.set(pair, sticks)
  redraw(drawing)
  pencil.select(pair)
}

pub fn draw_all_proved() {
  var drawing = copy @game.drawing
  for pair in pairs(@population) {
    drawing.set(pair, max(drawing.between(pair), @game.notebook.about(pair).low))
  }

  redraw(drawing)
}

fn redraw(drawing: Drawing) {
  if @game.is_solved or drawing == @game.drawing { return }
  pencil.remember(@game.drawing)
  save_drawing(drawing)
}

pub fn undo_drawing() {
  if pencil.step_back(@game.drawing) is some(drawing) { save_drawing(drawing) }
}

fn save_drawing(drawing: Drawing) {
  var next = copy @game
  next.draw(drawing)
  advance(next)
}
