// The game that's on the screen.
import extra/undo
import ./drawing { Drawing }
import ./game { Game }
import ./grouping { foresee }
import ./innkeeper
import ./puzzle { first_puzzle }
import ./sticks { Group, Pair, Villager, doorway, pairs }

pub var puzzle = first_puzzle
pub var game = Game(@puzzle.deal())
pub var porch = Group {}
pub var selected: Pair? = none

// The number of the count with which the clerk last turned down a web.
pub var rebuttal: Int? = none

// How many pairs the latest count settled.
pub var newly_settled = 0
var history = undo.History<Drawing>.new()

pub live par = innkeeper.par(@puzzle.deal())
pub live population = @game.population()
pub live split = doorway(@porch, @population)
pub live is_divided = not @split.one.is_empty() and not @split.other.is_empty()

// The clerk's count for the rooms as they stand, if he has given one.
pub live answer = @game.notebook.count_for(@split)
pub live foreseen = if @game.can_ask(@porch) { foresee(@game.notebook, @split) } else { none }

pub live advice = if @game.is_solved { none } else { innkeeper.advise(@game.notebook) }
pub live open_pairs = @game.notebook.open_pairs()
pub live has_waiting_sticks = pairs(@population).any(pair => @game.marks(pair).has(:waiting))

pub live is_all_proved = pairs(@population)
  .all(pair => @game.notebook.about(pair).exactly() == @game.drawing.between(pair))

pub live can_undo = @history.can_undo() and not @game.is_solved

pub fn move(villager: Villager) { @porch = @porch.toggled(villager) }

pub fn arrange(group: Group) { @porch = group }

pub fn ask() {
  if not @game.can_ask(@porch) { return }
  were_open = @open_pairs.size
  @game.ask(@porch)
  @newly_settled = were_open - @open_pairs.size
}

pub fn take_hint() {
  suggestion = @advice else return
  @game.charge_for_hint()
  @porch = suggestion.porch()
}

pub fn hand_in() {
  if not @game.can_hand_in() { return }
  @game.hand_in()
  @selected = none
  if not @game.is_solved and @game.notebook.counts.last() is some(count) {
    @porch = count.span.one
    @rebuttal = count.number
    @newly_settled = 0
  }
}

pub fn select(pair: Pair) { @selected = pair }

pub fn add_stick(pair: Pair) { set_sticks(pair, @game.drawing.between(pair) + 1) }

pub fn remove_stick(pair: Pair) { set_sticks(pair, @game.drawing.between(pair) - 1) }

// Touching a pair's sticks draws any of them that are proved.
pub fn touch(pair: Pair) {
  set_sticks(pair, max(@game.drawing.between(pair), @game.notebook.about(pair).low))
}

fn set_sticks(pair: Pair, sticks: Int) {
  var drawing = copy @game.drawing
  drawing.set(pair, sticks)
  redraw(drawing)
  select(pair)
}

pub fn draw_all_proved() {
  var drawing = copy @game.drawing
  for pair in pairs(@population) {
    drawing.set(pair, max(drawing.between(pair), @game.notebook.about(pair).low))
  }

  redraw(drawing)
}

fn redraw(drawing: Drawing) {
  if drawing == @game.drawing { return }
  @history.record(@game.drawing)
  @game.draw(drawing)
}

pub fn undo_drawing() {
  var drawing = copy @game.drawing
  if @history.undo(edit drawing) { @game.draw(drawing) }
}
