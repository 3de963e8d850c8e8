// The pair that's chosen in the web, and the drawings that Undo goes back to. Neither is saved.
import extra/undo
import ./drawing { Drawing }
import ./sticks { Pair }

pub var selected: Pair? = none
var history = undo.History<Drawing>.new()

pub live has_history = @history.can_undo()

pub fn select(pair: Pair) { @selected = pair }

pub fn deselect() { @selected = none }

// Call this with a drawing that's about to be changed.
pub fn remember(drawing: Drawing) { @history.record(drawing) }

// The drawing from before this one, if there was one.
pub fn step_back(take drawing: Drawing) -> Drawing? {
  if @history.undo(edit drawing) { drawing } else { none }
}

pub fn reset() {
  deselect()
  @history.clear()
}
