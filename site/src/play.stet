// The game that's on the screen.
import ./game { Game }
import ./grouping { foresee }
import ./puzzle { Puzzle }
import ./sticks { Group, Villager, doorway }

pub var game = Game(Puzzle { population: 4, seed: 8 }.deal())
pub var porch = Group {}

pub live population = @game.population()
pub live split = doorway(@porch, @population)
pub live is_divided = not @split.one.is_empty() and not @split.other.is_empty()

// The clerk's count for the rooms as they stand, if he has given one.
pub live answer = @game.notebook.count_for(@split)
pub live foreseen = if @game.can_ask(@porch) { foresee(@game.notebook, @split) } else { none }

pub fn move(villager: Villager) { @porch = @porch.toggled(villager) }

pub fn arrange(group: Group) { @porch = group }

pub fn ask() { @game.ask(@porch) }
