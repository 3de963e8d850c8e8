// A triangle with a square for each pair, which shows what the notebook knows about it.
import ./names { Names }
import ./pencil
import ./play
import ./sticks { Group, Pair, pairs }
import ./wording { amount, pair_names, shorthand }

pub view PairGrid() {
  <div class="grid" role="group" aria-label="Every pair" style.--people={play.population}>
    for villager in Group.everyone(play.population).members() {
      <span class="heading" style.--row={villager + 1} style.--column={villager + 1}>
        <Names group={Group.of([villager])}/>
      </span>
    }
    for pair in pairs(play.population) key pair.index() { <Square pair={pair}/> }
  </div>
}

view Square(pair: Pair) {
  live known = play.notebook.about(pair)

  <button
    class="plain square"
    class.debt={@known.low > 0}
    class.settled={@known.exactly() is not none}
    aria-label="{pair_names(pair)}: {amount(@known)}"
    aria-pressed={pencil.selected == pair}
    style.--row={pair.second + 1}
    style.--column={pair.first + 1}
    on.click={pencil.select(pair)}
  >
    {shorthand(@known)}
  </button>
}
