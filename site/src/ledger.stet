// The clerk's counts, beside what the player's web would have given.
import fields
import extra/data_table
import ./names { Names }
import ./play

data Entry { number: Int, sticks: Int, drawn: Int }
Entry is fields.Fields

const columns = [
  data_table.column("number", "No.", width: 56, numeric: true),
  data_table.column("porch", "On the porch", sortable: false, has_data: false),
  data_table.column("sticks", "Clerk", width: 76, numeric: true),
  data_table.column("drawn", "Your web", width: 96, numeric: true),
]

pub view Ledger() {
  live entries = play.notebook.counts.map(count => Entry {
    number: count.number,
    sticks: count.sticks,
    drawn: play.game.drawing.predict(count.span),
  })

  live table = data_table.table(
    @entries,
    entry => "{entry.number}",
    columns,
    default_sort: "-number",
    is_paged: false,
  )

  <data_table.Table
    table={@table}
    label="Counts"
    empty="No counts yet."
    cards={false}
    class="ledger"
  >
    view cell(entry, field) {
      match field {
        "porch" => <Porch number={entry.number}/>
        "drawn" if entry.drawn == entry.sticks => <span class="fits">"{entry.drawn} ✓"</span>
        "drawn" => <span class="misfit">"{entry.drawn} ✗"</span>
        else => "{@table.cell_text(entry, field)}"
      }
    }
  </data_table.Table>
}

view Porch(number: Int) {
  count = play.notebook.counts.get(number - 1) else return

  <button
    class="plain"
    aria-label="Set the rooms as for count {number}"
    on.click={play.arrange(count.span.one)}
  >
    <Names group={count.span.one}/>
  </button>
}
