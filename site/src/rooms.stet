// The tavern and the porch, and the villagers who walk between them.
import browser
import page
import extra/sortable/dragging
import ./cast { name_of, person }
import ./figures { Clerk, Figure }
import ./play
import ./scenery { Scenery }
import ./sticks { Group, Villager }

// A villager who's being dragged, and how far the pointer has taken them.
data Carried { villager: Villager, from: dragging.Point }

pub view Rooms() {
  var carried: Carried? = none
  var floor: HTMLElement? = none
  live drag = dragging.drag<Villager>(
    on.lift: lift(value),
    on.follow: {},
    on.drop: put_down(),
    on.cancel: @carried = none,
  )
  live columns = if play.population <= 4 { 2 } else { 3 }

  fn lift(villager: Villager) {
    @carried = Carried { villager, from: @drag.pointer }

    // Otherwise the drop would also click the villager, and send them back.
    if @floor is some(floor) { @drag.capture_in(floor) }
  }

  fn put_down() {
    villager = @carried.take()?.villager else return
    rooms = page.rect("#rooms") else return
    is_on_porch = @drag.pointer.x > rooms.x + rooms.width / 2.0
    if is_on_porch != play.porch.has(villager) { play.move(villager) }
  }

  <div
    id="rooms"
    on.mount={@floor = element}
    class="rooms"
    role="group"
    aria-label="The tavern and the porch"
    style.--people={play.population}
    style.--columns={@columns}
    style.--rows={play.population.ceil_div(@columns)}
  >
    <div class="wall"><Scenery/></div>
    <span class="sign tavern">"Tavern"</span>
    <span class="sign porch">"Porch"</span>
    <Doorway/>
    for villager in Group.everyone(play.population).members() {
      pull = if @carried is some(held) and held.villager == villager {
        some(held.from)
      } else {
        none
      }
      <button
        class="plain villager"
        class.carried={pull is not none}
        aria-label="{name_of(villager)} on the porch"
        aria-pressed={play.porch.has(villager)}
        data-tip="{name_of(villager)} the {person(villager).trade}"
        style.--place={villager}
        style.--lane={villager % 2}
        style.--column={villager % @columns}
        style.--row={villager / @columns}
        style.--pull-x={pull.map(from => @drag.pointer.x - from.x) else 0.0}
        style.--pull-y={pull.map(from => @drag.pointer.y - from.y) else 0.0}
        on.pointerdown={@drag.begin(villager, event.handle)}
        on.touchmove={if @drag.is_lifted { event.prevent_default() }}
        on.click={play.move(villager)}
      >
        <span class="figure"><Figure villager={villager}/></span>
        <span class="name">{name_of(villager)}</span>
      </button>
    }
  </div>
}

// The clerk, and a stick laid over the threshold for each one that he counted.
view Doorway() {
  <div class="clerk"><Clerk/></div>
  if play.answer is some(count) {
    <div class="speech" key={count.number}>{count.sticks}</div>
    <div class="threshold" key={count.number} aria-hidden="true">
      for at in 0..count.sticks {
        <span class="stick" style.--at={at}></span>
      }
    </div>
  }
}
