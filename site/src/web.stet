// The picture of the web, in which the player draws sticks from one villager to another.
import browser
import page
import extra/sortable/dragging
import ./cast { initial_of, name_of, person }
import ./drawing { Mark }
import ./fact { Fact }
import ./figures { Portrait }
import ./pencil
import ./play
import ./ring { Point, Segment, chord, seat, seated_near }
import ./seals { lay, place_seals }
import ./solving { foresee }
import ./sticks { Group, Pair, Villager, doorway, pairs }
import ./wording { cite, sticks_phrase }

live laid =
  pairs(play.population).flat_map(pair => lay(pair, play.game.marks(pair), play.population))

live sealed = place_seals(@laid, play.population)

pub view Web() {
  // The villager at the first end of a stick that's being drawn, and where its loose end is.
  var anchor: Villager? = none
  var loose_end: Point? = none
  var picture: HTMLElement? = none
  live drag = dragging.drag<Villager>(
    on.lift: lift(value),
    on.follow: @loose_end = in_picture(@drag.pointer),
    on.drop: drop(),
    on.cancel: let_go(),
  )

  fn lift(villager: Villager) {
    @anchor = villager
    if @picture is some(picture) { @drag.capture_in(picture) }
  }

  fn let_go() { (@anchor, @loose_end) = (none, none) }

  fn pick(villager: Villager) {
    first = @anchor else {
      @anchor = villager
      return
    }

    if Pair.of(first, villager) is some(pair) { play.add_stick(pair) }
    let_go()
  }

  fn drop() {
    if in_picture(@drag.pointer) is some(end)
        and seated_near(end, play.population, 10.0) is some(villager)
        and @anchor is not none {
      pick(villager)
    }

    let_go()
  }

  <div
    id="web"
    class="web"
    role="group"
    aria-label="Your web of debts"
    on.mount={@picture = element}
    on.keydown.escape={let_go()}
  >
    <svg viewBox="0 0 100 100" aria-hidden="true" role="presentation" on.click={let_go()}>
      for pair in play.progress.open key pair.index() {
        <Thread pair={pair} anchor={@anchor}/>
      }
      if pencil.selected is some(pair) {
        <path class="selection" d={chord(pair, play.population).path()}/>
      }
      for pair in pairs(play.population) key pair.index() {
        <Bundle pair={pair}/>
      }
      if @anchor is some(villager) and @loose_end is some(to) {
        <path class="loose" d={Segment { from: seat(villager, play.population), to }.path()}/>
      }
    </svg>
    for villager in Group.everyone(play.population).members() {
      <Seat
        villager={villager}
        aria-pressed={@anchor == villager}
        on.pointerdown={@drag.begin(villager, event.handle, on_handle: true)}
        on.click={pick(villager)}
      />
    }
    <Seals on.click={let_go()}/>
  </div>
}

// These lie over everything else, so that nothing can hide a seal or take a click that's on it.
view Seals(...svg) {
  <svg class="seals" viewBox="0 0 100 100" aria-hidden="true" role="presentation" ...>
    for seal in @sealed key (seal.stick.pair.index(), seal.stick.at) {
      <g
        role="presentation"
        data-pair={label(seal.stick.pair)}
        on.click={play.touch(seal.stick.pair)}
      >
        <Seal mark={seal.stick.mark} spot={seal.spot} key={seal.stick.mark}/>
      </g>
    }
  </svg>
}

fn in_picture(pointer: dragging.Point) -> Point? {
  box = try page.rect("#web")
  Point { x: (pointer.x - box.x) * 100.0 / box.width, y: (pointer.y - box.y) * 100.0 / box.height }
}

fn label(pair: Pair) -> Text { initial_of(pair.first) + initial_of(pair.second) }

view Seat(villager: Villager, ...button) {
  live place = seat(villager, play.population)

  <button
    class="plain seat"
    class.outside={play.porch.has(villager)}
    class.high={@place.is_high()}
    aria-label="Draw from {name_of(villager)}"
    disabled={play.game.is_solved}
    style.left="{@place.x}%"
    style.top="{@place.y}%"
    style.border-color={person(villager).coat}
    ...
  >
    <Portrait villager={villager}/>
    <span>{name_of(villager)}</span>
    <Remainder villager={villager}/>
  </button>
}

// How many of a villager's sticks have been drawn, once the notebook knows their total. By hand,
// that takes their own count.
view Remainder(villager: Villager) {
  live alone = doorway(Group.of([villager]), play.population)
  live held = if play.is_by_hand {
    play.notebook.count_for_porch(Group.of([villager])).map(Fact.counted)
  } else {
    foresee(play.notebook, @alone)
  }

  if @held is some(fact) {
    drawn = play.game.drawing.predict(@alone)
    <b
      class="remainder"
      class.done={drawn == fact.low}
      class.over={drawn > fact.low}
      data-tip="{name_of(villager)} holds {sticks_phrase(fact.low)}, by {cite(fact.evidence)}. You’ve drawn {drawn}."
    >
      "{drawn}/{fact.low}"
    </b>
  }
}

// A pair that isn't settled yet. It's darker if the next count would take it in.
view Thread(pair: Pair, anchor: Villager?) {
  live path = chord(pair, play.population).path()

  <g
    class="thread"
    role="presentation"
    data-pair={label(pair)}
    class.across={play.split.includes(pair)}
    class.offered={anchor is some(villager) and pair.has(villager)}
    on.click={pencil.select(pair)}
  >
    <path class="target" d={@path}/>
    <path class="line" d={@path}/>
  </g>
}

view Bundle(pair: Pair) {
  live sticks = @laid.filter(stick => stick.pair == pair)

  if not @sticks.is_empty() {
    <g class="bundle" role="presentation" data-pair={label(pair)} on.click={play.touch(pair)}>
      <path class="target" d={chord(pair, play.population).path()} style.--sticks={@sticks.size}/>
      for stick in @sticks key stick.at {
        <Stroke mark={stick.mark} line={stick.line} key={stick.mark}/>
      }
    </g>
  }
}

pub view Stroke(mark: Mark, line: Segment) {
  <g class="stroke {mark.name}">
    <path class="edge" d={line.path()}/>
    if mark == :waiting { <path class="ribbon" d={line.path()}/> }
    <path class="face" d={line.path()}/>
    if mark == :proved { <path class="notches" d={line.shifted(0.35).path()}/> }
  </g>
}

pub view Seal(mark: Mark, spot: Point) {
  <g transform="translate({spot.x} {spot.y})">
    match mark {
      :proved => <Badge kind="tick" glyph="M-.9 0l.65.7 1.15-1.35"/>
      :waiting => <Badge kind="plus" glyph="M-.95 0h1.9M0-.95v1.9"/>
      :ruled_out => <Badge kind="cross" glyph="M-.75-.75l1.5 1.5m0-1.5l-1.5 1.5"/>
      :guessed => {}
    }
  </g>
}

view Badge(kind: Literal, glyph: Str) {
  <g class="seal {kind}"><circle r="1.85"/><path d={glyph}/></g>
}
