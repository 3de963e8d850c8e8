// Where each stick lies in the picture of the web, and where its seal sits on it.
import ./cast { name_of }
import ./drawing { Mark }
import ./ring { Point, Segment, chord, seat }
import ./sticks { Group, Pair, Population, Villager }

// How far apart one pair's sticks lie.
const spacing = 2.7

// These follow web.css: `.tick circle` with its rim, and `.seat`.
const seal_radius = 2.0
const face_radius = 6.25

// One pair's seals may just touch, as they do in their usual places. Those are `spacing` apart both
// across and along the sticks, which makes 2.7 × √2, or just over 3.8. So to each other they're
// discs of 3.8 less `seal_radius`.
const own_seal_radius = 1.8

// Half the width of each mark's widest stroke in web.css.
table half_width(mark: Mark) -> F64 {
  :proved or :waiting => 1.05
  :guessed            => 0.55
  :ruled_out          => 0.5
}

// The gap that a seal likes to have round it, which also leaves room for the next stick's seal.
const elbow_room = 1.0

// How far apart the spots are that a seal tries, which is about a pixel.
const stride = 0.25

// One stick in the picture. `at` is its number among its pair's, and `usual_place` is how far along
// it the seal goes if nothing is in the way.
pub data Laid { pair: Pair, at: Int, mark: Mark, line: Segment, usual_place: F64 }

pub data Sealed { stick: Laid, spot: Point }

// All the sticks between one pair, side by side.
pub fn lay(pair: Pair, marks: [Mark], population: Population) -> List<Laid> {
  middle = chord(pair, population)

  // Sticks that cross the ring crowd together in its middle, so their seals go nearer one end.
  are_neighbors = [1, population - 1].has(pair.second - pair.first)
  seal_at = if are_neighbors { 0.5 } else { 0.33 }
  List.filled_by(marks.size, at => {
    offset = spacing * (F64(at) - F64(marks.size - 1) / 2.0)
    line = middle.shifted(offset)
    Laid { pair, at, mark: marks[at], line, usual_place: seal_at + offset / line.length() }
  })
}

// Something for a seal to keep off, which covers all that's within `radius` of its line.
data Shape { line: Segment, radius: F64 }

fn disc(middle: Point, radius: F64) -> Shape {
  Shape { line: Segment { from: middle, to: middle }, radius }
}

// How far a seal at this spot would reach into any of the shapes. A gap is a negative overlap, and
// counts only up to `elbow_room`.
fn overlap(shapes: [Shape], spot: Point) -> F64 {
  var deepest = -elbow_room
  for shape in shapes {
    deepest = max(deepest, shape.radius + seal_radius - shape.line.distance_to(spot))
  }

  deepest
}

// About where a face's name and badge are on a phone, where they take up the most of the picture.
// The numbers are from the face's middle, as web.css lays them out on a screen that's 360 wide.
fn labels(villager: Villager, population: Population) -> [Shape; 2] {
  face = seat(villager, population)
  outward = if face.is_high() { -1.0 } else { 1.0 }

  // `.seat span` is centered just outside the face, and each letter is about 2 wide.
  half_name = F64(name_of(villager).size - 1)
  name = pill(face.x - half_name, face.x + half_name, face.y + 8.6 * outward)

  // `.remainder` is on the face's right shoulder, on the side away from the name.
  badge = pill(face.x + 4.5, face.x + 7.4, face.y - 4.2 * outward)
  [name, badge]
}

// A name and a badge are each about 5 high. The round ends reach past `left` and `right`.
fn pill(left: F64, right: F64, y: F64) -> Shape {
  Shape { line: Segment { from: Point { x: left, y }, to: Point { x: right, y } }, radius: 2.5 }
}

// A spot on a stick, and a seal's overlap there with the things that don't move.
data Spot { point: Point, on_face: F64, on_stick: F64, on_label: F64 }

fn Spot.is_clear(self) -> Bool { @on_face <= 0.0 and @on_stick <= 0.0 }

// Every spot on a stick, beginning with the usual one and going outward.
fn spots_on(stick: Laid, sticks: [Laid], population: Population) -> List<Spot> {
  villagers = Group.everyone(population).members()
  faces = villagers.map(villager => disc(seat(villager, population), face_radius))
  words = villagers.flat_map(villager => labels(villager, population))
  others = sticks
    .filter(other => other.pair != stick.pair)
    .map(other => Shape { line: other.line, radius: half_width(other.mark) })
  strides = (stick.line.length() / stride).ceil().to_int() else panic("a stick has a length")
  var spots = List<Spot>()
  for step in 0..=strides {
    for direction in [1, -1] {
      place = stick.usual_place + F64(direction * step) / F64(strides)
      if place < 0.0 or place > 1.0 { continue }
      point = stick.line.along(place)
      spots.push(Spot {
        point,
        on_face: overlap(faces, point),
        on_stick: overlap(others, point),
        on_label: overlap(words, point),
      })
    }
  }

  spots
}

// Every stick but a guess has a seal. Those with the least room choose first, and those with none
// last, so that a seal doesn't take the only spot where another could be clear.
pub fn place_seals(sticks: [Laid], population: Population) -> List<Sealed> {
  choosers = sticks
    .filter(stick => stick.mark != :guessed)
    .map(stick => (stick, spots_on(stick, sticks, population)))
    .sorted_by(((_, spots)) => (not spots.any(Spot.is_clear), spots.count(Spot.is_clear)))
  var placed = List<Sealed>()
  for (stick, spots) in choosers {
    placed.push(Sealed { stick, spot: best_spot(spots, stick.pair, placed) })
  }

  placed
}

// The first of the spots that do the least harm. It's worst to be on a face, then on another pair's
// seal, and then on its stick. Elbow room matters least.
fn best_spot(spots: [Spot], pair: Pair, placed: [Sealed]) -> Point {
  theirs = placed.filter(seal => seal.stick.pair != pair).map(seal => disc(seal.spot, seal_radius))
  own = placed.filter(seal => seal.stick.pair == pair).map(seal => disc(seal.spot, own_seal_radius))
  best = spots.min_by(spot => {
    on_seal = overlap(theirs, spot.point)
    harms = [spot.on_face, on_seal, spot.on_stick, overlap(own, spot.point), spot.on_label]
    (harms.map(depth => max(0.0, depth)), max(spot.on_face, max(on_seal, spot.on_stick)))
  })

  (best else panic("a stick has a spot")).point
}
