import ./puzzle { Puzzle }
import ./ring { seat }
import ./sticks { Group, pairs }

// These are measured from web.css. A tick's rim makes it 4 across.
const seal_size = 4.0
const face_size = 12.5

table thickness(mark: Mark) -> F64 {
  :proved or :waiting => 2.1
  :guessed            => 1.1
  :ruled_out          => 1.0
}

fn apart(from: Point, to: Point) -> F64 { Segment { from, to }.length() }

// By the triangle that the point makes with the line's ends.
fn away_from(line: Segment, point: Point) -> F64 {
  (a, b, base) = (apart(point, line.from), apart(point, line.to), line.length())
  if (a * a - b * b).abs() > base * base { return min(a, b) }
  foot = (a * a - b * b + base * base) / (2.0 * base)
  max(0.0, a * a - foot * foot).sqrt()
}

// The gap between a seal at this spot and the nearest face, which is negative if they overlap.
fn gap_to_faces(spot: Point, population: Population) -> F64 {
  nearest =
    Group.everyone(population).members().map(one => apart(spot, seat(one, population))).min()
  (nearest else panic("a village has people")) - (seal_size + face_size) / 2.0
}

data Picture { population: Population, sticks: List<Laid>, seals: List<Sealed> }

fn picture_of(population: Population, marks: fn(Pair) -> List<Mark>) -> Picture {
  sticks = pairs(population).flat_map(pair => lay(pair, marks(pair), population))
  Picture { population, sticks, seals: place_seals(sticks, population) }
}

// Whether a seal of this pair would have `gap` between it and every face, and every other pair's
// stick and seal.
fn Picture.has_room(self, pair: Pair, spot: Point, gap: F64) -> Bool {
  gap_to_faces(spot, @population) >= gap
    and @sticks.all(
      other => other.pair == pair
        or away_from(other.line, spot) >= gap + (seal_size + thickness(other.mark)) / 2.0
    )
    and @seals.all(other => other.stick.pair == pair or apart(other.spot, spot) >= gap + seal_size)
}

// Every stick but a guess has one seal, which is on it and on no face.
fn Picture.expect_sealed(self) {
  for stick in @sticks {
    expect @seals.count(seal => seal.stick == stick) == (if stick.mark == :guessed { 0 } else { 1 })
  }

  for seal in @seals {
    expect away_from(seal.stick.line, seal.spot) < 0.001
    expect gap_to_faces(seal.spot, @population) >= 0.0
  }
}

// A spot counts as room if it has about half a pixel to spare.
fn Picture.expect_clear_where_there_is_room(self) {
  for Sealed { stick, spot } in @seals {
    if @has_room(stick.pair, spot, -0.001) { continue }
    for step in 0..=500 {
      expect not @has_room(stick.pair, stick.line.along(F64(step) / 500.0), 0.125)
    }
  }
}

data Extra { pair: u8, mark: Mark }
type Extras = List<Extra> where it.size <= 8

test "a seal is clear wherever its stick has room, in any village with some more sticks drawn" (
  puzzle: Puzzle,
  extras: Extras,
) {
  (web, pair_count) = (puzzle.deal().sticks, pairs(puzzle.population).size)
  picture = picture_of(puzzle.population, pair => {
    drawn = extras.filter(extra => Int(extra.pair) % pair_count == pair.index())
    var marks = List.filled(pair.span().count(web), Mark.waiting) + drawn.map(extra => extra.mark)
    marks.truncate(5)
    marks
  })

  picture.expect_sealed()
  picture.expect_clear_where_there_is_room()
}

test "in the most crowded webs, each seal is still on its own stick, and on no face" {
  set_time_limit(120s)
  sticks = each(1, 5)
  picture_of(each(4..=10), _ => List.filled(sticks, Mark.ruled_out)).expect_sealed()
}
