// Where things go in a picture of the web, which is 100 wide and 100 high.
import math
import ./sticks { Group, Pair, Population, Villager }

const seat_radius = 38.0

// Sticks end a little inside the seats, so that they don't graze the faces that they pass.
const stick_radius = 35.0

pub data Point { x: F64, y: F64 }
pub data Segment { from: Point, to: Point }

pub fn seat(villager: Villager, population: Population) -> Point {
  on_ring(seat_radius, villager, population)
}

// A seat in the top half has its name above it, and its badge at the bottom.
pub fn Point.is_high(self) -> Bool { @y < 49.0 }

// The villagers go clockwise round a ring, with the first two at the top.
fn on_ring(radius: F64, villager: Villager, population: Population) -> Point {
  angle = math.pi * (2.0 * F64(villager) - 1.0) / F64(population)
  Point { x: 50.0 + radius * angle.sin(), y: 50.0 - radius * angle.cos() }
}

// Whoever sits within `reach` of the point.
pub fn seated_near(point: Point, population: Population, reach: F64) -> Villager? {
  Group.everyone(population)
    .members()
    .first_where(
      villager => Segment { from: point, to: seat(villager, population) }.length() <= reach
    )
}

pub fn chord(pair: Pair, population: Population) -> Segment {
  Segment {
    from: on_ring(stick_radius, pair.first, population),
    to: on_ring(stick_radius, pair.second, population),
  }
}

pub fn Segment.length(self) -> F64 { (@to.x - @from.x).hypot(@to.y - @from.y) }

pub fn Segment.path(self) -> Text {
  "M{@from.x.to_fixed(2)} {@from.y.to_fixed(2)}L{@to.x.to_fixed(2)} {@to.y.to_fixed(2)}"
}

pub fn Segment.along(self, fraction: F64) -> Point {
  Point { x: @from.x + (@to.x - @from.x) * fraction, y: @from.y + (@to.y - @from.y) * fraction }
}

// The same segment, moved to one side.
pub fn Segment.shifted(self, distance: F64) -> Segment {
  dx = (@from.y - @to.y) * distance / @length()
  dy = (@to.x - @from.x) * distance / @length()
  Segment {
    from: Point { x: @from.x + dx, y: @from.y + dy },
    to: Point { x: @to.x + dx, y: @to.y + dy },
  }
}

// How far a point is from the nearest part of the segment.
pub fn Segment.distance_to(self, point: Point) -> F64 {
  (dx, dy) = (@to.x - @from.x, @to.y - @from.y)
  (x, y, square) = (point.x - @from.x, point.y - @from.y, dx * dx + dy * dy)
  fraction = if square == 0.0 { 0.0 } else { ((x * dx + y * dy) / square).clamp(0.0, 1.0) }
  (across, down) = (x - dx * fraction, y - dy * fraction)
  (across * across + down * down).sqrt()
}
