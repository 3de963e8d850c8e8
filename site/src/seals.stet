// Where each stick lies in the picture of the web, and where its seal sits on it.
import ./drawing { Mark }
import ./ring { Point, Segment, chord }
import ./sticks { Pair, Population }

// How far apart one pair's sticks lie.
const spacing = 2.7

// One stick in the picture. `at` is its place among its pair's.
pub data Laid { pair: Pair, at: Int, mark: Mark, line: Segment, usual_spot: Point }

pub data Sealed { stick: Laid, spot: Point }

// All the sticks between one pair, side by side.
pub fn lay(pair: Pair, marks: [Mark], population: Population) -> List<Laid> {
  middle = chord(pair, population)

  // Sticks that cross the ring crowd together in its middle, so their seals go nearer one end.
  are_neighbors = [1, population - 1].has(pair.second - pair.first)
  seal_at = if are_neighbors { 0.5 } else { 0.33 }
  List.filled_by(marks.size, at => {
    offset = spacing * (F64(at) - F64(marks.size - 1) / 2.0)
    line = middle.shifted(offset)
    Laid {
      pair,
      at,
      mark: marks[at],
      line,
      usual_spot: line.along(seal_at + offset / line.length()),
    }
  })
}

// Every stick but a guess has a seal.
pub fn place_seals(sticks: [Laid], population: Population) -> List<Sealed> {
  _ = population
  sticks
    .filter(stick => stick.mark != :guessed)
    .map(stick => Sealed { stick, spot: stick.usual_spot })
}
