// A little linear algebra, for finding which totals can be made by adding and subtracting others.
// It's in floating point, so its answers are only suggestions for the notebook to check.

const tolerance = 1e-7

// Nobody could follow a sum that has to be divided by more than this.
const max_divisor = 60

pub fn is_zero(number: F64) -> Bool { number.abs() < tolerance }

// A vector, and how much of each row was mixed to make it.
data Mix { vector: List<F64>, recipe: List<F64> }

// The rows that have been added so far, as unit vectors at right angles to each other.
pub type Basis { row_count: Size, axes: List<Mix> = [] }

pub fn Basis.new(row_count: Size) -> Basis { Basis { row_count } }

// Returns false if the row could already be made from the others.
pub fn Basis.add(edit self, row: Int, vector: [F64]) -> ignorable Bool {
  var rest = @reduce(vector)
  length = dot(rest.vector, rest.vector).sqrt()
  if is_zero(length) { return false }
  rest.recipe[row] += 1.0
  @axes.push(Mix {
    vector: rest.vector.map(x => x / length),
    recipe: rest.recipe.map(x => x / length),
  })

  true
}

// The part of a vector that's at right angles to every row.
pub fn Basis.remainder(self, vector: [F64]) -> List<F64> { @reduce(vector).vector }

// How much of each row it takes to make the target, if the rows can make it.
pub fn Basis.recipe_for(self, target: [F64]) -> List<F64>? {
  rest = @reduce(target)
  if not rest.vector.all(is_zero) { return none }
  rest.recipe.map(amount => -amount)
}

fn Basis.reduce(self, vector: [F64]) -> Mix {
  var rest = Mix { vector, recipe: List.filled(@row_count, 0.0) }
  for axis in @axes {
    overlap = dot(rest.vector, axis.vector)
    subtract(edit rest.vector, overlap, axis.vector)
    subtract(edit rest.recipe, overlap, axis.recipe)
  }

  rest
}

fn dot(a: [F64], b: [F64]) -> F64 {
  var sum = 0.0
  for at, x in a { sum += x * b[at] }
  sum
}

fn subtract(edit from: [F64], times: F64, vector: [F64]) {
  for at, x in vector { from[at] -= times * x }
}

pub data Fractions { numerators: List<Int>, divisor: Int } where divisor > 0

// Writes the amounts as whole numbers over the smallest divisor that will do.
pub fn as_fractions(amounts: [F64]) -> Fractions? {
  for divisor in 1..=max_divisor {
    scaled = amounts.map(amount => amount * F64(divisor))
    if scaled.all(amount => is_zero(amount - amount.round())) {
      return Fractions {
        numerators: scaled.map(amount => amount.round().to_int_clamped(-9999, 9999)),
        divisor,
      }
    }
  }

  none
}
