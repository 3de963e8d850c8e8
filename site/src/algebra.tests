test "a target that's half of a sum of rows gets whole numbers and a divisor" {
  var basis = Basis(4)
  expect basis.add(0, [1.0, 1.0, 0.0])
  expect basis.add(1, [1.0, 0.0, 1.0])
  expect basis.recipe_for([1.0, 0.0, 0.0]) is none
  expect not basis.add(2, [0.0, 1.0, -1.0])
  expect basis.add(3, [0.0, 1.0, 1.0])
  recipe = basis.recipe_for([1.0, 0.0, 0.0]) else panic("three rows span the space")
  expect as_fractions(recipe) == Fractions { numerators: [1, 1, 0, -1], divisor: 2 }
}

expect as_fractions([1.0 / 61.0]) is none
