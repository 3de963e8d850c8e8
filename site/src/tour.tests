import ./innkeeper { par }

expect stop_after(first_puzzle)?.title == "Notchley"
expect stop_after(road[6].puzzle) is none and stop_after(Puzzle { population: 4, seed: 1 }) is none

// Stars are saved under these codes.
expect road.map(stop => stop.puzzle.code()) == ["4-8", "5-5", "6-6", "7-5", "8-1", "9-2", "10-3"]

test "each village on the road takes the innkeeper longer than the last" {
  expect road.map(stop => par(stop.puzzle.deal())) == [5, 8, 12, 14, 16, 22, 26]
}

test "the day's village changes at local midnight" {
  late = Moment.checked_from_ms(86_400_000 * 20_000 - 60_000) else panic("it's a real time")
  expect daily(late, 0).seed == 19_999 and daily(late, 60).seed == 20_000
}
