// The page's address, which names the village so that it can be sent to a friend.
import router
import ./puzzle { Puzzle }

pub fn code() -> Text? { router.query("village") }

// It's none if the address has no code, or a bad one.
pub fn named_puzzle() -> Puzzle? { Puzzle.from_code(try code()) }

// Back then leads to the village from before.
pub fn go_to(puzzle: Puzzle) { router.push(link_to(puzzle)) }

// Makes the address name the village that's already on the screen.
pub fn correct(puzzle: Puzzle) {
  if code() != puzzle.code() { router.replace(link_to(puzzle)) }
}

fn link_to(puzzle: Puzzle) -> Href { "?village={puzzle.code()}" }
