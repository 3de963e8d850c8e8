// The sum that the player is making by hand, which isn't saved.
import ./by_hand { Refusal, Times }
import ./fact { Count }

// Whether it's on the screen. Closing it keeps what has been chosen.
pub var is_open = false

// Why it wasn't written down, until it's changed or opened again.
pub var refusal: Refusal? = none

var times_by_number = Map<Int, Times>()

// How often it takes each of these counts.
pub fn times_for(counts: [Count]) -> List<Times> {
  counts.map(count => @times_by_number.get(count.number) else 0)
}

pub fn open() { (@is_open, @refusal) = (true, none) }

pub fn close() { @is_open = false }

pub fn take_count(number: Int, times: Times) {
  @times_by_number[number] = times
  @refusal = none
}

pub fn refuse(refusal: Refusal) { @refusal = refusal }

pub fn clear() { (@times_by_number, @refusal) = (Map(), none) }

pub fn discard() {
  clear()
  close()
}
