// What has just happened in a game, for as long as the page remarks on it. None of it is saved, so
// it all ends when a game is loaded.
import ./by_hand { Written }
import ./fact { Count }
import ./finishing { Obstacle }
import ./game { Game }
import ./sticks { Villager }

// A press of a villager's “No more” button. `row` is all who had one at the first press of a run.
pub data Press { villager: Villager, row: List<Villager>, outcome: Outcome }
pub type Outcome = written(Written) | refused(Obstacle)

type Deed = wrote(Written) | pressed(Press)

pub type News {
  // The last thing that the player did. It ends at their next move, or when the rooms are set.
  deed: Deed? = none,
  // How many pairs the latest count settled. It ends at the next count.
  newly_settled: Int = 0,
  // The number of the count that answered a wrong web. It ends at the next wrong web.
  rebuttal: Int? = none,
}

pub fn News.new() -> News { News {} }

pub fn News.record_sum(edit self, written: Written) { @deed = :wrote(written) }

pub fn News.record_press(edit self, press: Press) { @deed = :pressed(press) }

pub fn News.end_deed(edit self) { @deed = none }

pub fn News.record_count(edit self, newly_settled: Int) { @newly_settled = newly_settled }

// The clerk's answer is now the latest count, and no boast is made of what it settled.
pub fn News.record_rebuttal(edit self, answer: Count) {
  (@rebuttal, @newly_settled) = (answer.number, 0)
}

// The sum that has just been written, by “Write it down” or by a press.
pub fn News.written(self) -> Written? {
  match try @deed {
    :wrote(written) | :pressed(Press { outcome: :written(written), .. }) => written
    :pressed(_) => none
  }
}

pub fn News.press(self) -> Press? {
  if @deed is some(:pressed(press)) { press } else { none }
}

pub type Remark = sum(Written) | rebuttal(Count) | count(Count, newly_settled: Int)

// What the clerk's bar has to report. `answer` is his count for the rooms as they stand, so what's
// said of a count comes back whenever its rooms do.
pub fn News.remark(self, game: Game, answer: Count?) -> Remark? {
  if @written() is some(written) { return :sum(written) }
  count = try answer
  if @rebuttal == count.number and not game.drawing.fits(count) { return :rebuttal(count) }
  is_latest = count.number == game.notebook.counts.size
  :count(count, newly_settled: if is_latest { @newly_settled } else { 0 })
}
