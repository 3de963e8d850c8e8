// The rule for a sum that the player makes by hand. It says which pairs a sum settles. The notebook
// then checks each of them as it would its own, so a slip here can't make it wrong.
import ./fact { Count, agrees }
import ./notebook { Line, Notebook, Sum }
import ./sticks { Pair, Span, Stick, pairs }

// How often a sum takes a count. A sum has one of these for each count that had been given.
pub type Times = Int where -9 <= it <= 9

// One of a sum's counts, and one of the pairs that it takes in.
pub data Taken { count: Count, times: Int }
pub data Counted { pair: Pair, times: Int } where times != 0

// A sum, as it stands once the pairs that are already settled have been taken out.
pub data Reading {
  taken: List<Taken>,
  open: List<Counted>,
  total: Int,
  // The counts' notes, and then a line to take out each settled pair.
  lines: List<Line>,
}

pub data Settled { pair: Pair, sticks: Int }
pub type Refusal = no_counts | no_open_pair | both_ways | too_many_ways

// A sum that's in the notebook. From `first_note` on, there's a note for each pair that it settled.
pub type Written {
  pub readonly times: List<Times>,
  pub readonly reading: Reading,
  pub readonly settled: List<Settled>,
  pub readonly first_note: Int,
}
  // It settles something, and only what the rule gives.
  claim @settled.size > 0 and every found in @settled { is_settled_by_the_rule(@reading, found) }

pub spec fn Written.settles(self, pair: Pair) -> Bool {
  any found in @settled { found.pair == pair }
}

pub fn Written.last_note(self) -> Int { @first_note + @settled.size - 1 }

// The sum that takes this split's count once, and no other.
pub fn by_itself(notebook: Notebook, split: Span) -> List<Times> {
  notebook.counts.map(count => if count.span == split { 1 } else { 0 })
}

pub fn read_sum(notebook: Notebook, times: [Times]) -> Reading {
  require times.size <= notebook.counts.size

  // It takes just the counts that were chosen, and lists just the unsettled pairs that they count.
  claim every one in result.taken {
    any at, often in times { one.count == notebook.counts[at] and one.times == often }
  }

  claim every at, often in times {
    often == 0 or result.taken.has(Taken { count: notebook.counts[at], times: often })
  }

  claim every counted: Counted {
    result.open.has(counted)
      == (counted.pair.second < notebook.population
        and counted.times == weight(result.taken, counted.pair)
        and notebook.about(counted.pair).exactly() is none)
  }

  var taken = List<Taken>(), open = List<Counted>(), lines = List<Line>()
  for at, often in times {
    if often == 0 { continue }
    count = notebook.counts[at]
    note = notebook.note_of_total(count.span) else panic("every count has a note")
    taken.push(Taken { count, times: often })
    lines.push(Line { times: often, note })
  }

  all = pairs(notebook.population)
  for at, pair in all {
    invariant every counted: Counted {
      open.has(counted)
        == (all[..at].has(counted.pair)
          and counted.times == weight(taken, counted.pair)
          and notebook.about(counted.pair).exactly() is none)
    }

    often = times_counted(taken, pair)
    if often == 0 { continue }
    if notebook.about(pair).exactly() is none {
      open.push(Counted { pair, times: often })
    } else {
      note = notebook.sources_for(pair).ceiling else panic("a settled pair has a note")
      lines.push(Line { times: -often, note })
    }
  }

  total = lines.sum(line => line.times * notebook.notes[line.note].fact.low)
  Reading { taken, open, total, lines }
}

// One count by itself adds just the unsettled pairs that span its doorway.
pub fn read_by_itself(notebook: Notebook, count: Count) -> Reading {
  proved require notebook.counts.has(count)
  claim result == read_sum(notebook, by_itself(notebook, count.span))
  claim every counted in result.open { counted.times > 0 and count.span.includes(counted.pair) }
  claim every pair: Pair {
    (any counted in result.open { counted.pair == pair })
      == (count.span.includes(pair)
        and pair.second < notebook.population
        and notebook.about(pair).exactly() is none)
  }

  reading = read_sum(notebook, by_itself(notebook, count.span))
  prove reading.taken.has(Taken { count, times: 1 })

  prove every pair: Pair {
    weight(reading.taken, pair) >= 0
      and (weight(reading.taken, pair) > 0) == count.span.includes(pair)
  }

  prove every pair: Pair {
    if count.span.includes(pair)
        and pair.second < notebook.population
        and notebook.about(pair).exactly() is none {
      reading.open.has(Counted { pair, times: weight(reading.taken, pair) })
    }
  }

  reading
}

fn times_counted(taken: [Taken], pair: Pair) -> Int {
  claim result == weight(taken, pair)

  taken.sum(one => if one.count.span.includes(pair) { one.times } else { 0 })
}

// The same for proofs, where a sum can't overflow.
spec fn weight(taken: [Taken], pair: Pair) -> Int {
  taken.sum(one => if one.count.span.includes(pair) { one.times } else { 0 })
}

// Whether the sum only adds pairs, and comes to nothing.
pub spec fn Reading.clears_all(self) -> Bool {
  @total == 0 and every counted in @open { counted.times > 0 }
}

// It's −1 if every sign has to be turned round.
pub fn Reading.sign(self) -> Int {
  if @open.all(counted => counted.times < 0) { -1 } else { 1 }
}

fn Reading.goes_both_ways(self) -> Bool {
  @open.any(counted => counted.times > 0) and @open.any(counted => counted.times < 0)
}

// The pairs that are counted more times than the total, and so have no sticks.
pub fn Reading.cleared(self) -> List<Counted> {
  @open.filter(counted => counted.times.abs() > @sign() * @total)
}

// The pairs that aren't.
pub fn Reading.left(self) -> List<Counted> {
  @open.filter(counted => counted.times.abs() <= @sign() * @total)
}

pub fn Reading.settles(self) -> List<Settled> {
  claim every found in result { is_settled_by_the_rule(self, found) }

  // A total of nothing leaves no room for any stick.
  claim if @clears_all() {
    every counted in @open { result.has(Settled { pair: counted.pair, sticks: 0 }) }
  }

  if @goes_both_ways() { return [] }
  var settled = @cleared().map(counted => Settled { pair: counted.pair, sticks: 0 })
  if @left() is [last] {
    settled.push(Settled { pair: last.pair, sticks: @total / last.times })
  }

  settled
}

// The rule in the README's words, with the signs as they are or all turned round.
pub spec fn is_settled_by_the_rule(reading: Reading, found: Settled) -> Bool {
  is_settled_with_sign(reading, found, 1) or is_settled_with_sign(reading, found, -1)
}

spec fn is_settled_with_sign(reading: Reading, found: Settled, sign: Int) -> Bool {
  total = sign * reading.total
  (every counted in reading.open { sign * counted.times >= 0 }) and any counted in reading.open {
    counted.pair == found.pair
      and if sign * counted.times > total {
        found.sticks == 0
      } else {
        found.sticks == reading.total / counted.times
          and every other in reading.open { other == counted or sign * other.times > total }
      }
  }
}

// Why the sum settles nothing, if it doesn't.
pub fn Reading.refusal(self) -> Refusal? {
  if not @settles().is_empty() { return none }
  if @taken.is_empty() { return :no_counts }
  if @open.is_empty() { return :no_open_pair }
  if @goes_both_ways() { :both_ways } else { :too_many_ways }
}

// Writes the sum down, unless it settles nothing or has a count that wasn't given.
pub fn write_sum(edit notebook: Notebook, times: [Times]) -> Written? {
  claim notebook.counts == old notebook.counts
  claim result is not none or identical(notebook, old notebook)
  claim if result is some(written) {
    written.times == times and written.reading == read_sum(old notebook, times)
  }

  // A sum that only adds, and comes to nothing, settles at none every pair that it counts.
  claim if times.size <= notebook.counts.size and read_sum(old notebook, times).clears_all() {
    every counted in read_sum(old notebook, times).open {
      result is some(written)
        and written.settled.has(Settled { pair: counted.pair, sticks: 0 })
        and notebook.is_settled(counted.pair)
    }
  }

  // It changes nothing about a pair that it doesn't settle.
  claim every pair: Pair {
    (result is some(written) and written.settles(pair))
      or (notebook.sources_for(pair) == (old notebook).sources_for(pair)
        and notebook.about(pair) == (old notebook).about(pair))
  }

  // No village could have given the counts, and have another number than the sum says.
  claim every sticks: List<Stick> {
    if result is some(written) and agrees(sticks, notebook.counts) {
      every found in written.settled { found.pair.span().count(sticks) == found.sticks }
    }
  }

  if times.size > notebook.counts.size { return none }
  reading = read_sum(notebook, times)
  settled = reading.settles()
  if settled.is_empty() { return none }
  first_note = notebook.notes.size
  for at, found in settled {
    invariant every done in settled[..at] {
      every sticks: List<Stick> {
        if agrees(sticks, notebook.counts) { done.pair.span().count(sticks) == done.sticks }
      }
    }

    invariant every done in settled[..at] { notebook.is_settled(done.pair) }

    // Reading it again takes out the pairs that it has just cleared, which the last one rests on.
    lines = read_sum(notebook, times).lines
    sum = Sum {
      lines: lines.map(line => Line { ..line, times: reading.sign() * line.times }),
      divisor: times_counted(reading.taken, found.pair).abs(),
    }

    is_new = notebook.narrow(found.pair, sum)
    if not is_new or notebook.about(found.pair).exactly() != found.sticks {
      panic("a sum forces what the rule says that it settles")
    }
  }

  Written { times, reading, settled, first_note }
}
