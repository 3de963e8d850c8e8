// Narrows single pairs, by asking how much of a total the other pairs could account for.
// This only proposes sums. The notebook checks each one, so a slip here can't make it wrong.
import ./leads { Lead, leads }
import ./notebook { Line, Notebook, Sum }
import ./sticks { Pair, pairs }

// Stands in for an upper limit that isn't known yet.
const plenty = 1_000_000

// Comparing leads takes quadratic time, and the wide ones seldom help.
const max_compared = 30

type Limit = floor | ceiling
data Range { pair: Pair, low: Int, high: Int }

// A lead, or one lead less another. It counts each pair once, not at all, or minus once.
data Tally { lines: List<Line>, total: Int, weights: List<Int> }

// Each of these returns whether it learned anything.
pub fn narrow_by_each_lead(edit notebook: Notebook) -> Bool {
  claim notebook.counts == old notebook.counts

  var ranges = ranges_in(notebook), has_learned = false
  for lead in leads(notebook) {
    if narrow_by(edit notebook, edit ranges, tally(lead, ranges)) { has_learned = true }
  }

  has_learned
}

pub fn narrow_by_differences(edit notebook: Notebook) -> Bool {
  claim notebook.counts == old notebook.counts

  var ranges = ranges_in(notebook), all = leads(notebook)
  all.truncate(max_compared)
  tallies = all.map(lead => tally(lead, ranges))
  for i, one in tallies {
    for j, other in tallies {
      if i != j and narrow_by(edit notebook, edit ranges, one.less(other)) { return true }
    }
  }

  false
}

fn range_of(notebook: Notebook, pair: Pair) -> Range {
  fact = notebook.about(pair)
  Range { pair, low: fact.low, high: fact.high else plenty }
}

fn ranges_in(notebook: Notebook) -> List<Range> {
  pairs(notebook.population).map(pair => range_of(notebook, pair))
}

fn tally(lead: Lead, ranges: [Range]) -> Tally {
  weights = ranges.map(range => if lead.span.includes(range.pair) { 1 } else { 0 })
  Tally { lines: [Line { times: 1, note: lead.note }], total: lead.sticks, weights }
}

fn Tally.less(self, other: Tally) -> Tally {
  Tally {
    lines: @lines + other.lines.map(line => Line { ..line, times: -line.times }),
    total: @total - other.total,
    weights: List.filled_by(@weights.size, at => @weights[at] - other.weights[at]),
  }
}

// The least and the most that the tally could come to, if each pair could vary by itself.
fn Tally.reach(self, ranges: [Range]) -> (Int, Int) {
  var least = 0, most = 0
  for at, range in ranges {
    least += min(@weights[at] * range.low, @weights[at] * range.high)
    most += max(@weights[at] * range.low, @weights[at] * range.high)
  }

  (least, most)
}

fn narrow_by(edit notebook: Notebook, edit ranges: List<Range>, tally: Tally) -> Bool {
  claim notebook.counts == old notebook.counts

  (least, most) = tally.reach(ranges)
  var has_learned = false
  for at in 0..ranges.size {
    if tally.weights[at] != 1 { continue }
    Range { pair, low, high } = ranges[at]
    for (limit, slack) in [
      (Limit.floor, most - tally.total),
      (Limit.ceiling, tally.total - least),
    ] {
      if slack < high - low and notebook.narrow(pair, isolate(notebook, tally, pair, limit)) {
        ranges[at] = range_of(notebook, pair)
        has_learned = true
      }
    }
  }

  has_learned
}

// Cancels the tally's other pairs by their own limits, which leaves a limit on this one.
fn isolate(notebook: Notebook, tally: Tally, pair: Pair, limit: Limit) -> Sum {
  var lines = tally.lines
  for other in pairs(notebook.population) {
    weight = tally.weights[other.index()]
    if other == pair or weight == 0 { continue }
    sources = notebook.sources_for(other)
    needs_most = (weight > 0) == (limit == :floor)

    // Nobody needs a note to know that a pair has at least no sticks.
    if not needs_most and notebook.about(other).low == 0 { continue }
    source = if needs_most { sources.ceiling } else { sources.floor }
    if source is some(note) { lines.push(Line { times: -weight, note }) }
  }

  Sum { lines }
}
