// Finds the smaller groups whose totals follow from adding and subtracting the leads.
// This only proposes sums. The notebook checks each one, so a slip here can't make it wrong.
import ./algebra { Basis, as_fractions }
import ./fact { Fact }
import ./leads { Lead, leads, open_in, vector }
import ./notebook { Line, Notebook, Sum }
import ./reach { reachable_spans }
import ./sticks { Group, Pair, Span, pairs }

// The notebook keeps to the narrowest groups, of which there can be hundreds.
const max_groups = 16

data Candidate { span: Span, open: List<Pair> }
data Proposal { candidate: Candidate, sum: Sum, effort: Int }

// Returns whether it learned anything.
pub fn note_smaller_groups(edit notebook: Notebook) -> Bool {
  claim notebook.counts == old notebook.counts

  proposals = propose(notebook)
  easiest = proposals.map(proposal => proposal.effort).min() else return false

  // A hard sum waits for the next round, when the easy ones may have made it simpler.
  var has_learned = false
  for Proposal { candidate, sum, effort } in proposals {
    if effort > easiest + 2 { continue }
    is_new = match candidate.open {
      [pair] if pair.span().matches(candidate.span) => notebook.narrow(pair, sum)
      else => notebook.note_total(candidate.span, sum)
    }

    if is_new { has_learned = true }
  }

  has_learned
}

// The number of sticks in a span, if it already follows from the notebook.
pub fn foresee(notebook: Notebook, span: Span) -> Fact? {
  fact =
    notebook.work_out(span, try sum_for(notebook, leads(notebook), notebook.open_pairs(), span))
  if fact.exactly() is none { return none }
  fact
}

fn propose(notebook: Notebook) -> List<Proposal> {
  (known, open) = (leads(notebook), notebook.open_pairs())
  var proposals = List<Proposal>()
  for candidate in narrowest(reachable_spans(known, open), open) {
    if notebook.has_total(candidate.span) { continue }
    sum = sum_for(notebook, known, open, candidate.span) else continue
    effort = sum.lines
      .filter(line => known.any(lead => lead.note == line.note))
      .sum(line => line.times.abs())
    proposals.push(Proposal { candidate, sum, effort })
  }

  proposals
}

fn narrowest(spans: [Span], open: [Pair]) -> List<Candidate> {
  var kept = List<Candidate>()
  all = spans.map(span => Candidate { span, open: open_in(span, open) })
  for candidate in all.sorted_by(candidate => candidate.open.size) {
    if kept.size == max_groups { break }
    if not kept.any(
      other => other.open.all(pair => candidate.span.covers(pair.first, pair.second))
    ) {
      kept.push(candidate)
    }
  }

  kept
}

// Finds a sum of notes that counts the span's sticks and cancels all others.
fn sum_for(notebook: Notebook, known: [Lead], open: [Pair], span: Span) -> Sum? {
  nearest_first = known.sorted_by(lead => strangers(lead.span, span.people()))
  fractions = try as_fractions(try recipe(nearest_first, open, span))
  var lines = List<Line>()
  for at, times in fractions.numerators {
    if times != 0 { lines.push(Line { times, note: nearest_first[at].note }) }
  }

  lines.sort_by(line => (line.times < 0, line.note))
  with_settled_pairs(notebook, span, Sum { lines, divisor: fractions.divisor })
}

// How many people from outside the group are on the span's nearer side.
fn strangers(span: Span, group: Group) -> Int {
  min(span.one.without(group).size(), span.other.without(group).size())
}

// Brings in one lead at a time and stops as soon as they're enough, which keeps the sum short.
fn recipe(known: [Lead], open: [Pair], span: Span) -> List<F64>? {
  target = vector(span, open)
  var basis = Basis(known.size)
  for at, lead in known {
    if basis.recipe_for(target) is some(amounts) { return amounts }
    basis.add(at, vector(lead.span, open))
  }

  basis.recipe_for(target)
}

// The algebra ignores the pairs that are settled, so this adds a line to put each of them right.
fn with_settled_pairs(notebook: Notebook, span: Span, sum: Sum) -> Sum {
  var lines = sum.lines
  for pair in pairs(notebook.population) {
    (a, b) = (pair.first, pair.second)
    counted = sum.lines.sum(line => if notebook.notes[line.note].fact.span.covers(a, b) {
      line.times
    } else {
      0
    })

    wanted = if span.covers(a, b) { sum.divisor } else { 0 }
    if counted != wanted and notebook.sources_for(pair).ceiling is some(note) {
      lines.push(Line { times: wanted - counted, note })
    }
  }

  Sum { lines, divisor: sum.divisor }
}
