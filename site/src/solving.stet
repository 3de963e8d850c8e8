// Finds a sum of notes that counts a span's sticks and cancels all others.
// This only proposes sums. The notebook checks each one, so a slip here can't make it wrong.
import ./algebra { Basis, as_fractions }
import ./fact { Fact, agrees }
import ./leads { Lead, leads, open_in, vector }
import ./notebook { Line, Notebook, Sum, cites_only, has_three_counts }
import ./sticks { Group, Pair, SignedPorch, Span, Stick, doorway, pairs }

// The number of sticks in a span, if it already follows from the notebook.
pub fn foresee(notebook: Notebook, span: Span) -> Fact? {
  claim if result is some(fact) { fact.span == span and cites_only(fact, notebook.counts) }

  // It's what the clerk would say, in any village that could have given the notebook's counts.
  claim every sticks: List<Stick> {
    if result is some(fact) and agrees(sticks, notebook.counts) { span.count(sticks) == fact.low }
  }

  sum = try shortest_sum(notebook, leads(notebook), notebook.open_pairs(), span)
  fact = notebook.work_out(span, sum)
  if fact.exactly() is none { return none }
  fact
}

// Builds on what's been worked out, unless it takes fewer counts to start again from the counts.
pub fn shortest_sum(notebook: Notebook, known: [Lead], open: [Pair], span: Span) -> Sum? {
  built = with_settled_pairs(notebook, span, try solve(known, open, span))
  direct = sum_of_counts(notebook, span) else return built
  if direct.lines.size <= notebook.work_out(span, built).evidence.size { direct } else { built }
}

// A sum that uses nothing but the clerk's own counts.
pub fn sum_of_counts(notebook: Notebook, span: Span) -> Sum? {
  all = pairs(notebook.population)
  var counts = List<Lead>()
  for at, note in notebook.notes {
    if note.reason is not :counted(_) { continue }
    counts.push(Lead {
      note: at,
      span: note.fact.span,
      sticks: note.fact.low,
      open: open_in(note.fact.span, all),
    })
  }

  solve(counts, all, span)
}

// A pair's own three counts come to twice its sticks.
pub fn sum_of_three_counts(notebook: Notebook, pair: Pair) -> Sum? {
  claim if has_three_counts(notebook.counts, pair, notebook.population) {
    result is some(sum) and notebook.gives_exactly(pair.span(), sum)
  }

  [one, other, both] = pair.three_porches()
  Sum {
    lines: [
      try line_for(notebook, one),
      try line_for(notebook, other),
      try line_for(notebook, both),
    ],
    divisor: 2,
  }
}

fn line_for(notebook: Notebook, part: SignedPorch) -> Line? {
  Line {
    times: part.sign,
    note: try notebook.note_of_total(doorway(part.porch, notebook.population)),
  }
}

fn solve(known: [Lead], open: [Pair], span: Span) -> Sum? {
  nearest_first = known.sorted_by(lead => (strangers(lead.span, span.people()), lead.open.size))
  fractions = try as_fractions(try recipe(nearest_first, open, span))
  var lines = List<Line>()
  for at, times in fractions.numerators {
    if times != 0 { lines.push(Line { times, note: nearest_first[at].note }) }
  }

  lines.sort_by(line => (line.times < 0, line.note))
  Sum { lines, divisor: fractions.divisor }
}

// How many people from outside the group are on the span's nearer side.
fn strangers(span: Span, group: Group) -> Int {
  min(span.one.without(group).size(), span.other.without(group).size())
}

// Brings in one lead at a time and stops as soon as they're enough, which keeps the sum short.
fn recipe(known: [Lead], open: [Pair], span: Span) -> List<F64>? {
  target = vector(span, open)
  var basis = Basis(known.size)
  for at, lead in known {
    if basis.recipe_for(target) is some(amounts) { return amounts }
    basis.add(at, vector(lead.span, open))
  }

  basis.recipe_for(target)
}

// The algebra ignores the pairs that are settled, so this adds a line to put each of them right.
fn with_settled_pairs(notebook: Notebook, span: Span, sum: Sum) -> Sum {
  var lines = sum.lines
  for pair in pairs(notebook.population) {
    covering = sum.lines.filter(line => notebook.notes[line.note].fact.span.includes(pair))
    counted = covering.sum(line => line.times)
    wanted = if span.includes(pair) { sum.divisor } else { 0 }
    if counted != wanted and notebook.sources_for(pair).ceiling is some(note) {
      lines.push(Line { times: wanted - counted, note })
    }
  }

  Sum { lines, divisor: sum.divisor }
}
