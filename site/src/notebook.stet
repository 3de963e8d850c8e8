// The notebook's pages. It holds counts and what follows from them, and never sees the village.
// Finding sums that are worth writing down is the job of deduce.stet.
import ./fact { Count, Fact, limits_meet }
import ./sticks { Group, Pair, Population, Span, Stick, doorway, pairs }
import ./sums { Term, share }

// One line of a sum, which names an earlier note by its position.
pub data Line { times: Int, note: Int }
pub data Sum { lines: List<Line>, divisor: Int = 1 } where divisor > 0

pub type Reason = counted(number: Int) | summed(Sum) | squeezed(floor: Int, ceiling: Int)

pub data Note { fact: Fact, reason: Reason }

// The notes that give a pair's best lower and upper limits. Once it's settled, they're the same.
pub data Sources { floor: Int? = none, ceiling: Int? = none }

pub type Notebook {
  pub readonly population: Population,
  pub readonly counts: List<Count> = [],
  pub readonly notes: List<Note> = [],
  sources: Map<Pair, Sources> = Map(),
}
  // Whatever is written down cites only counts that the clerk gave.
  claim every note in @notes { cites_only(note.fact, @counts) }
  // A count's number is its place in the book.
  claim every at, count in @counts { count.number == at + 1 }
  // Every count has a note, for sums to use.
  claim every count in @counts {
    any note in @notes {
      note.fact.span == count.span and note.fact.high == note.fact.low
    }
  }
  // Each note's reason is its own, and following reasons back always ends at the clerk's counts.
  claim every at, note in @notes { is_explained(note, at, @notes, @counts) }
  // A pair's limits come from notes about that pair.
  claim every pair, sources in @sources {
    is_about(sources.floor, pair, @notes) and is_about(sources.ceiling, pair, @notes)
  }

spec fn is_explained(note: Note, at: Int, notes: [Note], counts: [Count]) -> Bool {
  fact = note.fact
  match note.reason {
    :counted(number) => 1 <= number <= counts.size
      and fact.span == counts[number - 1].span
      and fact.low == counts[number - 1].sticks
      and fact.high == fact.low
    :summed(sum) => every line in sum.lines { 0 <= line.note < at }
    :squeezed(floor, ceiling) => 0 <= floor < at
      and 0 <= ceiling < at
      and notes[floor].fact.span == fact.span
      and notes[ceiling].fact.span == fact.span
      and notes[floor].fact.low == fact.low
      and notes[ceiling].fact.high == fact.low
  }
}

spec fn is_about(note: Int?, pair: Pair, notes: [Note]) -> Bool {
  if note is some(at) { 0 <= at < notes.size and notes[at].fact.span == pair.span() }
}

pub spec fn cites_only(fact: Fact, counts: [Count]) -> Bool {
  every count in fact.evidence { counts.has(count) }
}

// Whether the pair's two limits have met.
pub spec fn Notebook.is_settled(self, pair: Pair) -> Bool {
  sources = @sources_for(pair)
  low = if sources.floor is some(at) { @notes[at].fact.low } else { 0 }
  sources.ceiling is some(at) and limits_meet(low, @notes[at].fact.high)
}

// Whether the pair's two villagers have been counted alone, and together.
pub spec fn has_three_counts(counts: [Count], pair: Pair, population: Population) -> Bool {
  span = pair.span()
  pair.second < population
    and has_count(counts, doorway(span.one, population))
    and has_count(counts, doorway(span.other, population))
    and has_count(counts, doorway(span.people(), population))
}

pub spec fn has_count(counts: [Count], split: Span) -> Bool {
  any count in counts { count.span.matches(split) }
}

// Whether the sum uses only exact notes, and counts the span's sticks and cancels all others.
pub spec fn Notebook.gives_exactly(self, span: Span, sum: Sum) -> Bool {
  (every line in sum.lines {
    @notes.get(line.note) is some(note) and note.fact.high == note.fact.low
  })
    and every stick: Stick {
      sum.lines.sum(line => share(@notes[line.note].fact.span, line.times, stick))
        == share(span, sum.divisor, stick)
    }
}

pub fn Notebook.new(population: Population) -> Notebook {
  claim result.counts.is_empty()

  Notebook { population }
}

pub fn Notebook.record(edit self, span: Span, sticks: Int) {
  claim @counts == old @counts + [Count { number: old @counts.size + 1, span, sticks }]

  count = Count { number: @counts.size + 1, span, sticks }
  @counts.push(count)
  @notes.push(Note { fact: Fact.counted(count), reason: :counted(count.number) })
}

// The count that was already given for this split, whichever side was on the porch.
pub fn Notebook.count_for(self, span: Span) -> Count? {
  claim (result is not none) == has_count(@counts, span)

  @counts.first_where(count => count.span.matches(span))
}

// The same, for the split that has this group in one room and everyone else in the other.
pub fn Notebook.count_for_porch(self, porch: Group) -> Count? {
  @count_for(doorway(porch, @population))
}

// The first note that gives the exact number of sticks in the span.
pub fn Notebook.note_of_total(self, span: Span) -> Int? {
  @notes.find_where(note => note.fact.span.matches(span) and note.fact.exactly() is not none)
}

pub fn Notebook.sources_for(self, pair: Pair) -> Sources { @sources.get(pair) else Sources {} }

// All that's known about a pair. Every mark on the page comes from here.
pub fn Notebook.about(self, pair: Pair) -> Fact {
  claim result.span == pair.span() and cites_only(result, @counts)
  claim result.low == (if @sources_for(pair).floor is some(at) { @notes[at].fact.low } else { 0 })
  claim result.high
    == (if @sources_for(pair).ceiling is some(at) { @notes[at].fact.high } else { none })

  sources = @sources_for(pair)
  Fact.between(@fact_at(sources.floor, pair), @fact_at(sources.ceiling, pair))
}

fn Notebook.fact_at(self, note: Int?, pair: Pair) -> Fact {
  claim result.span == pair.span() and cites_only(result, @counts)

  at = note else return Fact.unknown(pair.span())
  if @notes[at].fact.span != pair.span() { panic("a pair's note is about someone else") }
  @notes[at].fact
}

pub fn Notebook.open_pairs(self) -> List<Pair> {
  claim every pair: Pair {
    if pair.second < @population { result.has(pair) or @is_settled(pair) }
  }

  claim every pair: Pair {
    result.has(pair) == (pair.second < @population and @about(pair).exactly() is none)
  }

  pairs(@population).filter(pair => @about(pair).exactly() is none)
}

// How far the notebook has got with the village's pairs.
pub data Progress { open: List<Pair>, settled: Int, total: Int }

pub fn Notebook.progress(self) -> Progress {
  (open, total) = (@open_pairs(), pairs(@population).size)
  Progress { open, settled: total - open.size, total }
}

pub fn Notebook.is_complete(self) -> Bool { @open_pairs().is_empty() }

pub fn Notebook.terms(self, sum: Sum) -> List<Term> {
  claim every term in result { cites_only(term.fact, @counts) }

  sum.lines.map(line => Term { times: line.times, fact: @notes[line.note].fact })
}

pub fn Notebook.work_out(self, span: Span, sum: Sum) -> Fact {
  claim result.span == span and cites_only(result, @counts)
  claim if @gives_exactly(span, sum) { limits_meet(result.low, result.high) }

  Fact.from_sum(span, sum.divisor, @terms(sum))
}

// Writes the sum down if it gives the exact number of sticks in the span.
pub fn Notebook.note_total(edit self, span: Span, sum: Sum) -> Bool {
  claim @counts == old @counts

  fact = @work_out(span, sum)
  if fact.exactly() is none { return false }
  @notes.push(Note { fact, reason: :summed(sum) })
  true
}

// Writes the sum down if it narrows what's known about the pair.
pub fn Notebook.narrow(edit self, pair: Pair, sum: Sum) -> Bool {
  claim @counts == old @counts
  claim if not result { identical(self, old self) }
  claim if not result and @gives_exactly(pair.span(), sum) { @is_settled(pair) }
  claim every other: Pair {
    other == pair or @sources_for(other) == (old self).sources_for(other)
  }

  claim every other: Pair { other == pair or @about(other) == (old self).about(other) }

  known = @about(pair)
  fact = @work_out(pair.span(), sum)
  raises_floor = fact.low > known.low
  lowers_ceiling = fact.high is some(high) and (known.high.map(most => high < most) else true)
  if not raises_floor and not lowers_ceiling { return false }

  is_exact = fact.exactly() is not none
  var sources = @sources_for(pair)
  if raises_floor or is_exact { sources.floor = @notes.size }
  if lowers_ceiling or is_exact { sources.ceiling = @notes.size }
  @sources[pair] = sources
  @notes.push(Note { fact, reason: :summed(sum) })
  if not is_exact { @squeeze(pair) }
  true
}

// Gives a settled pair a new proof, if it needs fewer counts than the one that it has.
pub fn Notebook.restate(edit self, pair: Pair, sum: Sum) {
  claim @counts == old @counts
  claim every other: Pair {
    if (old self).is_settled(other) { @is_settled(other) }
  }

  fact = @work_out(pair.span(), sum)
  if fact.exactly() is none or fact.evidence.size >= @about(pair).evidence.size { return }
  @sources[pair] = Sources { floor: @notes.size, ceiling: @notes.size }
  @notes.push(Note { fact, reason: :summed(sum) })
}

// If the pair's two limits have met, gives that a note of its own for later sums to use.
fn Notebook.squeeze(edit self, pair: Pair) {
  claim @counts == old @counts

  fact = @about(pair)
  Sources { floor: some(floor), ceiling: some(ceiling) } = @sources_for(pair) else return
  if fact.exactly() is none { return }
  @sources[pair] = Sources { floor: @notes.size, ceiling: @notes.size }
  @notes.push(Note { fact, reason: :squeezed(floor, ceiling) })
}
