// What the notebook is allowed to believe. Other modules can't build a Fact, so every one comes
// from a count or from other facts, by the functions here.
import ./sticks { Span, Stick }
import ./sums { Term, is_exact, lower_limit, upper_limit }

// One of the clerk's answers. They're numbered from 1, in the order that they were given.
pub data Count { number: Int, span: Span, sticks: Int }

// Whether a village with these sticks would have given all of these counts.
pub spec fn agrees(sticks: [Stick], counts: [Count]) -> Bool {
  every count in counts { count.span.count(sticks) == count.sticks }
}

// The span has from `low` to `high` sticks, and `evidence` has the counts that force it to.
pub type Fact {
  pub readonly span: Span,
  pub readonly low: Int,
  pub readonly high: Int?,
  pub readonly evidence: List<Count>,
}
  // No village at all can give these counts and yet have another number of sticks there.
  claim every sticks: List<Stick> {
    if agrees(sticks, @evidence) { is_within(@span.count(sticks), @low, @high) }
  }

pub spec fn is_within(number: Int, low: Int, high: Int?) -> Bool {
  low <= number and (if high is some(most) { number <= most })
}

// Limits could cross only if no village gave the counts, so in a game this means one exact number.
pub spec fn limits_meet(low: Int, high: Int?) -> Bool { high is some(most) and most <= low }

// The number of sticks, if the fact leaves only one choice.
pub fn Fact.exactly(self) -> Int? {
  if @high == @low { @low } else { none }
}

pub fn Fact.unknown(span: Span) -> Fact { Fact { span, low: 0, high: none, evidence: [] } }

pub fn Fact.counted(count: Count) -> Fact {
  Fact { span: count.span, low: count.sticks, high: count.sticks, evidence: [count] }
}

// Takes the lower limit from one fact, and the upper limit from another about the same span.
pub fn Fact.between(floor: Fact, ceiling: Fact) -> Fact {
  require floor.span == ceiling.span
  claim every count in result.evidence { floor.evidence.has(count) or ceiling.evidence.has(count) }

  evidence = joined(floor.evidence, ceiling.evidence)
  Fact { span: floor.span, low: floor.low, high: ceiling.high, evidence }
}

// Works out what a sum of facts says about a span.
//
// If the sum counts each stick of the span `divisor` times and cancels every other stick, then the
// span has the sum's total divided by `divisor`. If it may count more than that, the total is only
// an upper limit, and if it may count less, only a lower limit. Any sum can be offered, and a
// useless one gives a fact that says nothing.
pub fn Fact.from_sum(span: Span, divisor: Int, terms: [Term]) -> Fact {
  require divisor > 0
  claim result.span == span
  claim if is_exact(terms, span, divisor) { limits_meet(result.low, result.high) }
  claim every count in result.evidence {
    any term in terms { term.fact.evidence.has(count) }
  }

  evidence = all_evidence(terms)
  low = lower_limit(span, divisor, terms)
  high = upper_limit(span, divisor, terms)
  Fact { span, low, high, evidence }
}

fn all_evidence(terms: [Term]) -> List<Count> {
  claim every count in result {
    any term in terms { term.fact.evidence.has(count) }
  }

  claim every term in terms {
    every count in term.fact.evidence { result.has(count) }
  }

  var evidence = List<Count>()
  for term in terms { evidence = joined(evidence, term.fact.evidence) }
  evidence
}

fn joined(counts: [Count], more: [Count]) -> List<Count> {
  claim every count: Count { result.has(count) == (counts.has(count) or more.has(count)) }

  counts + more.filter(count => not counts.has(count))
}
