// The arithmetic of adding and subtracting facts, and the proof that it's sound.
import ./fact { Fact, is_within }
import ./sticks { Span, Stick, max_villagers }

// One line of a sum: a fact's sticks, added `times` times. A negative number takes them away.
pub data Term { times: Int, fact: Fact }

// The ways in which a sum can miscount a stick, compared with the span that it's meant to measure.
type Error = too_often | too_seldom

pub fn lower_limit(span: Span, divisor: Int, terms: [Term]) -> Int {
  require divisor > 0
  claim every sticks: List<Stick> {
    if all_hold(terms, sticks) { result <= span.count(sticks) }
  }

  claim if is_exact(terms, span, divisor) { result * divisor >= low_total(terms) }

  least = least_total(terms) else return 0
  if miscounts(:too_often, terms, span, divisor) { return 0 }
  prove every sticks: List<Stick> { total(terms, sticks) <= divisor * span.count(sticks) } by {
    total_at_most(terms, span, divisor, sticks)
  }

  max(0, least.ceil_div(divisor))
}

pub fn upper_limit(span: Span, divisor: Int, terms: [Term]) -> Int? {
  require divisor > 0
  claim every sticks: List<Stick> {
    if all_hold(terms, sticks) and result is some(most) { span.count(sticks) <= most }
  }

  claim if is_exact(terms, span, divisor) {
    result is some(most) and most * divisor <= low_total(terms)
  }

  greatest = try greatest_total(terms)
  if miscounts(:too_seldom, terms, span, divisor) { return none }
  prove every sticks: List<Stick> { total(terms, sticks) >= divisor * span.count(sticks) } by {
    total_at_least(terms, span, divisor, sticks)
  }

  greatest.floor_div(divisor)
}

// Whether the sum counts each of the span's sticks `divisor` times, and no other stick at all.
pub fn cancels_exactly(terms: [Term], span: Span, divisor: Int) -> Bool {
  Error.all.all(error => not miscounts(error, terms, span, divisor))
}

// Whether the sum would make this error with a stick between any two villagers.
fn miscounts(error: Error, terms: [Term], span: Span, divisor: Int) -> Bool {
  claim (not result) == every stick: Stick {
    if error == :too_often {
      weight(terms, stick) <= share(span, divisor, stick)
    } else {
      weight(terms, stick) >= share(span, divisor, stick)
    }
  }

  for a in 0..max_villagers {
    for b in 0..max_villagers {
      if a != b and miscounts_stick(error, terms, span, divisor, Stick { debtor: a, creditor: b }) {
        return true
      }
    }
  }

  false
}

fn miscounts_stick(error: Error, terms: [Term], span: Span, divisor: Int, stick: Stick) -> Bool {
  counted = terms.sum(term => share(term.fact.span, term.times, stick))
  wanted = share(span, divisor, stick)
  if error == :too_often { counted > wanted } else { counted < wanted }
}

// How many times the span, taken `times` times, counts this stick.
pub fn share(span: Span, times: Int, stick: Stick) -> Int {
  if span.covers(stick.debtor, stick.creditor) { times } else { 0 }
}

// The least that the sum can come to. It's none if it takes away something that has no limit.
fn least_total(terms: [Term]) -> Int? {
  claim every sticks: List<Stick> {
    if all_hold(terms, sticks) and result is some(least) { least <= total(terms, sticks) }
  }

  claim if are_exact(terms) { result == low_total(terms) }

  var least = 0
  for term in terms {
    least += term.times * (if term.times > 0 { term.fact.low } else { try term.fact.high })
  }

  least
}

fn greatest_total(terms: [Term]) -> Int? {
  claim every sticks: List<Stick> {
    if all_hold(terms, sticks) and result is some(greatest) { greatest >= total(terms, sticks) }
  }

  claim if are_exact(terms) { result == low_total(terms) }

  var greatest = 0
  for term in terms {
    greatest += term.times * (if term.times > 0 { try term.fact.high } else { term.fact.low })
  }

  greatest
}

// Whether each of the sum's facts is true of a village with these sticks.
pub spec fn all_hold(terms: [Term], sticks: [Stick]) -> Bool {
  every term in terms {
    is_within(term.fact.span.count(sticks), term.fact.low, term.fact.high)
  }
}

// Whether the sum's facts are all exact, and it counts the span's sticks and cancels all others.
pub spec fn is_exact(terms: [Term], span: Span, divisor: Int) -> Bool {
  are_exact(terms) and every stick: Stick { weight(terms, stick) == share(span, divisor, stick) }
}

spec fn are_exact(terms: [Term]) -> Bool {
  every term in terms { term.fact.high == term.fact.low }
}

pub spec fn low_total(terms: [Term]) -> Int { terms.sum(term => term.times * term.fact.low) }

// What the sum really comes to in a village with these sticks.
pub spec fn total(terms: [Term], sticks: [Stick]) -> Int {
  terms.sum(term => term.times * term.fact.span.count(sticks))
}

// How many times the whole sum counts this stick.
spec fn weight(terms: [Term], stick: Stick) -> Int {
  terms.sum(term => share(term.fact.span, term.times, stick))
}

proof fn sum_of_shares(span: Span, times: Int, sticks: [Stick]) {
  claim sticks.sum(stick => share(span, times, stick)) == times * span.count(sticks)

  if sticks.size > 0 { sum_of_shares(span, times, sticks[..sticks.size - 1]) }
}

// Adding up line by line gives the same total as adding up stick by stick.
proof fn total_by_sticks(terms: [Term], sticks: [Stick]) {
  claim total(terms, sticks) == sticks.sum(stick => weight(terms, stick))

  prove every term in terms {
    sticks.sum(stick => share(term.fact.span, term.times, stick))
      == term.times * term.fact.span.count(sticks)
  } by {
    sum_of_shares(term.fact.span, term.times, sticks)
  }

  sum_by_rows_or_columns(
    terms,
    sticks,
    (term, stick) => share(term.fact.span, term.times, stick),
    term => term.times * term.fact.span.count(sticks),
    stick => weight(terms, stick),
  )
}

// A sum that counts no stick more often than the span does can't come to more than the span.
proof fn total_at_most(terms: [Term], span: Span, divisor: Int, sticks: [Stick]) {
  require every stick in sticks { weight(terms, stick) <= share(span, divisor, stick) }
  claim total(terms, sticks) <= divisor * span.count(sticks)

  total_by_sticks(terms, sticks)
  sum_of_shares(span, divisor, sticks)
}

proof fn total_at_least(terms: [Term], span: Span, divisor: Int, sticks: [Stick]) {
  require every stick in sticks { weight(terms, stick) >= share(span, divisor, stick) }
  claim total(terms, sticks) >= divisor * span.count(sticks)

  total_by_sticks(terms, sticks)
  sum_of_shares(span, divisor, sticks)
}
