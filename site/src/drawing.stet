// The web that the player draws, and how each stick of it stands with the notebook.
import ./fact { Count, Fact }
import ./sticks { Pair, Span, Stick }

// More than this between one pair wouldn't fit in the picture. No village has so many.
pub const max_drawn = 5

// A drawing doesn't say who owes whom, so each stick is written with its pair in order.
pub data Drawing { sticks: List<Stick> = [] }

pub fn Drawing.between(self, pair: Pair) -> Int { pair.span().count(@sticks) }

// The sticks are kept sorted, so that two drawings that look the same are equal.
pub fn Drawing.set(edit self, pair: Pair, sticks: Int) {
  claim @between(pair) == sticks.clamp(0, max_drawn)
  claim every other: Pair { other == pair or @between(other) == old @between(other) }

  @sticks.retain(stick => not pair.span().covers(stick.debtor, stick.creditor))
  for _ in 0..min(sticks, max_drawn) {
    @sticks.push(Stick { debtor: pair.first, creditor: pair.second })
  }

  @sticks.sort_by(stick => (stick.debtor, stick.creditor))
}

// What the clerk would say about this span if the drawing were the real web.
pub fn Drawing.predict(self, span: Span) -> Int { span.count(@sticks) }

pub fn Drawing.fits(self, count: Count) -> Bool { @predict(count.span) == count.sticks }

pub table Mark | is_proved: Bool | is_drawn: Bool {
  proved       | true            | true
  waiting      | true            | false
  guessed      | false           | true
  ruled_out    | false           | true
}

// A mark for each stick to show between a pair, given what's known and how many are drawn.
pub fn marks(known: Fact, drawn: Int) -> List<Mark> {
  claim result.size == max(0, max(known.low, drawn))
  claim every at, mark in result {
    mark.is_proved == (at < known.low) and mark.is_drawn == (at < drawn)
  }

  claim every at, mark in result {
    if mark == :ruled_out { known.high is some(high) and at >= high }
  }

  List.filled_by(max(0, max(known.low, drawn)), at => mark_for(known, drawn, at))
}

fn mark_for(known: Fact, drawn: Int, at: Int) -> Mark {
  if at < known.low {
    return if at < drawn { :proved } else { :waiting }
  }

  if known.high is some(high) and at >= high { :ruled_out } else { :guessed }
}
