// Lays out the sum behind a note, as it would be written on paper.
import ./fact { Fact }
import ./notebook { Line, Notebook, Sum }
import ./sums { cancels_exactly }

pub type Relation = exactly | at_least | at_most

// `sticks` is whichever of the fact's limits this sum relies on.
pub data Row { times: Int, note: Int, fact: Fact, sticks: Int }

pub data Working { relation: Relation, rows: List<Row>, divisor: Int, answer: Int }

pub fn Row.amount(self) -> Int { @times * @sticks }

// A sum can have dozens of these, which are better shown together.
pub fn Row.is_cleared_pair(self) -> Bool { @fact.high == 0 and @fact.span.as_pair() is not none }

pub fn Working.total(self) -> Int { @rows.sum(row => row.amount()) }

// A sum that isn't exact has a working for each limit that it gives.
pub fn workings(notebook: Notebook, fact: Fact, sum: Sum) -> List<Working> {
  terms = notebook.terms(sum)
  if terms.all(term => term.fact.exactly() is not none)
      and cancels_exactly(terms, fact.span, sum.divisor) {
    return [working(notebook, sum, :exactly, fact.low)]
  }

  var found = List<Working>()
  if fact.low > 0 { found.push(working(notebook, sum, :at_least, fact.low)) }
  if fact.high is some(high) { found.push(working(notebook, sum, :at_most, high)) }
  found
}

// The lines of a sum whose notes are all exact, as the player's own are.
pub fn exact_rows(notebook: Notebook, lines: [Line]) -> List<Row> {
  lines.map(line => row(notebook, line, :exactly))
}

fn working(notebook: Notebook, sum: Sum, relation: Relation, answer: Int) -> Working {
  Working {
    relation,
    rows: sum.lines.map(line => row(notebook, line, relation)),
    divisor: sum.divisor,
    answer,
  }
}

fn row(notebook: Notebook, line: Line, relation: Relation) -> Row {
  fact = notebook.notes[line.note].fact
  uses_most = (line.times > 0) == (relation == :at_most)
  sticks = if uses_most {
    fact.high else panic("a sum's limit came from this one")
  } else {
    fact.low
  }

  Row { times: line.times, note: line.note, fact, sticks }
}
