// A lead is an exact total that still covers some pairs that aren't settled.
import ./notebook { Notebook }
import ./sticks { Pair, Span }

pub data Lead { note: Int, span: Span, sticks: Int, open: List<Pair> }

pub fn open_in(span: Span, open: [Pair]) -> List<Pair> { open.filter(pair => span.includes(pair)) }

// The span as a row for the algebra, with a 1 for each open pair that it covers.
pub fn vector(span: Span, open: [Pair]) -> List<F64> {
  open.map(pair => if span.includes(pair) { 1.0 } else { 0.0 })
}

// The notebook's leads, narrowest first. Where several cover the same open pairs, only the one
// that names the fewest people is kept.
pub fn leads(notebook: Notebook) -> List<Lead> {
  open = notebook.open_pairs()
  var found = List<Lead>()
  for at, note in notebook.notes {
    sticks = note.fact.exactly() else continue
    lead = Lead { note: at, span: note.fact.span, sticks, open: open_in(note.fact.span, open) }
    if not lead.open.is_empty() { found.push(lead) }
  }

  found.sort_by(lead => (lead.open.size, lead.span.people().size()))
  var kept = List<Lead>()
  for lead in take found {
    if not kept.any(other => other.open == lead.open) { kept.push(lead) }
  }

  kept
}

pub fn Lead.lies_within(self, span: Span) -> Bool { @open.all(pair => span.includes(pair)) }

// The leads that have no narrower lead inside them, which are the ones worth showing.
pub fn narrowest_leads(notebook: Notebook) -> List<Lead> {
  var narrowest = List<Lead>()
  for lead in leads(notebook) {
    if not narrowest.any(other => other.lies_within(lead.span)) { narrowest.push(lead) }
  }

  narrowest
}
