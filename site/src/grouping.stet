// Finds the smaller groups whose totals follow from adding and subtracting the leads.
// This only proposes sums. The notebook checks each one, so a slip here can't make it wrong.
import ./leads { leads, open_in }
import ./notebook { Notebook, Sum }
import ./reach { reachable_spans }
import ./solving { shortest_sum }
import ./sticks { Pair, Span }

// The notebook keeps to the narrowest groups, of which there can be hundreds.
const max_groups = 16

data Candidate { span: Span, open: List<Pair> }
data Proposal { candidate: Candidate, sum: Sum, effort: Int }

// Returns whether it learned anything.
pub fn note_smaller_groups(edit notebook: Notebook) -> Bool {
  claim notebook.counts == old notebook.counts

  proposals = propose(notebook)
  easiest = proposals.map(proposal => proposal.effort).min() else return false

  // A hard sum waits for the next round, when the easy ones may have made it simpler.
  var has_learned = false
  for Proposal { candidate, sum, effort } in proposals {
    if effort > easiest + 2 { continue }
    is_new = match candidate.open {
      [pair] if pair.span().matches(candidate.span) => notebook.narrow(pair, sum)
      else => notebook.note_total(candidate.span, sum)
    }

    if is_new { has_learned = true }
  }

  has_learned
}

// The narrowest groups can crowd out the one that the player has just paid to count. So if either
// room's people can be shown to share nothing, this writes that down, and returns true.
pub fn note_empty_group(edit notebook: Notebook) -> Bool {
  claim notebook.counts == old notebook.counts
  claim result or identical(notebook, old notebook)

  split = notebook.counts.last()?.span else return false
  (known, open) = (leads(notebook), notebook.open_pairs())
  for room in [split.one, split.other] {
    among = Span { one: room, other: room }
    if open_in(among, open).is_empty() or notebook.note_of_total(among) is not none { continue }
    sum = shortest_sum(notebook, known, open, among) else continue
    if notebook.work_out(among, sum).exactly() == 0 { return notebook.note_total(among, sum) }
  }

  false
}

fn propose(notebook: Notebook) -> List<Proposal> {
  (known, open) = (leads(notebook), notebook.open_pairs())
  var proposals = List<Proposal>()
  for candidate in narrowest(reachable_spans(known, open), open) {
    if notebook.note_of_total(candidate.span) is not none { continue }
    sum = shortest_sum(notebook, known, open, candidate.span) else continue
    totals = sum.lines.filter(line => notebook.notes[line.note].fact.span.as_pair() is none)
    effort = totals.sum(line => line.times.abs())
    proposals.push(Proposal { candidate, sum, effort })
  }

  proposals
}

fn narrowest(spans: [Span], open: [Pair]) -> List<Candidate> {
  var kept = List<Candidate>()
  all = spans.map(span => Candidate { span, open: open_in(span, open) })
  for candidate in all.sorted_by(candidate => candidate.open.size) {
    if kept.size == max_groups { break }
    if not kept.any(other => other.open.all(pair => candidate.span.includes(pair))) {
      kept.push(candidate)
    }
  }

  kept
}
