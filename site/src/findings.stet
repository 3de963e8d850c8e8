// What the notebook has to report: the debts that it has proved, and the totals still to be placed.
import ./fact { Fact, agrees }
import ./leads { narrowest_leads }
import ./notebook { Notebook }
import ./sticks { Pair, Stick, pairs }

// `placed` is how many of the fact's sticks have been traced to a pair.
pub data Finding { note: Int, fact: Fact, placed: Int = 0 }

// Whether the note under the finding's Why? is about the same people, and the counts that it cites
// force all the sticks that the finding says they have at least.
spec fn is_forced_by_its_note(finding: Finding, notebook: Notebook) -> Bool {
  note = notebook.notes.get(finding.note) else return false
  note.fact.span == finding.fact.span
    and note.fact.low == finding.fact.low
    and every sticks: List<Stick> {
      if agrees(sticks, note.fact.evidence) { finding.fact.low <= finding.fact.span.count(sticks) }
    }
}

// The pairs that are proved to have dealings, with the newest first.
pub fn proved_debts(notebook: Notebook) -> List<Finding> {
  claim every finding in result {
    finding.fact.low > 0 and is_forced_by_its_note(finding, notebook)
  }

  // No proved debt is left out.
  claim every pair: Pair {
    if pair.second < notebook.population and notebook.about(pair).low > 0 {
      any finding in result { finding.fact == notebook.about(pair) }
    }
  }

  var found = List<Finding>()
  all = pairs(notebook.population)
  for at, pair in all {
    invariant every done in all[..at] {
      if notebook.about(done).low > 0 {
        any finding in found { finding.fact == notebook.about(done) }
      }
    }

    fact = notebook.about(pair)
    if fact.low > 0 and notebook.sources_for(pair).floor is some(note) {
      found.push(Finding { note, fact })
    }
  }

  found.sorted_by(finding => -finding.note)
}

// The smallest groups whose totals are known, and that still have unsettled pairs.
pub fn group_totals(notebook: Notebook) -> List<Finding> {
  claim every finding in result { finding.fact == notebook.notes[finding.note].fact }

  narrowest_leads(notebook).map(lead => {
    covered = pairs(notebook.population).filter(pair => lead.span.includes(pair))
    Finding {
      note: lead.note,
      fact: notebook.notes[lead.note].fact,
      placed: covered.sum(pair => notebook.about(pair).low),
    }
  })
}

// Whether it took the latest count to show this.
pub fn Finding.is_new(self, notebook: Notebook) -> Bool {
  @fact.evidence.any(count => count.number == notebook.counts.size)
}
