// What the notebook has to report: the debts that it has proved, and the totals still to be placed.
import ./fact { Fact }
import ./leads { narrowest_leads }
import ./notebook { Notebook }
import ./sticks { pairs }

// `placed` is how many of the fact's sticks have been traced to a pair.
pub data Finding { note: Int, fact: Fact, placed: Int = 0 }

// The pairs that are proved to have dealings, with the newest first.
pub fn proved_debts(notebook: Notebook) -> List<Finding> {
  var found = List<Finding>()
  for pair in pairs(notebook.population) {
    fact = notebook.about(pair)
    if fact.low > 0 and notebook.sources_for(pair).floor is some(note) {
      found.push(Finding { note, fact })
    }
  }

  found.sorted_by(finding => -finding.note)
}

// The smallest groups whose totals are known, and that still have unsettled pairs.
pub fn group_totals(notebook: Notebook) -> List<Finding> {
  narrowest_leads(notebook).map(lead => {
    covered = pairs(notebook.population).filter(pair => lead.span.includes(pair))
    Finding {
      note: lead.note,
      fact: notebook.notes[lead.note].fact,
      placed: covered.sum(pair => notebook.about(pair).low),
    }
  })
}

// Whether it took the latest count to show this.
pub fn Finding.is_new(self, notebook: Notebook) -> Bool {
  @fact.evidence.any(count => count.number == notebook.counts.size)
}
