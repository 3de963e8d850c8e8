// Fills in the notebook after each count, trying the simplest kinds of reasoning first.
import ./grouping { note_empty_group, note_smaller_groups }
import ./narrowing { narrow_by_differences, narrow_by_each_lead }
import ./notebook { Notebook, has_three_counts }
import ./solving { sum_of_counts, sum_of_three_counts }
import ./sticks { Pair, pairs }

// Whether every pair whose two villagers have been counted alone and together is settled.
pub spec fn is_up_to_date(notebook: Notebook) -> Bool {
  every pair: Pair {
    if has_three_counts(notebook.counts, pair, notebook.population) { notebook.is_settled(pair) }
  }
}

pub fn deduce(edit notebook: Notebook) {
  claim notebook.counts == old notebook.counts
  claim is_up_to_date(notebook)

  loop {
    if narrow_by_each_lead(edit notebook) { continue }
    if note_smaller_groups(edit notebook) { continue }
    if narrow_by_differences(edit notebook) { continue }
    if settle_by_three_counts(edit notebook) { continue }
    if not note_empty_group(edit notebook) { break }
  }

  shorten_new_proofs(edit notebook)
}

// The search for groups tries only a few at a time. After many large splits, those can all need
// sums that are too long to write, and crowd out a pair that has been counted alone and together.
fn settle_by_three_counts(edit notebook: Notebook) -> Bool {
  claim notebook.counts == old notebook.counts
  claim result or is_up_to_date(notebook)

  open = notebook.open_pairs()
  for at, pair in open {
    invariant identical(notebook, old notebook)
    invariant every done in open[..at] {
      if has_three_counts(notebook.counts, done, notebook.population) { notebook.is_settled(done) }
    }

    if sum_of_three_counts(notebook, pair) is some(sum) and notebook.narrow(pair, sum) {
      return true
    }
  }

  false
}

// A pair can be settled by a long way round, just before a short one would have been found.
fn shorten_new_proofs(edit notebook: Notebook) {
  claim notebook.counts == old notebook.counts
  claim if is_up_to_date(old notebook) { is_up_to_date(notebook) }

  for pair in pairs(notebook.population) {
    known = notebook.about(pair)
    is_new = known.evidence.any(count => count.number == notebook.counts.size)
    if not is_new or known.exactly() is none or known.evidence.size <= 3 { continue }
    if sum_of_counts(notebook, pair.span()) is some(sum) { notebook.restate(pair, sum) }
  }
}
