// Fills in the notebook after each count, trying the simplest kinds of reasoning first.
import ./grouping { note_smaller_groups }
import ./narrowing { narrow_by_differences, narrow_by_each_lead }
import ./notebook { Notebook }

pub fn deduce(edit notebook: Notebook) {
  claim notebook.counts == old notebook.counts

  loop {
    if narrow_by_each_lead(edit notebook) { continue }
    if note_smaller_groups(edit notebook) { continue }
    if not narrow_by_differences(edit notebook) { return }
  }
}
