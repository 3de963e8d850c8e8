// Fills in the notebook after each count, trying the simplest kinds of reasoning first.
import ./narrowing { narrow_by_differences, narrow_by_each_lead }
import ./notebook { Notebook }

pub fn deduce(edit notebook: Notebook) {
  claim notebook.counts == old notebook.counts

  while narrow_by_each_lead(edit notebook) or narrow_by_differences(edit notebook) {}
}
