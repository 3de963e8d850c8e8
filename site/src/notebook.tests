import ./helpers { between, pair }

fn sum_of(lines: [(Int, Int)], divisor: Int = 1) -> Sum {
  Sum { lines: lines.map(((times, note)) => Line { times, note }), divisor }
}

fn with_two_counts() -> Notebook {
  var notebook = Notebook(4)
  notebook.record(between("A", "BCD"), 1)
  notebook.record(between("AB", "CD"), 0)
  notebook
}

test "a pair is settled once its limits meet, and cites the counts behind both" {
  var notebook = with_two_counts()
  expect notebook.narrow(pair("AB"), sum_of([(1, 0)]))
  expect notebook.about(pair("AB")).exactly() is none
  expect notebook.narrow(pair("AB"), sum_of([(1, 0), (-1, 1)]))
  expect notebook.about(pair("AB")).exactly() == 1
  expect notebook.about(pair("AB")).evidence.map(count => count.number) == [1, 2]
  expect notebook.notes.last()?.reason == Reason.squeezed(floor: 3, ceiling: 2)
  expect notebook.open_pairs().size == 5
}

test "a sum that tells nothing new isn't written down" {
  var notebook = with_two_counts()
  expect not notebook.narrow(pair("CD"), sum_of([(1, 0)]))
  expect not notebook.note_total(between("A", "BC"), sum_of([(1, 0)]))
  expect notebook.notes.size == 2
}

test "a split is recognized with its rooms swapped" {
  expect with_two_counts().count_for(between("CD", "AB"))?.number == 2
  expect with_two_counts().count_for(between("AC", "BD")) is none
}
