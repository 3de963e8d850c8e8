import ./puzzle { Puzzle }

test "a notice names every village that was lost" {
  villages = ["5-5", "6-123"].filter_map(Puzzle.from_code)
  expect loss_notice(Losses {}) is none
  expect loss_notice(Losses { villages, has_nameless: true })
    == "Some saved games couldn’t be read. The saved games in Notchley and Village 6-123 couldn’t be read, so they start afresh."
}
