import test_tabs { BrowserTab, css, open_tab }
import ./cast { name_of }
import ./findings { group_totals, proved_debts }
import ./helpers { crowded_porches, crowded_puzzle, played, tangled_porches, tangled_puzzle, winning_porches, winning_sums }
import ./notebook { Notebook }
import ./puzzle { Puzzle }
import ./steps { ask, open_by_hand, resume, write }
import ./wording { quantity }
import ./working { Relation, Working }

with test_tabs

test "a proved debt shows its sum, and only the counts that force it" {
  tab = open_tab("/")
  ask(tab, "A C B AB")
  tab.click("Pairs")
  tab.click("Ada and Bram: exactly 2 sticks")
  tab.click(css(".verdict button"))
  expect tab.texts(css("dialog h2")) == ["Exactly 2 sticks between Ada and Bram"]
  expect tab.texts(css(".term p")) == [
    "Count 1, with Ada on the porch",
    "Count 3, with Bram on the porch",
    "Count 4, with Ada Bram on the porch",
  ]
  expect tab.texts(css(".sum b")) == ["+3", "+3", "−2", "4"]
  expect tab.has_text(
    css(".total"),
    "counted twice, and no other is left in the sum. That makes 4 ÷ 2 = 2.",
  )
  expect tab.count(css(".less .diagram path")) == 4 and tab.count(css(".total .diagram path")) == 1
  expect tab.texts(css(".evidence small")) == ["No. 1", "No. 3", "No. 4"]
  expect tab.texts(css(".evidence b")) == ["3", "3", "2"]
  tab.press("escape")
  expect tab.count(css("dialog")) == 0
}

test "a step that leans on an earlier one can be followed back" {
  tab = open_tab("/")
  ask(tab, "A B AB")
  tab.click("Pairs")
  tab.click("Ada and Cora: at most 1 stick")
  tab.click(css(".verdict button"))
  expect tab.texts(css(".sum b")) == ["+3", "−2", "1"]
  expect tab.has_text(css(".total"), "That makes at most 1.")
  expect tab.texts(css(".term p")).last() == "Already shown: 2 sticks between Ada and Bram Why?"
  tab.click(css(".term button"))
  expect tab.texts(css("dialog h2")) == ["Exactly 2 sticks between Ada and Bram"]
  tab.click("Back")
  expect tab.texts(css("dialog h2")) == ["At most 1 stick between Ada and Cora"]
  tab.click("Close")
  expect tab.count(css("dialog")) == 0
}

test "a debt whose size isn't settled has a reason for each of its limits" {
  tab = open_tab("/")
  ask(tab, "A AB")
  expect tab.texts(css(".debts .claim")) == ["1 to 3 sticks between Ada and Bram"]
  expect tab.has_text(css(".totals"), "By count 1. 1 already pinned down.")
  tab.click("Pairs")
  tab.click("Ada and Bram: 1 to 3 sticks")
  tab.click("at least 1")
  expect tab.texts(css(".sum b")) == ["+3", "−2", "1"]
  expect tab.has_text(css(".total"), "can only take from the sum. That makes at least 1.")
  tab.click("Close")
  tab.click("at most 3")
  expect tab.texts(css(".evidence small")) == ["No. 1"]
}

test "a pair that's settled by two limits meeting shows both" {
  tab = open_tab("/")
  ask(tab, "AB ABC C")
  tab.click("Pairs")
  tab.click("Cora and Dunstan: exactly 1 stick")
  tab.click(css(".verdict button"))
  expect tab.texts(css(".sum p"))
    == ["At least 1 between Cora and Dunstan Why?", "At most 1 between Cora and Dunstan Why?"]
  tab.click(css(".sum li:first-child button"))
  expect tab.texts(css(".sum b")) == ["+3", "−2", "1"]
  expect tab.texts(css(".evidence small")) == ["No. 1", "No. 2"]
  tab.click("Back")
  tab.click(css(".sum li:last-child button"))
  expect tab.has_text(css(".total"), "That makes at most 1.")
}

test "a total that the clerk gave himself names his count" {
  tab = open_tab("/")
  ask(tab, "C A")
  tab.click(css(".totals li:last-child button"))
  expect tab.texts(css("dialog > p")) == ["The clerk said so himself, in count 2."]
  expect tab.texts(css(".evidence li")) == ["No. 2 Ada 3"]
}

test "each finding's Why? opens its own reason" {
  tab = open_tab("/")
  ask(tab, "A B AB")
  var opened = List<Text>()
  for finding in [".totals li:first-child", ".totals li:last-child", ".debts li"] {
    tab.click(css("{finding} button"))
    opened.push(
      "{tab.texts(css("{finding} .claim")).join("")}: {tab.texts(css("dialog h2")).join("")}"
    )
    tab.click("Close")
  }

  expect opened.sorted() == [
    "1 stick between Ada and Cora Dunstan: Exactly 1 stick between Ada and Cora Dunstan",
    "1 stick between Bram and Cora Dunstan: Exactly 1 stick between Bram and Cora Dunstan",
    "2 sticks between Ada and Bram: Exactly 2 sticks between Ada and Bram",
  ]
}

test "the Why? of a debt whose size isn't settled shows the counts that force the debt" {
  tab = open_tab("/")
  ask(tab, "A AB")
  expect tab.texts(css(".debts .claim")) == ["1 to 3 sticks between Ada and Bram"]
  tab.click(css(".debts button"))
  expect tab.texts(css("dialog h2")) == ["At least 1 stick between Ada and Bram"]
  expect tab.texts(css(".evidence li")) == ["No. 1 Ada 3", "No. 2 Ada Bram 2"]
}

// A group's names as they're read out. More than three have their initials too.
fn read_out(group: Group) -> Text {
  names = group.members().map(villager => "{name_of(villager)}")
  names.map(name => if names.size > 3 { "{name[..1]} {name}" } else { name }).join(" ")
}

fn read_span(span: Span) -> Text {
  if span.one == span.other { return "among {read_out(span.one)}" }
  sides = [span.one, span.other].sorted_by(side => side.size())
  "between {read_out(sides[0])} and {read_out(sides[1])}"
}

fn expect_heading(tab: BrowserTab, note: Note) {
  expect tab.texts(css("dialog h2"))
    == ["{capitalized(amount(note.fact))} {read_span(note.fact.span)}"]
}

// Reads the whole dialog back, and follows each of its links one step.
fn expect_reason(tab: BrowserTab, notebook: Notebook, at: Int) {
  note = notebook.notes[at]
  expect_heading(tab, note)
  cited = notebook.counts.filter(count => note.fact.evidence.has(count))
  expect tab.texts(css(".evidence li"))
    == cited.map(count => "No. {count.number} {read_out(count.span.one)} {count.sticks}")

  :summed(sum) = note.reason else return
  for place, working in workings(notebook, note.fact, sum) {
    expect_sum(tab, notebook, working, ".sum:nth-of-type({place + 1})")
  }
}

fn expect_sum(tab: BrowserTab, notebook: Notebook, working: Working, list: Str) {
  terms = working.rows.filter(row => not row.is_cleared_pair())
  expect tab.texts(css("{list} .term"))
    == terms.map(row => read_row(notebook, row, working.relation))
  expect tab.texts(css("{list} .total b")) == ["{working.answer * working.divisor}"]
  for place, row in terms {
    if notebook.notes[row.note].reason is :counted(_) { continue }
    follow(tab, "{list} .term:nth-child({place + 1}) button", notebook.notes[row.note])
  }

  cleared = working.rows.filter(row => row.is_cleared_pair())
  expect tab.count(css("{list} .cleared button")) == cleared.size
  if cleared.last() is some(row) {
    follow(tab, "{list} .cleared button:last-of-type", notebook.notes[row.note])
  }
}

fn read_row(notebook: Notebook, row: Row, relation: Relation) -> Text {
  sign = if row.times > 0 { "+" } else { "−" }
  times = if row.times.abs() == 1 { "{sign}" } else { "{sign}{row.times.abs()}×" }
  worth = if row.sticks == 0 { "0" } else { "{sign}{row.times.abs() * row.sticks}" }
  words = if notebook.notes[row.note].reason is :counted(number) {
    "Count {number}, with {read_out(notebook.counts[number - 1].span.one)} on the porch"
  } else if row.fact.high == row.fact.low {
    "Already shown: {sticks_phrase(row.sticks)} {read_span(row.fact.span)} Why?"
  } else if (row.times > 0) == (relation == :at_most) {
    "At most {row.sticks} {read_span(row.fact.span)} Why?"
  } else {
    "At least {row.sticks} {read_span(row.fact.span)} Why?"
  }

  "{times} {words} {worth}"
}

fn follow(tab: BrowserTab, link: Str, note: Note) {
  tab.click(css(link))
  expect_heading(tab, note)
  tab.click("Back")
}

// Opens the Why? of everything under Findings, and gives the notes that it has read.
fn read_findings(puzzle: Puzzle, porches: Str) -> List<Note> {
  (tab, notebook) = (resume(puzzle, porches), played(puzzle, porches).notebook)
  var read = List<Note>()
  if group_totals(notebook).size > 6 { tab.click(css(".more")) }
  for (list, findings) in [
    (".totals", group_totals(notebook)),
    (".debts", proved_debts(notebook)),
  ] {
    expect tab.texts(css("{list} .claim"))
      == findings.map(finding => "{quantity(finding.fact)} {read_span(finding.fact.span)}")
    for place, finding in findings {
      tab.click(css("{list} li:nth-child({place + 1}) button"))
      expect_reason(tab, notebook, finding.note)
      tab.click("Close")
      read.push(notebook.notes[finding.note])
    }
  }

  read
}

test "a proof that cites over forty counts shows them all, and its whole sum" {
  set_time_limit(180s)
  notes = read_findings(crowded_puzzle, "{crowded_porches} D")
  expect notes.any(note => note.fact.evidence.size == 41)
}

// Between them, these findings have a total among a group, lines that are taken more than once,
// lines that are only limits, and pairs that are already cleared.
test "the sums that lean on earlier notes name them, and lead to them" {
  set_time_limit(180s)
  expect read_findings(Puzzle { population: 6, seed: 1357 }, "EF ABDF DF BCF AC AF").size == 7
  expect read_findings(tangled_puzzle, "{tangled_porches} C").size == 8
}

fn why(tab: BrowserTab, square: Str) {
  tab.click("Pairs")
  tab.click(square)
  tab.click(css(".verdict button"))
}

test "a sum by hand is shown as it was made, with the counts behind the pairs that it takes out" {
  set_time_limit(120s)
  tab = open_by_hand("4-8", winning_porches)
  write(tab, winning_sums[0])
  tab.click(css(".debts button"))
  expect tab.texts(css(".evidence small")) == ["No. 1", "No. 2", "No. 3"]
  expect tab.texts(css(".total p"))
    == ["Your sum counts Ada–Bram twice. So that pair has 4 ÷ 2 = 2 sticks."]
  tab.click("Close")
  write(tab, winning_sums[1])
  why(tab, "Cora and Dunstan: exactly 1 stick")
  expect tab.texts(css(".sum b")) == ["+2", "−1", "−3", "−2"]
  expect tab.has_text(css(".total"), "−2 times. With every sign turned round, the total is 2.")
  tab.click("Close")
  write(tab, winning_sums[2])
  why(tab, "Ada and Cora: no sticks")
  expect tab.texts(css(".term p"))
    == ["Count 4, with Cora on the porch", "Already shown: 1 stick between Cora and Dunstan Why?"]
  expect tab.has_text(css(".total p"), "has no sticks, which clears Ada–Cora and Bram–Cora.")
  tab.click("Close")
  write(tab, winning_sums[3])
  why(tab, "Ada and Dunstan: exactly 1 stick")
  expect tab.texts(css(".sum b")) == ["+3", "−2", "0", "1"]
  expect tab.texts(css(".total p"))
    == ["Your sum counts Ada–Dunstan once. So that pair has 1 stick."]
  expect tab.texts(css(".evidence small")) == ["No. 1", "No. 2", "No. 3", "No. 4", "No. 5"]
  tab.click("Why none between Ada and Cora?")
  expect tab.texts(css(".evidence small")) == ["No. 3", "No. 4", "No. 5"]
}

test "a sum that clears some pairs and settles a last one is explained whole" {
  set_time_limit(120s)
  tab = open_by_hand("5-5", "A E AE BC ABC")
  write(tab, [1, 1, -1])
  write(tab, [2, 0, 0, 1, -1])
  tab.click(css(".sums li:first-child button"))
  expect tab.texts(css("dialog h2")) == ["Exactly 1 stick between Ada and Dunstan"]
  expect tab.texts(css(".sum b")) == ["+2", "+3", "−4", "0", "1"]
  expect tab.texts(css(".total p")) == [
    "Your sum counts Ada–Bram and Ada–Cora 3 times each; Ada–Dunstan once. A pair that’s counted more times than the total has no sticks, which clears Ada–Bram and Ada–Cora. That leaves Ada–Dunstan, with 1 stick.",
  ]
  expect tab.count(css(".evidence li")) == 5 and tab.count(css(".total .diagram path")) == 3
}
