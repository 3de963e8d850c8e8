// The notebook's panel, with a tab for each of its pages.
import widgets/tabs
import ./findings { Finding, group_totals, proved_debts }
import ./finish_bar { FinishBar }
import ./ledger { Ledger }
import ./names { SpanNames }
import ./pair_grid { PairGrid }
import ./play
import ./sticks { pairs }
import ./sum_wording { formula, settlements }
import ./why { WhyButton }
import ./wording { cite, quantity }

const max_totals = 6

pub table NotebookPage | title: Str {
  findings             | "Findings"
  counts               | "Counts"
  pairs                | "Pairs"
}

pub view Pages() {
  var shown = NotebookPage.findings

  <section class="panel notebook" aria-label="The notebook">
    <FinishBar/>
    <header>
      <h2>"Notebook"</h2>
      <tabs.Tabs
        id="notebook"
        aria-label="Notebook pages"
        items={NotebookPage.all}
        selected={@shown}
        on.select={@shown = value}
      >
        view label(tab) { {tab.title} }
      </tabs.Tabs>
      <p class="progress">"{play.progress.settled} of {play.progress.total} pairs settled"</p>
    </header>
    <tabs.Panel id="notebook" class="sheet">
      match @shown {
        :findings => <Findings key={play.puzzle.code()}/>
        :counts => <Ledger/>
        :pairs => <PairGrid/>
      }
    </tabs.Panel>
  </section>
}

view Findings() {
  live debts = proved_debts(play.notebook)

  if play.notebook.counts.is_empty() {
    <div class="blank">
      <p>"Nothing is written yet."</p>
      <p>
        if play.is_by_hand {
          "The sums are yours to make. Add and subtract the clerk’s counts, and whatever your sums settle will be written here."
        } else {
          "The notebook will add and subtract the clerk’s counts, to find what they say about smaller groups. Whatever it writes here, it can show you why."
        }
      </p>
    </div>
  } else {
    <div class="findings">
      if play.is_by_hand { <Sums/> } else { <Totals/> }
      <FindingList class="debts" title="Proved debts" findings={@debts} empty="None yet."/>
      if not play.is_by_hand and not play.game.sums.is_empty() { <Sums/> }
    </div>
  }
}

view Totals() {
  var shows_all = false
  live totals = group_totals(play.notebook)

  <FindingList
    class="totals"
    title="Totals to pin down"
    findings={if @shows_all { @totals[..] } else { @totals[..min(@totals.size, max_totals)] }}
    empty={
      if play.progress.open.is_empty() {
        "None. Every pair is settled."
      } else {
        "None just now. Ask for another count."
      }
    }
  >
    if @totals.size > max_totals {
      <button class="small more" aria-expanded={@shows_all} on.click={@shows_all = not @shows_all}>
        if @shows_all { "Show fewer" } else { "Show {@totals.size - max_totals} more" }
      </button>
    }
  </FindingList>
}

// The player's own sums, with the newest first.
view Sums() {
  <section class="sums">
    <h3>"Your sums"</h3>
    if play.game.sums.is_empty() { <p class="muted">"None yet. Press “Make a sum”."</p> }
    <ul>
      for written in play.game.sums.reversed() key written.first_note {
        <li class.new={play.news.written()?.first_note == written.first_note}>
          <p class="claim">{formula(written.reading.taken)}</p>
          <small>"Settles {settlements(written.settled)}."</small>
          <WhyButton note={written.last_note()}/>
        </li>
      }
    </ul>
  </section>
}

view FindingList(
  title: Str,
  findings: [Finding],
  empty: Str,
  children: view() = view() {},
  ...section,
) {
  <section ...>
    <h3>{title}</h3>
    if findings.is_empty() { <p class="muted">{empty}</p> }
    <ul>
      for finding in findings key finding.note {
        <li class.new={finding.is_new(play.notebook)}>
          <p class="claim">
            <b>{quantity(finding.fact)}</b> " " <SpanNames span={finding.fact.span}/>
          </p>
          <small>
            "By {cite(finding.fact.evidence)}."
            if finding.placed > 0 { " {finding.placed} already pinned down." }
          </small>
          <WhyButton note={finding.note}/>
        </li>
      }
    </ul>
    children()
  </section>
}
