// The innkeeper's way of asking, which gives the hints and sets the score to beat. She reads only
// the notebook, so she knows no more than the player does.
import ./by_hand { Times, by_itself, read_sum }
import ./deduce { deduce, is_up_to_date }
import ./solving { foresee }
import ./notebook { Notebook, has_count, has_three_counts }
import ./sticks { Group, Pair, Population, SignedPorch, Span, Villager, doorway, pairs }
import ./village { Village }

pub type Advice = alone(Villager) | together(Pair)

pub fn Advice.porch(self) -> Group {
  claim if self is :alone(villager) { result.bits == u16(1) << villager }

  match self {
    :alone(villager) => Group.of([villager])
    :together(pair) => pair.span().people()
  }
}

pub fn Advice.split(self, population: Population) -> Span { doorway(@porch(), population) }

// She counts everyone alone, and then sends out whichever pair is likeliest to have dealings.
// It's none when the notebook is complete.
pub fn advise(notebook: Notebook) -> Advice? {
  // She never suggests a count that has been given, or runs out while a pair is unsettled.
  claim if result is some(advice) {
    not has_count(notebook.counts, advice.split(notebook.population))
  }

  claim every pair: Pair {
    if result is none and is_up_to_date(notebook) and pair.second < notebook.population {
      notebook.is_settled(pair)
    }
  }

  unasked = unasked_choices(notebook)

  // Now and then every count can be foreseen, though the sums for the pairs are too long to write.
  // Asking anyway makes them short.
  unasked.first_where(advice => foresee(notebook, advice.split(notebook.population)) is none)
    else unasked.first()
}

pub type Hint = count(Advice) | sum(List<Times>)

// By hand, she sets out a simple sum if there's one that would settle a pair. A count that could be
// foreseen is still worth asking for, since it may be one of a pair's own three.
pub fn advise_by_hand(notebook: Notebook) -> Hint? {
  claim if result is some(:sum(times)) { would_settle(notebook, times) }
  claim if result is some(:count(advice)) {
    not has_count(notebook.counts, advice.split(notebook.population))
  }

  simple = notebook.counts.map(count => by_itself(notebook, count.span))
    + notebook.open_pairs().filter_map(pair => own_three(notebook, pair))
  if simple.first_where(times => would_settle(notebook, times)) is some(times) {
    return :sum(times)
  }

  :count(try unasked_choices(notebook).first())
}

fn would_settle(notebook: Notebook, times: [Times]) -> Bool {
  read_sum(notebook, times).refusal() is none
}

// The sum of the pair's own three counts, if they've all been given.
pub fn own_three(notebook: Notebook, pair: Pair) -> List<Times>? {
  var times: List<Times> = List.filled(notebook.counts.size, 0)
  for SignedPorch { porch, sign } in pair.three_porches() {
    count = try notebook.count_for_porch(porch)
    times[count.number - 1] += sign
  }

  times
}

fn unasked_choices(notebook: Notebook) -> List<Advice> {
  claim every advice in result {
    not has_count(notebook.counts, advice.split(notebook.population))
  }

  claim every pair: Pair {
    if result.is_empty() and pair.second < notebook.population {
      notebook.is_settled(pair) or has_three_counts(notebook.counts, pair, notebook.population)
    }
  }

  open = notebook.open_pairs()
  all = choices(notebook, open)
  unasked = all.filter(advice => notebook.count_for(advice.split(notebook.population)) is none)
  prove every advice in all {
    if unasked.is_empty() {
      has_count(notebook.counts, advice.split(notebook.population))
    }
  }

  prove every pair: Pair {
    Advice.alone(pair.first).porch() == pair.span().one
      and Advice.alone(pair.second).porch() == pair.span().other
  }

  prove every pair in open {
    if unasked.is_empty() {
      has_count(notebook.counts, Advice.alone(pair.first).split(notebook.population))
        and has_count(notebook.counts, Advice.alone(pair.second).split(notebook.population))
        and has_count(notebook.counts, Advice.together(pair).split(notebook.population))
    }
  }

  unasked
}

// The three counts of each open pair, in the order that she would ask for them.
fn choices(notebook: Notebook, open: [Pair]) -> List<Advice> {
  claim every pair in open {
    result.has(:alone(pair.first))
      and result.has(:alone(pair.second))
      and result.has(:together(pair))
  }

  alone = Group.of(open.flat_map(pair => [pair.first, pair.second]))
    .members()
    .map(villager => Advice.alone(villager))
  spare =
    List.filled_by(notebook.population, villager => spare_per_partner(notebook, villager, open))
  together = open
    .sorted_by(pair => -spare[pair.first] * spare[pair.second])
    .map(pair => Advice.together(pair))
  alone + together
}

// In hundredths, how many sticks the villager has yet to place for each partner that's still open.
fn spare_per_partner(notebook: Notebook, villager: Villager, open: [Pair]) -> Int {
  held = foresee(notebook, doorway(Group.of([villager]), notebook.population)) else return 0
  placed = pairs(notebook.population)
    .filter(pair => pair.has(villager))
    .sum(pair => notebook.about(pair).low)
  100 * (held.low - placed) / max(1, open.count(pair => pair.has(villager)))
}

// How many counts she takes to prove the whole web.
pub fn par(village: Village) -> Int {
  var notebook = Notebook(village.population)
  while advise(notebook) is some(advice) {
    notebook.record(advice.split(village.population), village.count_across(advice.porch()))
    deduce(edit notebook)
  }

  notebook.counts.size
}
