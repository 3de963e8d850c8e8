// One evening in one village: the counts, the drawing, the hand-in and the bill.
import ./by_hand { Times, Written, write_sum }
import ./deduce { deduce, is_up_to_date }
import ./drawing { Drawing, Mark, marks }
import ./fact { Count, agrees }
import ./notebook { Notebook, Sources }
import ./sticks {
  Group, Pair, Population, Stick, Villager, doorway, pairs, three_counts_give_a_pair,
}
import ./village { Village }

// A count or a hint costs a penny. A wrong web costs this, besides the count that disproves it.
pub const fine = 2

// Who makes the sums. A game that was handed over remembers how many counts it had by then.
pub type Keeper = notebook | player | handed_over(counts: Int)

pub type Game {
  village: Village,
  pub readonly keeper: Keeper = :notebook,
  pub readonly sums: List<Written> = [],
  pub readonly notebook: Notebook,
  pub readonly drawing: Drawing = Drawing {},
  // How many counts and sums there were when each hint was given, so that none is charged twice.
  pub readonly hints: List<Int> = [],
  pub readonly wrong_webs: Int = 0,
  pub readonly is_solved: Bool = false,
}
  // Every count in the notebook is true of the village.
  claim agrees(@village.sticks, @notebook.counts)
  // The village stays as it was dealt, whatever the player does.
  claim every method { @village == old @village }
  // A game is won only by the real web.
  claim if @is_solved { is_the_web(@drawing, @village) }
  // Once it's won, nothing can undo that or add to the bill.
  claim every method {
    if old @is_solved { identical(self, old self) }
  }
  // The notebook is about the same people as the village.
  claim @notebook.population == @village.population
  // Unless it's by hand, counting two villagers alone and then together always settles their pair.
  claim @keeper == :player or is_up_to_date(@notebook)
  // By hand, the notebook knows nothing at all of a pair until a written sum settles it.
  claim every pair: Pair {
    if @keeper == :player and not is_settled_by(@sums, pair) {
      @notebook.sources_for(pair) == Sources {}
    }
  }
  // A written sum stays, and only writing one down adds to them.
  claim every method except [write_down] { @sums == old @sums }
  // Once there's been a count or a hint, no game becomes one by hand.
  claim every method {
    if @keeper == :player and old @keeper != :player {
      (old @notebook.counts).is_empty() and (old @hints).is_empty()
    }
  }

pub spec fn is_settled_by(sums: [Written], pair: Pair) -> Bool {
  any written in sums { written.settles(pair) }
}

pub spec fn is_the_web(drawing: Drawing, village: Village) -> Bool {
  every pair: Pair {
    if pair.second < village.population {
      drawing.between(pair) == pair.span().count(village.sticks)
    }
  }
}

// Whether this game has all the counts, sums, hints and fines of an earlier one, and its win, and
// hasn't gone back to being by hand.
pub fn Game.follows(self, earlier: Game) -> Bool {
  earlier.notebook.counts.all(count => @notebook.counts.has(count))
    and earlier.sums.all(sum => @sums.has(sum))
    and (earlier.can_choose() or earlier.is_by_hand() or not @is_by_hand())
    and earlier.hints.all(hint => @hints.has(hint))
    and @wrong_webs >= earlier.wrong_webs
    and (@is_solved or not earlier.is_solved)
}

pub fn Game.new(
  village: Village,
  hints: List<Int> = [],
  wrong_webs: Int = 0,
  is_by_hand: Bool = false,
) -> Game {
  keeper: Keeper = if is_by_hand { :player } else { :notebook }
  Game { village, keeper, notebook: Notebook(village.population), hints, wrong_webs }
}

pub fn Game.is_by_hand(self) -> Bool { @keeper == :player }

// Whether the player can still switch to by hand and back.
pub fn Game.can_choose(self) -> Bool {
  not @is_solved and @notebook.counts.is_empty() and @hints.is_empty()
}

pub fn Game.choose(edit self, is_by_hand: Bool) {
  claim if old @can_choose() { @is_by_hand() == is_by_hand } else { identical(self, old self) }
  claim @pence() == old @pence() and @drawing == old @drawing

  if not @can_choose() { return }
  @notebook = Notebook(@population())
  @keeper = if is_by_hand { :player } else { :notebook }
}

// The notebook takes over from the player's sums, which stay.
pub fn Game.hand_over(edit self) {
  claim @is_solved or not @is_by_hand()
  claim @pence() == old @pence() and @notebook.counts == old @notebook.counts
  claim identical(self, Game { ..old self, keeper: @keeper, notebook: @notebook })

  if @is_solved or not @is_by_hand() { return }
  @keeper = :handed_over(@notebook.counts.size)
  deduce(edit @notebook)
}

// It's free, and does nothing unless the game is by hand and the sum settles a pair.
pub fn Game.write_down(edit self, times: [Times]) {
  claim @pence() == old @pence() and @notebook.counts == old @notebook.counts
  claim identical(self, Game { ..old self, sums: @sums, notebook: @notebook })
  claim identical(self, old self)
    or (@sums.last() is some(written) and written.times == times and @sums == old @sums + [written])

  if @is_solved or not @is_by_hand() { return }
  if write_sum(edit @notebook, times) is some(written) { @sums.push(written) }
}

pub fn Game.population(self) -> Population { @village.population }

pub fn Game.pence(self) -> Int { @notebook.counts.size + @hints.size + fine * @wrong_webs }

// The village's own sticks stay secret until the game is won.
pub fn Game.revealed(self) -> List<Stick> {
  claim @is_solved or result.is_empty()
  claim if @is_solved { result == @village.sticks }

  if @is_solved { @village.sticks } else { [] }
}

// The clerk won't count with a room empty, or count the same split twice.
pub fn Game.can_ask(self, porch: Group) -> Bool {
  // He never counts with a room empty, or counts a split that he has counted already.
  claim if result {
    (any villager: Villager { villager < @village.population and porch.has(villager) })
      and (any villager: Villager { villager < @village.population and not porch.has(villager) })
      and every count in @notebook.counts { not count.span.matches(doorway(porch, @population())) }
  }

  // He refuses only a count that could tell the player nothing.
  claim every sticks: List<Stick> {
    if not result and not @is_solved and agrees(sticks, @notebook.counts) {
      doorway(porch, @population()).count(sticks) == @village.count_across(porch)
    }
  }

  split = doorway(porch, @population())
  not @is_solved
    and not split.one.is_empty()
    and not split.other.is_empty()
    and @notebook.count_for(split) is none
}

pub fn Game.ask(edit self, porch: Group) {
  spec asked = old @notebook.counts
  claim if old @can_ask(porch) {
    across = @village.sticks.count(stick => porch.has(stick.debtor) != porch.has(stick.creditor))
    @notebook.counts
      == asked
        + [Count { number: asked.size + 1, span: doorway(porch, @population()), sticks: across }]
  } else {
    @notebook.counts == asked
  }

  claim @pence() == old @pence() + (if old @can_ask(porch) { 1 } else { 0 })
  claim identical(self, Game { ..old self, notebook: @notebook })

  if not @can_ask(porch) { return }
  @notebook.record(doorway(porch, @population()), @village.count_across(porch))
  if @keeper != :player { deduce(edit @notebook) }
}

pub fn Game.draw(edit self, drawing: Drawing) {
  claim identical(self, if old @is_solved { old self } else { Game { ..old self, drawing } })

  if not @is_solved { @drawing = drawing }
}

pub fn Game.charge_for_hint(edit self) {
  claim @pence() == old @pence() + (if old @is_solved or old @has_hint() { 0 } else { 1 })
  claim @is_solved or @has_hint()
  claim identical(self, Game { ..old self, hints: @hints })

  if not @is_solved and not @has_hint() { @hints.push(@entries()) }
}

// Whether a hint has been paid for since the last count or written sum.
pub fn Game.has_hint(self) -> Bool { @hints.has(@entries()) }

fn Game.entries(self) -> Int { @notebook.counts.size + @sums.size }

pub fn Game.marks(self, pair: Pair) -> List<Mark> {
  spec real = pair.span().count(@village.sticks)

  spec cited = @notebook.about(pair).evidence

  // A debt is marked as proved only if the cited counts were given, and no village at all could
  // have given them without having that debt.
  claim every count in cited { @notebook.counts.has(count) }
  claim every at, mark in result {
    every sticks: List<Stick> {
      if mark.is_proved and agrees(sticks, cited) { at < pair.span().count(sticks) }
    }
  }

  // A debt that's marked as proved is a real one, and a real one is never struck out.
  claim every at, mark in result {
    if mark.is_proved { at < real }
  }

  claim every at, mark in result {
    if mark == :ruled_out { at >= real }
  }

  // By hand, nothing is proved, ruled out or settled unless a written sum settles the pair.
  claim if @is_by_hand() and not is_settled_by(@sums, pair) {
    @notebook.about(pair).low == 0
      and @notebook.about(pair).high is none
      and every mark in result { mark == :guessed }
  }

  // Once a pair is settled, every one of its real sticks is marked as proved.
  claim if @notebook.is_settled(pair) {
    @notebook.about(pair).exactly() == real
      and result.size >= real
      and every at, mark in result { mark.is_proved == (at < real) }
  }

  marks(@notebook.about(pair), @drawing.between(pair))
}

// Whether every pair is settled, and is drawn with just the sticks that it's proved to have.
pub fn Game.is_all_proved(self) -> Bool {
  claim result == every pair: Pair {
    if pair.second < @village.population {
      @notebook.about(pair).low == @drawing.between(pair)
        and @notebook.about(pair).high == @drawing.between(pair)
    }
  }

  // No village with another web could have given these counts, so it's safe to hand this one in.
  claim every village: Village {
    if result
        and village.population == @village.population
        and agrees(village.sticks, @notebook.counts) {
      is_the_web(@drawing, village)
    }
  }

  claim if result { is_the_web(@drawing, @village) }

  pairs(@population()).all(pair => @notebook.about(pair).exactly() == @drawing.between(pair))
}

pub fn Game.earns_quill(self) -> Bool {
  claim result == (@is_solved and @keeper == :player and @hints.size == 0 and @is_all_proved())

  // The player's own sums have settled every pair.
  claim every pair: Pair {
    if result and pair.second < @village.population { is_settled_by(@sums, pair) }
  }

  @is_solved and @is_by_hand() and @hints.is_empty() and @is_all_proved()
}

// The counts that the drawing doesn't yet account for.
pub fn Game.misfits(self) -> List<Count> {
  claim every count: Count {
    result.has(count)
      == (@notebook.counts.has(count) and count.span.count(@drawing.sticks) != count.sticks)
  }

  @notebook.counts.filter(count => not @drawing.fits(count))
}

pub fn Game.can_hand_in(self) -> Bool {
  claim result
    == (not @is_solved and @drawing.sticks.size > 0 and agrees(@drawing.sticks, @notebook.counts))

  not @is_solved and not @drawing.sticks.is_empty() and @misfits().is_empty()
}

// The clerk accepts the real web. He answers any other with a new count that it doesn't fit.
pub fn Game.hand_in(edit self) {
  claim if old @can_hand_in() { @is_solved == is_the_web(old @drawing, old @village) }
  claim if not old @can_hand_in() { identical(self, old self) }
  claim @drawing == old @drawing and @hints == old @hints
  claim if @is_solved {
    @pence() == old @pence() and @notebook.counts == old @notebook.counts
  }

  // A wrong web costs three pence, and gets one new count, which is true and which it doesn't fit.
  claim if old @can_hand_in() and not @is_solved {
    @pence() == old @pence() + 3
      and @notebook.counts.last() is some(count)
      and @notebook.counts == old @notebook.counts + [count]
      and count.span.count(@village.sticks) == count.sticks
      and count.span.count(@drawing.sticks) != count.sticks
  }

  if not @can_hand_in() { return }
  wrong = @first_wrong_pair() else {
    @is_solved = true
    return
  }

  @wrong_webs += 1
  @ask(@telling_porch(wrong))
}

fn Game.first_wrong_pair(self) -> Pair? {
  claim (result is none) == is_the_web(@drawing, @village)

  pairs(@population())
    .first_where(pair => @drawing.between(pair) != pair.span().count(@village.sticks))
}

// These three counts settle the pair, so a drawing that has it wrong can't fit them all.
fn Game.telling_porch(self, pair: Pair) -> Group {
  proved require pair.second < @village.population
  proved require @drawing.between(pair) != pair.span().count(@village.sticks)
  claim never panics
  claim @drawing.predict(doorway(result, @population())) != @village.count_across(result)

  proof three_counts_give_a_pair(pair, @population(), @drawing.sticks)
  proof three_counts_give_a_pair(pair, @population(), @village.sticks)
  porches = pair.three_porches().map(part => part.porch)
  porches.first_where(
    porch => @drawing.predict(doorway(porch, @population())) != @village.count_across(porch)
  ) else panic("a wrong pair shows in one of its three counts")
}

// Three stars for spending no more than the innkeeper would, and two for a third more.
pub fn stars(pence: Int, par: Int) -> Int {
  claim 1 <= result <= 3 and (result == 3) == (pence <= par)
  claim if pence > par { (result == 2) == (3 * (pence - par - 1) < par) }

  if pence <= par { 3 } else if pence <= par + par.ceil_div(3) { 2 } else { 1 }
}
