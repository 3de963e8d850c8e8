# Sticks Across the Room

This is a game of deduction that runs in a web page. Every debt in the village is a split stick,
with one half held by each party. You divide the villagers between the tavern and the porch, and the
clerk says only how many sticks have a half in each room. From those counts, you work out who has
dealings with whom.

To start it, run this in the project's folder, and open http://127.0.0.1:8080. It needs Stet, and
Node 22.15 or later.

    stet run --watch

`stet release` writes the site to site/dist. Stet's pages are experimental, and this one has been
tried only in Chromium.

## A first game

The page opens in Little Tally, where the innkeeper teaches you. Its four villagers begin in the
tavern.

1. Click Ada to send her to the porch, and press **Ask the clerk**. He counts 3, so she holds three
   sticks.
2. Press **Everyone in**, send Bram out alone, and ask again. He holds 3 too.
3. Send Ada out to join him, and ask. The two together count only 2. Apart they made 6, and each
   stick that they share has dropped out twice, so they share 2 sticks. The notebook writes that
   down, and its **Why?** shows the sum and the counts that force it.
4. Call everyone in, and count Cora alone (1). Do the same for Dunstan (3). The notebook has now
   settled every pair.
5. Press **Draw what’s proved**. The web has Ada–Bram twice, Ada–Dunstan, Bram–Dunstan and
   Cora–Dunstan.
6. Press **Hand it in**. You've spent 5 pence, just as the innkeeper would, and earn three stars.

You can click or drag a villager, by figure or by name. To draw a stick yourself, drag from one face
to another, or click one and then the other. Press `?` for the keys.

Little Tally is the first of seven villages on the road. There's also a village of the day, and
there are random ones of 4 to 10 people. The address names the village, so you can send it to a
friend. “Where to tonight?” also lists any other village that has a count and isn't won, by size and
then number.

## The rules

### Counts, hints and webs

- A count costs a penny. An empty room or a repeated split is refused, and costs nothing.
- The notebook adds and subtracts your counts to find totals for smaller groups, and at last for
  single pairs. A pair is **settled** once its number of sticks is known. The notebook also
  foretells a count that it can work out, to save your penny, unless it's the one that a hint would
  suggest.
- A hint costs a penny, once until the next count or written sum. The innkeeper's lesson in Little
  Tally is free, and isn't a hint.
- You can hand in any web that isn't empty and fits every count. It's **all proved** if every pair
  is settled and drawn that way, and anything else is a **guess**.
- A web wins if it has the right number of sticks for every pair, and only then are you told who
  owes whom. Any other costs three pence, and the clerk answers it with one new count that it
  doesn't fit.
- Nothing changes a won game but starting over, which rubs out your counts, sums and web.
- The page asks before it hands in a guess, starts a village over, or hands a game to the notebook.

### Stars, later tries and quills

The score to beat is the number of counts that the innkeeper's hints take. A win earns three stars
for spending no more than that, two for up to a third more, rounded up, and otherwise one.

Once a village has been started over after a count or a win, every game there is a **later try**.
That earns stars only if its web is all proved, by the notebook or by your own sums. It isn't enough
that the counts leave only one web. A right guess still wins, but has no stars, and its pence aren't
offered as a score. The questions before starting over and before a guess warn of this. The second
also says how many pairs are settled, and so does the reckoning after it.

An all-proved win by hand, with no hint in that game, earns a **quill**, on any try. A village keeps
its best stars and its quill when it's started over.

### Keeping the notebook by hand

Every game begins with the notebook doing the sums, even after starting over. Until its first count
or hint, you can switch it to **by hand** and back. After that you can only hand it over to the
notebook, for good. Your sums stay when you do.

**Make a sum** by taking each count from −9 to 9 times. The page shows how many times each unsettled
pair is counted, and the total, less the sticks of the pairs already settled. Each of those has a
tick and its sticks, as in ✓3. **Write it down** is free, and goes in four steps by the unsettled
pairs that the sum still counts:

1. If all are counted negatively, every sign is turned round.
2. If some are added and others taken away, it settles nothing.
3. Otherwise, any pair that's counted more times than the total has no sticks.
4. If just one pair is then left, it has the total divided by its times.

In the game above, counts 1 and 2 less count 3 leave Ada–Bram counted twice, with a total of 4. So
that sum settles the pair at 2.

- A sum that settles nothing isn't written, and the page says why. A written sum is never read again
  to settle more, though you can make the same sum again.
- Findings, Pairs and the web's marks go by written sums alone, so Findings lists your sums in place
  of the totals to pin down. No count is foretold. The badge on a face, which shows how many of that
  villager's sticks are drawn, needs their own count.
- A hint sets out a sum if one count, or a pair's own three, would settle something. Those three are
  its two villagers alone and then together. Otherwise it suggests a count, even if some cleverer
  sum would do.

### No more for Finn

In a game by hand that isn't won, a villager whose badge is full, even at 0/0, and who has an
unsettled pair, gets a button at the top of the notebook. `N` goes to the first of them. A press
writes down that villager's own count as a sum, which settles all their unsettled pairs at none.
It's free, isn't a hint, and is like any other sum of yours from then on. Another sum that's half
made is kept.

A badge counts every stick that's drawn, but a guess proves nothing. So in these two cases nothing
changes, and the page says why:

- One of the villager's unsettled pairs has a stick drawn. That holds even if the guess is right, or
  if the sum would rule it out, since the button leaves every drawn stick as it is.
- Their settled pairs don't hold all their sticks, as when one that's ruled out fills the badge.

## Saved games

Each village's game, stars and quill are saved in the browser, in a text of their own. Only your
moves are saved. Loading repeats them without asking, and works out the counts again.

- A sum is saved as the number of times that it takes each count. One that takes a count which
  wasn't given, or settles nothing, is dropped on loading. One that takes a count more than nine
  times is damage.
- A village whose text can't be read starts afresh, stars and all. The page says so once, by name,
  and copies the text to a key under `sticks-across-the-room.unread/`. A tab that had already read
  the game plays on, and its next move there saves it again. If another tab starts it afresh first,
  the open tab gives back only the stars and quill.
- The first release kept every village in one text. Its games are moved to their own when the page
  opens, except where a village has one already, and then it's removed. Each game in it that can
  still be read is kept, and one that's unwon in a village with stars is a later try. If there's no
  telling which were lost, the page says that some saved games couldn't be read.
- If storage is full, the game goes on, with a warning. **A failed save is tried again** when you
  press “Try again”, make a move that's saved in any village, or go to another village, and when
  another tab saves a game. Making room isn't enough by itself, and closing or reloading the tab
  loses what's unsaved.
- Another tab's move replaces your game in that village, on whichever try that tab is on. If you had
  unsaved moves there, your tab says that they were dropped. **The village keeps the better of the
  two tabs' stars, and a quill that either earned.** Those are saved at once if there's room, and
  otherwise the warning stays.
- A tab that has missed another's moves in its village drops its own next move, says so, and shows
  the newer game. A move in one village never undoes a move in another.
- Clearing the browser's storage starts every village afresh, except one that an open tab has yet to
  save.

## Limits

- The notebook leaves out any sum that must be divided by more than 60. So with only random splits,
  about 7 in 100 games of ten villagers pass through a spell when the counts fix the whole web, but
  pairs are still shown as open. A later try goes by the notebook, and needs more counts then.
- **The notebook can miss what the counts force in a small village too.** In Notchley, only one web
  fits the six counts of Ada with each of the others, and of Dunstan with Bram and with Edith. Yet
  the notebook settles 0 of 10 pairs from them, so handing that web in is a guess.
- A notebook that's handed many counts at once can miss something that it would have found from one
  at a time. That happened in 1 of 400 games that were tried, but in over half of those with ten
  villagers and 45 random splits. Further counts put it right.
- An edited save's hints, fines, stars and quill are trusted, and so are which try it's on and who
  kept the notebook. Damage that leaves a readable save, such as a changed digit, can't be told from
  play.
- A tab that still runs a release from before games by hand takes a village that has one, or a
  quill, for damaged. It starts that village afresh in every tab. The stars and quill go too, unless
  a newer tab is open to give them back.
- A seal (a tick, plus or cross) sits on its own stick, clear of faces and of other pairs' sticks
  and seals, wherever its stick has room. It also keeps off names and badges if it can. **In a web
  that's too crowded for that, all that holds is that no stick covers a seal,** and that a click
  goes to the seal that shows. A seal may then lie on another stick, or even hide another seal. With
  just the real sticks, about 1 in 10 villages of nine or ten have a seal that touches another
  pair's stick, and none on the road does.
- **Two tabs that move in the same village at the same instant may lose one of the moves,** since a
  browser has no lock on its storage.
- A win in a first-release tab that was left open can be lost.
- “Risk it” hands in the web as it is by then, even if another tab has changed it.
- With forced colors, the inn has no floor, and the legend's “unsettled” and “spans the doorway”
  lines look alike.
- Drawing slows down in a web with several sticks on every pair.
- The village is dealt in the browser from the code in the address, so a determined player can peek.

## What's proved, and what's only tested

`stet prove` proves the claims that are named here. A proof is about calls that return. It says
nothing of what's on the screen, or of which values the page passes to a proved function.

### The brief's two rules

- **Every count is exactly the number of sticks with one half on each side,** including repeated
  debts between one pair. This is proved (`Village.count_across`, `Game.ask`).
- **A debt is marked as proved only when counts force it.** It's proved that everything in the
  notebook cites counts that the clerk really gave, and that no village could give those counts and
  contradict it. So a stick that's marked as proved is real, and a real one is never struck out.
  That holds for sums by hand and for edited saves too (`Fact`, `Notebook`, `Game.marks`, `replay`).

It's **only tested** that the page shows those counts, marks and findings, and that each Why? opens
the right note with all of its counts and its whole sum. The longest that's read back cites 41
counts. It's also only tested that those sums add up and cancel as their words say, in villages of 4
to 10.

### The notebook and its hints

It's **proved** that:

- When the notebook makes the sums, a pair's own three counts settle it, whatever was asked before
  (`Game`). The innkeeper then has a hint while any pair is unsettled, and it's never a count that
  has been given (`advise`).
- The list of proved debts has every one that the notebook has found, with counts that force it. A
  reason rests only on earlier ones, so Why? can't go in a circle (`proved_debts`, `Notebook`).
- A foretold count is the one that the clerk would give (`foresee`).

It's **only tested** that the search for deductions ends, doesn't panic, and finds anything more
than three counts give. One test has it clear a group that shares nothing, once that group and each
villager have been counted. It's also only tested that following the hints finishes a village of 4
to 10, in as many counts as the score to beat.

### Pence and handing in

It's **proved** that:

- Counts and wrong webs are priced as above, and until the win the clerk refuses no count that could
  tell you anything (`Game.can_ask`, `Game.ask`).
- The rules above decide which webs can be handed in, which are all proved, and which win. A wrong
  one gets a true count that it doesn't fit, and no other web could have given the counts of an
  all-proved one (`Game.hand_in`, `Game.is_all_proved`).
- The list of counts that a web doesn't fit has all of those, and no others (`Game.misfits`).
- No move changes the village, only starting over changes a won game, and who owes whom is hidden
  until the win (`Game`, `Game.revealed`).
- The page gets a yes before each of the three things that it asks about (app.stet). This rests on
  Stet's experimental model of a page.

The questions' words are **only tested**. So is the page's charging for hints, and so is the bill,
whose items add up because it leaves the answer to a wrong web out of its counts.

### Sums by hand

It's **proved** that:

- By hand, a pair is settled, or has a stick marked as proved or ruled out, only if a written sum
  settles it (`Game`, `Game.marks`). A sum settles only what the four steps give (`Written`,
  `write_sum`).
- A sum is free, and stays until the village is started over. Only “Write it down” and “No more
  for…” write one, and loading writes only those that were saved (`Game`, `replay`, app.stet).
- No game becomes one by hand after its first count or hint (`Game`).
- A hint never sets out a sum that would be refused, or suggests a count that has been given
  (`advise_by_hand`).
- A villager has a “No more for…” button just when the rule says, as long as their own count is
  found (`offers`). A press is free, isn't a hint, and changes no drawn stick or what's known of its
  pair. It adds one sum, which settles the villager's unsettled pairs at none and changes no other,
  unless it's refused or the notebook keeps the game. Then it does nothing (`finish_off`).

That the counts force each number that a sum settles is **checked every time** that one is written.
These are **only tested**:

- That check passes. A sum has the right total and times, and settles all that the four steps give.
  Sums are compared with a plain model, in villages of 4 to 10.
- A villager's own count is found, and a press is refused only for its two reasons, with the right
  one given. Runs of presses are compared with a plain model too, and after a reload.
- Hints finish a village of 4 to 10, and suggest no count while one count or a pair's own three
  would settle something.
- No count is foretold, a badge needs its own count, and handing over unsettles no pair.

### Stars and quills

It's **proved** that:

- A win earns the stars that the rules give, on a first try or a later one (`stars`,
  `Visit.stars_for`). Starting over leads to a later try just when they say (`Saves.start_over`).
- A quill is earned just when they say (`Game.earns_quill`). Neither saving nor starting over takes
  away a star or a quill (`Saves.keep`, `Saves.start_over`).
- No quill, and no star on a later try, is gained while the game's counts leave room for another web
  (`Saves.keep`).

It's **only tested** that the page records each hint that it shows, and that the questions, the
reckoning and the challenge say the right thing of a later try.

### Saves

The proofs are about the copy that a tab holds in memory, so a game can still be lost in the ways
that are given above. It's **proved** that:

- Saving a game or starting it over changes no other village. Either is refused just when the tab
  has found that village's save changed since the game that it was showing (`Saves.keep`,
  `Saves.start_over`).
- Whatever a village's text holds, reading it changes no other village, and writing it touches no
  other village's key (`Shelf.read`, `Shelf.write`). Bringing in an old save replaces no game that
  the page has read (`Shelf.bring_in`).
- Reading what another tab has saved never takes away a star or a quill, and the village is marked
  as unsaved if it has more than was stored (`Shelf.read`, `Shelf.take_in`).
- However a save has been edited, every count that it loads is true of its village. Loading drops no
  saved hint or fine, and hands in only a web that's saved as won (`replay`).
- The list of other begun villages has just those with a count and no win, in order (`Saves.begun`).

The rest of “Saved games” is **only tested**, beginning with whether the browser stores that copy
and gives it back. Random runs of two tabs, with races and full storage, check that stars are
written back and that a tab says just when its unsaved moves are dropped. It's also only tested that
the begun villages that are left off the list are the road's and today's.

That a code always deals the same village is only tested too. The road's seven are written out, and
a thousand of each size are fingerprinted. Saves and links rely on this, so never change those tests
to pass.

### The screen

Nothing here is proved. These are **only tested**:

- Dragging, touch and the keys work, and the page fits a phone.
- A press in the inn moves whoever shows at that spot. It's read from pictures of the road's
  villages, at seven screen sizes.
- Seals keep clear as “Limits” says, in villages of 4 to 10 with up to eight more sticks drawn, and
  a click on one goes to its own pair.
- Only an earned star is solid, and with forced colors the text and a guessed stick stand out.
  That's measured through one game in Notchley, on Chromium's light and dark themes.
- “Where to tonight?” opens with no card in focus. How its rings look was only checked by eye.

A few more things are **checked at run time**: indexes and arithmetic that the compiler couldn't
prove safe, that a village's sticks are between its own people, that a sum under Why? has the limits
that it uses, and that no move takes back a count, a hint, a fine or a win.

## The code

It's all in site/src. The search for deductions only proposes sums, and so does the player. A small
proved core checks each one, and is the only code that can make a `Fact`.

| Part | Files |
|-|-|
| The village and the game | sticks, village, puzzle, tour, game, by_hand, finishing, drawing, innkeeper |
| What's saved | saves, shelf, old_saves |
| The proved core | fact, sums, notebook |
| The search | deduce, narrowing, grouping, leads, reach, solving, algebra |
| What's said | wording, sum_wording, score_wording, coaching, news |
| What's shown | findings, working, cast, ring, seals |
| The state | play, draft, pencil, address |
| The views | app, rooms, scenery, figures, counter, keeper, summing, finish_bar, board, web, pages, ledger, pair_grid, why, ending, honors, villages, notices, help, names |

Most tests are named after the file that they test. Those that cross several are named after their
subject.

| Subject | Files that end in .tests |
|-|-|
| What a game earns | tries, quills |
| Saving | reloading, full_storage, damaged_saves, earlier_releases |
| Several tabs | two_tabs, falling_behind, same_instant |
| What the tests share | helpers has villages and games, steps works the page, and every_move makes each kind of move |

A spec function or a test's plain model is kept apart from the code that it checks, however alike
they look. A change has to pass these two commands. The scripts in test/ check pictures of the built
page, and need Python 3 and Chromium.

    stet prove --thorough
    stet test --thorough --scripts

The page uses Stet's look, icons, dialogs, tabs, toasts, tooltips, shortcuts, list keys, undo and
data table, and the dragging helper from extra/sortable. It leaves two parts that might have fitted.
`Sortable` puts rows in order, and villagers keep their own spot in either room. The Pairs page and
a sum's pairs aren't data tables, since they're triangles with no rows to sort or filter. Nor are a
sum's counts, which are a list of controls that the arrow keys move through. It also leaves
`storage.slot` and `storage.records`, for the reasons at the top of shelf.stet.
