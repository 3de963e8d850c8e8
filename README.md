# Sticks Across the Room

A game of deduction. Every debt in the village is a split stick, with one half held by each party.
You divide the villagers between the tavern and the porch, and the clerk says only how many sticks
have a half in each room. From those counts, work out who has dealings with whom.

    stet run --watch    # serves it at http://127.0.0.1:8080 (needs Node 22.15 or later)
    stet release        # writes the site to site/dist

It's written in Stet. Stet's pages are experimental, and this one has been tried only in Chromium.

## How to play

1. Click or drag villagers between the rooms, by figure or by name, and **ask the clerk**.
2. Read the **notebook**. It adds and subtracts your counts to find totals for smaller groups, and
   at last for single pairs. **Why?** shows the sum behind any line, and the counts that force it.
   Or keep it **by hand**, and make the sums yourself.
3. **Draw** a stick by dragging from one face to another, or by clicking one and then the other.
4. **Hand the web in** once it fits every count. It needn't be proved, if you're willing to guess.

The innkeeper teaches you in the first of seven villages. There's also a village of the day, and
random ones of 4 to 10 people. The address names the village, so you can send it to a friend.
Any other village that has a count and isn't won is listed under “Where to tonight?”. Press `?` for
the keys.

Once a village has been started over after a count or a win, every game there is a **later try**.
That earns stars only if every pair is settled, by the notebook or by your own sums. It isn't enough
that the counts leave only one web. A right guess still wins, but has no stars, and its pence aren't
offered as a score. The questions before starting over and before a guess warn of this. The second
also says how many pairs are settled, and so does the reckoning after it. In a save from the first
release, a village with stars and an unwon game is on a later try.

## Keeping the notebook by hand

Every game begins with the notebook doing the sums. Until its first count or hint, you can switch it
to **by hand** and back. After that you can only hand it over to the notebook, for good, and the
page asks first. Your sums stay when you do. Starting over rubs them out, and offers the choice again.

**Make a sum** by taking each count from −9 to 9 times. The page shows how many times each unsettled
pair is counted, and the total, less the sticks of the pairs already settled. Each of those has a
tick and its sticks, as in ✓3. **Write it down** is free, and goes by the unsettled pairs that the
sum still counts:

1. If all are counted negatively, every sign is turned round.
2. If some are added and others taken away, it settles nothing.
3. Otherwise, any pair that's counted more times than the total has no sticks.
4. If just one pair is then left, it has the total divided by its times.

A sum that settles nothing isn't written, and the page says why. A written sum stays, and is never
read again to settle more, though you can make the same sum again.

- Findings, Pairs and the web's marks go by written sums alone, so Findings lists your sums in place
  of the totals to pin down. No count is foretold, and a face's badge needs that villager's own count.
- A web is all proved only if written sums settle every pair. Anything else is a guess.
- A hint costs a penny, once until the next count or written sum. It sets out a sum if one count, or
  a pair's own three, would settle something. Otherwise it suggests a count, even if some cleverer
  sum would do. The innkeeper's lesson in Little Tally is free, and isn't a hint.
- An all-proved win by hand, with no hint in that game, earns a **quill**, on any try. It's kept as
  stars are.

### No more for Finn

A villager whose badge is full, even at 0/0, and who has an open pair, gets a button at the top of
the notebook. `N` goes to the first of them. A press writes down that villager's own count as a sum,
which settles all their open pairs at none. It's free, isn't a hint, and is like any other sum of
yours from then on. Another sum that's half made is kept. There are no buttons once the game is won
or handed over.

A badge counts every stick that's drawn, but a guess proves nothing. So the page says why it can't
be done, and nothing changes, if:

- one of the villager's open pairs has a stick drawn. That holds even if the guess is right, or if
  the sum would rule it out, since the button leaves every drawn stick as it is.
- or their settled pairs don't hold all their sticks, as when one that's ruled out fills the badge.

## Saved games

Each village's game, stars and quill are saved in the browser, in a text of their own.

- A sum is saved as the number of times that it takes each count, and is worked out again on
  loading. One that takes a count which wasn't given, or settles nothing, is dropped. One that takes
  a count more than nine times is damage.
- A village whose text can't be read starts afresh, stars and all. The page says so once, by name,
  and copies the text to a key under `sticks-across-the-room.unread/`. A tab that had already read
  the game plays on, and its next move there saves it again. If another tab starts it afresh first,
  the open tab gives back only the stars and quill.
- The first release kept every village in one text. Its games are moved to their own when the page
  opens, except where a village has one already, and then it's removed. Each game in it that can
  still be read is kept. If there's no telling which were lost, the page says that some saved games
  couldn't be read.
- If storage is full, the game goes on, with a warning. **A failed save is tried again** when you
  press “Try again”, make a move that's saved in any village, or go to another village, and when
  another tab saves a game. Making room isn't enough by itself, and closing or reloading the tab
  loses what's unsaved.
- Another tab's move replaces your game in that village, on whichever try that tab is on. If you had
  unsaved moves there, your tab says that they were dropped. **The village keeps the better of the
  two tabs' stars, and a quill that either earned.** Those are saved at once if there's room, and
  otherwise the warning stays.
- Clearing the browser's storage starts every village afresh, except one that an open tab has yet to
  save.
- A move in one village never undoes a move in another. **Two tabs that move in the same village at
  the same instant may still lose one of the moves,** since a browser has no lock on its storage.

## Limits

- The notebook leaves out any sum that must be divided by more than 60. So with only random splits,
  about 7 in 100 games of ten villagers pass through a spell when the counts fix the whole web, but
  pairs are still shown as open. A later try goes by the notebook, and needs more counts then.
- **The notebook can miss what the counts force in a small village too.** In Notchley, only one web
  fits the six counts of Ada with each of the others, and of Dunstan with Bram and with Edith. Yet
  the notebook settles 0 of 10 pairs from them, so handing that web in is a guess.
- A notebook that's handed many counts at once can miss something that it would have found from one
  at a time. That happened in 1 of 400 games that were tried, but in over half of those with ten
  villagers and 45 random splits. Further counts put it right.
- An edited save's hints, fines, stars and quill are trusted, and so are which try it's on and who
  kept the notebook. Damage that leaves a readable save, such as a changed digit, can't be told from
  play.
- A tab that still runs a release from before games by hand takes a village that has one, or a
  quill, for damaged. It starts that village afresh in every tab. The stars and quill go too, unless
  a newer tab is open to give them back.
- A seal (a tick, plus or cross) sits on its own stick, clear of faces and of other pairs' sticks
  and seals, wherever its stick has room. It also keeps off names and badges if it can. **In a web
  that's too crowded for that, all that holds is that no stick covers a seal,** and that a click
  goes to the seal that shows. A seal may then lie on another stick, or even hide another seal. With
  just the real sticks, about 1 in 10 villages of nine or ten have a seal that touches another
  pair's stick, and none on the road does.
- A win in a first-release tab that was left open can be lost.
- “Risk it” hands in the web as it is by then, even if another tab has changed it.
- With forced colors, the inn has no floor, and the legend's “unsettled” and “spans the doorway”
  lines look alike.
- Drawing slows down in a web with several sticks on every pair.
- The village is dealt in the browser from the code in the address, so a determined player can peek.

## The rules that it keeps

From the brief, and **proved** by `stet prove`:

- **Every count is exactly the number of sticks with one half on each side,** including repeated
  debts between one pair (`Village.count_across`, `Game.ask`).
- **A debt is marked as proved only when counts force it.** Everything in the notebook cites counts
  that the clerk really gave, and no village at all could give those counts and contradict it
  (`Fact`, `Notebook`, `Game.marks`).

Also **proved**, about the notebook:

- A stick that's marked as proved is a real one, and a real one is never struck out (`Game.marks`).
- When the notebook makes the sums, counting two villagers alone and then together settles their
  pair, whatever was asked before (`Game`).
- In such a game, the innkeeper has a hint for as long as any pair is unsettled, and it's never a
  count that has been given (`advise`).
- The list of proved debts has every one that the notebook has found, each with counts that force
  it. A reason rests only on earlier ones, so Why? can't go in a circle (`proved_debts`, `Notebook`).
- A count that the notebook foresees is the one that the clerk would give (`foresee`).
- A web is all proved if, and only if, every pair is settled and drawn that way. No other web could
  then have given the counts (`Game.is_all_proved`).

And about a game by hand:

- **A pair is settled, or has a stick marked as proved or ruled out, only if a written sum settles
  it** (`Game`, `Game.marks`).
- A written sum settles only what the four steps above give (`Written`, `write_sum`). Working out
  its total, and how many times it counts each pair, is only tested.
- **No sum, even in an edited save, marks anything that the counts don't force** (`Fact`,
  `Game.marks`, `replay`). That the counts force each number that a sum says it settles is checked
  every time that one is written, by “No more for…” too. That the check always passes is only tested.
- **A quill is gained only by a win with no hint, in which written sums settle every pair,** and whose
  counts leave room for no other web. Every all-proved win by hand with no hint gains one, and neither
  saving nor starting over takes one away (`Game.earns_quill`, `Saves.keep`, `Saves.start_over`).
  That the page records each hint that it shows is only tested.
- Writing a sum is free, and a written sum stays until the village is started over. Only “Write it
  down” and “No more for…” write one, and loading a game writes only those that it had saved
  (`Game`, `replay`, app.stet).
- **“No more for…” is free, isn't a hint, and changes no drawn stick or what's known of its pair.**
  It does nothing to a game that the notebook keeps, or when it's refused (`finish_off`).
- A press that isn't refused adds one sum, which settles each of the villager's open pairs at none
  and changes no other (`finish_off`). Which presses are refused is only tested.
- A villager has a button only if the game is by hand and unwon, their badge is full, and they have
  an open pair (`offers`). They always have one then, as long as their own count is found. Finding
  it is only tested.
- After its first count or hint, a game can't be switched to by hand (`Game`).
- A hint never sets out a sum that would be refused, or suggests a count that has been given
  (`advise_by_hand`).

And about the game:

- No move changes the village, and only starting over changes a game that's won. The list of who
  owes whom is empty until the win (`Game`, `Game.revealed`).
- Until the game is won, a web can be handed in if it isn't empty and fits every count. It wins if,
  and only if, it has the right number of sticks for every pair. Any other costs three pence, and
  is answered with one new, true count that it doesn't fit (`Game.hand_in`).
- The list of counts that a web doesn't fit has all of those, and no others (`Game.misfits`).
- A count costs a penny. An empty room or a repeated split is refused and costs nothing, and until
  the game is won the clerk refuses no count that could tell you anything (`Game.can_ask`,
  `Game.ask`).
- Three stars are for spending no more than the score to beat, and two are for up to a third more,
  rounded up. A first try's win earns them, and a later try's does if, and only if, its web is all
  proved (`stars`, `Visit.stars_for`). That goes by the pairs that are settled on the page, so it
  isn't always enough that the counts leave only one web.
- **A later try gains no star while its own counts leave room for another web** (`Saves.keep`).
  Starting over leads to a later try just when there has been a count, a win or a later try already
  (`Saves.start_over`).
- The page needs a yes before it starts a village over, hands a game over to the notebook, or hands
  in a web that isn't all proved (app.stet). Loading a game repeats its saved moves without asking.
  What the question says is only tested, and a yes applies to the game as it is by then, even if
  another tab has changed it. This rests on Stet's experimental model of a page.

And about saves. **What's proved of keeping games, stars and quills is about the copy that a tab
holds in memory.** That the browser stores that copy and gives it back is only tested, and “Saved
games” and “Limits” above say how one can still be lost.

- **Saving a game or starting it over changes no other village's game or stars,** and takes away
  none of its own stars. Either is refused if, and only if, the tab has found that village's save
  changed since the game that it was showing (`Saves.keep`, `Saves.start_over`).
- Whatever a village's own text holds, reading it changes no other village, and writing it touches
  no other village's key (`Shelf.read`, `Shelf.write`). Bringing in an old save replaces no game that
  the page has read (`Shelf.bring_in`).
- **Reading what another tab has saved never takes away a star or a quill.** The village gets the
  better stars and either's quill, and is marked as unsaved if that's more than was stored
  (`Shelf.read`, `Shelf.take_in`).
- However a save has been edited, every count in the game that it loads is true of its village.
  Loading drops no saved hint or fine, and hands in only a web that's saved as won (`replay`).
- The list of other begun villages has just those whose game has a count and isn't won, in order of
  size and then number (`Saves.begun`). That the ones it leaves out are the road's and today's is
  only tested.

### Where the proofs stop

They're about calls that return. That the search for deductions ends, and doesn't panic, is only
tested. They say nothing of what's shown on the screen, or of which values the page passes to the
proved functions. These are **only tested**:

- That the page shows the proved counts, marks and findings, and that each Why? opens the right
  note, with all of its counts and its whole sum. The longest that's read back cites 41 counts.
- That the sums under Why? add up and cancel as their words say, in villages of 4 to 10.
- That the notebook finds anything more than a pair's three counts give. It never guesses, but it
  can miss something that the counts do force, most of all after many large splits.
- That once everyone has been counted alone, counting a group that shares nothing clears its pairs.
- That the clerk will take each hint, so that following them finishes a village of 4 to 10, and
  that the score to beat is the number of counts that takes.
- That a hint costs a penny, and only once until the next count or written sum.
- That a sum by hand settles all that the four steps give, and has the right total. It's compared
  with a plain model, in villages of 4 to 10.
- That by hand, following hints finishes a village of 4 to 10, and none suggests a count while one
  count or a pair's own three would settle something.
- That by hand, no count is foretold, and a badge needs its villager's own count.
- That “No more for…” is refused only for its two reasons, and gives the right one. Runs of presses
  are compared with a plain model, in villages of 4 to 10, and are the same after a reload.
- That handing over leaves every settled pair settled.
- That the items on the bill add up. The answer to a wrong web isn't listed among its counts.
- That a code always deals the same village. The road's seven are written out, and a thousand of
  each size are fingerprinted. Saves and links rely on this, so never change those tests to pass.
- That each village's game is saved in the browser and shared between tabs, and is the same after a
  reload. Only moves are saved, and the counts are worked out again.
- That a tab which has missed another's moves in its village drops its own next move, says so, and
  shows the newer game.
- That a damaged old save gives up its other games, that damage is told once and set aside, and
  that an old save's villages are on the right try.
- That a game goes on while storage is full, and is saved at the first new try that has room.
- That stars and a quill which another tab's save lacks are written back, and that a tab says so just
  when its unsaved moves are dropped. Runs of two tabs are drawn, with races and full storage.
- That the questions, the reckoning and the challenge say the right thing of a later try.
- Dragging, touch, the keys, and fitting a phone.
- That a press in the inn moves whoever shows at that spot. It's read from pictures of the road's
  villages, at seven screen sizes.
- That each seal is clear wherever its stick has room, in villages of 4 to 10 with up to eight more
  sticks drawn, and that a click on a seal goes to its own pair.
- That only an earned star is solid, and that with forced colors, light or dark, the text and a
  guessed stick stand out. It's measured through one game in Notchley, on Chromium's two themes.
- That “Where to tonight?” opens with no card in focus. How its rings look was only checked by eye.

Some things are **checked at run time**: indexes and arithmetic that the compiler couldn't prove
safe, that a village's sticks are between its own people, that a sum under Why? has the limits that
it uses, and that no move takes back a count, a hint, a fine or a win.

## The code

It's all in site/src. The search for deductions only proposes sums, and so does the player. A small
proved core checks each one, and is the only code that can make a `Fact`.

| Part | Files |
|-|-|
| The village and the game | sticks, village, puzzle, tour, game, by_hand, finishing, drawing, innkeeper |
| What's saved | saves, shelf, old_saves |
| The proved core | fact, sums, notebook |
| The search | deduce, narrowing, grouping, leads, reach, solving, algebra |
| What's said and shown | findings, working, wording, coaching, cast, ring, seals |
| The state | play |
| The views | app, rooms, scenery, figures, counter, keeper, summing, finish_bar, board, web, pages, ledger, pair_grid, why, ending, villages, help, names |

The scripts in test/ check pictures of the built page, and need Python 3 and Chromium.

It uses Stet's look, icons, dialogs, tabs, toasts, tooltips, shortcuts, list keys, undo and data
table, and the dragging helper from extra/sortable. It leaves two parts that might have fitted.
`Sortable` puts rows in order, and villagers keep their own spot in either room. The Pairs page and
a sum's pairs aren't data tables, since they're triangles with no rows to sort or filter. Nor are a
sum's counts, which are a list of controls that the arrow keys move through. It also leaves
`storage.slot` and `storage.records`, for the reasons at the top of shelf.stet.
