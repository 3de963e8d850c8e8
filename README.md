# Sticks Across the Room

A game of deduction. Every debt in the village is a split stick, with one half held by each party.
You divide the villagers between the tavern and the porch, and the clerk says only how many sticks
have a half in each room. From those counts, work out who has dealings with whom.

    stet run --watch    # serves it at http://127.0.0.1:8080 (needs Node 22.15 or later)
    stet release        # writes the site to site/dist

It's written in Stet. Stet's pages are experimental, and this one has been tried only in Chromium.

## How to play

1. Click or drag villagers between the rooms, and **ask the clerk**.
2. Read the **notebook**. It adds and subtracts your counts to find totals for smaller groups, and
   at last for single pairs. **Why?** shows the sum behind any line, and the counts that force it.
3. **Draw** a stick by dragging from one face to another, or by clicking one and then the other.
4. **Hand the web in** once it fits every count. It needn't be proved, if you're willing to guess.

The innkeeper teaches you in the first of seven villages. There's also a village of the day, and
random ones of 4 to 10 people. The address names the village, so you can send it to a friend.
Press `?` for the keys.

## The rules that it keeps

From the brief, and **proved** by `stet prove`:

- **Every count is exactly the number of sticks with one half on each side,** including repeated
  debts between one pair (`Village.count_across`, `Game.ask`).
- **A debt is marked as proved only when counts force it.** Everything in the notebook cites counts
  that the clerk really gave, and no village at all could give those counts and contradict it
  (`Fact`, `Notebook`, `Game.marks`).

Also **proved**:

- A stick that's marked as proved is a real one, and a real one is never struck out.
- A web that can be handed in wins if, and only if, it has the right number of sticks for every pair.
- The list of who owes whom is empty until the game is won.

The proofs are about calls that return, and say nothing of what's drawn. These are **only tested**:

- That the notebook finds anything. Counting two villagers alone and then together settles their
  pair, and following the hints settles a whole village. The notebook never guesses, but it can miss
  something that the counts do force.
- That the page shows the proved counts and marks, and that the sums under Why? add up and cancel
  as their words say.
- A count or a hint costs a penny. An empty room or a repeated split is refused, and costs nothing.
  A wrong web costs three pence, and is answered with a count that it doesn't fit.
- Three stars are for spending no more than the innkeeper, who plays from the notebook alone, and
  two are for up to a third more, rounded up. Starting over keeps your best stars.
- Each village's game is saved in the browser and shared between tabs. Only moves are saved, and
  the counts are worked out again.
- Dragging, touch, the keys, and fitting a phone.

The village is dealt in the browser from the code in the address, so a determined player can peek.

## The code

It's all in site/src. The search for deductions only proposes sums. A small proved core checks each
one, and is the only code that can make a `Fact`.

| Part | Files |
|-|-|
| The village and the game | sticks, village, puzzle, tour, game, drawing, innkeeper, saves |
| The proved core | fact, sums, notebook |
| The search | deduce, narrowing, grouping, leads, reach, solving, algebra |
| What's said and shown | findings, working, wording, coaching, cast, ring |
| The state | play |
| The views | app, rooms, scenery, figures, counter, board, web, pages, ledger, pair_grid, why, ending, villages, help, names |

It uses Stet's look, icons, dialogs, tabs, toasts, tooltips, shortcuts, undo and data table, and the
dragging helper from extra/sortable. It leaves two parts that might have fitted. `Sortable` puts
rows in order, and villagers keep their own spot in either room. The Pairs page isn't a data table,
since it's a triangle of buttons with no rows to sort or filter.
