# Reviews

## 2027-01-09, at 4f74cbd

**No bug found.** Five gaps are listed below for the owner to decide.

### What I tried

All of it was on the built page in Chromium, apart from the second item.

- 97 games of random moves in villages of 4 to 10, by hand and by the notebook, with reloads and a
  second tab. After each of some 7,000 moves, I compared the page with a model written from the
  README: counts, marks, badges, sums, “No more for…”, hints, the purse, hand-ins and the quill.
- 14,000 games of the rules alone, each with random counts and then hints to the end. Every one
  finished, was the same when replayed, and had sums under Why? that add up.
- Ten villagers with up to all 511 counts. The slowest load took about a second.
- Double clicks and taps at seven screen sizes, keys while a dialog is open, Back during each of the
  three questions, abandoned drags, undo, odd links, and the day's village in three time zones.
- Storage that's full, blocked or cut short, and a changed digit, which goes unnoticed as the README
  says. Two tabs scripted to count in the same millisecond lost one count in 10 of 10 tries, which
  it also says. A person couldn't be that quick.

### Gaps for the owner to decide, worst first

1. **A tab that runs a release from before games by hand wipes such a game, with its stars and
   quill.** Win Little Tally by hand with three stars and a quill, and then open the release of
   b4d4dff at the same address, in any village. The first tab drops to a new game at 0 pence, and
   doesn't say why. Only the old tab has a notice. The text is set aside, but nothing on the page
   brings it back. An old tab that was simply left open does it too: the switch to by hand turned
   itself off. The README's limit says only that such a release takes the village for a damaged one.

2. **A later try can get no stars though its counts do prove the whole web, even with five
   villagers.** In Notchley, count Ada and start over. Count Ada with Dunstan (2), Ada with Edith
   (2), Dunstan with Edith (4), Ada with Bram (3), Bram with Dunstan (5) and Ada with Cora (4). A
   full search shows that only the real web fits these, but the notebook settles 0 of 10 pairs.
   Handing it in for 6 pence, against the innkeeper's 8, earns no stars, and the page says “your
   counts have to prove the whole web”. The question does warn first. The notebook fell short in 2
   of 200 such games in Notchley. The README's limits give this only for ten villagers, where I saw
   its 7 in 100.

3. **Handing over after very many large splits misses far more often than the README's 1 in 400.**
   In Great Reckoning, after 45 random splits by hand, the notebook settled fewer pairs than it does
   from the same counts one at a time in 24 of 40 games. In 16 of them it settled none in place of
   all 45. After 40 splits that was 1 game of 40, and after 25 or 35 it was none. These counts show
   it, and three more hints and counts, for 6 pence, put it right:

       DHJ EIJ CF BCFIJ DF ACD ADEGI BCDGH AFGHJ BEGHI DFHJ BCGIJ BCEH CFJ CEFGJ CDGH BEGH BCDI CHJ
       ADI ACDHJ ABDGI CDEI CEFI BCDFI ABDEG ABI BDGHI EF ACDJ BDEG ACH CEFGH ADEI BCDGJ BDHJ CGHI
       BCDIJ CEHI BCFJ AB AFI BHIJ CEF FHI

4. **A tab that has read a game plays on after damage only until another tab opens.** With Notchley
   open at two counts and three stars, cut its saved text short. The tab plays on, as the README
   says. Before its next move, open Little Tally in a second tab. The first tab loses its counts and
   stars, though it had a good copy, and only the second has a notice.

5. **“Risk it” hands in the web as it is then, which may not be the one that was asked about.** In
   Notchley draw the real web with no counts, and press “Hand it in”. In a second tab, add Ada–Bram.
   “Risk it” in the first then hands in the changed web, and costs 3 pence.

## 2027-01-09, at bd49311

**One bug found,** which is small and loses nothing. Four more gaps are listed for the owner.

### What I tried

I looked where the review above didn't. All but the last item was on the built page in Chromium.

- Whether each control is what a click on it reaches, at eleven sizes from 320 to 2560 wide, and
  the same for each villager's name and each stick's seal. Also dark mode and high contrast.
- 939 Why? dialogs in 70 games of 4 to 10 villagers, a third of them handed over, followed up to
  four deep. I checked each from its words alone against the real web, and all were right.
- The Counts page and its sorting, Caps Lock, Ctrl and Alt, Enter held down on each of the three
  questions, two fingers at once, other mouse buttons, and Back in the middle of a drag.
- A script that's slow to load, a tab that's frozen or comes back from Back's cache, 1,000 begun
  villages, and a save made by a real build of the first release (13fc58e).
- The rules alone, in 5,100 games on the road. Every hint that promised to settle a pair did, and
  no “Save your penny” put off a count that would have settled one. The innkeeper finished 28,000
  more villages, among them the next 4,000 days'.

### Bug

1. **Clicking a villager's name in the inn can move somebody else.**
   - Input: open Great Reckoning (`?village=10-3`) at 1280 by 800, and click the middle of the
     label “Cora”, which is in plain view under her feet.
   - Right answer: Cora goes to the porch. The README says to click or drag villagers between the
     rooms, and the same click on her name moves her in Notchley, and on a phone.
   - What it did: Dunstan went to the porch, and Cora stayed. Dragging the name carries him too,
     and so does a tap at 768 by 1024. A player who doesn't notice pays a penny for his count (3)
     in place of hers (1), and can't take it back.
   - How far it goes: there, the middle of “Ada” moves Bram, “Edith” Finn, “Greta” Hugh and
     “Isolde” Jory. No part of the label works for Cora, Edith, Greta or Isolde. Five names go
     wrong in Arrears Green, and two or three in Much Borrowing. In a village of seven, such as the
     day's, the middles work, but about two thirds of “Cora” and “Edith” belong to a neighbor. It's
     much the same at 1366 by 768 and 1920 by 1080. Clicking the middle of a figure works.

### Gaps for the owner to decide, worst first

1. **A win in a first-release tab that was left open is thrown away, with no notice.** In that
   release, count Ada in Notchley. Open today's release in a second tab, and the first drops to 0
   pence. Win Notchley in the first tab, for three stars, and reload it. The game is back at its
   one count with no stars, and the win isn't set aside. The README does say that a village with a
   text of its own is left alone, but not that stars can be lost by it.

2. **A win that couldn't be saved is lost when another tab moves, and the warning just goes.** Open
   Notchley in two tabs, count Ada, and fill the storage. Win it in the first tab, which warns that
   it couldn't save. Make room, and count Cora in the second. The first drops to that game, its
   three stars are gone, and neither tab says so. The README says that a game “is saved once
   there's room”, but that waits for the first tab's next move or its “Try again”.

3. **In high contrast, unearned stars look earned.** With `forced-colors: active` and no saves of
   their own, the other villages under “Where to tonight?” each show three solid stars. So does the
   reckoning of a later try's guess, above “This guess earns no stars”.

4. **Where two sticks cross, one's seal can pass for the other's.** In Hazel End count Bram, Finn,
   and the two together, draw what's proved, and guess Ada–Cora. Bram–Finn's green tick sits
   exactly on the guess, though the two sticks still look different. If Ada–Cora is proved too,
   its “+” is wholly hidden, and clicking there only ever draws Bram–Finn. Seals are partly or
   wholly covered in Owing-on-Wye and Arrears Green as well.
