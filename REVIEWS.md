# Reviews

## 2027-01-09, at 4f74cbd

**No bug found.** Five gaps are listed below for the owner to decide.

### What I tried

All of it was on the built page in Chromium, apart from the second item.

- 97 games of random moves in villages of 4 to 10, by hand and by the notebook, with reloads and a
  second tab. After each of some 7,000 moves, I compared the page with a model written from the
  README: counts, marks, badges, sums, “No more for…”, hints, the purse, hand-ins and the quill.
- 14,000 games of the rules alone, each with random counts and then hints to the end. Every one
  finished, was the same when replayed, and had sums under Why? that add up.
- Ten villagers with up to all 511 counts. The slowest load took about a second.
- Double clicks and taps at seven screen sizes, keys while a dialog is open, Back during each of the
  three questions, abandoned drags, undo, odd links, and the day's village in three time zones.
- Storage that's full, blocked or cut short, and a changed digit, which goes unnoticed as the README
  says. Two tabs scripted to count in the same millisecond lost one count in 10 of 10 tries, which
  it also says. A person couldn't be that quick.

### Gaps for the owner to decide, worst first

1. **A tab that runs a release from before games by hand wipes such a game, with its stars and
   quill.** Win Little Tally by hand with three stars and a quill, and then open the release of
   b4d4dff at the same address, in any village. The first tab drops to a new game at 0 pence, and
   doesn't say why. Only the old tab has a notice. The text is set aside, but nothing on the page
   brings it back. An old tab that was simply left open does it too: the switch to by hand turned
   itself off. The README's limit says only that such a release takes the village for a damaged one.

2. **A later try can get no stars though its counts do prove the whole web, even with five
   villagers.** In Notchley, count Ada and start over. Count Ada with Dunstan (2), Ada with Edith
   (2), Dunstan with Edith (4), Ada with Bram (3), Bram with Dunstan (5) and Ada with Cora (4). A
   full search shows that only the real web fits these, but the notebook settles 0 of 10 pairs.
   Handing it in for 6 pence, against the innkeeper's 8, earns no stars, and the page says “your
   counts have to prove the whole web”. The question does warn first. The notebook fell short in 2
   of 200 such games in Notchley. The README's limits give this only for ten villagers, where I saw
   its 7 in 100.

3. **Handing over after very many large splits misses far more often than the README's 1 in 400.**
   In Great Reckoning, after 45 random splits by hand, the notebook settled fewer pairs than it does
   from the same counts one at a time in 24 of 40 games. In 16 of them it settled none in place of
   all 45. After 40 splits that was 1 game of 40, and after 25 or 35 it was none. These counts show
   it, and three more hints and counts, for 6 pence, put it right:

       DHJ EIJ CF BCFIJ DF ACD ADEGI BCDGH AFGHJ BEGHI DFHJ BCGIJ BCEH CFJ CEFGJ CDGH BEGH BCDI CHJ
       ADI ACDHJ ABDGI CDEI CEFI BCDFI ABDEG ABI BDGHI EF ACDJ BDEG ACH CEFGH ADEI BCDGJ BDHJ CGHI
       BCDIJ CEHI BCFJ AB AFI BHIJ CEF FHI

4. **A tab that has read a game plays on after damage only until another tab opens.** With Notchley
   open at two counts and three stars, cut its saved text short. The tab plays on, as the README
   says. Before its next move, open Little Tally in a second tab. The first tab loses its counts and
   stars, though it had a good copy, and only the second has a notice.

5. **“Risk it” hands in the web as it is then, which may not be the one that was asked about.** In
   Notchley draw the real web with no counts, and press “Hand it in”. In a second tab, add Ada–Bram.
   “Risk it” in the first then hands in the changed web, and costs 3 pence.
