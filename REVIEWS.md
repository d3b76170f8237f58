# Reviews

## 2027-01-08, at 8f11628

One small bug, and five gaps for the owner to decide. Nothing that was tried called a pair good before
both of its wires had arrived in place. The cases use the standard chart.

### What was tried

- 600 made-up cables with known faults, on two charts, following the callouts to the end. Every list
  gave the faults that were put in, with neighboring silent stretches joined, and no run or bundle was
  wrongly Confirmed on the way.
- 600 pairs with 300 lines, wired in 13 ways, such as all reversed, shifted or scrambled. A tap, opening
  Repairs and marking a repair each took under half a second in Chromium.
- Odd typed pairs and reasons, marking a fault in parts, and marking beside a write-off.
- Double taps on the pad, Restore, Remove and the resplice question, by mouse and by touch. Keys while a
  dialog is open. Twelve sessions of random steps.
- Full storage, a saved cable cut short, a killed browser, the built site with its server stopped, and
  printing to a PDF in dark mode.

### Bugs

**1. Once half of a swap is marked as respliced, the other half is refused.**

- Input: 50 pairs, all tested, with bundles 1 and 2 swapped. Under Repairs, mark "1-25" and say yes.
  Then mark "26-50". The same happens on 6 pairs with 3 and 4 swapped, marking "3" and then "4".
- Right answer: the page asks, and a yes leaves all 50 untested, as marking "1-50" would. The ticket
  says "Any pair of the cable will do", and README.md says that such pairs stay faulty until the other
  wire "is toned again or marked". Its rule on clearing a pair has nothing to protect here: 1–25 have
  just been marked, and every tone against them is from before that.
- What it did: it refused, with "That would hide a fault on pairs 1–25, where a tone from the pairs you
  typed arrived. Add pairs 1–25, or first tone the stray wires again." The list kept "Bundles 1 and 2
  swapped". Typing both halves together gets round it.

### For the owner to decide

README.md gives the rule behind each of these.

1. **A mended pair can end as a Confirmed cross.** Old tones that arrived on a marked pair still count,
   and their wires aren't always called out again. On 6 pairs with 3 and 4 swapped, write off 3, mark "4",
   and follow the callouts with every tone in place. The page says "Every wire has been tested", and lists
   "Tones crossed on 4 tip" and "on 4 ring", both Confirmed, though there never was a cross. Likewise,
   find 4 tip crossed on 3 tip by the callouts, and mark "3": 4 tip isn't called out, and the cross stays
   Confirmed. The question does warn that the pair stays faulty. Should those wires be called out?
2. **Reordering the colors after a move misreports the move.** On 5 pairs with 1 silent and the rest
   good, move Mill from 1 (White–Blue) to 2 (White–Orange), and then put Orange before Blue. With no
   warning, the list says "Mill: from pair 1 (White–Orange) to pair 2 (White–Blue)", has Mill out, and
   offers White–Orange, the very pair that Mill was moved to, as a spare. Should a move follow its colors,
   as tones do, or should the page ask?
3. **A tab from before write-offs existed drops them.** Given a saved cable with a write-off, the page
   at 33d4b97 warned that it couldn't be read, and went on from its own copy. The next tap saved that
   copy, without the write-off. The newer cable is kept as "job.unread", which the page can't open.
4. **Typed pairs are refused more often than the ticket says,** even where no spare would come of it.
   With 8–12 heard on 9–13 and 13 untested, "8-12" is refused for pair 13. With two swapped bundles spot
   checked, "1-25" is refused for pairs 26 and 42. Those pairs would only become untested. Should the
   refusal be kept for a pair that would become good?
5. **A short to a written-off pair can go unseen.** If 3 tip touches 4 tip, only the tone on 4 tip shows
   it. With 4 written off, that's never called out, and 3 is listed as a spare. The list does say that good
   doesn't rule out a short.
