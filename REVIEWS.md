# Reviews

## 2027-01-08, at 8f11628

One small bug, and five gaps for the owner to decide. Nothing that was tried called a pair good before
both of its wires had arrived in place. The cases use the standard chart.

### What was tried

- 600 made-up cables with known faults, on two charts, following the callouts to the end. Every list
  gave the faults that were put in, with neighboring silent stretches joined, and no run or bundle was
  wrongly Confirmed on the way.
- 600 pairs with 300 lines, wired in 13 ways, such as all reversed, shifted or scrambled. A tap, opening
  Repairs and marking a repair each took under half a second in Chromium.
- Odd typed pairs and reasons, marking a fault in parts, and marking beside a write-off.
- Double taps on the pad, Restore, Remove and the resplice question, by mouse and by touch. Keys while a
  dialog is open. Twelve sessions of random steps.
- Full storage, a saved cable cut short, a killed browser, the built site with its server stopped, and
  printing to a PDF in dark mode.

### Bugs

**1. Once half of a swap is marked as respliced, the other half is refused.**

- Input: 50 pairs, all tested, with bundles 1 and 2 swapped. Under Repairs, mark "1-25" and say yes.
  Then mark "26-50". The same happens on 6 pairs with 3 and 4 swapped, marking "3" and then "4".
- Right answer: the page asks, and a yes leaves all 50 untested, as marking "1-50" would. The ticket
  says "Any pair of the cable will do", and README.md says that such pairs stay faulty until the other
  wire "is toned again or marked". Its rule on clearing a pair has nothing to protect here: 1–25 have
  just been marked, and every tone against them is from before that.
- What it did: it refused, with "That would hide a fault on pairs 1–25, where a tone from the pairs you
  typed arrived. Add pairs 1–25, or first tone the stray wires again." The list kept "Bundles 1 and 2
  swapped". Typing both halves together gets round it.

### For the owner to decide

README.md gives the rule behind each of these.

1. **A mended pair can end as a Confirmed cross.** Old tones that arrived on a marked pair still count,
   and their wires aren't always called out again. On 6 pairs with 3 and 4 swapped, write off 3, mark "4",
   and follow the callouts with every tone in place. The page says "Every wire has been tested", and lists
   "Tones crossed on 4 tip" and "on 4 ring", both Confirmed, though there never was a cross. Likewise,
   find 4 tip crossed on 3 tip by the callouts, and mark "3": 4 tip isn't called out, and the cross stays
   Confirmed. The question does warn that the pair stays faulty. Should those wires be called out?
2. **Reordering the colors after a move misreports the move.** On 5 pairs with 1 silent and the rest
   good, move Mill from 1 (White–Blue) to 2 (White–Orange), and then put Orange before Blue. With no
   warning, the list says "Mill: from pair 1 (White–Orange) to pair 2 (White–Blue)", has Mill out, and
   offers White–Orange, the very pair that Mill was moved to, as a spare. Should a move follow its colors,
   as tones do, or should the page ask?
3. **A tab from before write-offs existed drops them.** Given a saved cable with a write-off, the page
   at 33d4b97 warned that it couldn't be read, and went on from its own copy. The next tap saved that
   copy, without the write-off. The newer cable is kept as "job.unread", which the page can't open.
4. **Typed pairs are refused more often than the ticket says,** even where no spare would come of it.
   With 8–12 heard on 9–13 and 13 untested, "8-12" is refused for pair 13. With two swapped bundles spot
   checked, "1-25" is refused for pairs 26 and 42. Those pairs would only become untested. Should the
   refusal be kept for a pair that would become good?
5. **A short to a written-off pair can go unseen.** If 3 tip touches 4 tip, only the tone on 4 tip shows
   it. With 4 written off, that's never called out, and 3 is listed as a spare. The list does say that good
   doesn't rule out a short.

## 2027-01-08, second review, at cb84ed9

Two bugs, and four gaps for the owner to decide. The code is as it was for the first review, so that
one's findings stand. All trials were of the built site in Chromium, with touch and slow processors
emulated, and not on a real phone. The cases use the standard chart.

### What was tried

- Double taps on the pad, with the processor slowed 4 to 12 times.
- Double taps whose first half moves the page under the finger: on a wire's T or R, on the cable's last
  wire, and on Undo after it. None logged an extra tone.
- 23 cables, most with faults that touch or lie inside one another, reading their repair lists.
- 600 pairs with a log of over 8,000 entries and up to 600 lines, and with a chart of 8 by 8 colors. A tap,
  Undo and each screen took under half a second at full speed.
- A tab that was frozen, left and returned to, or missed another's change, and then used Undo. Ending a
  practice during "Tap for me".
- Odd sizes and color names, the lookup, searching and sorting the log, the far end of a table of 400
  lines, keys with modifiers, Enter twice, Undo during a drag, and screens down to 320 pixels wide.

### Bugs

**1. On a slow device, a double tap can pass a wire that nobody toned, and make its pair a spare.**

- Input: 600 pairs, with 1–500 heard on 2–501, 501 silent, and 526–551 and 576 good. Use a touch screen
  of 390 by 800, with Chromium's CPU throttling at 10 times. Whenever a tip is called out, tap **Same
  colors** twice, 200 ms apart.
- Right answer: only the tip is logged. README.md says "A second tap within 350 ms is ignored, so that a
  double tap can't pass the next wire", and SPEC.md that a pair is good only after both wires arrive.
- What it did: 4 of 20 double taps logged two tones. On "Pair 503 tip", two clicks whose own timestamps
  were 199 ms apart logged both 503 tip and 503 ring in place. Repairs then listed 503 as a good spare,
  with no warning.
- It comes and goes, so try it many times. It doesn't need a large cable: at 6 times, a new cable of 50
  pairs logged two tones in 2 of 20 double taps. It was never seen at full speed, or at 4 times.

**2. A shifted run isn't recognized if a long silent stretch and another such run follow it.**

- Input: 25 pairs, all tested. 1–5 are heard on 2–6, 6–18 are silent, 19–22 are heard on 20–23, 23 is
  silent, and 24–25 are good.
- Right answer: "Pairs 1–5 shifted up by one pair", as the page says of those very tones when 19–25 are
  good. SPEC.md has it identify runs shifted by one position, and README.md makes no exception for this.
- What it did: it named the run on 19–22, but gave the first as five repairs, from "Pair 1 joined to
  pair 2" to "Pair 5 joined to pair 6". Each is true and no fault is lost, so the harm is small.

### For the owner to decide

1. **One tap beyond the real cable can fix its size for good.** A new cable has 50 pairs, and its third
   callout is 26 tip. With a real cable of 25, tap Silent there, and reload. The size 25 is then refused,
   since "Pair 26 is in the tap log". Undo is gone, so only a new cable can have the right size. Should
   there be a way to drop such a tone?
2. **A practice ends the chance to get a cleared cable back.** After "Start a new cable", the Test screen
   offers "Try it on a plowed-up cable". Press that and end the practice, and Undo is disabled, with the
   old cable gone. README.md gives the rule, but the page doesn't warn. Should Undo outlast a practice?
3. **A practice's list looks like a real one.** In print it's headed "Repair list: County Road 12", with
   made-up subscribers, and the heading doesn't say that it's a practice. Should it?
4. **Colors can be hard to tell apart.** With 8 colors in a row on a screen 320 pixels wide, the pad cuts
   each name to one letter, so Blue and Brown are both "B…", and only the shade differs. Also, "Blue"
   with a zero-width space or a soft hyphen in it, as might be pasted, is accepted beside Blue.
