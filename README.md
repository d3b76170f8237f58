# Cable Pair Callout

After a cut telephone cable has been spliced together, two technicians have to check every wire. One
sends a tone down a wire, and the other listens for it beyond the splice. This page tells them which wire
to test next, and logs where each tone arrived. From that it recognizes reversed, split and swapped pairs,
shifted runs and misjoined bundles, and it writes a repair list with the good spares.

- A **pair** is two wires that are twisted together, and carries one telephone line.
- The **tip** and the **ring** are its two wires. Each has its own color, with a stripe of its mate's.
  Pair 1 is White–Blue, so its tip is white with a blue stripe, and its ring is blue with a white one.
- A **bundle** has one pair for each tip color with each ring color, which makes 25 in the standard code.
- A **binder** is the two-colored ribbon around a bundle, which tells its pairs from those of the same
  colors in another. A cable of one bundle has none.
- The **chart** is the cable's colors and its size. A **line** is a subscriber who's on a pair, which is
  then in service.

## Starting the page

With Stet and Node 22.15 or later, run this, and open http://127.0.0.1:8080.

    stet run --watch

`stet release` writes the site to site/dist, for any host of plain files, since the page has no server. It
keeps one cable in the browser, and opens offline after the first visit. Stet's pages are experimental, and
this one has been tried only in Chromium.

## Testing a cable

This cable has three pairs. Pair 2 serves a mill, and its tip and ring were exchanged in the splice.

1. Under **Cable**, type 3 in "Pairs in the cable", and press **Set size**.
2. Type 2 in "Pair number" and Mill in "Who it serves", and press **Add line**.
3. Under **Test**, one technician sends a tone on each wire that's called out. The other taps the color
   of the wire that it arrives on, and then its stripe, or else **Same colors**:

   | The page calls out | You tap |
   |-|-|
   | Pair 2 tip | Orange, White stripe |
   | Pair 2 ring | White, Orange stripe |
   | Pair 1 tip | Same colors |
   | Pair 1 ring | Same colors |
   | Pair 3 tip | Same colors |
   | Pair 3 ring | Same colors |

4. Press **See the repair list**, and then **Copy**, which gives this text:

```text
Repair list
2 of 3 pairs good, with 6 of 6 wires tested.

REPAIRS
1. Pair 2 reversed (confirmed)
   Exchange the tip and ring of pair 2 (White–Orange) on one side of the splice.
   Shown by 2 wires.
   Affects Mill (pair 2).

LINES OUT
Mill, on pair 2, could move to spare pair 1.

GOOD SPARES: pairs 1, 3
Good means that both wires arrived in place. It doesn't rule out a short or a ground.
NOT FULLY TESTED: none
```

Once you've mended the pair, press **Mark respliced**, and test it again. If it won't be mended, **Write
off** the pair and **Move** its line to a spare, and the list then has both, for the office.

Tap **Silent** for a tone that arrives nowhere. In a cable of several bundles, first tap the binder that it
arrived under. If the cable has other colors, edit them under **Colors**. With no cable at hand, press
**Practice** for one that has six hidden faults.

## The rules, and which are proved

Each subject below gives the rules that are **proved** for every input, then those that are **only tested**
on examples, and then any limits. The file names are those in site/src/rules. Every proof has these gaps:

- What the page shows is only tested. That's its words, drawings and counts, Confirmed and Suspected, the
  pairs that a question or a remedy names, and the repair list as text or as a sheet.
- What the page hands to the rules is only tested. That's the wire that was called out, the colors that
  you tapped, the pairs that you typed or said yes to, the binder or spare that you chose, and the cable that
  was on the screen.
- No proof rules out a panic.

### Colors and numbers

These are proved (chart.stet):

- A cable has from 1 to 600 pairs, and no two of its colors share a name, even in different rows.
- In every chart that can be made, a pair's colors and binder convert to exactly one number and back. So do
  a wire's binder, color and stripe. No two pairs have the same color names under one binder.

These are only tested:

- Binders follow the pairs' code, so the second bundle's has the colors of the second pair.
- Names that differ just in their capitals or spacing count as the same.

The page doesn't cover units of 12 or 13 pairs. It accepts a name that differs from another only by an
invisible character, and a narrow screen may cut the names on the pad to one letter.

### Tones and the log

These are proved (survey.stet, job.stet):

- A pair is **good** exactly when the latest tone on each of its wires arrived in place, it hasn't been
  marked as respliced since, no other wire's latest tone arrived on it, and it isn't written off.
- It's **faulty** exactly when it isn't written off, and one of its wires was silent or went astray, or
  another wire's latest tone arrived on it.
- A wire is tested only if the log has a tone that was sent on it. Neither a suspected pattern nor a tone that
  arrives on it will do.
- Only the pad, its keys and the practice's "Tap for me" can log a tone. The compiler checks that, and that
  only the session saves the cable (site/src/app.stet).
- A tone, a mark, a write-off or a restore adds just its own entry to the log. The rules change the log in no
  other way, apart from renumbering it for a new chart, and it never names a pair outside the cable.
- Pairs are marked, and the cable is cleared, only after a yes.

These are only tested:

- A tap or a key logs nothing if it's made within 350 ms of the one before, or before its wire is on the
  screen, so that a double tap can't pass the next wire. That goes by when it was made, however late a slow
  device gets to it.
- The page's other edits save the log as it was.

A tone has one arrival. If it's heard on several wires, tap the lowest-numbered, tip before ring, as the pad
says. A short then shows as a cross once both wires are toned. Good doesn't rule out a short or a ground, and
the repair list says so.

### Callouts

These are proved (advice.stet, due_again.stet):

- A wire is **due again** if its latest tone arrived on a pair that's been marked as respliced since, unless
  both pairs are written off.
- There's a callout as long as any wire is due again, or is untested and not written off.
- The wire that's called out is in the cable. Unless it's due again, it isn't written off, and it's untested
  or a recheck.

These are only tested:

- The most useful wire is called out first, and following the callouts comes to an end. Wires that are due
  again go before the rest, unless you're keeping to another bundle, and the callout says why.
- When two tones arrive on one wire, each is rechecked once, in case of a slip.
- A run's ends are found by halving, and a misjoined bundle is spot checked. Those searches go around
  written-off pairs. The pattern's other wires stay suspected, and are called out last.
- Any wire can be picked by hand, even a written-off one.
- A write-off or a restore doesn't break off the pair or the bundle that's being tested.

### Faults and the repair list

These are proved (diagnosis.stet, finding.stet, report.stet):

- Every wire that was silent or went astray is in some repair, unless it and any wire that its tone arrived on
  are written off. Every faulty pair is in a repair, and no good pair is.
- Every repair has a wire that went wrong, and a pair that isn't written off. Its evidence is all real tones.
  No tone contradicts it, unless it's a run or a bundle, and then more tones bear it out than contradict it.
- A repair is Confirmed exactly when every wire of its pattern has been tested, whether or not it's written
  off. For a run, that takes in every wire from the pair before it to the pair after it, where the cable has
  those.
- The list has each repair once, with its remedy, and each moved line once. "Written off" is exactly the
  written-off pairs, each under its reason, and "Not fully tested" is exactly the other pairs with an
  untested wire.

These are only tested:

- The pattern that's named is the one that fits best, and stands for the right wires. The list's rows are in
  their proper order, and the printed sheet has all of them.
- A run may be shifted by a pair or by a single wire. It goes on over silent pairs if more tones bear it out
  than not. Otherwise it ends at its longest break, and what follows is weighed by itself. If only the wires
  outside it are left to test, its evidence says that its ends aren't found yet.
- Two wires that were each heard on the other are a split even if a mate is in another fault, such as a second
  split. For that, one of the mates has to have been heard, and neither where a swap would put it.
- Two bundles aren't called misjoined if any of the pairs involved is good. The pairs that went astray are
  then listed as smaller faults. Where a short bundle was joined to a full one, the remedy names only as many
  pairs as the short one has.

The only group that the page recognizes is a whole bundle. A smaller one, such as five pairs of one tip color,
is listed as single faults, and so is a run of rings without their tips.

### Marking pairs as respliced

You can mark a repair with its button, or type any pairs under **Repairs**, whatever their status.

These are proved (job/resplice.stet, survey.stet):

- A mark forgets just the tones that were sent on its pairs. None of them is good again until both of its
  wires have been toned afresh, and have arrived in place. A tone that arrived on them from another pair still
  counts, so both pairs stay faulty until that wire is toned again or marked.
- A mark changes no line, move or write-off. Every other pair stays as good or as faulty as it was, except
  that typed pairs may leave a faulty one with both wires untested.
- A repair's button takes in all of another repair's pairs, or none.
- Just the typed pairs are marked, even if they're only part of a repair. Any pairs of the cable are accepted,
  unless some other pair would go from faulty to good or half tested, and the refusal is for just those. A
  written-off pair counts too, by the status that its tones give.

Say that 3 tested in place, but 9 ring also arrived on it. Marking 9 alone would forget that tone and make a
spare of 3, so the page refuses, and names 3. Add it, or first tone the stray wire again. If 3 ring is silent,
though, marking 9 is accepted and takes the cross off the list, and 3 stays faulty only for its ring.

These are only tested:

- A repair's button takes in the repairs that share a pair with it, and any written-off pair on which one of
  their tones arrived. It takes in nothing else, and so no good pair, and a yes is then logged.
- The question names those repairs and pairs, and any pair that another's tone will leave faulty.
- Pairs are typed as in "3, 21-25", with a hyphen or an en dash. A pair that's typed twice counts once, and
  one mistake refuses them all. The field is cleared only once the mark is logged.

### Writing off

You can write off pairs from their repair, or under **Cable**, where they're typed as for a mark.

These are proved (job/write_offs.stet, survey.stet):

- A write-off takes all of its pairs or none. It's refused just when the reason is blank, or a pair is outside
  the cable or already written off.
- Apart from Undo, only **Restore** brings a pair back, with the status that its tones give.
- Writing off or restoring tests no wire, and changes no other pair's status. So a written-off pair's tones
  still count against other pairs.

These are only tested:

- A written-off pair is left out of a stretch of silent pairs. Any other repair stays as it is until all of its
  pairs are written off, and then goes.
- A repair's **Write off** fills in those of its pairs that aren't written off yet.
- Reasons share a row of the list if only their spacing differs.

A short to a written-off pair can go unseen. If 3 tip touches 4 tip, only the tone on 4 tip shows it. With 4
written off, that isn't called out, and 3 can be listed as a spare.

### Lines and spares

These are proved (spares.stet, job/lines.stet):

- The **spares** are exactly the good pairs that aren't in service.
- Each line on a faulty or written-off pair is listed once as out, and no other is. It's offered only a spare,
  no spare is offered twice, and it goes without only if all have been offered to others.
- Any line can move. Moves are made just when each takes a different line to a different pair that's a spare
  at that moment, and otherwise nothing changes. Each line is then on its new pair and off its old one, and
  remembers its first. No other line is touched.
- Adding or removing a line changes that line alone, and removing it forgets its move.

These are only tested:

- A line is offered the nearest spare that's left, from its own bundle if it can be. **Move** has that one
  chosen beforehand, and if there's no offer, you have to choose.
- **Move all** has every offered move. A line with no offer stays where it is.
- "Lines moved" gives a line's first and latest pairs, unless it's back on its first. Two lines with the same
  first pair are in order of their latest.
- A new cable starts with no moves or write-offs.

### Changing the chart

You can move, add, remove or rename a color, or change the size. These rules hold for all of the log, which
includes marks, write-offs and restores, so a pair that's been restored is still in it.

These are proved for any one change (job/chart_change.stet, job/renaming.stet, renumbering.stet), and all but
the last are about changes other than renaming:

- Lines stay with their numbers, and the log stays with its colors. Each entry keeps the names of its colors
  and its binder, and no two pairs get one number. Going by their colors, just the same wires are tested, the
  same pairs good, and the same pairs written off for the same reasons.
- Both numbers of each move keep the names of their colors and their binder, and the wires that a line was
  moved to don't become a spare.
- A valid chart is refused only if it would leave out a pair that's logged, in service or a moved line's first,
  or if it would give a move's numbers other wires. Nothing changes then.
- If one bundle is to become several, and the log isn't empty, the whole log goes under the binder that you say
  the tested pairs were under. The page asks only then, and only if nothing would be left out. Which binders
  have room for the log is proved too.
- Renaming a color changes no number, and every pair in the log keeps the names of its colors and its binder.

These are only tested:

- After any series of changes, the good pairs are still just those that were toned.
- A binder can't be chosen if its bundle is too short for the log, or if it would renumber a move. If every
  binder would renumber one, the change is refused with no question.
- A change that a move prevents names the first five such lines and counts the rest, and removing them allows
  it. If it would also leave a pair outside the cable, that's the reason given.
- A color can't be renamed while it's on a pair that the log names, or on that pair's binder. Its shade,
  capitals and spacing can change, but joining or splitting its words makes a new name. Any other color can be
  renamed. It keeps its wires, so a move doesn't prevent that.

A tone that's past Undo keeps the cable from shrinking below its pair. After a tap on 26 tip and a reload, only
a new cable can have 25 pairs. And if the one binder that keeps the moves is too short for the log, the page
still asks, though none can be chosen.

### Saving, Undo and other tabs

These are proved (job/other_tabs.stet, site/src/app.stet):

- A tap, a mark, a write-off, a restore or a move is made only after a check for another tab's changes, and
  nothing changes if that check fails. None is made on a chart other than the one that was shown.

These are only tested, as is saving itself:

- The check passes if the chart, the lines and their moves are as they were shown, and the log has only grown.
  The other edits are checked too, and the page says so when one isn't saved.
- Any change from another tab clears the pad, and goes back to the suggested wire.
- A cable that an earlier version saved still opens. As a cable is read, its chart is checked against the
  rules, and its log against its size.
- Each mark, write-off, restore, move and Move all is one step for Undo, and so is a change of chart with its
  binder. Undo goes back 200 steps, but not past a reload or another tab's change, and there's no Redo.
  It leaves the cable's name alone, unless it brings back the cable before this one.
- Every Undo says what it took back. On a phone's Test screen, that's under the pad, beside the Undo button,
  until the next change.

A cable with a write-off can't be read by a version of the page from before write-offs, such as a tab that
hasn't been reloaded since then.

### Practice

These are only tested:

- A practice stays in its own tab, and is thrown away when it ends. "Tap for me" keeps to the practice cable.
- Marking any pair of one of its hidden faults mends that whole fault.
- Undo doesn't go back past its start or its end, not even for "Start a new cable".

Its list prints like a real one, and the heading doesn't say that it's a practice.

## Working on the code

    stet test     # runs the tests, and with --scripts, those of double taps too
    stet prove    # proves the claims

| In site/src | What's there |
|-|-|
| rules/ | The rules and their claims, with no state or views. job.stet is what's saved, and job/ has each kind of change to it. |
| session.stet | The open job, its saving and Undo. session/edits.stet has the edits that the views can make. |
| bench.stet | The wire that's called out, and what's been tapped for it so far. |
| double_taps.stet | The guard against double taps. |
| views/ | The screens and the dialogs. An open question is kept beside its dialog. |
| app.stet | The page's frame and keys, and the claims about who may change the job. |

Tests lie beside what they test, and share rules/shorthand.tests and views/driver.tests. spares.tests compares
whole series of tones, write-offs and moves with a plain table of pairs, and app.tests follows the example
above. Such models and the claims' spec functions may look like the code that they check, but are kept apart
from it so that one slip can't change both.

test/double_taps.mjs tries each button and key that logs a tone, on the built site in Chromium.
slow/double_taps.mjs slows the processor too, and is run by hand. Opening offline and printing to a PDF were
only checked by hand, in Chromium.

Of Stet's parts, the page uses the look, icons, tabs, dialog, toasts, shortcuts, data_table, sortable and undo.
It leaves these:

- The color chart and the splice don't use data_table, since they're drawings in a fixed order.
- The binder doesn't use menus or combobox, since it should be one tap with every choice in sight.
- Nor does the choice of a spare, which needs no markup and no typing. A plain select opens the phone's own
  picker, and no keyboard.
- Undo's message on a phone's Test screen isn't a toast, since the pad can scroll under any corner.
- There are no tooltips, since the page is meant for a touch screen, and no uploads, since it opens no files.
