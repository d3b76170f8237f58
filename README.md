# Cable Pair Callout

A splicer's tap log for checking a repaired telephone cable, wire by wire. It recognizes reversed,
split and swapped pairs, shifted runs and misjoined bundles, suggests the next test, and writes a
repair list with the good spares.

1. Under **Cable**, give its size, from 1 to 600 pairs, and the pairs that are in service. If it
   doesn't use the standard 25-pair code, edit the chart under **Colors**.
2. Under **Test**, one technician sends a tone on the wire that's called out. The other taps the
   binder and the colors that it arrives on, or **Same colors**, or **Silent**.
3. Copy or print the list under **Repairs**. Mark each fault as respliced, or type the pairs that
   you've redone, and their wires are called out again.
4. Write off the pairs that won't be mended, from their repair or under **Cable**, and **Move** their
   lines to good spares. The list then has both, for the office.

With no cable at hand, press **Practice** for one that has six hidden faults.

The page is written in Stet, whose pages are experimental, and has been tried only in Chromium. It
has no server. It keeps one cable in the browser, and opens offline after the first visit.

    stet run --watch    # serves it, with Node 22.15 or later
    stet test           # runs the tests, and with --scripts, those of double taps too
    stet prove          # proves the claims
    stet release        # writes the site to site/dist

## Limits

- **A tone has one arrival.** If it's heard on several wires, tap the lowest-numbered, tip before ring,
  as the pad says. A short then shows as a cross once both wires are toned. Good means that both wires
  arrived in place. It doesn't rule out a short or a ground, and the repair list says so.
- **A short to a written-off pair can go unseen.** If 3 tip touches 4 tip, only the tone on 4 tip shows it.
  With 4 written off, that isn't called out, and 3 can be listed as a spare.
- **A tone that's past Undo keeps the cable from shrinking below its pair.** After a tap on 26 tip and a
  reload, only a new cable can have 25 pairs.
- **A practice ends Undo, and prints like a real list.** Once one starts, nothing from before it can be
  undone, not even "Start a new cable". Its list's heading doesn't say that it's a practice.
- **Binders follow the pairs' code,** and a bundle has one pair for each tip color with each ring
  color. Units of 12 or 13 pairs, and cables over 600, aren't covered.
- **A cable with a write-off can't be read by an earlier version** of the page, such as a tab that
  hasn't been reloaded since the update.
- **A move holds its two pairs' numbers.** While a line is under "Lines moved", no change of colors or
  size, and no choice of binder, may make either number in its row stand for other wires. The page names
  the line, and removing it first allows the change.
- **A group is a whole bundle.** Smaller ones, such as five pairs of one tip color, are listed as single
  faults, and so is a run of rings without their tips.

## The rules, and what's proved

The rules are in site/src/rules, which has no state or views. These gaps apply to all of them:

- **What the page shows is only tested.** That's its words, drawings and counts, Confirmed and Suspected,
  the pairs that a question or a remedy names, and the repair list as text or as a sheet.
- **What the page hands to the rules is only tested.** That's the wire that was called out, the colors
  that you tapped, the pairs that you typed or said yes to, the binder or spare that you chose, and the
  cable that was on the screen.
- **Saving and Undo are only tested,** and so is opening a cable that an earlier version saved.
- **No proof rules out a panic.**

### Tones

**Color and bundle convert to exactly one pair number and back** (chart.stet). This is proved for every
chart that can be made, and so is the same for a wire's binder, body and stripe. It's also proved that no
two pairs have the same color names.

**A pair is called good only after both wires arrive in their proper places** (survey.stet). It's
proved that a pair is good exactly when the latest tone on each of its wires arrived in place, it
hasn't been respliced since, no other wire's latest tone arrived on it, and it isn't written off. It's
faulty exactly when it isn't written off, and one of its wires was silent or went astray, or such a tone
arrived on it.

**A suspected pattern never marks untested wires as tested** (survey.stet, finding.stet). It's proved
that a wire is tested only if the log has a tone on it, that a finding's evidence is all real tones,
and that a finding is confirmed exactly when every wire of its pattern has been tested. For a shifted
run, that takes in every wire from the pair before it to the pair after it, where the cable has those.

**Only a tap adds a tone to the log** (job.stet, and the top of site/src/app.stet). The compiler checks
that only the pad, its keys and "Tap for me" can log a tone, and that only the session saves the cable.
It's proved that a tone, a resplice, a write-off or a restore adds just its own entry, and that a
resplice, and clearing the cable, each come after a yes. It's also proved that the rules change the log in
no other way, apart from renumbering it for a new chart. That the page's other edits save the log as it
was, and that "Tap for me" keeps to the practice cable, are only tested.

**There's a suggestion as long as a wire is untested and not written off** (advice.stet). This is
proved. So is that there's one as long as a wire's latest tone arrived on a pair that's been marked as
respliced since, unless both pairs are written off (due_again.stet). It's also proved that the suggested wire is
in the cable. Unless it's one of those, it isn't written off, and it's untested or a recheck. The order of
the suggestions, and that following them comes to an end, are only tested.

### Repairs

**A finding is backed by a fault, and its remedy leaves good pairs alone** (diagnosis.stet). It's
proved that every wire that was silent or went astray is in some finding, unless it and any wire that
its tone arrived on are written off. Every finding has a wire that went wrong, and a pair that isn't
written off, and none of its pairs is good. No tone contradicts it, unless it's a run or a bundle, and then
more tones bear it out than contradict it. Which pattern is chosen, and which wires a pattern stands for,
are only tested.

**The repair list accounts for every pair** (report.stet). It's proved that the list has each finding
once, with its remedy, and each moved line once. Every faulty pair is in a repair, and no good pair is.
"Written off" is exactly the written-off pairs, each under its reason, and "Not fully tested" is exactly
the other pairs with an untested wire. The order of the rows is only tested.

**A pair that you've marked as respliced has to pass again** (survey.stet, job.stet). It's proved that
it's good only once each of its wires has been toned afresh, and has arrived in place. It's also proved
that marking changes no line, move or write-off.

**Marking pairs makes no other pair good** (job.stet, resplice.stet). It's proved that every other pair
stays as good or as faulty as it was, except that typed pairs may leave a faulty one with both wires untested.
It's also proved that only the tones sent on the marked pairs are forgotten.

- For a repair's button, it's proved that the mark takes in all of another repair's pairs, or none. That
  it takes in no more than it has to, and so no good pair, and that a yes is then logged, are only tested.
- For typed pairs, it's proved that any pairs of the cable are accepted, unless some other pair would go
  from faulty to good or half tested, and that the refusal is for just those. They can still take a repair
  off the list: if 9 ring is crossed with 3 tip, and 3 ring is silent, marking 9 drops the cross, and 3 stays
  faulty only for its ring.

### Lines and write-offs

**A line that's out is offered a good spare while one is left** (spares.stet). It's proved that the
spares are exactly the good pairs that aren't in service, and that each line on a faulty or
written-off pair is listed once, and no other. It's only offered one of those spares, none is offered
twice, and it goes without only if all have been offered to others. Which spare it gets is only tested.

**A line moves only onto a good spare, and none is lost** (job.stet). It's proved that moves are made
just when each takes a different line to a different pair that's a good spare at that moment. Otherwise
nothing changes. Each line is then on its new pair and off its old one, remembers its first, and no other
line is touched. That Move all has every offered move is only tested.

**Adding or removing a line changes that line alone** (job.stet). This is proved, and so is that
removing a line forgets its move.

**Writing off or restoring tests no wire, and changes no other pair's status** (survey.stet, job.stet).
Both are proved. So is that a write-off takes all of its pairs or none, that it's refused just when the
reason is blank or a pair is outside the cable or already written off, and that no tone or resplice
restores a pair. That silent stretches are broken at written-off pairs, and that the other repairs stay as
they were, are only tested.

### Changing the chart

Each of these proofs is about one change. Whole series of changes are tested, against a plain list of the
pairs that were toned.

**Moving, adding or removing a color, or changing the size, can't make an untested pair good**
(renumbering.stet, job.stet). It's proved that every entry of the log keeps the names of its colors and
its binder, and that no two pairs get one number. Going by their colors, just the same wires are tested,
the same pairs good, and the same pairs written off for the same reasons. A valid chart is refused only if
it would leave out a pair that's logged, in service or a moved line's first, or give a move's numbers other
wires, and then nothing changes.

**Nor can it misreport a move, or make a spare of the wires that a line was moved to** (job.stet). It's
proved that both numbers of each move keep the names of their colors and their binder, and that those wires
aren't a spare afterward. Which lines a refusal names is only tested.

**Nor can it choose a binder for you** (job.stet). It's proved that one bundle with a log becomes
several only when a binder is given, that the whole log goes under that one, and that the lines keep
their numbers. A binder is asked for only then, and only if nothing would be left out. It's also proved
which binders have room for the log.

**Renaming a color can't pass another pair** (job.stet). It's proved that no number changes, and that
every pair in the log keeps the names of its colors and its binder. That just capitals and spacing are
ignored in comparing names, and that the other colors can still be renamed, are only tested.

**The log never names a pair outside the cable** (job.stet). This is proved for every change. For a saved
cable, it's checked as the cable is read, and so are the chart's rules.

### Two tabs

**No tap or resplice is logged on a chart other than the one shown** (job.stet). This is proved.

**An edit isn't saved if another tab has made it out of date** (job.stet, app.stet). It's proved that a
tap, a resplice, a write-off, a restore or a move is made only after a check for that, and that nothing
changes if the check fails. That other edits are checked too is only tested. So is the check itself: that
the chart, the lines and their moves are as they were shown, and the log has only grown.

### Other tests

- Whole series of tones, write-offs and moves are tested against a plain table of pairs.
- It's tested that every Undo says what it took back, clear of the pad, and that the print styles keep all
  of the list.
- Double taps are tested on the built site in Chromium, for each button and key that logs a tone, by
  test/double_taps.mjs. slow/double_taps.mjs slows the processor too, and is run by hand.
- Opening offline and printing to a PDF were checked by hand, in Chromium.

## Other rules that you'd notice

- A pair on which another wire's tone arrives is faulty, though its own wires stay untested. When two
  tones arrive on one wire, each is called out once more, in case of a slip.
- A run may be shifted by a pair or by a single wire. Its ends are found by halving, and a misjoined
  bundle is spot checked. Their other wires stay suspected, and are called out last.
- A run goes on over silent pairs if more tones bear it out than not. Otherwise it ends at its longest
  break, and what follows is weighed by itself.
- Two wires that were each heard on the other are a split even if a mate is in another fault, such as a second
  split. For that, one of the mates has to have been heard, and neither where a swap would put it.
- A run stays Suspected until the pair on each side of it is tested too. If only the wires outside
  the run are left, its evidence says that its ends aren't found yet.
- Two bundles aren't called misjoined if any of the pairs involved is good. The pairs that went astray
  are then listed as smaller faults. Where a short bundle was joined to a full one, the remedy names
  only as many pairs as the short one has.
- Repairs that share a pair are marked as respliced together, and the question names them all.
- A tap or a key logs nothing if it's made within 350 ms of the one before, or before its wire is on the
  screen, so that a double tap can't pass the next wire. That goes by when it was made, however late a slow
  device gets to it.
- When colors are moved, added or removed, logged tones stay with their colors, and lines in service
  stay with their numbers. A change that would leave either outside the cable is refused.
- A cable of one bundle has no binder. If it's to become several, and the log isn't empty, the page asks
  which binder the tested pairs were under, and puts the whole log there. A bundle that's too short
  for the log can't be chosen, nor can one that would renumber a move. If every binder would, the change is
  refused with no question. The change and its answer are one step for Undo.
- A color can't be renamed while it's on a pair that the log names, or on that pair's binder if there
  are several bundles. Its shade, capitals and spacing can change, but joining or splitting its words
  makes a new name. Any other color can be renamed, and keeps its wires.
- A tap or an edit isn't saved if another tab has meanwhile changed the chart or the lines, or taken
  anything out of the log, and the page says so. Any change from another tab clears the pad, and goes
  back to the suggested wire.
- No two colors may share a name, even in different rows, capitals or spacing.
- Every Undo says what it took back, and there's no Redo. On a phone's Test screen, that's under the
  pad, beside the Undo button, until the next change.
- Undo goes back 200 changes, but not past a reload, another tab's change, or the start or end of a
  practice. It leaves the name alone, unless it brings back the cable before this one.
- A practice stays in its own tab, and is thrown away when it ends. Marking any pair of one of its
  hidden faults mends that whole fault.

### Marking typed pairs as respliced

- Pairs are typed as for a write-off, and may have any status. One mistake refuses them all. The page
  asks first, and the field is cleared only once the resplice is logged, as one entry and one step for Undo.
- Just the typed pairs are marked, even if they're only part of a repair. None is good again until both
  of its wires have been toned afresh, and have arrived in place. No line, move or write-off changes.
- **They're refused if that would clear a pair that you didn't type.** Say that 3 tested in place, but
  9 ring also arrived on it. Marking 9 alone would forget that tone, and make a spare of 3. The page names
  each pair that would become good or half tested, even if it's written off. Add them, or first tone the stray
  wires again. One that would be left with both wires untested is no reason to refuse.
- The tones that stop counting are those sent on the typed pairs. One that arrived on them from another
  pair still counts, so both pairs stay faulty until that wire is toned again or marked. The question
  says so.
- **After any mark, those wires are called out again,** and the callout says why. They go first, unless
  you're keeping to another bundle. One isn't called out while its own pair and the marked pair are both
  written off.

### Writing off

- Pairs are typed as in "3, 21-25", with a hyphen or an en dash, and need a reason. One mistake refuses
  them all. A pair that's typed twice counts once. Reasons share a row if only their spacing differs.
- A written-off pair isn't good, a spare or "Not fully tested", and its line is out. Only **Restore**, or
  Undo, brings it back, with the status that its tones give.
- One of its wires is called out only if its tone arrived on a pair that's since been marked as respliced,
  and that pair isn't written off too. It stays written off. Its wires can always be picked by hand. Spot
  checks and the search for a run's end go to other pairs. Its tones still count against other pairs, and a
  finding that needs its untested wires stays Suspected.
- It's left out of a stretch of silent pairs. Any other repair stays as it is until all of its pairs are
  written off, and then goes. A repair's **Write off** fills in those that aren't written off yet.
- Marking a repair as respliced also takes in a written-off pair on which one of its tones arrived,
  since that tone is forgotten. The question names the pair, and it stays written off.
- Write-offs and restores are in the log, so the rules above on colors, size, binders and renaming hold
  for them too, even once the pair is restored. Neither breaks off the pair or the bundle being tested.

### Moving a line

- Any line can move, but only onto a pair that's a good spare when you confirm. The spare that the list
  offers is chosen beforehand. If it offers none, you have to choose.
- **Move all** makes every offered move, or none. A line with no offer stays where it is.
- "Lines moved" gives a line's first and latest pairs, unless it's back on its first. Two lines with the
  same first pair are in order of their latest.
- Moves keep their numbers when the chart changes, and a size that would leave out a moved line's first
  pair is refused. Removing a line forgets its move.
- A change that would give a move's numbers other wires names the first five such lines, and counts the
  rest. If it would also leave a pair outside the cable, that's the reason given. Renaming a color keeps
  its wires, so a move doesn't prevent that.
- Each write-off, restore, move and Move all is one step for Undo. A new cable starts with none.

## Stet's parts

The page uses the look, icons, tabs, dialog, toasts, shortcuts, data_table, sortable and undo. It
leaves these:

- data_table for the color chart and the splice, which are drawings in a fixed order.
- menus and combobox for the binder, which should be one tap with every choice in sight.
- menus and combobox for choosing a spare, which needs no markup and no typing. A plain select opens the
  phone's own picker, and no keyboard.
- toasts for Undo's message on a phone's Test screen, since the pad can scroll under any corner.
- tooltips, since the page is meant for a touch screen, and uploads, since it opens no files.
