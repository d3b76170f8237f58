# Cable Pair Callout

A splicer's tap log for checking a repaired telephone cable, wire by wire. It recognizes reversed,
split and swapped pairs, shifted runs and misjoined bundles, suggests the next test, and writes a
repair list with the good spares.

1. Under **Cable**, give its size, from 1 to 600 pairs, and the pairs that are in service. If it
   doesn't use the standard 25-pair code, edit the chart under **Colors**.
2. Under **Test**, one technician sends a tone on the wire that's called out. The other taps the
   binder and the colors that it arrives on, or **Same colors**, or **Silent**.
3. Copy or print the list under **Repairs**. Mark each fault as respliced, and its wires are called
   out again.

With no cable at hand, press **Practice** for one that has six hidden faults.

The page is written in Stet, whose pages are experimental, and has been tried only in Chromium. It
has no server. It keeps one cable in the browser, and opens offline after the first visit.

    stet run --watch    # serves it, with Node 22.15 or later
    stet test           # runs the tests
    stet prove          # proves the claims
    stet release        # writes the site to site/dist

## Open questions

- **Do the binders always follow the pairs' color code?** The page assumes so, as in the standard
  code, and that a bundle has one pair for each tip color with each ring color. It can't describe
  12- and 13-pair units, or the super-units of a cable over 600 pairs.
- **Can one tone be heard on several wires?** The brief has one arrival or silence, so a short
  between wires shows only if two tones are logged on the same wire.

## The rules, and what's proved

The rules are in site/src/rules, which has no state or views. Each proof is about calls that return.

**Color and bundle convert to exactly one pair number and back** (chart.stet). For every chart that
can be made, it's proved that a number's colors give that number, that colors which give a number
are that number's colors, and that no two pairs have the same color names. It's also proved that a
wire's binder, body and stripe give that wire.

**A pair is called good only after both wires arrive in their proper places** (survey.stet). It's
proved that a pair is good exactly when the latest tone on each of its wires arrived in place, it
hasn't been respliced since, and no other wire's latest tone arrived on it.

**A suspected pattern never marks untested wires as tested** (survey.stet, finding.stet). It's proved
that a wire is tested only if the log has a tone on it, that a finding's evidence is all real tones,
and that a finding is confirmed exactly when every wire of its pattern has been tested.

These are proved too:

- Every wire that was silent or went astray is in some finding (diagnosis.stet).
- The spares are exactly the good pairs that aren't in service. A line that's out is only offered one
  of those, and no spare is offered twice (spares.stet).
- There's a suggestion as long as any wire is untested. It's always an untested wire of the cable,
  unless it asks for a recheck (advice.stet).
- The log never names a pair outside the cable, and renumbering a pair for a new chart keeps its tip
  and ring colors (job.stet).

These are only tested:

- Which pattern is chosen to explain a fault, which wires it covers, and the words of its remedy.
- The order of the suggestions, that following them comes to an end, and which spare is offered.
- That a change of chart renumbers the whole log, and follows the binders.
- All that the page does and shows: that a tap logs the wire that was called out, the drawings, the
  counts, the lists, Undo and saving.

Opening offline was checked once by hand. Printing hasn't been checked.

## Other rules that you'd notice

- A pair on which another wire's tone arrives is faulty, though its own wires stay untested. When two
  tones arrive on one wire, each is called out once more, in case of a slip.
- A run may be shifted by a pair or by a single wire. Its ends are found by halving, and a misjoined
  bundle is spot checked. Their other wires stay suspected, and are called out last.
- A second tap within 350 ms is ignored, so that a double tap can't pass the next wire.
- When colors are moved, added or removed, logged tones stay with their colors, and lines in service
  stay with their numbers. A change that would leave either outside the cable is refused. A color
  that's renamed keeps its wires.
- No two colors may share a name, even in different rows or capitals.
- Undo goes back 200 changes, but not past a reload, another tab's change, or the start or end of a
  practice. A practice stays in its own tab, and is thrown away when it ends.

## Stet's parts

The page uses the look, icons, tabs, dialog, toasts, shortcuts, data_table, sortable and undo. It
leaves these:

- data_table for the color chart and the splice, which are drawings in a fixed order.
- menus and combobox for the binder, which should be one tap with every choice in sight.
- tooltips, since the page is meant for a touch screen, and uploads, since it opens no files.
