# Notes

## Rules that must always hold
1. Every accepted part has one closed outer outline that doesn't cross itself, with all its holes
   inside it.
2. No repair moves a point farther than the shop's tolerance. That's measured from where the
   customer wrote it, for all its repairs together, rounding included, and holds for a recheck too.
   A trim's new end that doesn't move isn't a moved point.
3. Each segment that was sent is accounted for, once, as used, duplicate or faulty.
4. No part is accepted whose holes are too close, or whose flanges are too narrow at any point, for
   the shop's limits at its thickness. "Spacing and flanges" below says how they're measured.
5. Only an estimator accepts a part, and never without approving its drawing's repairs, even after
   a recheck. Those include rounding and every stretch that's trimmed, and the report lists them.
6. An order that was received isn't lost or rewritten, and a decision never changes.
7. No customer can see or change another's order.
8. No part is accepted on a report that was made under other rules or limits than today's. So a
   change that alters the report on any drawing, under limits that an earlier release could have
   had, has to raise `rules_version` in src/inspection.stet.
9. Trimming never takes away anything that would be cut or bent. Apart from specks, whatever is
   dropped lies within the tolerance of kept stretches of its kind, or is bend that's off the metal.
10. A part that's good with trimming off is good, and unchanged, with it on.
11. Every fold of an accepted part is straight from end to end. A fold is all the bends that carry
    on from one another through holes. It has two outer ends, and all its bends' ends are within
    the tolerance of the line between those. So it can't stop at a hole, drift, fork or go round in
    a ring (`bend_incomplete`).
12. No accepted part has two bends or folds that cross, on the metal or in a hole (`bends_cross`).
    Bends may meet at their ends. Two folds cross if the lines between their outer ends do, and
    both reach the outline or pass through one hole. So a fold may pass over a tab, by the slot
    around it, and the tab's own fold may cross its line. Folds that lie along one line, to within
    the tolerance, don't cross.
13. Folds that are drawn straight from edge to edge, and that don't cross, get neither of those
    errors, however many pass through one hole. README.md says how far askew a bend may be.

## Other rules
**Input**
- A coordinate is rounded by its digits as written, with halves away from zero. It may have an
  exponent, and may be in quotes. Its spare zeros count toward its 40 characters, and its quotes
  don't. Its range applies after rounding, and a refusal names its `field`.
- Only the rounded drawing is kept, and every rule but rule 2 takes that as the one that was sent.
  Reports give those numbers, and never a zero with a minus sign.
- `rounded` counts each `x` and `y` whose value changed, at both ends of every segment, whatever its
  status. So 100.000000 doesn't count, and orders from before there was rounding show 0.
- While the tolerance is 0, sending or rechecking an order that needs any rounding gets 400
  `rounding_beyond_tolerance`.
- No order is taken until the owner has set the limits. There are no default limits.
- A thickness has to match one of the shop's exactly. At any other, the drawing's parts are rejected
  and the rest of the order goes on.

**Doubles**
- A segment is a duplicate if it lies within the tolerance of a kept one of its kind from end to
  end, and doesn't lead away from it by half its length or more. The longest is kept, and of equals
  the first. So a sliver that's thinner than the tolerance is read as a doubled line, and so may be
  the tip of a corner that's sharper than 45 degrees.
- A segment that's longer than the tolerance is no duplicate of a line that it crosses at 30 degrees
  or more, with `trim` off or on. Nor is it if it crosses just beyond that line's end.
- One that's no longer than the tolerance has to lie exactly on the kept one, or match it end for
  end to within half its own length. A fine arc that's doubled farther off than that is an error.
- In a loop that's drawn closed, with no gap or branch, and is on average wider than the tolerance,
  a cut only doubles another by lying exactly on it. So a flawless drawing may have corners of any
  sharpness.
- Two loops that are each drawn closed, and that don't touch, both stay whole even if they're
  rejected, unless they're one loop drawn twice. That's when each one's corners, and the middles of
  its sides, are within the tolerance of the other. A corner may be farther if the other loop has
  one that's within the tolerance of both its sides. A sliver that lies all along a loop is a
  doubled line too. Of any other two close loops, one may lose a side to the other.
- Where a loop is drawn twice, a little apart, the repaired one may weave between the two. On a fine
  arc that can add a few percent to the cut length.
- With `trim` off, a line isn't a double if it takes several others to cover it. So a side or a
  circle that's drawn twice, and divided differently each time, is an error. So are two cuts that
  overlap without either covering the other, unless closing a gap mends it.

**Gaps**
- A gap is closed only between two loose ends of the same kind, nearest first, by moving one onto
  the other. Ends that already meet never move.
- In a drawing with any rounding, a gap is only closed if it's within the tolerance less 0.001.
- A trim's new end is never moved farther from its line as drawn than a gap may be wide.
- A loop that needs a gap closed is faulty unless it's on average wider than the tolerance, which
  for a round one means twice the tolerance across. It may only be a line and its double.

**Trimming,** while the shop's `trim` is on
- Two lines of one kind overlap if each has an end alongside the other and within the tolerance of
  it, and those two ends are more than the tolerance apart. Lines are taken longest first, and of
  equals the first. Each is trimmed back to its point nearest the end of the kept line.
- A line that then has no length, or doubles a kept one, is a duplicate of one that helps to cover
  it. Only what's kept of a line counts, so a double of a stretch that was trimmed away is only a
  duplicate if kept lines cover it.
- Two cuts in loops that are drawn closed only overlap by lying exactly on each other, unless
  they're in two loops that fill the same rectangle, to within the tolerance. A speck at a corner
  doesn't stop a loop from counting as closed.
- An overlap is listed in `trims` even if its segment ends up faulty. Trims that meet are one.
- A bend loses each stretch that's beyond the outline, across a notch or a hole, or along a cut
  within the tolerance. Each stretch that's left is a bend of its own, which names its segment.
- A bend is only trimmed if all that's left runs from edge to edge of one part, and each of its
  segments keeps something. So it stays faulty if it stops short on the metal, or reaches the metal
  of two parts. So it does if a segment is wholly off the metal once an overlap is trimmed, as when
  it's drawn twice and each copy runs farther past a different edge.
- No bend is trimmed if that would leave the drawing more bends than segments, counting the faulty
  ones.
- A bend runs along a cut that's at less than 30 degrees to it, between the places where they cross
  or where an end of one is within the tolerance of the other. So one that only crosses a cut is
  trimmed at the crossing, at any slant. A crumb that's all within the tolerance of one cut goes
  too.
- A bend that's sound as it is, and would only lose up to twice the tolerance at each end, isn't
  trimmed. Nor is an end trimmed by 0.002 mm or less, if that's within the tolerance.
- A cut that has some length, was drawn no longer than the tolerance, and has a loose end once gaps
  are closed, is a `speck`. It's trimmed away and is faulty, but rejects nothing and breaks no loop.
  Its double is a duplicate of it. Gaps are then closed afresh without the specks, and a cut that
  only becomes loose by losing a speck isn't one.
- A drawing isn't trimmed at all if that would break rule 9 or 10. That takes something like a bend
  that runs along a cut, with a double that's too far from the cut to go with it.

**Parts**
- Cuts that touch, directly or through others, make exactly one loop or are all faulty.
- A drawing may hold several parts, and a loop outside every outline is one of them. So a hole
  that's drawn outside its outline is a small part of its own, for the estimator to decline, and the
  part that it was meant for is good without it.
- A loop inside a hole is faulty, and isn't a second part.
- There's no least hole size, so a 0.08 mm hole that's drawn closed is good.
- A part is rejected if its bounding rectangle, widened by the tolerance, overlaps that of some
  faulty lines, since they may have been meant for it. A drawing's broken cuts count as one
  rectangle, and an outline wholly inside that is faulty, since it may really be a hole. So a fault
  in a nested part rejects the part around it, and two stray cuts spoil all that's between them.
- A segment with no length is faulty, with `no_length`, but rejects nothing and isn't a trim.
- The segments of a rejected part count as used.
- A cut length is the outline and the holes after all repairs, without bends.

**Bends**
- A bend may be drawn in pieces that are straight to within the tolerance, and is measured as the
  straight line between its ends. It has to stay on the metal, end within the tolerance of an edge
  at both ends, and be over twice the tolerance long.
- Where two pieces meet at the tip of a notch, in the outline or in a hole that they end on, each is
  a bend of its own. One segment that runs through such a tip crosses a cut, even with `trim` on.
- Unless it's trimmed, a bend is drawn up to a hole and on from its other side, and not across it.
  One with both ends on one hole is a tab's, and a fold of its own.
- Two bends are in line at a hole if they're straight to within the tolerance. Of those, the
  straightest pair carry on from each other, then the straightest pair of the rest, and so on. Of
  equally straight pairs, the one with the nearest ends goes first, and the order of the segments
  never decides.
- A pair is as crooked as its farthest end is from the line between its two outer ends. That's
  rounded up to 0.001 mm, so a dead straight pair goes before any other.

**Spacing and flanges**
- A measure that equals what's asked passes.
- Hole spacing is edge to edge, from a hole to the outline, to other holes, and to any bend that
  doesn't end on it. The space between parts isn't checked.
- A flange's width is measured at right angles to its bend, on both sides, to the outline, the next
  bend, or a hole that the bend ends on.
- Any other hole bounds the flange too if it lies alongside more than half of the bend. That's from
  its first point to its last, in the bend's direction, without what's beyond the bend's ends. Each
  hole is judged alone, so a row of shorter holes only has to keep its spacing.
- The middle half of a bend, its two limits included, asks for the shop's whole flange width. An end
  quarter asks for nothing within three tolerances of the end, and from there for 1 mm more with
  every 2 mm, up to the shop's limit. So a taper that's shallower than about 27 degrees fails,
  however large the flange is.
- On a slanted bend, rounding may ask up to 0.002 mm more in an end quarter, and never less. At the
  middle half's two limits it may ask a trace more: under a millionth of a mm, if the bend is 1 mm
  or longer.

**Errors**
- Errors aren't listed for every pair. A crowded hole gets one, at its narrowest gap to the outline
  or an earlier hole, and a bend gets at most one of each kind. Each cut that crosses another is
  named in at least one.
- `bend_incomplete` is at each end of the fold that nothing is left to carry on from, or else at the
  one that strays farthest. A bend that's carried on is never blamed for stopping at a hole.
- `bends_cross` names the bend of each fold that's nearest the crossing.
- `flange_too_narrow` is located where the flange falls furthest short of what's asked. `measured`
  is the width there, and `limit` is the shop's whole limit, even if less is asked there.

**Orders and accounts**
- An order gets one decision, which covers all its drawings. To change a drawing, send a new order.
- A drawing's limits are the tolerance, `trim` and the limits for its own thickness. If both those
  and the rules have changed, the refusal is `limits_changed`. An order that needs a recheck can
  be read, withdrawn or declined without one.
- Anyone may sign up, and only what a customer has waiting is limited.
- An estimator may send an order, and decide it.
- An estimator needs a name that isn't an email address, since a stranger can sign up with anyone's.
  Appointing or dismissing such a name gets 400 `name_is_address`, whether or not anyone has it. A
  name counts as an address if it has an `@`, and doesn't start with one.
- Decided orders are kept for good, and accounts can't be deleted.
