# Cut drawing order intake

An HTTP service for a sheet metal shop. Customers send orders of flat drawings, each a jumble of cut
and bend segments. It removes doubles, closes tiny gaps, joins the rest into parts, and checks their
hole spacing and flange widths. If the shop wants, it also trims the spare lines that CAD exports
leave. An estimator then approves the repairs and accepts the good parts. NOTES.md has the rules in
detail.

## Running it

    stet build
    OWNER_NAME=olga OWNER_PASSWORD='a long password' tmp/main

It listens on 127.0.0.1:8080 (`HOST` and `PORT`), and keeps its data in data/ (`DATA`). The two
settings above create the shop's owner, who is also an estimator.

The owner sets the limits, a customer sends a bracket with a gap and a doubled side, and the owner
accepts it:

    api=127.0.0.1:8080
    field() { python3 -c "import json, sys; print(json.load(sys.stdin)['$1'])"; }
    owner="Authorization: Bearer $(curl -s $api/login --json '{"name":"olga","password":"a long password"}' | field token)"
    ann="Authorization: Bearer $(curl -s $api/join --json '{"name":"ann","password":"another password"}' | field token)"

    curl -X PUT $api/shop -H "$owner" --json '{"tolerance": 0.1,
      "sheets": [{"thickness": 2, "min_hole_spacing": 4, "min_flange_width": 8}]}'

    id=$(curl -s $api/orders -H "$ann" --json '{"reference": "job 17", "drawings": [
      {"name": "bracket", "thickness": 2, "segments": [
        {"kind": "cut", "from": {"x": 0, "y": 0}, "to": {"x": 99.95, "y": 0}},
        {"kind": "cut", "from": {"x": 0, "y": 50}, "to": {"x": 100, "y": 50}},
        {"kind": "cut", "from": {"x": 100, "y": 0}, "to": {"x": 100, "y": 50}},
        {"kind": "cut", "from": {"x": 0, "y": 0}, "to": {"x": 0, "y": 50}},
        {"kind": "cut", "from": {"x": 0, "y": 50}, "to": {"x": 0, "y": 0}},
        {"kind": "bend", "from": {"x": 20, "y": 0}, "to": {"x": 20, "y": 50}}]}]}' | field id)

    curl $api/orders/$id/decision -H "$owner" --json '{"revision": 1,
      "approve_repairs": [0], "accept": [{"drawing": 0, "part": 0}], "note": "Ready on Friday."}'

    curl $api/orders/$id -H "$ann"

## Routes

| Route | Who | What it does |
|-|-|-|
| `POST /join`, `/login`, `/logout` | anyone | Signs up as a customer, or starts or ends a session |
| `PUT`, `DELETE /estimators/:name` | owner | Appoints or dismisses an estimator |
| `PUT /shop` | owner | Sets the tolerance, the limits for each thickness, and `trim`, which is false if it's left out |
| `GET /shop` | signed in | Shows them |
| `POST /orders` | signed in | Checks and stores an order. Send an `idempotency-key` to retry safely |
| `GET /orders` | signed in | Lists your orders, or everyone's for an estimator, oldest first. It takes `status` (`waiting` or `decided`), `limit`, and `from`, which is the last page's `next` |
| `GET /orders/:id` | its customer, estimator | Shows the whole report |
| `DELETE /orders/:id` | its customer | Withdraws an order that's waiting |
| `POST /orders/:id/decision` | estimator | Approves the repairs of the listed drawings, accepts the listed parts and declines the rest |
| `POST /orders/:id/recheck` | estimator | Checks a waiting order against the current rules and limits, as a new `revision` |
| `GET /healthz` | anyone | Says whether the server is up |

An estimator needs a name that isn't an email address, since a stranger can sign up with anyone's.
Appointing or dismissing one gets 400 `name_is_address`, whether or not anyone has it, and such an
account stays a customer. A name counts as an address if it has an `@`, and doesn't start with one.

Lengths are millimeters. Thicknesses and the shop's limits have three decimal places at most. A
segment's `x` and `y` may have any number, with or without an exponent, in up to 40 characters. Each
is rounded to the nearest 0.001, by its digits as written and with halves away from zero, and the
drawing is then repaired and checked as usual. One that's longer, or that rounds to beyond 100,000
either way, gets 400, which names its `field`.

Rounding is a repair, so a drawing with any needs the estimator's approval, after a recheck as well.
No point is moved farther than the tolerance from where the customer wrote it, by all its repairs
together. So a drawing with any rounding may leave open a gap that's wider than the tolerance less
0.001. While the tolerance is 0, sending or rechecking an order that needs rounding gets 400
`rounding_beyond_tolerance`.

Reports give the rounded numbers, and never a zero with a minus sign. Drawings, parts, segments and
errors are numbered by their positions, from 0. In a report, each drawing has:

- `segments`: each as it was sent, but rounded, with a `status`. It's `used` in a `part`, a
  `duplicate` that's the `duplicate_of` another segment, or `faulty` with the number of an `error`.
- `repairs`: the ends that were moved, the duplicates that were dropped, the stretches that were
  removed as `trims`, how many coordinates were `rounded`, and whether all that's `approved`.
  `rounded` counts each `x` and `y` whose value changed, at both ends of every segment, whatever its
  status. So 100.000000 doesn't count, and orders from before there was rounding show 0.
- `errors`: what's wrong with the faulty segments. Each has a `code`, a `message`, the point that
  it's `at` and the `segments` there. [src/fault.stet](src/fault.stet) lists the codes.
- `parts`: each with its `outline`, `holes`, `bends`, `cut_length` and own `errors`. An error about
  a limit has the `limit` and what was `measured`. A part with errors is `rejected`. Any other is
  `good`, until it's `accepted` or `declined`.

The shop's limits are exact. A turned part that's drawn just at a limit often measures 0.001 short,
so set the limits 0.002 lower if you want to let those through.

Two loops that are each drawn closed, with no gap or branch, and that don't touch, both stay whole
however close they are, unless they're one loop drawn twice.

A flange has to be as wide as the shop's limit over the middle half of its bend, and may taper toward
each end by 1 mm in 2. So a taper that's shallower than about 27 degrees fails, however large the
flange is. A hole that lies alongside more than half of the bend counts as the flange's edge. Each
hole is judged alone, so a row of shorter holes only has to keep its spacing, however much it takes.

A fold is all the bends that carry on from one another through holes. It has to have two outer ends,
and be straight between them to within the tolerance, or its part gets `bend_incomplete`. Folds that
cross, on the metal or in a hole, get `bends_cross`. Folds along one line don't cross, and a fold
may pass over a tab, by the slot around it, and over the tab's own folds.

Of the bends that are in line at a hole, the straightest pair carry on from each other, then the
straightest pair of the rest, and so on. Straightness is measured to the next 0.001, and of equally
straight pairs, the one with the nearest ends goes first.

**Short bends that are a little askew, on either side of a long window, may be paired otherwise than
the customer meant.** Folds that were meant to lie side by side may then be rejected, and ones that
were meant to cross may be read as lying side by side. For two folds, multiply the distance between
them by the length of their shortest bend, and divide by their length from end to end. They're
paired as meant if no end is off its fold's line by more than a quarter of that, less 0.001. So 10
mm bends in folds that are 15 apart and 2,000 long may be 0.017 off. Rounding counts, so 4 mm bends
in turned folds that are 8 apart are safe up to about 4 m. Dead straight folds are always told
apart, however long the window.

With `trim` on, lines that overlap are trimmed back, and a line that several cover is a duplicate. A
bend loses what's off the metal, and each stretch that's left is a bend that names its segment. A
loose cut that's no longer than the tolerance is a `speck`, which is faulty but rejects nothing.
`trim` is one of the limits. Trimming can't mend everything:
- Nothing is ever lengthened, so a dashed bend is still an error.
- So are cuts that cross at a corner and run well past it.
- A fine arc that's doubled a little way off may stay an error.
- A bend isn't trimmed if it stops short on the metal, reaches the metal of two parts, or has a
  segment wholly off the metal. None is if the drawing would have more bends than segments.
- A bend also stays faulty if one of its segments is wholly off the metal once an overlap is
  trimmed, as when it's drawn twice and each copy runs farther past a different edge.

A trim's new end is put on its line to the nearest 0.001. So it may be about 0.0007 off the line as
it was written, or 0.0014 in a rounded drawing. Unless it then moves, it isn't a moved point, so
that holds even at a tolerance under 0.002.

Accepting a part gets 409 `limits_changed` if its drawing was checked against other limits than
today's, or else 409 `rules_changed` if that was by a release that judged drawings differently. A
recheck clears both.

A drawing may have 10,000 segments, within 100 m of the origin on each axis. An order may have 500
drawings, 50,000 segments and 16 MiB. A customer may have 1,000 orders and 500,000 segments waiting.
The largest order takes about a second to check. A contrived one, in which nearly all the lines are
tangled together, took up to 45 s, and a request is stopped after 60 s of CPU time.

With `trim` on, each drawing is checked both ways. The largest order takes 1 to 4 s, or about 15 s if
it's contrived to leave 50,000 bends. A tangle takes two to eight times as long as with `trim` off,
so it may be stopped: 50,000 lines that each overlap thousands of others took about 60 s. So may a
bend that's drawn thousands of times, each a little off, across a thousand holes.

## What's proved, checked and tested

Here, a drawing "as it was sent" is the drawing once it's been rounded. Distances are measured from
there, except for how far a point has moved.

**Checked on every call, by an audit that's proved.** Each new report has to pass
[the audit](src/audit.stet) before it's saved, or else the request gets 500. It's proved that no
report skips it, and that one which passes meets [these rules](src/rules.stet), at
[every point of every line](src/plane.stet):
- Each part has one closed outline that doesn't cross itself, with all its holes inside it and none
  in another. No part is inside another, or touches it.
- Each part's edges are the segments that were sent, less the listed trims. Any end that moved is
  listed, and is within the tolerance of where the customer wrote it. In a rounded drawing, that
  holds for every number that could have been rounded to the one that's kept. A trim's new end that
  moved is also within the tolerance of its line as written. That rounding goes to the nearest 0.001
  is only tested.
- Each bend is straight and ends on its part's edges, to within the tolerance.
- A good part's bends can be sorted into folds, with each in just one. A fold leads from the outline
  or a hole back to the same, through any others, and all its bends' ends are within the tolerance
  of the straight line between two of those ends.
- No two of a good part's bends cross, and its folds can be chosen so that no two of their lines do.
  Two lines may meet where each has an end within the tolerance of the other, and two folds may both
  be within the tolerance of one line. A fold that starts and ends on a hole, as a tab's does, is
  only compared with those that pass through a hole with it.
- Each segment is used, is listed as a duplicate of a kept one, or is faulty. A used one is in its
  part once for each stretch that's left of it.
- A faulty segment's error is about that segment, or faulty lines that it's joined to. It names one
  of them and is located on one, give or take twice the tolerance.
- With `trim` off there are no trims, and a duplicate is within the tolerance of its original.
- With it on, trims are in order and lie on their lines as drawn. Only these may be dropped:
  - A speck, which is a cut no longer than the tolerance, and its doubles.
  - A stretch that lies along kept lines of its kind, as they were before gaps were closed.
  - A stretch of a bend that lies along a part's edge, or is off the metal of every part.

  To lie along a line is to be within the tolerance of it, plus 0.003 mm for rounding.
- A good part has no faulty line on or inside it, apart from what was trimmed away, and isn't among
  broken cuts, as the hole of a broken outline would be.
- A good part's holes keep their spacing from each other, from the outline and from any bend that
  doesn't end on them.
- At every point of each bend, a good part's flanges are as wide as NOTES.md asks. That's up to the
  outline, the next bend, a hole that the bend ends on, and a hole alongside more than half of it.

It isn't proved that a good part is found: a report that rejected every part would pass the audit.
Nor is it proved that every drawing gets a report that passes.

**Also checked on every call,** by checks that are proved to be enough:
- A part that's good with `trim` off is in the report, unchanged, with it on. A drawing is left
  untrimmed if its trims would break this rule, or the one above on what may be dropped.
- No order holds a rounded drawing that was checked at a tolerance of 0, so rounding alone never
  exceeds the tolerance.

**Proved.** These start from a request that's been read, and end at the values for its reply. Reading
the one and writing the other are only tested.
- Whether two lines touch, whether a point is near a line and whether two lines are far enough apart
  are all answered exactly. A point that's far from a loop doesn't count as inside it, and being
  inside can only change on a path that meets the loop.
- Closing gaps drops no segment, and moves no end farther than the tolerance.
- A drawing's `rounded` is above 0 exactly when one of its coordinates was read as changed.
- A part that's accepted has no errors in its report, and its drawing's repairs, if any, were
  approved, trims and rounding included. When it was accepted, the drawing had been checked against
  the limits then in force, by a release with the same version of the rules.
- An order refuses a decision if it's already decided, or has been rechecked since the revision that
  the estimator named. Otherwise it only refuses one for breaking the rule above, or for naming a
  drawing or a part that doesn't exist.
- A recheck keeps the drawings as they were sent, with their `rounded`, and holds each to today's
  rules and the limits that it's given. It's refused if the order is decided, or was rounded and the
  tolerance is now 0. It isn't proved that any other recheck goes through: one can be stopped at the
  time limit, or get 409 `revision_changed` if another finishes first.
- A drawing in a reply has the stored report's outlines, holes, bends, moves, duplicates, trims,
  `rounded` and segment statuses, and is right about which parts are rejected and which are accepted.
  The errors that it shows, its cut lengths and its `approved` are only tested.
- No route, including one that's added later, can break [the store's rules](src/state.stet), which
  are checked at every change as well. These proofs trust sign-in and the store's own code.
  - Only the owner sets the limits, and only an estimator decides an order or changes its report.
    That only the owner can make someone an estimator is only tested.
  - A stored order keeps its customer and its drawings, and only that customer can remove it.
  - A report only changes with a new revision, and a decided order never changes or goes away. A
    recheck meets this and the rule above by testing its own result, just before it's saved.
  - Each order is saved with the summary that lists show, and no summary without its order.
- A stored order is only read for its customer or an estimator, or to check the store's rules.
  Looking up an id gives a customer [the same answer](src/privacy.stet) whatever anyone else has
  sent. That the routes use that lookup, and that lists give nothing away, is only tested.

**Only checked at each change:** the limit on how much a customer may have waiting.

**Only tested**
- That each coordinate is rounded to the right value or refused, that a change to its value is
  noticed, and that `rounded` is the right number.
- That good parts are found and pass the audit when they're turned, shuffled, doubled and left
  gaping. That includes arcs of segments from 0.03 mm up, at a tolerance of 0.1 mm. NOTES.md says
  which flaws can't be repaired.
- That repairs give the shape that was meant: which segments are doubles, and which ends are joined.
  That two close loops stay whole, and that a line which crosses another steeply isn't its
  duplicate.
- That trimming does all that it should, and stops where it should: which lines overlap, where each
  new end is, which bends are trimmed, and that a speck has a loose end.
- Which pieces make one bend, and that it stays on the metal. That the folds which are chosen are
  those of the straightest pairs, which matters where a long window allows several choices. That
  straight folds which don't cross aren't rejected.
- That a faulty line rejects a part that it's only near, and that an error has the right code and
  measurement. Where a part's own errors are located.
- That a flange which is wide enough isn't rejected, and that a narrow one is reported at its worst
  place.
- That an earlier release's orders still open, and get `rules_changed` only if its rules differed.
  Raising the rules' version is up to whoever changes them. Tests of 600 drawings remind them, but
  can miss a change.
- Cut lengths, and the JSON that's sent back.
- That what's saved is what was asked for: the drawings that the customer sent, and the approvals and
  parts that the estimator listed.
- That orders and decisions survive crashes, disk faults and simultaneous requests.
