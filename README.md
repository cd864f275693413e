# Cut drawing order intake

This is an HTTP service for a sheet metal shop. Customers send it orders of flat drawings, each a
jumble of straight cuts and bends. It drops doubled lines, closes tiny gaps, joins the rest into
parts, and rejects the parts that the shop can't cut or bend. An estimator then approves the repairs
and accepts the good parts. [NOTES.md](NOTES.md) has the rules that it judges by.

## Checking an order

Build the server and start it. These two settings create the shop's owner, who is also an estimator.
The server listens on 127.0.0.1:8080 (`HOST` and `PORT`), and keeps its data in data/ (`DATA`).

    stet build
    OWNER_NAME=olga OWNER_PASSWORD='a long password' tmp/main

In another terminal, log in as the owner and set the shop's limits, in millimeters. Then sign up as
a customer, send a bracket that has a small gap and a doubled side, and read its report.

    api=127.0.0.1:8080
    field() { python3 -c "import json, sys; print(json.load(sys.stdin)['$1'])"; }
    owner="Authorization: Bearer $(curl -s $api/login --json '{"name":"olga","password":"a long password"}' | field token)"
    ann="Authorization: Bearer $(curl -s $api/join --json '{"name":"ann","password":"another password"}' | field token)"

    curl -s -X PUT $api/shop -H "$owner" --json '{"tolerance": 0.1,
      "sheets": [{"thickness": 2, "min_hole_spacing": 4, "min_flange_width": 8}]}'

    id=$(curl -s $api/orders -H "$ann" --json '{"reference": "job 17", "drawings": [
      {"name": "bracket", "thickness": 2, "segments": [
        {"kind": "cut", "from": {"x": 0, "y": 0}, "to": {"x": 99.95, "y": 0}},
        {"kind": "cut", "from": {"x": 0, "y": 50}, "to": {"x": 100, "y": 50}},
        {"kind": "cut", "from": {"x": 100, "y": 0}, "to": {"x": 100, "y": 50}},
        {"kind": "cut", "from": {"x": 0, "y": 0}, "to": {"x": 0, "y": 50}},
        {"kind": "cut", "from": {"x": 0, "y": 50}, "to": {"x": 0, "y": 0}},
        {"kind": "bend", "from": {"x": 20, "y": 0}, "to": {"x": 20, "y": 50}}]}]}' | field id)

    curl -s $api/orders/$id -H "$ann" | python3 -m json.tool

Everything in a report is numbered by its position, from 0. Look at these four fields of the
drawing:

- `parts` has one part, whose `status` is `good` and whose `cut_length` is 300. A part that has any
  `errors` of its own is `rejected`.
- `repairs` shows that segment 0's end was moved from x = 99.95 to 100, and that segment 4 was
  dropped as a duplicate. It also lists any `trims`, and counts the coordinates that were `rounded`.
- `segments` says whether each one is `used`, a `duplicate` or `faulty`.
- `errors` is empty, since no segment is faulty. An error has a [`code`](src/fault.stet), a
  `message` and the point that it's `at`. One about a limit also has the `limit` and what was
  `measured`.

Now approve drawing 0's repairs, and accept its part. The answer has an `accepted_cut_length` of
300. A good part that a decision doesn't list is `declined`.

    curl -s $api/orders/$id/decision -H "$owner" --json '{"revision": 1,
      "approve_repairs": [0], "accept": [{"drawing": 0, "part": 0}], "note": "Ready on Friday."}'

If the limits or the program's rules have changed since the drawing was checked, accepting its part
gets 409 `limits_changed` or `rules_changed`. Recheck the order, and decide its new `revision`.

## Routes

| Route | Who may call it | What it does |
|-|-|-|
| `POST /join`, `/login`, `/logout` | Anyone | Signs up a customer, or starts or ends a session. |
| `PUT`, `DELETE /estimators/:name` | The owner | Appoints or dismisses an estimator. |
| `PUT /shop` | The owner | Sets the limits. With `"trim": true`, overlaps, bends that run off the metal and tiny loose cuts are trimmed too. If it's left out, they aren't. |
| `GET /shop` | Anyone signed in | Shows the limits. |
| `POST /orders` | Anyone signed in | Checks and stores an order. Send an `idempotency-key` to retry safely. |
| `GET /orders` | Anyone signed in | Lists your orders, or everyone's for an estimator, oldest first. It takes `status` (`waiting` or `decided`), `limit` (1 to 200) and `from`, which is the last page's `next`. |
| `GET /orders/:id` | Its customer or an estimator | Shows the report. |
| `DELETE /orders/:id` | Its customer | Withdraws a waiting order. |
| `POST /orders/:id/decision` | An estimator | Approves repairs and accepts parts. |
| `POST /orders/:id/recheck` | An estimator | Checks a waiting order again. |
| `GET /healthz` | Anyone | Says whether the server is up. |

## Limits

- **Size.** A drawing may have 10,000 segments. An order may have 500 drawings, 50,000 segments and
  16 MiB. A customer may have 1,000 orders and 500,000 segments waiting.
- **Numbers.** A coordinate may have 40 characters, must be within 100,000 of 0, and is rounded to
  the nearest 0.001. A thickness or a limit may have three decimal places.
- **Time.** The largest order takes a few seconds. A contrived tangle of lines can take 45 s, or
  longer with `trim` on, and a request is stopped after 60 s of CPU time.
- **The shop's limits are exact.** A turned part that's drawn just at a limit often measures 0.001
  short, so set the limits 0.002 lower to let those through.
- **Trimming can't mend everything.** A dashed bend stays an error, and so do cuts that run well
  past a corner. So may a fine arc that's doubled a little way off.
- **A trim's new end is rounded.** It may be about 0.0007 off its line as written, or 0.0014 in a
  rounded drawing, even at a tolerance under 0.002.
- **Askew bends may be paired wrongly across a long window.** Folds that were meant to lie side by
  side may then be rejected, and ones that were meant to cross may pass. For two folds, multiply the
  distance between them by the length of their shortest bend, and divide by their length from end to
  end. They're paired as meant if no end is off its fold's line by more than a quarter of that, less
  0.001. So 10 mm bends in folds that are 15 apart and 2,000 long may be 0.017 off. Rounding counts,
  so 4 mm bends in turned folds that are 8 apart are safe up to about 4 m. Dead straight folds are
  always told apart.

## What's proved, and what's only tested

`stet prove` checks the proofs, and `stet test --scripts` runs the tests.

**Every report is checked by an audit that's proved.** A report that fails [the
audit](src/audit.stet) isn't saved, and its request gets 500. It's proved that no report skips the
audit, and that one which passes meets [rules.stet](src/rules.stet). That file has the exact terms,
and its main points are these:

- Each part has one closed outline that doesn't cross itself, with all its holes inside it. No part
  touches another, or is inside one.
- Each segment is used, a duplicate or faulty, and a faulty one's error is about it or the lines
  that it's joined to.
- A part's edges are the segments that were sent, once rounded, less the listed trims. Any end that
  moved is listed, and is within the tolerance of where the customer wrote it, or of its line for a
  trim's new end.
- What's dropped lies along kept lines of its kind, to within the tolerance, plus 0.003 mm with
  `trim` on. The exceptions are a tiny cut that's listed as a `speck`, its doubles, and a stretch of
  bend that's along an edge or off the metal.
- A good part has no faulty line left on or inside it. Its holes keep their spacing, and its flanges
  are wide enough at every point.
- A good part's bends can be sorted into folds that are straight and don't cross, as NOTES.md
  defines those.

Two more rules are checked on every call, by checks that are proved to be enough. A part that's good
with `trim` off is unchanged with it on, and no order holds a rounded drawing that was checked at a
tolerance of 0.

**The rules on orders are proved,** from a request that's been read to the values for its reply. The
proofs trust sign-in and the store's own code.

- An accepted part has no errors, its drawing's repairs were approved, and it was checked under the
  limits and the version of the rules that were then in force.
- Only the owner sets the limits, and only an estimator decides an order or changes its report.
- A stored order keeps its customer and its drawings, and only that customer can remove it. A
  decided order never changes or goes away, and a report only changes with a new revision. A recheck
  meets these rules by testing its own result before it's saved.
- A stored order is only read for its customer or an estimator, or to check the store's rules.
- A reply has the stored report's shapes, moves, duplicates, trims and segment statuses, and is
  right about which parts are rejected or accepted.

**The rest is only tested.** In particular, it isn't proved that a good part is found, since a
report that rejected every part would pass the audit. Nor is it proved that every drawing gets a
report that passes. The tests check these things:

- Good parts are found when they're turned, shuffled, doubled and left gaping. At a tolerance of 0.1
  mm, that includes gaping arcs of segments from 0.03 mm up, though their ends are only off by up to
  a twentieth of a segment each way.
- Repairs give the shape that was meant, and trimming does all that it should.
- Each bend stays on the metal, and the right bends are joined into folds. Sound folds and wide
  flanges aren't rejected.
- Coordinates are rounded and counted rightly. Cut lengths are right, and so are the codes and
  measurements of errors, and the places of a part's own.
- Requests are read, saved and answered as they should be, despite crashes, disk faults and
  simultaneous callers.
- No route or list shows a customer anything of another's, and only the owner appoints estimators.
  The limit on what a customer has waiting is also checked at each change.
- Earlier releases' orders still open, and need a recheck only if their rules differed. Whoever
  changes the rules has to raise their version, and the tests that remind them can miss a change.
