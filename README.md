# Cut drawing order intake

An HTTP service for a sheet metal shop. Customers send orders of flat drawings, each a jumble of cut
and bend segments. It removes doubles, closes tiny gaps, joins the rest into parts, and checks their
hole spacing and flange widths. An estimator then approves the repairs and accepts the good parts.
NOTES.md has the rules in detail.

## Running it

    stet build
    OWNER_NAME=olga OWNER_PASSWORD='a long password' tmp/main

It listens on 127.0.0.1:8080 (`HOST` and `PORT`), and keeps its data in data/ (`DATA`). The two
settings above create the shop's owner, who is also an estimator.

The owner sets the limits, a customer sends a bracket with a gap and a doubled side, and the owner
accepts it:

    api=127.0.0.1:8080
    field() { python3 -c "import json, sys; print(json.load(sys.stdin)['$1'])"; }
    owner="Authorization: Bearer $(curl -s $api/login --json '{"name":"olga","password":"a long password"}' | field token)"
    ann="Authorization: Bearer $(curl -s $api/join --json '{"name":"ann","password":"another password"}' | field token)"

    curl -X PUT $api/shop -H "$owner" --json '{"tolerance": 0.1,
      "sheets": [{"thickness": 2, "min_hole_spacing": 4, "min_flange_width": 8}]}'

    id=$(curl -s $api/orders -H "$ann" --json '{"reference": "job 17", "drawings": [
      {"name": "bracket", "thickness": 2, "segments": [
        {"kind": "cut", "from": {"x": 0, "y": 0}, "to": {"x": 99.95, "y": 0}},
        {"kind": "cut", "from": {"x": 0, "y": 50}, "to": {"x": 100, "y": 50}},
        {"kind": "cut", "from": {"x": 100, "y": 0}, "to": {"x": 100, "y": 50}},
        {"kind": "cut", "from": {"x": 0, "y": 0}, "to": {"x": 0, "y": 50}},
        {"kind": "cut", "from": {"x": 0, "y": 50}, "to": {"x": 0, "y": 0}},
        {"kind": "bend", "from": {"x": 20, "y": 0}, "to": {"x": 20, "y": 50}}]}]}' | field id)

    curl $api/orders/$id/decision -H "$owner" --json '{"revision": 1,
      "approve_repairs": [0], "accept": [{"drawing": 0, "part": 0}], "note": "Ready on Friday."}'

    curl $api/orders/$id -H "$ann"

## Routes

| Route | Who | What it does |
|-|-|-|
| `POST /join`, `/login`, `/logout` | anyone | Signs up as a customer, or starts or ends a session |
| `PUT`, `DELETE /estimators/:name` | owner | Appoints or dismisses an estimator |
| `PUT /shop` | owner | Sets the tolerance, and the limits for each thickness |
| `GET /shop` | signed in | Shows them |
| `POST /orders` | signed in | Checks and stores an order. Send an `idempotency-key` to retry safely |
| `GET /orders` | signed in | Lists your orders, or everyone's for an estimator, oldest first. It takes `status` (`waiting` or `decided`), `limit`, and `from`, which is the last page's `next` |
| `GET /orders/:id` | its customer, estimator | Shows the whole report |
| `DELETE /orders/:id` | its customer | Withdraws an order that's waiting |
| `POST /orders/:id/decision` | estimator | Approves the repairs of the listed drawings, accepts the listed parts and declines the rest |
| `POST /orders/:id/recheck` | estimator | Checks a waiting order against the current limits, as a new `revision` |
| `GET /healthz` | anyone | Says whether the server is up |

Lengths are millimeters with up to three decimal places. Drawings, parts, segments and errors are
numbered by their positions, from 0. In a report, each drawing has:

- `segments`: each as it was sent, with a `status`. It's `used` in a `part`, a `duplicate` that's
  the `duplicate_of` another segment, or `faulty` with the number of an `error`.
- `repairs`: the ends that were moved, the duplicates that were dropped, and whether that's `approved`.
- `errors`: what's wrong with the faulty segments. Each has a `code`, a `message`, the point that
  it's `at` and the `segments` there. [src/fault.stet](src/fault.stet) lists the codes.
- `parts`: each with its `outline`, `holes`, `bends`, `cut_length` and own `errors`. An error about
  a limit has the `limit` and what was `measured`. A part with errors is `rejected`. Any other is
  `good`, until it's `accepted` or `declined`.

A drawing may have 10,000 segments, within 100 m of the origin on each axis. An order may have 500
drawings, 50,000 segments and 16 MiB. A customer may have 1,000 orders and 500,000 segments waiting.
The largest order takes about a second to check. A contrived one, in which nearly all the lines are
tangled together, took up to 45 s, and a request is stopped after 60 s of CPU time.

## What's proved, checked and tested

**Proved**
- Closing gaps drops no segment, and moves no end farther than the tolerance.
- A part that's accepted has no errors in its report, and its drawing's repairs, if any, were
  approved. When it was accepted, the drawing had been checked against the limits then in force.
- Deciding an order fails if it's already decided, or has been rechecked since the revision that the
  estimator named.
- The test for whether two lines touch never misses a point that they share.
- A stored order is only opened for its customer or an estimator, apart from by the store's own
  rules. This trusts sign-in.

**Checked on every call.** Each report has to pass [an audit](src/audit.stet) before it's saved. It's
proved that no inspection skips the audit, but the audit itself is only tested.
- Each part has one closed outline that doesn't cross itself, with all its holes inside it.
- Each part's edges are the segments that were sent, and any end that moved is listed and is within
  the tolerance.
- Each segment is used exactly once, is listed as a duplicate of one that it lies along, or
  is faulty with an error.
- A good part's holes keep their spacing from each other and from the outline.

Every change to the store is also checked: only an estimator decides, a decided order never
changes, a customer changes only their own orders, and only the owner sets the limits.

**Only tested**
- Flange widths, the spacing of holes from bends, and whether a bend can be folded.
- That good parts are found, however they're shuffled, doubled and left gaping, and that a faulty
  line rejects the part that it may belong to.
- Measuring distances, telling inside from outside, cut lengths, where errors are located, and the
  JSON that's sent.
- That orders and decisions survive crashes, disk faults and simultaneous requests.
