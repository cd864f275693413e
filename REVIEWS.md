# Reviews

## 2027-01-07, of 989c5c4

Everything here was seen over HTTP, on the built server. The tolerance is 0.1, hole spacing is 4 and
flange width is 8. A list of corners is a closed loop of cuts, and the plate is (0,0), (100,0),
(100,50), (0,50).

### Bugs, worst first

**1. A part is accepted whose fold isn't straight, if the fold passes through two or more holes.**
- Input, with `trim` off or on: the outline (0,0), (400,0), (400,100), (0,100). The holes (4,40),
  (198,40), (198,65), (4,65) and (202,40), (396,40), (396,65), (202,65). Three bends, from (0,50) to
  (4,50), from (198,54) to (202,54), and from (396,50) to (400,50).
- Right answer: the part is rejected. The outer two bends lie on y = 50 and the middle one on
  y = 54, which is 40 tolerances away, so no straight fold makes all three. SPEC.md says that shapes
  which the shop can't bend are rejected. Without holes, a bend whose joint is 0.2 out of line
  is rejected.
- What it did: the part was `good`, with no errors or repairs, and accepting it got 200. A fold that
  follows a quarter circle of radius 300, as 72 bends between 71 small holes, was `good` too.
- The two bends at each hole do meet NOTES.md's "the two are straight to within the tolerance", so
  that line allows too much as well.

**2. A flawless loop loses a side to another loop that's within the tolerance of it.**
- Input, with `trim` on or off: the plate, and then (100.05,0), (200.05,0), (200.05,50), (100.05,50).
- Right answer: two whole parts. NOTES.md says that "two parts that nearly touch stay whole, even if
  they're rejected", and that in a loop with no gap or branch "a cut only doubles another by lying
  exactly on it". Both parts are good if the second is moved up by 20.
- What it did: the second part's left side was a `duplicate` of the plate's right side, and its other
  three were `faulty`, with `open_end` at (100.05,0) and (100.05,50), where the drawing has no gap.
  There was one part, which was rejected.
- Likewise the plate with the hole (20,0.05), (40,0.05), (40,20), (20,20) gets two `open_end` errors
  and no hole, where `hole_too_close` is right. Nothing bad was accepted in either case.

### For the owner to decide
README.md or NOTES.md allows each of these, but it could hurt a user.
- **A part that's drawn exactly to a limit is often rejected once it's turned and rounded.** Take the
  plate with the hole (4,10), (14,10), (14,20), (4,20), turned by 30 degrees and written in full. It
  gets `hole_too_close`, measured 3.999. Of 200 random angles, 142 were rejected, and 114 for a
  flange of exactly 8. Should a limit allow for rounding?
- **Rounding and closing a gap add up to more than the tolerance,** as NOTES.md asks about. If the
  plate's bottom side ends at (99.8996,0), the part is good, and that end finishes 0.1004 away.
- **A CAD program's noise can still spoil a sound part.**
  - Add a cut from (10, 3.3333333333333335) to (10.05, 3.35) to the outline (0,0), (90,30), (90,80),
    (0,50). Once it's rounded it's no longer exactly on the side, so with `trim` off there's no part.
  - The outline (0,0), (50,0), (50,40), (50.05,40), (50.05,0), (100,0), (100,50), (1.5875,50) is good.
    If one of the two 1.5875s is written 1.5874999999999997, they round apart. That gap makes the
    slit's sides doubles, so there's no part, and the errors are at the slit, far from the gap.
- **A border around a drawing becomes the part.** Two plates inside a border are one good part with
  two holes, and cut length 1,800. A hole that's drawn outside its plate is a good part too. Only the
  estimator can catch either.
- **A flange can be nearly all windows.** The plate, with a bend from (0,20) to (100,20) and windows
  from (4,4) to (48,16) and from (52,4) to (96,16), is good. It leaves 4 mm to grip along 88% of the
  bend.
- **Nothing limits how thin the metal between two sides of an outline is.** (0,0), (50,24.999),
  (100,0), (100,50), (50,25), (0,50) is good, though its halves hang together by 0.001 mm.
- **With `trim` on, a dotted cut vanishes.** A 10 mm hole that's drawn as 150 dashes of 0.05 mm leaves
  a good plate with no hole. The dashes are listed as specks, and need approval.

### Also tried, with no bug found
- About 545,000 random small drawings, with features near the tolerance, at tolerances from 0 to 1
  and with `trim` off and on. None got a 500.
- About 33,000 plates and trays with known answers, turned, shuffled, written with float noise and
  given flaws. All were right that had no flaw, or only exact doubles or gaps. The failures that I
  looked into were limits that NOTES.md gives, such as tiny doubled pieces.
- About 75 drawings by hand, at the edges of the rules, and 32 odd spellings of a coordinate.
- About twenty kinds of order at or near the largest size. The slowest took 34 s, and was contrived. The
  largest report was 42 MB, and could be read by eight callers at once, rechecked and decided.
- A stranger and another customer on the routes for orders, limits and estimators. One idempotency
  key from eight callers at once. Two decisions, a recheck and a withdrawal at once. Paging, odd
  text, a tolerance of 0, a restart, a kill while busy, a second server on the same data, and each of
  the journal's files cut short.
- Not tried: the upgrade from an earlier release, which has tests, and a customer's waiting limit.

## 2027-01-07, a second review, of 29b04c4

The code is the same as above, so both bugs there are still open. This review looked where that one
didn't. It has the same limits and plate, and everything was seen over HTTP, on the built server.

### Bugs, worst first

**1. Someone who signs up with an email address can't be made an estimator.**
- Input: `POST /join` with `{"name": "ed@shop.com", "password": "another password"}`. Then, as the
  owner, `PUT /estimators/ed@shop.com`.
- Right answer: 204, and Ed is an estimator. README.md says that this route appoints one, and gives
  no rule about names. The account is real: it signs up, logs in and sends orders. If such names
  aren't meant for staff, the sign-up or the refusal should say so.
- What it did: 404 `not_found`, "it wasn't found", just as for a name that nobody has. Ed's recheck
  then got 403. It's the same with `%40` for the `@`, and for `ed@shop`, while `ed.smith`, `Ed Smith`
  and `José` are appointed. No route renames an account or confirms its address, so Ed has to guess
  the reason and sign up again.

**2. A short cut that crosses a side at right angles is called a duplicate of that side.** This one
is small, since the cut is at most twice the tolerance long.
- Input, with `trim` off or on: the plate, and a cut from (50,-0.1) to (50,0.1).
- Right answer: the cut is faulty, with `crossing`. NOTES.md says that a duplicate "doesn't lead away
  from it by half its length or more", and this one leads straight away. It's too long for a speck.
- What it did: the cut was a `duplicate` of segment 0, the part was `good`, and accepting it with its
  repairs got 200. A shorter cut on the same line, from (50,-0.02) to (50,0.1), gets `crossing` and
  leaves no part.

### For the owner to decide
README.md or NOTES.md allows each of these, or doesn't speak of it, but it could hurt a user.
- **With `trim` on, two sound parts in a row are both rejected if their bends' overruns meet.** Take
  the plate, a copy moved by (105,0), and bends from (-3,25) to (103,25) and from (102,25) to
  (208,25). Each bend is on one part only, but they're read as one bend across two, and get
  `bend_end_off_edge`. With the second part and its bend 2 mm farther off, both are good.
- **With `trim` on, a hole that's very near a bend passes, though one that's farther off doesn't.**
  The plate with a bend from (0,25) to (100,25) and the hole (40,25.1), (60,25.1), (60,40), (40,40) is
  accepted, since the bend is trimmed beside the hole. With `trim` off it's `hole_too_close`, as it
  is at 25.101 or 28.9 with `trim` on. So is a 2 mm round hole at 0.05 from the bend with `trim` off,
  and that too is good with it on.
- **No password can be changed, and no owner can be removed.** After a restart with a new
  `OWNER_PASSWORD`, the old one still works and the new one gets 401. A new `OWNER_NAME` adds a second
  owner, who gets 403 for dismissing the first, and the first can still set the limits. So a leaked
  owner's password works for good.
- **A hole that's drawn twice on the very same circle can stay an error with `trim` on.** A 3 mm hole
  with 16 sides and again with 64 is good, but with 16 and 128 it gets `branch`. README.md only warns
  of a fine arc that's doubled "a little way off".
- **An outline that's marked as bends leaves its hole as a good part.** The plate as four bends, with
  the hole (40,20), (60,20), (60,30), (40,30), gives one good part of cut length 60, which can be
  accepted. The bends are listed as errors, but reject nothing.

### Also tried, with no bug found
- Upgrades from data that was written by builds of 5410c5c, 0ba1bd9 and 0665612. Orders read as
  before, sessions and idempotency keys still worked, and only the first got `rules_changed`.
- 10,000 flawed drawings against the builds of 0665612, with `trim` off and on, and of 0ba1bd9. Every
  report was the same as today's, apart from the new fields.
- The waiting limits: 1,020 orders from eight callers at once, of which exactly 1,000 were taken, and
  the limit on segments. Withdrawing or deciding frees a place, and a refused order can be retried
  under its key. A decision on 12,500 parts, and unknown or repeated fields.
- 100,000 random coordinates, against exact decimal rounding. Every value and count was right.
- 8,000 notched and pierced drawings with folds, each also mirrored, turned and moved to the edge of
  the range. Of those with one part, one was judged differently once turned, because of the
  rectangle around a stray bend, as NOTES.md allows.
- 20,000 round holes that were doubled, divided afresh or left gaping, at tolerances from 0.05 to
  0.5. No good part lost its hole. Two with shaky ends were cut over 12% longer than the true circle.
- 36,000 drawings at tolerances from 2 to 100,000, with limits from 0 to 100,000. None got a 500.
- Seventeen kinds of large drawing, such as grilles, spirals, hatching and wrong units. The slowest
  took 3 s.
