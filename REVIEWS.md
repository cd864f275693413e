# Reviews

## 2027-01-07, of 989c5c4

Everything here was seen over HTTP, on the built server. The tolerance is 0.1, hole spacing is 4 and
flange width is 8. A list of corners is a closed loop of cuts, and the plate is (0,0), (100,0),
(100,50), (0,50).

### Bugs, worst first

**1. A part is accepted whose fold isn't straight, if the fold passes through two or more holes.**
- Input, with `trim` off or on: the outline (0,0), (400,0), (400,100), (0,100). The holes (4,40),
  (198,40), (198,65), (4,65) and (202,40), (396,40), (396,65), (202,65). Three bends, from (0,50) to
  (4,50), from (198,54) to (202,54), and from (396,50) to (400,50).
- Right answer: the part is rejected. The outer two bends lie on y = 50 and the middle one on
  y = 54, which is 40 tolerances away, so no straight fold makes all three. SPEC.md says that shapes
  which the shop can't bend are rejected. Without holes, a bend whose joint is 0.2 out of line
  is rejected.
- What it did: the part was `good`, with no errors or repairs, and accepting it got 200. A fold that
  follows a quarter circle of radius 300, as 72 bends between 71 small holes, was `good` too.
- The two bends at each hole do meet NOTES.md's "the two are straight to within the tolerance", so
  that line allows too much as well.

**2. A flawless loop loses a side to another loop that's within the tolerance of it.**
- Input, with `trim` on or off: the plate, and then (100.05,0), (200.05,0), (200.05,50), (100.05,50).
- Right answer: two whole parts. NOTES.md says that "two parts that nearly touch stay whole, even if
  they're rejected", and that in a loop with no gap or branch "a cut only doubles another by lying
  exactly on it". Both parts are good if the second is moved up by 20.
- What it did: the second part's left side was a `duplicate` of the plate's right side, and its other
  three were `faulty`, with `open_end` at (100.05,0) and (100.05,50), where the drawing has no gap.
  There was one part, which was rejected.
- Likewise the plate with the hole (20,0.05), (40,0.05), (40,20), (20,20) gets two `open_end` errors
  and no hole, where `hole_too_close` is right. Nothing bad was accepted in either case.

### For the owner to decide
README.md or NOTES.md allows each of these, but it could hurt a user.
- **A part that's drawn exactly to a limit is often rejected once it's turned and rounded.** Take the
  plate with the hole (4,10), (14,10), (14,20), (4,20), turned by 30 degrees and written in full. It
  gets `hole_too_close`, measured 3.999. Of 200 random angles, 142 were rejected, and 114 for a
  flange of exactly 8. Should a limit allow for rounding?
- **Rounding and closing a gap add up to more than the tolerance,** as NOTES.md asks about. If the
  plate's bottom side ends at (99.8996,0), the part is good, and that end finishes 0.1004 away.
- **A CAD program's noise can still spoil a sound part.**
  - Add a cut from (10, 3.3333333333333335) to (10.05, 3.35) to the outline (0,0), (90,30), (90,80),
    (0,50). Once it's rounded it's no longer exactly on the side, so with `trim` off there's no part.
  - The outline (0,0), (50,0), (50,40), (50.05,40), (50.05,0), (100,0), (100,50), (1.5875,50) is good.
    If one of the two 1.5875s is written 1.5874999999999997, they round apart. That gap makes the
    slit's sides doubles, so there's no part, and the errors are at the slit, far from the gap.
- **A border around a drawing becomes the part.** Two plates inside a border are one good part with
  two holes, and cut length 1,800. A hole that's drawn outside its plate is a good part too. Only the
  estimator can catch either.
- **A flange can be nearly all windows.** The plate, with a bend from (0,20) to (100,20) and windows
  from (4,4) to (48,16) and from (52,4) to (96,16), is good. It leaves 4 mm to grip along 88% of the
  bend.
- **Nothing limits how thin the metal between two sides of an outline is.** (0,0), (50,24.999),
  (100,0), (100,50), (50,25), (0,50) is good, though its halves hang together by 0.001 mm.
- **With `trim` on, a dotted cut vanishes.** A 10 mm hole that's drawn as 150 dashes of 0.05 mm leaves
  a good plate with no hole. The dashes are listed as specks, and need approval.

### Also tried, with no bug found
- About 545,000 random small drawings, with features near the tolerance, at tolerances from 0 to 1
  and with `trim` off and on. None got a 500.
- About 33,000 plates and trays with known answers, turned, shuffled, written with float noise and
  given flaws. All were right that had no flaw, or only exact doubles or gaps. The failures that I
  looked into were limits that NOTES.md gives, such as tiny doubled pieces.
- About 75 drawings by hand, at the edges of the rules, and 32 odd spellings of a coordinate.
- About twenty kinds of order at or near the largest size. The slowest took 34 s, and was contrived. The
  largest report was 42 MB, and could be read by eight callers at once, rechecked and decided.
- A stranger and another customer on the routes for orders, limits and estimators. One idempotency
  key from eight callers at once. Two decisions, a recheck and a withdrawal at once. Paging, odd
  text, a tolerance of 0, a restart, a kill while busy, a second server on the same data, and each of
  the journal's files cut short.
- Not tried: the upgrade from an earlier release, which has tests, and a customer's waiting limit.
