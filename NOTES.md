# Notes

## Open questions about the spec
- **Where is a bent edge's width measured?** The spec doesn't say. It's taken at the narrowest
  place, apart from the bend's two ends, so that mitred and rounded corners pass.
- **Can a drawing hold several parts?** It's taken that it can. So a hole that's drawn wholly
  outside its outline shows up as a small part of its own, which the estimator has to decline.
- **Which limits count if they change while an order waits?** The new ones. The order has to be
  checked again before it's decided. A decided order stays as it was.

## Rules that must always hold
1. Every accepted part has one closed outer outline that doesn't cross itself, with all its holes
   inside it.
2. No repair moves a point farther than the shop's tolerance.
3. Each segment that I sent is accounted for, once, as used, duplicate or faulty.
4. No part is accepted whose holes are too close, or whose bent edges are too narrow, for the shop's
   limits at its thickness.
5. Only an estimator accepts a part, and never without approving its drawing's repairs.
6. An order that was received isn't lost, and a decision never changes.
7. No other customer can see or change my order.
