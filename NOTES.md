# Notes

## Open questions about the spec
1. **Should balance count what's on top of a carton?** The spec tests each carton's own center, and
   so does the program. A staircase of cartons, each 40% past the one below, therefore passes,
   though a real one would topple. Testing the combined center would fail stacks that the spec
   passes, and needs a model of turning forces, which sharing by area isn't.
2. **Is an overhang past the pallet's edge, or past what a carton rests on, and does it fail the
   stack?** Both kinds are listed. Neither fails it, since the spec gives no allowance.
3. **Where does the weight of a carton that rests on nothing go?** It can't reach the pallet. The
   stack fails, and that weight, with all that it carries, is reported beside the pallet's load.

## Rules that must always hold
1. A loader is told to place every carton once, and only after everything that supports it.
2. If a loading order is given, the stack passes the same checks wherever the loader stops.
3. Cartons that touch only along an edge or at a corner don't hold each other up.
4. No weight is lost or invented: the exact loads reaching the pallet add up to the total weight.
5. A carton passes only if its center is strictly inside the hull of its supports. On the very
   edge, it fails.
6. A carton is called overloaded exactly when it carries more than its limit, however slightly,
   with weight shared by contact area.
