# Notes

## Open questions about the spec
1. **Should balance count what's on top of a carton?** The spec tests each carton's own center, and
   so does the program. A staircase of cartons, each 40% past the one below, therefore passes,
   though a real one would topple. So does a light, wide carton on a narrow one, with a heavy carton
   at each end: it balances when it's finished, but tips as the first of those is loaded. Testing the
   combined center would fail stacks that the spec passes, and needs a model of turning forces, which
   sharing by area isn't.
2. **Is an overhang past the pallet's edge, or past what a carton rests on, and does it fail the
   stack?** Both kinds are listed. Neither fails it, since the spec gives no allowance.
3. **Where does the weight of a carton that rests on nothing go?** It can't reach the pallet. The
   stack fails, and that weight, with all that it carries, is reported beside the pallet's load.
4. **Should a plan have to say how many cartons it has?** It doesn't, so a file that's cut short after
   a row, or inside its last number, is checked as it stands and may pass. So may one with only a
   header, or with a carton that's described only in other columns. A required count and total
   weight would catch most of these, but every planner would have to supply them.
5. **Should names that could confuse a loader be refused, or quoted?** They're accepted. What's on a
   carton called "the pallet" is said to rest on the pallet, "a, b" reads as two supports, and two
   names may differ only by an invisible character. The verdict and the positions aren't affected.

## Rules that must always hold
1. A loader is told to place every carton once, and only after everything that supports it.
2. If a loading order is given, the stack passes the same checks wherever the loader stops.
3. Cartons that touch only along an edge or at a corner don't hold each other up.
4. No weight is lost or invented: the exact loads reaching the pallet add up to the total weight.
5. A carton passes only if its center is strictly inside the hull of its supports. On the very
   edge, it fails.
6. A carton is called overloaded exactly when it carries more than its limit, however slightly,
   with weight shared by contact area.
7. A stray quote in a carton's row never drops a carton from the check.

## Other rules
- Heights have to match exactly. A gap of 1 mm gives no support, and cartons that overlap by 1 mm
  make the plan invalid.
- The pallet's deck is solid and has no load limit. It supports only what's over it, by the same
  test of balance as a carton.
- A carton that's unbalanced or overloaded still passes its weight to whatever it rests on.
- The order is by height, then back to front, then left to right, whatever the order of the rows.
- An overhang past a carton's supports is measured from the outermost one on that side. A gap
  between supports isn't an overhang.
- A plan is comma-separated UTF-8. Its columns may be in any order and case. Other columns, blank
  rows and spaces around a cell are ignored. Outside a cell's quotes, only plain spaces and tabs are.
- Each of the nine columns is given once, and a row that isn't blank has as many cells as the header.
  Such a row is skipped if those nine are empty, as when it has only a note.
- Quotes are as in standard CSV, so a quoted cell may have several lines. But its row is refused if
  it may have taken in another: if its cells hold eight or more commas in all, and one of the pieces
  that they divide is a whole number.
- A name can't be blank or have control characters, and names that differ only in case are the same.
  So are those that differ only in how an accent is encoded.
- A name is printed as it's written, with no quotes, even if it has a comma or is "the pallet".
- A weight or a limit may be 0, but not blank. A plan with a header and no cartons passes.
- Only the first mistake in an invalid plan is reported, which is one on the earliest line. Cartons
  that overlap are looked for last, once every row has been read.
- So that the arithmetic fits, a size or a coordinate is at most 1,000 km, and a weight or a limit
  is under 2^63 grams. There's no limit on the number of cartons.
