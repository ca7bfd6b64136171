# Notes

## Rules that must always hold
1. A loader is told to place every carton once, and only after every carton that supports it or is
   beneath it, touching or not.
2. Wherever the loader stops in a printed order, the stack so far passes the same checks as the whole.
   With `--tipping`, that includes tipping.
3. The order doesn't depend on the order of the plan's rows.
4. Cartons that touch only along an edge or at a corner don't hold each other up.
5. A carton passes only if its center is strictly inside the hull of its supports. On the very
   edge, it fails.
6. No weight is lost or invented: the exact loads reaching the pallet add up to the total weight.
7. A carton is called overloaded exactly when it carries more than its limit, however slightly,
   with weight shared by contact area.
8. `--tipping` never passes a stack that fails without it, and keeps the order that's given without
   it if nothing tips at any step of that order.
9. Without `--tipping`, `--from-back` never changes whether a stack passes, or any load.
10. A stray quote in a carton's row never drops a carton from the check, however the lines end.
11. PASS is only ever printed for at least one carton.

## Other rules
### Support and loads
- Heights have to match exactly. A gap of 1 mm gives no support, and cartons that overlap by 1 mm
  make the plan invalid.
- The pallet's deck is solid and has no load limit. It supports only what's over it, by the same
  test of balance as a carton.
- A carton that's unbalanced or overloaded still passes its weight to whatever it rests on.
- The weight of a carton that rests on nothing, with all that it carries, is reported apart from the
  load on the pallet.
- An overhang past a carton's supports is measured from the outermost one on that side.

### Tipping
- An unsupported carton isn't also said to tip, but it counts in the piles of the cartons under it,
  and a carton on top of it may tip. A pile that weighs nothing doesn't tip.
- A carton that tips in the finished stack is listed whatever else is wrong.
- A pile's center is judged exactly. In print, half a mm goes to the greater number, so -0.5 is `~0`.
- A carton is said to wait only if it was ready, and a carton that's later in the preferred order was
  placed instead. Its line gives the first such step, and what it would have tipped then.
- Where placing a carton would tip several, the lowest is named. If loading stops, that's judged at
  the stop, the ready cartons are listed in the preferred order, and earlier waits aren't listed.

### The report
- Whatever the options, cartons are listed in the usual order, except in the Loading order table and
  the lines on cartons that wait or where loading stops.
- A name is printed as it's written, with no quotes, even if it has a comma or is "the pallet".

### Reading a plan
- A heading may be in any case. Blank rows and spaces around a cell are ignored. Outside a cell's
  quotes, only plain spaces and tabs are.
- Each of the nine columns is given once, and a row that isn't blank has as many cells as the header.
  Such a row is skipped if those nine are empty, as when it has only a note.
- Quotes are as in standard CSV, so a quoted cell may have several lines. But its row is refused if
  it may have taken in another: if its cells hold a line break, and eight or more commas in all, and
  one of the pieces that they divide is a whole number.
- A header may have taken in a row if it holds a line break, and commas divide it into 17 or more
  pieces, of which five or more are blank or whole numbers. The plan is then refused if that header or
  any row holds a line break, and five or more whole numbers outside the nine columns.
- For those rules, a line break is LF, CR, a vertical tab, a form feed, U+0085, U+2028 or U+2029. Only
  LF or CR LF ends a row.
- A name can't be blank or have control characters, and names that differ only in case are the same.
  So are those that differ only in how an accent is encoded.
- A weight or a limit may be 0, but not blank.
- Only the first mistake in an invalid plan is reported, which is one on the earliest line. Three
  come last, once every row has been read, in this order: no cartons, a header that has taken in a
  row, and cartons that overlap.
- So that the arithmetic fits, a size or a coordinate is at most 1,000 km, and a weight or a limit
  is under 2^63 grams. There's no limit on the number of cartons.
