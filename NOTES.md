# Notes

## Open questions about the spec
- **Is it right to refuse a header that looks like two rows, even when cartons are found under it?**
  Rule 7 needs it, since such a plan can lose every other carton. But it also refuses a few real
  spreadsheets, such as one of 17 columns with a wrapped heading and five headings that are sizes.
  Taking the line break out of the heading gets one accepted. The exact rule is below.

## Rules that must always hold
1. A loader is told to place every carton once, and only after everything that supports it.
2. If a loading order is given, the stack passes the same checks wherever the loader stops.
3. Cartons that touch only along an edge or at a corner don't hold each other up.
4. No weight is lost or invented: the exact loads reaching the pallet add up to the total weight.
5. A carton passes only if its center is strictly inside the hull of its supports. On the very
   edge, it fails.
6. A carton is called overloaded exactly when it carries more than its limit, however slightly,
   with weight shared by contact area.
7. A stray quote in a carton's row never drops a carton from the check, however the lines end.
8. With `--tipping`, wherever the loader stops in a printed order, the stack so far passes every
   check, tipping included.
9. The order has every carton after every carton that's beneath it, touching or not.
10. `--tipping` never passes a stack that fails without it, and keeps the order that's given without
    it if nothing tips at any step of that order.
11. Without `--tipping`, `--from-back` never changes whether a stack passes, or any load.
12. The order doesn't depend on the order of the plan's rows.
13. PASS is only ever printed for at least one carton.

## Other rules
- Heights have to match exactly. A gap of 1 mm gives no support, and cartons that overlap by 1 mm
  make the plan invalid.
- The pallet's deck is solid and has no load limit. It supports only what's over it, by the same
  test of balance as a carton.
- A carton that's unbalanced or overloaded still passes its weight to whatever it rests on.
- The weight of a carton that rests on nothing, with all that it carries, is reported apart from the
  load on the pallet.
- The usual order is by height, then back to front, then left to right. Only the Loading order table,
  and the lines on cartons that wait or where loading stops, ever leave it.
- The preferred order is the usual one, or with `--from-back` it's by `y`, then `z`, then `x`. Each
  step places the first carton in it that's ready and, with `--tipping`, tips nothing.
- An unsupported carton isn't also said to tip, but it counts in the piles of the cartons under it,
  and a carton on top of it may tip. A pile that weighs nothing doesn't tip.
- A carton that tips in the finished stack is listed whatever else is wrong. An order is looked for
  only if the finished stack passes every check.
- A pile's center is judged exactly. If a coordinate isn't whole, it's printed with a `~`, to the
  nearest mm, and a half goes to the greater number, so -0.5 is `~0`.
- A carton is said to wait only if it was ready, and a carton that's later in the preferred order was
  placed instead. Its line gives the first such step, and what it would have tipped then.
- Where placing a carton would tip several, the lowest is named. If loading stops, that's judged at
  the stop, the ready cartons are listed in the preferred order, and earlier waits aren't listed.
- An overhang past a carton's supports is measured from the outermost one on that side. A gap
  between supports isn't an overhang.
- A plan is comma-separated UTF-8. Its columns may be in any order and case. Other columns, blank
  rows and spaces around a cell are ignored. Outside a cell's quotes, only plain spaces and tabs are.
- Each of the nine columns is given once, and a row that isn't blank has as many cells as the header.
  Such a row is skipped if those nine are empty, as when it has only a note.
- Quotes are as in standard CSV, so a quoted cell may have several lines. But its row is refused if
  it may have taken in another: if its cells hold a line break, and eight or more commas in all, and
  one of the pieces that they divide is a whole number.
- A header may have taken in a row if it holds a line break, and commas divide it into 17 or more
  pieces, of which five or more are blank or whole numbers. The plan is then refused if that header or
  any row holds a line break, and five or more whole numbers outside the nine columns.
- For those rules, a line break is LF, CR, a vertical tab, a form feed, U+0085, U+2028 or U+2029. Only
  LF or CR LF ends a row.
- A name can't be blank or have control characters, and names that differ only in case are the same.
  So are those that differ only in how an accent is encoded.
- A name is printed as it's written, with no quotes, even if it has a comma or is "the pallet".
- A plan doesn't state its count or its weight, so one that's cut short is checked as it stands.
- A weight or a limit may be 0, but not blank.
- Only the first mistake in an invalid plan is reported, which is one on the earliest line. Three
  come last, once every row has been read, in this order: no cartons, a header that has taken in a
  row, and cartons that overlap.
- So that the arithmetic fits, a size or a coordinate is at most 1,000 km, and a weight or a limit
  is under 2^63 grams. There's no limit on the number of cartons.
