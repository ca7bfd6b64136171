# Pallet Stack Support Check

`stackcheck` checks a proposed stack of cartons for support and balance, and gives loaders an order
in which every partial stack passes the same checks.

    stet release -o out/stackcheck
    out/stackcheck --pallet 1200x800 examples/groceries.csv

That reads this plan (with no file, it reads standard input):

    name,x,y,z,length,width,height,weight,limit
    tea,400,100,500,400,300,150,2.5,5
    pasta,200,0,300,600,400,200,10,20
    cans,0,0,0,600,400,300,24,120
    rice,600,0,0,620,400,300,20,60

and prints:

    PASS: 4 cartons
    Total weight: 56.5 kg
    Load on the pallet: 56.5 kg

    Loading order (mm, kg):
      step  carton    x    y    z  carries  limit  rests on
         1  cans      0    0    0   ~8.334    120  the pallet
         2  rice    600    0    0   ~4.167     60  the pallet
         3  pasta   200    0  300      2.5     20  cans, rice
         4  tea     400  100  500        0      5  pasta

    Overhangs:
      rice overhangs the pallet by 20 mm at the right

    Overloaded: none

    Unsupported: none

A `~` marks a load that's rounded up to the gram for printing. Add `--contacts` to list each
rectangle where a carton rests on something, with its exact load, such as `25/3`.

The exit code is 0 if the stack passes, and 1 if it fails, in which case there's no loading order.
It's 2 for a bad command line, an invalid plan, or a failure to read or write.

## The plan
A plan is a comma-separated UTF-8 file with a header, and then a row for each carton. It needs these
nine columns, in any order. Other columns, such as notes, are ignored.

| Column | Meaning |
|-|-|
| `name` | A different one for each carton |
| `x`, `y`, `z` | Its left, back, bottom corner, in whole mm from the left, back corner of the deck's surface. `x` and `y` may be negative |
| `length`, `width`, `height` | Its size along `x`, `y` and `z`, in whole mm |
| `weight` | Its own weight in kg, with up to 3 decimal places |
| `limit` | The most that it may carry on top, likewise |

A plan in which no carton is found is refused, with exit code 2 and `the plan has no cartons`. That
includes a header alone, or with only blank rows and notes.

A stray quote or an odd line ending can join two rows and hide a carton, so a plan is also refused if a
cell or the header `runs on over what looks like another row`. That's a guess, and **a real heading or
note of several lines can be refused** too. Take the line break out of it, and it's accepted.

## The checks
- A carton is **unsupported** unless its center is strictly inside the convex hull of its contacts.
- It's **overloaded** if it carries more than its limit. Each carton shares its weight and its load
  among its supports by contact area.
- **Overhangs,** past the pallet or past a carton's supports, are listed but don't fail the stack.

Those judge balance by each carton's own center, and not by what's piled on it. So a stack that leans
further out at every layer can pass them and still topple. So can one with a heavy carton on an
overhang, even partway through the printed order.

**Use `--tipping` for real loads, but even then a PASS doesn't show that a stack is safe.** Check these
three things yourself.
- **An interlocked stack can topple.** Where every upper carton rests on two or more others, `--tipping`
  may check nothing more, so **`Tipping: none` doesn't show that an interlocked stack stands.** One
  passes whose center of weight is 160 mm past its base.
- **A carton can be crushed by a load that's directly over it.** Weight is shared by contact area,
  wherever it sits. A board with 100 kg on it, directly over eggs whose limit is 20, passes because
  most of the board's contact is with another carton.
- **A carton can be held by almost nothing.** A contact counts however small it is, and a gap between
  supports isn't listed as an overhang. A 40 kg carton that's held only by 10 by 10 mm at two opposite
  corners passes with no remark.

These commands show all three stacks passing:

    out/stackcheck --pallet 1200x800 --tipping examples/unsafe_interlocked.csv
    out/stackcheck --pallet 1200x800 --tipping examples/unsafe_crushed_eggs.csv
    out/stackcheck --pallet 1200x800 --tipping examples/unsafe_two_corners.csv

## Loading from the back
    out/stackcheck --pallet 1200x800 --from-back examples/bay.csv

The **usual order** finishes each height across the whole deck, from back to front and then from left
to right. For a bay that's open only at the front, `--from-back` goes from back to front, then from the
bottom up, then from left to right. Whichever you choose is the **preferred order**.

Cartons are lowered from above, so one is **ready** once every carton beneath it is placed, touching
or not. Each step places the first carton in that order that's ready. So **a carton that reaches
further back than one beneath it is put off** until that one is placed: a lid at `y` 0 comes after the
box at `y` 20 that holds it up. The lower carton keeps its own turn. A carton that's put off may have
to be lowered behind a taller one that's already there, and the report doesn't warn of that.

## Tipping
    out/stackcheck --pallet 1200x800 --tipping examples/seesaw.csv

A carton's **pile** is itself, and every carton that rests on something and only on cartons of that
pile. So a bridge is in neither leg's pile, but is in that of a carton that alone holds both legs. A
carton **tips** unless its pile's center of weight is strictly inside the hull of the carton's
contacts. The report gains a Tipping section, where each carton that tips in the finished stack is
listed, and fails it. Here a `~` marks a coordinate that's rounded to the nearest mm:

    flat tips with its pile of 26 kg, centered at x ~566, y 200

If the finished stack passes every check, the order is chosen a step at a time. Each step places the
first ready carton that tips nothing, in the usual order or that of `--from-back`. So loading may
stop in one and not in the other. Tipping then says where the order matters:

    drum waits for step 4, since at step 3 it would tip plank

If every ready carton would tip something, the stack fails:

    loading stops after step 2
    left would tip plank
    right would tip plank

Besides the limits under [The checks](#the-checks), the option has two of its own:
- A carton that rests partly on a pile isn't counted in it, though it may really tip that pile or
  hold it down. In an interlocked stack, each pile may be just one carton.
- Earlier steps aren't tried again, so where loading stops, some other order might work.

## What's proved
The proofs cover what's worked out from the cartons that were read. That every row is read, and that
the report shows the results correctly, are only tested, apart from the last list here. Nor is it
proved that a run finishes without crashing.

Support and loads:
- A plan is refused for overlapping exactly when two cartons take up the same space, and the two that
  are named do.
- A carton's contacts are exactly the areas where its bottom meets a carton's top or the deck.
  Touching at an edge or a corner isn't a contact.
- A carton is found unsupported exactly when its center isn't strictly inside the hull of its contacts.
- Weight is shared by contact area with no rounding, and a carton is found overloaded exactly when its
  load is over its limit.
- The load on the pallet is exactly the total weight, unless a carton rests on nothing, which
  fails the stack.
- A carton's overhangs are measured exactly, past the pallet and past the outermost carton that
  supports it on each side. None is missed, repeated or invented.

Every loading order, whatever the options:
- It has each carton once, and after every carton that supports it or is beneath it.
- It doesn't depend on the order of the plan's rows.
- Wherever the loader stops, no carton placed so far is unsupported or overloaded. **That doesn't mean
  that nothing tips.** `--tipping` rules that out only for piles as they're defined above.

Without `--tipping`:
- The usual order goes by height, then back to front, then left to right.
- With `--from-back`, each step places the first ready carton by `y`, then `z`, then `x`. That's a
  plain sort, unless the sort would put a carton before one that's beneath it.
- `--from-back` doesn't change whether a stack passes.

With `--tipping`, where piles are as defined above, and so leave out a carton that's only partly on them:
- In the finished stack, a supported carton is found to tip exactly when its pile weighs something,
  and the pile's center isn't strictly inside the hull of the carton's contacts. The pile's weight and
  center are exact.
- Wherever the loader stops, none of the cartons placed so far tips.
- Each step places the first ready carton that tips nothing. Loading stops only if there's none, and
  then each ready carton is given with the lowest carton that it would tip.
- A stack that fails without `--tipping` fails with it too.
- If a stack passes without `--tipping`, and nothing tips at any step of that order, it passes with
  `--tipping` in the same order.

Reading and printing:
- When a row is accepted, the carton's name, position, size, weight and limit are what the cells
  under those headings say.
- A verdict is only given once the input has been read to its end. But a file that was already cut
  short is checked as it stands.
- The report begins with PASS, and the exit code is 0, if the cartons that were read pass on the
  given pallet. If they don't, it begins with FAIL and the code is 1. A plan that's refused gets no
  report, and the code is 2, as it is when reading the plan or writing the report fails.
- Neither PASS nor FAIL is printed unless at least one carton was read.
- After PASS come the number of cartons, the total weight and the load on the pallet. Both weights are
  printed as the exact sum of the cartons' weights.
- The code that writes a load in decimal gives it exactly, or else rounds it up to the next gram and
  adds a `~`.

## What's only tested
- **The rest of the report:** that the table shows the order, that every fault and overhang is listed,
  the totals after FAIL, which names and numbers go in which line or column, and the fractions of
  `--contacts`. On drawn stacks, the whole report and the exit code are compared with a slow, separate
  model. Other tests read just what's printed: the loads on the pallet add up to the total, and the
  command passes each partial stack in the printed order.
- **With `--tipping`,** which cartons are said to wait and why, the Tipping section's wording, order
  and rounding, and that the table shows the chosen order. These are compared with the model too, on
  drawn stacks of which many wait or stop. The command passes each partial stack in those orders.
- **With `--from-back`,** that the table shows that order, that no load or other line changes without
  `--tipping`, and the order of the cartons where loading stops. The tests against the model, and
  those that follow a printed order, are run with the option too.
- **The rest of reading a plan:** splitting it into rows and cells, that each row with a carton is
  kept, and which plans are refused, with what message. Drawn plans are written in the ways that
  NOTES.md allows and read back, with and without mistakes. Others get stray quotes, such as ditto
  marks, and every kind of line ending, and have to be refused or keep every carton.
- **The options,** the spacing of the tables, and that `--help` exits with 2 if it can't write, by
  fixed examples.

Overflow and indexes are checked at run time, and not proved safe. Drawn stacks are tried at the
largest size, and with totals too large for 64 bits.

## How long it takes
Time grows with the square of the number of cartons, so 100,000 regular ones take about half a minute.
It also grows with the number of contacts, and with how many different areas the cartons rest on,
since that makes the exact loads longer. These times are for 10,000 cartons in 25 layers:

| Stack | Report | With `--contacts` |
|-|-|-|
| Cartons of about 60 by 40 mm, cut differently at each layer | 0.1 seconds | 0.3 seconds, and prints 8 MB |
| Unequal cartons of about 400 by 256 mm, turned at each layer, on a 6400x6400 pallet | 0.3 seconds | 20 to 30 seconds and 660 MB of memory, and prints 147 MB |
| Crossed slats of unequal length, each resting on hundreds, as in test/slats.sh | About 5 seconds and 430 MB of memory | Not practical: it has 3.3 million contacts, whose fractions would fill tens of GB |

For 10,000 cartons in 25 layers, `--tipping` usually adds under a second, even if thousands wait. It
adds about 2 seconds for the slats, and a stack on a ring of 3,300 supports took 2 to 3 seconds with it.
On the stacks that were tried, `--from-back` added at most 0.3 seconds for 10,000 cartons, and about
20 seconds for 100,000.
