# Pallet Stack Support Check

`stackcheck` is for warehouse planners, whose pallet diagrams have to work at every stage of building
them. It checks a proposed stack of cartons for support and balance, and gives loaders an order in
which every partial stack passes the same checks.

From this folder, build it and check a plan for a pallet of 1200 by 800 mm:

    stet release -o out/stackcheck
    out/stackcheck --pallet 1200x800 examples/groceries.csv

That reads this plan (with no file, it reads standard input):

    name,x,y,z,length,width,height,weight,limit
    tea,400,100,500,400,300,150,2.5,5
    pasta,200,0,300,600,400,200,10,20
    cans,0,0,0,600,400,300,24,120
    rice,600,0,0,620,400,300,20,60

and prints:

    PASS: 4 cartons
    Total weight: 56.5 kg
    Load on the pallet: 56.5 kg

    Loading order (mm, kg):
      step  carton    x    y    z  carries  limit  rests on
         1  cans      0    0    0   ~8.334    120  the pallet
         2  rice    600    0    0   ~4.167     60  the pallet
         3  pasta   200    0  300      2.5     20  cans, rice
         4  tea     400  100  500        0      5  pasta

    Overhangs:
      rice overhangs the pallet by 20 mm at the right

    Overloaded: none

    Unsupported: none

A `~` marks a load that's rounded up to the gram for printing. Add `--contacts` to list each
rectangle where a carton rests on something, with its exact load, such as `25/3`.

The exit code is 0 if the stack passes, and 1 if it fails, in which case there's no loading order.
It's 2 for a bad command line, an invalid plan, or a failure to read or write.

## The plan
A plan is a comma-separated UTF-8 file with a header, and then a row for each carton. It needs these
nine columns, in any order. Other columns, such as notes, are ignored.

| Column | Meaning |
|-|-|
| `name` | A different one for each carton |
| `x`, `y`, `z` | Its left, back, bottom corner, in whole mm from the left, back corner of the deck's surface. `x` and `y` may be negative |
| `length`, `width`, `height` | Its size along `x`, `y` and `z`, in whole mm |
| `weight` | Its own weight in kg, with up to 3 decimal places |
| `limit` | The most that it may carry on top, likewise |

A plan in which no carton is found is refused, with exit code 2 and `the plan has no cartons`. That
includes a header alone, or with only blank rows and notes. A plan doesn't state its count or its
weight, so a file that was cut short is checked as it stands.

A stray quote or an odd line ending can join two rows and hide a carton, so a plan is also refused if a
cell or the header `runs on over what looks like another row`. That's a guess, and **a real heading or
note of several lines can be refused** too. Take the line break out of it, and it's accepted.

## The checks
- A carton is **unsupported** unless its center is strictly inside the convex hull of its contacts.
- It's **overloaded** if it carries more than its limit. Each carton shares its weight and its load
  among its supports by contact area.
- **Overhangs,** past the pallet or past a carton's supports, are listed but don't fail the stack.

Those judge balance by each carton's own center, and not by what's piled on it. So a stack that leans
further out at every layer can pass them and still topple. So can one with a heavy carton on an
overhang, even partway through the printed order.

**Use `--tipping` for real loads, but even then a PASS doesn't show that a stack is safe.** Check these
three things yourself.
- **An interlocked stack can topple.** Where every upper carton rests on two or more others, `--tipping`
  may check nothing more, so **`Tipping: none` doesn't show that an interlocked stack stands.** One
  passes whose center of weight is 160 mm past its base.
- **A carton can be crushed by a load that's directly over it.** Weight is shared by contact area,
  wherever it sits. A board with 100 kg on it, directly over eggs whose limit is 20, passes because
  most of the board's contact is with another carton.
- **A carton can be held by almost nothing.** A contact counts however small it is, and a gap between
  supports isn't listed as an overhang. A 40 kg carton that's held only by 10 by 10 mm at two opposite
  corners passes with no remark.

These commands show all three stacks passing:

    out/stackcheck --pallet 1200x800 --tipping examples/unsafe_interlocked.csv
    out/stackcheck --pallet 1200x800 --tipping examples/unsafe_crushed_eggs.csv
    out/stackcheck --pallet 1200x800 --tipping examples/unsafe_two_corners.csv

## Loading from the back
    out/stackcheck --pallet 1200x800 --from-back examples/bay.csv

The **usual order** finishes each height across the whole deck, from back to front and then from left
to right. For a bay that's open only at the front, `--from-back` goes from back to front, then from the
bottom up, then from left to right. Whichever you choose is the **preferred order**.

Cartons are lowered from above, so one is **ready** once every carton beneath it is placed, touching
or not. Each step places the first carton in that order that's ready. So **a carton that reaches
further back than one beneath it is put off** until that one is placed: a lid at `y` 0 comes after the
box at `y` 20 that holds it up. The lower carton keeps its own turn. A carton that's put off may have
to be lowered behind a taller one that's already there, and the report doesn't warn of that.

## Tipping
    out/stackcheck --pallet 1200x800 --tipping examples/seesaw.csv

A carton's **pile** is itself, and every carton that rests on something and only on cartons of that
pile. So a bridge is in neither leg's pile, but is in that of a carton that alone holds both legs. A
carton **tips** unless its pile's center of weight is strictly inside the hull of the carton's
contacts. The report gains a Tipping section, where each carton that tips in the finished stack is
listed, and fails it. Here a `~` marks a coordinate that's rounded to the nearest mm:

    flat tips with its pile of 26 kg, centered at x ~566, y 200

If the finished stack passes every check, the order is chosen a step at a time. Each step places the
first ready carton that tips nothing, in the preferred order. So loading may stop with `--from-back`
and not without it, or the reverse. Tipping then says where the order matters:

    drum waits for step 4, since at step 3 it would tip plank

If every ready carton would tip something, the stack fails:

    loading stops after step 2
    left would tip plank
    right would tip plank

Besides the limits under [The checks](#the-checks), the option has two of its own:
- A carton that rests partly on a pile isn't counted in it, though it may really tip that pile or
  hold it down. In an interlocked stack, each pile may be just one carton.
- Earlier steps aren't tried again, so where loading stops, some other order might work.

## What's proved
These hold for the cartons that were read, in any run that finishes. The numbers are those of the rules
in NOTES.md, so search src/ for `Rule 2:` to find that rule's claim.

- Contacts are exactly the areas where a carton's bottom meets a carton's top or the deck, and never an
  edge or a corner (4). Overlaps and overhangs are found exactly too.
- A carton is found to be unsupported (5), overloaded (7) or tipping exactly when it is, as those are
  defined above. A pile that weighs nothing doesn't tip, and an unsupported carton isn't also said to.
- Weight is shared by contact area with no rounding. All of it reaches the pallet, unless a carton rests
  on nothing, which fails the stack (6).
- Every loading order has each carton once, and after all those that support it or are beneath it (1).
  It doesn't depend on the order of the plan's rows (3).
- Wherever the loader stops, no carton so far is unsupported or overloaded (2). **That doesn't mean that
  nothing tips.** `--tipping` rules that out at each step, but only for piles as they're defined above.
- Each step places the first ready carton in the preferred order, or with `--tipping`, the first that
  also tips nothing. Loading stops only if there's none.
- `--tipping` never passes a stack that fails without it, and keeps the order if nothing tips in it (8).
  By itself, `--from-back` changes neither the verdict nor any load (9).
- A row that's accepted gives the carton that its cells describe. A verdict is only given on the whole
  input, and on at least one carton (11).
- PASS or FAIL and the exit code match the verdict, and the count and the two weights after PASS are
  exact. A plan that's refused gets no report, and exits with 2.

## What's only tested
- **The rest of the report** is only tested. That includes whether the table shows the chosen order,
  whether every fault is listed, and which cartons are said to wait. On random stacks, whole reports
  are compared with a slow, separate model, and the command is run on each partial stack that it prints.
- **The rest of reading a plan** is only tested, including which mistake is reported. Random plans with
  stray quotes and odd line endings have to be refused or keep every carton (10).
- **The command line** and the spacing of the tables are tested by fixed examples.
- **It isn't proved that a run finishes without crashing.** Overflow and indexes are checked at run
  time, and tests try the largest sizes and weights.

`stet prove` checks the proofs, and `stet test --scripts` runs the tests. Tests of the whole command are
in src/command/, and the scripts in test/ give large stacks to the built program.

## How long it takes
Time grows with the square of the number of cartons, so 100,000 regular ones take about half a minute.
It also grows with the number of contacts, and with how many different areas the cartons rest on,
since that makes the exact loads longer. These times are for 10,000 cartons in 25 layers:

| Stack | Report | With `--contacts` |
|-|-|-|
| Cartons of about 60 by 40 mm, cut differently at each layer | 0.1 seconds | 0.3 seconds, and prints 8 MB |
| Unequal cartons of about 400 by 256 mm, turned at each layer, on a 6400x6400 pallet | 0.3 seconds | 20 to 30 seconds and 660 MB of memory, and prints 147 MB |
| Crossed slats of unequal length, each resting on hundreds, as in test/slats.sh | About 5 seconds and 430 MB of memory | Not practical: it has 3.3 million contacts, whose fractions would fill tens of GB |

For 10,000 cartons in 25 layers, `--tipping` usually adds under a second, even if thousands wait. It
adds about 2 seconds for the slats, and a stack on a ring of 3,300 supports took 2 to 3 seconds with it.
On the stacks that were tried, `--from-back` added at most 0.3 seconds for 10,000 cartons, and about
20 seconds for 100,000.
