# Pallet Stack Support Check

`stackcheck` checks a proposed stack of cartons for support and balance, and gives loaders an order
in which every partial stack passes the same checks.

    stet release -o out/stackcheck
    out/stackcheck --pallet 1200x800 examples/groceries.csv

That reads this plan (with no file, it reads standard input):

    name,x,y,z,length,width,height,weight,limit
    tea,400,100,500,400,300,150,2.5,5
    pasta,200,0,300,600,400,200,10,20
    cans,0,0,0,600,400,300,24,120
    rice,600,0,0,620,400,300,20,60

and prints:

    PASS: 4 cartons
    Total weight: 56.5 kg
    Load on the pallet: 56.5 kg

    Loading order (mm, kg):
      step  carton    x    y    z  carries  limit  rests on
         1  cans      0    0    0   ~8.334    120  the pallet
         2  rice    600    0    0   ~4.167     60  the pallet
         3  pasta   200    0  300      2.5     20  cans, rice
         4  tea     400  100  500        0      5  pasta

    Overhangs:
      rice overhangs the pallet by 20 mm at the right

    Overloaded: none

    Unsupported: none

A `~` marks a load that's rounded up to the gram for printing. Add `--contacts` to list each
rectangle where a carton rests on something, with its exact load, such as `25/3`.

The exit code is 0 if the stack passes, and 1 if it fails, in which case there's no loading order.
It's 2 for a bad command line, an invalid plan, or a failure to read or write.

## The plan
| Column | Meaning |
|-|-|
| `name` | A different one for each carton |
| `x`, `y`, `z` | Its left, back, bottom corner, in whole mm from the left, back corner of the deck's surface. `x` and `y` may be negative |
| `length`, `width`, `height` | Its size along `x`, `y` and `z`, in whole mm |
| `weight` | Its own weight in kg, with up to 3 decimal places |
| `limit` | The most that it may carry on top, likewise |

## The checks
- A carton is **unsupported** unless its center is strictly inside the convex hull of its contacts.
- It's **overloaded** if it carries more than its limit. Each carton shares its weight and its load
  among its supports by contact area.
- **Overhangs,** past the pallet or past a carton's supports, are listed but don't fail the stack.

Balance is judged by each carton's own center, and not by what's piled on it. So a stack that leans
further out at every layer can pass and still topple: look at its overhangs.

## What's proved
For every list of cartons on which the checks finish:
- The order has each carton once, and after everything that supports it. Cartons are refused for
  taking up the same space exactly when they do.
- The contacts are just the areas where a bottom meets a top or the deck. An edge or a corner is none.
- A carton is called unsupported exactly when its center isn't strictly inside that hull.
- Weight is shared by area with no rounding, and a carton is called overloaded exactly when its
  load is over its limit.
- The load on the pallet is exactly the total weight, unless a carton rests on nothing, which
  fails the stack.
- If the stack passes, so does every partial stack in the order.

## What's only tested
Reading the plan and the options, measuring overhangs, the report's text and rounding, and the exit
codes. Overflow and indexes are checked at run time, and not proved safe. Random stacks are also
compared with a slow, separate model.

Time grows with the square of the number of cartons: 10,000 irregular ones take about half a second
and 100 MB, and 100,000 regular ones about half a minute.
