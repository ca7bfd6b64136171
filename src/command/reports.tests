// Fixed plans and their reports, in the usual order and without --tipping.
import server/scenarios { CommandResult }
import ./runner { check_plan, header, plan_of, run_main }

test "a sound stack gets a loading order" with scenarios {
  rows = [
    "top,200,0,200,300,300,200,10,0", "b,400,0,0,400,300,200,8.5,50", "a,0,0,0,400,300,200,12,50",
  ]
  stdout = """
    PASS: 3 cartons
    Total weight: 30.5 kg
    Load on the pallet: 30.5 kg

    Loading order (mm, kg):
      step  carton    x  y    z  carries  limit  rests on
         1  a         0  0    0   ~6.667     50  the pallet
         2  b       400  0    0   ~3.334     50  the pallet
         3  top     200  0  200        0      0  a, b

    Overhangs: none

    Overloaded: none

    Unsupported: none

    """

  expect check_plan(plan_of(rows)) == CommandResult { stdout }
}

test "a failing stack gets all of its faults, and no order" with scenarios {
  rows = [
    "a,0,0,0,400,300,200,12,9.999", "half,200,0,200,400,300,200,10,0",
    "air,800,0,1,100,100,100,0.05,0",
  ]
  stdout = """
    FAIL: 3 cartons
    Total weight: 22.05 kg
    Load on the pallet: 22 kg
    Resting on nothing: 0.05 kg

    Loading order: none, since the stack fails

    Overhangs:
      half overhangs its support by 200 mm at the right

    Overloaded:
      a carries 10 kg, over its limit of 9.999 kg

    Unsupported:
      air rests on nothing
      half has its center on or past the edge of its support (a)

    """

  expect check_plan(plan_of(rows)) == CommandResult { exit_code: 1, stdout }
}

test "overhangs are listed for each side and height, and don't fail the stack" with scenarios {
  rows = ["base,-1,-3,0,1203,807,100,1,9", "lid,-11,0,100,1211,824,100,1,9"]
  overhangs = """
    Overhangs:
      base overhangs the pallet by 1 mm at the left, 2 mm at the right, 3 mm at the back, 4 mm at the front
      lid overhangs the pallet by 11 mm at the left, 24 mm at the front
      lid overhangs its support by 10 mm at the left, 20 mm at the front

    Overloaded: none
    """

  ended = check_plan(plan_of(rows))
  expect ended.exit_code == 0 and ended.stdout.contains(overhangs)
}

test "--contacts adds the rectangles, with loads that add up exactly" with scenarios {
  plan = plan_of([
    "a,-10,0,0,410,300,9,12,50", "b,400,0,0,400,300,9,8,50", "top,200,5,9,300,200,9,9.5,1",
    "lid,200,5,18,9,8,9,0.5,0",
  ])
  contacts = """

    Contacts (mm, kg):
      carton  rests on      x  y  length  width  load
      a       the pallet    0  0     400    300  56/3
      b       the pallet  400  0     400    300  34/3
      top     a           200  5     200    200  20/3
      top     b           400  5     100    200  10/3
      lid     top         200  5       9      8  0.5

    """

  stdout = check_plan(plan).stdout + contacts
  expect check_plan(plan, "--contacts") == CommandResult { stdout }
}

test "crossed slats of unequal length get exact loads" with scenarios {
  rows = [
    "s1,0,0,0,100,800,20,1,99", "s2,300,0,0,110,700,20,1,99", "s3,600,0,0,120,790,20,1,99",
    "t1,0,0,20,720,100,20,1,99", "t2,0,650,20,650,130,20,2,99", "u,250,0,40,100,770,20,7,0",
  ]
  stdout = """
    PASS: 6 cartons
    Total weight: 13 kg
    Load on the pallet: 13 kg

    Loading order (mm, kg):
      step  carton    x    y   z  carries  limit  rests on
         1  s1        0    0   0   ~4.293     99  the pallet
         2  s2      300    0   0   ~2.674     99  the pallet
         3  s3      600    0   0   ~3.034     99  the pallet
         4  t1        0    0  20   ~3.182     99  s1, s2, s3
         5  t2        0  650  20   ~3.819     99  s1, s2, s3
         6  u       250    0  40        0      0  t1, t2

    Overhangs: none

    Overloaded: none

    Unsupported: none

    Contacts (mm, kg):
      carton  rests on      x    y  length  width  load
      s1      the pallet    0    0     100    800  48031/9075
      s2      the pallet  300    0     110    700  3031/825
      s3      the pallet  600    0     120    790  12201/3025
      t1      s1            0    0     100    100  460/363
      t1      s2          300    0     110    100  46/33
      t1      s3          600    0     120    100  184/121
      t2      s1            0  650     100    130  832/275
      t2      s2          300  650     110     50  1.28
      t2      s3          600  650      50    130  416/275
      u       t1          250    0     100    100  35/11
      u       t2          250  650     100    120  42/11

    """

  expect check_plan(plan_of(rows), "--contacts") == CommandResult { stdout }
}

test "a load just over its limit is never printed as equal to it" with scenarios {
  rows = ["a,0,0,0,999,9,9,1,9", "b,999,0,0,1,9,9,1,0.001", "lid,0,0,9,1000,9,9,1.001,0"]
  ended = check_plan(plan_of(rows))
  expect ended.exit_code == 1
  expect ended.stdout.contains("b carries ~0.002 kg, over its limit of 0.001 kg\n")
}

test "one carton is enough, even if it weighs nothing" with scenarios {
  plan = "{header},note\n,,,,,,,,,wrap twice\nfoam,0,0,0,600,400,300,0,0,\n"
  stdout = """
    PASS: 1 carton
    Total weight: 0 kg
    Load on the pallet: 0 kg

    Loading order (mm, kg):
      step  carton  x  y  z  carries  limit  rests on
         1  foam    0  0  0        0      0  the pallet

    Overhangs: none

    Overloaded: none

    Unsupported: none

    """

  expect check_plan(plan) == CommandResult { stdout }
}

test "the heaviest cartons add up exactly" with scenarios {
  rows = ["a,0,0,0,1,1,1,9223372036854775.807,0", "b,1,0,0,1,1,1,9223372036854775.807,0"]
  expect check_plan(plan_of(rows)).stdout.contains("pallet: 18446744073709551.614 kg\n")
}

test "a note may have a line break, and another may list numbers" with scenarios {
  ending = each("\n", "\r", "\u{b}", "\u{c}", "\u{85}", "\u{2028}", "\u{2029}")
  plan = """
    {header},note
    a,0,0,0,600,400,300,10,5,"keep{ending}dry"
    b,0,0,300,600,400,300,50,5,"sizes 1,2,3,4,5,6,7,8,9"

    """

  stdout = """
    FAIL: 2 cartons
    Total weight: 60 kg
    Load on the pallet: 60 kg

    Loading order: none, since the stack fails

    Overhangs: none

    Overloaded:
      a carries 50 kg, over its limit of 5 kg

    Unsupported: none

    """

  expect check_plan(plan) == CommandResult { exit_code: 1, stdout }
}

test "--contacts lists a failing stack's contacts, even on a floating carton" with scenarios {
  plan = """
    name,x,y,z,length,width,height,weight,limit
    a,0,0,0,400,400,200,10,3
    half,200,0,200,400,200,100,3,9
    edge,0,400,200,400,200,100,2,9
    rider,0,400,300,400,200,100,1,0
    """
  stdout = """
    FAIL: 4 cartons
    Total weight: 16 kg
    Load on the pallet: 13 kg
    Resting on nothing: 3 kg

    Loading order: none, since the stack fails

    Overhangs:
      half overhangs its support by 200 mm at the right

    Overloaded: none

    Unsupported:
      half has its center on or past the edge of its support (a)
      edge rests on nothing

    Contacts (mm, kg):
      carton  rests on      x    y  length  width  load
      a       the pallet    0    0     400    400  13
      half    a           200    0     200    200  3
      rider   edge          0  400     400    200  1

    """

  expect check_plan(plan, "--contacts") == CommandResult { exit_code: 1, stdout }
}

test "a plan is read from a file as a spreadsheet saves it" with scenarios {
  plan = "\u{feff}Limit,Weight,Note,Name,X,Y,Z,Length,Width,Height\r\n"
    + "5, 2.5 ,\"keep dry, this way up\",tea,300,0,300,600,400,150\r\n"
    + ",,,,,,,,,\r\n"
    + "120,24,, \"cans\" ,0,0,0,500,400,300\r\n"
    + "60,20,,rice,500,0,0,520,400,300\r\n"
  stdout = """
    PASS: 3 cartons
    Total weight: 46.5 kg
    Load on the pallet: 46.5 kg

    Loading order (mm, kg):
      step  carton    x  y    z  carries  limit  rests on
         1  cans      0  0    0   ~0.834    120  the pallet
         2  rice    500  0    0   ~1.667     60  the pallet
         3  tea     300  0  300        0      5  cans, rice

    Overhangs:
      rice overhangs the pallet by 20 mm at the right

    Overloaded: none

    Unsupported: none

    """

  expect run_main("--pallet 1000x600 plan.csv", files: [("plan.csv", plan.bytes)])
    == CommandResult { stdout }
}

const groceries: Str = embed "../../examples/groceries.csv"

test "the first example in README.md prints what's shown there" with scenarios {
  stdout = """
    PASS: 4 cartons
    Total weight: 56.5 kg
    Load on the pallet: 56.5 kg

    Loading order (mm, kg):
      step  carton    x    y    z  carries  limit  rests on
         1  cans      0    0    0   ~8.334    120  the pallet
         2  rice    600    0    0   ~4.167     60  the pallet
         3  pasta   200    0  300      2.5     20  cans, rice
         4  tea     400  100  500        0      5  pasta

    Overhangs:
      rice overhangs the pallet by 20 mm at the right

    Overloaded: none

    Unsupported: none

    """

  expect check_plan(groceries) == CommandResult { stdout }
}
