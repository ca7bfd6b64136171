// Fixed plans and their reports, with --tipping.
import server/scenarios { CommandResult }
import ./runner { check_plan, plan_of }

test "a heavy carton on the overhanging end of a light one tips it" with scenarios {
  plan = """
    name,x,y,z,length,width,height,weight,limit
    base,0,0,0,400,400,300,10,100
    flat,0,0,300,700,400,100,1,100
    heavy,450,0,400,250,400,200,25,100
    """
  stdout = """
    FAIL: 3 cartons
    Total weight: 36 kg
    Load on the pallet: 36 kg

    Loading order: none, since the stack fails

    Overhangs:
      flat overhangs its support by 300 mm at the right

    Overloaded: none

    Unsupported: none

    Tipping:
      base tips with its pile of 36 kg, centered at x ~465, y 200
      flat tips with its pile of 26 kg, centered at x ~566, y 200

    """

  expect check_plan(plan, "--tipping") == CommandResult { exit_code: 1, stdout }
}

test "the same stack passes without --tipping" with scenarios {
  plan = """
    name,x,y,z,length,width,height,weight,limit
    base,0,0,0,400,400,300,10,100
    flat,0,0,300,700,400,100,1,100
    heavy,450,0,400,250,400,200,25,100
    """
  stdout = """
    PASS: 3 cartons
    Total weight: 36 kg
    Load on the pallet: 36 kg

    Loading order (mm, kg):
      step  carton    x  y    z  carries  limit  rests on
         1  base      0  0    0       26    100  the pallet
         2  flat      0  0  300       25    100  base
         3  heavy   450  0  400        0    100  flat

    Overhangs:
      flat overhangs its support by 300 mm at the right

    Overloaded: none

    Unsupported: none

    """

  expect check_plan(plan) == CommandResult { stdout }
}

test "a pile on the very edge tips, but not one just inside or one that weighs nothing"
    with scenarios {
  plan = """
    name,x,y,z,length,width,height,weight,limit
    a1,0,0,0,400,200,100,50,99
    a2,0,0,100,600,200,100,5,99
    a3,400,0,200,200,200,100,5,99
    b1,0,300,0,400,200,100,50,99
    b2,0,300,100,600,200,100,5,99
    b3,400,300,200,200,200,100,4.999,99
    c1,0,600,0,400,200,100,0,99
    c2,0,600,100,600,200,100,0,99
    c3,400,600,200,200,200,100,0,99
    """
  stdout = """
    FAIL: 9 cartons
    Total weight: 119.999 kg
    Load on the pallet: 119.999 kg

    Loading order: none, since the stack fails

    Overhangs:
      a2 overhangs its support by 200 mm at the right
      b2 overhangs its support by 200 mm at the right
      c2 overhangs its support by 200 mm at the right

    Overloaded: none

    Unsupported: none

    Tipping:
      a2 tips with its pile of 10 kg, centered at x 400, y 100

    """

  expect check_plan(plan, "--tipping") == CommandResult { exit_code: 1, stdout }
}

test "a bridge counts only in the pile of a carton that holds all of its legs" with scenarios {
  plan = """
    name,x,y,z,length,width,height,weight,limit
    tray,-300,0,0,700,301,100,1,99
    leg1,-300,0,100,100,301,100,1,99
    leg2,0,0,100,100,301,100,1,99
    bridge,-300,0,200,400,301,100,4,99
    foot,0,400,0,400,400,100,10,99
    shelf,0,400,100,700,400,100,1,99
    tower,800,400,0,400,400,200,10,99
    span,600,400,200,600,400,100,20,99
    """
  stdout = """
    FAIL: 8 cartons
    Total weight: 48 kg
    Load on the pallet: 48 kg

    Loading order: none, since the stack fails

    Overhangs:
      tray overhangs the pallet by 300 mm at the left
      leg1 overhangs the pallet by 300 mm at the left
      shelf overhangs its support by 300 mm at the right
      bridge overhangs the pallet by 300 mm at the left

    Overloaded: none

    Unsupported: none

    Tipping:
      tray tips with its pile of 7 kg, centered at x ~-79, y ~151

    """

  expect check_plan(plan, "--tipping") == CommandResult { exit_code: 1, stdout }
}

test "tipping is listed beside other faults, but not for an unsupported carton" with scenarios {
  plan = """
    name,x,y,z,length,width,height,weight,limit
    base,0,0,0,400,400,300,10,20
    flat,0,0,300,700,400,100,1,100
    heavy,450,0,400,250,400,200,25,100
    edge,1100,400,0,200,400,100,3,9
    loose,0,500,50,100,100,100,1,9
    """
  stdout = """
    FAIL: 5 cartons
    Total weight: 40 kg
    Load on the pallet: 39 kg
    Resting on nothing: 1 kg

    Loading order: none, since the stack fails

    Overhangs:
      edge overhangs the pallet by 100 mm at the right
      flat overhangs its support by 300 mm at the right

    Overloaded:
      base carries 26 kg, over its limit of 20 kg

    Unsupported:
      edge has its center on or past the edge of its support (the pallet)
      loose rests on nothing

    Tipping:
      base tips with its pile of 36 kg, centered at x ~465, y 200
      flat tips with its pile of 26 kg, centered at x ~566, y 200

    """

  expect check_plan(plan, "--tipping") == CommandResult { exit_code: 1, stdout }
}

test "a carton waits for its counterweight, and the contacts keep the usual order" with scenarios {
  plan = """
    name,x,y,z,length,width,height,weight,limit
    soap,700,0,350,200,400,200,12,50
    drum,100,0,350,200,400,200,10,50
    post,400,0,0,400,400,300,30,200
    plank,100,0,300,1000,400,50,2,200
    """
  stdout = """
    PASS: 4 cartons
    Total weight: 54 kg
    Load on the pallet: 54 kg

    Loading order (mm, kg):
      step  carton    x  y    z  carries  limit  rests on
         1  post    400  0    0       24    200  the pallet
         2  plank   100  0  300       22    200  post
         3  soap    700  0  350        0     50  plank
         4  drum    100  0  350        0     50  plank

    Overhangs:
      plank overhangs its support by 300 mm at the left, 300 mm at the right

    Overloaded: none

    Unsupported: none

    Tipping:
      drum waits for step 4, since at step 3 it would tip plank

    Contacts (mm, kg):
      carton  rests on      x  y  length  width  load
      post    the pallet  400  0     400    400  54
      plank   post        400  0     400    400  24
      drum    plank       100  0     200    400  10
      soap    plank       700  0     200    400  12

    """

  expect check_plan(plan, "--tipping --contacts") == CommandResult { stdout }
}

test "loading stops if every ready carton would tip something" with scenarios {
  plan = """
    name,x,y,z,length,width,height,weight,limit
    post,400,0,0,400,400,300,30,200
    plank,100,0,300,1000,400,50,2,200
    left,100,0,350,200,400,200,20,50
    right,900,0,350,200,400,200,20,50
    lid,100,0,550,200,400,50,1,0
    """
  stdout = """
    FAIL: 5 cartons
    Total weight: 73 kg
    Load on the pallet: 73 kg

    Loading order: none, since the stack fails

    Overhangs:
      plank overhangs its support by 300 mm at the left, 300 mm at the right

    Overloaded: none

    Unsupported: none

    Tipping:
      loading stops after step 2
      left would tip plank
      right would tip plank

    """

  expect check_plan(plan, "--tipping") == CommandResult { exit_code: 1, stdout }
}

test "a carton isn't ready until what's beneath it is placed, touching or not" with scenarios {
  plan = """
    name,x,y,z,length,width,height,weight,limit
    post,400,0,0,400,400,300,30,200
    plank,100,0,300,1000,400,50,2,200
    drum,100,0,350,200,400,100,10,50
    mast,400,0,350,400,400,200,1,50
    roof,250,0,550,500,200,50,1,50
    soap,600,200,550,200,200,200,12,50
    """
  stdout = """
    PASS: 6 cartons
    Total weight: 56 kg
    Load on the pallet: 56 kg

    Loading order (mm, kg):
      step  carton    x    y    z  carries  limit  rests on
         1  post    400    0    0       26    200  the pallet
         2  plank   100    0  300       24    200  post
         3  mast    400    0  350       13     50  plank
         4  soap    600  200  550        0     50  mast
         5  drum    100    0  350        0     50  plank
         6  roof    250    0  550        0     50  mast

    Overhangs:
      plank overhangs its support by 300 mm at the left, 300 mm at the right
      roof overhangs its support by 150 mm at the left

    Overloaded: none

    Unsupported: none

    Tipping:
      drum waits for step 5, since at step 3 it would tip plank

    """

  expect check_plan(plan, "--tipping") == CommandResult { stdout }
}

test "a stop names the lowest carton that would tip by then" with scenarios {
  // Until the ballast is placed, left would tip only the stub and the plank.
  rows = [
    "post,500,0,0,200,9,1,99,99", "tray,0,0,1,1200,9,1,10,99", "stand,0,0,2,100,9,9,0,99",
    "stub,550,0,2,100,9,1,0,99", "plank,400,0,3,400,9,1,1,99", "left,400,0,4,100,9,1,10,0",
    "right,700,0,4,100,9,1,10,0", "ballast,0,0,11,100,9,1,2,0",
  ]

  expect check_plan(plan_of(rows), "--tipping").stdout
    .ends_with("stops after step 6\n  left would tip tray\n  right would tip stub\n")
}

test "a pile's center is rounded to the nearest mm, and a half to the greater" with scenarios {
  rows = ["base,-2,-1,0,5,3,9,1,9", "top,-3,-9,9,3,11,9,1,9"]
  expect check_plan(plan_of(rows), "--tipping").stdout
    .ends_with("Tipping:\n  base tips with its pile of 2 kg, centered at x ~0, y ~-1\n")
}

const interlocked: Str = embed "../../examples/unsafe_interlocked.csv"
const crushed_eggs: Str = embed "../../examples/unsafe_crushed_eggs.csv"
const two_corners: Str = embed "../../examples/unsafe_two_corners.csv"

test "--tipping passes the three unsafe stacks that README.md warns of" with scenarios {
  ended = check_plan(each(interlocked, crushed_eggs, two_corners), "--tipping")
  expect ended.exit_code == 0 and ended.stdout.ends_with("Tipping: none\n")
}

test "a carton that's held at two opposite corners tips neither support" with scenarios {
  plan = """
    name,x,y,z,length,width,height,weight,limit
    a,0,0,0,210,110,300,5,100
    b,790,690,0,210,110,300,5,100
    top,200,100,300,600,600,300,40,0
    """
  stdout = """
    PASS: 3 cartons
    Total weight: 50 kg
    Load on the pallet: 50 kg

    Loading order (mm, kg):
      step  carton    x    y    z  carries  limit  rests on
         1  a         0    0    0       20    100  the pallet
         2  b       790  690    0       20    100  the pallet
         3  top     200  100  300        0      0  a, b

    Overhangs: none

    Overloaded: none

    Unsupported: none

    Tipping: none

    """

  expect check_plan(plan, "--tipping") == CommandResult { stdout }
}
