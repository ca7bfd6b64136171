// Fixed plans and their reports, with --from-back.
import server/scenarios { CommandResult }
import ./runner { check_plan }

test "the back is built to its full height before the front" with scenarios {
  plan = """
    name,x,y,z,length,width,height,weight,limit
    front-top,0,400,300,600,400,300,6,20
    back-top,0,0,300,600,400,300,5,20
    front-low,0,400,0,600,400,300,12,50
    back-low,0,0,0,600,400,300,10,50
    side,600,0,0,600,400,300,8,50
    """
  stdout = """
    PASS: 5 cartons
    Total weight: 41 kg
    Load on the pallet: 41 kg

    Loading order (mm, kg):
      step  carton       x    y    z  carries  limit  rests on
         1  back-low     0    0    0        5     50  the pallet
         2  side       600    0    0        0     50  the pallet
         3  back-top     0    0  300        0     20  back-low
         4  front-low    0  400    0        6     50  the pallet
         5  front-top    0  400  300        0     20  front-low

    Overhangs: none

    Overloaded: none

    Unsupported: none

    """

  expect check_plan(plan, "--from-back") == CommandResult { stdout }
}

test "the same stack goes a height at a time without --from-back" with scenarios {
  plan = """
    name,x,y,z,length,width,height,weight,limit
    front-top,0,400,300,600,400,300,6,20
    back-top,0,0,300,600,400,300,5,20
    front-low,0,400,0,600,400,300,12,50
    back-low,0,0,0,600,400,300,10,50
    side,600,0,0,600,400,300,8,50
    """
  stdout = """
    PASS: 5 cartons
    Total weight: 41 kg
    Load on the pallet: 41 kg

    Loading order (mm, kg):
      step  carton       x    y    z  carries  limit  rests on
         1  back-low     0    0    0        5     50  the pallet
         2  side       600    0    0        0     50  the pallet
         3  front-low    0  400    0        6     50  the pallet
         4  back-top     0    0  300        0     20  back-low
         5  front-top    0  400  300        0     20  front-low

    Overhangs: none

    Overloaded: none

    Unsupported: none

    """

  expect check_plan(plan) == CommandResult { stdout }
}

test "a negative y goes first, and only the table's rows move" with scenarios {
  plan = """
    name,x,y,z,length,width,height,weight,limit
    lid,100,200,400,400,200,100,3,10
    tall,300,200,0,300,400,400,15,60
    upper,0,0,200,300,400,200,4,30
    lower,0,0,0,300,400,200,9,60
    bin,800,-20,0,300,400,250,7,40
    """
  stdout = """
    PASS: 5 cartons
    Total weight: 38 kg
    Load on the pallet: 38 kg

    Loading order (mm, kg):
      step  carton    x    y    z  carries  limit  rests on
         1  bin     800  -20    0        0     40  the pallet
         2  lower     0    0    0      5.5     60  the pallet
         3  upper     0    0  200      1.5     30  lower
         4  tall    300  200    0      1.5     60  the pallet
         5  lid     100  200  400        0     10  tall, upper

    Overhangs:
      bin overhangs the pallet by 20 mm at the back

    Overloaded: none

    Unsupported: none

    Contacts (mm, kg):
      carton  rests on      x    y  length  width  load
      bin     the pallet  800    0     300    380  7
      lower   the pallet    0    0     300    400  14.5
      tall    the pallet  300  200     300    400  16.5
      upper   lower         0    0     300    400  5.5
      lid     tall        300  200     200    200  1.5
      lid     upper       100  200     200    200  1.5

    """

  expect check_plan(plan, "--from-back --contacts") == CommandResult { stdout }
}

test "a stack that fails gets no order, and its faults keep the usual one" with scenarios {
  plan = """
    name,x,y,z,length,width,height,weight,limit
    eggs,0,400,0,400,400,200,3,4
    milk,0,400,200,400,400,200,12,30
    crate,0,0,0,400,400,200,8,100
    chips,0,0,200,400,400,200,1,2
    juice,0,0,400,420,400,200,9,30
    """
  stdout = """
    FAIL: 5 cartons
    Total weight: 33 kg
    Load on the pallet: 33 kg

    Loading order: none, since the stack fails

    Overhangs:
      juice overhangs its support by 20 mm at the right

    Overloaded:
      eggs carries 12 kg, over its limit of 4 kg
      chips carries 9 kg, over its limit of 2 kg

    Unsupported: none

    """

  expect check_plan(plan, "--from-back") == CommandResult { exit_code: 1, stdout }
}

test "with --tipping, a carton waits only if a later one from the back is placed instead"
    with scenarios {
  plan = """
    name,x,y,z,length,width,height,weight,limit
    soap,700,0,350,200,400,200,12,50
    drum,100,0,350,200,400,200,10,50
    post,400,0,0,400,400,300,30,200
    plank,100,0,300,1000,400,50,2,200
    water,0,400,0,600,400,300,18,90
    """
  stdout = """
    PASS: 5 cartons
    Total weight: 72 kg
    Load on the pallet: 72 kg

    Loading order (mm, kg):
      step  carton    x    y    z  carries  limit  rests on
         1  post    400    0    0       24    200  the pallet
         2  plank   100    0  300       22    200  post
         3  soap    700    0  350        0     50  plank
         4  drum    100    0  350        0     50  plank
         5  water     0  400    0        0     90  the pallet

    Overhangs:
      plank overhangs its support by 300 mm at the left, 300 mm at the right

    Overloaded: none

    Unsupported: none

    Tipping:
      drum waits for step 4, since at step 3 it would tip plank

    """

  expect check_plan(plan, "--from-back --tipping") == CommandResult { stdout }
}

test "where loading stops, the cartons are listed from the back" with scenarios {
  plan = """
    name,x,y,z,length,width,height,weight,limit
    post,400,0,0,400,400,300,30,200
    plank,0,0,300,1200,400,50,2,200
    pad,0,0,350,200,400,20,0.2,50
    left,0,0,370,200,400,200,20,50
    right,1000,100,350,200,200,200,20,50
    """
  stdout = """
    FAIL: 5 cartons
    Total weight: 72.2 kg
    Load on the pallet: 72.2 kg

    Loading order: none, since the stack fails

    Overhangs:
      plank overhangs its support by 400 mm at the left, 400 mm at the right

    Overloaded: none

    Unsupported: none

    Tipping:
      loading stops after step 3
      left would tip plank
      right would tip plank

    """

  expect check_plan(plan, "--from-back --tipping") == CommandResult { exit_code: 1, stdout }
}

test "a lid that reaches further back than its box is put off" with scenarios {
  plan = """
    name,x,y,z,length,width,height,weight,limit
    lid,0,0,200,400,400,50,1,0
    box,0,20,0,400,400,200,8,40
    behind,400,10,0,300,300,200,6,40
    level,800,20,0,300,300,200,5,40
    """
  stdout = """
    PASS: 4 cartons
    Total weight: 20 kg
    Load on the pallet: 20 kg

    Loading order (mm, kg):
      step  carton    x   y    z  carries  limit  rests on
         1  behind  400  10    0        0     40  the pallet
         2  box       0  20    0        1     40  the pallet
         3  lid       0   0  200        0      0  box
         4  level   800  20    0        0     40  the pallet

    Overhangs:
      lid overhangs its support by 20 mm at the back

    Overloaded: none

    Unsupported: none

    """

  expect check_plan(plan, "--from-back") == CommandResult { stdout }
}
