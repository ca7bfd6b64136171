// Plans and command lines that get no report. src/plan.tests has more mistakes in a plan.
import server/scenarios
import ./drawn_stacks { Flags, check_drawn }
import ./runner { check_plan, header, plan_of, refusal, run_main }

test "the pallet needs a length and a width" with scenarios {
  arguments = each("", "--pallet 1200", "--pallet 0x800", "--pallet 1x1000000001")
  ended = run_main(arguments, plan_of([]))
  expect ended.exit_code == 2 and ended.stdout == "" and ended.stderr.contains("--pallet")
}

test "a plan that can't be checked exits with 2" with scenarios {
  expect check_plan(plan_of(["a,0,0,0,9,9,9,1,1", "b,8,8,8,9,9,9,1,1"]))
    == refusal("a and b take up some of the same space")
  expect check_plan(plan_of(["a,0,0,0,9,9,9,1,1", "a,9,0,0,9,9,9,1,1"]))
    == refusal("line 3: there's already a carton called a")
  expect run_main("--pallet 1x1 missing") == refusal("\"missing\": no such file or folder")
}

test "a plan in which no carton is found is refused" with scenarios {
  plan = each(
    "{header}\n",
    "{header},note\n,,,,,,,,,\n,,,,,,,,,wrap twice\n",
    "{header},note\u{85}a,0,0,0,600,400,300,10,5,dry\u{85}b,0,0,300,600,400,300,50,5,dry\u{85}",
    "id,name,x,y,z,length,width,height,weight,limit,\"note\n1\",a,0,0,5,1,1,1,1,1,dry\n",
  )

  options = each("", "--tipping", "--from-back --contacts")
  expect check_plan(plan, options) == refusal("the plan has no cartons")
}

test "ditto marks in the notes don't hide a carton that would crush another" with scenarios {
  plan = """
    name,x,y,z,length,width,height,weight,limit,note
    eggs,0,0,0,400,300,200,5,10,keep dry
    rice,400,0,0,400,300,200,20,60,"
    cans,0,0,200,400,300,200,24,120,"
    """

  expect check_plan(plan)
    == refusal("line 3: a quoted cell runs on over what looks like another row")
}

test "ditto marks don't hide a carton after any other kind of line break" with scenarios {
  ending = each("\r", "\u{b}", "\u{c}", "\u{85}", "\u{2028}", "\u{2029}")
  plan = "{header},note\na,0,0,0,600,400,300,10,5,\"{ending}b,0,0,300,600,400,300,50,5,\"\n"
  expect check_plan(plan, each("", "--tipping"))
    == refusal("line 2: a quoted cell runs on over what looks like another row")
}

test "a header that took in a carton is refused, even if a later row is as wide" with scenarios {
  plan = """
    id,name,x,y,z,length,width,height,weight,limit,"note
    1",a,0,0,5,1,1,1,1,1,dry
    2,b,0,0,0,600,400,300,10,5,"
    3",c,0,0,300,600,400,300,50,5,dry
    """

  expect check_plan(plan) == refusal("line 1: the header runs on over what looks like another row")
}

test "an empty stack is refused, whatever the options" with scenarios {
  flags = Flags {
    tipping: each(false, true),
    from_back: each(false, true),
    contacts: each(false, true),
  }

  expect check_drawn([], flags) == refusal("the plan has no cartons")
}

test "a doubled header is reported before an overlap, but after a bad cell" with scenarios {
  plan = """
    id,name,x,y,z,length,width,height,weight,limit,"note
    1",a,0,0,5,1,1,1,1,1,dry
    2,b,0,0,0,600,400,300,10,5,"
    3",c,0,0,300,600,400,300,50,5,dry
    4,d,599,0,0,600,400,300,10,5,"
    5",e,0,400,0,600,400,300,5,5,dry

    """

  expect check_plan(plan) == refusal("line 1: the header runs on over what looks like another row")
  expect check_plan(plan.replace("599,0,0,600,400,300,10", "600,0,0,600,400,300,10kg"))
    == refusal("line 5: weight must be kilograms, 0 or more, with at most 3 decimal places")
}

test "an overlap of 1 mm is refused, but a later row's mistake is reported first" with scenarios {
  plan = "{header}\na,0,0,0,400,400,200,10,50\nb,0,0,199,400,400,200,10,50\n"
  expect check_plan(plan) == refusal("a and b take up some of the same space")
  expect check_plan("{plan}A,800,0,0,400,400,200,10,50\n")
    == refusal("line 4: there's already a carton called A")
}
