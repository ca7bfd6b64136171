import ./geometry { Rect }

const header = "name,x,y,z,length,width,height,weight,limit\n"

fn refusal(text: [u8]) -> Text {
  _ = read_cartons(text) catch failure {
    return match failure {
      InvalidPlan(e) => "{e.line}: {e.reason}"
      NoCartons(_) => "no cartons"
    }
  }

  "accepted"
}

test "columns are found by name, whatever their order, case and spaces" {
  text = each(
    "{header}tea,-1,2,3,40,50,60,7.25,80\n",
    "Limit, Weight,note,height,width,length,z,y,x,NAME\r\n,,,,,,,,,\r\n80, 7.25,,60,50,40,3,2,-1, tea",
  )

  footprint = Rect { left: -1, right: 39, back: 2, front: 52 }
  expect read_cartons(text)
    == [Carton { name: "tea", footprint, bottom: 3, top: 63, weight: 7.25, limit: 80 }]
}

const tea = "tea,-1,2,3,40,50,60,7.25,80"

fn reads_as_tea(text: Str) -> Bool { read_cartons(text) == read_cartons("{header}{tea}") }

test "a blank row is ignored, whatever its width, and even above the header" {
  blank = each("", " ", "\t", ",,", ",,,,,,,,", ", ,,,,,,,,,,,", `"",""`)
  expect reads_as_tea("{blank}\n{header}{blank}\n{tea}\n{blank}")
}

test "other columns are ignored, even if they share a name" {
  others = each("note,note", "note,Note", ",", " , ")
  expect reads_as_tea("{others},{header}a,b,{tea}\nonly a note,,,,,,,,,,")
}

test "a row with too few cells is refused, even if its text is all in another column" {
  row = each("layer 2", "1042;{tea.replace(",", ";")}")
  expect refusal("note,{header}{row}\n,{tea}")
    == "2: a row has a different number of cells than the header"
}

test "a note may have several lines, many commas or numbers, but not all three" {
  note = each("Acme, 12, Dock Road,\nLeeds, a, b, c, d", "a,b,c,d,e\nf,g,h,i,j", "was {tea}")
  expect reads_as_tea("note,{header}\"{note}\",{tea}")
  expect refusal("note,{header}\"Acme, 12, Dock Road,\nLeeds, a, b, c, d, e\",{tea}")
    == "2: a quoted cell runs on over what looks like another row"
}

test "a quote can't hide a carton in a heading, or one that has a mistake" {
  hidden = each(tea, tea.replace("7.25,80", "7kg,"))
  expect refusal("{header.trim()},\"note\n{hidden},12\"\n")
    == "1: a quoted cell runs on over what looks like another row"
}

test "a header that took in a blank row can't hide a carton in the row below" {
  other = tea.replace("tea", "rice")
  text = "{header.trim()},note\u{b},,,,,,,,,keep dry\r\n{tea},\u{b}{other},keep dry"
  expect refusal(text) == "1: the header runs on over what looks like another row"
}

test "a wide spreadsheet may have wrapped headings, unnamed columns, long notes and numbers" {
  (others, cells) = each(
    ("\"ship\nto\",a,b,c,d,e,f,g", "\"Acme\nLeeds\",1,2,3,4,5,6,7"),
    ("\"ship\nto\",,,,,,,", "\"Acme\nLeeds\",1,2,3,4,,,"),
    ("\"ship\nto\",,,,,,,", "Acme,1,2,3,4,5,6,7"),
    ("\"ship\nto\",1,2,3,4,5,6", "\"Acme\nLeeds\",1,2,3,4,5,6"),
    ("ship to,1,2,3,4,5,6,7", "\"Acme\nLeeds\",1,2,3,4,5,6,7"),
  )

  expect reads_as_tea("{others},{header}{cells},{tea}")
}

test "a real heading of two lines may be refused, until its line break is taken out" {
  blank = each("", ",,\n", "\"\n\"{",".repeat(20)}\n")
  text = "\"ship\nto\",6,8,10,12,14,a,b,{header}{blank}Acme,1,2,3,4,5,,,{tea}"
  expect refusal(text) == "1: the header runs on over what looks like another row"
  expect reads_as_tea(text.replace("ship\nto", "ship to"))

  // With no numbers among the headings, it takes a row that looks like two, and a blank one
  // doesn't.
  expect reads_as_tea(text.replace("6,8,10,12,14", ",,,,"))
}

test "two pairs of quotes can't splice two rows into one carton" {
  text = """
    note,x,weight,note,y,limit,length,height,name,width,z
    "fragile,0,2,12",0,9,"100,100,a,100,0
    ,500,3, " ,0,9,100,100,b,100,0
    """

  expect refusal(text) == "2: a quoted cell runs on over what looks like another row"
}

test "a heading may have any kind of space around it" {
  expect reads_as_tea(header.replace("weight", "\u{a0}weight\u{3000}") + tea)
}

test "spaces around a quoted cell are ignored" {
  expect reads_as_tea(header + tea.replace("tea", ` "tea" `).replace("80", "\t\"80\" "))
}

test "a no-break space outside a cell's quotes is refused" {
  expect refusal(header + tea.replace("tea", "\"tea\"\u{a0}"))
    == "2: there's text after a cell's closing quote"
}

test "a column that's given twice is refused" {
  expect refusal("X ,{header}") == "1: two columns have the same name"
}

test "names that differ only in case are the same, in any alphabet" {
  (first, second) = each(("café", "CAFÉ"), ("чай", "Чай"), ("café", "cafe\u{301}"))
  expect refusal("{header}{first},0,0,0,1,1,1,1,1\n{second},1,0,0,1,1,1,1,1")
    == "3: there's already a carton called {second}"
}

test "text in another encoding is refused" {
  expect refusal(concat([header, "caf"]) + [0xE9]) == "2: the text isn't UTF-8"
}

test "a mistake above text in another encoding is reported first" {
  latin = concat(["caf"]) + [0xE9] + concat([",0,0,0,1,1,1,1,-1\n"])
  expect refusal(concat([header, "b,0,0,0,1,1,1,1\n"]) + latin).starts_with("2: a row has")
  expect refusal(concat([header]) + latin + concat(["b"])) == "2: the text isn't UTF-8"
}

test "any other mistake is reported before a lack of cartons" {
  expect refusal(concat([header.trim(), ",caf"]) + [0xE9]) == "1: the text isn't UTF-8"
  expect refusal(concat(["note,{header},,,,,,,,,\ncaf"]) + [0xE9] + concat([",,,,,,,,,"]))
    == "3: the text isn't UTF-8"
  expect refusal("{header},,\n\"") == "3: a quote isn't closed"
}

test "a missing column is refused" {
  expect refusal("") == "1: the header has no column called name"
  expect refusal(header.replace(",limit", "")) == "1: the header has no column called limit"
}

test "a bad row is refused with its line and the reason" {
  kilograms = "must be kilograms, 0 or more, with at most 3 decimal places"
  cases: List<(Text, Text)> = [
    (" ,0,0,0,1,1,1,1,1", "name can't be blank or have control characters"),
    ("\"b\nc\",0,0,0,1,1,1,1,1", "name can't be blank or have control characters"),
    ("\u{200b},0,0,0,1,1,1,1,1", "name can't be blank or have control characters"),
    ("A,0,0,0,1,1,1,1,1", "there's already a carton called A"),
    ("b,0.5,0,0,1,1,1,1,1", "x must be whole millimeters, from -1000000000 to 1000000000"),
    ("b,0,0,-1,1,1,1,1,1", "z must be whole millimeters, from 0 to 1000000000"),
    ("b,0,0,0,1,0,1,1,1", "width must be whole millimeters, from 1 to 1000000000"),
    ("b,-5,0,0,1000000001,1,1,1,1", "length must be whole millimeters, from 1 to 1000000000"),
    ("b,0,1000000000,0,1,1,1,1,1", "y plus width can't be more than 1000000000"),
    ("b,0,0,0,1,1,1,-0.001,1", "weight {kilograms}"),
    ("b,0,0,0,1,1,1,0.0005,1", "weight {kilograms}"),
    ("b,0,0,0,1,1,1,1,9223372036854776", "limit is too large"),
    ("b,0,0,0,1,1,1,1,", "limit {kilograms}"),
    ("b,0,0,0,1,1,1,1", "a row has a different number of cells than the header"),
    ("b,0,0,0,1,1,1,1,5,1", "a row has a different number of cells than the header"),
    ("\"b,0,0,0,1,1,1,1,1", "a quote isn't closed"),
  ]

  for (row, reason) in cases {
    expect refusal("{header}a,0,0,0,1,1,1,0,0\n{row}") == "3: {reason}"
  }
}

test "damaged input never causes a panic" (position: u16, new_byte: u8?) {
  var input = concat([header, "\"a, b\",-1,2,3,40,50,60,7.25,80\nc,0,0,63,999999999,1,1,1e3,0\n"])
  at = Int(position) % input.size
  if new_byte is some(byte) { input[at] = byte } else { input.truncate(at) }
  _ = refusal(input)
}
