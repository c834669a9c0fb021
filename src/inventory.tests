import ./samples { edition_of, problems_in }

test "a spreadsheet is read however it was saved" {
  text = each(
    "copy,record,status\n1,b7,\n2,b8,out\n3,b9,lost",
    "\u{feff}Status;Copy ;Record;Notes\r\nAvailable;1; b7\r\nChecked-out;2;b8;torn\r\nGONE;3;b9\r\n;;",
  )

  expect read(text) == [
    Row { line: 2, id: "1", record: "b7", status: :available },
    Row { line: 3, id: "2", record: "b8", status: :out },
    Row { line: 4, id: "3", record: "b9", status: :gone },
  ]
}

test "the optional columns describe a copy" {
  header = "copy,record,status,title,author,language,large print"
  expect read("{header}\n1,,in,Aura,\"Fuentes, Carlos\",Spanish,yes") == [
    Row {
      line: 2,
      id: "1",
      record: "",
      title: "Aura",
      author: "Fuentes, Carlos",
      languages: ["spa"],
      is_large_print: true,
    },
  ]
}

test "every bad row is reported" {
  rows = "1,a,in\n1,b,out\n,c,in\n2,d,maybe\n3,e,in,big\n4,f,in,no,Carlos"
  expect problems_in(read, "copy,record,status,large print\n{rows}") == [
    "3: copy 1 is on line 2 too",
    "4: the copy has no number",
    "5: \"maybe\" isn't available, out or gone",
    "6: large print has to be yes, no or blank",
    "7: the row has too many cells; put quotes around one with a comma",
  ]
}

expect problems_in(read, "copy,record,status\n1,a,lost\n1,b,in").is_empty()
expect problems_in(read, "") == ["1: no column is headed \"copy\""]
expect problems_in(read, "copy,record,state") == ["1: no column is headed \"status\""]
expect problems_in(read, "copy,record,status,Status") == ["1: two columns are headed \"status\""]
expect problems_in(read, "copy,record,status\n1,\"a,in")[0].starts_with("2: ")

test "a cell may have a line break or the separator, but not both" {
  (separator, other) = each((",", ";"), (";", ","), ("\t", ","))
  line_break = each("\n", "\r\n")
  start = "copy,record,status,notes\n1,a,in,\"torn\nand taped\"\n2,b,lost,".replace(",", separator)
  expect problems_in(read, "{start}\"torn{each(separator, "{other}{line_break}")} taped\"")
    .is_empty()
  expect problems_in(read, "{start}\"torn{separator}{line_break}taped\"")
    == ["4: a quoted cell runs on over several rows; look for a stray quotation mark"]
}

test "each run of ditto marks is reported, even if the last is never closed" {
  problems = problems_in(read, "copy,record,status,notes\n1,a,in,\"\n2,a,in,\"\n3,a,in,\"")
  expect problems.map(problem => copy problem.cut(':').0) == ["2", "4"]
}

test "two columns of the librarian's own may have one heading" {
  expect problems_in(read, "copy,record,status,Due,Due\n1,a,out,May 1,May 8").is_empty()
}

table Extra | heading: Str {
  blank     | ""
  notes     | "Notes"
  due       | "due"
  copies    | "Copies"
}

test "other columns change nothing, wherever they are" (extras: List<(u8, Extra)>) {
  var columns: List<(Text, Text)> = [("copy", "1"), ("record", "a"), ("status", "out")]
  for (place, extra) in extras {
    columns.insert(Int(place) % (columns.size + 1), (copy extra.heading, "x"))
  }

  text = "{columns.map(each => each.0).join(",")}\n{columns.map(each => each.1).join(",")}"
  expect read(text) == [Row { line: 2, id: "1", record: "a", status: :out }]
}

test "a column that's read can't be there twice" {
  name = each(
    "copy",
    "record",
    "status",
    "title",
    "author",
    "subject",
    "language",
    "large print",
    "series",
    "series number",
  )
  expect problems_in(read, "copy,record,status,{name},{name}")
    == ["1: two columns are headed \"{name}\""]
}

test "a subject is refused just if it would make a record large print, whatever the row says" {
  words = each(
    "Large print",
    "Larger print",
    "Lg. print",
    "Giant print",
    "Large type",
    "Lg. type",
    "Letra grande",
    "Large dogs",
    "Printing",
  )
  subject = each(words, "{words.upper_ascii()} books", "Westerns ({words.replace(" ", "-")})")
  row = "1,a,{each("in", "out", "lost")},{each("", "yes", "no")},{subject}"
  is_large = edition_of(["245 10$aHondo", "650  0$a{subject}"]).key.is_large_print
  expect problems_in(read, "copy,record,status,large print,subject\n{row}")
    == if is_large {
      ["2: \"{subject}\" can't be a subject; use the \"large print\" column"]
    } else {
      []
    }
}

test "a series number is read as in a record" {
  number = each("3", "2.5", "1-3", "bk. 4", "#7", "1 & 2", "IV", "book two", "2004")
  volume = read("copy,record,status,series,series number\n1,a,in,Saga,{number}")[0].series?.volume
  expect volume is not none
  expect volume == edition_of(["245 10$aElm", "490 0 $aSaga ;$v{number}"]).series[0].volume
}

test "a series number that can't be read, or has no series, is refused whatever the status" {
  status = each("in", "out", "lost")
  rows = "1,a,{status},Saga,n/a\n2,a,{status},,3\n3,a,{status},Saga,99999999999"
  expect problems_in(read, "copy,record,status,Series,Series Number\n{rows}") == [
    `2: "n/a" isn't a series number such as 3, 2.5 or 1-3`,
    `3: series number "3" has no series`,
    `4: "99999999999" isn't a series number such as 3, 2.5 or 1-3`,
  ]
}

expect problems_in(read, "copy,record,status,series,series number\n1,a,in,Saga,3-Jan")
  == [`2: "3-Jan" isn't a series number such as 3, 2.5 or 1-3`]

fn is_refused(number: Str) -> Bool {
  not problems_in(read, "copy,record,status,series,series number\n1,a,lost,Saga,\"{number}\"")
    .is_empty()
}

test "no way that a spreadsheet shows a date is taken for a series number" {
  months = "January February March April May June July August September October November December"
  for at, month in months.words().list() {
    for name in [month, month[..3], month.first_bytes(4), "{month[..3].upper_ascii()}."] {
      for date in [
        "3-{name}",
        "{name}-03",
        "3 {name}",
        "{name} 3, 2027",
        "3{name}27",
        "{name} two",
      ] {
        expect is_refused(date)
      }
    }

    for date in ["{at + 1}/3", "3/{at + 1}/2027", "2027-{at + 1}-03", "3-{at + 1}-27 0:00"] {
      expect is_refused(date)
    }
  }
}

expect not is_refused(
  each("1-3", "no. 3", "Novel 3", "Marvel #3", "twenty-one", "v. 1-v. 3", "2.5")
)
