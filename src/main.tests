// These tests run the real main on a simulated machine.
import server/scenarios {
  CommandResult, check_all_or_nothing, check_concurrent, read_file, run_command, write_file,
}
import ./inventory { Status }

const records = `
  =001  r1
  =100  1\$aAusten, Jane.
  =245  10$aEmma.

  =001  r2
  =100  1\$aSachar, Louis.
  =245  10$aHoles.
  `

fn with_tool(scene: fn()) {
  files: List<(Str, [u8])> = [
    ("records", records),
    ("emma", "copy,record,status\n1,r1,in"),
    ("holes", "copy,record,status\n2,r2,in"),
    ("both", "copy,record,status\n1,r1,in\n2,r2,in"),
  ]

  scenarios.run(main, autostart: false, files: files, scene)
}

fn printing(inventory_file: Str, more: Str = "") -> Text {
  "records --inventory {inventory_file} --codes codes --date 2027-01-09 {more}"
}

fn first_printing(inventory_file: Str, more: Str = "") -> Text {
  printing(inventory_file, "--first-printing {more}")
}

fn refusal(exit_code: Int, messages: [Str]) -> CommandResult {
  CommandResult { exit_code, stderr: messages.map(message => "bookcart: {message}\n").join("") }
}

test "a catalog is printed, and its codes last until the next one" with scenarios {
  with_tool(() => {
    expect run_command(first_printing("holes")).stdout.contains("001B  Holes")
    expect run_command(printing("both", "--width 40 --title 'Pod C' -o out")) == CommandResult {}
    expect (read_file("out") else "").lines() == [
      "Pod C                        Page 1 of 2",
      "Books by author               2027-01-09",
      "----------------------------------------",
      "To ask for a book, write its code, with",
      "  the letter, on your request slip.",
      "",
      "Austen, Jane",
      "  002C  Emma",
      "Sachar, Louis",
      "  001B  Holes",
      "\u{c}Pod C                        Page 2 of 2",
      "Books by subject              2027-01-09",
      "----------------------------------------",
      "Other books",
      "  002C  Emma / Austen, Jane",
      "  001B  Holes / Sachar, Louis",
    ]
  })
}

test "codes are never started again by accident" with scenarios {
  with_tool(() => {
    expect run_command(printing("both"))
      == refusal(1, ["codes: no such file; if this cart has no codes yet, add --first-printing"])
    expect run_command(first_printing("holes")).exit_code == 0
    expect run_command(first_printing("both")).stdout.contains("001B  Holes")

    write_file("codes", "")
    expect run_command(first_printing("both")).exit_code == 1
    expect read_file("codes") == ""
  })
}

test "a bad inventory prints nothing and uses no codes" with scenarios {
  with_tool(() => {
    write_file("bad", "copy,record,status\n1,r1,in\n2,r9,in")
    expect run_command(first_printing("bad")) == refusal(1, [
      "bad:3: copy 2 needs a title, since no record has r9",
      "nothing was printed; mend the inventory first",
    ])

    write_file("bad", [0xe9])
    expect run_command(first_printing("bad")) == refusal(1, ["bad: save it as CSV in UTF-8"])
    expect run_command(first_printing("x")) == refusal(2, ["x: no such file or folder"])
    expect read_file("codes") is none
  })
}

test "quotation marks that swallow rows stop the printing" with scenarios {
  rows = each(
    "2,,in,Cujo,King,\"torn\n3,,in,It,King,\n4,,in,Misery,King,spine 2\"",
    "2,,in,Cujo,\",\n3,,in,It,\",",
  )

  problem = "a quoted cell runs on over several rows; look for a stray quotation mark"
  with_tool(() => {
    write_file("cart", "copy,record,status,title,author,notes\n1,r1,in\n{rows}\n5,,in,Rage,King,")
    expect run_command(first_printing("cart"))
      == refusal(1, ["cart:3: {problem}", "nothing was printed; mend the inventory first"])

    write_file("fixes", "kind;from;to\nauthor;Austen Jane;\"\nauthor;Sachar Louis;\"")
    expect run_command(first_printing("both", "--corrections fixes"))
      == refusal(1, ["fixes:2: {problem}", "nothing was printed; mend the corrections first"])
    expect read_file("codes") is none
  })
}

test "a cell's second line gets a warning just if it could be a copy" with scenarios {
  (rest, is_copy) = each(
    ("2\",r2,in", true),
    ("2\",,,Cujo", true),
    ("2\",r2,lost", false),
    ("and taped\",May 1", false),
    ("and taped\"", false),
  )

  with_tool(() => {
    write_file("cart", "\ncopy,record,status,title,notes,due,a,b\n1,r1,in,,\"torn\r\n{rest}")
    ran = run_command(first_printing("cart"))
    warning = "quotation marks join this line to the row above, so if it's a copy, it isn't listed"
    expect ran.exit_code == 0 and ran.stdout.contains("001B  Emma")
    expect ran.stderr == if is_copy { "bookcart: cart:4: {warning}\n" } else { "" }
  })
}

type Stray = at_start | at_end | ditto
type Strays = List<(u8, u8, Stray)> where it.size <= 3

// The rows leave off the last columns, so two that are run together may still fit the headings.
test "wherever quotation marks stray, each copy is listed or else something is said" (
  strays: Strays,
  notes_come_first: Bool,
) with scenarios {
  separator = each(",", ";", "\t")
  var grid: List<List<Text>> = [["copy", "record", "status", "due", "a", "b", "c", "d", "e"]]
  for id in 1..=3 { grid.push(["{id}", "r1", "in", "May"]) }
  if notes_come_first {
    for edit cells in grid { cells.insert(0, "notes") }
  }

  for (row, column, stray) in strays {
    edit cells = grid[Int(row) % grid.size]

    // Marks are drawn most often at the ends of a row, where they swallow no separator.
    at = [0, cells.size - 1, Int(column) / 3 % cells.size][Int(column) % 3]
    cells[at] = match stray {
      :at_start => "\"{cells[at]}"
      :at_end => "{cells[at]}\""
      :ditto => "\""
    }
  }

  with_tool(() => {
    write_file("cart", grid.map(cells => cells.join(separator)).join("\n"))
    ran = run_command(first_printing("cart", "--staff staff"))
    listed = available_copies(read_file("staff") else "")
    expect listed.size == 3 or ran.stderr.starts_with("bookcart: cart:")
    expect ran.exit_code == if listed.is_empty() { 1 } else { 0 }
  })
}

test "a damaged record that no copy needs is only a warning" with scenarios {
  with_tool(() => {
    write_file("more", "oops")
    ran = run_command(first_printing("both", "more"))
    expect ran.exit_code == 0 and ran.stdout.contains("Emma")
    expect ran.stderr == "bookcart: more:1: skipped a record: the line doesn't begin with a tag\n"
  })
}

test "a typed language that isn't known is used, with a warning" with scenarios {
  with_tool(() => {
    write_file("cart", "copy,record,status,language\n1,r1,in,\n27,r1,in,Samoan")
    ran = run_command(first_printing("cart"))
    expect ran.exit_code == 0 and ran.stdout.contains("001B  Emma\n  002C    Emma [samoan]\n")
    expect ran.stdout.contains("samoan, books in\n  002C  Emma [samoan] / Austen, Jane\n")
    expect ran.stderr
      == "bookcart: cart:3: copy 27 is in \"samoan\", which isn't a known language\n"
  })
}

test "a typed subject that says large print stops the printing" with scenarios {
  with_tool(() => {
    write_file("cart", "copy,record,status,subject\n1,r1,in,\n2,r1,in,Large type books")
    expect run_command(first_printing("cart")) == refusal(1, [
      "cart:3: \"Large type books\" can't be a subject; use the \"large print\" column",
      "nothing was printed; mend the inventory first",
    ])

    expect read_file("codes") is none
  })
}

test "bad corrections print nothing and use no codes" with scenarios {
  with_tool(() => {
    command = first_printing("both", "--corrections fixes")
    expect run_command(command) == refusal(2, ["fixes: no such file or folder"])

    write_file("fixes", [0xe9])
    expect run_command(command) == refusal(1, ["fixes: save it as CSV in UTF-8"])

    write_file("fixes", "kind,from,to\nsubject,Legal stories,Suspense\nsubject,Suspense,Thrillers")
    expect run_command(command) == refusal(1, [
      `fixes:2: this row changes "Legal stories" to "Suspense", but line 3 changes "Suspense" to "Thrillers"`,
      "nothing was printed; mend the corrections first",
    ])

    expect read_file("codes") is none
  })
}

test "a correction gets a warning just if nothing gives its from" with scenarios {
  with_tool(() => {
    write_file(
      "more",
      """
        245 10$aKid.$n2
        490 0 $aFarm ;$v1.$aPuffin classics
        830  4$aLos cinco
        650  0$aLawyers$vFiction.
        """,
    )
    write_file("cart", "copy,record,status,subject,series\n1,r1,in\n2,r2,lost,Camps,The Lake")
    write_file(
      "fixes",
      """
        kind,from,to
        subject,Lawyers,Law
        series,Camps,
        subject,Farm,Farms
        subject,Other books,
        subject,*,
        subject,LAWYERS: fiction,Law
        subject,camps,Camping
        series,lake,Camp
        series,The farm series,
        series,Puffin classics,
        series,Los cinco,
        series,Kid,
        """,
    )

    ran = run_command(first_printing("cart", "more --corrections fixes"))
    expect ran.exit_code == 0 and ran.stdout.contains("Other books\n  001B  Emma")
    expect ran.stderr.lines() == [
      `bookcart: fixes:2: no record or inventory row has the subject "Lawyers"`,
      `bookcart: fixes:3: no record or inventory row has the series "Camps"`,
      `bookcart: fixes:4: no record or inventory row has the subject "Farm"`,
      `bookcart: fixes:5: no record or inventory row has the subject "Other books"`,
    ]
  })
}

test "an author row gets a warning just if its from is no record's or row's author" with scenarios {
  with_tool(() => {
    write_file(
      "more",
      """
        100 0 $aHomer.
        245 14$aThe odyssey.
        600 00$aOdysseus
        700 1 $aFagles, Robert,$etranslator.
        700 1 $aKnox, Bernard.
        800 1 $aAsh.$tEpics ;$v2

        245 10$aNight visions.
        700 1 $aBachman, Richard,$eeditor.
        """,
    )
    write_file(
      "cart",
      "copy,record,status,title,author\n1,r1,in,,J. Austen\n2,,lost,Elm,\"Yew, 1947-\"",
    )
    write_file(
      "fixes",
      """
        kind,from,to
        author,"Fagles, Robert","Lattimore, Richmond"
        author,Odysseus,
        author,"Knox, Bernard",
        author,Ash,
        author,Austen,
        author,No author,Anonymous
        author,Homer,Homer
        author,bachman richard,King
        author,J Austen,"Austen, Jane"
        author,YEW,
        author,"Yew, 1947-",
        """,
    )

    ran = run_command(first_printing("cart", "more --corrections fixes"))
    expect ran.exit_code == 0 and ran.stdout.contains("Austen, Jane\n  001B  Emma")
    expect ran.stderr.lines() == [
      `bookcart: fixes:2: no record or inventory row has the author "Fagles, Robert"`,
      `bookcart: fixes:3: no record or inventory row has the author "Odysseus"`,
      `bookcart: fixes:4: no record or inventory row has the author "Knox, Bernard"`,
      `bookcart: fixes:5: no record or inventory row has the author "Ash"`,
      `bookcart: fixes:6: no record or inventory row has the author "Austen"`,
      `bookcart: fixes:7: no record or inventory row has the author "No author"`,
    ]
  })
}

test "an author who's typed with years is corrected by either form of the name" with scenarios {
  from = each("Bachman Richard 1947-", "Bachman Richard")
  with_tool(() => {
    write_file("cart", "copy,record,status,title,author\n1,,in,Rage,\"Bachman, Richard, 1947-\"")
    write_file("fixes", "kind,from,to\nauthor,{from},King")
    ran = run_command(first_printing("cart", "--corrections fixes"))
    expect ran.stderr == "" and ran.stdout.contains("King\n  001B  Rage")
    expect not ran.stdout.contains("Bachman")

    write_file(
      "fixes",
      "kind,from,to\nauthor,Bachman Richard 1947-,King\nauthor,Bachman Richard,Ash",
    )
    expect run_command(first_printing("cart", "--corrections fixes")) == refusal(1, [
      `fixes:2: this row changes "Bachman, Richard" to "King", but line 3 changes "Bachman Richard" to "Ash"`,
      `fixes:3: this row changes "Bachman Richard" to "Ash", but line 2 changes "Bachman, Richard" to "King"`,
      "nothing was printed; mend the corrections first",
    ])
  })
}

test "chained author rows print nothing" with scenarios {
  with_tool(() => {
    write_file("fixes", "kind,from,to\nauthor,Robb,Roberts\nauthor,Roberts,Robertson")
    expect run_command(first_printing("both", "--corrections fixes")) == refusal(1, [
      `fixes:2: this row changes "Robb" to "Roberts", but line 3 changes "Roberts" to "Robertson"`,
      "nothing was printed; mend the corrections first",
    ])

    expect read_file("codes") is none
  })
}

test "the staff list keeps the name that's on the book" with scenarios {
  with_tool(() => {
    write_file("fixes", "kind,from,to\nauthor,Austen Jane,A Lady\nauthor,Sachar Louis,")
    ran = run_command(first_printing("both", "--corrections fixes --staff staff"))
    expect ran.stdout.ends_with("  001B  Emma / A Lady\n  002C  Holes\n")
    expect coded_lines(read_file("staff") else "")
      == [("001B", "Emma / Austen, Jane"), ("002C", "Holes / Sachar, Louis")]
  })
}

test "each copy on the cart that's typed in a large-print series gets a warning" with scenarios {
  with_tool(() => {
    write_file(
      "cart",
      """
        copy,record,status,series,series number
        1,r1,in,Thorndike large print,3
        2,r2,lost,Thorndike large print,4
        3,r2,out,THORNDIKE LARGE-PRINT
        4,r2,out,Thorndike
        """,
    )
    write_file("fixes", "kind,from,to")
    ran = run_command(first_printing("cart", each("", "--corrections fixes")))
    expect ran.exit_code == 0 and ran.stdout.contains("Austen, Jane\n  001B  Emma\n")
    expect ran.stderr.lines() == [
      `bookcart: cart:2: the series "Thorndike large print" is dropped, since it says large print`,
      `bookcart: cart:4: the series "THORNDIKE LARGE-PRINT" is dropped, since it says large print`,
    ]
  })
}

test "each correction whose to is dropped gets a warning" with scenarios {
  with_tool(() => {
    write_file("cart", "copy,record,status,subject,series\n1,r1,in,Law\n2,r2,in,Mexico,Trail")
    write_file(
      "fixes",
      """
        kind,from,to
        subject,Law,Lawyers
        subject,Mexico,"Spanish, books in"
        series,Trail,Large type trail
        series,The trail,Large type trail
        """,
    )

    ran = run_command(first_printing("cart", "--corrections fixes"))
    expect ran.exit_code == 0
      and ran.stdout.ends_with("Other books\n  002C  Holes / Sachar, Louis\n")
    expect ran.stderr.lines() == [
      `bookcart: fixes:3: the subject "Spanish, books in" is dropped, since it is a language's heading`,
      `bookcart: fixes:4: the series "Large type trail" is dropped, since it says large print`,
      `bookcart: fixes:5: the series "Large type trail" is dropped, since it says large print`,
    ]
  })
}

test "a typed name's warning says that it's dropped just if it is" with scenarios {
  language = `,"Spanish, books in"`
  (cells, fix, warning, heading) = each(
    (language, "", "is dropped", "Other books"),
    (language, "subject,*,", "is dropped", "Other books"),
    (language, "subject{language},", "is dropped", "Other books"),
    (language, "subject,Mexico{language}", "is dropped", "Other books"),
    (language, "subject{language},Spain", "", "Spain"),
    (",,Lg print,1", "series,Lg print,", "is dropped", "Other books"),
    (",,Lg print,1", "series,Lg print,Farm", "", "Other books"),
  )

  status = each("in", "lost")
  with_tool(() => {
    write_file("cart", "copy,record,status,subject,series,series number\n1,r1,{status}{cells}")
    write_file("fixes", "kind,from,to\n{fix}")
    ran = run_command(first_printing("cart", "--corrections fixes"))
    said = ran.stderr.lines().filter(line => line.starts_with("bookcart: cart:2: "))
    expect said.size == if status == "lost" or warning == "" { 0 } else { 1 }
    expect ran.exit_code == 0 and said.all(line => line.contains(warning))
    if status == "lost" { return }
    expect ran.stdout.contains("-\n{heading}\n  001B  ")
    expect ran.stdout.contains(", 1: Emma") == fix.ends_with("Farm")
  })
}

test "two numbers for one work print nothing, and both copies are named" with scenarios {
  with_tool(() => {
    header = "copy,record,status,large print,series,series number"
    write_file("cart", "{header}\nA71,r1,in,,Jack Reacher,3\nB82,r1,out,yes,Reacher,4")
    write_file("fixes", "kind,from,to\nseries,Reacher,Jack Reacher")
    expect run_command(first_printing("cart", "--corrections fixes")) == refusal(1, [
      `cart:2: copy A71 is number 3 in "Jack Reacher", but copy B82 of the same work is number 4`,
      `cart:3: copy B82 is number 4 in "Jack Reacher", but copy A71 of the same work is number 3`,
      "nothing was printed; mend the inventory first",
    ])

    expect read_file("codes") is none
  })
}

test "neither list is written over the corrections" with scenarios {
  with_tool(() => {
    write_file("fixes", "kind,from,to")
    expect run_command(
      first_printing("both", "--corrections fixes {each("-o", "--staff")} ./fixes")
    ) == refusal(2, ["won't write over fixes"])
    expect read_file("fixes") == "kind,from,to"
  })
}

test "the catalog is never written over an input or the codes" with scenarios {
  with_tool(() => {
    name = each("records", "both", "codes")
    expect run_command(first_printing("both", "{each("-o", "--staff")} ./{name}"))
      == refusal(2, ["won't write over {name}"])
    expect run_command(printing("both")).exit_code == 0
  })
}

test "the staff list isn't written over the catalog" with scenarios {
  with_tool(() => {
    expect run_command(first_printing("both", "-o out --staff ./out"))
      == refusal(2, ["won't write over ./out"])
    expect (read_file("out") else "").contains("Books by author")
  })
}

test "the staff list accounts for every code that was ever printed" with scenarios {
  with_tool(() => {
    header = "copy,record,status,title,author"
    write_file("typo", "=001  r3\n=100  1 $aAusten, Jane.\n=245  10$aEmmma")
    write_file("cart", "{header}\n1,r1,in\n2,r2,in\n3,r3,in")
    expect run_command(first_printing("cart", "typo")).exit_code == 0

    write_file("typo", "=001  r3\n=100  1 $aAusten, Jane.\n=245  10$aEmma")
    write_file("cart", "{header}\n1,r1,in\n2,r2,lost\n3,r3,out\n4,,in,EMMA,Austen Jane")
    expect run_command(printing("cart", "typo --staff staff")).exit_code == 0
    expect (read_file("staff") else "").lines()[3..] == [
      "  001B  Emma / Austen, Jane",
      "          Available: 1, 4 (EMMA)",
      "          Out: 3",
      "  002C  Holes / Sachar, Louis",
      "          No longer on the cart",
      "  003D  Emmma / Austen, Jane",
      "          See 001B",
    ]
  })
}

test "the staff list doesn't point from a lost book's code to one that took its number"
    with scenarios {
  with_tool(() => {
    header = "copy,record,status,title,author"
    write_file("cart", "{header}\n7,,in,Twilight,Meyer")
    expect run_command(first_printing("cart")).exit_code == 0

    write_file("cart", "{header}\n7,,lost,Twilight,Meyer\n7,,in,Twilight,Wiesel")
    expect run_command(printing("cart", "--staff staff")).stdout.contains("002C  Twilight")
    expect (read_file("staff") else "").lines()[3..] == [
      "  001B  Twilight / Meyer",
      "          Not on the cart as listed. Copy 7 is now under 002C.",
      "  002C  Twilight / Wiesel",
      "          Available: 7",
    ]
  })
}

// Prints a cart with these rows, and returns the code of each available copy, by its number.
fn codes_for(rows: [Str]) -> List<Text> {
  write_file("cart", "copy,record,status,title,author,large print\n{rows.join("\n")}")
  expect run_command(first_printing("cart", "--staff staff")).exit_code == 0
  available_copies(read_file("staff") else "").sorted().map(listed => listed.1)
}

test "a typed author can be mended or filled in, but not exchanged" with scenarios {
  with_tool(() => {
    write_file("records", "=001  g\n=100  1 $aGrisham, John\n=245  14$aThe firm")
    expect codes_for([
      `1,,in,Along came a spider,"Pattersen, James"`,
      "2,,in,Kiss the girls",
      `3,,in,Twilight,"Meyer, Stephenie"`,
      `4,,in,Tripwire,"Child, Lee"`,
      `5,,in,The firm,"Grisahm, John"`,
    ]) == ["001B", "002C", "003D", "004E", "005F"]

    expect codes_for([
      `1,,in,Along came a spider,"Patterson, James"`,
      `2,,in,Kiss the girls,"Patterson, James"`,
      `3,,in,Twilight,"Wiesel, Elie"`,
      `4,,in,Tripwire,"Child, Lee",yes`,
      "5,g,in",
    ]) == ["001B", "002C", "006G", "007H", "005F"]

    expect codes_for([
      `1,,in,Along came a spider,"Peterson, James"`,
      `2,,in,Kiss the girls,"Anderson, James"`,
    ]) == ["001B", "008J"]
  })
}

test "the staff list says where an old code's copies are now" with scenarios {
  with_tool(() => {
    expect codes_for([
      "1,,in,Sail", "2,,in,Sail", "3,,in,Sail", "4,,in,Emma,Austin", "5,,in,Emma,Austin",
      "6,,in,Emma,Austen",
    ]) == ["001B", "001B", "001B", "002C", "002C", "003D"]

    expect codes_for([
      "1,,in,Sail,,yes", "2,,lost,Sail", "3,,out,Sails", "4,,in,Emma,Austen", "5,,in,Sails",
      "6,,in,Emma,Austen",
    ]) == ["004E", "003D", "005F", "003D"]

    expect (read_file("staff") else "").lines()[3..8] == [
      "  001B  Sail",
      "          Not on the cart as listed. Copy 1 is now under 004E. Copy 3 is now",
      "            under 005F.",
      "  002C  Emma / Austin",
      "          See 003D",
    ]
  })
}

test "a record with no control number puts a book in its series, under its old code"
    with scenarios {
  with_tool(() => {
    sequel = "=001  r3\n=100  1 $aSachar, Louis.\n=245  10$aSmall steps\n=490  0 $aCamp ;$v2"
    write_file("more", sequel)
    write_file("cart", "copy,record,status\n1,r3,in\n2,r2,in")
    before = run_command(first_printing("cart", "more")).stdout
    expect before.contains("002C  Holes") and before.contains("Missing: 1.")
    saved = read_file("codes")

    write_file("more", "{sequel}\n\n=100  1 $aSachar, Louis.\n=245  10$aHOLES\n=490  0 $aCamp ;$v1")
    after = run_command(printing("cart", "more")).stdout
    expect after.contains("Series: Camp\n  002C    1. Holes\n  001B    2. Small steps\n")
    expect read_file("codes") == saved
  })
}

const naruto = "100 1 $aKishimoto\n245 10$aNaruto\n490 0 $aNaruto ;$v"

test "a printing without a copy's record stops, and its code stays with its book" with scenarios {
  (lost, trouble) = each(
    ("", "no record has n2"),
    ("001 n2\n{naruto}2\noops", "no record has n2"),
    (
      "001 n2\n{naruto}2\n\n001 n2\n245 10$aEmma",
      "n2 is one book at records:1 and another at records:6",
    ),
  )

  row = "7,n2,{each("in", "out")},{each("Naruto", "")},Kishimoto"
  with_tool(() => {
    write_file("records", "001 n2\n{naruto}2")
    expect codes_for(["7,n2,in,Naruto,Kishimoto"]) == ["001B"]
    saved = (read_file("codes"), read_file("staff"))

    write_file("records", lost)
    write_file("cart", "copy,record,status,title,author\n{row}")
    ran = run_command(printing("cart", "-o out --staff staff"))
    expect ran.exit_code == 1 and read_file("out") is none
    expect (read_file("codes"), read_file("staff")) == saved
    expect ran.stderr.lines().filter(line => not line.contains("skipped a record")) == [
      "bookcart: cart:2: copy 7 was last printed from its record, but {trouble}; restore the record or change the cell",
      "bookcart: nothing was printed; mend the records or the inventory first",
    ]

    write_file("records", "001 n1\n{naruto}1\n\n001 n2\n{naruto}2")
    expect codes_for(["7,n2,in,Naruto,Kishimoto", "8,n1,in", "9,zz9,in,Cujo,King"])
      == ["001B", "002C", "003D"]
  })
}

test "a copy that wasn't last printed from the record that it names is typed" with scenarios {
  between = each("7,,in,Naruto,Kishimoto", "7,n9,in,Naruto,Kishimoto", "7,,in,Holes")
  with_tool(() => {
    write_file("records", "001 n2\n{naruto}2")
    expect codes_for(["7,n2,in"]) == ["001B"]
    write_file("records", "")
    expect codes_for(["7,n2,lost"]).is_empty()
    expect codes_for([between]) == ["002C"]
    expect codes_for(["7,n2,in,Naruto,Kishimoto"]) != ["001B"]

    write_file("records", "001 n1\n{naruto}1\n\n001 n2\n{naruto}2")
    expect codes_for(["7,n2,in", "8,n1,in"])[0] == "001B"
  })
}

test "a printing without a record takes its turn with one that has it" with scenarios {
  with_tool(() => {
    write_file("nothing", "")
    write_file("cart", "copy,record,status,title\n1,r1,in,Emma")
    without = "nothing --inventory cart --codes codes --date 2027-01-09 --first-printing"
    check_concurrent(first_printing("cart"), without)
  })
}

// Each is a different book, though its copy's typed title doesn't show that.
table Namesake | typed: Str         | lines: Str {
  naruto_1     | "Naruto,Kishimoto" | "100 1 $aKishimoto\n245 10$aNaruto\n490 0 $aNaruto ;$v1"
  naruto_2     | "Naruto,Kishimoto" | "100 1 $aKishimoto\n245 10$aNaruto\n490 0 $aNaruto ;$v2"
  anna         | "Anna,Tolstoy"     | "100 1 $aTolstoy\n245 10$aAnna"
  garnett      | "Anna,Tolstoy"     | "100 1 $aTolstoy\n245 10$aAnna /$ctranslated by Garnett"
  bible        | "Holy Bible"       | "245 10$aHoly Bible"
  king_james   | "Holy Bible"       | "130 0 $aBible.$sAuthorized\n245 10$aHoly Bible"
}

type Upkeep = lose_record | clash | restore | shelve | withdraw | blank_cell | lend_number
type Upkeeps = List<(Namesake, Upkeep)> where it.size <= 8

// A book's one copy is numbered by its place in the table, and each step is followed by a printing.
test "whichever records are lost, no book's code is given to another" (steps: Upkeeps)
    with scenarios {
  with_tool(() => {
    var texts = Map.of(Namesake.all, book => (book, "001 {book.name}\n{book.lines}\n"))
    var rows = Map<Namesake, Text>(), book_by_code = Map<Text, Namesake>()
    whole = copy texts
    first_books: List<(Namesake, Upkeep)> = [
      (:naruto_2, :shelve),
      (:garnett, :shelve),
      (:king_james, :shelve),
    ]
    for (book, step) in first_books + steps {
      match step {
        :lose_record => texts[book] = ""
        :clash => texts[book] = "{whole[book]}\n001 {book.name}\n245 10$aEmma\n"
        :restore => texts[book] = whole[book]
        :shelve => rows[book] = "{book.name},in,{book.typed}"
        :withdraw => rows[book] = "{book.name},lost,{book.typed}"
        :blank_cell => rows[book] = ",in,{book.typed}"
        :lend_number => rows[book] = ",out,Holes"
      }

      write_file("records", texts.values().join("\n"))
      cells = rows.map((each, row) => "{Int(each)},{row}").join("\n")
      write_file("cart", "copy,record,status,title,author\n{cells}")
      saved = read_file("codes")
      ran = run_command(first_printing("cart", "--staff staff"))
      if ran.exit_code != 0 {
        expect ran.exit_code == 1 and read_file("codes") == saved
        expect rows.any(
          (each, row) => row.starts_with("{each.name},in") and texts[each] != whole[each]
        )
        continue
      }

      for (id, code) in available_copies(read_file("staff") else "") {
        listed = Namesake.all[id.to_int() else panic("copies are numbered")]
        if texts[listed] != whole[listed] or rows[listed].starts_with(",") { continue }
        expect book_by_code.get_or_insert(code, listed) == listed
        expect book_by_code.count((_, each) => each == listed) == 1
      }
    }
  })
}

const bone = "100 1 $aSmith, Jeff\n245 10$aBone :$bfull color edition\n490 0 $aBone ;$v"

// Returns an entry as it was saved when volumes could share a key. Each copy is (number, record).
fn older_entry(code: Str, title: Str, author: Str, key: Str, copies: [(Int, Str)]) -> Text {
  listed = copies.map(((id, record)) => {
    "\{\"id\":\"{id}\",\"record\":\"{record}\",\"is_typed\":false,\"has_moved\":false}"
  })

  "\{\"code\":\"{code}\",\"title\":\"{title}\",\"author\":\"{author}\",\"key\":{key},"
    + "\"copies\":[{listed.join(",")}]}"
}

fn older_bone(copies: [(Int, Str)]) -> Text {
  key = `{"author":"smith jeff","title":"bone","subtitle":"full color edition","languages":["eng"]}`
  older_entry("001B", "Bone: full color edition", "Smith, Jeff", key, copies)
}

fn write_codes(entries: [Text]) { write_file("codes", "\{\"codes\":[{entries.join(",")}]}") }

test "an older code for just volume 2 stays with it when volume 1 is donated" with scenarios {
  with_tool(() => {
    write_file("records", "001 b1\n{bone}1\n\n001 b2\n{bone}2")
    write_codes([older_bone([(2, "b2")])])
    expect codes_for(["1,b1,in", "2,b2,in"]) == ["002C", "001B"]
  })
}

test "an older code is kept by one of its volumes, or says where its copies are" with scenarios {
  with_tool(() => {
    anna = "041 1 $aengrus\n100 1 $aTolstoy, Leo\n245 10$aAnna Karenina"
    key = `{"author":"tolstoy leo","title":"anna karenina","languages":["eng","rus"]}`
    write_file("records", "001 b1\n{bone}1\n\n001 b2\n{bone}2\n\n001 a\n{anna}")
    write_codes([
      older_bone([(1, "b1"), (2, "b2")]),
      older_entry("002C", "Anna Karenina", "Tolstoy, Leo", key, [(3, "a")]),
    ])

    expect codes_for(["1,b1,in", "2,b2,in", "3,a,in"]) == ["001B", "003D", "004E"]
    expect (read_file("staff") else "").lines()[5..7] == [
      "  002C  Anna Karenina [English and Russian] / Tolstoy, Leo",
      "          Not on the cart as listed. Copy 3 is now under 004E.",
    ]
  })
}

// An older build gave all the books of each set one key. Each is a different book.
table Tome | is_bone: Bool | ending: Str {
  bone_1   | true          | "1"
  bone_2   | true          | "2"
  bone_3   | true          | "3"
  war      | false         | ""
  war_1    | false         | " :$bvolume 1"
  war_2    | false         | ", vol. 2"
}

type Tomes = List<Tome> where it.size <= 4
type Printings = List<Tomes> where it.size <= 3

// A book's one copy is numbered by its place in the table.
test "an older code only ever gets a book that it stood for, and no two volumes share one" (
  older: Tomes,
  later: Printings,
) with scenarios {
  war = "100 1 $aTolstoy\n240 10$aVoina i mir\n245 10$aWar and peace"
  war_key = `{"author":"tolstoy","title":"voina i mir","languages":["eng"]}`
  stood_for = [Tome.bone_2, :war_2].map(usual => {
    drawn = Set.of(older.filter(tome => tome.is_bone == usual.is_bone)).keys()
    if drawn.is_empty() { [usual] } else { drawn }
  })

  copies = stood_for.map(tomes => tomes.map(tome => (Int(tome), tome.name)))

  with_tool(() => {
    write_file(
      "records",
      Tome.all
        .map(tome => {
          "001 {tome.name}\n{if tome.is_bone { bone } else { war }}{tome.ending}\n"
        })
        .join("\n"),
    )
    write_codes([
      older_bone(copies[0]),
      older_entry("002C", "War and peace", "Tolstoy", war_key, copies[1]),
    ])

    var tome_by_code = Map<Text, Tome>()
    for drawn in later {
      on_cart = Tome.all.filter(tome => drawn.has(tome))
      rows = on_cart.map(tome => "{Int(tome)},{tome.name},in")
      given = codes_for(rows.map(row => row[..]))
      for at, tome in on_cart { expect tome_by_code.get_or_insert(given[at], tome) == tome }
      expect Set.of(tome_by_code.values()).size == tome_by_code.size

      // Once any of its books has been printed again, the code is one of theirs.
      for at, code in ["001B", "002C"] {
        if tome_by_code.get(code) is some(tome) {
          expect stood_for[at].has(tome)
        } else {
          expect not on_cart.any(tome => stood_for[at].has(tome))
        }
      }
    }
  })
}

test "an older code stays with its description when a record is only corrected" with scenarios {
  with_tool(() => {
    corrected = each("245 10$aRose", "245 10$aBone tales :$bfull color edition")
    write_file("records", "001 b1\n{bone}1\n\n001 b2\n100 1 $aSmith, Jeff\n{corrected}")
    write_codes([older_bone([(2, "b2")])])
    expect codes_for(["1,b1,in", "2,b2,in"]) == ["001B", "002C"]
  })
}

test "a code that's given to volume 1 now stays with it when a record is renumbered"
    with scenarios {
  with_tool(() => {
    write_file("records", "001 b2\n{bone}1")
    expect codes_for(["2,b2,in"]) == ["001B"]
    write_file("records", "001 b1\n{bone}1\n\n001 b2\n{bone}2")
    expect codes_for(["1,b1,in", "2,b2,in"]) == ["001B", "002C"]
  })
}

// Returns an entry as it was saved once volumes were counted, but before a subtitle's parts were.
// Each copy is (number, record), and one with no record was typed.
fn later_entry(code: Str, title: Str, key: Str, copies: [(Int, Str)]) -> Text {
  older_entry(code, title, "Ash", "\{\"author\":\"ash\",\"languages\":[\"eng\"],{key}}", copies)
    .replace(`"record":"","is_typed":false`, `"record":"","is_typed":true`)
    .replace(`"copies":`, `"counts_volumes":true,"copies":`)
}

const muertos = "245 14$aLos muertos\n490 0 $aLos muertos ;$v"

test "a code that was saved for a Spanish comic's volume 2 doesn't go to volume 1" with scenarios {
  with_tool(() => {
    write_file("records", "001 m1\n100 1 $aAsh\n{muertos}1\n\n001 m2\n100 1 $aAsh\n{muertos}2")
    write_codes([later_entry("001B", "Los muertos", `"title":"muertos"`, [(2, "m2")])])
    expect codes_for(["1,m1,in", "2,m2,in"]) == ["002C", "001B"]
  })
}

// Each is a different book. The last build saved it under the key that's here, and showed it by
// that title. `lines` is its record, or is blank if it's typed as shown.
table Misread | shown: Str                | title_key: Str | lines: Str {
  firm        | "The firm"                | "firm"         | "245 14$aThe firm"
  firm_large  | "The firm"                | "firm"         | "245 14$aThe firm\n300   $c24 cm (large print)"
  murder      | "Murder"                  | "murder"       | "245 10$aMurder"
  feast       | "Murder"                  | "murder"       | "245 10$aMurder :$ba feast : a novel"
  slaying     | "Murder"                  | "murder"       | "240 10$aMurder : a slaying : a novel\n245 10$aMurder"
  saga        | "Saga"                    | "saga"         | ""
  echo        | "Saga: An Echo: A Novel"  | "saga"         | ""
  breath      | "Saga: A Breath: A Novel" | "saga"         | ""
  muertos_1   | "Los muertos"             | "muertos"      | "245 14$aLos muertos\n490 0 $aLos muertos ;$v1"
  muertos_2   | "Los muertos"             | "muertos"      | "245 14$aLos muertos\n490 0 $aLos muertos ;$v2"
  cinco_1     | "Los cinco"               | "los cinco"    | "245 10$aLos cinco"
  cinco_2     | "Los cinco"               | "los cinco"    | "245 10$aLos cinco\n830  4$aLos cinco ;$v2"
  winter      | "Winter"                  | "winter"       | "245 10$aWinter"
  bone        | "Bone. Winter"            | "winter"       | "245 14$aBone.$pWinter"
  promises    | "Promises"                | "promises"     | "245 10$aPromises"
  douai       | "Promises"                | "promises"     | "130 0 $aBible.$kSelections.$sDouai\n245 10$aPromises"
}

// A book's one copy is numbered by its place in the table.
fn Misread.id(self) -> Int { 10 + Int(self) }

fn Misread.record(self) -> Str {
  if @lines == "" { "" } else { @name }
}

type Misreads = List<Misread> where it.size <= 6
type Carts = List<Misreads> where it.size <= 3

fn check_old_codes(older: [Misread], later: [Misreads]) {
  stood_for = Set.of(older).keys().group_by(book => book.title_key).values()
  recorded = Misread.all.filter(book => book.lines != "")
  write_file(
    "records",
    recorded.map(book => "001 {book.name}\n100 1 $aAsh\n{book.lines}\n").join("\n"),
  )
  write_codes(List.filled_by(stood_for.size, at => {
    first = stood_for[at][0]
    copies = stood_for[at].map(book => (book.id(), book.record()))
    later_entry(codes.code_at(at), first.shown, "\"title\":\"{first.title_key}\"", copies)
  }))

  var book_by_code = Map<Text, Misread>()
  for drawn in later {
    on_cart = Misread.all.filter(book => drawn.has(book))
    rows = on_cart.map(book => "{book.id()},{book.record()},in,{book.shown},Ash")
    given = codes_for(rows.map(row => row[..]))
    for at, book in on_cart { expect book_by_code.get_or_insert(given[at], book) == book }
    expect Set.of(book_by_code.values()).size == book_by_code.size

    staff_list = filing.tidy(read_file("staff") else "")
    for at, books in stood_for {
      if book_by_code.get(codes.code_at(at)) is some(book) {
        expect books.has(book)
        continue
      }

      for place, book in on_cart {
        if not books.has(book) { continue }
        expect staff_list.contains("Copy {book.id()} is now under {given[place]}.")
      }
    }
  }
}

test "a code from the last build gets a book that it stood for, or says where its copies are" (
  older: Misreads,
  later: Carts,
) with scenarios {
  with_tool(() => check_old_codes(older, later))
}

test "that holds for any one book, whether or not it's there when its namesakes come"
    with scenarios {
  book = each(Misread.all)
  namesakes = Misread.all.filter(other => other.title_key == book.title_key)
  first = each(namesakes, namesakes.filter(other => other != book), [book])
  with_tool(() => check_old_codes([book], [first, namesakes]))
}

test "the last build's code stays with its description if nothing was misread" with scenarios {
  (lines, row) = each(
    ("245 10$aMurder most foul", "2,r2,in"),
    ("245 10$aMurder\n250   $aLarge print", "2,r2,in"),
    ("245 10$aMurder\n250   $aLarge print", "2,r2,lost"),
    ("245 10$aMurder\n300   $c24 cm (large print)", "2,r2,in,,,no"),
    ("245 13$aEl rosal", "2,r2,in"),
    ("245 10$aMurder", "2,r2,lost"),
  )

  with_tool(() => {
    write_file("records", "001 r1\n100 1 $aAsh\n245 10$aMurder\n\n001 r2\n100 1 $aAsh\n{lines}")
    write_codes([later_entry("001B", "Murder", `"title":"murder"`, [(2, "r2")])])
    expect codes_for(["1,r1,in", row])[0] == "001B"
  })
}

test "a code that was saved with a typed author's years stays, or points to the book"
    with scenarios {
  dated = later_entry("001B", "It", `"title":"it"`, [(1, "")])
    .replace(`"Ash"`, `"Ash, 1947-"`)
    .replace(`"ash"`, `"ash 1947"`)
  with_tool(() => {
    write_codes([dated])
    expect codes_for([`1,,in,It,"Ash, 1947-"`, "2,,in,It,Ash"]) == ["001B", "001B"]

    write_codes([dated, later_entry("002C", "It", `"title":"it"`, [(2, "")])])
    expect codes_for([`1,,in,It,"Ash, 1947-"`, "2,,in,It,Ash"]) == ["002C", "002C"]
    expect (read_file("staff") else "").lines()[4].trim() == "See 002C"
  })
}

test "two of the last build's codes that turn out to be one book both still get it" with scenarios {
  with_tool(() => {
    write_file("records", "001 r1\n100 1 $aAsh\n245 10$aMurder :$bdying : a novel")
    write_codes([
      later_entry(
        "001B",
        "Murder: dying : a novel",
        `"title":"murder","subtitle":"dying a novel"`,
        [(1, "r1")],
      ),
      later_entry("002C", "Murder: dying", `"title":"murder","subtitle":"dying"`, [(2, "")]),
    ])

    expect codes_for(["1,r1,in", "2,,in,Murder: dying,Ash"]) == ["002C", "002C"]
    expect (read_file("staff") else "").lines()[4].trim() == "See 002C"
  })
}

test "the staff list and the codes file have a Bible's title without its version" with scenarios {
  with_tool(() => {
    write_file("records", "001 k\n130 0 $aBible.$sAuthorized\n245 14$aThe Holy Bible")
    expect codes_for(["1,k,in"]) == ["001B"]
    expect (read_file("staff") else "").lines()[3] == "  001B  The Holy Bible"
    expect (read_file("codes") else "").contains(`"title": "The Holy Bible",`)
  })
}

test "a bad option or output has its own exit code" with scenarios {
  with_tool(() => {
    expect run_command(first_printing("both", each("--width 39", "--lines 9"))).exit_code == 2
    expect run_command(first_printing("both", "-o nowhere/out")).exit_code == 3
  })
}

test "two printings at once don't give out the same code" with scenarios {
  with_tool(() => check_concurrent(first_printing("emma"), first_printing("holes")))
}

test "whatever fails, the codes are the old ones or the new ones" with scenarios {
  with_tool(() => {
    expect run_command(first_printing("holes")).exit_code == 0
    check_all_or_nothing(printing("both"))
  })
}

// What a reader would say each record is. The first two are editions of one book.
table Sample | book: Str               | lines: Str {
  first      | "The kid"               | "245 14$aThe kid"
  second     | "The kid"               | "245 14$aThe kid :$ba novel\n650  0$aGoats."
  large      | "The kid [LARGE PRINT]" | "245 14$aThe kid\n250   $aLarge print\n490 0 $aFarm ;$v1"
  abroad     | "El chico [Spanish]"    | "240 10$aKid.$lSpanish\n245 13$aEl chico"
  sequel     | "Nanny"                 | "245 10$aNanny\n490 0 $aFarm ;$v3"
}

// Returns the code and the rest of each line that begins with one.
fn coded_lines(printed: Str) -> List<(Text, Text)> {
  printed.lines()
    .filter(line => line.starts_with("  0"))
    .map(line => (copy line[2..6], copy line[8..]))
}

// Reads the staff list's available copies, with the code that each is under.
fn available_copies(staff_list: Str) -> List<(Text, Text)> {
  var found = List<(Text, Text)>(), code = ""
  for line in staff_list.lines() {
    if line.starts_with("  0") { code = line[2..6] }
    if line.trim().strip_prefix("Available: ") is some(ids) {
      for id in ids.split_text(", ") { found.push((id, code)) }
    }
  }

  found
}

// Copies' numbers are reused from one printing to the next, for whatever book is in that row.
test "over many printings, each available copy is under one lasting code" (
  carts: List<List<(Sample, Status)>>,
) with scenarios {
  with_tool(() => {
    texts = Sample.all.map(sample => "001 {sample.name}\n100 1 $aAsh\n{sample.lines}\n")
    write_file("records", texts.join("\n"))

    var code_by_book = Map<Text, Text>()
    for drawn in carts.first_items(4) {
      copies = drawn.first_items(8)
      var rows = "copy,record,status\n"
      for id, (sample, place) in copies { rows += "{id},{sample.name},{place.name}\n" }
      write_file("cart", rows)

      ran = run_command(first_printing("cart", "--staff staff"))
      expect ran.exit_code == 0 and ran.stderr == ""
      listed = available_copies(read_file("staff") else "")
      expect listed.size == copies.count(((_, place)) => place == :available)

      for id, (sample, place) in copies {
        if place != :available { continue }
        [(_, code)] = listed.filter(each => each.0 == "{id}") else panic("it isn't under one code")
        expect code_by_book.get_or_insert(sample.book, code) == code
        expect code_by_book.count((_, each) => each == code) == 1

        // The book is in both of the readers' lists, under that code.
        for list in ran.stdout.split('\u{c}') {
          expect coded_lines(list).any(line => line.0 == code and line.1.contains(sample.book))
        }
      }

      expect Set.of(coded_lines(ran.stdout).map(line => line.0))
        == Set.of(listed.map(each => each.1))
    }
  })
}

// These are the books whose keys, or whose places beside each other, are most easily disturbed.
table Donation | lines: Str {
  comic_1      | "245 10$aBone\n490 0 $aBone ;$v1\n650  0$aGoats"
  comic_2      | "245 10$aBone\n490 0 $aBone ;$v2"
  part         | "245 10$aBone.$n3\n830  0$aFarm ;$v2"
  large        | "245 10$aSea\n490 0 $aThorndike large print ;$v4\n650  0$aSheep"
  uniform      | "240 10$aSea.$lSpanish\n245 10$aMar\n490 0 $aFarm ;$v1\n650  0$aGoats"
  log          | "245 10$aSea :$ba log\n490 0 $aFarm ;$v4"
  map          | "245 10$aSea :$ba map\n800 1 $aYew.$tFarm ;$v3"
  pen_name     | "245 10$aSea :$ba log\n490 0 $aFarm ;$v2"
}

fn Donation.author(self) -> Text {
  if self == :pen_name { "Yew" } else { "Ash" }
}

table Fix       | row: Str {
  rename_comic  | "series,Bone,Farm"
  drop_comic    | "series,Bone,"
  rename_farm   | "series,Farm,Bone"
  drop_farm     | "series,Farm,"
  rename_line   | "series,Thorndike large print,Farm"
  merge_subject | "subject,Goats,Sheep"
  drop_subject  | "subject,Sheep,"
  drop_the_rest | "subject,*,"
  rename_yew    | "author,Yew,Ash"
  rename_ash    | "author,Ash,Yew"
  drop_ash      | "author,Ash,"
}

type SeriesNumber = Int where 1 <= it <= 4
data Shelved { donation: Donation, place: Status, is_in_bone: Bool, number: SeriesNumber? }
type Shelves = List<Shelved> where it.size <= 5
type Fixes = List<Fix> where it.size <= 3

// Returns the numbers that the author list calls missing from the series of this name.
fn missing_from(name: Str, printed: Str) -> List<Int> {
  var found = List<Int>(), above = ""
  for line in printed.lines() {
    is_its_note = above == "Series: {name}" or above == "{name} (a series by several authors)"
    if is_its_note and line.trim().strip_prefix("Missing: ") is some(note) {
      for run in note.cut('.').0.split_text(", ") {
        ends = run.split('-').filter_map(end => end.to_int())
        for number in ends[0]..=ends[ends.size - 1] { found.push(number) }
      }
    }

    above = line.trim()
  }

  found
}

expect missing_from("Farm", "Series: Farm\nMissing: 1, 3-4. Checked out: 2.") == [1, 3, 4]

test "corrections change no code, lose no book or typed number, and leave no old author" (
  copies: Shelves,
  fixes: Fixes,
) with scenarios {
  var plain = "copy,record,status\n", typed = "copy,record,status,series,series number\n"
  for id, each in copies {
    row = "{id},{each.donation.name},{each.place.name}"
    name = if each.is_in_bone { "Bone" } else if each.number is none { "" } else { "Farm" }
    plain += "{row}\n"
    typed += "{row},{name},{each.number.map(number => "{number}") else ""}\n"
  }

  with_tool(() => {
    texts = Donation.all.map(each => "001 {each.name}\n100 1 $a{each.author()}\n{each.lines}\n")
    write_file("records", texts.join("\n"))
    write_file("plain", plain)
    write_file("typed", typed)
    write_file("fixes", "kind,from,to\n{fixes.map(fix => fix.row).join("\n")}")
    corrected = "records --inventory typed --corrections fixes --date 2027-01-09 --staff staff"

    ran = run_command("{corrected} --codes fresh --first-printing")
    if ran.exit_code != 0 {
      expect ran.exit_code == 1 and read_file("fresh") is none
      expect ran.stderr.contains(": this row ") or ran.stderr.contains(" of the same work ")
      return
    }

    // The codes are the same whether the corrections were there from the start, or come and go.
    staff_list = read_file("staff") else panic("the printing succeeded")
    for command in [
      first_printing("plain", "--staff staff"),
      "{corrected} --codes codes",
      printing("plain", "--staff staff"),
    ] {
      expect run_command(command).exit_code == 0
      expect read_file("codes") == read_file("fresh") and read_file("staff") == staff_list
    }

    available = available_copies(staff_list)
    expect available.size == copies.count(each => each.place == :available)
    for list in ran.stdout.split('\u{c}') {
      expect Set.of(coded_lines(list).map(line => line.0)) == Set.of(available.map(each => each.1))
    }

    if fixes.has(:rename_yew) { expect not ran.stdout.contains("Yew") }
    if fixes.has(:rename_ash) or fixes.has(:drop_ash) { expect not ran.stdout.contains("Ash") }

    for each in copies {
      if each.place == :gone { continue }
      number = each.number else continue
      is_renamed = fixes.has(if each.is_in_bone { :rename_comic } else { :rename_farm })
      name = if each.is_in_bone != is_renamed { "Bone" } else { "Farm" }
      expect not missing_from(name, ran.stdout).has(number)
    }
  })
}

test "damaged corrections and typed series are printed or refused, and never crash" (
  edits: List<(u16, u8?)>,
  damages_inventory: Bool,
) with scenarios {
  var rows = copy "copy,record,status,series,series number\n1,r1,in,The Farm,1-3\n2,r1,,Ranch".bytes
  var fixes = copy "kind,from,to\nseries,Farm,Ranch\nseries,El chico,\nsubject,*,\n".bytes
  fixes.extend("author,Garcia Ana,Ash\nauthor,Various,\n")
  if damages_inventory { damage(edit rows, edits) } else { damage(edit fixes, edits) }

  with_tool(() => {
    write_file("records", full_record)
    write_file("cart", rows)
    write_file("fixes", fixes)
    ran = run_command(first_printing("cart", "--corrections fixes"))
    damaged = if damages_inventory { "cart" } else { "fixes" }
    is_refused = ran.stderr.contains("bookcart: {damaged}:") and ran.stdout == ""
    expect ran.exit_code == if is_refused { 1 } else { 0 }
  })
}

// Each edit replaces a byte, or else removes one.
fn damage(edit damaged: List<u8>, edits: [(u16, u8?)]) {
  for (position, byte) in edits {
    if damaged.is_empty() { break }
    at = Int(position) % damaged.size
    if byte is some(new) { damaged[at] = new } else { damaged.remove(at) }
  }
}

const full_record = `
  =LDR  00000nam a2200000 a 4500
  =001  r1
  =008  990101s1999\\\\nyu\\\\\d\\\\\000\1\spa\d
  =020  \\$a0306406152 (large print)
  =041  1\$aspa$heng
  =100  1\$aGarc{acute}ia, Ana.
  =240  10$aKid.$lSpanish
  =245  13$aEl chico.$n2 :$bniño /$ctraducción de Rey.
  =490  1\$aFarm ;$vv. 1-3
  =650  \0$aGoats$xCare$vFiction.
  =700  1\$aRey, E.
  =800  1\$aAsh.$tFarm ;$v2.5
  `

test "damaged input is printed or refused, and never crashes" (
  edits: List<(u16, u8?)>,
  damages_inventory: Bool,
) with scenarios {
  var record = copy full_record.bytes
  var rows = copy "copy,record,status,title,language,large print\n1,r1,in,\"A: b\",spa,no".bytes
  if damages_inventory { damage(edit rows, edits) } else { damage(edit record, edits) }

  with_tool(() => {
    write_file("records", record)
    write_file("cart", rows)
    ran = run_command(first_printing("cart", "--staff staff --width 40 --lines 10"))

    // The copy has a typed title, so no damage to its record can stop the printing.
    is_refused =
      damages_inventory and ran.stderr.starts_with("bookcart: cart:") and ran.stdout == ""
    expect ran.exit_code == if is_refused { 1 } else { 0 }
  })
}
