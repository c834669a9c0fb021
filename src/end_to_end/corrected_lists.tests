// What's said of corrections, and that they change no code and lose no book.
import server/scenarios { read_file, run_command, write_file }
import ../inventory { Status }
import ../main { available_copies, coded_lines, first_printing, printing, refusal, with_tool }

test "bad corrections print nothing and use no codes" with scenarios {
  with_tool(() => {
    command = first_printing("both", "--corrections fixes")
    expect run_command(command) == refusal(2, ["fixes: no such file or folder"])

    write_file("fixes", [0xe9])
    expect run_command(command) == refusal(1, ["fixes: save it as CSV in UTF-8"])

    write_file("fixes", "kind,from,to\nsubject,Legal stories,Suspense\nsubject,Suspense,Thrillers")
    expect run_command(command) == refusal(1, [
      `fixes:2: this row changes "Legal stories" to "Suspense", but line 3 changes "Suspense" to "Thrillers"`,
      "nothing was printed; mend the corrections first",
    ])

    expect read_file("codes") is none
  })
}

test "a correction gets a warning just if nothing gives its from" with scenarios {
  with_tool(() => {
    write_file(
      "more",
      """
        245 10$aKid.$n2
        490 0 $aFarm ;$v1.$aPuffin classics
        830  4$aLos cinco
        650  0$aLawyers$vFiction.
        """,
    )
    write_file("cart", "copy,record,status,subject,series\n1,r1,in\n2,r2,lost,Camps,The Lake")
    write_file(
      "fixes",
      """
        kind,from,to
        subject,Lawyers,Law
        series,Camps,
        subject,Farm,Farms
        subject,Other books,
        subject,*,
        subject,LAWYERS: fiction,Law
        subject,camps,Camping
        series,lake,Camp
        series,The farm series,
        series,Puffin classics,
        series,Los cinco,
        series,Kid,
        """,
    )

    ran = run_command(first_printing("cart", "more --corrections fixes"))
    expect ran.exit_code == 0 and ran.stdout.contains("Other books\n  001B  Emma")
    expect ran.stderr.lines() == [
      `bookcart: fixes:2: no record or inventory row has the subject "Lawyers"`,
      `bookcart: fixes:3: no record or inventory row has the series "Camps"`,
      `bookcart: fixes:4: no record or inventory row has the subject "Farm"`,
      `bookcart: fixes:5: no record or inventory row has the subject "Other books"`,
    ]
  })
}

test "an author row gets a warning just if its from is no record's or row's author" with scenarios {
  with_tool(() => {
    write_file(
      "more",
      """
        100 0 $aHomer.
        245 14$aThe odyssey.
        600 00$aOdysseus
        700 1 $aFagles, Robert,$etranslator.
        700 1 $aKnox, Bernard.
        800 1 $aAsh.$tEpics ;$v2

        245 10$aNight visions.
        700 1 $aBachman, Richard,$eeditor.
        """,
    )
    write_file(
      "cart",
      "copy,record,status,title,author\n1,r1,in,,J. Austen\n2,,lost,Elm,\"Yew, 1947-\"",
    )
    write_file(
      "fixes",
      """
        kind,from,to
        author,"Fagles, Robert","Lattimore, Richmond"
        author,Odysseus,
        author,"Knox, Bernard",
        author,Ash,
        author,Austen,
        author,No author,Anonymous
        author,Homer,Homer
        author,bachman richard,King
        author,J Austen,"Austen, Jane"
        author,YEW,
        author,"Yew, 1947-",
        """,
    )

    ran = run_command(first_printing("cart", "more --corrections fixes"))
    expect ran.exit_code == 0 and ran.stdout.contains("Austen, Jane\n  001B  Emma")
    expect ran.stderr.lines() == [
      `bookcart: fixes:2: no record or inventory row has the author "Fagles, Robert"`,
      `bookcart: fixes:3: no record or inventory row has the author "Odysseus"`,
      `bookcart: fixes:4: no record or inventory row has the author "Knox, Bernard"`,
      `bookcart: fixes:5: no record or inventory row has the author "Ash"`,
      `bookcart: fixes:6: no record or inventory row has the author "Austen"`,
      `bookcart: fixes:7: no record or inventory row has the author "No author"`,
    ]
  })
}

test "an author who's typed with years is corrected by either form of the name" with scenarios {
  from = each("Bachman Richard 1947-", "Bachman Richard")
  with_tool(() => {
    write_file("cart", "copy,record,status,title,author\n1,,in,Rage,\"Bachman, Richard, 1947-\"")
    write_file("fixes", "kind,from,to\nauthor,{from},King")
    ran = run_command(first_printing("cart", "--corrections fixes"))
    expect ran.stderr == "" and ran.stdout.contains("King\n  001B  Rage")
    expect not ran.stdout.contains("Bachman")

    write_file(
      "fixes",
      "kind,from,to\nauthor,Bachman Richard 1947-,King\nauthor,Bachman Richard,Ash",
    )
    expect run_command(first_printing("cart", "--corrections fixes")) == refusal(1, [
      `fixes:2: this row changes "Bachman, Richard" to "King", but line 3 changes "Bachman Richard" to "Ash"`,
      `fixes:3: this row changes "Bachman Richard" to "Ash", but line 2 changes "Bachman, Richard" to "King"`,
      "nothing was printed; mend the corrections first",
    ])
  })
}

test "chained author rows print nothing" with scenarios {
  with_tool(() => {
    write_file("fixes", "kind,from,to\nauthor,Robb,Roberts\nauthor,Roberts,Robertson")
    expect run_command(first_printing("both", "--corrections fixes")) == refusal(1, [
      `fixes:2: this row changes "Robb" to "Roberts", but line 3 changes "Roberts" to "Robertson"`,
      "nothing was printed; mend the corrections first",
    ])

    expect read_file("codes") is none
  })
}

test "the staff list keeps the name that's on the book" with scenarios {
  with_tool(() => {
    write_file("fixes", "kind,from,to\nauthor,Austen Jane,A Lady\nauthor,Sachar Louis,")
    ran = run_command(first_printing("both", "--corrections fixes --staff staff"))
    expect ran.stdout.ends_with("  001B  Emma / A Lady\n  002C  Holes\n")
    expect coded_lines(read_file("staff") else "")
      == [("001B", "Emma / Austen, Jane"), ("002C", "Holes / Sachar, Louis")]
  })
}

test "each copy on the cart that's typed in a large-print series gets a warning" with scenarios {
  with_tool(() => {
    write_file(
      "cart",
      """
        copy,record,status,series,series number
        1,r1,in,Thorndike large print,3
        2,r2,lost,Thorndike large print,4
        3,r2,out,THORNDIKE LARGE-PRINT
        4,r2,out,Thorndike
        """,
    )
    write_file("fixes", "kind,from,to")
    ran = run_command(first_printing("cart", each("", "--corrections fixes")))
    expect ran.exit_code == 0 and ran.stdout.contains("Austen, Jane\n  001B  Emma\n")
    expect ran.stderr.lines() == [
      `bookcart: cart:2: the series "Thorndike large print" is dropped, since it says large print`,
      `bookcart: cart:4: the series "THORNDIKE LARGE-PRINT" is dropped, since it says large print`,
    ]
  })
}

test "each correction whose to is dropped gets a warning" with scenarios {
  with_tool(() => {
    write_file("cart", "copy,record,status,subject,series\n1,r1,in,Law\n2,r2,in,Mexico,Trail")
    write_file(
      "fixes",
      """
        kind,from,to
        subject,Law,Lawyers
        subject,Mexico,"Spanish, books in"
        series,Trail,Large type trail
        series,The trail,Large type trail
        """,
    )

    ran = run_command(first_printing("cart", "--corrections fixes"))
    expect ran.exit_code == 0
      and ran.stdout.ends_with("Other books\n  002C  Holes / Sachar, Louis\n")
    expect ran.stderr.lines() == [
      `bookcart: fixes:3: the subject "Spanish, books in" is dropped, since it is a language's heading`,
      `bookcart: fixes:4: the series "Large type trail" is dropped, since it says large print`,
      `bookcart: fixes:5: the series "Large type trail" is dropped, since it says large print`,
    ]
  })
}

test "a typed name's warning says that it's dropped just if it is" with scenarios {
  language = `,"Spanish, books in"`
  (cells, fix, warning, heading) = each(
    (language, "", "is dropped", "Other books"),
    (language, "subject,*,", "is dropped", "Other books"),
    (language, "subject{language},", "is dropped", "Other books"),
    (language, "subject,Mexico{language}", "is dropped", "Other books"),
    (language, "subject{language},Spain", "", "Spain"),
    (",,Lg print,1", "series,Lg print,", "is dropped", "Other books"),
    (",,Lg print,1", "series,Lg print,Farm", "", "Other books"),
  )

  status = each("in", "lost")
  with_tool(() => {
    write_file("cart", "copy,record,status,subject,series,series number\n1,r1,{status}{cells}")
    write_file("fixes", "kind,from,to\n{fix}")
    ran = run_command(first_printing("cart", "--corrections fixes"))
    said = ran.stderr.lines().filter(line => line.starts_with("bookcart: cart:2: "))
    expect said.size == if status == "lost" or warning == "" { 0 } else { 1 }
    expect ran.exit_code == 0 and said.all(line => line.contains(warning))
    if status == "lost" { return }
    expect ran.stdout.contains("-\n{heading}\n  001B  ")
    expect ran.stdout.contains(", 1: Emma") == fix.ends_with("Farm")
  })
}

// These are the books whose keys, or whose places beside each other, are most easily disturbed.
table Donation | lines: Str {
  comic_1      | "245 10$aBone\n490 0 $aBone ;$v1\n650  0$aGoats"
  comic_2      | "245 10$aBone\n490 0 $aBone ;$v2"
  part         | "245 10$aBone.$n3\n830  0$aFarm ;$v2"
  large        | "245 10$aSea\n490 0 $aThorndike large print ;$v4\n650  0$aSheep"
  uniform      | "240 10$aSea.$lSpanish\n245 10$aMar\n490 0 $aFarm ;$v1\n650  0$aGoats"
  log          | "245 10$aSea :$ba log\n490 0 $aFarm ;$v4"
  map          | "245 10$aSea :$ba map\n800 1 $aYew.$tFarm ;$v3"
  pen_name     | "245 10$aSea :$ba log\n490 0 $aFarm ;$v2"
}

fn Donation.author(self) -> Text {
  if self == :pen_name { "Yew" } else { "Ash" }
}

table Fix       | row: Str {
  rename_comic  | "series,Bone,Farm"
  drop_comic    | "series,Bone,"
  rename_farm   | "series,Farm,Bone"
  drop_farm     | "series,Farm,"
  rename_line   | "series,Thorndike large print,Farm"
  merge_subject | "subject,Goats,Sheep"
  drop_subject  | "subject,Sheep,"
  drop_the_rest | "subject,*,"
  rename_yew    | "author,Yew,Ash"
  rename_ash    | "author,Ash,Yew"
  drop_ash      | "author,Ash,"
}

type SeriesNumber = Int where 1 <= it <= 4
data Shelved { donation: Donation, place: Status, is_in_bone: Bool, number: SeriesNumber? }
type Shelves = List<Shelved> where it.size <= 5
type Fixes = List<Fix> where it.size <= 3

// Returns the numbers that the author list calls missing from the series of this name.
fn missing_from(name: Str, printed: Str) -> List<Int> {
  var found = List<Int>(), above = ""
  for line in printed.lines() {
    is_its_note = above == "Series: {name}" or above == "{name} (a series by several authors)"
    if is_its_note and line.trim().strip_prefix("Missing: ") is some(note) {
      for run in note.cut('.').0.split_text(", ") {
        ends = run.split('-').filter_map(end => end.to_int())
        for number in ends[0]..=ends[ends.size - 1] { found.push(number) }
      }
    }

    above = line.trim()
  }

  found
}

expect missing_from("Farm", "Series: Farm\nMissing: 1, 3-4. Checked out: 2.") == [1, 3, 4]

test "corrections change no code, lose no book or typed number, and leave no old author" (
  copies: Shelves,
  fixes: Fixes,
) with scenarios {
  var plain = "copy,record,status\n", typed = "copy,record,status,series,series number\n"
  for id, each in copies {
    row = "{id},{each.donation.name},{each.place.name}"
    name = if each.is_in_bone { "Bone" } else if each.number is none { "" } else { "Farm" }
    plain += "{row}\n"
    typed += "{row},{name},{each.number.map(number => "{number}") else ""}\n"
  }

  with_tool(() => {
    texts = Donation.all.map(each => "001 {each.name}\n100 1 $a{each.author()}\n{each.lines}\n")
    write_file("records", texts.join("\n"))
    write_file("plain", plain)
    write_file("typed", typed)
    write_file("fixes", "kind,from,to\n{fixes.map(fix => fix.row).join("\n")}")
    corrected = "records --inventory typed --corrections fixes --date 2027-01-09 --staff staff"

    ran = run_command("{corrected} --codes fresh --first-printing")
    if ran.exit_code != 0 {
      expect ran.exit_code == 1 and read_file("fresh") is none
      expect ran.stderr.contains(": this row ") or ran.stderr.contains(" of the same work ")
      return
    }

    // The codes are the same whether the corrections were there from the start, or come and go.
    staff_list = read_file("staff") else panic("the printing succeeded")
    for command in [
      first_printing("plain", "--staff staff"),
      "{corrected} --codes codes",
      printing("plain", "--staff staff"),
    ] {
      expect run_command(command).exit_code == 0
      expect read_file("codes") == read_file("fresh") and read_file("staff") == staff_list
    }

    available = available_copies(staff_list)
    expect available.size == copies.count(each => each.place == :available)
    for list in ran.stdout.split('\u{c}') {
      expect Set.of(coded_lines(list).map(line => line.0)) == Set.of(available.map(each => each.1))
    }

    if fixes.has(:rename_yew) { expect not ran.stdout.contains("Yew") }
    if fixes.has(:rename_ash) or fixes.has(:drop_ash) { expect not ran.stdout.contains("Ash") }

    for each in copies {
      if each.place == :gone { continue }
      number = each.number else continue
      is_renamed = fixes.has(if each.is_in_bone { :rename_comic } else { :rename_farm })
      name = if each.is_in_bone != is_renamed { "Bone" } else { "Farm" }
      expect not missing_from(name, ran.stdout).has(number)
    }
  })
}
