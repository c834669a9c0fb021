import ./samples { lists_for }

fn problems_in(text: Str) -> List<Text> {
  _ = read(text) catch problems {
    return problems.all.map(each => "{each.line}: {each.message}")
  }

  []
}

fn bad_lines(rows: [Str]) -> List<Text> {
  problems_in("kind,from,to\n{rows.join("\n")}").map(problem => copy problem.cut(':').0)
}

test "corrections are read however the spreadsheet was saved" {
  found = read(
    each(
      "kind,from,to\nseries,The Saga,Farm\nsubject,Goats,\nsubject,*,",
      "\u{feff}From;Kind ;To;Why\r\nThe Saga;SERIES; Farm;typo\r\nGoats;Subject\r\n * ;subject\r\n;;",
    )
  )

  expect found.drops_other_subjects
  expect found.rows.map(row => "{row.line} {row.kind.name} {row.effect()}")
    == [`2 series changes "The Saga" to "Farm"`, `3 subject drops "Goats"`]
}

expect problems_in("") == ["1: no column is headed \"kind\""]
expect problems_in("kind,from") == ["1: no column is headed \"to\""]
expect problems_in("kind,from,to,To") == ["1: two columns are headed \"to\""]

test "every bad row is reported" {
  rows = """
    kind,from,to
    subject,Legal stories,Suspense
    author,Child,Lee Child
    series,,Saga
    series,*,
    subject,Westerns,Large-type westerns
    subject,McDeere, Mitch,Lawyers
    subject,SUSPENSE,
    series,Reacher,Jack Reacher
    series,A Reacher novel,Joe Reacher
    """

  expect problems_in(rows) == [
    `2: this row changes "Legal stories" to "Suspense", but line 8 drops "SUSPENSE"`,
    `3: "author" isn't series or subject`,
    `4: "from" is blank`,
    `5: * can only be a subject's "from", with a blank "to"`,
    `6: "Large-type westerns" can't be a subject, since it says large print`,
    "7: the row has too many cells; put quotes around one with a comma",
    `9: this row changes "Reacher" to "Jack Reacher", but line 10 changes "A Reacher novel" to "Joe Reacher"`,
    `10: this row changes "A Reacher novel" to "Joe Reacher", but line 9 changes "Reacher" to "Jack Reacher"`,
  ]
}

expect bad_lines([each("subject,*,Misc", "subject,Misc,*", "subject,*,*", "series,Saga,*", ",a,b")])
  == ["2"]

expect bad_lines(["subject,*,", "subject,*,", "series,M*A*S*H,M*A*S*H", "subject,Large type,"])
  .is_empty()

// The first two are spellings of one name.
table Word | text: Str | meaning: Int {
  saga     | "Saga"    | 1
  shouted  | "SAGA!"   | 1
  farm     | "Farm"    | 2
  trail    | "Trail"   | 3
}

type Drawn = List<(Bool, Word, Word?)> where it.size <= 5

test "a row is refused just if another of its kind sends its from or its to elsewhere" (
  drawn: Drawn,
) {
  rows = drawn.map(((is_series, from, to)) => {
    "{if is_series { "series" } else { "subject" }},{from.text},{to?.text else ""}"
  })

  var expected = List<Text>()
  for at, (kind, from, to) in drawn {
    alike = drawn.filter(other => other.0 == kind)
    is_split =
      alike.any(other => other.1.meaning == from.meaning and other.2?.meaning != to?.meaning)
    is_chained =
      alike.any(other => other.1.meaning == to?.meaning and other.2?.meaning != to?.meaning)
    if is_split or is_chained { expected.push("{at + 2}") }
  }

  expect bad_lines(rows.map(row => row[..])) == expected
}

const firm = "245 14$aThe firm | 600 10$aMcDeere, Mitch$c(Fictitious character)$vFiction."
  + " | 650  0$aLawyers$zTennessee$vFiction. | 650  6$aAvocats$vRomans. | 655  7$aLegal stories."
  + " | 655  7$aThrillers (Fiction) | 655  7$aSuspense fiction."

fn headings_for(records: [Str], fixes: [Str]) -> List<Text> {
  lists_for(records, fixes: fixes)[1].filter(line => not line.starts_with(" "))
}

test "subjects are merged, and a star drops those that no row names" {
  expect lists_for(
    [
      firm,
      "245 10$aHondo | 250   $aLarge print | 650  0$aApache Indians$vFiction. | 655  7$aWestern stories.",
      "041 0 $aspa | 245 10$aPaula | 650  0$aMothers and daughters.",
      "245 10$aBetty Zane | 650  0$aWESTERNS.",
      "typed | in,GED basics, + Education",
    ],
    fixes: [
      "subject,Suspense fiction,Thrillers",
      "subject,Thrillers (Fiction),thrillers",
      "subject,*,",
      "subject,Western stories,Westerns",
      "subject,Lawyers - Fiction,Lawyers - Fiction",
    ],
  )[1]
    == [
      "Education",
      "  005F  GED basics",
      "Large print books",
      "  002C  Hondo [LARGE PRINT]",
      "Lawyers - Fiction",
      "  001B  The firm",
      "Spanish, books in",
      "  003D  Paula [Spanish]",
      "Thrillers",
      "  001B  The firm",
      "Westerns",
      "  004E  Betty Zane",
      "  002C  Hondo [LARGE PRINT]",
      "Other books",
      "  003D  Paula [Spanish]",
    ]
}

test "a subject matches by its whole heading, and a limit counts what's left" {
  fixes = [
    `subject,"McDeere, Mitch - Fiction",`,
    "subject,Lawyers,Law",
    "subject,Avocats,Lawyers - Fiction",
  ]

  expect lists_for([firm], 2, fixes)[1]
    == ["Lawyers - Fiction", "  001B  The firm", "Legal stories", "  001B  The firm"]
}

test "a typed subject is corrected by its name, and spared by the star" {
  goats = ["245 10$aKid | 650  0$aGoats | 650  0$aFarms + goats"]
  expect headings_for(goats, ["subject,*,"]) == ["goats"]
  expect headings_for(goats, ["subject,Goats,"]) == ["Farms"]
  expect headings_for(goats, ["subject,Goats,Animals", "subject,*,"]) == ["Animals"]
  expect headings_for(goats, ["subject,Sheep,GOATS", "series,Farms,"]) == ["Farms", "GOATS"]
}

test "dropping a record's headings doesn't bring in its FAST ones" {
  expect headings_for(["245 10$aKid | 650  0$aGoats | 650  7$aPets$2fast"], ["subject,Goats,"])
    == ["Other books"]
}

test "no correction changes the headings for large print and languages" {
  records = [
    "245 10$aKid | 650  0$aGoats",
    "245 10$aKid | 250   $aLarge print",
    "245 10$aKid | 041 0 $aspa",
  ]

  fix = each(
    "subject,Large print books,",
    `subject,"Spanish, books in",Spain`,
    `subject,Goats,"Spanish, books in"`,
    "subject,*,",
  )

  lines = lists_for(records, fixes: [fix])[1]
  expect lines.count(line => line.contains("001B")) == 1
  expect lines.join("\n").contains(
    "Large print books\n  002C  Kid [LARGE PRINT]\nSpanish, books in\n  003D  Kid [Spanish]"
  )
}
