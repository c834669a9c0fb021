import ./samples { by_author, lists_for, problems_in }

fn bad_lines(rows: [Str]) -> List<Text> {
  problems_in(read, "kind,from,to\n{rows.join("\n")}").map(problem => copy problem.cut(':').0)
}

test "corrections are read however the spreadsheet was saved" {
  found = read(
    each(
      "kind,from,to\nseries,The Saga,Farm\nsubject,Goats,\nsubject,*,",
      "\u{feff}From;Kind ;To;Why\r\nThe Saga;SERIES; Farm;typo\r\nGoats;Subject\r\n * ;subject\r\n;;",
    )
  )

  expect found.drops_other_subjects
  expect found.rows.map(row => "{row.line} {row.kind.name} {row.effect()}")
    == [`2 series changes "The Saga" to "Farm"`, `3 subject drops "Goats"`]
}

expect problems_in(read, "") == ["1: no column is headed \"kind\""]
expect problems_in(read, "kind,from") == ["1: no column is headed \"to\""]
expect problems_in(read, "kind,from,to,To") == ["1: two columns are headed \"to\""]

test "every bad row is reported" {
  rows = """
    kind,from,to
    subject,Legal stories,Suspense
    title,Tripwire,Trip wire
    series,,Saga
    series,*,
    subject,Westerns,Large-type westerns
    subject,McDeere, Mitch,Lawyers
    subject,SUSPENSE,
    series,Reacher,Jack Reacher
    series,A Reacher novel,Joe Reacher
    """

  expect problems_in(read, rows) == [
    `2: this row changes "Legal stories" to "Suspense", but line 8 drops "SUSPENSE"`,
    `3: "title" isn't author, series or subject`,
    `4: "from" is blank`,
    `5: * can only be a subject's "from", with a blank "to"`,
    `6: "Large-type westerns" can't be a subject, since it says large print`,
    "7: the row has too many cells; put quotes around one with a comma",
    `9: this row changes "Reacher" to "Jack Reacher", but line 10 changes "A Reacher novel" to "Joe Reacher"`,
    `10: this row changes "A Reacher novel" to "Joe Reacher", but line 9 changes "Reacher" to "Jack Reacher"`,
  ]
}

expect bad_lines([each("subject,*,Misc", "subject,Misc,*", "subject,*,*", "series,Saga,*", ",a,b")])
  == ["2"]

expect bad_lines([each("author,*,", "author,*,Ash", "author,Ash,*", "author,,Ash")]) == ["2"]

expect bad_lines(["subject,*,", "subject,*,", "series,M*A*S*H,M*A*S*H", "subject,Large type,"])
  .is_empty()

test "only an empty from is called blank in a row that has a star" {
  (cells, message) = each(
    (",*", `"from" is blank`),
    ("*,Ash", `* can only be a subject's "from", with a blank "to"`),
    ("?,*", `* can only be a subject's "from", with a blank "to"`),
  )

  expect problems_in(read, "kind,from,to\nauthor,{cells}") == ["2: {message}"]
}

fn authors_after(rows: Str) -> AuthorNames {
  Corrections.of(read("kind,from,to\n{rows}"), []).authors
}

test "whatever names nobody is read just as a blank cell is" {
  mark = each("?", "??", "[?]", "-", "…", "&", "+")
  nobody = each(mark, "No author", "NO AUTHOR.", "[no author]")
  for rows in ["author,Ash,X", "author,Ash,X\nauthor,Ash,", "author,Ash,X\nauthor,Yew,X"] {
    expect authors_after(rows.replace("X", nobody)) == authors_after(rows.replace("X", ""))
  }

  expect problems_in(read, "kind,from,to\nauthor,{mark},Ash") == [`2: "from" is blank`]
}

// The first two are spellings of one name.
table Word | text: Str | meaning: Int {
  saga     | "Saga"    | 1
  shouted  | "SAGA!"   | 1
  farm     | "Farm"    | 2
  trail    | "Trail"   | 3
}

type Drawn = List<(Kind, Word, Word?)> where it.size <= 5

test "a row is refused just if another of its kind sends its from or its to elsewhere" (
  drawn: Drawn,
) {
  rows = drawn.map(((kind, from, to)) => "{kind.name},{from.text},{to?.text else ""}")

  var expected = List<Text>()
  for at, (kind, from, to) in drawn {
    alike = drawn.filter(other => other.0 == kind)
    is_split =
      alike.any(other => other.1.meaning == from.meaning and other.2?.meaning != to?.meaning)
    is_chained =
      alike.any(other => other.1.meaning == to?.meaning and other.2?.meaning != to?.meaning)
    if is_split or is_chained { expected.push("{at + 2}") }
  }

  expect bad_lines(rows.map(row => row[..])) == expected
}

const firm = "245 14$aThe firm | 600 10$aMcDeere, Mitch$c(Fictitious character)$vFiction."
  + " | 650  0$aLawyers$zTennessee$vFiction. | 650  6$aAvocats$vRomans. | 655  7$aLegal stories."
  + " | 655  7$aThrillers (Fiction) | 655  7$aSuspense fiction."

fn headings_for(records: [Str], fixes: [Str]) -> List<Text> {
  lists_for(records, fixes: fixes)[1].filter(line => not line.starts_with(" "))
}

test "subjects are merged, and a star drops those that no row names" {
  expect lists_for(
    [
      firm,
      "245 10$aHondo | 250   $aLarge print | 650  0$aApache Indians$vFiction. | 655  7$aWestern stories.",
      "041 0 $aspa | 245 10$aPaula | 650  0$aMothers and daughters.",
      "245 10$aBetty Zane | 650  0$aWESTERNS.",
      "typed | in,GED basics, + Education",
    ],
    fixes: [
      "subject,Suspense fiction,Thrillers",
      "subject,Thrillers (Fiction),thrillers",
      "subject,*,",
      "subject,Western stories,Westerns",
      "subject,Lawyers - Fiction,Lawyers - Fiction",
    ],
  )[1]
    == [
      "Education",
      "  005F  GED basics",
      "Large print books",
      "  002C  Hondo [LARGE PRINT]",
      "Lawyers - Fiction",
      "  001B  The firm",
      "Spanish, books in",
      "  003D  Paula [Spanish]",
      "Thrillers",
      "  001B  The firm",
      "Westerns",
      "  004E  Betty Zane",
      "  002C  Hondo [LARGE PRINT]",
      "Other books",
      "  003D  Paula [Spanish]",
    ]
}

test "a subject matches by its whole heading, and a limit counts what's left" {
  fixes = [
    `subject,"McDeere, Mitch - Fiction",`,
    "subject,Lawyers,Law",
    "subject,Avocats,Lawyers - Fiction",
  ]

  expect lists_for([firm], 2, fixes)[1]
    == ["Lawyers - Fiction", "  001B  The firm", "Legal stories", "  001B  The firm"]
}

test "a typed subject is corrected by its name, and spared by the star" {
  goats = ["245 10$aKid | 650  0$aGoats | 650  0$aFarms + goats"]
  expect headings_for(goats, ["subject,*,"]) == ["goats"]
  expect headings_for(goats, ["subject,Goats,"]) == ["Farms"]
  expect headings_for(goats, ["subject,Goats,Animals", "subject,*,"]) == ["Animals"]
  expect headings_for(goats, ["subject,Sheep,GOATS", "series,Farms,"]) == ["Farms", "GOATS"]
}

test "a to of other books doesn't respell or move that heading" {
  records = ["245 10$aCarrie | 650  0$aOddities", "245 10$aNana | 650  0$aStrikes", "245 10$aPoems"]
  expect lists_for(records, fixes: ["subject,Oddities,other books"])[1]
    == ["Strikes", "  002C  Nana", "Other books", "  001B  Carrie", "  003D  Poems"]
}

test "Other books is one heading, and the last, wherever and however it's given" {
  name = each("Other books", "other books", "OTHER BOOKS", "Other-books!")
  (given, fix) = each(
    (" | 650  0$a{name}", "subject,Goats,"),
    (" + {name}", "subject,Goats,"),
    (" | 650  0$aGoats", "subject,Goats,{name}"),
    (" + Goats", "subject,Goats,{name}"),
  )

  book = "245 10$a{each("Ash", "Yew")}{each("", " | 650  0$aZoos")}{given}"
  expect headings_for([book, "245 10$aOak | 650  0$aZoos", each("245 10$aElm", book)], [fix])
    == ["Zoos", "Other books"]
}

test "dropping a record's headings doesn't bring in its FAST ones" {
  expect headings_for(["245 10$aKid | 650  0$aGoats | 650  7$aPets$2fast"], ["subject,Goats,"])
    == ["Other books"]
}

test "a typed language's heading has just the books in that language, once each" {
  typed = ` + "Spanish, books in"`
  expect lists_for(["245 10$aKid | 650  0$aGoats{typed}", "245 10$aPaula | 041 0 $aspa{typed}"])[1]
    == [
      "Goats",
      "  001B  Kid",
      "Spanish, books in",
      "  002C  Paula [Spanish]",
      "Other books",
      "  002C  Paula [Spanish]",
    ]
}

test "no correction changes the headings for large print and languages" {
  records = [
    "245 10$aKid | 650  0$aGoats",
    "245 10$aKid | 250   $aLarge print",
    "245 10$aKid | 041 0 $aspa",
  ]

  fix = each(
    "subject,Large print books,",
    `subject,"Spanish, books in",Spain`,
    `subject,Goats,"Spanish, books in"`,
    "subject,*,",
  )

  lines = lists_for(records, fixes: [fix])[1]
  expect lines.count(line => line.contains("001B")) == 1
  expect lines.join("\n").contains(
    "Large print books\n  002C  Kid [LARGE PRINT]\nSpanish, books in\n  003D  Kid [Spanish]"
  )
}

test "series that come to have one name have one order and one note" {
  expect by_author(
    [
      "100 1 $aChild | 245 10$aKilling floor | 490 0 $aA Jack Reacher novel ;$v1",
      "100 1 $aChild | 245 10$aDie trying | 490 0 $aReacher ;$v2",
      "100 1 $aChild | 245 10$aTripwire",
      "unused | 100 1 $aChild | 245 10$aTripwire | 800 1 $aChild.$tReacher series ;$v3",
      "out | 100 1 $aChild | 245 10$aEcho burning | 490 0 $aJACK REACHER ;$v5",
      "unused | 100 1 $aChild | 245 10$aWithout fail | 490 0 $aReacher ;$v6",
      "100 1 $aKing | 245 10$aCarrie | 830  0$aSignet book ;$v150",
    ],
    ["series,Reacher,Jack Reacher", "series,Signet book,", "series,Jack,jack reacher"],
  )
    == [
      "Child",
      "        Series: Jack Reacher",
      "          Missing: 4, 6. Checked out: 5.",
      "  001B    1. Killing floor",
      "  002C    2. Die trying",
      "  003D    3. Tripwire",
      "King",
      "  005F  Carrie",
    ]
}

test "a name in to is one series whoever wrote it, and is filed without its article" {
  name = each("Jason Bourne", "Bourne books")
  lists = lists_for(
    [
      "100 1 $aLudlum | 245 14$aThe Bourne identity | 490 0 $a{name} ;$v1",
      "100 1 $aLustbader | 245 14$aThe Bourne legacy | 490 0 $a{name} ;$v4",
      "100 1 $aLudlum | 245 14$aThe Bourne supremacy | 490 0 $a{name} ;$v2",
      "100 1 $aClancy | 245 10$aPatriot games",
    ],
    fixes: ["series,JASON BOURNE,The Bourne books"],
  )

  expect lists[0][2..] == [
    "The Bourne books (a series by several authors)",
    "        Missing: 3.",
    "  001B  1. The Bourne identity / Ludlum",
    "  003D  2. The Bourne supremacy / Ludlum",
    "  002C  4. The Bourne legacy / Lustbader",
    "Clancy",
    "  004E  Patriot games",
    "Ludlum",
    "  001B  The Bourne identity (The Bourne books, 1)",
    "  003D  The Bourne supremacy (The Bourne books, 2)",
    "Lustbader",
    "  002C  The Bourne legacy (The Bourne books, 4)",
  ]

  expect lists[1] == [
    "Other books",
    "  001B  The Bourne books, 1: The Bourne identity / Ludlum",
    "  003D  The Bourne books, 2: The Bourne supremacy / Ludlum",
    "  002C  The Bourne books, 4: The Bourne legacy / Lustbader",
    "  004E  Patriot games / Clancy",
  ]
}

test "a comic's volumes keep their codes when their series is renamed or dropped" {
  bone = "100 1 $aSmith | 245 10$aBone :$bfull color edition | 490 0 $aBone ;$v"
  records = ["{bone}3", "{bone}1", "{bone}2", "{bone}3"]
  expect by_author(records.map(record => record[..]), ["series,Bone,Bone comics"])[1..] == [
    "        Series: Bone comics",
    "  002C    1. Bone: full color edition",
    "  003D    2. Bone: full color edition",
    "  001B    3. Bone: full color edition (2 copies)",
  ]

  expect by_author(records.map(record => record[..]), ["series,Bone,"])[1..] == [
    "  001B  Bone: full color edition (2 copies)",
    "  002C  Bone: full color edition",
    "  003D  Bone: full color edition",
  ]
}

test "a series matches as it's printed, whatever its record says to skip" {
  expect by_author(
    ["245 10$aUno | 830  4$aLos cinco ;$v1"],
    ["series,{each("Los cinco", "Cinco")},Five"],
  ) == ["No author", "        Series: Five", "  001B    1. Uno"]
}

test "a regular book is never put in a series that says large print" {
  expect by_author(["245 10$aHondo | 490 0 $aTrail ;$v1"], ["series,Trail,Large print westerns"])
    == ["No author", "  001B  Hondo"]
}

const elm = "100 1 $aAsh | 245 10$aElm"
const oak = "100 1 $aAsh | 245 10$aOak"

test "a typed series takes the whole work, with the number that any record gives it" {
  expect by_author(
    [
      elm,
      "out | {elm} | 250   $aLarge print + ,The Saga series",
      "unused | {elm} | 490 0 $aSaga ;$v2",
      "typed | in,Yew,Ash + ,SAGA",
      oak,
      "unused | {oak} | 490 0 $aSaga ;$v3",
    ],
    [],
  )
    == [
      "Ash",
      "        Series: The Saga series",
      "          Missing: 1.",
      "  001B    2. Elm",
      "  004E    3. Oak",
      "  003D    (no number) Yew",
    ]
}

test "a copy that's gone gives no series and no spelling" {
  first = "{elm} | 490 0 $aSaga ;$v1"
  namesake = "100 1 $aYew | 245 10$aFir | 490 0 $aSaga ;$v2"
  expect lists_for([first, oak, namesake, "gone | {oak} + ,SAGA"])
    == lists_for([first, oak, namesake])
}

test "a typed name is one series whoever wrote it" {
  expect by_author(
    ["{elm} | 490 0 $aSaga ;$v1 + ,Saga", "100 1 $aYew | 245 10$aFir | 490 0 $aSaga ;$v2"],
    [],
  )[2..5] == ["Saga (a series by several authors)", "  001B  1. Elm / Ash", "  002C  2. Fir / Yew"]
}

test "a typed series is corrected, and a to spells it" {
  first = "{elm} | 490 0 $aSaga ;$v1"
  typed = "{oak} + ,farm"
  expect by_author([first, typed], ["series,Saga,FARM"])[1..]
    == ["        Series: FARM", "  001B    1. Elm", "  002C    (no number) Oak"]
  expect by_author([first, typed], ["series,Farm,saga"])[1..]
    == ["        Series: saga", "  001B    1. Elm", "  002C    (no number) Oak"]
  expect by_author([first, typed], ["series,Farm,"])[1..]
    == ["  002C  Oak", "        Series: Saga", "  001B    1. Elm"]
}

test "a publisher's line is a series once the librarian names it" {
  first = "{elm} | 490 0 $aIllustrated classics ;$v1"
  second = "{oak} | 490 0 $aIllustrated classics ;$v2"
  both: List<Text> = ["  001B    1. Elm", "  002C    2. Oak"]
  expect by_author([first, second], ["series,Saga,Farm"])[1..] == ["  001B  Elm", "  002C  Oak"]
  expect by_author([first, second], ["series,Illustrated classics,Pictures"])[2..] == both
  expect by_author([first, "{oak} + ,Illustrated classics,2"], [])[2..] == both
}

test "a title's numbered part counts once the record's other number is dropped" {
  first = "100 1 $aKishimoto | 245 10$aNaruto.$nVol. 1 | 830  0$aShonen jump ;$v150"
  second = "100 1 $aKishimoto | 245 10$aNaruto.$nVol. 2"
  expect by_author([first, second], ["series,Shonen jump,Jump"]).has("          Missing: 1.")
  expect by_author([first, second], ["series,Shonen jump,", "series,Naruto,Ninja"])[1..]
    == ["        Series: Ninja", "  001B    1. Naruto. Vol. 1", "  002C    2. Naruto. Vol. 2"]
}
