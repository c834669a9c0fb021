import ./samples { by_author, lists_for }

test "authors are in order, and their titles are filed as their records say" {
  expect by_author([
    "245 00$aBeowulf",
    "100 1 $aSmith Jones, Ann. | 245 10$aZoo",
    "100 1 $aSmith, Zadie. | 245 14$aThe autograph man",
    "100 1 $aSmith, Zadie,$d1975- | 245 10$aSwing time",
    "100 1 $aSmith, Zadie. | 245 10$aA to Z",
    "100 1 $aÁlvarez, Julia. | 245 10$aYo!",
  ])
    == [
      "Álvarez, Julia",
      "  006G  Yo!",
      "Smith, Zadie",
      "  005F  A to Z",
      "  003D  The autograph man",
      "  004E  Swing time",
      "Smith Jones, Ann",
      "  002C  Zoo",
      "No author",
      "  001B  Beowulf",
    ]
}

test "whatever a record says to skip, both lists file its title by the next character" {
  count = each(0..10)
  title = "{"zzzzzzzzz"[..count]}mzzz"
  lists = lists_for(["245 00$aNut", "245 0{count}$a{title}", "245 00$aLime"])
  for list in lists {
    expect list.last_items(3) == ["  003D  Lime", "  002C  {title}", "  001B  Nut"]
  }
}

test "a series is filed without the characters that its record says to skip" {
  field = each("440  4", "830  4")
  lines =
    by_author([in_saga("Ash", "Two", "1"), "100 1 $aAsh | 245 10$aOne | {field}$aThe farm ;$v1"])
  expect lines.filter(line => line.contains("Series")).map(line => line.trim())
    == ["Series: The farm", "Series: Saga"]
}

test "editions share a line, with translations and large print below it" {
  expect by_author([
    "100 1 $aSachar, Louis. | 240 10$aHoles.$lSpanish | 245 10$aAgujeros | 700 1 $aRey, E.$4trl",
    "100 1 $aSachar, Louis. | 245 10$aHoles | 250   $aLarge print ed.",
    "100 1 $aSachar, Louis. | 245 10$aHoles",
    "100 1 $aSachar, Louis. | 245 10$aHoles :$ba novel | 250   $a2nd ed.",
    "out | 100 1 $aSachar, Louis. | 245 10$aHoles",
    "100 1 $aSachar, Louis. | 245 10$aFuzzy mud",
  ])
    == [
      "Sachar, Louis",
      "  004E  Fuzzy mud",
      "  003D  Holes (2 copies)",
      "  002C    Holes [LARGE PRINT]",
      "  001B    Agujeros [Spanish], translated by Rey",
    ]
}

test "a translation joins an original that has a subtitle" {
  expect by_author([
    "100 1 $aHarari, Y. | 240 10$aSapiens.$lSpanish | 245 10$aDe animales a dioses",
    "100 1 $aHarari, Y. | 245 10$aSapiens :$ba brief history",
  ])
    == [
      "Harari, Y.",
      "  002C  Sapiens: a brief history",
      "  001B    De animales a dioses [Spanish]",
    ]
}

test "a Spanish book has its own code, though its 008 has lost its spaces" {
  paula = "100 1 $aAllende, Isabel | 245 10$aPaula | 008 950101s1995"
  expect by_author([
    "{paula} nyu 000 0 eng d",
    "{paula} sp 000 0 spa d",
    "{paula} mx 000 0aspa",
    "{paula} nyu",
    "{paula} fr 000 0 spa d | 041 1 $afre$hspa",
  ])
    == [
      "Allende, Isabel",
      "  001B  Paula (2 copies)",
      "  003D    Paula [French]",
      "  002C    Paula [Spanish] (2 copies)",
    ]
}

test "a translation isn't offered in the language that it was translated from" {
  anna = "100 1 $aTolstoy, Leo | 245 10$aAnna Karenina | 041 1 "
  expect lists_for([
    "{anna}$aengrus",
    "{anna}$aeng$hrus",
    "100 1 $aNeruda, Pablo | 245 10$aOdes | 041 1 $aengspa$hspa",
    "100 1 $aSoto, Gary | 245 10$aCuentos | 041 0 $aengspa",
    "100 1 $aPaz, Octavio | 245 10$aSunstone | 041 1 $aeng$aspa",
  ])[1]
    == [
      "Spanish, books in",
      "  003D  Cuentos [English and Spanish] / Soto, Gary",
      "  002C  Odes [English and Spanish] / Neruda, Pablo",
      "  004E  Sunstone [English and Spanish] / Paz, Octavio",
      "Other books",
      "  001B  Anna Karenina / Tolstoy, Leo (2 copies)",
      "  003D  Cuentos [English and Spanish] / Soto, Gary",
      "  002C  Odes [English and Spanish] / Neruda, Pablo",
      "  004E  Sunstone [English and Spanish] / Paz, Octavio",
    ]
}

test "readers can tell the Bibles apart" {
  holy = "245 14$aThe Holy Bible"
  command = "translated out of the original tongues by His Majesty's special command."
  lists = lists_for([
    "130 0 $aBible.$lEnglish.$sAuthorized.$f1984. | {holy}",
    "130 0 $aBible.$lEnglish.$sAuthorized.$f1950. | {holy} /$c{command}",
    "130 0 $aBible.$lEnglish.$sNew International.$f2011. | {holy}",
    "130 0 $aBible.$pNew Testament.$lEnglish.$sAuthorized. | {holy}",
    "130 0 $aBible.$lSpanish.$sReina-Valera.$f1960. | 245 10$aSanta Biblia",
    "130 0 $aBible.$pPsalms.$lEnglish.$sAuthorized. | 245 14$aThe Psalms :$bKing James version",
  ])

  for list in lists {
    expect list.last_items(5) == [
      "  001B  The Holy Bible (King James) (2 copies)",
      "  002C  The Holy Bible (New International)",
      "  003D  The Holy Bible (New Testament, King James)",
      "  005F  The Psalms: King James version",
      "  004E  Santa Biblia (Reina-Valera) [Spanish]",
    ]
  }
}

test "both lists show each part and version that the shown title doesn't have" {
  (subfields, title, shown) = each(
    ("$sDouai.$pO.T.$pRuth.", "Bible", "Bible (Douai, O.T., Ruth)"),
    ("$sAUTHORIZED", "Authorized Bible", "Authorized Bible (King James)"),
    ("$pAuthorized$sNew Authorized", "Bible", "Bible (Authorized, New Authorized)"),
    ("$pJohn.$sReina-Valera.", "JOHN :$breina, valera", "JOHN: reina, valera"),
    ("$pJohn.$sAuthorized.", "Gospels.$pJohn", "Gospels. John (King James)"),
    ("$pJohn.", "Johnson's Bible", "Johnson's Bible (John)"),
    ("$pNew Testament.", "New world testament", "New world testament (New Testament)"),
    ("$sAuthorized.", "James, king", "James, king (King James)"),
    ("$sAuthorized.", "Bible /$cKing James.", "Bible (King James)"),
    ("$kSelections.$sDouai.", "Verses", "Verses (Douai)"),
    ("$n2.$p.$s$f1990.", "Bible", "Bible"),
  )

  (more, after) = each(
    ("500   $aA note", ""),
    ("250   $aLarge print | 700 1 $aRey, E.$4trl", " [LARGE PRINT], translated by Rey"),
  )

  record = "130 0 $aBible.{subfields} | 245 10$a{title} | {more}"
  for list in lists_for([record, record]) {
    expect list.map(line => line.trim()).join(" ").ends_with("001B  {shown}{after} (2 copies)")
  }
}

test "selections with one title from two versions of the Bible have two codes" {
  promises = "245 10$aBible promises | 130 0 $aBible.$lEnglish.$kSelections.$s"
  expect by_author(["{promises}Authorized.", "{promises}Douai.", "{promises}King James."])[1..]
    == ["  001B  Bible promises (King James) (2 copies)", "  002C  Bible promises (Douai)"]
}

test "a part or a version in a 240 isn't shown" {
  expect by_author(["240 10$aRings.$pTowers.$sRevised | 245 10$aRings"])[1] == "  001B  Rings"
}

test "a version doesn't change where a title is filed" {
  for list in lists_for(["245 10$aBible atlas", "130 0 $aBible.$sDouai | 245 10$aBible"]) {
    expect list.last_items(2) == ["  002C  Bible (Douai)", "  001B  Bible atlas"]
  }
}

test "two novels whose subtitles end alike each have a code and a whole title" {
  murder = "100 1 $aBain | 245 10$aMurder, she wrote :$b"
  expect by_author([
    "{murder}a fatal feast : a novel",
    "{murder}a slaying in Savannah : a novel",
    "{murder}dying to retire : a novel",
    "{murder}dying to retire",
  ])
    == [
      "Bain",
      "  001B  Murder, she wrote: a fatal feast : a novel",
      "  002C  Murder, she wrote: a slaying in Savannah : a novel",
      "  003D  Murder, she wrote: dying to retire (2 copies)",
    ]
}

test "a typed author's years make no heading or code of their own" {
  expect by_author([
    "100 1 $aKing, Stephen,$d1947- | 245 10$aCarrie",
    "typed | in,Carrie,\"King, Stephen, 1947-\"",
  ]) == ["King, Stephen", "  001B  Carrie (2 copies)"]
}

test "a book with no available copy isn't offered" {
  expect lists_for(["out | 245 00$aBeowulf", "gone | 245 00$aEdda"])
    == [["No books are available now.", ""]]
}

fn in_saga(author: Str, title: Str, volume: Str, tag: Str = "490 0 ") -> Text {
  "100 1 $a{author} | 245 10$a{title} | {tag}$aSaga ;$v{volume}"
}

test "a series is in reading order, with a note on what can't be had" {
  expect by_author([
    in_saga("Ash", "Acorn", "10"),
    in_saga("Ash", "Between", "4.5"),
    in_saga("Ash", "Omnibus", "v. 1-3"),
    in_saga("Ash", "Extra", ""),
    in_saga("Ash", "Nine", "bk. 9"),
    "100 1 $aAsh | 245 10$aNine | 250   $aLarge print",
    "100 1 $aAsh | 245 10$aZebra",
    "out | {in_saga("Ash", "Two", "2")}",
    "out | {in_saga("Ash", "Six", "6")}",
    "gone | {in_saga("Ash", "Last", "12")}",
  ])
    == [
      "Ash",
      "  007H  Zebra",
      "        Series: Saga",
      "          Missing: 4-5, 7-8, 11-12. Checked out: 6.",
      "  003D    1-3. Omnibus",
      "  002C    4.5. Between",
      "  005F    9. Nine",
      "  006G      Nine [LARGE PRINT]",
      "  001B    10. Acorn",
      "  004E    (no number) Extra",
    ]
}

test "each volume of a translated comic has its own code" {
  comic = "100 1 $aIsayama | 240 10$aShingeki no kyojin.$lEnglish | 245 10$aAttack on Titan"
  series = "490 0 $aAttack on Titan ;$v"
  expect by_author(["{comic} | {series}1", "{comic} | {series}2"]) == [
    "Isayama",
    "        Series: Attack on Titan",
    "  001B    1. Attack on Titan",
    "  002C    2. Attack on Titan",
  ]
}

test "each volume of a comic whose title has a Spanish article has its own code" {
  comic = "100 1 $aKirkman | 245 14$aLos muertos vivientes | 490 0 $aLos muertos vivientes ;$v"
  expect by_author(["{comic}1", "{comic}2", "{comic}3"])[1..] == [
    "        Series: Los muertos vivientes",
    "  001B    1. Los muertos vivientes",
    "  002C    2. Los muertos vivientes",
    "  003D    3. Los muertos vivientes",
  ]
}

test "each volume of a comic with a subtitle has its own code" {
  series = each("Maximum Ride", "Maximum Ride: the manga")
  comic = "100 1 $aLee | 245 10$aMaximum Ride :$bthe manga | 490 0 $a{series}"
  expect by_author(["{comic} ;$v1", "{comic} ;$v2"])[2..]
    == ["  001B    1. Maximum Ride: the manga", "  002C    2. Maximum Ride: the manga"]
}

test "each volume of a comic's color edition has its own code" {
  bone = "100 1 $aSmith, Jeff | 245 10$aBone :$bfull color edition | 490 0 $aBone ;$v"
  dune = "100 1 $aHerbert, Brian | 245 10$aDune :$bHouse Atreides"
  expect by_author([
    "{bone}1",
    "{bone}2",
    "{bone}2",
    "unused | {bone}3",
    "out | {bone}4",
    "{dune} | 490 0 $aDune ;$v2",
    dune,
  ])
    == [
      "Herbert, Brian",
      "        Series: Dune",
      "          Missing: 1.",
      "  004E    2. Dune: House Atreides (2 copies)",
      "Smith, Jeff",
      "        Series: Bone",
      "          Missing: 3. Checked out: 4.",
      "  001B    1. Bone: full color edition",
      "  002C    2. Bone: full color edition (2 copies)",
    ]
}

test "each volume under one uniform title has its own code" {
  war = "100 1 $aTolstoy, Leo | 240 10$aVoina i mir.$lEnglish | 245 10$aWar and peace :$bvolume"
  hugo = "100 1 $aHugo, Victor | 240 10$aMiserables.$lEnglish | 245 14$aLes miserables, vol."
  henry = "100 1 $aShakespeare, William | 240 10$aKing Henry IV.$nPart 2"
  expect by_author([
    "{war} 1",
    "{war} 2",
    "{hugo} 1",
    "{hugo} 2",
    "{henry} | 245 10$aHenry IV, part 2",
    "{henry} | 245 14$aThe second part of Henry the Fourth",
  ])
    == [
      "Hugo, Victor",
      "  003D  Les miserables, vol. 1",
      "  004E  Les miserables, vol. 2",
      "Shakespeare, William",
      "  005F  Henry IV, part 2 (2 copies)",
      "Tolstoy, Leo",
      "  001B  War and peace: volume 1",
      "  002C  War and peace: volume 2",
    ]
}

test "a numbered part isn't called missing because its record names an imprint" {
  naruto = "100 1 $aKishimoto | 245 10$aNaruto.$nVol."
  expect by_author(["{naruto} 1 | 490 0 $aShonen Jump manga", "{naruto} 2"]) == [
    "Kishimoto",
    "        Series: Naruto",
    "  001B    1. Naruto. Vol. 1",
    "  002C    2. Naruto. Vol. 2",
  ]
}

test "the second book of an omnibus isn't called missing" {
  expect by_author([in_saga("Ash", "Both", "bk. 1 & 2"), in_saga("Ash", "Third", "3")])[2..]
    == ["  001B    1-2. Both", "  002C    3. Third"]
}

test "two authors' series of one name are kept apart" {
  expect by_author([in_saga("Ash", "One", "1"), in_saga("Yew", "Two", "2")]) == [
    "Ash",
    "        Series: Saga",
    "  001B    1. One",
    "Yew",
    "        Series: Saga",
    "          Missing: 1.",
    "  002C    2. Two",
  ]
}

test "a series by several authors has its own heading" {
  expect by_author([in_saga("Ash", "Two", "2"), in_saga("Yew", "One", "1", "830  0")]) == [
    "Ash",
    "  001B  Two (Saga, 2)",
    "Saga (a series by several authors)",
    "  002C  1. One / Yew",
    "  001B  2. Two / Ash",
    "Yew",
    "  002C  One (Saga, 1)",
  ]
}

test "a series with no numbers, or nothing available, isn't shown" {
  expect by_author([in_saga("Ash", "Some", ""), "out | {in_saga("Yew", "Two", "2")}"])
    == ["Ash", "  001B  Some"]
}

const killing_floor = "100 1 $aChild, Lee | 245 10$aKilling floor"
const die_trying = "100 1 $aChild, Lee | 245 10$aDie trying | 490 0 $aJack Reacher ;$v2"
const tripwire = "100 1 $aChild, Lee | 245 10$aTripwire | 490 0 $aJack Reacher ;$v3"
const reacher_1 = "490 0 $aJack Reacher ;$v1"

test "a book takes its series, and nothing else, from a record that no copy uses" {
  lists = lists_for([
    killing_floor,
    "unused | {killing_floor} | {reacher_1} | 650  0$aCounterfeiters$vFiction.",
    die_trying,
  ])

  expect lists[0][2..] == [
    "Child, Lee",
    "        Series: Jack Reacher",
    "  001B    1. Killing floor",
    "  002C    2. Die trying",
  ]

  expect lists[1] == [
    "Other books",
    "  001B  Jack Reacher, 1: Killing floor / Child, Lee",
    "  002C  Jack Reacher, 2: Die trying / Child, Lee",
  ]
}

test "a typed copy joins its series, whether it's in or out" {
  unused = ["unused | {killing_floor} | {reacher_1}", "unused | {tripwire}"]
  expect by_author([unused[0], unused[1], `typed | out,Killing Floor,"Child, Lee"`, die_trying])
    == [
      "Child, Lee",
      "        Series: Jack Reacher",
      "          Missing: 3. Checked out: 1.",
      "  002C    2. Die trying",
    ]

  expect by_author([
    unused[0],
    unused[1],
    `typed | in,Killing Floor,"Child, Lee"`,
    "out | {die_trying}",
  ])
    == [
      "Child, Lee",
      "        Series: Jack Reacher",
      "          Missing: 3. Checked out: 2.",
      "  001B    1. Killing Floor",
    ]
}

const stone = "100 1 $aRowling | 245 10$aSorcerer's stone | 240 10$aPhilosopher's stone"
const chamber = "100 1 $aRowling | 245 10$aChamber of secrets | 490 0 $aPotter ;$v2"

test "a typed book takes its number from a record with its title and another uniform one" {
  expect by_author([
    chamber,
    "unused | {stone} | 490 0 $aPotter ;$v1",
    "typed | in,Sorcerer's stone,Rowling",
  ])[1..]
    == [
      "        Series: Potter",
      "  002C    1. Sorcerer's stone",
      "  001B    2. Chamber of secrets",
    ]
}

test "a uniform title changes nothing that a book takes from a record with its title" {
  title = each("Elm", "Elm: a study", "Saga")
  book =
    each("typed | in,{title},Ash", "typed | out,The {title},Ash", "100 1 $aAsh | 245 10$a{title}")
  typed_number = each("", " + ,Saga,3")
  number = each("1", "5")
  lines = ["", " | 240 10$aOlmo", " | 130 0 $aOlmo.$sDouai"].map(uniform => {
    record = "unused | 100 1 $aAsh | 245 10$a{title}{uniform} | 490 0 $aSaga ;$v"
    lists_for([
      "100 1 $aAsh | 245 10$aOak | 490 0 $aSaga ;$v2",
      book + typed_number,
      record + number,
      "{record}4",
    ])
  })

  expect lines[1] == lines[0] and lines[2] == lines[0]
}

test "a record that numbers a book by its printed title still numbers its own work" {
  expect by_author([
    chamber,
    "100 1 $aRowling | 245 10$aPhilosopher's stone",
    "unused | {stone} | 490 0 $aPotter ;$v1",
    "typed | in,Sorcerer's stone,Rowling",
  ])[2..]
    == [
      "  002C    1. Philosopher's stone",
      "  003D    1. Sorcerer's stone",
      "  001B    2. Chamber of secrets",
    ]
}

test "of the volumes under one uniform title, a book takes just the one with its title" {
  titan =
    ["1", "2"].map(n => "unused | 240 10$aShingeki | 245 10$aTitan {n} | 490 0 $aTitan ;$v{n}")
  expect by_author([titan[0], titan[1], "typed | in,Titan 2, + ,Titan"])[2..]
    == ["          Missing: 1.", "  001B    2. Titan 2"]
}

test "a printed title gives no number if it could mean two works, or is another author's" {
  (author, other) = each(
    ("Rowling", "245 10$aSorcerer's stone | 240 10$aSorcerer's stone"),
    ("Rowling", "245 10$aSorcerer's stone | 240 10$aPebble"),
    ("Ash", "245 10$aElm"),
  )

  lines = by_author([
    chamber,
    "unused | {stone} | 490 0 $aPotter ;$v1",
    "unused | 100 1 $aRowling | {other}",
    "typed | in,Sorcerer's stone,{author}",
  ])

  expect lines.has("  002C  Sorcerer's stone") and lines.has("          Missing: 1.")
}

test "a number comes from another print size, but not from another author's book" {
  expect by_author([
    "{killing_floor} | 490 0 $aJack Reacher",
    "unused | {killing_floor} | 250   $aLarge print ed. | {reacher_1}",
    die_trying,
    "unused | {tripwire}",
    "100 1 $aGarfield, Brian | 245 10$aTripwire",
  ])
    == [
      "Child, Lee",
      "        Series: Jack Reacher",
      "          Missing: 3.",
      "  001B    1. Killing floor",
      "  002C    2. Die trying",
      "Garfield, Brian",
      "  003D  Tripwire",
    ]
}

test "a record that no copy uses brings in no new series" {
  old_man = "100 1 $aHemingway, Ernest | 245 14$aThe old man and the sea"
  lists =
    lists_for([old_man, "{each("gone", "unused")} | {old_man} | 830  0$aScribner library ;$v104"])
  expect lists[0][2..] == ["Hemingway, Ernest", "  001B  The old man and the sea"]
  expect lists[1] == ["Other books", "  001B  The old man and the sea / Hemingway, Ernest"]
}

test "a uniform title takes no number if it could mean either of two works" {
  uniform = "100 1 $aAsh | 240 10$aSea.$lSpanish | 245 10$aMar"
  log = "unused | {in_saga("Ash", "Sea :$ba log", "1")}"
  on_cart: List<Text> = [in_saga("Ash", "Two", "2"), uniform]
  expect by_author(on_cart + [log]).has("  002C    1. Mar [Spanish]")
  expect by_author(on_cart + [log, "unused | 100 1 $aAsh | 245 10$aSea :$ba map"])
    == by_author(on_cart)

  // The cart has it beside a book with no subtitle, so that's the work that it means.
  with_plain = on_cart + ["100 1 $aAsh | 245 10$aSea"]
  expect by_author(with_plain + [log]) == by_author(with_plain)
}

test "a book joins another author's series only if anyone may write that series" {
  on_cart: List<Text> = [in_saga("Ash", "Two", "2"), "100 1 $aYew | 245 10$aOne"]
  expect by_author(on_cart + ["unused | {in_saga("Yew", "One", "1")}"]) == by_author(on_cart)
  expect by_author(on_cart + ["unused | {in_saga("Yew", "One", "1", "830  0")}"]) == [
    "Ash",
    "  001B  Two (Saga, 2)",
    "Saga (a series by several authors)",
    "  002C  1. One / Yew",
    "  001B  2. Two / Ash",
    "Yew",
    "  002C  One (Saga, 1)",
  ]
}

test "of an unused record's two series, only the one on the cart is taken" {
  expect lists_for([
    killing_floor,
    "unused | {killing_floor} | 490 0 $aThrillers ;$v0 | {reacher_1}",
    die_trying,
  ]) == lists_for(["{killing_floor} | {reacher_1}", die_trying])
}

fn numbered(author: Str, title: Str, series: Str, volume: Str) -> Text {
  "100 1 $a{author} | 245 10$a{title} | 490 0 $a{series} ;$v{volume}"
}

table Chronicle | title: Str     | first_order: Int | newer_order: Int {
  lion          | "Lion"         | 1                | 2
  caspian       | "Caspian"      | 2                | 4
  voyage        | "Voyage"       | 3                | 5
  chair         | "Silver chair" | 4                | 6
  horse         | "Horse"        | 5                | 3
  magician      | "Magician"     | 6                | 1
  battle        | "Last battle"  | 7                | 7
}

fn Chronicle.record(self, is_newer: Bool = false) -> Text {
  numbered("Lewis", @title, "Narnia", "{if is_newer { @newer_order } else { @first_order }}")
}

// Prints this cart, with donated records that number all seven books in both orders.
fn narnia(on_cart: List<Text>) -> List<List<Text>> {
  unused = Chronicle.all.flat_map(book => [book.record(), book.record(is_newer: true)])
  lists_for((on_cart + unused.map(record => "unused | {record}")).map(record => record[..]))
}

test "a whole set is numbered by its own records, in both lists" {
  lists = narnia(Chronicle.all.map(book => book.record()))
  expect lists[0][4..] == Chronicle.all.map(book => {
    "  {codes.code_at(Int(book))}    {book.first_order}. {book.title}"
  })

  expect lists[1][1..] == Chronicle.all.map(book => {
    "  {codes.code_at(Int(book))}  Narnia, {book.first_order}: {book.title} / Lewis"
  })
}

test "a whole set has no note, even if its own records mix two numberings" {
  lists = narnia(Chronicle.all.map(book => book.record(is_newer: book is :horse | :magician)))
  expect lists[0][4..] == [
    "  001B    1. Lion",
    "  006G    1. Magician",
    "  002C    2. Caspian",
    "  005F    3. Horse",
    "  003D    3. Voyage",
    "  004E    4. Silver chair",
    "  007H    7. Last battle",
  ]
}

test "a number is missing if a record also gives it to a work that the cart lacks" {
  on_cart: List<Text> = [
    Chronicle.lion.record(),
    "out | {Chronicle.horse.record()}",
    Chronicle.magician.record(),
  ]
  expect narnia(on_cart)[0][4..]
    == ["          Missing: 2-4, 7. Checked out: 5.", "  001B    1. Lion", "  003D    6. Magician"]
}

test "a typed book has the lowest number that it's given, and its others aren't missing" {
  expect by_author([
    Chronicle.lion.record(),
    "typed | in,Voyage,Lewis",
    "unused | {Chronicle.voyage.record()}",
    "unused | {Chronicle.voyage.record(is_newer: true)}",
  ])[2..] == ["          Missing: 2, 4.", "  001B    1. Lion", "  002C    3. Voyage"]
}

test "a work's own number in one series leaves it its donated number in another" {
  expect by_author([
    "{in_saga("Ash", "Elm", "2")} | 490 0 $aTrail",
    "unused | {in_saga("Ash", "Elm", "1")} | 490 0 $aTrail ;$v1",
  ])[1..]
    == ["        Series: Saga", "  001B    2. Elm", "        Series: Trail", "  001B    1. Elm"]
}

test "a record gives a work each number of an omnibus, and none for a fraction" {
  expect by_author([
    in_saga("Ash", "Elm", "5"),
    "unused | {in_saga("Ash", "Elm", "1-3")}",
    "unused | {in_saga("Ash", "Elm", "4.5")}",
    "unused | {in_saga("Ash", "Story", "1.5")}",
    "unused | {in_saga("Ash", "Pair", "3-4")}",
  ])[2..] == ["          Missing: 3-4.", "  001B    5. Elm"]
}

test "a book that's known by its uniform title owns the numbers of the work that it means" {
  expect by_author([
    "100 1 $aAsh | 240 10$aSea.$lSpanish | 245 10$aMar | 490 0 $aSaga ;$v2",
    "unused | {in_saga("Ash", "Sea :$ba log", "1")}",
  ])[2..] == ["  001B    2. Mar [Spanish]"]
}

test "stock numbers put books in order, and get no note" {
  lists = lists_for([
    numbered("Jordan, Penny", "Bought", "Harlequin presents", "2345"),
    numbered("Jordan, Penny", "Promised", "Harlequin presents", "1980"),
    "out | {numbered("Jordan, Penny", "Stolen", "Harlequin presents", "2001")}",
  ])

  expect lists[0][2..] == [
    "Jordan, Penny",
    "        Series: Harlequin presents",
    "  002C    1980. Promised",
    "  001B    2345. Bought",
  ]

  expect lists[1] == [
    "Other books",
    "  002C  Harlequin presents, 1980: Promised / Jordan, Penny",
    "  001B  Harlequin presents, 2345: Bought / Jordan, Penny",
  ]
}

test "a year tells two annuals apart, and gets no note" {
  expect by_author([
    numbered("Ash, Ann", "Best stories", "Best stories", "2005"),
    numbered("Ash, Ann", "Best stories", "Best stories", "2003"),
  ])
    == [
      "Ash, Ann",
      "        Series: Best stories",
      "  002C    2003. Best stories",
      "  001B    2005. Best stories",
    ]
}

test "the notes count 499, and not 500" {
  expect by_author([
    numbered("Ash, Ann", "Dust", "Trail", "2"),
    "unused | {numbered("Ash, Ann", "Rain", "Trail", "499")}",
    numbered("Birch, Bo", "Salt", "Harbor", "2"),
    "unused | {numbered("Birch, Bo", "Tide", "Harbor", "500")}",
  ])
    == [
      "Ash, Ann",
      "        Series: Trail",
      "          Missing: 1, 3-499.",
      "  001B    2. Dust",
      "Birch, Bo",
      "        Series: Harbor",
      "          Missing: 1.",
      "  002C    2. Salt",
    ]
}

test "of an omnibus that runs past 499, the notes count the part below 500" {
  expect by_author([in_saga("Ash", "One", "1"), "out | {in_saga("Ash", "Many", "498-502")}"])[2]
    == "          Missing: 2-497. Checked out: 498-499."
}

test "notes agree with a plain reading of any small cart" {
  statuses = ["", "out | ", "gone | "]
  chosen = [each(0..3), each(0..3), each(0..3), each(0..3)]
  if not chosen.has(0) { return }
  records = List.filled_by(4, at => statuses[chosen[at]] + in_saga("Ash", "T{9 - at}", "{at + 1}"))
  lines = by_author(records.reversed())

  // Each volume is named once: in the list, as checked out, or as missing.
  var named: List<List<Int>> = [[], [], []]
  for line in lines[2..] {
    if line.contains(". T") {
      named[0].push(line.words().list()[1].trim_suffix(".").to_int() else panic("a number"))
      continue
    }

    var kind = 0
    for word in line.words() {
      if word is "Missing:" | "out:" {
        kind = if word == "out:" { 1 } else { 2 }
      }

      ends = word.trim_end_chars(ascii_set(".,")).split('-').filter_map(end => end.to_int())
      if not ends.is_empty() {
        for number in ends[0]..=ends[ends.size - 1] { named[kind].push(number) }
      }
    }
  }

  for kind in 0..3 {
    expect named[kind] == [1, 2, 3, 4].filter(number => chosen[number - 1] == kind)
  }
}

// What a reader would say each book is. The stories are in the catalog's order.
table Story | author: Str | title: Str | series: Str {
  alder     | "Ash"       | "Alder"    | "Saga"
  birch     | "Ash"       | "Birch"    | "Saga"
  cedar     | "Ash"       | "Cedar"    | "Saga"
  elm       | "Ash"       | "Elm"      | "Trail"
  namesake  | "Yew"       | "Alder"    | "Saga"
}

table Form | field: Str {
  regular  | "250   $a2nd ed."
  large    | "250   $aLarge print"
  spanish  | "041 1 $aspa"
}

// A typed copy has no record, and an unused record has no copy.
table Source | prefix: Str    | has_record: Bool | is_owned: Bool | is_available: Bool {
  unused     | "unused | "    | true             | false          | false
  available  | ""             | true             | true           | true
  out        | "out | "       | true             | true           | false
  gone       | "gone | "      | true             | false          | false
  typed      | "typed | in,"  | false            | true           | true
  typed_out  | "typed | out," | false            | true           | false
}

table Number         | value: Int {
  one                | 1
  two                | 2
  three              | 3
  five               | 5
  last_volume        | 499
  first_stock_number | 500
  year               | 2004
}

type Statement = no_series | unnumbered | numbered(Number)

// `statement` is in the record, and `typed` is in the inventory.
data Item {
  story: Story,
  source: Source,
  form: Form,
  statement: Statement,
  typed: Statement = :no_series,
}

type Items = List<Item> where it.size <= 12

table Fix | row: Str {
  nothing | ""
  merge   | "series,Trail,Saga"
  drop    | "series,Saga,"
}

fn Item.written(self) -> Text {
  match @typed {
    :no_series => @described()
    :unnumbered => "{@described()} + ,{@story.series}"
    :numbered(number) => "{@described()} + ,{@story.series},{number.value}"
  }
}

fn Item.described(self) -> Text {
  if not @source.has_record { return "{@source.prefix}{@story.title},{@story.author}" }
  record = "{@source.prefix}100 1 $a{@story.author} | 245 10$a{@story.title} | {@form.field}"
  subject = if @source.is_owned { "" } else { " | 650  0$aNever shown" }
  match @statement {
    :no_series => record + subject
    :unnumbered => "{record} | 490 0 $a{@story.series}{subject}"
    :numbered(number) => "{record} | 490 0 $a{@story.series} ;$v{number.value}{subject}"
  }
}

fn Item.types_series(self) -> Bool { @source.is_owned and @typed != :no_series }

fn Item.names_series(self) -> Bool {
  (@source.has_record and @statement != :no_series) or @types_series()
}

// A slow model of the rules for series, which shares nothing with the program.
data Model { items: Items, fix: Fix }

// Returns none if the story's series is dropped.
fn Model.series(self, story: Story) -> Text? {
  if @fix == :drop and story.series == "Saga" { return none }
  if @fix == :merge { "Saga" } else { story.series }
}

fn Model.typed_numbers(self, story: Story) -> Set<Int> {
  Set.of(@of_story(story).filter_map(item => {
    if item.source.is_owned and item.typed is :numbered(number) { number.value } else { none }
  }))
}

fn Model.is_refused(self) -> Bool {
  Story.all.any(story => @series(story) is not none and @typed_numbers(story).size > 1)
}

fn Model.given(self, item: Item) -> Int? {
  if @typed_numbers(item.story).keys() is [typed] { return typed }
  if item.source.has_record and item.statement is :numbered(number) { number.value } else { none }
}

fn Model.of_story(self, story: Story) -> List<Item> { @items.filter(item => item.story == story) }

fn Model.of_series(self, story: Story) -> List<Item> {
  named = @items.filter(item => @series(item.story) == @series(story))
  is_anyones = @fix == :merge or named.any(item => item.types_series())
  named.filter(item => is_anyones or item.story.author == story.author)
}

fn Model.is_available(self, story: Story) -> Bool {
  @of_story(story).any(item => item.source.is_available)
}

fn Model.is_member(self, story: Story) -> Bool {
  @is_owned(story)
    and @series(story) is not none
    and @of_story(story).any(item => item.names_series())
    and @of_series(story).any(item => item.source.is_owned and item.names_series())
    and @of_series(story).any(item => @given(item) is not none)
}

fn Model.number(self, story: Story) -> Int? {
  if not @is_member(story) { return none }
  own = @of_story(story).filter(item => item.source.is_owned).filter_map(item => @given(item))
  own.min() else @of_story(story).filter_map(item => @given(item)).min()
}

fn Model.is_owned(self, story: Story) -> Bool { @of_story(story).any(item => item.source.is_owned) }

fn Model.note(self, story: Story) -> Text {
  in_series = @of_series(story)
  var missing = List<Int>(), out = List<Int>()
  counted = in_series.filter_map(item => @given(item)).filter(number => number < 500)
  for number in 1..=(counted.max() else 0) {
    owned = in_series.filter(item => @number(item.story) == number)
    given = in_series.filter(item => @given(item) == number)
    if owned.is_empty() {
      if given.is_empty() or given.any(item => not @is_owned(item.story)) { missing.push(number) }
    } else if not owned.any(item => item.source.is_available) {
      out.push(number)
    }
  }

  (sentence("Missing", missing) + sentence("Checked out", out)).trim()
}

fn sentence(label: Str, numbers: [Int]) -> Text {
  if numbers.is_empty() { return "" }
  firsts = numbers.filter(number => not numbers.has(number - 1))
  lasts = numbers.filter(number => not numbers.has(number + 1))
  runs = List.filled_by(firsts.size, at => {
    if firsts[at] == lasts[at] { "{firsts[at]}" } else { "{firsts[at]}-{lasts[at]}" }
  })

  "{label}: {runs.join(", ")}. "
}

// Ties go by title, and then by the inventory's order.
fn Model.members(self, story: Story) -> List<Story> {
  owned = Set.of(@of_series(story).filter(item => item.source.is_owned).map(item => item.story))
  owned.keys()
    .filter(each => @is_available(each) and @is_member(each))
    .sorted_by(each => (@number(each) is none, @number(each) else 0, each.title))
}

fn Model.has_several_authors(self, story: Story) -> Bool {
  @is_member(story) and @members(story).any(each => each.author != story.author)
}

fn Model.place(self, story: Story) -> Text? { "{try @series(story)}, {try @number(story)}" }

fn Model.series_lines(self, story: Story) -> List<Text> {
  name = @series(story) else panic("a member's series isn't dropped")
  is_shared = @has_several_authors(story)
  var lines: List<Text> = [
    if is_shared { "{name} (a series by several authors)" } else { "Series: {name}" },
  ]

  if @note(story) != "" { lines.push(@note(story)) }
  for each in @members(story) {
    place = if @number(each) is some(number) { "{number}." } else { "(no number)" }
    lines.push("{place} {each.title}{if is_shared { " / {each.author}" } else { "" }}")
  }

  lines
}

fn Model.by_author(self) -> List<Text> {
  var lines = List<Text>()
  listed = Story.all.filter(story => @is_available(story))
  for author, stories in listed.group_by(story => copy story.author) {
    // Only the Saga can have several authors, and it's filed between Ash and Yew.
    if author == "Yew" and @has_several_authors(:namesake) { lines += @series_lines(:namesake) }
    lines.push(author)
    shelved = stories.filter(story => @is_member(story) and not @has_several_authors(story))
    for story in stories.filter(each => not shelved.has(each)) {
      lines.push(story.title + (@place(story).map(place => " ({place})") else ""))
    }

    for _, members in shelved.group_by(each => @series(each)) { lines += @series_lines(members[0]) }
  }

  lines
}

fn Model.by_subject(self) -> List<Text> {
  entries = Story.all.filter(story => @is_available(story)).map(story => {
    name = "{story.title} / {story.author}"
    place = @place(story) else return (copy story.title, 0, name)
    (copy place.cut(',').0, @number(story) else 0, "{place}: {name}")
  })

  entries.sorted().map(entry => entry.2)
}

// Keeps a line for each heading, note and work, without its code, print size, language or count.
fn outline(lines: [Text]) -> List<Text> {
  var kept = List<Text>()
  for line in lines {
    text = if line.starts_with("  0") { line[8..] } else { line[..] }
    words = text.trim().replace(" [Spanish]", "").replace(" [LARGE PRINT]", "")
    short = if words.ends_with(" copies)") { words.cut_last('(').0.trim() } else { words[..] }
    is_further_edition = line.starts_with("  0") and (kept.last() else "").contains(short)
    if not is_further_edition { kept.push(short) }
  }

  kept
}

test "both lists agree with a model, whichever record numbers a book" (items: Items) {
  check_against_model(items.map(item => Item { ..item, typed: :no_series }))
}

test "both lists agree with the model, whatever is typed and corrected" (items: Items, fix: Fix) {
  check_against_model(items, fix)

  // Many random carts are refused, so this gives each story's copies the same typed number.
  check_against_model(
    items.map(item => {
      first = items.first_where(each => each.story == item.story and each.typed is :numbered(_))
      if item.typed is :numbered(_) {
        Item { ..item, typed: first?.typed else item.typed }
      } else {
        item
      }
    }),
    fix,
  )
}

// Random carts seldom number one book twice, so this gives three books two numbers each.
test "both lists agree with the model when a series has two numberings" {
  var items = List<Item>()
  for (story, first, second) in [
    (Story.alder, Number.one, Number.three),
    (Story.birch, Number.two, Number.one),
    (Story.cedar, Number.five, Number.three),
  ] {
    (first_source, second_source, is_typed) = each(
      (Source.unused, Source.unused, false),
      (Source.unused, Source.unused, true),
      (Source.available, Source.unused, false),
      (Source.gone, Source.available, false),
      (Source.out, Source.unused, true),
      (Source.unused, Source.out, false),
      (Source.available, Source.out, false),
    )

    items.push(Item { story, source: first_source, form: :regular, statement: :numbered(first) })
    items.push(Item { story, source: second_source, form: :large, statement: :numbered(second) })
    if is_typed {
      items.push(Item { story, source: :typed, form: :regular, statement: :no_series })
    }
  }

  check_against_model(items)
}

test "both lists agree with the model when two authors are one" (items: Items, fix: Fix) {
  check_against_model(items, fix, is_yew_ash: true)
  check_against_model(items.map(item => Item { ..item, typed: :no_series }), fix, is_yew_ash: true)
}

fn check_against_model(items: Items, fix: Fix = :nothing, is_yew_ash: Bool = false) {
  // If Yew is Ash, a reader would say that there's only one "Alder".
  meant = items.map(item => {
    if is_yew_ash and item.story == :namesake { Item { ..item, story: :alder } } else { item }
  })

  model = Model { items: meant, fix }
  written = items.map(item => item.written())
  fixes = [fix.row, if is_yew_ash { "author,Yew,Ash" } else { "" }]
  lists = lists_for(written.map(text => text[..]), fixes: fixes) catch _ {
    expect model.is_refused()
    return
  }

  expect not model.is_refused()
  if not items.any(item => item.source.is_available) { return }
  expect outline(lists[0][2..]) == model.by_author()

  other_books = lists[1].find("Other books") else panic("no copy's record has a subject")
  expect outline(lists[1][other_books + 1..]) == model.by_subject()
  expect not lists[1].has("Never shown")
}

const sea_titles = [
  "245 10$aSea",
  "245 10$aSea | 250   $aLarge print",
  "245 10$aSea :$ba log",
  "245 10$aSea :$ba map",
  "240 10$aSea | 245 14$aThe open sea",
  "240 10$aSea.$lSpanish | 245 10$aMar",
]

// A copy that's out isn't listed, but shows which books the program takes for the same work.
test "a record numbers the same books whether or not a copy uses it" {
  chosen = each(0..64)
  owned = sea_titles.filter(title => (chosen >> (sea_titles.find(title) else 0)) % 2 == 1)
  on_cart = [in_saga("Ash", "Two", "2")] + owned.map(title => "100 1 $aAsh | {title}")
  before = lists_for(on_cart)
  for title in sea_titles {
    record = "100 1 $aAsh | {title}"
    expect lists_for(on_cart + ["unused | {record}"]) == before

    // A new copy can change which books are side by side, and then there's nothing to compare.
    if lists_for(on_cart + ["out | {record}"]) != before { continue }
    numbered = "{record} | 490 0 $aSaga ;$v1"
    with_copy = lists_for(on_cart + ["out | {numbered}"])
    expect lists_for(on_cart + ["unused | {numbered}"])
      == with_copy.map(list => list.map(line => line.replace("Checked out", "Missing")))
  }
}

// The proof of this leaves out most of these titles.
test "a record's number isn't missing just if it's for a work that the record would number" {
  chosen = each(0..64)
  owned = sea_titles.filter(title => (chosen >> (sea_titles.find(title) else 0)) % 2 == 1)
  sequel: List<Text> = [in_saga("Ash", "Two", "2")]
  plain = sequel + owned.map(title => "100 1 $aAsh | {title}")
  numbered = sequel + owned.map(title => "100 1 $aAsh | {title} | 490 0 $aSaga ;$v3")
  for title in sea_titles {
    record: List<Text> = ["unused | 100 1 $aAsh | {title} | 490 0 $aSaga ;$v1"]
    expect in_the_saga(numbered + record).has("Missing: 1.")
      == in_the_saga(plain + record).has("Missing: 1.")
  }
}

test "which book a record numbers doesn't depend on the inventory's order" {
  chosen = each(0..64)
  owned = sea_titles.filter(title => (chosen >> (sea_titles.find(title) else 0)) % 2 == 1)
  on_cart = [in_saga("Ash", "Two", "2")] + owned.map(title => "100 1 $aAsh | {title}")
  for title in sea_titles {
    numbered: List<Text> = ["unused | 100 1 $aAsh | {title} | 490 0 $aSaga ;$v1"]
    expect in_the_saga(on_cart + numbered) == in_the_saga(on_cart.reversed() + numbered)
  }
}

// Returns the series' note and its books, without the codes, which do depend on the order.
fn in_the_saga(records: [Text]) -> List<Text> {
  lines = by_author(records.map(record => record[..]))
  start = lines.find("        Series: Saga") else panic("volume 2 is on the cart")
  lines[start + 1..].map(line => copy line[8..].trim().trim_prefix("1. ")).sorted()
}

const with_subjects = [
  "100 1 $aAsh | 245 14$aThe zoo | 650  0$aBears. | 650  0$aAnts.",
  "100 1 $aAsh | 245 14$aThe zoo | 650  0$aBEARS | 650  0$aLarge type books.",
  "100 1 $aAsh | 240 10$aZoo.$lSpanish | 245 13$aEl zoo",
  "100 1 $aYew | 245 10$aWoods | 650  0$aBears | 490 0 $aSaga ;$v2",
  "245 00$aPlain",
]

test "a work is under each subject that any of its editions has" {
  expect lists_for(with_subjects)[1] == [
    "Ants",
    "  001B  The zoo / Ash",
    "  002C    The zoo [LARGE PRINT]",
    "  003D    El zoo [Spanish]",
    "Bears",
    "  004E  Saga, 2: Woods / Yew",
    "  001B  The zoo / Ash",
    "  002C    The zoo [LARGE PRINT]",
    "  003D    El zoo [Spanish]",
    "Large print books",
    "  002C  The zoo [LARGE PRINT] / Ash",
    "Spanish, books in",
    "  003D  El zoo [Spanish] / Ash",
    "Other books",
    "  005F  Plain",
  ]
}

test "under a subject, a series is in reading order among the other titles" {
  expect lists_for([
    in_saga("Ash", "Acorn", "10"),
    in_saga("Ash", "Willow", "9"),
    "245 00$aTrees",
    "245 04$aThe roots",
  ])[1]
    == [
      "Other books",
      "  004E  The roots",
      "  002C  Saga, 9: Willow / Ash",
      "  001B  Saga, 10: Acorn / Ash",
      "  003D  Trees",
    ]
}

test "under a subject, a series keeps an article that its record doesn't say to skip" {
  series = "830  0$aA to Z mysteries ;$v1"
  expect lists_for(["245 00$aMoby Dick", "245 00$aKidnapped | {series}"])[1]
    == ["Other books", "  002C  A to Z mysteries, 1: Kidnapped", "  001B  Moby Dick"]
}

test "whatever a record says to skip, a subject files its series by the next character" {
  name = each("A to Z", "The end", "An owl", "Les amis", "Zebra novels")
  count = each(0..5)
  titles = ["Ant", "Fox", "Pig", "Yak"]
  records = titles.map(title => "245 00$a{title}") + ["245 00$aOne | 830  {count}$a{name} ;$v1"]
  lines = lists_for(records.map(record => record[..]))[1][1..]
  expect lines.find_where(line => line.contains(name))
    == titles.count(title => title.lower_ascii() < name[count..].trim().lower_ascii())
}

test "a heading about print size doesn't hide a book's only subject" {
  expect lists_for(["245 00$aHondo | 650  0$aLarge type books. | 655  7$aWesterns.$2fast"])[1]
    .has("Westerns")
}

test "a book whose series, subject or size says large print has its own code" {
  firm = "100 1 $aGrisham | 245 14$aThe firm"
  sign = each(
    "830  0$aThorndike Press.$pLarge print basic series.",
    "810 2 $aReader's Digest Association.$tLarge print collection",
    "800 1 $aGrisham.$tLarge print library",
    "650  0$aLawyers$xLarge type books.",
    "600 10$aLawyers$vLarge type books.",
    "630 00$aLawyers$vLarge type books.",
    "300   $a600 p. ;$c24 cm (large print)",
  )

  expect lists_for(["{firm} | 650  0$aLawyers.", "{firm} | {sign}"])[1] == [
    "Large print books",
    "  002C  The firm [LARGE PRINT] / Grisham",
    "Lawyers",
    "  001B  The firm / Grisham",
    "  002C    The firm [LARGE PRINT]",
  ]
}

test "a limit keeps a work's first subjects" {
  expect lists_for(with_subjects, 1)[1].filter(line => not line.starts_with(" "))
    == ["Bears", "Large print books", "Spanish, books in", "Other books"]
}
