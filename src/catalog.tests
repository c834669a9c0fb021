import ./samples { by_author, in_saga, lists_for }

test "authors are in order, and their titles are filed as their records say" {
  expect by_author([
    "245 00$aBeowulf",
    "100 1 $aSmith Jones, Ann. | 245 10$aZoo",
    "100 1 $aSmith, Zadie. | 245 14$aThe autograph man",
    "100 1 $aSmith, Zadie,$d1975- | 245 10$aSwing time",
    "100 1 $aSmith, Zadie. | 245 10$aA to Z",
    "100 1 $aÁlvarez, Julia. | 245 10$aYo!",
  ])
    == [
      "Álvarez, Julia",
      "  006G  Yo!",
      "Smith, Zadie",
      "  005F  A to Z",
      "  003D  The autograph man",
      "  004E  Swing time",
      "Smith Jones, Ann",
      "  002C  Zoo",
      "No author",
      "  001B  Beowulf",
    ]
}

test "whatever a record says to skip, both lists file its title by the next character" {
  count = each(0..10)
  title = "{"zzzzzzzzz"[..count]}mzzz"
  lists = lists_for(["245 00$aNut", "245 0{count}$a{title}", "245 00$aLime"])
  for list in lists {
    expect list.last_items(3) == ["  003D  Lime", "  002C  {title}", "  001B  Nut"]
  }
}

test "a series is filed without the characters that its record says to skip" {
  field = each("440  4", "830  4")
  lines =
    by_author([in_saga("Ash", "Two", "1"), "100 1 $aAsh | 245 10$aOne | {field}$aThe farm ;$v1"])
  expect lines.filter(line => line.contains("Series")).map(line => line.trim())
    == ["Series: The farm", "Series: Saga"]
}

test "editions share a line, with translations and large print below it" {
  expect by_author([
    "100 1 $aSachar, Louis. | 240 10$aHoles.$lSpanish | 245 10$aAgujeros | 700 1 $aRey, E.$4trl",
    "100 1 $aSachar, Louis. | 245 10$aHoles | 250   $aLarge print ed.",
    "100 1 $aSachar, Louis. | 245 10$aHoles",
    "100 1 $aSachar, Louis. | 245 10$aHoles :$ba novel | 250   $a2nd ed.",
    "out | 100 1 $aSachar, Louis. | 245 10$aHoles",
    "100 1 $aSachar, Louis. | 245 10$aFuzzy mud",
  ])
    == [
      "Sachar, Louis",
      "  004E  Fuzzy mud",
      "  003D  Holes (2 copies)",
      "  002C    Holes [LARGE PRINT]",
      "  001B    Agujeros [Spanish], translated by Rey",
    ]
}

test "a translation joins an original that has a subtitle" {
  expect by_author([
    "100 1 $aHarari, Y. | 240 10$aSapiens.$lSpanish | 245 10$aDe animales a dioses",
    "100 1 $aHarari, Y. | 245 10$aSapiens :$ba brief history",
  ])
    == [
      "Harari, Y.",
      "  002C  Sapiens: a brief history",
      "  001B    De animales a dioses [Spanish]",
    ]
}

test "a Spanish book has its own code, though its 008 has lost its spaces" {
  paula = "100 1 $aAllende, Isabel | 245 10$aPaula | 008 950101s1995"
  expect by_author([
    "{paula} nyu 000 0 eng d",
    "{paula} sp 000 0 spa d",
    "{paula} mx 000 0aspa",
    "{paula} nyu",
    "{paula} fr 000 0 spa d | 041 1 $afre$hspa",
  ])
    == [
      "Allende, Isabel",
      "  001B  Paula (2 copies)",
      "  003D    Paula [French]",
      "  002C    Paula [Spanish] (2 copies)",
    ]
}

test "a translation isn't offered in the language that it was translated from" {
  anna = "100 1 $aTolstoy, Leo | 245 10$aAnna Karenina | 041 1 "
  expect lists_for([
    "{anna}$aengrus",
    "{anna}$aeng$hrus",
    "100 1 $aNeruda, Pablo | 245 10$aOdes | 041 1 $aengspa$hspa",
    "100 1 $aSoto, Gary | 245 10$aCuentos | 041 0 $aengspa",
    "100 1 $aPaz, Octavio | 245 10$aSunstone | 041 1 $aeng$aspa",
  ])[1]
    == [
      "Spanish, books in",
      "  003D  Cuentos [English and Spanish] / Soto, Gary",
      "  002C  Odes [English and Spanish] / Neruda, Pablo",
      "  004E  Sunstone [English and Spanish] / Paz, Octavio",
      "Other books",
      "  001B  Anna Karenina / Tolstoy, Leo (2 copies)",
      "  003D  Cuentos [English and Spanish] / Soto, Gary",
      "  002C  Odes [English and Spanish] / Neruda, Pablo",
      "  004E  Sunstone [English and Spanish] / Paz, Octavio",
    ]
}

test "a typed author's years make no heading or code of their own" {
  expect by_author([
    "100 1 $aKing, Stephen,$d1947- | 245 10$aCarrie",
    "typed | in,Carrie,\"King, Stephen, 1947-\"",
  ]) == ["King, Stephen", "  001B  Carrie (2 copies)"]
}

test "a book with no available copy isn't offered" {
  expect lists_for(["out | 245 00$aBeowulf", "gone | 245 00$aEdda"])
    == [["No books are available now.", ""]]
}

const with_subjects = [
  "100 1 $aAsh | 245 14$aThe zoo | 650  0$aBears. | 650  0$aAnts.",
  "100 1 $aAsh | 245 14$aThe zoo | 650  0$aBEARS | 650  0$aLarge type books.",
  "100 1 $aAsh | 240 10$aZoo.$lSpanish | 245 13$aEl zoo",
  "100 1 $aYew | 245 10$aWoods | 650  0$aBears | 490 0 $aSaga ;$v2",
  "245 00$aPlain",
]

test "a work is under each subject that any of its editions has" {
  expect lists_for(with_subjects)[1] == [
    "Ants",
    "  001B  The zoo / Ash",
    "  002C    The zoo [LARGE PRINT]",
    "  003D    El zoo [Spanish]",
    "Bears",
    "  004E  Saga, 2: Woods / Yew",
    "  001B  The zoo / Ash",
    "  002C    The zoo [LARGE PRINT]",
    "  003D    El zoo [Spanish]",
    "Large print books",
    "  002C  The zoo [LARGE PRINT] / Ash",
    "Spanish, books in",
    "  003D  El zoo [Spanish] / Ash",
    "Other books",
    "  005F  Plain",
  ]
}

test "under a subject, a series is in reading order among the other titles" {
  expect lists_for([
    in_saga("Ash", "Acorn", "10"),
    in_saga("Ash", "Willow", "9"),
    "245 00$aTrees",
    "245 04$aThe roots",
  ])[1]
    == [
      "Other books",
      "  004E  The roots",
      "  002C  Saga, 9: Willow / Ash",
      "  001B  Saga, 10: Acorn / Ash",
      "  003D  Trees",
    ]
}

test "under a subject, a series keeps an article that its record doesn't say to skip" {
  series = "830  0$aA to Z mysteries ;$v1"
  expect lists_for(["245 00$aMoby Dick", "245 00$aKidnapped | {series}"])[1]
    == ["Other books", "  002C  A to Z mysteries, 1: Kidnapped", "  001B  Moby Dick"]
}

test "whatever a record says to skip, a subject files its series by the next character" {
  name = each("A to Z", "The end", "An owl", "Les amis", "Zebra novels")
  count = each(0..5)
  titles = ["Ant", "Fox", "Pig", "Yak"]
  records = titles.map(title => "245 00$a{title}") + ["245 00$aOne | 830  {count}$a{name} ;$v1"]
  lines = lists_for(records.map(record => record[..]))[1][1..]
  expect lines.find_where(line => line.contains(name))
    == titles.count(title => title.lower_ascii() < name[count..].trim().lower_ascii())
}

test "a heading about print size doesn't hide a book's only subject" {
  expect lists_for(["245 00$aHondo | 650  0$aLarge type books. | 655  7$aWesterns.$2fast"])[1]
    .has("Westerns")
}

test "a book whose series, subject or size says large print has its own code" {
  firm = "100 1 $aGrisham | 245 14$aThe firm"
  sign = each(
    "830  0$aThorndike Press.$pLarge print basic series.",
    "810 2 $aReader's Digest Association.$tLarge print collection",
    "800 1 $aGrisham.$tLarge print library",
    "650  0$aLawyers$xLarge type books.",
    "600 10$aLawyers$vLarge type books.",
    "630 00$aLawyers$vLarge type books.",
    "300   $a600 p. ;$c24 cm (large print)",
  )

  expect lists_for(["{firm} | 650  0$aLawyers.", "{firm} | {sign}"])[1] == [
    "Large print books",
    "  002C  The firm [LARGE PRINT] / Grisham",
    "Lawyers",
    "  001B  The firm / Grisham",
    "  002C    The firm [LARGE PRINT]",
  ]
}

test "a limit keeps a work's first subjects" {
  expect lists_for(with_subjects, 1)[1].filter(line => not line.starts_with(" "))
    == ["Bears", "Large print books", "Spanish, books in", "Other books"]
}
