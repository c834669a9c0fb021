import ./samples { by_author, lists_for }

const caspian = "100 1 $aLewis | 245 10$aPrince Caspian | 490 0 $aNarnia ;$v2"
const nephew = "100 1 $aLewis | 245 14$aThe magician's nephew | 490 0 $aNarnia ;$v6"
const horse = "100 1 $aLewis | 245 14$aThe horse and his boy | 490 0 $aNarnia ;$v3"

test "a typed number replaces the records', which may then be missing or beyond the notes" {
  lists = lists_for([
    caspian,
    "{caspian} | 250   $aLarge print ed. + ,Narnia,4",
    "{nephew} + ,Narnia,1",
    "{horse} + ,Narnia,",
    "gone | {horse} + ,Narnia,9",
  ])

  expect lists[0][3..] == [
    "        Series: Narnia",
    "          Missing: 2.",
    "  003D    1. The magician's nephew",
    "  004E    3. The horse and his boy",
    "  001B    4. Prince Caspian",
    "  002C      Prince Caspian [LARGE PRINT]",
  ]

  expect lists[1] == [
    "Large print books",
    "  002C  Narnia, 4: Prince Caspian [LARGE PRINT] / Lewis",
    "Other books",
    "  003D  Narnia, 1: The magician's nephew / Lewis",
    "  004E  Narnia, 3: The horse and his boy / Lewis",
    "  001B  Narnia, 4: Prince Caspian / Lewis",
    "  002C    Prince Caspian [LARGE PRINT]",
  ]
}

test "a typed number counts with no record's, in or out, and under a corrected name" {
  expect by_author(
    [
      "100 1 $aChild | 245 10$aKilling floor | 490 0 $aA Jack Reacher novel ;$v1",
      "100 1 $aChild | 245 10$aDie trying | 490 0 $aReacher ;$v2",
      "typed | in,Tripwire,Child + ,Reacher,3",
      "out | 100 1 $aChild | 245 10$aEcho burning + ,jack reacher,5",
      "unused | 100 1 $aChild | 245 10$aWithout fail | 490 0 $aReacher ;$v6",
    ],
    ["series,Reacher,Jack Reacher"],
  )
    == [
      "Child",
      "        Series: Jack Reacher",
      "          Missing: 4, 6. Checked out: 5.",
      "  001B    1. Killing floor",
      "  002C    2. Die trying",
      "  003D    3. Tripwire",
    ]
}

test "a typed omnibus counts for all its numbers, and a fraction for none" {
  expect by_author(["{caspian} + ,Narnia,v. 1-3", "{nephew} + ,Narnia,4.50"])[2..] == [
    "          Missing: 4.",
    "  001B    1-3. Prince Caspian",
    "  002C    4.5. The magician's nephew",
  ]
}

test "a typed number replaces an unused record's, even by way of a uniform title" {
  (on_cart, unused) = each(
    ("245 10$aSea", "245 10$aSea | 041 0 $aspa"),
    ("240 10$aSea | 245 10$aOcean", "245 10$aSea :$ba log"),
    ("245 10$aSea :$ba log", "240 10$aSea | 245 10$aOcean"),
  )

  lines = by_author(["{on_cart} + ,Saga,2", "unused | {unused} | 490 0 $aSaga ;$v{each(1, 7)}"])
  expect lines[2] == "          Missing: 1." and lines[3].starts_with("  001B    2. ")
}

test "a typed number leaves the work's other series, and other works' numbers, alone" {
  expect by_author(["{caspian} | 490 0 $aPuffin ;$v1 + ,Narnia,1", "unused | {horse}"]) == [
    "Lewis",
    "        Series: Narnia",
    "          Missing: 2-3.",
    "  001B    1. Prince Caspian",
    "        Series: Puffin",
    "  001B    1. Prince Caspian",
  ]
}

fn clashing_lines(records: [Str], fixes: [Str] = []) -> List<Int> {
  _ = lists_for(records, fixes: fixes) catch problems { return problems.all.map(each => each.line) }
  []
}

test "each copy is refused whose work has another typed number in that series" {
  large = "{caspian} | 250   $aLarge print"
  expect clashing_lines([
    "{caspian} + ,Narnia,3",
    "{horse} + ,Narnia,3",
    "out | {large} + ,The Narnia series,{each("4", "3.5", "3-4")}",
    "typed | in,Prince Caspian,Lewis + ,Narnia,3",
    "{caspian} + ,Narnia,",
  ]) == [2, 4, 5]

  expect clashing_lines(["{caspian} + ,Narnia,3", "{large} + ,Aslan,4"], ["series,Aslan,Narnia"])
    == [2, 3]
}

test "typed numbers don't clash if they read the same, or one is gone, dropped or elsewhere" {
  other =
    each("{caspian} + ,Narnia,book three", "gone | {caspian} + ,Narnia,4", "{caspian} + ,Aslan,4")
  expect clashing_lines(["{caspian} + ,Narnia,3", other]).is_empty()
  expect clashing_lines(["{caspian} + ,Narnia,3", "{caspian} + ,Narnia,4"], ["series,Narnia,"])
    .is_empty()
}

test "the subject list shows and files a work by the series that's typed first" {
  lists = lists_for(
    [
      "{caspian} + ,Dropped,1",
      "out | {caspian} | 250   $aLarge print + ,Aslan,9",
      "{caspian} + ,Zoo,1",
      "{horse} + ,Aslan,8",
      "100 1 $aLewis | 245 10$aMiracles",
    ],
    fixes: ["series,Dropped,"],
  )

  expect lists[1] == [
    "Other books",
    "  003D  Aslan, 8: The horse and his boy / Lewis",
    "  001B  Aslan, 9: Prince Caspian / Lewis (2 copies)",
    "  004E  Miracles / Lewis",
  ]

  expect lists[0].filter(line => line.contains("Series: ")).map(line => line.trim())
    == ["Series: Aslan", "Series: Narnia", "Series: Zoo"]
}

test "a work with no number in its first typed series is filed by its title" {
  expect lists_for(["{caspian} + ,Aslan", horse])[1] == [
    "Other books",
    "  002C  Narnia, 3: The horse and his boy / Lewis",
    "  001B  Prince Caspian / Lewis",
  ]
}

test "the author list still names the shared series in which a work's number is lowest" {
  lines = by_author([
    "100 1 $aAsh | 245 10$aElm | 830  0$aSaga ;$v1 + ,Trail,2",
    "100 1 $aYew | 245 10$aFir | 830  0$aSaga ;$v2 + ,Trail,1",
  ])

  expect lines.has("  001B  Elm (Saga, 1)") and lines.has("  002C  Fir (Trail, 1)")
}
