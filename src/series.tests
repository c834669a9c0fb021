// A series' order, its heading and its notes, as the author list prints them.
import ./samples { by_author, in_saga, lists_for, numbered }

test "a series is in reading order, with a note on what can't be had" {
  expect by_author([
    in_saga("Ash", "Acorn", "10"),
    in_saga("Ash", "Between", "4.5"),
    in_saga("Ash", "Omnibus", "v. 1-3"),
    in_saga("Ash", "Extra", ""),
    in_saga("Ash", "Nine", "bk. 9"),
    "100 1 $aAsh | 245 10$aNine | 250   $aLarge print",
    "100 1 $aAsh | 245 10$aZebra",
    "out | {in_saga("Ash", "Two", "2")}",
    "out | {in_saga("Ash", "Six", "6")}",
    "gone | {in_saga("Ash", "Last", "12")}",
  ])
    == [
      "Ash",
      "  007H  Zebra",
      "        Series: Saga",
      "          Missing: 4-5, 7-8, 11-12. Checked out: 6.",
      "  003D    1-3. Omnibus",
      "  002C    4.5. Between",
      "  005F    9. Nine",
      "  006G      Nine [LARGE PRINT]",
      "  001B    10. Acorn",
      "  004E    (no number) Extra",
    ]
}

test "a numbered part isn't called missing because its record names an imprint" {
  naruto = "100 1 $aKishimoto | 245 10$aNaruto.$nVol."
  expect by_author(["{naruto} 1 | 490 0 $aShonen Jump manga", "{naruto} 2"]) == [
    "Kishimoto",
    "        Series: Naruto",
    "  001B    1. Naruto. Vol. 1",
    "  002C    2. Naruto. Vol. 2",
  ]
}

test "the second book of an omnibus isn't called missing" {
  expect by_author([in_saga("Ash", "Both", "bk. 1 & 2"), in_saga("Ash", "Third", "3")])[2..]
    == ["  001B    1-2. Both", "  002C    3. Third"]
}

test "two authors' series of one name are kept apart" {
  expect by_author([in_saga("Ash", "One", "1"), in_saga("Yew", "Two", "2")]) == [
    "Ash",
    "        Series: Saga",
    "  001B    1. One",
    "Yew",
    "        Series: Saga",
    "          Missing: 1.",
    "  002C    2. Two",
  ]
}

test "a series by several authors has its own heading" {
  expect by_author([in_saga("Ash", "Two", "2"), in_saga("Yew", "One", "1", "830  0")]) == [
    "Ash",
    "  001B  Two (Saga, 2)",
    "Saga (a series by several authors)",
    "  002C  1. One / Yew",
    "  001B  2. Two / Ash",
    "Yew",
    "  002C  One (Saga, 1)",
  ]
}

test "a series with no numbers, or nothing available, isn't shown" {
  expect by_author([in_saga("Ash", "Some", ""), "out | {in_saga("Yew", "Two", "2")}"])
    == ["Ash", "  001B  Some"]
}

test "stock numbers put books in order, and get no note" {
  lists = lists_for([
    numbered("Jordan, Penny", "Bought", "Harlequin presents", "2345"),
    numbered("Jordan, Penny", "Promised", "Harlequin presents", "1980"),
    "out | {numbered("Jordan, Penny", "Stolen", "Harlequin presents", "2001")}",
  ])

  expect lists[0][2..] == [
    "Jordan, Penny",
    "        Series: Harlequin presents",
    "  002C    1980. Promised",
    "  001B    2345. Bought",
  ]

  expect lists[1] == [
    "Other books",
    "  002C  Harlequin presents, 1980: Promised / Jordan, Penny",
    "  001B  Harlequin presents, 2345: Bought / Jordan, Penny",
  ]
}

test "a year tells two annuals apart, and gets no note" {
  expect by_author([
    numbered("Ash, Ann", "Best stories", "Best stories", "2005"),
    numbered("Ash, Ann", "Best stories", "Best stories", "2003"),
  ])
    == [
      "Ash, Ann",
      "        Series: Best stories",
      "  002C    2003. Best stories",
      "  001B    2005. Best stories",
    ]
}

test "the notes count 499, and not 500" {
  expect by_author([
    numbered("Ash, Ann", "Dust", "Trail", "2"),
    "unused | {numbered("Ash, Ann", "Rain", "Trail", "499")}",
    numbered("Birch, Bo", "Salt", "Harbor", "2"),
    "unused | {numbered("Birch, Bo", "Tide", "Harbor", "500")}",
  ])
    == [
      "Ash, Ann",
      "        Series: Trail",
      "          Missing: 1, 3-499.",
      "  001B    2. Dust",
      "Birch, Bo",
      "        Series: Harbor",
      "          Missing: 1.",
      "  002C    2. Salt",
    ]
}

test "of an omnibus that runs past 499, the notes count the part below 500" {
  expect by_author([in_saga("Ash", "One", "1"), "out | {in_saga("Ash", "Many", "498-502")}"])[2]
    == "          Missing: 2-497. Checked out: 498-499."
}

test "notes agree with a plain reading of any small cart" {
  statuses = ["", "out | ", "gone | "]
  chosen = [each(0..3), each(0..3), each(0..3), each(0..3)]
  if not chosen.has(0) { return }
  records = List.filled_by(4, at => statuses[chosen[at]] + in_saga("Ash", "T{9 - at}", "{at + 1}"))
  lines = by_author(records.reversed())

  // Each volume is named once: in the list, as checked out, or as missing.
  var named: List<List<Int>> = [[], [], []]
  for line in lines[2..] {
    if line.contains(". T") {
      named[0].push(line.words().list()[1].trim_suffix(".").to_int() else panic("a number"))
      continue
    }

    var kind = 0
    for word in line.words() {
      if word is "Missing:" | "out:" {
        kind = if word == "out:" { 1 } else { 2 }
      }

      ends = word.trim_end_chars(ascii_set(".,")).split('-').filter_map(end => end.to_int())
      if not ends.is_empty() {
        for number in ends[0]..=ends[ends.size - 1] { named[kind].push(number) }
      }
    }
  }

  for kind in 0..3 {
    expect named[kind] == [1, 2, 3, 4].filter(number => chosen[number - 1] == kind)
  }
}
