// What a book takes from the donated records of its work, whether or not a copy uses them.
import ./samples { by_author, in_saga, lists_for, numbered }

const killing_floor = "100 1 $aChild, Lee | 245 10$aKilling floor"
const die_trying = "100 1 $aChild, Lee | 245 10$aDie trying | 490 0 $aJack Reacher ;$v2"
const tripwire = "100 1 $aChild, Lee | 245 10$aTripwire | 490 0 $aJack Reacher ;$v3"
const reacher_1 = "490 0 $aJack Reacher ;$v1"

test "a book takes its series, and nothing else, from a record that no copy uses" {
  lists = lists_for([
    killing_floor,
    "unused | {killing_floor} | {reacher_1} | 650  0$aCounterfeiters$vFiction.",
    die_trying,
  ])

  expect lists[0][2..] == [
    "Child, Lee",
    "        Series: Jack Reacher",
    "  001B    1. Killing floor",
    "  002C    2. Die trying",
  ]

  expect lists[1] == [
    "Other books",
    "  001B  Jack Reacher, 1: Killing floor / Child, Lee",
    "  002C  Jack Reacher, 2: Die trying / Child, Lee",
  ]
}

test "a typed copy joins its series, whether it's in or out" {
  unused = ["unused | {killing_floor} | {reacher_1}", "unused | {tripwire}"]
  expect by_author([unused[0], unused[1], `typed | out,Killing Floor,"Child, Lee"`, die_trying])
    == [
      "Child, Lee",
      "        Series: Jack Reacher",
      "          Missing: 3. Checked out: 1.",
      "  002C    2. Die trying",
    ]

  expect by_author([
    unused[0],
    unused[1],
    `typed | in,Killing Floor,"Child, Lee"`,
    "out | {die_trying}",
  ])
    == [
      "Child, Lee",
      "        Series: Jack Reacher",
      "          Missing: 3. Checked out: 2.",
      "  001B    1. Killing Floor",
    ]
}

test "a number comes from another print size, but not from another author's book" {
  expect by_author([
    "{killing_floor} | 490 0 $aJack Reacher",
    "unused | {killing_floor} | 250   $aLarge print ed. | {reacher_1}",
    die_trying,
    "unused | {tripwire}",
    "100 1 $aGarfield, Brian | 245 10$aTripwire",
  ])
    == [
      "Child, Lee",
      "        Series: Jack Reacher",
      "          Missing: 3.",
      "  001B    1. Killing floor",
      "  002C    2. Die trying",
      "Garfield, Brian",
      "  003D  Tripwire",
    ]
}

test "a record that no copy uses brings in no new series" {
  old_man = "100 1 $aHemingway, Ernest | 245 14$aThe old man and the sea"
  lists =
    lists_for([old_man, "{each("gone", "unused")} | {old_man} | 830  0$aScribner library ;$v104"])
  expect lists[0][2..] == ["Hemingway, Ernest", "  001B  The old man and the sea"]
  expect lists[1] == ["Other books", "  001B  The old man and the sea / Hemingway, Ernest"]
}

test "a uniform title takes no number if it could mean either of two works" {
  uniform = "100 1 $aAsh | 240 10$aSea.$lSpanish | 245 10$aMar"
  log = "unused | {in_saga("Ash", "Sea :$ba log", "1")}"
  on_cart: List<Text> = [in_saga("Ash", "Two", "2"), uniform]
  expect by_author(on_cart + [log]).has("  002C    1. Mar [Spanish]")
  expect by_author(on_cart + [log, "unused | 100 1 $aAsh | 245 10$aSea :$ba map"])
    == by_author(on_cart)

  // The cart has it beside a book with no subtitle, so that's the work that it means.
  with_plain = on_cart + ["100 1 $aAsh | 245 10$aSea"]
  expect by_author(with_plain + [log]) == by_author(with_plain)
}

test "a book joins another author's series only if anyone may write that series" {
  on_cart: List<Text> = [in_saga("Ash", "Two", "2"), "100 1 $aYew | 245 10$aOne"]
  expect by_author(on_cart + ["unused | {in_saga("Yew", "One", "1")}"]) == by_author(on_cart)
  expect by_author(on_cart + ["unused | {in_saga("Yew", "One", "1", "830  0")}"]) == [
    "Ash",
    "  001B  Two (Saga, 2)",
    "Saga (a series by several authors)",
    "  002C  1. One / Yew",
    "  001B  2. Two / Ash",
    "Yew",
    "  002C  One (Saga, 1)",
  ]
}

test "of an unused record's two series, only the one on the cart is taken" {
  expect lists_for([
    killing_floor,
    "unused | {killing_floor} | 490 0 $aThrillers ;$v0 | {reacher_1}",
    die_trying,
  ]) == lists_for(["{killing_floor} | {reacher_1}", die_trying])
}

table Chronicle | title: Str     | first_order: Int | newer_order: Int {
  lion          | "Lion"         | 1                | 2
  caspian       | "Caspian"      | 2                | 4
  voyage        | "Voyage"       | 3                | 5
  chair         | "Silver chair" | 4                | 6
  horse         | "Horse"        | 5                | 3
  magician      | "Magician"     | 6                | 1
  battle        | "Last battle"  | 7                | 7
}

fn Chronicle.record(self, is_newer: Bool = false) -> Text {
  numbered("Lewis", @title, "Narnia", "{if is_newer { @newer_order } else { @first_order }}")
}

// Prints this cart, with donated records that number all seven books in both orders.
fn narnia(on_cart: List<Text>) -> List<List<Text>> {
  unused = Chronicle.all.flat_map(book => [book.record(), book.record(is_newer: true)])
  lists_for((on_cart + unused.map(record => "unused | {record}")).map(record => record[..]))
}

test "a whole set is numbered by its own records, in both lists" {
  lists = narnia(Chronicle.all.map(book => book.record()))
  expect lists[0][4..] == Chronicle.all.map(book => {
    "  {codes.code_at(Int(book))}    {book.first_order}. {book.title}"
  })

  expect lists[1][1..] == Chronicle.all.map(book => {
    "  {codes.code_at(Int(book))}  Narnia, {book.first_order}: {book.title} / Lewis"
  })
}

test "a whole set has no note, even if its own records mix two numberings" {
  lists = narnia(Chronicle.all.map(book => book.record(is_newer: book is :horse | :magician)))
  expect lists[0][4..] == [
    "  001B    1. Lion",
    "  006G    1. Magician",
    "  002C    2. Caspian",
    "  005F    3. Horse",
    "  003D    3. Voyage",
    "  004E    4. Silver chair",
    "  007H    7. Last battle",
  ]
}

test "a number is missing if a record also gives it to a work that the cart lacks" {
  on_cart: List<Text> = [
    Chronicle.lion.record(),
    "out | {Chronicle.horse.record()}",
    Chronicle.magician.record(),
  ]
  expect narnia(on_cart)[0][4..]
    == ["          Missing: 2-4, 7. Checked out: 5.", "  001B    1. Lion", "  003D    6. Magician"]
}

test "a typed book has the lowest number that it's given, and its others aren't missing" {
  expect by_author([
    Chronicle.lion.record(),
    "typed | in,Voyage,Lewis",
    "unused | {Chronicle.voyage.record()}",
    "unused | {Chronicle.voyage.record(is_newer: true)}",
  ])[2..] == ["          Missing: 2, 4.", "  001B    1. Lion", "  002C    3. Voyage"]
}

test "a work's own number in one series leaves it its donated number in another" {
  expect by_author([
    "{in_saga("Ash", "Elm", "2")} | 490 0 $aTrail",
    "unused | {in_saga("Ash", "Elm", "1")} | 490 0 $aTrail ;$v1",
  ])[1..]
    == ["        Series: Saga", "  001B    2. Elm", "        Series: Trail", "  001B    1. Elm"]
}

test "a record gives a work each number of an omnibus, and none for a fraction" {
  expect by_author([
    in_saga("Ash", "Elm", "5"),
    "unused | {in_saga("Ash", "Elm", "1-3")}",
    "unused | {in_saga("Ash", "Elm", "4.5")}",
    "unused | {in_saga("Ash", "Story", "1.5")}",
    "unused | {in_saga("Ash", "Pair", "3-4")}",
  ])[2..] == ["          Missing: 3-4.", "  001B    5. Elm"]
}

test "a book that's known by its uniform title owns the numbers of the work that it means" {
  expect by_author([
    "100 1 $aAsh | 240 10$aSea.$lSpanish | 245 10$aMar | 490 0 $aSaga ;$v2",
    "unused | {in_saga("Ash", "Sea :$ba log", "1")}",
  ])[2..] == ["  001B    2. Mar [Spanish]"]
}

const sea_titles = [
  "245 10$aSea",
  "245 10$aSea | 250   $aLarge print",
  "245 10$aSea :$ba log",
  "245 10$aSea :$ba map",
  "240 10$aSea | 245 14$aThe open sea",
  "240 10$aSea.$lSpanish | 245 10$aMar",
]

// A copy that's out isn't listed, but shows which books the program takes for the same work.
test "a record numbers the same books whether or not a copy uses it" {
  chosen = each(0..64)
  owned = sea_titles.filter(title => (chosen >> (sea_titles.find(title) else 0)) % 2 == 1)
  on_cart = [in_saga("Ash", "Two", "2")] + owned.map(title => "100 1 $aAsh | {title}")
  before = lists_for(on_cart)
  for title in sea_titles {
    record = "100 1 $aAsh | {title}"
    expect lists_for(on_cart + ["unused | {record}"]) == before

    // A new copy can change which books are side by side, and then there's nothing to compare.
    if lists_for(on_cart + ["out | {record}"]) != before { continue }
    numbered = "{record} | 490 0 $aSaga ;$v1"
    with_copy = lists_for(on_cart + ["out | {numbered}"])
    expect lists_for(on_cart + ["unused | {numbered}"])
      == with_copy.map(list => list.map(line => line.replace("Checked out", "Missing")))
  }
}

// The proof of this leaves out most of these titles.
test "a record's number isn't missing just if it's for a work that the record would number" {
  chosen = each(0..64)
  owned = sea_titles.filter(title => (chosen >> (sea_titles.find(title) else 0)) % 2 == 1)
  sequel: List<Text> = [in_saga("Ash", "Two", "2")]
  plain = sequel + owned.map(title => "100 1 $aAsh | {title}")
  numbered = sequel + owned.map(title => "100 1 $aAsh | {title} | 490 0 $aSaga ;$v3")
  for title in sea_titles {
    record: List<Text> = ["unused | 100 1 $aAsh | {title} | 490 0 $aSaga ;$v1"]
    expect in_the_saga(numbered + record).has("Missing: 1.")
      == in_the_saga(plain + record).has("Missing: 1.")
  }
}

test "which book a record numbers doesn't depend on the inventory's order" {
  chosen = each(0..64)
  owned = sea_titles.filter(title => (chosen >> (sea_titles.find(title) else 0)) % 2 == 1)
  on_cart = [in_saga("Ash", "Two", "2")] + owned.map(title => "100 1 $aAsh | {title}")
  for title in sea_titles {
    numbered: List<Text> = ["unused | 100 1 $aAsh | {title} | 490 0 $aSaga ;$v1"]
    expect in_the_saga(on_cart + numbered) == in_the_saga(on_cart.reversed() + numbered)
  }
}

// Returns the series' note and its books, without the codes, which do depend on the order.
fn in_the_saga(records: [Text]) -> List<Text> {
  lines = by_author(records.map(record => record[..]))
  start = lines.find("        Series: Saga") else panic("volume 2 is on the cart")
  lines[start + 1..].map(line => copy line[8..].trim().trim_prefix("1. ")).sorted()
}
