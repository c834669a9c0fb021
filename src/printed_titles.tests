// A book with no uniform title takes its number from a record that has its printed title.
import ./samples { by_author, lists_for }

const stone = "100 1 $aRowling | 245 10$aSorcerer's stone | 240 10$aPhilosopher's stone"
const chamber = "100 1 $aRowling | 245 10$aChamber of secrets | 490 0 $aPotter ;$v2"

test "a typed book takes its number from a record with its title and another uniform one" {
  expect by_author([
    chamber,
    "unused | {stone} | 490 0 $aPotter ;$v1",
    "typed | in,Sorcerer's stone,Rowling",
  ])[1..]
    == [
      "        Series: Potter",
      "  002C    1. Sorcerer's stone",
      "  001B    2. Chamber of secrets",
    ]
}

test "a uniform title changes nothing that a book takes from a record with its title" {
  title = each("Elm", "Elm: a study", "Saga")
  book =
    each("typed | in,{title},Ash", "typed | out,The {title},Ash", "100 1 $aAsh | 245 10$a{title}")
  typed_number = each("", " + ,Saga,3")
  number = each("1", "5")
  lines = ["", " | 240 10$aOlmo", " | 130 0 $aOlmo.$sDouai"].map(uniform => {
    record = "unused | 100 1 $aAsh | 245 10$a{title}{uniform} | 490 0 $aSaga ;$v"
    lists_for([
      "100 1 $aAsh | 245 10$aOak | 490 0 $aSaga ;$v2",
      book + typed_number,
      record + number,
      "{record}4",
    ])
  })

  expect lines[1] == lines[0] and lines[2] == lines[0]
}

test "a record that numbers a book by its printed title still numbers its own work" {
  expect by_author([
    chamber,
    "100 1 $aRowling | 245 10$aPhilosopher's stone",
    "unused | {stone} | 490 0 $aPotter ;$v1",
    "typed | in,Sorcerer's stone,Rowling",
  ])[2..]
    == [
      "  002C    1. Philosopher's stone",
      "  003D    1. Sorcerer's stone",
      "  001B    2. Chamber of secrets",
    ]
}

test "of the volumes under one uniform title, a book takes just the one with its title" {
  titan =
    ["1", "2"].map(n => "unused | 240 10$aShingeki | 245 10$aTitan {n} | 490 0 $aTitan ;$v{n}")
  expect by_author([titan[0], titan[1], "typed | in,Titan 2, + ,Titan"])[2..]
    == ["          Missing: 1.", "  001B    2. Titan 2"]
}

test "a printed title gives no number if it could mean two works, or is another author's" {
  (author, other) = each(
    ("Rowling", "245 10$aSorcerer's stone | 240 10$aSorcerer's stone"),
    ("Rowling", "245 10$aSorcerer's stone | 240 10$aPebble"),
    ("Ash", "245 10$aElm"),
  )

  lines = by_author([
    chamber,
    "unused | {stone} | 490 0 $aPotter ;$v1",
    "unused | 100 1 $aRowling | {other}",
    "typed | in,Sorcerer's stone,{author}",
  ])

  expect lines.has("  002C  Sorcerer's stone") and lines.has("          Missing: 1.")
}
