import ./cart
import ./codes { Register }
import ./donations { Donations }
import ./inventory

// Prints a cart that has a copy of each record, whose fields are separated by " | ". A record that
// begins with "out | " or "gone | " has a copy with that status.
fn lists_for(records: [Str]) -> List<List<Text>> {
  var marc_text = "", rows = "copy,record,status\n"
  for at, record in records {
    var fields = record.split_text(" | ")
    status = if fields[0] is "out" | "gone" { fields.remove(0) } else { "in" }
    marc_text += "001 {at}\n{fields.join("\n")}\n\n"
    rows += "{at},{at},{status}\n"
  }

  var donated = Donations.new(), register = Register.new()
  expect donated.add_file("records", marc_text).is_empty()
  books = cart.group(cart.join(inventory.read(rows), donated).copies)
  register.assign(books)
  printed =
    print(works.gather(books, register), Layout { title: "", date: "", width: 80, height: 99 })
  printed.split('\u{c}').map(page => page.lines()[3..].map(line => copy line))
}

fn by_author(records: [Str]) -> List<Text> { lists_for(records)[0][2..] }

test "authors are in order, and their titles are filed as their records say" {
  expect by_author([
    "245 00$aBeowulf",
    "100 1 $aSmith Jones, Ann. | 245 10$aZoo",
    "100 1 $aSmith, Zadie. | 245 14$aThe autograph man",
    "100 1 $aSmith, Zadie,$d1975- | 245 10$aSwing time",
    "100 1 $aSmith, Zadie. | 245 10$aA to Z",
    "100 1 $aÁlvarez, Julia. | 245 10$aYo!",
  ])
    == [
      "Álvarez, Julia",
      "  006G  Yo!",
      "Smith, Zadie",
      "  005F  A to Z",
      "  003D  The autograph man",
      "  004E  Swing time",
      "Smith Jones, Ann",
      "  002C  Zoo",
      "No author",
      "  001B  Beowulf",
    ]
}

test "editions share a line, with translations and large print below it" {
  expect by_author([
    "100 1 $aSachar, Louis. | 240 10$aHoles.$lSpanish | 245 10$aAgujeros | 700 1 $aRey, E.$4trl",
    "100 1 $aSachar, Louis. | 245 10$aHoles | 250   $aLarge print ed.",
    "100 1 $aSachar, Louis. | 245 10$aHoles",
    "100 1 $aSachar, Louis. | 245 10$aHoles :$ba novel | 250   $a2nd ed.",
    "out | 100 1 $aSachar, Louis. | 245 10$aHoles",
    "100 1 $aSachar, Louis. | 245 10$aFuzzy mud",
  ])
    == [
      "Sachar, Louis",
      "  004E  Fuzzy mud",
      "  003D  Holes (2 copies)",
      "  002C    Holes [LARGE PRINT]",
      "  001B    Agujeros [Spanish], translated by Rey",
    ]
}

test "a translation joins an original that has a subtitle" {
  expect by_author([
    "100 1 $aHarari, Y. | 240 10$aSapiens.$lSpanish | 245 10$aDe animales a dioses",
    "100 1 $aHarari, Y. | 245 10$aSapiens :$ba brief history",
  ])
    == [
      "Harari, Y.",
      "  002C  Sapiens: a brief history",
      "  001B    De animales a dioses [Spanish]",
    ]
}

test "a book with no available copy isn't offered" {
  expect lists_for(["out | 245 00$aBeowulf", "gone | 245 00$aEdda"])
    == [["No books are available now.", ""]]
}
