const records = `
  =001  a1
  =003  North
  =020    $a0441172717 (pbk.) :$c9.99
  =020    $a9780786200009$qlarge print
  =245  10$aDune

  =001  a1
  =003  South
  =245  10$aEmma

  =001  \\b2\
  =020    $a0-441-17271-7
  =245  10$aDune :$ba novel
  `

fn cart_of(rows: Str) -> Cart {
  var donated = Donations.new()
  expect donated.add_file("r", records).is_empty()
  join(inventory.read("copy,record,status,title,language,large print,subject\n{rows}"), donated)
}

fn ids_by_book(rows: Str) -> List<Text> {
  group(cart_of(rows).copies).map((_, book) => book.map(each => each.id).join(" "))
}

test "a copy finds its record by control number or by either form of ISBN" {
  cart = cart_of("1,{each("(North)a1", "B2", "0441172717", "978-0-441-17271-9")},in")
  expect cart.copies.map(each => each.edition.title.text) == ["Dune"]
  expect cart.warnings.is_empty()
}

test "editions are grouped, but not across languages or print sizes" {
  expect ids_by_book("1,(North)a1,in\n2,b2,out\n3,(South)a1,in\n4,,in,DUNE") == ["1 2 4", "3"]
  expect ids_by_book("1,b2,in\n2,9780786200009,in\n3,b2,in,,,yes") == ["1", "2 3"]
  expect ids_by_book("1,b2,in\n2,b2,in,,Spanish\n3,,in,Dune,spa") == ["1", "2 3"]
}

test "an ISBN is of a large-print book if either of its forms says so" {
  var donated = Donations.new()
  record = "001 r1\n020   $a9780306406157\n020   $a0306406152 (large print)\n245 10$aDune"
  expect donated.add_file("r", record).is_empty()
  cart = join(inventory.read("copy,record,status\n1,r1,in\n2,9780306406157,in"), donated)
  expect cart.copies.map(each => each.edition.key.is_large_print) == [true, true]
}

// Two ISBNs, each in both its forms.
table Isbn    | edition: Int | written: Str {
  first_short | 1            | "0306406152"
  first_long  | 1            | "978-0-306-40615-7"
  other_short | 2            | "080442957X"
  other_long  | 2            | "9780804429573"
}

test "one record gives each of its ISBNs one print size" (listed: List<(Isbn, Bool)>) {
  var record = "001 r1\n245 10$aDune\n", donated = Donations.new()
  for (isbn, is_marked) in listed {
    record += "020   $a{isbn.written}{if is_marked { "$qlarge print" } else { "" }}\n"
  }

  expect donated.add_file("r", record).is_empty()
  large = listed.filter(each => each.1).map(each => each.0.edition)
  for (isbn, _) in listed {
    sizes = donated.find(isbn.written).map(found => found.edition.key.is_large_print)
    expect Set.of(sizes).keys() == [large.has(isbn.edition)]
  }

  expect donated.find("r1")[0].edition.key.is_large_print
    == (not listed.is_empty() and listed.all(each => large.has(each.0.edition)))
}

test "a copy that can't be described stops the printing, unless it's gone" {
  expect cart_of("1,a1,in\n2,zz,out\n3,,in\n4,zz,lost") fails Problems {
    all: [
      Problem {
        line: 2,
        message: "copy 1 needs a title, since a1 is one book at r:1 and another at r:7",
      },
      Problem { line: 3, message: "copy 2 needs a title, since no record has zz" },
      Problem { line: 4, message: "copy 3 needs a title, since it has no record" },
    ],
  }
}

test "a typed title stands in for a record that isn't found" {
  cart = cart_of("1,zz,in,Holes\n2,b2,in,Ignored")
  expect cart.copies.map(each => each.edition.title.text) == ["Holes", "Dune"]
  expect cart.warnings.map(each => each.message)
    == ["copy 1 is listed by its typed title, since no record has zz"]
}

expect cart_of("1,,in,Holes,,,Adventure").copies[0].typed_subject?.text == "Adventure"

test "a copy on the cart gets a warning for each typed language that isn't known" {
  (typed, unknown) = each(
    ("", ""),
    ("SPANISH", ""),
    ("spa & Haitian Creole", ""),
    ("n/a", "n a"),
    ("Español", "espanol"),
    ("en, French and tlh", "en|tlh"),
  )

  status = each("in", "out", "lost")
  record = each("b2", "", "zz")
  cart = cart_of("27,{record},{status},Dune,\"{typed}\"")
  var expected = unknown.split('|')
    .filter(name => not name.is_empty())
    .map(name => { "copy 27 is in \"{name}\", which isn't a known language" })

  if record == "zz" {
    expected.insert(0, "copy 27 is listed by its typed title, since no record has zz")
  }

  if status == "lost" { expected.clear() }
  expect cart.warnings == expected.map(message => Problem { line: 2, message })
}

test "each record that's skipped gets a warning" {
  var donated = Donations.new()
  expect donated.add_file("r", "=001  a\n\n=001  b\noops") == [
    "r:1: skipped a record: it has no title",
    "r:4: skipped a record: the line doesn't begin with a tag",
  ]
}
