import ./donations { Donations }
import ./edition { Edition }
import ./inventory

// Each line is "copy|record|author|title", with "|large" for large print. Returns each line's code,
// having saved the register and read it back, as happens between printings.
fn Register.print(edit self, lines: [Str]) -> List<Text> {
  copies = lines.map(line => {
    cells = line.split('|').list()
    var described = Edition.typed(cells[2], cells[3])
    described.key.is_large_print = cells.size > 4
    described.is_typed = cells[1].is_empty()
    BookCopy { id: cells[0], record: cells[1], is_available: true, edition: described }
  })

  @assign(cart.group(copies))
  self = Register.decode(@encode())
  copies.map(each => @code_of(each.edition.key))
}

fn printed_once() -> Register {
  var register = Register.new()
  expect register.print([
    "1|r1|Herbert|Dnue", "2|r2|Austen|Emma", "3|r3|Austen|Emma", "4||Poe|Tales",
  ]) == ["001B", "002C", "002C", "003D"]
  register
}

test "a code is kept while its book is away, and isn't given to another" {
  var register = printed_once()
  expect register.print(["5|r5|Adams|Shardik"]) == ["004E"]
  expect register.print(["8|r8|Austen|Emma", "5|r5|Adams|Shardik"]) == ["002C", "004E"]
}

test "a code follows a correction" {
  var register = printed_once()
  expect register.print(["1|r1|Herbert|Dune"]) == ["001B"]
  expect register.print(["1|r1|Herbert, Frank|Dune"]) == ["001B"]
  expect register.print(["4||Poe, Edgar|Tales"]) == ["003D"]
}

test "a code stays when a typed book gets a record" {
  var register = printed_once()
  expect register.print(["4|r4|Poe, Edgar Allan|Tales: a selection"]) == ["003D"]
}

test "a code doesn't follow a copy's number to another book" {
  var register = printed_once()
  reused = each(
    "1|r9|Herbert|Destination void",
    "1|r1|Sachar|Holes",
    "4||Poe|Poems",
    "2|r9|Austen|Emma|large",
  )
  expect register.print([reused]) == ["004E"]
}

const records = `
  =001  meyer
  =100  1 $aMeyer, Stephenie.
  =245  10$aTwilight

  =001  wiesel
  =100  1 $aWiesel, Elie.
  =245  10$aTwilight

  =001  kindred
  =100  1 $aButler, Octavia.
  =245  10$aKindred :$ba novel

  =001  comic
  =100  1 $aButler, Octavia.
  =245  10$aKindred :$ba graphic novel

  =001  james
  =130  0 $aBible.$sKing James
  =245  10$aHoly Bible

  =001  douai
  =130  0 $aBible.$sDouai
  =245  10$aHoly Bible

  =001  odyssey
  =100  0 $aHomer.
  =245  14$aThe odyssey

  =001  fagles
  =100  0 $aHomer.
  =245  14$aThe odyssey
  =700  1 $aFagles, Robert,$etranslator.
  `

const columns = "copy,status,record,title,author,language,large print"

// Prints a cart that has just copy 7, whose row is "record,title,author,language,large print", and
// then another. Says whether the second printing gave that copy the same code.
fn keeps_code(first: Str, second: Str) -> Bool {
  var donated = Donations.new(), register = Register.new()
  expect donated.add_file("records", records).is_empty()
  for row in [first, second] {
    rows = inventory.read("{columns}\n7,in,{row}")
    register.assign(cart.group(cart.join(rows, donated).copies))
    register = Register.decode(register.encode())
  }

  register.entries.size == 1
}

test "a code doesn't pass to another author's book of the same title" {
  meyer = each("meyer", `,Twilight,"Meyer, Stephenie"`, `n/a,Twilight,"Meyer, Stephenie"`)
  wiesel = each("wiesel", `,Twilight,"Wiesel, Elie"`, `n/a,Twilight,"Wiesel, Elie"`)
  expect not keeps_code(meyer, wiesel) and not keeps_code(wiesel, meyer)
  expect not keeps_code(meyer, ",Twilight")
}

test "a code doesn't pass to another language or print size" {
  (first, second) = each(
    (",Holy Bible,,,yes", ",Holy Bible,,Spanish,no"),
    (",Holy Bible,,,yes", ",Holy Bible"),
    (",Holy Bible,,Spanish", ",Holy Bible"),
    ("meyer,,,,yes", "meyer"),
    ("meyer,,,Spanish", "meyer"),
  )

  expect not keeps_code(first, second) and not keeps_code(second, first)
}

test "a code doesn't pass to a book that's nearly the same" {
  (first, second) = each(
    ("kindred", "comic"),
    ("james", "douai"),
    ("odyssey", "fagles"),
    (`,Poems,"Smith, John"`, `,Poems,"Smith, Jane"`),
    (",Poems,Thomas", `,Poems,"Hardy, Thomas"`),
    (",Dune,Herbert", ",Dune: House Atreides,Herbert"),
    ("n/a,Emma,Austen", "n/a,Persuasion,Austen"),
  )

  expect not keeps_code(first, second) and not keeps_code(second, first)
}

// Returns a row for a typed copy of Twilight.
fn twilight_by(author: Str, record: Str = "") -> Text { "{record},Twilight,\"{author}\"" }

test "a typed book keeps its code when its author is mended or filled in" {
  author =
    each("Meyer, Stephanie", "Myeer, Stephenie", "MÉYERS Steph-enie.", "Mey, Stephenie", "", "?")
  mended = each("meyer", twilight_by("Meyer, Stephenie"), twilight_by("Meyer, Stephenie", "n/a"))
  expect keeps_code(twilight_by(author, each("", "n/a")), mended)
}

test "a letter counts once in any alphabet, and punctuation not at all" {
  (was, now) = each(("Талстай, Лев", "Толстой, Лев"), ("Cast & Cast", "Cast, Kasd"))
  expect keeps_code(twilight_by(was), twilight_by(now))
}

test "a mended author doesn't excuse any other change" {
  typed = twilight_by(each("Meyer, Stephanie", ""))
  changed = each(
    `,Twilit,"Meyer, Stephenie"`,
    `,Twilight: the movie,"Meyer, Stephenie"`,
    "meyer,,,Spanish",
    "meyer,,,,yes",
  )

  expect not keeps_code(typed, changed)
}

test "only a typed author is taken to have had a typo, or to have been left blank" {
  expect not keeps_code("meyer", twilight_by("Meyer, Stephanie"))
  expect not keeps_code("james", ",Bible. King James,Tyndale")
}

test "a mended book keeps the code that it had, and not one that its copy had before" {
  var register = Register.new()
  for at, author in ["Pattersen", "Peterson"] {
    expect register.print(["7||{author}|Sail"]) == [code_at(at)]
  }

  expect register.print(["7||Patterson|Sail"]) == ["002C"]
}

test "a name that's filled out keeps its code, though its copy once had a blank author" {
  var register = Register.new()
  for (author, code) in [("Poe", "001B"), ("", "002C"), ("Poe", "001B"), ("Poe, Edgar", "001B")] {
    expect register.print(["7||{author}|Tales"]) == [code]
  }
}

test "a mended book keeps the code that it had last, though that isn't its newest" {
  var register = Register.new()
  for (author, code) in [("Pattersen", "001B"), ("", "002C"), ("Pattersen", "001B")] {
    expect register.print(["7||{author}|Sail"]) == [code]
  }

  expect register.print(["7||Patterson|Sail"]) == ["001B"]
}

test "a book that took in another doesn't go back to that one's code when it's mended" {
  var register = Register.new()
  expect register.print(["7||Austin|Emma", "8||Austen J|Emma"]) == ["001B", "002C"]
  expect register.print(["7||Austen J|Emma", "8||Austen J|Emma"]) == ["002C", "002C"]
  expect register.print(["7||Austin Jo|Emma", "8||Austin Jo|Emma"]) == ["002C", "002C"]
}

// Each name is within two letters of those whose `step` is within two of its own.
table Author | step: Int | typed: Str {
  blank      | 0         | ""
  lee        | 0         | "Lee"
  leea       | 1         | "Leea"
  leeab      | 2         | "Leeab"
  leeabc     | 3         | "Leeabc"
  leeabcd    | 4         | "Leeabcd"
}

fn is_mended(was: Author, now: Author) -> Bool {
  was == :blank or (now != :blank and (was.step - now.step).abs() <= 2)
}

test "over many printings, a mended book keeps the lowest code that its copies had last" (
  carts: List<(Author, Author)>,
) {
  var register = Register.new(), last = Map<Int, (Author, Text)>()
  for (first, second) in carts.first_items(12) {
    authors = [first, second]
    known = register.entries.map(entry => entry.author)
    given = register.print(["0||{first.typed}|Sail", "1||{second.typed}|Sail"])
    for id, author in authors {
      // Only a new description takes over a code, and only one that no other book has.
      others = given.filter(code => code != given[id])
      own = last.filter_map((copy_id, was) => {
        is_here = authors[copy_id] == author and not others.has(was.1)
        if is_here and is_mended(was.0, author) { copy was.1 } else { none }
      })

      if not known.has(author.typed) and own.min() is some(code) { expect given[id] == code }
    }

    for id, author in authors { last[id] = (author, given[id]) }
  }
}

test "when two books are mended into one, it keeps the lower code" {
  var register = Register.new()
  expect register.print(["7|||Sail", "8||Pattersen|Sail"]) == ["001B", "002C"]
  expect register.print(["8||Patterson|Sail", "7||Patterson|Sail"]) == ["001B", "001B"]
}

table Letter | forms: [Str; 3] {
  a          | ["a", "A", "á"]
  n          | ["n", "N", "ñ"]
  zhe        | ["ж", "Ж", "ж"]
}

type Name = List<Letter> where it.size <= 6
type Slip = add(u8, Letter) | drop(u8) | replace(u8, Letter)
type Slips = List<Slip> where it.size <= 4

fn slipped(name: [Letter], slip: Slip) -> List<Letter> {
  var changed = copy name
  match slip {
    :add(at, letter) => changed.insert(Int(at) % (name.size + 1), letter)
    :drop(at) => if not name.is_empty() { changed.remove(Int(at) % name.size) }
    :replace(at, letter) => if not name.is_empty() { changed[Int(at) % name.size] = letter }
  }

  changed
}

// A slow model: every name that one letter added, dropped or replaced makes of this one.
fn neighbors(name: [Letter]) -> List<List<Letter>> {
  var found = List<List<Letter>>()
  for at in 0..=u8(name.size) {
    found.push(slipped(name, :drop(at)))
    for letter in Letter.all {
      found.push(slipped(name, :add(at, letter)))
      found.push(slipped(name, :replace(at, letter)))
    }
  }

  found
}

// The old name is one word and the new one is initials, so it's never just been filled out.
test "a typed book keeps its code just if its author was blank or is within two letters" (
  name: Name,
  slips: Slips,
  was_blank: Bool,
  is_given_record: Bool,
) {
  var changed = copy name[..]
  for slip in slips { changed = slipped(changed, slip) }
  was = if was_blank { "" } else { "Mc" + name.map(letter => copy letter.forms[0]).join("") }
  now = "M. C. " + List.filled_by(changed.size, at => "{changed[at].forms[at % 3]}, ").join("")

  var donated = Donations.new(), register = Register.new()
  expect donated.add_file("records", "001 r1\n100 1 $a{now}\n245 10$aTwilight").is_empty()
  for row in [twilight_by(was), if is_given_record { "r1" } else { twilight_by(now) }] {
    rows = inventory.read("{columns}\n7,in,{row}")
    register.assign(cart.group(cart.join(rows, donated).copies))
  }

  is_near = neighbors(name).any(between => neighbors(between).has(changed))
  expect (register.entries.size == 1) == (was_blank or is_near)
}

// What a reader would say each row is. Rows with the same `book` describe one book.
table Sample    | book: Str       | row: Str {
  meyer         | "Meyer's"       | "meyer"
  meyer_typed   | "Meyer's"       | ",Twilight,Meyer"
  meyer_large   | "Meyer's large" | "meyer,,,,yes"
  meyer_spanish | "Crepúsculo"    | "n/a,Twilight,Meyer,Spanish"
  wiesel        | "Wiesel's"      | "wiesel"
  wiesel_typed  | "Wiesel's"      | "n/a,Twilight,Wiesel"
  kindred       | "Kindred"       | "kindred"
  comic         | "Kindred comic" | "comic"
  james         | "King James"    | "james"
  douai         | "Douai"         | "douai"
}

// Each printing gives the same two copy numbers to whichever books it has.
test "over many printings, no code comes to mean another book" (carts: List<(Sample, Sample)>) {
  var donated = Donations.new(), register = Register.new(), book_by_code = Map<Text, Text>()
  expect donated.add_file("records", records).is_empty()
  for (first, second) in carts.first_items(12) {
    rows = inventory.read("{columns}\n7,in,{first.row}\n8,in,{second.row}")
    copies = cart.join(rows, donated).copies
    register.assign(cart.group(copies))
    for at, sample in [first, second] {
      code = register.code_of(copies[at].edition.key)
      expect book_by_code.get_or_insert(code, sample.book) == sample.book
    }
  }
}

test "a code follows a description that only says more, and doesn't follow it back" {
  (first, second) = each(
    (",Twilight,Meyer", "meyer"),
    (",Tales,Edgar Poe", `,Tales,"Poe, Edgar Allan"`),
    (",Odyssey,Homer", "fagles"),
    ("mistyped,Odyssey,Homer", "fagles"),
    (",Holy Bible", "james"),
  )

  expect keeps_code(first, second) and not keeps_code(second, first)
}

test "a code stays when the record that a row names arrives" {
  record = "001 r1\n100 1 $aSachar, Louis.\n245 10$aHoles"
  rows = inventory.read("copy,record,status,title\n7,r1,in,Holes")
  var register = Register.new()
  for file in ["", record] {
    var donated = Donations.new()
    expect donated.add_file("records", file).is_empty()
    register.assign(cart.group(cart.join(rows, donated).copies))
    expect register.entries.size == 1
  }
}

test "a codes file that doesn't say which copies were typed is still read" {
  saved = `
    {"codes":[{"code":"001B","title":"Tales","author":"Poe","copies":[{"id":"4","record":""}],
    "key":{"author":"poe","title":"tales","languages":["eng"]}}]}
    `

  var register = Register.decode(saved)
  expect register.print(["4|r4|Poe, Edgar Allan|Tales: a selection"]) == ["001B"]
}

test "in such a file, a copy whose row still names no record can have its author mended" {
  saved = `
    {"codes":[{"code":"001B","title":"Tales","author":"Po","copies":[{"id":"4","record":"n/a"}],
    "key":{"author":"po","title":"tales","languages":["eng"]}}]}
    `

  var register = Register.decode(saved)
  rows = inventory.read("{columns}\n4,in,n/a,Tales,Poe")
  register.assign(cart.group(cart.join(rows, Donations.new()).copies))
  expect register.entries.map(entry => entry.author) == ["Poe"]
}

test "a typed title that keeps its words keeps its code, though its saved key is another" {
  saved = `
    {"codes":[{"code":"001B","title":"Rome, or, The fall: a study","author":"Poe",
    "key":{"author":"poe","title":"rome","languages":["eng"]},
    "copies":[{"id":"4","record":"","is_typed":true}]}]}
    `

  var register = Register.decode(saved)
  expect register.print(["4||Poe|Rome, or, The fall: a study"]) == ["001B"]
  expect register.print(["4||Poe|Rome, or, The fall - a study"]) == ["001B"]
}

test "a copy that turns out to be large print leaves the code with the others" {
  var register = printed_once()
  expect register.print(["2|r2|Austen|Emma|large", "3|r3|Austen|Emma"]) == ["004E", "002C"]
}

test "when a correction splits a book, only one part keeps the code" {
  var register = printed_once()
  expect register.print(["2|r2|Austen|Persuasion", "3|r3|Austen|Sanditon"]) == ["002C", "004E"]
}

test "a register that was edited by hand is refused" {
  var entries = printed_once().entries
  entries[1].key = entries[0].key
  expect Register.decode(json.encode(SavedRegister { codes: entries })) fails Unreadable {
    reason: "code 002C is for the same book as an earlier one",
  }

  entries.remove(1)
  expect Register.decode(json.encode(SavedRegister { codes: entries })) fails Unreadable {
    reason: "code 002C is missing",
  }

  expect Register.decode(each("", `{}`, `{"codes":[`)) fails Unreadable { .. }
}

test "a code with one wrong digit, or two swapped, is no other book's" {
  issued = Set.of(List.filled_by(2000, at => code_at(at).into_bytes()))
  expect issued.size == 2000
  for code in issued {
    for at in 0..code.size - 1 {
      var miscopied = copy code
      miscopied.swap(at, at + 1)
      expect miscopied == code or not issued.has(miscopied)
      miscopied = copy code
      for digit in "0123456789".bytes {
        miscopied[at] = digit
        expect miscopied == code or not issued.has(miscopied)
      }
    }
  }
}
