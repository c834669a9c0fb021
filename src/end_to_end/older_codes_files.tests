// Codes files that older builds saved. They're of two ages, each named for the field that it lacks.
// Before `counts_volumes`, a set's volumes could share a key. Before `key_version`, a subtitle was
// judged as a whole, and some large print was missed.
import json { Json }
import server/scenarios { read_file, write_file }
import ../codes
import ../filing
import ../main { codes_for, with_tool }

// These are apart from the program's types, so that they stay as those builds wrote them.
data SavedKey {
  author: Text = "ash",
  title: Text,
  subtitle: Text? = none,
  languages: List<Text> = ["eng"],
}

data SavedCopy { id: Text, record: Text, is_typed: Bool, has_moved: Bool }

data SavedEntry {
  code: Text,
  title: Text,
  author: Text,
  key: SavedKey,
  copies: List<SavedCopy>,
  counts_volumes: Bool? = none,
}

data SavedFile { codes: List<SavedEntry> }
SavedFile is Json

fn write_codes(entries: List<SavedEntry>) {
  write_file("codes", json.encode(SavedFile { codes: entries }))
}

// Each copy is (number, record), and one with no record was typed.
fn before_counts_volumes(
  code: Str,
  title: Str,
  key: SavedKey,
  copies: [(Int, Str)],
  author: Str = "Ash",
) -> SavedEntry {
  saved = copies.map(((id, record)) => {
    SavedCopy { id: "{id}", record, is_typed: record.is_empty(), has_moved: false }
  })

  SavedEntry { code, title, author, key, copies: saved }
}

fn before_key_version(
  code: Str,
  title: Str,
  key: SavedKey,
  copies: [(Int, Str)],
  author: Str = "Ash",
) -> SavedEntry {
  SavedEntry { ..before_counts_volumes(code, title, key, copies, author), counts_volumes: true }
}

test "an older entry has just the fields that its build saved" {
  key = SavedKey { title: "it" }
  fields = `{"code":"001B","title":"It","author":"Ash","key":{"author":"ash","title":"it",`
    + `"languages":["eng"]},"copies":[{"id":"1","record":"","is_typed":true,"has_moved":false}]`
  entries: List<SavedEntry> = [
    before_counts_volumes("001B", "It", key, [(1, "")]),
    before_key_version("001B", "It", key, [(1, "")]),
  ]

  expect json.encode(SavedFile { codes: entries })
    == `{"codes":[` + fields + "}," + fields + `,"counts_volumes":true}]}`
}

const bone = "100 1 $aSmith, Jeff\n245 10$aBone :$bfull color edition\n490 0 $aBone ;$v"

fn bone_before_counts_volumes(copies: [(Int, Str)]) -> SavedEntry {
  key = SavedKey { author: "smith jeff", title: "bone", subtitle: "full color edition" }
  before_counts_volumes("001B", "Bone: full color edition", key, copies, "Smith, Jeff")
}

test "an older code for just volume 2 stays with it when volume 1 is donated" with scenarios {
  with_tool(() => {
    write_file("records", "001 b1\n{bone}1\n\n001 b2\n{bone}2")
    write_codes([bone_before_counts_volumes([(2, "b2")])])
    expect codes_for(["1,b1,in", "2,b2,in"]) == ["002C", "001B"]
  })
}

test "an older code is kept by one of its volumes, or says where its copies are" with scenarios {
  with_tool(() => {
    anna = "041 1 $aengrus\n100 1 $aTolstoy, Leo\n245 10$aAnna Karenina"
    key = SavedKey { author: "tolstoy leo", title: "anna karenina", languages: ["eng", "rus"] }
    write_file("records", "001 b1\n{bone}1\n\n001 b2\n{bone}2\n\n001 a\n{anna}")
    write_codes([
      bone_before_counts_volumes([(1, "b1"), (2, "b2")]),
      before_counts_volumes("002C", "Anna Karenina", key, [(3, "a")], "Tolstoy, Leo"),
    ])

    expect codes_for(["1,b1,in", "2,b2,in", "3,a,in"]) == ["001B", "003D", "004E"]
    expect (read_file("staff") else "").lines()[5..7] == [
      "  002C  Anna Karenina [English and Russian] / Tolstoy, Leo",
      "          Not on the cart as listed. Copy 3 is now under 004E.",
    ]
  })
}

// Before `counts_volumes`, all the books of each set had one key. Each is a different book.
table Tome | is_bone: Bool | ending: Str {
  bone_1   | true          | "1"
  bone_2   | true          | "2"
  bone_3   | true          | "3"
  war      | false         | ""
  war_1    | false         | " :$bvolume 1"
  war_2    | false         | ", vol. 2"
}

type Tomes = List<Tome> where it.size <= 4
type Printings = List<Tomes> where it.size <= 3

// A book's one copy is numbered by its place in the table.
test "an older code only ever gets a book that it stood for, and no two volumes share one" (
  older: Tomes,
  later: Printings,
) with scenarios {
  war = "100 1 $aTolstoy\n240 10$aVoina i mir\n245 10$aWar and peace"
  war_key = SavedKey { author: "tolstoy", title: "voina i mir" }
  stood_for = [Tome.bone_2, :war_2].map(usual => {
    drawn = Set.of(older.filter(tome => tome.is_bone == usual.is_bone)).keys()
    if drawn.is_empty() { [usual] } else { drawn }
  })

  copies = stood_for.map(tomes => tomes.map(tome => (Int(tome), tome.name)))

  with_tool(() => {
    write_file(
      "records",
      Tome.all
        .map(tome => {
          "001 {tome.name}\n{if tome.is_bone { bone } else { war }}{tome.ending}\n"
        })
        .join("\n"),
    )
    write_codes([
      bone_before_counts_volumes(copies[0]),
      before_counts_volumes("002C", "War and peace", war_key, copies[1], "Tolstoy"),
    ])

    var tome_by_code = Map<Text, Tome>()
    for drawn in later {
      on_cart = Tome.all.filter(tome => drawn.has(tome))
      rows = on_cart.map(tome => "{Int(tome)},{tome.name},in")
      given = codes_for(rows.map(row => row[..]))
      for at, tome in on_cart { expect tome_by_code.get_or_insert(given[at], tome) == tome }
      expect Set.of(tome_by_code.values()).size == tome_by_code.size

      // Once any of its books has been printed again, the code is one of theirs.
      for at, code in ["001B", "002C"] {
        if tome_by_code.get(code) is some(tome) {
          expect stood_for[at].has(tome)
        } else {
          expect not on_cart.any(tome => stood_for[at].has(tome))
        }
      }
    }
  })
}

test "an older code stays with its description when a record is only corrected" with scenarios {
  with_tool(() => {
    corrected = each("245 10$aRose", "245 10$aBone tales :$bfull color edition")
    write_file("records", "001 b1\n{bone}1\n\n001 b2\n100 1 $aSmith, Jeff\n{corrected}")
    write_codes([bone_before_counts_volumes([(2, "b2")])])
    expect codes_for(["1,b1,in", "2,b2,in"]) == ["001B", "002C"]
  })
}

test "a code that's given to volume 1 now stays with it when a record is renumbered"
    with scenarios {
  with_tool(() => {
    write_file("records", "001 b2\n{bone}1")
    expect codes_for(["2,b2,in"]) == ["001B"]
    write_file("records", "001 b1\n{bone}1\n\n001 b2\n{bone}2")
    expect codes_for(["1,b1,in", "2,b2,in"]) == ["001B", "002C"]
  })
}

const muertos = "245 14$aLos muertos\n490 0 $aLos muertos ;$v"

test "a code that was saved for a Spanish comic's volume 2 doesn't go to volume 1" with scenarios {
  with_tool(() => {
    write_file("records", "001 m1\n100 1 $aAsh\n{muertos}1\n\n001 m2\n100 1 $aAsh\n{muertos}2")
    write_codes([
      before_key_version("001B", "Los muertos", SavedKey { title: "muertos" }, [(2, "m2")]),
    ])
    expect codes_for(["1,m1,in", "2,m2,in"]) == ["002C", "001B"]
  })
}

// Each is a different book. Before `key_version`, it was saved under the key that's here, and shown
// by that title. `lines` is its record, or is blank if it's typed as shown.
table Misread | shown: Str                | title_key: Str | lines: Str {
  firm        | "The firm"                | "firm"         | "245 14$aThe firm"
  firm_large  | "The firm"                | "firm"         | "245 14$aThe firm\n300   $c24 cm (large print)"
  murder      | "Murder"                  | "murder"       | "245 10$aMurder"
  feast       | "Murder"                  | "murder"       | "245 10$aMurder :$ba feast : a novel"
  slaying     | "Murder"                  | "murder"       | "240 10$aMurder : a slaying : a novel\n245 10$aMurder"
  saga        | "Saga"                    | "saga"         | ""
  echo        | "Saga: An Echo: A Novel"  | "saga"         | ""
  breath      | "Saga: A Breath: A Novel" | "saga"         | ""
  muertos_1   | "Los muertos"             | "muertos"      | "245 14$aLos muertos\n490 0 $aLos muertos ;$v1"
  muertos_2   | "Los muertos"             | "muertos"      | "245 14$aLos muertos\n490 0 $aLos muertos ;$v2"
  cinco_1     | "Los cinco"               | "los cinco"    | "245 10$aLos cinco"
  cinco_2     | "Los cinco"               | "los cinco"    | "245 10$aLos cinco\n830  4$aLos cinco ;$v2"
  winter      | "Winter"                  | "winter"       | "245 10$aWinter"
  bone        | "Bone. Winter"            | "winter"       | "245 14$aBone.$pWinter"
  promises    | "Promises"                | "promises"     | "245 10$aPromises"
  douai       | "Promises"                | "promises"     | "130 0 $aBible.$kSelections.$sDouai\n245 10$aPromises"
}

// A book's one copy is numbered by its place in the table.
fn Misread.id(self) -> Int { 10 + Int(self) }

fn Misread.record(self) -> Str {
  if @lines == "" { "" } else { @name }
}

type Misreads = List<Misread> where it.size <= 6
type Carts = List<Misreads> where it.size <= 3

fn check_old_codes(older: [Misread], later: [Misreads]) {
  stood_for = Set.of(older).keys().group_by(book => book.title_key).values()
  recorded = Misread.all.filter(book => book.lines != "")
  write_file(
    "records",
    recorded.map(book => "001 {book.name}\n100 1 $aAsh\n{book.lines}\n").join("\n"),
  )
  write_codes(List.filled_by(stood_for.size, at => {
    first = stood_for[at][0]
    copies = stood_for[at].map(book => (book.id(), book.record()))
    before_key_version(codes.code_at(at), first.shown, SavedKey { title: first.title_key }, copies)
  }))

  var book_by_code = Map<Text, Misread>()
  for drawn in later {
    on_cart = Misread.all.filter(book => drawn.has(book))
    rows = on_cart.map(book => "{book.id()},{book.record()},in,{book.shown},Ash")
    given = codes_for(rows.map(row => row[..]))
    for at, book in on_cart { expect book_by_code.get_or_insert(given[at], book) == book }
    expect Set.of(book_by_code.values()).size == book_by_code.size

    staff_list = filing.tidy(read_file("staff") else "")
    for at, books in stood_for {
      if book_by_code.get(codes.code_at(at)) is some(book) {
        expect books.has(book)
        continue
      }

      for place, book in on_cart {
        if not books.has(book) { continue }
        expect staff_list.contains("Copy {book.id()} is now under {given[place]}.")
      }
    }
  }
}

test "a code from before key_version gets a book that it stood for, or says where its copies are" (
  older: Misreads,
  later: Carts,
) with scenarios {
  with_tool(() => check_old_codes(older, later))
}

test "that holds for any one book, whether or not it's there when its namesakes come"
    with scenarios {
  book = each(Misread.all)
  namesakes = Misread.all.filter(other => other.title_key == book.title_key)
  first = each(namesakes, namesakes.filter(other => other != book), [book])
  with_tool(() => check_old_codes([book], [first, namesakes]))
}

test "a code from before key_version stays with its description if nothing was misread"
    with scenarios {
  (lines, row) = each(
    ("245 10$aMurder most foul", "2,r2,in"),
    ("245 10$aMurder\n250   $aLarge print", "2,r2,in"),
    ("245 10$aMurder\n250   $aLarge print", "2,r2,lost"),
    ("245 10$aMurder\n300   $c24 cm (large print)", "2,r2,in,,,no"),
    ("245 13$aEl rosal", "2,r2,in"),
    ("245 10$aMurder", "2,r2,lost"),
  )

  with_tool(() => {
    write_file("records", "001 r1\n100 1 $aAsh\n245 10$aMurder\n\n001 r2\n100 1 $aAsh\n{lines}")
    write_codes([before_key_version("001B", "Murder", SavedKey { title: "murder" }, [(2, "r2")])])
    expect codes_for(["1,r1,in", row])[0] == "001B"
  })
}

test "a code that was saved with a typed author's years stays, or points to the book"
    with scenarios {
  key = SavedKey { author: "ash 1947", title: "it" }
  dated = before_key_version("001B", "It", key, [(1, "")], "Ash, 1947-")
  with_tool(() => {
    write_codes([dated])
    expect codes_for([`1,,in,It,"Ash, 1947-"`, "2,,in,It,Ash"]) == ["001B", "001B"]

    write_codes([dated, before_key_version("002C", "It", SavedKey { title: "it" }, [(2, "")])])
    expect codes_for([`1,,in,It,"Ash, 1947-"`, "2,,in,It,Ash"]) == ["002C", "002C"]
    expect (read_file("staff") else "").lines()[4].trim() == "See 002C"
  })
}

test "two codes from before key_version that turn out to be one book both still get it"
    with scenarios {
  with_tool(() => {
    write_file("records", "001 r1\n100 1 $aAsh\n245 10$aMurder :$bdying : a novel")
    write_codes([
      before_key_version(
        "001B",
        "Murder: dying : a novel",
        SavedKey { title: "murder", subtitle: "dying a novel" },
        [(1, "r1")],
      ),
      before_key_version("002C", "Murder: dying", SavedKey { title: "murder", subtitle: "dying" }, [
        (2, ""),
      ]),
    ])

    expect codes_for(["1,r1,in", "2,,in,Murder: dying,Ash"]) == ["002C", "002C"]
    expect (read_file("staff") else "").lines()[4].trim() == "See 002C"
  })
}
