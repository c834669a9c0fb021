// Codes files that older builds saved.
import server/scenarios { read_file, write_file }
import ../codes
import ../filing
import ../main { codes_for, with_tool }

const bone = "100 1 $aSmith, Jeff\n245 10$aBone :$bfull color edition\n490 0 $aBone ;$v"

// Returns an entry as it was saved when volumes could share a key. Each copy is (number, record).
fn older_entry(code: Str, title: Str, author: Str, key: Str, copies: [(Int, Str)]) -> Text {
  listed = copies.map(((id, record)) => {
    "\{\"id\":\"{id}\",\"record\":\"{record}\",\"is_typed\":false,\"has_moved\":false}"
  })

  "\{\"code\":\"{code}\",\"title\":\"{title}\",\"author\":\"{author}\",\"key\":{key},"
    + "\"copies\":[{listed.join(",")}]}"
}

fn older_bone(copies: [(Int, Str)]) -> Text {
  key = `{"author":"smith jeff","title":"bone","subtitle":"full color edition","languages":["eng"]}`
  older_entry("001B", "Bone: full color edition", "Smith, Jeff", key, copies)
}

fn write_codes(entries: [Text]) { write_file("codes", "\{\"codes\":[{entries.join(",")}]}") }

test "an older code for just volume 2 stays with it when volume 1 is donated" with scenarios {
  with_tool(() => {
    write_file("records", "001 b1\n{bone}1\n\n001 b2\n{bone}2")
    write_codes([older_bone([(2, "b2")])])
    expect codes_for(["1,b1,in", "2,b2,in"]) == ["002C", "001B"]
  })
}

test "an older code is kept by one of its volumes, or says where its copies are" with scenarios {
  with_tool(() => {
    anna = "041 1 $aengrus\n100 1 $aTolstoy, Leo\n245 10$aAnna Karenina"
    key = `{"author":"tolstoy leo","title":"anna karenina","languages":["eng","rus"]}`
    write_file("records", "001 b1\n{bone}1\n\n001 b2\n{bone}2\n\n001 a\n{anna}")
    write_codes([
      older_bone([(1, "b1"), (2, "b2")]),
      older_entry("002C", "Anna Karenina", "Tolstoy, Leo", key, [(3, "a")]),
    ])

    expect codes_for(["1,b1,in", "2,b2,in", "3,a,in"]) == ["001B", "003D", "004E"]
    expect (read_file("staff") else "").lines()[5..7] == [
      "  002C  Anna Karenina [English and Russian] / Tolstoy, Leo",
      "          Not on the cart as listed. Copy 3 is now under 004E.",
    ]
  })
}

// An older build gave all the books of each set one key. Each is a different book.
table Tome | is_bone: Bool | ending: Str {
  bone_1   | true          | "1"
  bone_2   | true          | "2"
  bone_3   | true          | "3"
  war      | false         | ""
  war_1    | false         | " :$bvolume 1"
  war_2    | false         | ", vol. 2"
}

type Tomes = List<Tome> where it.size <= 4
type Printings = List<Tomes> where it.size <= 3

// A book's one copy is numbered by its place in the table.
test "an older code only ever gets a book that it stood for, and no two volumes share one" (
  older: Tomes,
  later: Printings,
) with scenarios {
  war = "100 1 $aTolstoy\n240 10$aVoina i mir\n245 10$aWar and peace"
  war_key = `{"author":"tolstoy","title":"voina i mir","languages":["eng"]}`
  stood_for = [Tome.bone_2, :war_2].map(usual => {
    drawn = Set.of(older.filter(tome => tome.is_bone == usual.is_bone)).keys()
    if drawn.is_empty() { [usual] } else { drawn }
  })

  copies = stood_for.map(tomes => tomes.map(tome => (Int(tome), tome.name)))

  with_tool(() => {
    write_file(
      "records",
      Tome.all
        .map(tome => {
          "001 {tome.name}\n{if tome.is_bone { bone } else { war }}{tome.ending}\n"
        })
        .join("\n"),
    )
    write_codes([
      older_bone(copies[0]),
      older_entry("002C", "War and peace", "Tolstoy", war_key, copies[1]),
    ])

    var tome_by_code = Map<Text, Tome>()
    for drawn in later {
      on_cart = Tome.all.filter(tome => drawn.has(tome))
      rows = on_cart.map(tome => "{Int(tome)},{tome.name},in")
      given = codes_for(rows.map(row => row[..]))
      for at, tome in on_cart { expect tome_by_code.get_or_insert(given[at], tome) == tome }
      expect Set.of(tome_by_code.values()).size == tome_by_code.size

      // Once any of its books has been printed again, the code is one of theirs.
      for at, code in ["001B", "002C"] {
        if tome_by_code.get(code) is some(tome) {
          expect stood_for[at].has(tome)
        } else {
          expect not on_cart.any(tome => stood_for[at].has(tome))
        }
      }
    }
  })
}

test "an older code stays with its description when a record is only corrected" with scenarios {
  with_tool(() => {
    corrected = each("245 10$aRose", "245 10$aBone tales :$bfull color edition")
    write_file("records", "001 b1\n{bone}1\n\n001 b2\n100 1 $aSmith, Jeff\n{corrected}")
    write_codes([older_bone([(2, "b2")])])
    expect codes_for(["1,b1,in", "2,b2,in"]) == ["001B", "002C"]
  })
}

test "a code that's given to volume 1 now stays with it when a record is renumbered"
    with scenarios {
  with_tool(() => {
    write_file("records", "001 b2\n{bone}1")
    expect codes_for(["2,b2,in"]) == ["001B"]
    write_file("records", "001 b1\n{bone}1\n\n001 b2\n{bone}2")
    expect codes_for(["1,b1,in", "2,b2,in"]) == ["001B", "002C"]
  })
}

// Returns an entry as it was saved once volumes were counted, but before a subtitle's parts were.
// Each copy is (number, record), and one with no record was typed.
fn later_entry(code: Str, title: Str, key: Str, copies: [(Int, Str)]) -> Text {
  older_entry(code, title, "Ash", "\{\"author\":\"ash\",\"languages\":[\"eng\"],{key}}", copies)
    .replace(`"record":"","is_typed":false`, `"record":"","is_typed":true`)
    .replace(`"copies":`, `"counts_volumes":true,"copies":`)
}

const muertos = "245 14$aLos muertos\n490 0 $aLos muertos ;$v"

test "a code that was saved for a Spanish comic's volume 2 doesn't go to volume 1" with scenarios {
  with_tool(() => {
    write_file("records", "001 m1\n100 1 $aAsh\n{muertos}1\n\n001 m2\n100 1 $aAsh\n{muertos}2")
    write_codes([later_entry("001B", "Los muertos", `"title":"muertos"`, [(2, "m2")])])
    expect codes_for(["1,m1,in", "2,m2,in"]) == ["002C", "001B"]
  })
}

// Each is a different book. The last build saved it under the key that's here, and showed it by
// that title. `lines` is its record, or is blank if it's typed as shown.
table Misread | shown: Str                | title_key: Str | lines: Str {
  firm        | "The firm"                | "firm"         | "245 14$aThe firm"
  firm_large  | "The firm"                | "firm"         | "245 14$aThe firm\n300   $c24 cm (large print)"
  murder      | "Murder"                  | "murder"       | "245 10$aMurder"
  feast       | "Murder"                  | "murder"       | "245 10$aMurder :$ba feast : a novel"
  slaying     | "Murder"                  | "murder"       | "240 10$aMurder : a slaying : a novel\n245 10$aMurder"
  saga        | "Saga"                    | "saga"         | ""
  echo        | "Saga: An Echo: A Novel"  | "saga"         | ""
  breath      | "Saga: A Breath: A Novel" | "saga"         | ""
  muertos_1   | "Los muertos"             | "muertos"      | "245 14$aLos muertos\n490 0 $aLos muertos ;$v1"
  muertos_2   | "Los muertos"             | "muertos"      | "245 14$aLos muertos\n490 0 $aLos muertos ;$v2"
  cinco_1     | "Los cinco"               | "los cinco"    | "245 10$aLos cinco"
  cinco_2     | "Los cinco"               | "los cinco"    | "245 10$aLos cinco\n830  4$aLos cinco ;$v2"
  winter      | "Winter"                  | "winter"       | "245 10$aWinter"
  bone        | "Bone. Winter"            | "winter"       | "245 14$aBone.$pWinter"
  promises    | "Promises"                | "promises"     | "245 10$aPromises"
  douai       | "Promises"                | "promises"     | "130 0 $aBible.$kSelections.$sDouai\n245 10$aPromises"
}

// A book's one copy is numbered by its place in the table.
fn Misread.id(self) -> Int { 10 + Int(self) }

fn Misread.record(self) -> Str {
  if @lines == "" { "" } else { @name }
}

type Misreads = List<Misread> where it.size <= 6
type Carts = List<Misreads> where it.size <= 3

fn check_old_codes(older: [Misread], later: [Misreads]) {
  stood_for = Set.of(older).keys().group_by(book => book.title_key).values()
  recorded = Misread.all.filter(book => book.lines != "")
  write_file(
    "records",
    recorded.map(book => "001 {book.name}\n100 1 $aAsh\n{book.lines}\n").join("\n"),
  )
  write_codes(List.filled_by(stood_for.size, at => {
    first = stood_for[at][0]
    copies = stood_for[at].map(book => (book.id(), book.record()))
    later_entry(codes.code_at(at), first.shown, "\"title\":\"{first.title_key}\"", copies)
  }))

  var book_by_code = Map<Text, Misread>()
  for drawn in later {
    on_cart = Misread.all.filter(book => drawn.has(book))
    rows = on_cart.map(book => "{book.id()},{book.record()},in,{book.shown},Ash")
    given = codes_for(rows.map(row => row[..]))
    for at, book in on_cart { expect book_by_code.get_or_insert(given[at], book) == book }
    expect Set.of(book_by_code.values()).size == book_by_code.size

    staff_list = filing.tidy(read_file("staff") else "")
    for at, books in stood_for {
      if book_by_code.get(codes.code_at(at)) is some(book) {
        expect books.has(book)
        continue
      }

      for place, book in on_cart {
        if not books.has(book) { continue }
        expect staff_list.contains("Copy {book.id()} is now under {given[place]}.")
      }
    }
  }
}

test "a code from the last build gets a book that it stood for, or says where its copies are" (
  older: Misreads,
  later: Carts,
) with scenarios {
  with_tool(() => check_old_codes(older, later))
}

test "that holds for any one book, whether or not it's there when its namesakes come"
    with scenarios {
  book = each(Misread.all)
  namesakes = Misread.all.filter(other => other.title_key == book.title_key)
  first = each(namesakes, namesakes.filter(other => other != book), [book])
  with_tool(() => check_old_codes([book], [first, namesakes]))
}

test "the last build's code stays with its description if nothing was misread" with scenarios {
  (lines, row) = each(
    ("245 10$aMurder most foul", "2,r2,in"),
    ("245 10$aMurder\n250   $aLarge print", "2,r2,in"),
    ("245 10$aMurder\n250   $aLarge print", "2,r2,lost"),
    ("245 10$aMurder\n300   $c24 cm (large print)", "2,r2,in,,,no"),
    ("245 13$aEl rosal", "2,r2,in"),
    ("245 10$aMurder", "2,r2,lost"),
  )

  with_tool(() => {
    write_file("records", "001 r1\n100 1 $aAsh\n245 10$aMurder\n\n001 r2\n100 1 $aAsh\n{lines}")
    write_codes([later_entry("001B", "Murder", `"title":"murder"`, [(2, "r2")])])
    expect codes_for(["1,r1,in", row])[0] == "001B"
  })
}

test "a code that was saved with a typed author's years stays, or points to the book"
    with scenarios {
  dated = later_entry("001B", "It", `"title":"it"`, [(1, "")])
    .replace(`"Ash"`, `"Ash, 1947-"`)
    .replace(`"ash"`, `"ash 1947"`)
  with_tool(() => {
    write_codes([dated])
    expect codes_for([`1,,in,It,"Ash, 1947-"`, "2,,in,It,Ash"]) == ["001B", "001B"]

    write_codes([dated, later_entry("002C", "It", `"title":"it"`, [(2, "")])])
    expect codes_for([`1,,in,It,"Ash, 1947-"`, "2,,in,It,Ash"]) == ["002C", "002C"]
    expect (read_file("staff") else "").lines()[4].trim() == "See 002C"
  })
}

test "two of the last build's codes that turn out to be one book both still get it" with scenarios {
  with_tool(() => {
    write_file("records", "001 r1\n100 1 $aAsh\n245 10$aMurder :$bdying : a novel")
    write_codes([
      later_entry(
        "001B",
        "Murder: dying : a novel",
        `"title":"murder","subtitle":"dying a novel"`,
        [(1, "r1")],
      ),
      later_entry("002C", "Murder: dying", `"title":"murder","subtitle":"dying"`, [(2, "")]),
    ])

    expect codes_for(["1,r1,in", "2,,in,Murder: dying,Ash"]) == ["002C", "002C"]
    expect (read_file("staff") else "").lines()[4].trim() == "See 002C"
  })
}
