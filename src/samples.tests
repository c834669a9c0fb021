// Helpers for writing records and printing carts in tests.
import ./catalog { SubjectCount }
import ./codes { Register }
import ./corrections { Corrections }
import ./donations { Donations }
import ./edition { Edition }
import ./inventory
import ./marc
import ./pages { Layout }
import ./sheet { Problems }
import ./stock

// Describes the record that has these lines.
pub fn edition_of(lines: [Str]) -> Edition {
  parsed = marc.read(lines.join("\n"))
  expect parsed.damaged.is_empty()
  Edition.of(parsed.records[0]) else panic("the record has a title")
}

// Returns an 008 field, which has the form of the book at position 23 and its language at 35.
pub fn fixed_field(form: Str, language: Str) -> Text {
  "=008  {"990101s1999".pad_end(23, '\\')}{form.pad_end(12, '\\')}{language}\\d"
}

// Prints a cart that has a copy of each record, whose fields are separated by " | ". A record that
// begins with "out | " or "gone | " has a copy with that status, and one with "unused | " has no
// copy. "typed | STATUS,TITLE,AUTHOR" is a copy with no record. Any of them may end with
// " + SUBJECT,SERIES,NUMBER", for the rest of its row. `fixes` has the rows of a corrections file.
pub fn lists_for(
  records: [Str],
  max_subjects: SubjectCount? = none,
  fixes: [Str] = [],
) -> List<List<Text>> {
  var marc_text = "", rows = "copy,record,status,title,author,subject,series,series number\n"
  for at, record in records {
    (description, more) = record.cut_text(" + ")
    var fields = description.split_text(" | ")
    status = if fields[0] is "out" | "gone" | "unused" | "typed" { fields.remove(0) } else { "in" }
    if status == "typed" {
      rows += "{at},,{fields[0]},{more else ""}\n"
      continue
    }

    marc_text += "001 {at}\n{fields.join("\n")}\n\n"
    if status != "unused" { rows += "{at},{at},{status},,,{more else ""}\n" }
  }

  var donated = Donations.new(), register = Register.new()
  expect donated.add_file("records", marc_text).is_empty()
  inventory_rows = inventory.read(rows)
  corrected = Corrections.of(corrections.read("kind,from,to\n{fixes.join("\n")}"), inventory_rows)
  books = stock.corrected_books(inventory_rows, corrected, edit donated, _ => {})
  register.assign(books)
  layout = Layout { title: "", date: "", width: 80, height: 99 }
  printed = catalog.print(books, register, donated, corrected.authors, layout, max_subjects)
  printed.split('\u{c}').map(page => page.lines()[3..].map(line => copy line))
}

// Returns the author list of `lists_for`, from its first heading on.
pub fn by_author(records: [Str], fixes: [Str] = []) -> List<Text> {
  lists_for(records, fixes: fixes)[0][2..]
}

// Returns each problem that `read` finds in a spreadsheet, as "LINE: MESSAGE".
pub fn problems_in<T>(read: fn(Str) -> T fails Problems, text: Str) -> List<Text> {
  _ = read(text) catch problems {
    return problems.all.map(each => "{each.line}: {each.message}")
  }

  []
}

// Returns a record for `lists_for`, of a book in the series "Saga".
pub fn in_saga(author: Str, title: Str, volume: Str, tag: Str = "490 0 ") -> Text {
  "100 1 $a{author} | 245 10$a{title} | {tag}$aSaga ;$v{volume}"
}

pub fn numbered(author: Str, title: Str, series: Str, volume: Str) -> Text {
  "100 1 $a{author} | 245 10$a{title} | 490 0 $a{series} ;$v{volume}"
}
