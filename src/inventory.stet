// Reads the cart's inventory, a spreadsheet saved as CSV with one row for each copy.
import csv
import ./edition
import ./filing
import ./language

pub type Status = available | out | gone

table status_named(word: Str) -> Status? {
  "" or "available" or "in" or "on cart"       => :available
  "out" or "checked out" or "on loan" or "held" or "repair" => :out
  "gone" or "lost" or "missing" or "withdrawn" => :gone
  else                                         => none
}

pub data Row {
  line: Int,
  id: Text,
  record: Text,  // A control number or an ISBN.
  status: Status = :available,

  // These describe a copy that has no record.
  title: Text = "",
  author: Text = "",

  subject: Text = "",  // This goes before any that the record has.

  // These overrule the record, which may be for another edition than the one on the cart.
  languages: List<Text> = [],
  is_large_print: Bool? = none,
}

// Something that the librarian has to mend before the catalog can be printed.
pub data Problem { line: Int, message: Text }
pub data Problems { all: List<Problem> }

// Fails with all the rows' problems, so that they can be mended in one sitting.
pub fn read(text: Str) -> List<Row> {
  table = cells_by_line(text) catch e {
    fail Problems { all: [Problem { line: e.line, message: "{e.kind.message()}" }] }
  }

  (header_line, header) = table.first() else (1, [])
  names = header.map(name => filing.key(name))
  check_header(names, header_line) catch problem { fail Problems { all: [problem] } }

  var rows = List<Row>(), problems = List<Problem>(), first_lines = Map<Text, Int>()
  for (line, cells) in table[1..] {
    row = parse_row(line, names, cells) catch problem {
      problems.push(problem)
      continue
    }

    // The number of a copy that's gone may be given to another.
    if row.status != :gone {
      first = first_lines.get_or_insert(row.id, line)
      if first != line {
        problems.push(Problem { line, message: "copy {row.id} is on line {first} too" })
      }
    }

    rows.push(row)
  }

  if not problems.is_empty() { fail Problems { all: problems } }
  rows
}

// Leaves out the empty rows that spreadsheets save.
fn cells_by_line(text: Str) -> List<(Int, List<Text>)> {
  var reader = csv.reader(text, csv.guess_separator(text)), table = List<(Int, List<Text>)>()
  while reader.next() {
    cells = reader.row.map(cell => filing.tidy(cell))
    if cells.any(cell => not cell.is_empty()) { table.push((reader.line, cells)) }
  }

  table
}

const needed_columns: List<Text> = ["copy", "record", "status"]
const optional_columns: List<Text> = ["title", "author", "subject", "language", "large print"]

fn check_header(names: [Text], line: Int) {
  for needed in needed_columns {
    if not names.has(needed) {
      fail Problem { line, message: "no column is headed \"{needed}\"" }
    }
  }

  for name in needed_columns + optional_columns {
    if names.count(each => each == name) > 1 {
      fail Problem { line, message: "two columns are headed \"{name}\"" }
    }
  }
}

// A row may leave off its last cells, and the inventory may leave out the optional columns.
fn cell(names: [Text], cells: [Text], name: Str) -> Text {
  column = names.find(name) else return ""
  cells.get(column) else ""
}

fn parse_row(line: Int, names: [Text], cells: [Text]) -> Row {
  if cells.size > names.size and cells[names.size..].any(extra => not extra.is_empty()) {
    fail Problem { line, message: "the row has too many cells; put quotes around one with a comma" }
  }

  id = cell(names, cells, "copy")
  if id.is_empty() { fail Problem { line, message: "the copy has no number" } }

  written_status = cell(names, cells, "status")
  status = status_named(filing.key(written_status))
    else fail Problem { line, message: "\"{written_status}\" isn't available, out or gone" }

  is_large_print: Bool? = match filing.key(cell(names, cells, "large print"))[..] {
    "" => none
    "yes" | "y" | "x" | "true" => true
    "no" | "n" | "false" => false
    else => fail Problem { line, message: "large print has to be yes, no or blank" }
  }

  // A subject goes to the whole work, so this one would be given to its regular print too.
  subject = cell(names, cells, "subject")
  if edition.says_large_print(subject) {
    message = "\"{subject}\" can't be a subject; use the \"large print\" column"
    fail Problem { line, message }
  }

  Row {
    line,
    id,
    record: cell(names, cells, "record"),
    status,
    title: cell(names, cells, "title"),
    author: cell(names, cells, "author"),
    subject,
    languages: language.from_names(cell(names, cells, "language")),
    is_large_print,
  }
}
