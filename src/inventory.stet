// Reads the cart's inventory, a spreadsheet saved as CSV with one row for each copy.
import unicode
import ./donations { Donations }
import ./filing { Name }
import ./language
import ./mentions { Mention }
import ./print_size
import ./sheet { Cells, Problem, Problems }
import ./volumes { Volume }

pub type Status = available | out | gone

table status_named(word: Str) -> Status? {
  "" or "available" or "in" or "on cart"       => :available
  "out" or "checked out" or "on loan" or "held" or "repair" => :out
  "gone" or "lost" or "missing" or "withdrawn" => :gone
  else                                         => none
}

pub data Row {
  line: Int,
  id: Text,
  record: Text,  // A control number or an ISBN.
  status: Status = :available,

  // These describe a copy that has no record.
  title: Text = "",
  author: Text = "",

  subject: Name? = none,  // This goes before any that the record has.
  series: Mention? = none,

  // These overrule the record, which may be for another edition than the one on the cart.
  languages: List<Text> = [],
  is_large_print: Bool? = none,
}

const needed_columns: List<Text> = ["copy", "record", "status"]

const optional_columns: List<Text> = [
  "title", "author", "subject", "series", "series number", "language", "large print",
]

pub fn read(text: Str) -> List<Row> {
  var rows = List<Row>(), first_lines = Map<Text, Int>()
  problems = sheet.each_row(text, needed_columns, optional_columns, cells => {
    row = parse_row(cells)

    // The number of a copy that's gone may be given to another.
    if row.status != :gone {
      first = first_lines.get_or_insert(row.id, row.line)
      if first != row.line {
        fail Problem { line: row.line, message: "copy {row.id} is on line {first} too" }
      }
    }

    rows.push(row)
  })

  if not problems.is_empty() { fail Problems { all: problems } }
  rows
}

// Returns a warning for each line that's been read as part of the row above, but would be a copy on
// the cart by itself. It can't be refused, since a cell may really have two lines.
pub fn swallowed_copies(text: Str, records: Donations) -> List<Problem> {
  var warnings = List<Problem>()
  sheet.each_joined_line(text, cells => {
    if status_named(filing.key(cells.get("status"))) is not some(:available | :out) { return }
    if cells.get("title").is_empty() and records.find(cells.get("record")).is_empty() { return }
    message = "quotation marks join this line to the row above, so if it's a copy, it isn't listed"
    warnings.push(Problem { line: cells.line, message })
  })

  warnings
}

fn parse_row(cells: Cells) -> Row {
  line = cells.line
  id = cells.get("copy")
  if id.is_empty() { fail Problem { line, message: "the copy has no number" } }

  written_status = cells.get("status")
  status = status_named(filing.key(written_status))
    else fail Problem { line, message: "\"{written_status}\" isn't available, out or gone" }

  is_large_print: Bool? = match filing.key(cells.get("large print"))[..] {
    "" => none
    "yes" | "y" | "x" | "true" => true
    "no" | "n" | "false" => false
    else => fail Problem { line, message: "large print has to be yes, no or blank" }
  }

  // A subject goes to the whole work, so this one would be given to its regular print too.
  subject = cells.get("subject")
  if print_size.says_large_print(subject) {
    message = "\"{subject}\" can't be a subject; use the \"large print\" column"
    fail Problem { line, message }
  }

  Row {
    line,
    id,
    record: cells.get("record"),
    status,
    title: cells.get("title"),
    author: cells.get("author"),
    subject: if subject.is_empty() {
      none
    } else {
      Name { text: subject, key: filing.key(subject) }
    },
    series: parse_series(cells),
    languages: language.from_names(cells.get("language")),
    is_large_print,
  }
}

fn parse_series(cells: Cells) -> Mention? {
  name = cells.get("series")
  number = cells.get("series number")
  if number.is_empty() {
    return if name.is_empty() { none } else { mentions.typed(name, none) }
  }

  line = cells.line
  if name.is_empty() {
    fail Problem { line, message: "series number \"{number}\" has no series" }
  }

  volume = (if may_be_date(number) { none } else { Volume.read(number) })
    else fail Problem { line, message: "\"{number}\" isn't a series number such as 3, 2.5 or 1-3" }
  mentions.typed(name, volume)
}

const months =
  "january february march april may june july august september october november" + " december"

// A spreadsheet turns 1-3 into a date, such as "3-Jan", "1/3/2027" or "2027-01-03".
fn may_be_date(number: Str) -> Bool {
  text = number.lower_ascii()
  words = unicode.split_where(text, c => not unicode.is_letter(c))
  text.has('/')
    or text.count("-") >= 2
    or words.any(word => word.size >= 3 and months.words().any(month => month.starts_with(word)))
}
