// Reads a spreadsheet that was saved as CSV, with its columns' headings in the first row.
import csv
import ./filing

// Something that the librarian has to mend before the catalog can be printed.
pub data Problem { line: Int, message: Text }
pub data Problems { all: List<Problem> }

// One row, with the headings that its cells are found by.
pub type Cells { pub readonly line: Int, names: [Text], texts: [Text] }

// A row may leave off its last cells, and a sheet may leave out the optional columns.
pub fn Cells.get(self, name: Str) -> Text {
  column = @names.find(name) else return ""
  @texts.get(column) else ""
}

// Returns all the rows' problems, so that they can be mended in one sitting.
pub fn each_row(
  text: Str,
  needed: [Text],
  optional: [Text],
  handle: fn(Cells) fails Problem,
) -> List<Problem> {
  table = cells_by_line(text) catch problems { return problems.all }
  (header_line, header) = table.first() else (1, [])
  names = header.map(name => filing.key(name))
  check_header(names, needed, optional, header_line) catch problem { return [problem] }

  var problems = List<Problem>()
  for (line, texts) in table[1..] {
    if texts.size > names.size and texts[names.size..].any(extra => not extra.is_empty()) {
      message = "the row has too many cells; put quotes around one with a comma"
      problems.push(Problem { line, message })
    } else {
      handle(Cells { line, names, texts }) catch problem { problems.push(problem) }
    }
  }

  problems
}

const line_breaks = ascii_set("\r\n")

fn has_line_break(cell: Str) -> Bool { cell.bytes.find_in(line_breaks) is not none }

// Leaves out the empty rows that spreadsheets save.
fn cells_by_line(text: Str) -> List<(Int, List<Text>)> {
  separator = csv.guess_separator(text)
  var reader = csv.reader(text, separator), table = List<(Int, List<Text>)>()
  var problems = List<Problem>()
  loop {
    has_row = reader.next() catch e {
      problems.push(Problem { line: e.line, message: "{e.kind.message()}" })
      false
    }

    if not has_row { break }

    // That's valid CSV, but it's also what two stray quotation marks make of the rows between them.
    if reader.row.any(cell => has_line_break(cell) and cell.has(separator)) {
      message = "a quoted cell runs on over several rows; look for a stray quotation mark"
      problems.push(Problem { line: reader.line, message })
    }

    cells = reader.row.map(cell => filing.tidy(cell))
    if cells.any(cell => not cell.is_empty()) { table.push((reader.line, cells)) }
  }

  if not problems.is_empty() { fail Problems { all: problems } }
  table
}

// Stray quotation marks at the end of one line and the start of the next make one row of the two,
// with no separator in the cell between them. This passes on each further line of a row, as if it
// were a row of its own. `text` has been read by `each_row` with no problems.
pub fn each_joined_line(text: Str, handle: fn(Cells)) {
  var reader = csv.reader(text, csv.guess_separator(text)), names = List<Text>()
  while reader.next() catch _ { panic("the sheet has been read before") } {
    is_header = names.all(name => name.is_empty())
    if not is_header and not reader.row.any(cell => has_line_break(cell)) { continue }

    lines = split_at_breaks(reader.row)
    if is_header { names = lines[0].map(name => filing.key(name)) }
    for at in 1..lines.size {
      handle(Cells { line: reader.line + at, names, texts: lines[at] })
    }
  }
}

fn split_at_breaks(row: [Text]) -> List<List<Text>> {
  var lines: List<List<Text>> = [[]]
  for cell in row {
    for at, piece in cell.replace("\r\n", "\n").split_in(line_breaks) {
      if at > 0 { lines.push([]) }
      lines[lines.size - 1].push(filing.tidy(piece))
    }
  }

  lines
}

fn check_header(names: [Text], needed: [Text], optional: [Text], line: Int) {
  for name in needed {
    if not names.has(name) {
      fail Problem { line, message: "no column is headed \"{name}\"" }
    }
  }

  for name in needed + optional {
    if names.count(each => each == name) > 1 {
      fail Problem { line, message: "two columns are headed \"{name}\"" }
    }
  }
}
