// The librarian's corrections, which rename or drop authors, series and subjects.
part corrections/reading, corrections/contradictions, corrections/renames
part corrections/warnings, corrections/applying

import ./author_names { AuthorNames }
import ./authorship
import ./cart { BookCopy, Books }
import ./donations { Donations }
import ./edition { Edition }
import ./filing { Name, Title }
import ./inventory { Row }
import ./mentions { Mention, PassedOver }
import ./print_size
import ./sheet { Cells, Problem, Problems }
import ./subjects
import ./typos
import ./works

type Kind = author | series | subject

// `to` is none if the row drops its `from`.
data Correction { line: Int, kind: Kind, from: Name, to: Name? }

// What the file's rows come to for one inventory.
pub type Corrections {
  rows: List<Correction>,
  drops_other_subjects: Bool,
  pub readonly authors: AuthorNames,
  series_names: Renames,
  headings: Renames,
}
  // Whichever book it is, it's never listed under a name that a row has changed or dropped.
  claim every row in @rows {
    every described: Edition {
      if row.kind == :author and row.to?.key != row.from.key {
        @authors.of(described).text == "" or @authors.of(described).key != row.from.key
      }
    }
  }

  claim are_followed(@rows, @authors)

// A book by either name in a row is listed under its "to", and any other keeps its own name.
spec fn are_followed(rows: [Correction], authors: AuthorNames) -> Bool {
  every described: Edition {
    given = described.key.author
    listed = authors.of(described)
    (every row in rows {
      if is_named_in(row, :author, given) {
        if row.to is some(to) { listed.key == to.key } else { listed.text == "" }
      }
    })
      and (listed == Name { text: described.author, key: given }
        or any row in rows { is_named_in(row, :author, given) })
  }
}

spec fn is_named_in(row: Correction, kind: Kind, key: Text) -> Bool {
  row.kind == kind and (row.from.key == key or row.to?.key == key)
}

// Fails if a row contradicts another once it counts for a typed author's name without its years.
pub fn Corrections.of(written: Written, inventory_rows: [Row]) -> Corrections {
  undated = rows_without_years(written.rows, inventory_rows)
  rows = written.rows + undated
  if not undated.is_empty() { refuse_contradictions(rows) }
  Corrections {
    rows,
    drops_other_subjects: written.drops_other_subjects,
    authors: names_for_authors(rows),
    series_names: renames_in(rows, :series),
    headings: renames_in(rows, :subject),
  }
}

// A typed author loses its years. So a row whose "from" is typed with them, for a copy on the cart,
// counts for the name without them too.
fn rows_without_years(rows: [Correction], inventory_rows: [Row]) -> List<Correction> {
  var undated = Map<Text, Name>()
  for row in inventory_rows {
    name = authorship.without_years(row.author)
    if row.status != :gone and name != row.author {
      undated[filing.key(row.author)] = name_of(:author, name)
    }
  }

  rows.filter_map(row => {
    if row.kind != :author { return none }
    Correction { ..row, from: try undated.get(row.from.key) }
  })
}
