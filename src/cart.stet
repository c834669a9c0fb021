// Joins the inventory to the records, and groups the copies that can stand in for each other.
import ./donations { Donations }
import ./edition { BookKey, Edition }
import ./filing { Name }
import ./inventory { Row }
import ./language
import ./mentions { Mention }
import ./sheet { Problem, Problems }

pub data BookCopy {
  id: Text,
  record: Text,
  is_available: Bool,
  edition: Edition,
  line: Int = 0,  // Of its row in the inventory.

  // `Corrections.apply` adds these to the edition's.
  typed_subject: Frozen<Name>? = none,
  typed_series: Frozen<Mention>? = none,
}

// Each book will get one request code.
pub type Books = Map<BookKey, List<BookCopy>>

pub spec fn is_grouped(books: Books) -> Bool {
  every key, book in books {
    every each in book { each.edition.key == key }
  }
}

// The copy differs in nothing but its series and subjects. Its typed series may have been renamed
// or dropped, but has no other number.
pub spec fn is_same_but_shelving(was: BookCopy, now: BookCopy) -> Bool {
  now.id == was.id
    and now.record == was.record
    and now.is_available == was.is_available
    and now.edition
      == Edition { ..was.edition, series: now.edition.series, subjects: now.edition.subjects }
    and if now.typed_series is some(kept) {
      was.typed_series is some(typed) and kept.volume == typed.volume
    }
}

pub spec fn are_same_copies(was: [BookCopy], now: [BookCopy]) -> Bool {
  now.size == was.size and every at in 0..was.size { is_same_but_shelving(was[at], now[at]) }
}

// These are the same books in the same order, and each has the same copies.
pub spec fn are_same_books(was: Books, now: Books) -> Bool {
  now.keys() == was.keys() and every key, book in was {
    now.get(key) is some(copies) and are_same_copies(book, copies)
  }
}

// Each copy's typed series is among its edition's.
pub spec fn has_typed_series(book: [BookCopy]) -> Bool {
  every each in book {
    if each.typed_series is some(typed) { each.edition.series.has(typed) }
  }
}

pub data Cart { copies: List<BookCopy>, warnings: List<Problem> }

// Fails unless every copy can be described, so that none is left out of the catalog.
pub fn join(rows: [Row], records: Donations) -> Cart {
  // The cart has just the copies that aren't gone, each available exactly if its row says so.
  claim if succeeds {
    result.copies.map(each => (each.id, each.is_available))
      == rows.filter(row => row.status != :gone).map(row => (row.id, row.status == :available))
  }

  // Each has the series number that's typed in its row.
  claim if succeeds {
    result.copies.map(each => each.typed_series?.volume)
      == rows.filter(row => row.status != :gone).map(row => row.series?.volume)
  }

  var copies = List<BookCopy>(), warnings = List<Problem>(), problems = List<Problem>()
  for row in rows {
    if row.status == :gone { continue }
    (described, warning) = describe(row, records) catch problem {
      problems.push(problem)
      continue
    }

    if warning is some(given) { warnings.push(given) }
    warnings.extend(language_warnings(row))
    copies.push(BookCopy {
      id: row.id,
      record: donations.reference_key(row.record),
      is_available: row.status == :available,
      edition: described,
      line: row.line,
      typed_subject: row.subject.map(typed => Frozen.of(typed)),
      typed_series: row.series.map(typed => Frozen.of(typed)),
    })
  }

  if not problems.is_empty() { fail Problems { all: problems } }
  Cart { copies, warnings }
}

type Lookup = found(Edition) | trouble(Text)

fn look_up(row: Row, records: Donations) -> Lookup {
  if row.record.is_empty() { return :trouble("it has no record") }
  var matches = records.find(row.record)
  for edit found in matches { overrule(edit found.edition, row) }
  first = matches.first() else return :trouble("no record has {row.record}")

  // The same record may be donated twice, but to choose between two books would be a guess.
  other = matches.first_where(found => found.edition.key != first.edition.key)
    else return :found(first.edition)
  :trouble("{row.record} is one book at {first.place} and another at {other.place}")
}

// A copy on the cart whose row names a record that's absent, damaged or clashing.
pub data Unfound { line: Int, id: Text, record: Text, trouble: Text }

pub fn unfound(rows: [Row], records: Donations) -> List<Unfound> {
  rows.filter_map(row => {
    if row.status == :gone or row.record.is_empty() { return none }
    :trouble(trouble) = look_up(row, records) else return none
    Unfound { line: row.line, id: row.id, record: donations.reference_key(row.record), trouble }
  })
}

// Returns the copy's edition, and a warning if its record had to be passed over.
fn describe(row: Row, records: Donations) -> (Edition, Problem?) {
  trouble = match take look_up(row, records) {
    :found(described) => return (described, none)
    :trouble(reason) => reason
  }

  if row.title.is_empty() {
    fail Problem { line: row.line, message: "copy {row.id} needs a title, since {trouble}" }
  }

  var typed = Edition.typed(row.author, row.title)
  overrule(edit typed, row)
  if row.record.is_empty() { return (typed, none) }
  message = "copy {row.id} is listed by its typed title, since {trouble}"
  (typed, Problem { line: row.line, message })
}

// Typing a series can't change a copy's key, and so can't change its code.
pub proof fn typed_series_is_ignored(row: Row, other: Mention?, records: Donations) {
  claim if describe(row, records) returns was {
    if describe(Row { ..row, series: other }, records) returns now { now.0 == was.0 }
  }
}

// A language that isn't known may be a real one, or a slip such as "n/a".
fn language_warnings(row: Row) -> List<Problem> {
  row.languages.filter(each => not language.is_known(each)).map(unknown => Problem {
    line: row.line,
    message: "copy {row.id} is in \"{unknown}\", which isn't a known language",
  })
}

// The librarian has the book in hand, so the inventory is believed over the record.
fn overrule(edit described: Edition, row: Row) {
  if not row.languages.is_empty() { described.key.languages = filing.distinct(row.languages) }
  if row.is_large_print is some(is_large) { described.key.is_large_print = is_large }
}

pub fn group(copies: [BookCopy]) -> Books {
  // Each copy is in its own book, as often as it's on the cart, and in no other.
  claim every each in copies { result.has(each.edition.key) }
  claim every key, book in result {
    book.size > 0 and book == copies.filter(each => each.edition.key == key)
  }

  claim is_grouped(result)

  // Whichever copy is handed over, it has the language and the print size that were asked for.
  claim every key, book in result {
    every each in book {
      each.edition.key.languages == key.languages
        and each.edition.key.is_large_print == key.is_large_print
    }
  }

  copies.group_by(each => each.edition.key)
}

// Returns the series that are typed for these books' copies, in the inventory's order.
pub fn typed_series(books: [[BookCopy]]) -> List<Mention> {
  var found = List<(Int, Mention)>()
  for book in books {
    for each in book {
      if each.typed_series is some(typed) { found.push((each.line, typed)) }
    }
  }

  found.sort_by(each => each.0)
  found.map(each => each.1)
}
