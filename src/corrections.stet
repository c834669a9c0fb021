// The librarian's corrections, which rename or drop authors, series and subjects.
import ./author_names { AuthorNames }
import ./authorship
import ./cart { BookCopy, Books }
import ./donations { Donations }
import ./edition { Edition }
import ./filing { Name, Title }
import ./inventory { Row }
import ./mentions { Mention, PassedOver }
import ./print_size
import ./sheet { Cells, Problem, Problems }
import ./subjects
import ./typos
import ./works

type Kind = author | series | subject

// `to` is none if the row drops its `from`.
data Correction { line: Int, kind: Kind, from: Name, to: Name? }

// `drops_other_subjects` stands for the row "subject,*,", which isn't among `rows`.
pub type Corrections {
  rows: List<Correction> = [],
  drops_other_subjects: Bool = false,
  pub readonly authors: AuthorNames = AuthorNames {},
}
  // Whichever book it is, it's never listed under a name that a row has changed or dropped.
  claim every row in @rows {
    every described: Edition {
      if row.kind == :author and row.to?.key != row.from.key {
        @authors.of(described).text == "" or @authors.of(described).key != row.from.key
      }
    }
  }

  claim are_followed(@rows, @authors)

// A book by either name in a row is listed under its "to", and any other keeps its own name.
spec fn are_followed(rows: [Correction], authors: AuthorNames) -> Bool {
  every described: Edition {
    given = described.key.author
    listed = authors.of(described)
    (every row in rows {
      if is_named_in(row, :author, given) {
        if row.to is some(to) { listed.key == to.key } else { listed.text == "" }
      }
    })
      and (listed == Name { text: described.author, key: given }
        or any row in rows { is_named_in(row, :author, given) })
  }
}

spec fn is_named_in(row: Correction, kind: Kind, key: Text) -> Bool {
  row.kind == kind and (row.from.key == key or row.to?.key == key)
}

// No row sends a name elsewhere than another of its kind that has it in either column.
spec fn agree(rows: [Correction]) -> Bool {
  every row in rows { agrees_with(row, rows) }
}

spec fn agrees_with(row: Correction, rows: [Correction]) -> Bool {
  every other in rows {
    if is_named_in(row, other.kind, other.from.key) { other.to?.key == row.to?.key }
  }
}

pub fn Corrections.new() -> Corrections { Corrections {} }

pub fn read(text: Str) -> Corrections {
  var rows = List<Correction>(), drops_other_subjects = false
  var problems = sheet.each_row(text, ["kind", "from", "to"], [], cells => {
    row = parse_row(cells)
    if row.from.text == "*" { drops_other_subjects = true } else { rows.push(row) }
  })

  problems.extend(contradictions(rows))
  if not problems.is_empty() { fail Problems { all: problems.sorted_by(each => each.line) } }
  Corrections { rows, drops_other_subjects, authors: names_for_authors(rows) }
}

// A typed author loses its years. So a row whose "from" is typed with them, for a copy on the cart,
// counts for the name without them too. This fails if that contradicts another row.
pub fn Corrections.with_undated_authors(self, inventory_rows: [Row]) -> Corrections {
  var undated = Map<Text, Name>()
  for row in inventory_rows {
    name = authorship.without_years(row.author)
    if row.status != :gone and name != row.author {
      undated[filing.key(row.author)] = name_of(:author, name)
    }
  }

  added = @rows.filter_map(row => {
    if row.kind == :author {
      Correction { ..row, from: try undated.get(row.from.key) }
    } else {
      none
    }
  })

  if added.is_empty() { return self }
  rows = @rows + added
  problems = contradictions(rows)
  if not problems.is_empty() { fail Problems { all: problems.sorted_by(each => each.line) } }
  Corrections { ..self, rows, authors: names_for_authors(rows) }
}

fn parse_row(cells: Cells) -> Correction {
  line = cells.line
  written_kind = cells.get("kind")
  kind = Kind.from_name(filing.key(written_kind))
    else fail Problem { line, message: "\"{written_kind}\" isn't author, series or subject" }

  from = cells.get("from")
  to = cells.get("to")
  if from.is_empty() { fail Problem { line, message: "\"from\" is blank" } }
  if to == "*" or (from == "*" and not (kind == :subject and to.is_empty())) {
    fail Problem { line, message: "* can only be a subject's \"from\", with a blank \"to\"" }
  }

  // An author of "?" is blank too. A row may still drop it, to put a typed "?" under "No author".
  is_dropped =
    to.is_empty() or (kind == :author and (is_nameless(to) or filing.key(to) == "no author"))
  if kind == :author and is_nameless(from) and not is_dropped {
    fail Problem { line, message: "\"from\" is blank" }
  }

  // A subject goes to the whole work, so this one would be given to its regular print too.
  if kind == :subject and print_size.says_large_print(to) {
    fail Problem { line, message: "\"{to}\" can't be a subject, since it says large print" }
  }

  Correction {
    line,
    kind,
    from: name_of(kind, from),
    to: if is_dropped { none } else { name_of(kind, to) },
  }
}

fn is_nameless(author: Str) -> Bool { typos.letters(author).is_empty() }

fn name_of(kind: Kind, text: Str) -> Name {
  key = match kind {
    :series => mentions.typed_key(text)
    :author | :subject => filing.key(text)
  }

  Name { text, key }
}

// With none of these, a name is corrected in one step, and the rows' order decides only spelling.
fn contradictions(rows: [Correction]) -> List<Problem> {
  claim result.size > 0 or agree(rows)

  // For each "from", the first row to send it to each place.
  var senders = Map<(Kind, Text), Map<Text?, Correction>>()
  for at, row in rows {
    invariant every done in rows[..at] {
      senders.get((done.kind, done.from.key)) is some(others) and others.has(done.to?.key)
    }

    _ = senders.get_or_insert((row.kind, row.from.key), Map()).get_or_insert(row.to?.key, row)
  }

  var problems = List<Problem>()
  for at, row in rows {
    invariant problems.size > 0 or every done in rows[..at] { agrees_with(done, rows) }

    for name in [row.from, row.to] {
      if name is some(named)
          and senders.get((row.kind, named.key)) is some(others)
          and first_not_to(others, row.to?.key) is some(other) {
        message = "this row {row.effect()}, but line {other.line} {other.effect()}"
        problems.push(Problem { line: row.line, message })
        break
      }
    }
  }

  problems
}

fn first_not_to(by_target: Map<Text?, Correction>, target: Text?) -> Correction? {
  claim result is not none or every other_target, _ in by_target { other_target == target }

  for other_target, row in by_target {
    if other_target != target { return row }
  }

  none
}

fn Correction.effect(self) -> Text {
  to = @to else return "drops \"{@from.text}\""
  "changes \"{@from.text}\" to \"{to.text}\""
}

// Returns a warning for each row whose "from" is given nowhere, since that may be a typo.
pub fn Corrections.unmatched(self, donated: Donations, inventory_rows: [Row]) -> List<Problem> {
  series = series_given(donated, inventory_rows)
  spellings = donated.subjects.union(Set.of(inventory_rows.map(row => row.subject)))
  headings = Set.of(spellings.map(subject => filing.key(subject)))
  authors = authors_given(donated, inventory_rows)
  @rows.filter_map(row => {
    is_given = match row.kind {
      :author => authors.has(row.from.key)
      :series => series.has(row.from.key)
      :subject => headings.has(row.from.key)
    }

    if is_given { return none }
    message = "no record or inventory row has the {row.kind.name} \"{row.from.text}\""
    Problem { line: row.line, message }
  })
}

fn authors_given(donated: Donations, inventory_rows: [Row]) -> Set<Text> {
  var keys = Set.of(donated.summaries.map(record => record.key.author))
  for typed in Set.of(inventory_rows.map(row => row.author)) {
    keys.extend([filing.key(typed), filing.key(authorship.without_years(typed))])
  }

  keys
}

// Returns each key by which a row could match a series.
fn series_given(donated: Donations, inventory_rows: [Row]) -> Set<Text> {
  var keys = Set.of(inventory_rows.filter_map(row => row.series?.key))
  for record in donated.summaries {
    var given = record.series + record.passed_over.publishers
    if record.passed_over.part is some(part) { given.push(part) }
    for mention in given { keys.extend([mention.key, mention.printed_key()]) }
  }

  keys
}

// Corrects every series and subject, and gives each copy its typed series, as its record could.
// This comes after the copies have their keys, which is why it can't change a code. It fails if
// two copies of one work have different typed numbers in one series.
pub fn Corrections.apply(self, edit books: Books, edit donated: Donations) {
  claim cart.are_same_books(old books, books)

  // Whatever is dropped, a book that could be had still can be.
  claim every key, book in old books {
    if book.any(each => each.is_available) {
      books.get(key) is some(copies) and copies.any(each => each.is_available)
    }
  }

  claim if succeeds { works.has_typed_numbers(books, @authors) }

  is_any_typed = books.any((_, book) => book.any(each => {
    each.typed_series is not none or has_misleading_subject(each)
  }))

  if @rows.is_empty() and not @drops_other_subjects and not is_any_typed { return }

  names = @series_names(books)
  headings = renames_in(@rows, :subject)
  donated.replace_series(record => @corrected_series(record.series, record.passed_over, names))
  for _, edit book in books { @correct_book(edit book, edit donated, names, headings) }
  works.apply_typed_numbers(edit books, edit donated, @authors)
}

fn Corrections.correct_book(
  self,
  edit book: List<BookCopy>,
  edit donated: Donations,
  names: Renames,
  headings: Renames,
) {
  claim cart.are_same_copies(old book, book) and cart.has_typed_series(book)

  for edit each in book {
    @correct_series_of(edit each, edit donated, names)
    each.edition.subjects = @subjects_of(each, headings)
  }
}

// For the key of each name that the librarian has given, what it counts as, unless it's dropped.
type Renames = Map<Text, Name?>

fn renames_in(all_rows: [Correction], kind: Kind) -> Renames {
  claim every key, _ in result {
    any row in all_rows { is_named_in(row, kind, key) }
  }

  claim if kind == :author and agree(all_rows) {
    every row in all_rows {
      every key: Text {
        if is_named_in(row, kind, key) {
          result.get(key) is some(name) and name?.key == row.to?.key
        }
      }
    }
  }

  rows = all_rows.filter(row => row.kind == kind)
  var found = Renames()
  for at, row in rows {
    invariant every key, name in found {
      (kind != :author or name?.key == key) and any done in rows { done.to?.key == key }
    }

    invariant every done in rows[..at] {
      if done.to is some(to) { found.has(to.key) }
    }

    if row.to is some(to) { add_spelling(edit found, kind, to) }
  }

  for at, row in rows {
    invariant every key, _ in found {
      any done in rows { is_named_in(done, kind, key) }
    }

    invariant if kind == :author and agree(all_rows) {
      every done in rows {
        if done.to is some(to) { found.get(to.key) is some(name) and name?.key == to.key }
      }
    }

    invariant if kind == :author and agree(all_rows) {
      every done in rows[..at] {
        found.get(done.from.key) is some(name) and name?.key == done.to?.key
      }
    }

    found[row.from.key] = if row.to is some(to) { found[to.key] } else { none }
  }

  found
}

fn names_for_authors(rows: [Correction]) -> AuthorNames {
  proved require agree(rows)
  claim are_followed(rows, result)

  var names = AuthorNames {}
  renames = renames_in(rows, :author)
  for key, renamed in renames {
    invariant every done, _ in names.corrected { renames.has(done) }
    invariant every done, name in renames {
      _rest.has(done) or names.corrected.get(done) == (name else Name { text: "", key: "" })
    }

    names.corrected[key] = renamed else Name { text: "", key: "" }
  }

  names
}

fn Corrections.series_names(self, books: Books) -> Renames {
  var names = renames_in(@rows, :series)
  for typed in cart.typed_series(books.map((_, book) => book[..])) {
    add_spelling(edit names, :series, Name { text: typed.name.text, key: typed.key })
  }

  names
}

fn add_spelling(edit renames: Renames, kind: Kind, name: Name) {
  if renames.has(name.key) { return }
  renames[name.key] = if why_misleading(kind, name.text) is none { name } else { none }
}

// A name that promises a print size or a language is dropped, since all editions would get it.
fn why_misleading(kind: Kind, name: Str) -> Text? {
  match kind {
    :series if print_size.says_large_print(name) => "says large print"
    :subject if subjects.is_for_a_language(name) => "is a language's heading"
    else => none
  }
}

fn dropped_warning(line: Int, kind: Kind, name: Str) -> Problem? {
  reason = try why_misleading(kind, name)
  Problem { line, message: "the {kind.name} \"{name}\" is dropped, since it {reason}" }
}

// Returns a warning for each row whose "to" is dropped.
pub fn Corrections.misleading(self) -> List<Problem> {
  @rows.filter_map(row => dropped_warning(row.line, row.kind, (try row.to).text))
}

// Returns a warning for each misleading name that's typed for a copy on the cart, and not renamed.
pub fn Corrections.misleading_in(self, inventory_rows: [Row]) -> List<Problem> {
  names = renames_in(@rows, :series)
  headings = renames_in(@rows, :subject)
  var warnings = List<Problem>()
  for row in inventory_rows {
    if row.status == :gone { continue }
    if row.series is some(typed)
        and names.get(typed.key) is not some(some(_))
        and dropped_warning(row.line, :series, typed.name.text) is some(warning) {
      warnings.push(warning)
    }

    if dropped_warning(row.line, :subject, row.subject) is some(warning)
        and headings.get(filing.key(row.subject)) is not some(some(_)) {
      warnings.push(warning)
    }
  }

  warnings
}

fn Corrections.correct_series_of(
  self,
  edit each: BookCopy,
  edit donated: Donations,
  names: Renames,
) {
  each.edition.series = @corrected_series(each.edition.series, each.edition.passed_over, names)
  typed = each.typed_series else return
  each.typed_series = corrected(typed, names).map(kept => Frozen.of(kept))
  if each.typed_series is some(kept) {
    each.edition.series.push(kept)
    donated.add_summary(Edition { ..each.edition, series: [kept] })
  }
}

fn Corrections.corrected_series(
  self,
  series: [Mention],
  passed_over: PassedOver,
  names: Renames,
) -> List<Mention> {
  // Once the librarian has named a publisher's line, leaving it out would call owned books missing.
  named = passed_over.publishers.filter(mention => names.has(key_among(names, mention)))
  var found = (series + named).filter_map(mention => corrected(mention, names))
  if mentions.has_no_number(found)
      and passed_over.part is some(part)
      and corrected(part, names) is some(kept) {
    found.push(kept)
  }

  for edit mention in found {
    mention.owner = mention.owner.map(key => @authors.key_for(key))
  }

  found
}

// Returns none if the series is dropped.
fn corrected(mention: Mention, names: Renames) -> Mention? {
  renamed = names.get(key_among(names, mention)) else return mention
  name = try renamed
  Mention { name: Title.typed(name.text), key: name.key, owner: none, volume: mention.volume }
}

fn key_among(names: Renames, mention: Mention) -> Text {
  if names.has(mention.key) { mention.key } else { mention.printed_key() }
}

fn Corrections.subjects_of(self, each: BookCopy, headings: Renames) -> List<Text> {
  var kept = List<Text>()
  for at, subject in each.edition.subjects {
    if headings.get(filing.key(subject)) is some(renamed) {
      if renamed is some(name) { kept.push(name.text) }
    } else if at == 0 and each.has_typed_subject {
      if not has_misleading_subject(each) { kept.push(subject) }
    } else if not @drops_other_subjects {
      kept.push(subject)
    }
  }

  kept
}

fn has_misleading_subject(each: BookCopy) -> Bool {
  each.has_typed_subject and why_misleading(:subject, each.edition.subjects[0]) is not none
}
