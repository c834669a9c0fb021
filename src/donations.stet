// The donated records, found by control number or by ISBN.
import ./edition { BookKey, Edition }
import ./filing
import ./marc { Record }
import ./mentions { Mention, PassedOver }
import ./titles { TitleKey }
import ./print_size

// `place` is the record's file and line, for messages.
pub data Match { place: Text, edition: Edition }

// All that a book may take from a record that its copies don't use.
pub data Summary {
  key: BookKey,
  has_uniform_title: Bool,
  printed_title: Frozen<TitleKey>?,
  series: List<Mention>,
  passed_over: PassedOver,
}

// `summaries` starts with one for each record, whether or not a copy can refer to it. Then more are
// made up: one for each typed series, and one for each record that's matched to a book by its
// printed title, which may replace the record's own. `subjects` comes from the records alone.
pub type Donations {
  by_reference: Map<Text, List<Match>>,
  pub readonly summaries: List<Summary> = [],
  pub readonly series: List<Mention> = [],
  pub readonly subjects: Set<Text> = Set(),
}
  claim @series == @summaries.flat_map(summary => summary.series)

spec fn summary_of(described: Edition) -> Summary {
  Summary {
    key: described.key,
    has_uniform_title: described.has_uniform_title,
    printed_title: described.printed_title,
    series: described.series,
    passed_over: described.passed_over,
  }
}

pub fn Donations.new() -> Donations { Donations { by_reference: Map() } }

// Adds a file's records, and returns a warning for each one that can't be used.
pub fn Donations.add_file(edit self, name: Str, file: [u8]) -> List<Text> {
  // No record that describes a book is overlooked, even if no copy could refer to it.
  claim (old @summaries).is_prefix_of(@summaries)
  claim every record in marc.read(file).records {
    if Edition.of(record) is some(described) { @summaries.has(summary_of(described)) }
  }

  parsed = marc.read(file)
  var skipped = parsed.damaged.map(each => (each.line, each.damage.message))
  for at, record in parsed.records {
    invariant every done in parsed.records[..at] {
      if Edition.of(done) is some(described) { @summaries.has(summary_of(described)) }
    }

    if Edition.of(record) is some(described) {
      @add(record, Match { place: "{name}:{record.line}", edition: described })
    } else {
      skipped.push((record.line, "it has no title"))
    }
  }

  skipped.sorted().map(((line, reason)) => "{name}:{line}: skipped a record: {reason}")
}

fn Donations.add(edit self, record: Record, found: Match) {
  claim @summaries == old @summaries + [summary_of(found.edition)]

  @add_summary(found.edition)
  @subjects.extend(found.edition.subjects)

  // Two libraries can use one control number, so it can also be given as "(LIBRARY)NUMBER".
  if record.controls.get("001") is some(written) {
    number = written.replace("\\", " ")
    @file_under(number, found)
    if record.controls.get("003") is some(library) { @file_under("({library}){number}", found) }
  }

  for isbn, is_large_print in isbns_in(record) {
    var printing = found
    if is_large_print { printing.edition.key.is_large_print = true }
    @file_under(isbn, printing)
  }
}

// Counts this as one more record of its book, though no copy can refer to it.
pub fn Donations.add_summary(edit self, described: Edition) {
  claim @summaries == old @summaries + [summary_of(described)]

  Edition { key, has_uniform_title, printed_title, series, passed_over, .. } = described
  @summaries.push(Summary { key, has_uniform_title, printed_title, series, passed_over })
  @series.extend(series)
}

fn Donations.file_under(edit self, reference: Str, found: Match) {
  key = reference_key(reference)
  if not key.is_empty() { @by_reference.get_or_insert(key, []).push(found) }
}

// Changes which books the records count for, or what they say of series. That leaves alone the
// editions that `find` returns.
pub fn Donations.edit_summaries(edit self, change: fn(edit List<Summary>)) {
  change(edit @summaries)
  @series = @summaries.flat_map(summary => summary.series)
}

pub fn Donations.find(self, reference: Str) -> List<Match> {
  @by_reference.get(reference_key(reference)) else []
}

const isbn_characters = ascii_set("0123456789xX- ")

// Returns each ISBN's key, and whether the record marks it as large print. One record may list both
// the regular and the large-print edition, and each of those in two forms.
pub fn isbns_in(record: Record) -> Map<Text, Bool> {
  var isbns = Map<Text, Bool>()
  for field in record.fields_with(["020"]) {
    for written in field.all("a") {
      key = reference_key(written[..written.skip(0, isbn_characters)])
      edit is_marked = isbns.get_or_insert(key, false)
      is_marked = is_marked or print_size.says_large_print(field.joined("aq"))
    }
  }

  isbns
}

// The ways of writing one control number or ISBN have the same key.
pub fn reference_key(reference: Str) -> Text {
  compact = filing.tidy(reference).replace(" ", "").lower_ascii()
  isbn_13(compact.replace("-", "")) else compact
}

// A ten-digit ISBN with a wrong check digit isn't converted, or a typo could find another book.
fn isbn_13(text: Str) -> Text? {
  if text.size == 13 and text.bytes.all(byte => byte.is_digit()) { return text }
  if text.size != 10 { return none }

  var sum_10 = 0
  for at, byte in text.bytes {
    digit = if at == 9 and byte == 'x' { 10 } else { try byte.to_digit(10) }
    sum_10 += (10 - at) * digit
  }

  if sum_10 % 11 != 0 { return none }

  stem = "978{text[..9]}"
  var sum_13 = 0
  for at, byte in stem.bytes {
    sum_13 += (try byte.to_digit(10)) * if at % 2 == 0 { 1 } else { 3 }
  }

  "{stem}{(-sum_13).floor_mod(10)}"
}

expect reference_key(each("0-306-40615-2", "978 0 306 40615 7")) == "9780306406157"
expect reference_key("080442957X") == "9780804429573"
expect reference_key("0306406153") == "0306406153"
expect reference_key(" B-12 ") == "b-12"
