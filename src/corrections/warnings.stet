// Warns of a row that matches nothing, and of a name that's dropped for being misleading.
part of corrections

// Returns a warning for each row whose "from" is given nowhere, since that may be a typo.
pub fn Corrections.unmatched(self, donated: Donations, inventory_rows: [Row]) -> List<Problem> {
  series = series_given(donated, inventory_rows)
  spellings = donated.subjects.union(Set.of(inventory_rows.map(row => row.subject)))
  headings = Set.of(spellings.map(subject => filing.key(subject)))
  authors = authors_given(donated, inventory_rows)
  @rows.filter_map(row => {
    is_given = match row.kind {
      :author => authors.has(row.from.key)
      :series => series.has(row.from.key)
      :subject => headings.has(row.from.key)
    }

    if is_given { return none }
    message = "no record or inventory row has the {row.kind.name} \"{row.from.text}\""
    Problem { line: row.line, message }
  })
}

fn authors_given(donated: Donations, inventory_rows: [Row]) -> Set<Text> {
  var keys = Set.of(donated.summaries.map(record => record.key.author))
  for typed in Set.of(inventory_rows.map(row => row.author)) {
    keys.extend([filing.key(typed), filing.key(authorship.without_years(typed))])
  }

  keys
}

// Returns each key by which a row could match a series.
fn series_given(donated: Donations, inventory_rows: [Row]) -> Set<Text> {
  var keys = Set.of(inventory_rows.filter_map(row => row.series?.key))
  for record in donated.summaries {
    var given = record.series + record.passed_over.publishers
    if record.passed_over.part is some(part) { given.push(part) }
    for mention in given { keys.extend([mention.key, mention.printed_key()]) }
  }

  keys
}

// Returns a warning for each row whose "to" is dropped.
pub fn Corrections.misleading(self) -> List<Problem> {
  @rows.filter_map(row => dropped_warning(row.line, row.kind, (try row.to).text))
}

// Returns a warning for each misleading name that's typed for a copy on the cart, and not renamed.
pub fn Corrections.misleading_in(self, inventory_rows: [Row]) -> List<Problem> {
  names = renames_in(@rows, :series)
  headings = renames_in(@rows, :subject)
  var warnings = List<Problem>()
  for row in inventory_rows {
    if row.status == :gone { continue }
    if row.series is some(typed)
        and names.get(typed.key) is not some(some(_))
        and dropped_warning(row.line, :series, typed.name.text) is some(warning) {
      warnings.push(warning)
    }

    if dropped_warning(row.line, :subject, row.subject) is some(warning)
        and headings.get(filing.key(row.subject)) is not some(some(_)) {
      warnings.push(warning)
    }
  }

  warnings
}

fn dropped_warning(line: Int, kind: Kind, name: Str) -> Problem? {
  reason = try why_misleading(kind, name)
  Problem { line, message: "the {kind.name} \"{name}\" is dropped, since it {reason}" }
}
