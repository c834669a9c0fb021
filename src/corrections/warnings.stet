// Warns of a row that matches nothing, and of a name that's dropped for being misleading.
part of corrections

// Returns the warnings about the corrections' own rows. `donated` hasn't been corrected yet.
pub fn Corrections.file_warnings(self, donated: Donations, inventory_rows: [Row]) -> List<Problem> {
  if @rows.is_empty() { return [] }
  misleading = @rows.filter_map(row => @dropped_warning(row.line, row.kind, try row.to))
  @unmatched(donated, inventory_rows) + misleading
}

// Returns a warning for each row whose "from" is given nowhere, since that may be a typo.
fn Corrections.unmatched(self, donated: Donations, inventory_rows: [Row]) -> List<Problem> {
  series = series_given(donated, inventory_rows)
  headings = subjects_given(donated, inventory_rows)
  authors = authors_given(donated, inventory_rows)
  @rows.filter_map(row => {
    is_given = match row.kind {
      :author => authors.has(row.from.key)
      :series => series.has(row.from.key)
      :subject => headings.has(row.from.key)
    }

    if is_given { return none }
    message = "no record or inventory row has the {row.kind.name} \"{row.from.text}\""
    Problem { line: row.line, message }
  })
}

fn authors_given(donated: Donations, inventory_rows: [Row]) -> Set<Text> {
  var keys = Set.of(donated.summaries.map(record => record.key.author))
  for typed in Set.of(inventory_rows.map(row => row.author)) {
    keys.extend([filing.key(typed), filing.key(authorship.without_years(typed))])
  }

  keys
}

fn subjects_given(donated: Donations, inventory_rows: [Row]) -> Set<Text> {
  var keys = Set.of(donated.subjects.map(subject => filing.key(subject)))
  keys.extend(inventory_rows.filter_map(row => row.subject?.key))
  keys
}

// Returns each key by which a row could match a series.
fn series_given(donated: Donations, inventory_rows: [Row]) -> Set<Text> {
  var keys = Set.of(inventory_rows.filter_map(row => row.series?.key))
  for record in donated.summaries {
    var given = record.series + record.passed_over.publishers
    if record.passed_over.part is some(part) { given.push(part) }
    for mention in given { keys.extend([mention.key, mention.printed_key()]) }
  }

  keys
}

// Returns a warning for each misleading name that's typed for a copy on the cart, and not renamed.
pub fn Corrections.inventory_warnings(self, inventory_rows: [Row]) -> List<Problem> {
  var warnings = List<Problem>()
  for row in inventory_rows {
    if row.status == :gone { continue }
    if row.series is some(typed)
        and @dropped_warning(row.line, :series, typed_name(typed)) is some(warning) {
      warnings.push(warning)
    }

    if row.subject is some(typed) and @dropped_warning(row.line, :subject, typed) is some(warning) {
      warnings.push(warning)
    }
  }

  warnings
}

fn Corrections.dropped_warning(self, line: Int, kind: Kind, name: Name) -> Problem? {
  found = match kind {
    :author => return none
    :series => outcome(@series_names, kind, name)
    :subject => outcome(@headings, kind, name)
  }

  :misleading(reason) = found else return none
  Problem { line, message: "the {kind.name} \"{name.text}\" is dropped, since it {reason}" }
}
