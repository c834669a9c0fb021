// Corrects the books' and the records' series and subjects.
part of corrections

// Corrects every series and subject, and gives each copy its typed series, as its record could.
// This comes after the copies have their keys, which is why it can't change a code. It fails if
// two copies of one work have different typed numbers in one series.
pub fn Corrections.apply(self, edit books: Books, edit donated: Donations) {
  claim cart.are_same_books(old books, books)

  // Whatever is dropped, a book that could be had still can be.
  claim every key, book in old books {
    if book.any(each => each.is_available) {
      books.get(key) is some(copies) and copies.any(each => each.is_available)
    }
  }

  claim if succeeds { works.has_typed_numbers(books, @authors) }

  is_any_typed = books.any((_, book) => book.any(each => {
    each.typed_series is not none or has_misleading_subject(each)
  }))

  if @rows.is_empty() and not @drops_other_subjects and not is_any_typed { return }

  names = @series_names(books)
  headings = renames_in(@rows, :subject)
  donated.replace_series(record => @corrected_series(record.series, record.passed_over, names))
  for _, edit book in books { @correct_book(edit book, edit donated, names, headings) }
  works.apply_typed_numbers(edit books, edit donated, @authors)
}

fn Corrections.correct_book(
  self,
  edit book: List<BookCopy>,
  edit donated: Donations,
  names: Renames,
  headings: Renames,
) {
  claim cart.are_same_copies(old book, book) and cart.has_typed_series(book)

  for edit each in book {
    @correct_series_of(edit each, edit donated, names)
    each.edition.subjects = @subjects_of(each, headings)
  }
}

fn Corrections.series_names(self, books: Books) -> Renames {
  var names = renames_in(@rows, :series)
  for typed in cart.typed_series(books.map((_, book) => book[..])) {
    add_spelling(edit names, :series, Name { text: typed.name.text, key: typed.key })
  }

  names
}

fn Corrections.correct_series_of(
  self,
  edit each: BookCopy,
  edit donated: Donations,
  names: Renames,
) {
  each.edition.series = @corrected_series(each.edition.series, each.edition.passed_over, names)
  typed = each.typed_series else return
  each.typed_series = corrected(typed, names).map(kept => Frozen.of(kept))
  if each.typed_series is some(kept) {
    each.edition.series.push(kept)
    donated.add_summary(Edition { ..each.edition, series: [kept] })
  }
}

fn Corrections.corrected_series(
  self,
  series: [Mention],
  passed_over: PassedOver,
  names: Renames,
) -> List<Mention> {
  // Once the librarian has named a publisher's line, leaving it out would call owned books missing.
  named = passed_over.publishers.filter(mention => names.has(key_among(names, mention)))
  var found = (series + named).filter_map(mention => corrected(mention, names))
  if mentions.has_no_number(found)
      and passed_over.part is some(part)
      and corrected(part, names) is some(kept) {
    found.push(kept)
  }

  for edit mention in found {
    mention.owner = mention.owner.map(key => @authors.key_for(key))
  }

  found
}

// Returns none if the series is dropped.
fn corrected(mention: Mention, names: Renames) -> Mention? {
  renamed = names.get(key_among(names, mention)) else return mention
  name = try renamed
  Mention { name: Title.typed(name.text), key: name.key, owner: none, volume: mention.volume }
}

fn key_among(names: Renames, mention: Mention) -> Text {
  if names.has(mention.key) { mention.key } else { mention.printed_key() }
}

fn Corrections.subjects_of(self, each: BookCopy, headings: Renames) -> List<Text> {
  var kept = List<Text>()
  for at, subject in each.edition.subjects {
    if headings.get(filing.key(subject)) is some(renamed) {
      if renamed is some(name) { kept.push(name.text) }
    } else if at == 0 and each.has_typed_subject {
      if not has_misleading_subject(each) { kept.push(subject) }
    } else if not @drops_other_subjects {
      kept.push(subject)
    }
  }

  kept
}

fn has_misleading_subject(each: BookCopy) -> Bool {
  each.has_typed_subject and why_misleading(:subject, each.edition.subjects[0]) is not none
}
