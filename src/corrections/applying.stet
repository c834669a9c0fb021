// Corrects the books' and the records' series and subjects.
part of corrections

// Corrects every series and subject, and gives each copy its typed ones, as its record could. This
// comes after the copies have their keys, which is why it can't change a code. It fails if two
// copies of one work have different typed numbers in one series.
pub fn Corrections.apply(self, edit books: Books, edit donated: Donations) {
  claim cart.are_same_books(old books, books)

  // Whatever is dropped, a book that could be had still can be.
  claim every key, book in old books {
    if book.any(each => each.is_available) {
      books.get(key) is some(copies) and copies.any(each => each.is_available)
    }
  }

  claim if succeeds { works.has_typed_numbers(books, @authors) }

  for _, edit book in books { @correct_subjects(edit book) }
  @correct_series(edit books, edit donated)
}

fn Corrections.correct_subjects(self, edit book: List<BookCopy>) {
  claim cart.are_same_copies(old book, book)

  for edit each in book {
    if @drops_other_subjects or not @headings.is_empty() {
      each.edition.subjects = each.edition.subjects.filter_map(given => @corrected_subject(given))
    }

    if each.typed_subject is some(typed) and outcome(@headings, :subject, typed) is :kept(name) {
      each.edition.subjects.insert(0, name.text)
    }
  }
}

// Returns none if this subject from a record is dropped.
fn Corrections.corrected_subject(self, subject: Str) -> Text? {
  if @headings.get(filing.key(subject)) is some(renamed) { return renamed?.text }
  if @drops_other_subjects { none } else { subject }
}

fn Corrections.correct_series(self, edit books: Books, edit donated: Donations) {
  claim cart.are_same_books(old books, books)
  claim if succeeds { works.has_typed_numbers(books, @authors) }

  // An author's name matters here too, since a series may be one author's.
  is_any_typed = books.any((_, book) => book.any(each => each.typed_series is not none))
  if @series_names.is_empty() and @authors.corrected.is_empty() and not is_any_typed { return }

  names = @with_typed_series(books)
  donated.edit_summaries((edit records) => {
    for edit record in records {
      record.series = @corrected_series(record.series, record.passed_over, names)
    }
  })

  for _, edit book in books { @correct_book(edit book, edit donated, names) }
  works.apply_typed_numbers(edit books, edit donated, @authors)
}

// A series that no row names is spelled as it's first typed.
fn Corrections.with_typed_series(self, books: Books) -> Renames {
  var names = copy @series_names
  for typed in cart.typed_series(books.map((_, book) => book[..])) {
    add_spelling(edit names, :series, typed_name(typed))
  }

  names
}

fn Corrections.correct_book(
  self,
  edit book: List<BookCopy>,
  edit donated: Donations,
  names: Renames,
) {
  claim cart.are_same_copies(old book, book) and cart.has_typed_series(book)

  for edit each in book { @correct_series_of(edit each, edit donated, names) }
}

fn Corrections.correct_series_of(
  self,
  edit each: BookCopy,
  edit donated: Donations,
  names: Renames,
) {
  each.edition.series = @corrected_series(each.edition.series, each.edition.passed_over, names)
  typed = each.typed_series else return
  each.typed_series = corrected(typed, names).map(kept => Frozen.of(kept))
  if each.typed_series is some(kept) {
    each.edition.series.push(kept)
    donated.add_summary(Edition { ..each.edition, series: [kept] })
  }
}

fn Corrections.corrected_series(
  self,
  series: [Mention],
  passed_over: PassedOver,
  names: Renames,
) -> List<Mention> {
  // Once the librarian has named a publisher's line, leaving it out would call owned books missing.
  named = passed_over.publishers.filter(mention => names.has(key_among(names, mention)))
  var found = (series + named).filter_map(mention => corrected(mention, names))
  if mentions.has_no_number(found)
      and passed_over.part is some(part)
      and corrected(part, names) is some(kept) {
    found.push(kept)
  }

  for edit mention in found {
    mention.owner = mention.owner.map(key => @authors.key_for(key))
  }

  found
}

// Returns none if the series is dropped.
fn corrected(mention: Mention, names: Renames) -> Mention? {
  renamed = names.get(key_among(names, mention)) else return mention
  name = try renamed
  Mention { name: Title.typed(name.text), key: name.key, owner: none, volume: mention.volume }
}

fn key_among(names: Renames, mention: Mention) -> Text {
  if names.has(mention.key) { mention.key } else { mention.printed_key() }
}
