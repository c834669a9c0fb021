// Gives each work the series numbers that were typed for its copies, in place of its records'.
part of works

// One work's typed numbers, by the key of each series' name.
type Numbers = Map<Text, Volume>

data TypedNumber { line: Int, id: Text, series: Mention, volume: Volume }

// Fails if two copies of one work have different numbers in one series.
pub fn apply_typed_numbers(edit books: Books, edit donated: Donations) {
  claim cart.are_same_books(old books, books)

  if books.all((_, book) => book.all(each => each.typed_series?.volume is none)) { return }

  subtitles = subtitles_on(books)
  by_work = numbers_by_work(books, subtitles, donated)
  donated.replace_series(record => {
    numbers = by_work.get(work_for(record, books, subtitles)) else return record.series
    renumbered(record.series, numbers)
  })

  for key, edit book in books {
    numbers = by_work.get(work_of(work_key(key), is_uniform(book), subtitles)) else continue
    renumber_book(edit book, numbers)
  }
}

fn renumber_book(edit book: List<BookCopy>, numbers: Numbers) {
  claim cart.are_same_copies(old book, book)

  for edit each in book {
    each.edition.series = renumbered(each.edition.series, numbers)
  }
}

// Has each key that a record of one of those works may be filed under.
fn numbers_by_work(
  books: Books,
  subtitles: Subtitles,
  donated: Donations,
) -> Map<WorkKey, Numbers> {
  all_subtitles = with_donated(subtitles, donated)
  var found = Map<WorkKey, Numbers>(), problems = List<Problem>()
  for key, group in group_by_work(books, subtitles) {
    numbers = numbers_of(group) catch clashes {
      problems.extend(clashes.all)
      continue
    }

    if numbers.is_empty() { continue }
    _ = found.get_or_insert(meant_by(key, group, all_subtitles), numbers)
    found[key] = numbers
  }

  if not problems.is_empty() { fail Problems { all: problems.sorted_by(each => each.line) } }
  found
}

fn numbers_of(group: [Book]) -> Numbers {
  typed = group.flat_map(book => book.value.filter_map(typed_number))
  var numbers = Numbers(), problems = List<Problem>()
  for name, alike in typed.group_by(each => each.series.key) {
    first = alike[0]
    numbers[name] = first.volume
    other = alike.first_where(each => each.volume != first.volume) else continue
    for each in alike {
      problems.push(clash(each, if each.volume == first.volume { other } else { first }))
    }
  }

  if not problems.is_empty() { fail Problems { all: problems } }
  numbers
}

fn typed_number(each: BookCopy) -> TypedNumber? {
  series = try each.typed_series
  TypedNumber { line: each.line, id: each.id, series, volume: try series.volume }
}

fn clash(one: TypedNumber, other: TypedNumber) -> Problem {
  message = "copy {one.id} is number {one.volume.label()} in \"{one.series.name.text}\", but copy"
    + " {other.id} of the same work is number {other.volume.label()}"
  Problem { line: one.line, message }
}

fn renumbered(series: [Mention], numbers: Numbers) -> List<Mention> {
  series.map(mention => Mention { ..mention, volume: numbers.get(mention.key) else mention.volume })
}
