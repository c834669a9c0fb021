// Gives each work the series numbers that were typed for its copies, in place of its records'.
part of works

// One work's typed numbers, by the key of each series' name.
type Numbers = Map<Text, Volume>

data TypedNumber { line: Int, id: Text, series: Mention, volume: Volume }

// A copy with a typed number has it among its series, and no copy of that work has another.
pub spec fn has_typed_numbers(books: Books, authors: AuthorNames) -> Bool {
  opaque
  agree_with_typed(books, subtitles_on(books.keys(), authors), authors)
}

// This is the work's one number in that series.
pub spec fn Work.is_numbered_as(self, typed: Mention, shared: Set<Text>) -> Bool {
  @series.has(typed) and every mention in @series {
    if mention.key == typed.key and (shared.has(typed.key) or mention.owner == typed.owner) {
      mention.volume == typed.volume
    }
  }
}

pub spec fn is_typed_number(typed: Mention, book: [BookCopy]) -> Bool {
  typed.volume is not none and any each in book { each.typed_series is some(own) and own == typed }
}

// Fails if two copies of one work have different numbers in one series.
pub fn apply_typed_numbers(edit books: Books, edit donated: Donations, authors: AuthorNames) {
  proved require every _, book in books { cart.has_typed_series(book) }
  claim cart.are_same_books(old books, books)
  claim if succeeds { has_typed_numbers(books, authors) }

  if books.all((_, book) => book.all(each => each.typed_series?.volume is none)) { return }

  subtitles = subtitles_on(books.keys(), authors)
  by_work = numbers_by_work(books, subtitles, donated, authors)
  donated.edit_summaries((edit records) => {
    for edit record in records {
      numbers = by_work.get(work_for(record, books, subtitles, authors)) else continue
      record.series = renumbered(record.series, numbers)
    }
  })

  renumber_books(edit books, by_work, subtitles, authors)
}

fn renumber_books(
  edit books: Books,
  by_work: Map<WorkKey, Numbers>,
  subtitles: Subtitles,
  authors: AuthorNames,
) {
  proved require has_all_typed(by_work, books, subtitles, authors)
  proved require every _, book in books { cart.has_typed_series(book) }
  claim cart.are_same_books(old books, books) and agree_with_typed(books, subtitles, authors)

  spec before = books
  for key, edit book in books {
    invariant every done, now in books {
      if _rest.has(done) {
        before.get(done) == now
      } else {
        before.get(done) is some(was)
          and cart.are_same_copies(was, now)
          and is_settled(now, by_work.get(work_with(done, now, subtitles, authors)))
      }
    }

    numbers = by_work.get(work_with(key, book, subtitles, authors)) else continue
    renumber_book(edit book, numbers)
  }

  proof settled_books_agree(books, by_work, subtitles, authors)
}

fn renumber_book(edit book: List<BookCopy>, numbers: Numbers) {
  proved require are_typed_in(numbers, book), cart.has_typed_series(book)
  claim cart.are_same_copies(old book, book) and is_settled(book, numbers)
  claim is_uniform(book) == is_uniform(old book)

  for edit each in book {
    each.edition.series = renumbered(each.edition.series, numbers)
  }
}

// Has each key that a record of one of those works may be filed under.
fn numbers_by_work(
  books: Books,
  subtitles: Subtitles,
  donated: Donations,
  authors: AuthorNames,
) -> Map<WorkKey, Numbers> {
  claim if succeeds { has_all_typed(result, books, subtitles, authors) }

  all_subtitles = with_donated(subtitles, donated, authors)
  by_work = group_by_work(books, subtitles, authors)
  var found = Map<WorkKey, Numbers>(), problems = List<Problem>()
  for key, group in by_work {
    invariant every done, its_books in by_work {
      _rest.has(done)
        or problems.size > 0
        or every book in its_books { are_typed_in(found.get(done), book.value) }
    }

    numbers = numbers_of(group, edit problems)
    if numbers.is_empty() { continue }
    _ = found.get_or_insert(meant_by(key, group, all_subtitles), numbers)
    found[key] = numbers
  }

  if not problems.is_empty() { fail Problems { all: problems.sorted_by(each => each.line) } }
  found
}

// Adds a problem for each copy whose number isn't the only one that's typed in its series.
fn numbers_of(group: [Book], edit problems: List<Problem>) -> Numbers {
  claim problems.size >= (old problems).size
  claim problems.size > 0 or every book in group { are_typed_in(result, book.value) }

  typed = group.flat_map(book => book.value.filter_map(each => typed_number(each)))
  by_name = typed.group_by(each => each.series.key)
  var numbers = Numbers()
  for name, alike in by_name {
    invariant every done, its_numbers in by_name {
      _rest.has(done)
        or problems.size > 0
        or every each in its_numbers { numbers.get(done) == each.volume }
    }

    first = alike[0]
    numbers[name] = first.volume
    other = alike.first_where(each => each.volume != first.volume) else continue
    problems.extend(alike.map(each => {
      clash(each, if each.volume == first.volume { other } else { first })
    }))
  }

  prove problems.size > 0 or every each in typed { numbers.get(each.series.key) == each.volume }
  numbers
}

fn typed_number(each: BookCopy) -> TypedNumber? {
  series = try each.typed_series
  TypedNumber { line: each.line, id: each.id, series, volume: try series.volume }
}

fn clash(one: TypedNumber, other: TypedNumber) -> Problem {
  message = "copy {one.id} is number {one.volume.label()} in \"{one.series.name.text}\", but copy"
    + " {other.id} of the same work is number {other.volume.label()}"
  Problem { line: one.line, message }
}

fn renumbered(series: [Mention], numbers: Numbers) -> List<Mention> {
  claim follows(result, numbers)
  claim every mention in series {
    if numbers.get(mention.key) == mention.volume { result.has(mention) }
  }

  series.map(mention => Mention { ..mention, volume: numbers.get(mention.key) else mention.volume })
}
