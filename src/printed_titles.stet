// Lets a book with no uniform title take its series from records that do have one. It's known only
// by the title that's printed on it, and their keys leave that out.
part of works

// Counts a record as a book's too, if it has that book's author and printed title. If the cart has
// nothing by the record's own title, it's just that book's, so its number isn't called missing.
pub fn match_printed_titles(books: Books, edit donated: Donations, authors: AuthorNames) {
  matched = books_by_printed_title(books, donated, authors)
  if matched.is_empty() { return }

  on_cart = Set.of(books.map((key, _) => main_title_key(key, authors)))
  donated.edit_summaries((edit records) => {
    for record in records.take() {
      if record.printed_title is not none
          and matched.get(as_printed(record, authors)) is some(key) {
        records.push(Summary { ..record, key, has_uniform_title: false })
        if not on_cart.has(main_title_key(record.key, authors)) { continue }
      }

      records.push(record)
    }
  })
}

// Has a book on the cart for each printed title that the records give to just one other work. One
// is enough, since its other languages and print sizes go beside it.
fn books_by_printed_title(
  books: Books,
  donated: Donations,
  authors: AuthorNames,
) -> Map<WorkKey, BookKey> {
  var meanings = Map<WorkKey, Set<WorkKey>>(), found = Map<WorkKey, BookKey>()
  for record in donated.summaries {
    if not record.has_uniform_title and record.printed_title is none { continue }
    meanings.get_or_insert(as_printed(record, authors), Set()).add(work_key(record.key, authors))
  }

  for key, book in books {
    title = work_key(key, authors)
    meant = meanings.get(title) else continue
    if meant.size == 1 and not meant.has(title) and not is_uniform(book) { found[title] = key }
  }

  found
}

fn as_printed(record: Summary, authors: AuthorNames) -> WorkKey {
  work = work_key(record.key, authors)
  printed = record.printed_title else return work
  WorkKey { ..work, title: printed.main, subtitle: printed.subtitle }
}
