// Lets a book with no uniform title take its series from records that do have one. It's known only
// by the title that's printed on it, and their keys leave that out.
part of works

// Counts a work's records as a book's too, if one of them has that book's author and printed title.
// If the cart has the work by no other title, they're just that book's, so it isn't called missing.
pub fn match_printed_titles(books: Books, edit donated: Donations, authors: AuthorNames) {
  meaning = books_by_meaning(books, donated, authors)
  if meaning.is_empty() { return }

  on_cart = Set.of(books.map((key, _) => WorkKey { ..work_key(key, authors), subtitle: "" }))
  summaries = donated.summaries.flat_map(record => {
    work = work_key(record.key, authors)
    keys = meaning.get(work) else []
    var counted = keys.map(key => Summary { ..record, key, has_uniform_title: false })
    if keys.is_empty() or on_cart.has(WorkKey { ..work, subtitle: "" }) {
      counted.insert(0, record)
    }

    counted
  })

  donated.replace_summaries(summaries)
}

// For each work, the books on the cart whose title could only mean that work, though it's another.
fn books_by_meaning(
  books: Books,
  donated: Donations,
  authors: AuthorNames,
) -> Map<WorkKey, List<BookKey>> {
  var found = Map<WorkKey, List<BookKey>>()
  if donated.summaries.all(record => record.printed_title is none) { return found }

  var meanings = works_by_printed_title(donated, authors)
  for key, book in books {
    if is_uniform(book) { continue }

    // One book of each title is enough, since its other languages and print sizes go beside it.
    title = work_key(key, authors)
    meant = meanings.swap_remove(title) else continue
    if meant.keys() is [work] and work != title { found.get_or_insert(work, []).push(key) }
  }

  found
}

fn works_by_printed_title(donated: Donations, authors: AuthorNames) -> Map<WorkKey, Set<WorkKey>> {
  var found = Map<WorkKey, Set<WorkKey>>()
  for record in donated.summaries {
    if not record.has_uniform_title and record.printed_title is none { continue }
    work = work_key(record.key, authors)
    printed = record.printed_title.map(keys => WorkKey { ..work, title: keys.0, subtitle: keys.1 })
    found.get_or_insert(printed else work, Set()).add(work)
  }

  found
}
