// Why a number that's typed for one copy becomes its work's only number in that series.
part of works

spec fn gives_only(book: [BookCopy], typed: Mention) -> Bool {
  every each in book {
    every mention in each.edition.series {
      if mention.key == typed.key { mention.volume == typed.volume }
    }
  }
}

spec fn agree_with_typed(books: Books, subtitles: Subtitles, authors: AuthorNames) -> Bool {
  every key, book in books {
    every typed: Mention {
      if is_typed_number(typed, book) {
        (any each in book { each.edition.series.has(typed) }) and every other, its_copies in books {
          if work_with(other, its_copies, subtitles, authors)
              == work_with(key, book, subtitles, authors) {
            gives_only(its_copies, typed)
          }
        }
      }
    }
  }
}

spec fn are_typed_in(numbers: Numbers?, book: [BookCopy]) -> Bool {
  every each in book {
    if each.typed_series is some(typed) and typed.volume is some(volume) {
      numbers is some(known) and known.get(typed.key) == volume
    }
  }
}

spec fn has_all_typed(
  by_work: Map<WorkKey, Numbers>,
  books: Books,
  subtitles: Subtitles,
  authors: AuthorNames,
) -> Bool {
  every key, book in books {
    are_typed_in(by_work.get(work_with(key, book, subtitles, authors)), book)
  }
}

spec fn follows(series: [Mention], numbers: Numbers) -> Bool {
  every mention in series {
    if numbers.get(mention.key) is some(volume) { mention.volume == volume }
  }
}

// The book's typed numbers are among its work's, and its editions have been given those.
spec fn is_settled(book: [BookCopy], numbers: Numbers?) -> Bool {
  are_typed_in(numbers, book) and every each in book {
    (if each.typed_series is some(typed) and typed.volume is not none {
      each.edition.series.has(typed)
    }) and if numbers is some(known) { follows(each.edition.series, known) }
  }
}

proof fn settled_books_agree(
  books: Books,
  by_work: Map<WorkKey, Numbers>,
  subtitles: Subtitles,
  authors: AuthorNames,
) {
  require every key, book in books {
    is_settled(book, by_work.get(work_with(key, book, subtitles, authors)))
  }

  claim agree_with_typed(books, subtitles, authors)
}

proof fn pooled_is_numbered(
  work: Work,
  key: WorkKey,
  group: [Book],
  series: [Mention],
  subtitles: Subtitles,
  books: Books,
  shared: Set<Text>,
  authors: AuthorNames,
) {
  require is_group(group, key, books, subtitles, authors), work.pools(group, series, shared)
  claim if agree_with_typed(books, subtitles, authors) {
    every book in group {
      every typed: Mention {
        if is_typed_number(typed, book.value) { work.is_numbered_as(typed, shared) }
      }
    }
  }
}
