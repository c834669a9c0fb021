// What each step of `gather` gives the next, and why that puts a book's series in its work.
part of works

spec fn is_offer_of(offer: Offer, book: Book, register: Register) -> Bool {
  register.gives(book.key, offer.code)
    and offer.count == book.value.count(each => each.is_available)
    and any each in book.value { each.is_available and each.edition == offer.edition }
}

spec fn are_offers_of(offers: [Offer], group: [Book], register: Register) -> Bool {
  (every offer in offers {
    any book in group { is_offer_of(offer, book, register) }
  })
    and every book in group {
      if book.value.any(each => each.is_available) {
        any offer in offers { is_offer_of(offer, book, register) }
      }
    }
}

spec fn is_work_of(work: WorkKey, key: BookKey, authors: AuthorNames) -> Bool {
  work.author == authors.key_for(key.author)
    and work.title == key.title
    and work.volume == key.volume
}

spec fn are_subtitles_on(subtitles: Subtitles, books: Books, authors: AuthorNames) -> Bool {
  every title, _ in subtitles {
    title.subtitle == ""
      and any key, _ in books { is_work_of(title, key, authors) and key.subtitle != "" }
  }
}

spec fn is_group(
  group: [Book],
  work: WorkKey,
  books: Books,
  subtitles: Subtitles,
  authors: AuthorNames,
) -> Bool {
  group.size > 0 and every book in group {
    books.get(book.key) == book.value
      and is_work_of(work, book.key, authors)
      and work_of(work_key(book.key, authors), is_uniform(book.value), subtitles) == work
  }
}

spec fn has_every_book(
  by_work: Map<WorkKey, List<Book>>,
  books: Books,
  subtitles: Subtitles,
  authors: AuthorNames,
) -> Bool {
  every key, copies in books {
    by_work.get(work_of(work_key(key, authors), is_uniform(copies), subtitles)) is some(group)
      and any book in group { book.key == key and book.value == copies }
  }
}

spec fn is_whole(
  group: [Book],
  work: WorkKey,
  books: Books,
  subtitles: Subtitles,
  authors: AuthorNames,
) -> Bool {
  every key, copies in books {
    if work_of(work_key(key, authors), is_uniform(copies), subtitles) == work {
      any book in group { book.key == key and book.value == copies }
    }
  }
}

// Each record's series on the cart are filed under its work, and nothing else is.
spec fn are_filed(
  by_work: Map<WorkKey, List<Mention>>,
  records: [Summary],
  books: Books,
  subtitles: Subtitles,
  shared: Set<Text>,
  authors: AuthorNames,
) -> Bool {
  (every record in records {
    every mention in record.series {
      if is_on_cart(mention, books, shared) {
        by_work.get(work_for(record, books, subtitles, authors)) is some(given)
          and given.has(mention)
      }
    }
  })
    and every work, given in by_work {
      every mention in given {
        any record in records {
          is_work_of(work, record.key, authors) and record.series.has(mention)
        }
      }
    }
}

spec fn is_taken_from(
  series: [Mention],
  key: WorkKey,
  by_work: Map<WorkKey, List<Mention>>,
) -> Bool {
  (every mention in by_work.get(key) else [] { series.has(mention) }) and every mention in series {
    any other, given in by_work {
      given.has(mention)
        and other.author == key.author
        and other.title == key.title
        and other.volume == key.volume
    }
  }
}

spec fn is_from(group: [Book], mention: Mention) -> Bool {
  opaque
  any book in group {
    any each in book.value { each.edition.series.has(mention) }
  }
}

spec fn is_overruled(mention: Mention, group: [Book], shared: Set<Text>) -> Bool {
  opaque
  any own: Mention { is_from(group, own) and overrules(own, mention, shared) }
}

spec fn Work.pools(self, group: [Book], donated_series: [Mention], shared: Set<Text>) -> Bool {
  every mention: Mention {
    @series.has(mention)
      == (is_from(group, mention)
        or (donated_series.has(mention) and not is_overruled(mention, group, shared)))
  }
}

proof fn pooled_stands_for(
  work: Work,
  key: WorkKey,
  group: [Book],
  book: Book,
  series: [Mention],
  by_work: Map<WorkKey, List<Mention>>,
  subtitles: Subtitles,
  books: Books,
  donated: Donations,
  shared: Set<Text>,
  register: Register,
  authors: AuthorNames,
) {
  require any each in group { identical(each, book) }
  require is_group(group, key, books, subtitles, authors),
    are_subtitles_on(subtitles, books, authors)
  require are_filed(by_work, donated.summaries, books, subtitles, shared, authors),
    is_taken_from(series, key, by_work)
  require is_whole(group, key, books, subtitles, authors)
  require work.pools(group, series, shared), are_offers_of(work.offers, group, register)
  claim work.stands_for(book.key, books, donated, shared, authors)

  prove every record in donated.summaries {
    if is_same_work(record.key, book.key, books, authors) {
      work_for(record, books, subtitles, authors) == key
    }
  }

  prove every mention: Mention {
    if is_own(mention, book.key, books, authors) { is_from(group, mention) }
  }

  prove every mention: Mention {
    if is_from(group, mention) { may_be_own(mention, book.key, books, authors) }
  }

  prove every mention: Mention {
    if is_said_of(mention, book.key, books, donated, shared, authors) {
      is_from(group, mention) or series.has(mention)
    }
  }

  prove every mention in work.series {
    may_count_for(mention, book.key, books, donated, shared, authors)
  }
}

// `owned` has each work's key, and otherwise only keys with the same author and title as one.
spec fn are_keys_of(owned: Set<WorkKey>, by_work: Map<WorkKey, List<Book>>) -> Bool {
  (every key, _ in by_work { owned.has(key) }) and every meant in owned {
    any key, _ in by_work {
      key.author == meant.author and key.title == meant.title and key.volume == meant.volume
    }
  }
}

spec fn tells_owned(
  owned: Set<WorkKey>,
  records: [Summary],
  books: Books,
  subtitles: Subtitles,
  authors: AuthorNames,
) -> Bool {
  every record in records {
    if owned.has(work_for(record, books, subtitles, authors)) {
      may_be_owned(record, books, authors)
    } else {
      not is_owned(record, books, authors)
    }
  }
}

proof fn owned_are_filed(
  owned: Set<WorkKey>,
  by_work: Map<WorkKey, List<Book>>,
  subtitles: Subtitles,
  books: Books,
  donated: Donations,
  authors: AuthorNames,
) {
  require are_keys_of(owned, by_work), are_subtitles_on(subtitles, books, authors)
  require has_every_book(by_work, books, subtitles, authors)
  require every work, group in by_work { is_group(group, work, books, subtitles, authors) }
  claim tells_owned(owned, donated.summaries, books, subtitles, authors)

  prove every work, group in by_work {
    books.has(group[0].key) and is_work_of(work, group[0].key, authors)
  }
}
