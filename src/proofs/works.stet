// The terms that `gather`'s claims are stated in. After them, from `is_offer_of` on, is what each
// of its steps gives the next, and why that puts a book's series in its work.
part of works

// The offer is for a book that can be had now, under that book's code.
pub spec fn is_true_offer(offer: Offer, books: Books, register: Register) -> Bool {
  register.gives(offer.edition.key, offer.code)
    and books.get(offer.edition.key) is some(book)
    and offer.count == book.count(each => each.is_available)
    and any each in book { each.is_available and each.edition == offer.edition }
}

pub spec fn are_credited(offers: [Offer], authors: AuthorNames) -> Bool {
  every offer in offers { offer.author == authors.of(offer.edition) }
}

pub spec fn offers_book(offers: [Offer], key: BookKey) -> Bool {
  any offer in offers { offer.edition.key == key }
}

// Every book with an available copy is offered, and nothing else is.
pub spec fn offer_all(all_works: [Work], books: Books, register: Register) -> Bool {
  (every key, book in books {
    if book.any(each => each.is_available) {
      any work in all_works { offers_book(work.offers, key) }
    }
  })
    and every work in all_works {
      every offer in work.offers { is_true_offer(offer, books, register) }
    }
}

spec fn has_same_title(one: BookKey, other: BookKey, authors: AuthorNames) -> Bool {
  authors.key_for(one.author) == authors.key_for(other.author)
    and one.title == other.title
    and one.volume == other.volume
}

// In any language or print size, a record with this key is of the same work as the book. That
// leaves out the cases in which a uniform title might stand for a title with a subtitle.
spec fn is_same_work(record: BookKey, book: BookKey, books: Books, authors: AuthorNames) -> Bool {
  record == book
    or (has_same_title(record, book, authors)
      and record.subtitle == book.subtitle
      and (book.subtitle != "" or every other, _ in books {
        not has_same_title(other, book, authors) or other.subtitle == ""
      }))
}

// Some copy's record names this mention's series.
spec fn is_on_cart(mention: Mention, books: Books, shared: Set<Text>) -> Bool {
  any _, book in books {
    any each in book {
      any own in each.edition.series { own.series_key(shared) == mention.series_key(shared) }
    }
  }
}

// A copy's own record puts the book in this series, or a donated record of the same work does.
spec fn is_said_of(
  mention: Mention,
  key: BookKey,
  books: Books,
  donated: Donations,
  shared: Set<Text>,
  authors: AuthorNames,
) -> Bool {
  opaque
  (books.get(key) is some(book) and any each in book { each.edition.series.has(mention) })
    or (is_on_cart(mention, books, shared) and any record in donated.summaries {
      record.series.has(mention) and is_same_work(record.key, key, books, authors)
    })
}

// The mention is from a record with this book's author and title, whatever its subtitle.
spec fn may_be_said_of(
  mention: Mention,
  key: BookKey,
  books: Books,
  donated: Donations,
  authors: AuthorNames,
) -> Bool {
  opaque
  (any other, book in books {
    has_same_title(other, key, authors) and any each in book { each.edition.series.has(mention) }
  })
    or any record in donated.summaries {
      has_same_title(record.key, key, authors) and record.series.has(mention)
    }
}

// The mention is from the record of a copy of this book, in any language or print size.
spec fn is_own(mention: Mention, key: BookKey, books: Books, authors: AuthorNames) -> Bool {
  opaque
  any other, book in books {
    is_same_work(other, key, books, authors)
      and any each in book { each.edition.series.has(mention) }
  }
}

// The same, but supposing that a uniform title may stand for any subtitle.
spec fn may_be_own(mention: Mention, key: BookKey, books: Books, authors: AuthorNames) -> Bool {
  opaque
  any other, book in books {
    has_same_title(other, key, authors)
      and (other.subtitle == key.subtitle
        or is_uniform(book)
        or (books.get(key) is some(its_copies) and is_uniform(its_copies)))
      and any each in book { each.edition.series.has(mention) }
  }
}

// `own` gives a number in the series that `mention` is of.
spec fn overrules(own: Mention, mention: Mention, shared: Set<Text>) -> Bool {
  own.volume is not none and own.series_key(shared) == mention.series_key(shared)
}

// What a copy's record says always counts. Another record counts if no copy's gives a number.
pub spec fn counts_for(
  mention: Mention,
  key: BookKey,
  books: Books,
  donated: Donations,
  shared: Set<Text>,
  authors: AuthorNames,
) -> Bool {
  opaque
  is_own(mention, key, books, authors)
    or (is_said_of(mention, key, books, donated, shared, authors) and every own: Mention {
      not (may_be_own(own, key, books, authors) and overrules(own, mention, shared))
    })
}

pub spec fn may_count_for(
  mention: Mention,
  key: BookKey,
  books: Books,
  donated: Donations,
  shared: Set<Text>,
  authors: AuthorNames,
) -> Bool {
  opaque
  may_be_said_of(mention, key, books, donated, authors)
    and (may_be_own(mention, key, books, authors) or every own: Mention {
      not (is_own(own, key, books, authors) and overrules(own, mention, shared))
    })
}

pub spec fn is_owned(record: Summary, books: Books, authors: AuthorNames) -> Bool {
  any key, _ in books { is_same_work(record.key, key, books, authors) }
}

pub spec fn may_be_owned(record: Summary, books: Books, authors: AuthorNames) -> Bool {
  any key, _ in books { has_same_title(record.key, key, authors) }
}

// `lacked` has nothing from an owned work's record, and everything from one of another title.
pub spec fn are_lacked(
  lacked: [Mention],
  records: [Summary],
  books: Books,
  authors: AuthorNames,
) -> Bool {
  (every mention in lacked {
    any record in records {
      record.series.has(mention) and not is_owned(record, books, authors)
    }
  })
    and every record in records {
      may_be_owned(record, books, authors) or every mention in record.series { lacked.has(mention) }
    }
}

// The work has all that counts for this book's series, and nothing that can't.
pub spec fn Work.stands_for(
  self,
  key: BookKey,
  books: Books,
  donated: Donations,
  shared: Set<Text>,
  authors: AuthorNames,
) -> Bool {
  (every mention: Mention {
    if counts_for(mention, key, books, donated, shared, authors) { @series.has(mention) }
  })
    and (every mention in @series { may_count_for(mention, key, books, donated, shared, authors) })
    and (books.get(key) is some(book)
      and (@offers.size > 0 or not book.any(each => each.is_available)))
}

spec fn is_offer_of(offer: Offer, book: Book, register: Register) -> Bool {
  register.gives(book.key, offer.code)
    and offer.count == book.value.count(each => each.is_available)
    and any each in book.value { each.is_available and each.edition == offer.edition }
}

spec fn are_offers_of(offers: [Offer], group: [Book], register: Register) -> Bool {
  (every offer in offers {
    any book in group { is_offer_of(offer, book, register) }
  })
    and every book in group {
      if book.value.any(each => each.is_available) {
        any offer in offers { is_offer_of(offer, book, register) }
      }
    }
}

spec fn is_work_of(work: WorkKey, key: BookKey, authors: AuthorNames) -> Bool {
  work.author == authors.key_for(key.author)
    and work.title == key.title
    and work.volume == key.volume
}

spec fn are_subtitles_on(subtitles: Subtitles, books: Books, authors: AuthorNames) -> Bool {
  every title, _ in subtitles {
    title.subtitle == ""
      and any key, _ in books { is_work_of(title, key, authors) and key.subtitle != "" }
  }
}

spec fn is_group(
  group: [Book],
  work: WorkKey,
  books: Books,
  subtitles: Subtitles,
  authors: AuthorNames,
) -> Bool {
  group.size > 0 and every book in group {
    books.get(book.key) == book.value
      and is_work_of(work, book.key, authors)
      and work_of(work_key(book.key, authors), is_uniform(book.value), subtitles) == work
  }
}

spec fn has_every_book(
  by_work: Map<WorkKey, List<Book>>,
  books: Books,
  subtitles: Subtitles,
  authors: AuthorNames,
) -> Bool {
  every key, copies in books {
    by_work.get(work_of(work_key(key, authors), is_uniform(copies), subtitles)) is some(group)
      and any book in group { book.key == key and book.value == copies }
  }
}

spec fn is_whole(
  group: [Book],
  work: WorkKey,
  books: Books,
  subtitles: Subtitles,
  authors: AuthorNames,
) -> Bool {
  every key, copies in books {
    if work_of(work_key(key, authors), is_uniform(copies), subtitles) == work {
      any book in group { book.key == key and book.value == copies }
    }
  }
}

// Each record's series on the cart are filed under its work, and nothing else is.
spec fn are_filed(
  by_work: Map<WorkKey, List<Mention>>,
  records: [Summary],
  books: Books,
  subtitles: Subtitles,
  shared: Set<Text>,
  authors: AuthorNames,
) -> Bool {
  (every record in records {
    every mention in record.series {
      if is_on_cart(mention, books, shared) {
        by_work.get(work_for(record, books, subtitles, authors)) is some(given)
          and given.has(mention)
      }
    }
  })
    and every work, given in by_work {
      every mention in given {
        any record in records {
          is_work_of(work, record.key, authors) and record.series.has(mention)
        }
      }
    }
}

spec fn is_taken_from(
  series: [Mention],
  key: WorkKey,
  by_work: Map<WorkKey, List<Mention>>,
) -> Bool {
  (every mention in by_work.get(key) else [] { series.has(mention) }) and every mention in series {
    any other, given in by_work {
      given.has(mention)
        and other.author == key.author
        and other.title == key.title
        and other.volume == key.volume
    }
  }
}

spec fn is_from(group: [Book], mention: Mention) -> Bool {
  opaque
  any book in group {
    any each in book.value { each.edition.series.has(mention) }
  }
}

spec fn is_overruled(mention: Mention, group: [Book], shared: Set<Text>) -> Bool {
  opaque
  any own: Mention { is_from(group, own) and overrules(own, mention, shared) }
}

spec fn Work.pools(self, group: [Book], donated_series: [Mention], shared: Set<Text>) -> Bool {
  every mention: Mention {
    @series.has(mention)
      == (is_from(group, mention)
        or (donated_series.has(mention) and not is_overruled(mention, group, shared)))
  }
}

proof fn pooled_stands_for(
  work: Work,
  key: WorkKey,
  group: [Book],
  book: Book,
  series: [Mention],
  by_work: Map<WorkKey, List<Mention>>,
  subtitles: Subtitles,
  books: Books,
  donated: Donations,
  shared: Set<Text>,
  register: Register,
  authors: AuthorNames,
) {
  require any each in group { identical(each, book) }
  require is_group(group, key, books, subtitles, authors),
    are_subtitles_on(subtitles, books, authors)
  require are_filed(by_work, donated.summaries, books, subtitles, shared, authors),
    is_taken_from(series, key, by_work)
  require is_whole(group, key, books, subtitles, authors)
  require work.pools(group, series, shared), are_offers_of(work.offers, group, register)
  claim work.stands_for(book.key, books, donated, shared, authors)

  prove every record in donated.summaries {
    if is_same_work(record.key, book.key, books, authors) {
      work_for(record, books, subtitles, authors) == key
    }
  }

  prove every mention: Mention {
    if is_own(mention, book.key, books, authors) { is_from(group, mention) }
  }

  prove every mention: Mention {
    if is_from(group, mention) { may_be_own(mention, book.key, books, authors) }
  }

  prove every mention: Mention {
    if is_said_of(mention, book.key, books, donated, shared, authors) {
      is_from(group, mention) or series.has(mention)
    }
  }

  prove every mention in work.series {
    may_count_for(mention, book.key, books, donated, shared, authors)
  }
}

// `owned` has each work's key, and otherwise only keys with the same author and title as one.
spec fn are_keys_of(owned: Set<WorkKey>, by_work: Map<WorkKey, List<Book>>) -> Bool {
  (every key, _ in by_work { owned.has(key) }) and every meant in owned {
    any key, _ in by_work {
      key.author == meant.author and key.title == meant.title and key.volume == meant.volume
    }
  }
}

spec fn tells_owned(
  owned: Set<WorkKey>,
  records: [Summary],
  books: Books,
  subtitles: Subtitles,
  authors: AuthorNames,
) -> Bool {
  every record in records {
    if owned.has(work_for(record, books, subtitles, authors)) {
      may_be_owned(record, books, authors)
    } else {
      not is_owned(record, books, authors)
    }
  }
}

proof fn owned_are_filed(
  owned: Set<WorkKey>,
  by_work: Map<WorkKey, List<Book>>,
  subtitles: Subtitles,
  books: Books,
  donated: Donations,
  authors: AuthorNames,
) {
  require are_keys_of(owned, by_work), are_subtitles_on(subtitles, books, authors)
  require has_every_book(by_work, books, subtitles, authors)
  require every work, group in by_work { is_group(group, work, books, subtitles, authors) }
  claim tells_owned(owned, donated.summaries, books, subtitles, authors)

  prove every work, group in by_work {
    books.has(group[0].key) and is_work_of(work, group[0].key, authors)
  }
}
