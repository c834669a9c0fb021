// What the catalog has to say: the works on the cart, and their series.
import ./author_names { AuthorNames }
import ./cart { Books }
import ./codes { Register }
import ./donations { Donations }
import ./edition { BookKey }
import ./mentions { Mention, SeriesKey }
import ./series { Series }
import ./volumes
import ./works { Holdings, Work }

pub data Contents { works: List<Work>, series: List<Series> }

// The records that count for this book say that it's that volume, and give no other number as low.
spec fn is_volume(
  key: BookKey,
  number: Int,
  of: SeriesKey,
  books: Books,
  donated: Donations,
  shared: Set<Text>,
  authors: AuthorNames,
) -> Bool {
  any mention: Mention {
    works.counts_for(mention, key, books, donated, shared, authors)
      and mention.is_of(of, shared)
      and volumes.counts_as(mention.volume, number)
      and is_lowest(mention, key, of, books, donated, shared, authors)
  }
}

spec fn is_lowest(
  mention: Mention,
  key: BookKey,
  of: SeriesKey,
  books: Books,
  donated: Donations,
  shared: Set<Text>,
  authors: AuthorNames,
) -> Bool {
  every other: Mention {
    not (works.may_count_for(other, key, books, donated, shared, authors)
      and other.is_of(of, shared)
      and volumes.may_displace(other.volume, mention.volume))
  }
}

// Some record gives that number to this book's author and title, and its own don't overrule that.
spec fn may_be_volume(
  key: BookKey,
  number: Int,
  of: SeriesKey,
  books: Books,
  donated: Donations,
  shared: Set<Text>,
  authors: AuthorNames,
) -> Bool {
  any mention: Mention {
    works.may_count_for(mention, key, books, donated, shared, authors)
      and mention.is_of(of, shared)
      and volumes.counts_as(mention.volume, number)
  }
}

// The records give that number, and only to works that the cart owns.
spec fn is_only_owned(
  number: Int,
  of: SeriesKey,
  books: Books,
  donated: Donations,
  shared: Set<Text>,
  authors: AuthorNames,
) -> Bool {
  series.gives(donated.series, of, shared, number) and every record in donated.summaries {
    if series.gives(record.series, of, shared, number) { works.is_owned(record, books, authors) }
  }
}

// No record gives that number, or else one gives it to an author and title that the cart lacks.
spec fn is_wanted(
  number: Int,
  of: SeriesKey,
  books: Books,
  donated: Donations,
  shared: Set<Text>,
  authors: AuthorNames,
) -> Bool {
  not series.gives(donated.series, of, shared, number) or any record in donated.summaries {
    series.gives(record.series, of, shared, number)
      and not works.may_be_owned(record, books, authors)
  }
}

pub fn Contents.of(
  books: Books,
  register: Register,
  donated: Donations,
  authors: AuthorNames,
) -> Contents {
  proved require cart.is_grouped(books), works.has_typed_numbers(books, authors)
  spec shared = mentions.shared_names(donated.series)

  claim works.offer_all(result.works, books, register)
  claim every work in result.works { works.are_credited(work.offers, authors) }
  claim every work in result.works {
    any key, _ in books { work.stands_for(key, books, donated, shared, authors) }
  }

  claim series.are_all_there(result.series, result.works, donated.series, shared)
  claim every each in result.series {
    each.has_true_members(result.works, shared)
      and each.has_true_notes(result.works, donated.series, shared)
  }

  // A book on the cart is never called missing, nor checked out if it can be had.
  claim every each in result.series {
    every key, book in books {
      every number: Int {
        if is_volume(key, number, each.key, books, donated, shared, authors) {
          not each.calls_missing(number)
            and not (each.calls_out(number) and book.any(one => one.is_available))
        }
      }
    }
  }

  // Whatever any record says, a number that's typed for a copy on the cart isn't called missing.
  claim every each in result.series {
    every _, book in books {
      every typed: Mention {
        every number: Int {
          if works.is_typed_number(typed, book)
              and typed.is_of(each.key, shared)
              and volumes.counts_as(typed.volume, number) {
            not each.calls_missing(number)
          }
        }
      }
    }
  }

  // Nobody is sent looking for a number that the records give only to works that the cart owns.
  claim every each in result.series {
    every number: Int {
      if is_only_owned(number, each.key, books, donated, shared, authors) {
        not each.calls_missing(number)
      }
    }
  }

  // As far as the notes run, any other volume is called missing if no book on the cart could be it.
  claim every each in result.series {
    every number: Int {
      if series.reaches(donated.series, each.key, shared, number)
          and is_wanted(number, each.key, books, donated, shared, authors) {
        each.accounts_for(number)
          and (each.calls_missing(number) or any key, _ in books {
            may_be_volume(key, number, each.key, books, donated, shared, authors)
          })
      }
    }
  }

  Holdings { works: all_works, lacked } = take works.gather(books, register, donated, authors)
  all_series = series.arrange(all_works, donated.series, lacked)
  prove every each in all_series {
    every key, _ in books {
      every work in all_works {
        every number: Int {
          if work.stands_for(key, books, donated, shared, authors)
              and is_volume(key, number, each.key, books, donated, shared, authors) {
            series.is_surely(work, number, each.key, shared)
          }
        }
      }
    }
  }

  prove every each in all_series {
    every work in all_works {
      every typed in work.series {
        every number: Int {
          if work.is_numbered_as(typed, shared)
              and typed.is_of(each.key, shared)
              and volumes.counts_as(typed.volume, number) {
            series.is_surely(work, number, each.key, shared)
          }
        }
      }
    }
  }

  Contents { works: all_works, series: all_series }
}
