// What the records say of a book is true of the work that stands for it.
part of contents

proof fn work_is_volume(
  work: Work,
  key: BookKey,
  number: Int,
  of: SeriesKey,
  books: Books,
  donated: Donations,
  shared: Set<Text>,
) {
  require work.stands_for(key, books, donated, shared)
  claim if is_volume(key, number, of, books, donated, shared) {
    series.is_surely(work, number, of, shared)
  }

  prove every mention: Mention {
    if works.is_said_of(mention, key, books, donated, shared) { work.series.has(mention) }
  }

  prove every mention in work.series {
    if is_lowest(mention, key, of, books, donated, shared) {
      every other in work.series {
        not (other.is_of(of, shared) and volumes.may_displace(other.volume, mention.volume))
      }
    }
  }
}
