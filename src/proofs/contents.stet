// What the records say of a book is true of the work that stands for it.
part of contents

proof fn work_is_volume(
  work: Work,
  key: BookKey,
  number: Int,
  of: SeriesKey,
  books: Books,
  donated: Donations,
  shared: Set<Text>,
) {
  require work.stands_for(key, books, donated, shared)
  claim if is_volume(key, number, of, books, donated, shared) {
    series.is_surely(work, number, of, shared)
  }
}

spec fn agrees(
  lacked: [Mention],
  number: Int,
  of: SeriesKey,
  books: Books,
  donated: Donations,
  shared: Set<Text>,
) -> Bool {
  if series.gives(lacked, of, shared, number) {
    not is_only_owned(number, of, books, donated, shared)
  } else {
    not (series.gives(donated.series, of, shared, number)
      and is_wanted(number, of, books, donated, shared))
  }
}

proof fn lacked_agrees(
  lacked: [Mention],
  number: Int,
  of: SeriesKey,
  books: Books,
  donated: Donations,
  shared: Set<Text>,
) {
  require works.are_lacked(lacked, donated.summaries, books)
  claim agrees(lacked, number, of, books, donated, shared)
}
