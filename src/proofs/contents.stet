// What the records say of a book is true of the work that stands for it.
part of contents

proof fn work_is_volume(
  work: Work,
  key: BookKey,
  number: Int,
  of: SeriesKey,
  books: Books,
  donated: Donations,
  shared: Set<Text>,
) {
  require work.stands_for(key, books, donated, shared)
  claim if is_volume(key, number, of, books, donated, shared) {
    series.is_surely(work, number, of, shared)
  }
}
