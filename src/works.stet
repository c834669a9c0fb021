// Gathers a work's translations and large-print editions, so that they're listed side by side.
import ./cart { BookCopy, Books }
import ./codes { Register }
import ./donations { Donations }
import ./edition { BookKey, Edition }
import ./filing
import ./language
import ./mentions { Mention, SeriesKey }
import ./volumes

// A book that can be requested now, and how many copies of it are available.
pub data Offer { code: Text, edition: Edition, count: Size }

// `offers` is empty if every copy is out. Otherwise the work is filed by its first offer.
// The rest is pooled from all its editions, since one record often says what another leaves out.
// `series` also draws on the records that no copy uses.
pub data Work { offers: List<Offer>, series: List<Mention>, subjects: List<Text> }

pub fn Work.shown(self) -> read Edition { @offers[0].edition }

data WorkKey { author: Text, title: Text, subtitle: Text, volume: Text }

// The subtitles that each title has been seen with.
type Subtitles = Map<WorkKey, Set<Text>>

// The offer is for a book that can be had now, under that book's code.
pub spec fn is_true_offer(offer: Offer, books: Books, register: Register) -> Bool {
  register.gives(offer.edition.key, offer.code)
    and books.get(offer.edition.key) is some(book)
    and offer.count == book.count(each => each.is_available)
    and any each in book { each.is_available and each.edition == offer.edition }
}

pub spec fn offers_book(offers: [Offer], key: BookKey) -> Bool {
  any offer in offers { offer.edition.key == key }
}

pub fn gather(books: Books, register: Register, donated: Donations) -> List<Work> {
  proved require cart.is_grouped(books)

  // Every book with an available copy is offered, and nothing else is.
  claim every key, book in books {
    if book.any(each => each.is_available) {
      any work in result { offers_book(work.offers, key) }
    }
  }

  claim every work in result {
    every offer in work.offers { is_true_offer(offer, books, register) }
  }

  var subtitles = Subtitles()
  for key, _ in books { add_subtitle(edit subtitles, key) }
  by_work = group_by_work(books, subtitles)

  var all_subtitles = copy subtitles
  for each in donated.summaries { add_subtitle(edit all_subtitles, each.key) }
  donated_series = series_by_work(books, subtitles, donated)

  var found = List<Work>()
  for key, group in by_work {
    invariant every done, its_books in by_work {
      _rest.has(done) or any work in found { are_offers_of(work.offers, its_books, register) }
    }

    invariant every work in found {
      every offer in work.offers { is_true_offer(offer, books, register) }
    }

    var series = copy donated_series.get(key) else []

    // If the cart has a work only by its uniform title, a record may have it with its subtitle.
    meant = work_of(key, group.all(book => is_uniform(book.value)), all_subtitles)
    if meant != key { series += donated_series.get(meant) else [] }
    found.push(pool(group, series, register))
  }

  found
}

type Book = MapEntry<BookKey, List<BookCopy>>

fn group_by_work(books: Books, subtitles: Subtitles) -> Map<WorkKey, List<Book>> {
  claim every key, copies in books {
    result.get(work_of(work_key(key), is_uniform(copies), subtitles)) is some(group)
      and any book in group { book.key == key and book.value == copies }
  }

  claim every _, group in result {
    every book in group { books.get(book.key) == book.value }
  }

  books.entry_list()
    .group_by(book => work_of(work_key(book.key), is_uniform(book.value), subtitles))
}

fn pool(group: [Book], donated_series: [Mention], register: Register) -> Work {
  claim are_offers_of(result.offers, group, register)

  editions = group.flat_map(book => book.value.map(each => each.edition))
  var series = editions.flat_map(each => each.series)
  series.extend(donated_series)

  // Where the numbers agree, a copy's own record stays first, and so spells the series' name.
  series.sort_by(mention => volumes.reading_order(mention.volume))
  series.dedup()

  Work { offers: offers_of(group, register), series, subjects: subjects_of(editions) }
}

spec fn are_offers_of(offers: [Offer], group: [Book], register: Register) -> Bool {
  (every offer in offers {
    any book in group { is_offer_of(offer, book, register) }
  })
    and every book in group {
      if book.value.any(each => each.is_available) {
        any offer in offers { is_offer_of(offer, book, register) }
      }
    }
}

fn offers_of(group: [Book], register: Register) -> List<Offer> {
  claim are_offers_of(result, group, register)

  offers = group.filter_map(book => offer_of(book.value, register.code_of(book.key)))
  offers.sorted_by(offer => offer_order(offer))
}

spec fn is_offer_of(offer: Offer, book: Book, register: Register) -> Bool {
  register.gives(book.key, offer.code)
    and offer.count == book.value.count(each => each.is_available)
    and any each in book.value { each.is_available and each.edition == offer.edition }
}

fn subjects_of(editions: [Edition]) -> List<Text> {
  subjects = editions.flat_map(each => each.subjects)
  subjects.group_by(subject => filing.key(subject)).map((_, spellings) => spellings[0])
}

// What the records say of each work's series, leaving out any series that no copy's record names.
fn series_by_work(
  books: Books,
  subtitles: Subtitles,
  donated: Donations,
) -> Map<WorkKey, List<Mention>> {
  shared_names = mentions.shared_names(donated.series)
  var on_cart = Set<SeriesKey>()
  for _, book in books {
    for each in book {
      on_cart.extend(each.edition.series.map(mention => mention.series_key(shared_names)))
    }
  }

  var found = Map<WorkKey, List<Mention>>()
  for each in donated.summaries {
    series = each.series.filter(mention => on_cart.has(mention.series_key(shared_names)))
    if series.is_empty() { continue }

    // A record of a book that's on the cart goes wherever that book does.
    uniform = if books.get(each.key) is some(book) {
      is_uniform(book)
    } else {
      each.has_uniform_title
    }

    found.get_or_insert(work_of(work_key(each.key), uniform, subtitles), []).append(series)
  }

  found
}

fn add_subtitle(edit subtitles: Subtitles, key: BookKey) {
  if key.subtitle.is_empty() { return }
  subtitles.get_or_insert(WorkKey { ..work_key(key), subtitle: "" }, Set()).add(key.subtitle)
}

fn is_uniform(book: [BookCopy]) -> Bool { book.all(each => each.edition.has_uniform_title) }

// A uniform title leaves off the subtitle, so it's taken for the one work that it could mean.
fn work_of(key: WorkKey, has_uniform_title: Bool, subtitles: Subtitles) -> WorkKey {
  if has_uniform_title and subtitles.get(key) is some(known) and known.size == 1 {
    WorkKey { ..key, subtitle: known.keys()[0] }
  } else {
    key
  }
}

fn work_key(key: BookKey) -> WorkKey {
  WorkKey { author: key.author, title: key.title, subtitle: key.subtitle, volume: key.volume }
}

// A book is shown by the shortest title that an available copy has.
fn offer_of(book: [BookCopy], code: Str) -> Offer? {
  // A book is offered exactly if a copy is available, and no copy that's out is counted.
  claim (result is not none) == book.any(each => each.is_available)
  claim if result is some(offer) {
    offer.code == code and offer.count == book.count(each => each.is_available)
  }

  claim if result is some(offer) {
    any each in book { each.is_available and each.edition == offer.edition }
  }

  available = book.filter(each => each.is_available)
  shown = try available.min_by(each => (each.edition.title.text.size, each.edition.title.text))
  Offer { code, edition: shown.edition, count: available.size }
}

// English comes first, and regular print before large.
fn offer_order(offer: Offer) -> (Bool, List<Text>, Bool, Text) {
  key = offer.edition.key
  (key.languages != [language.english], key.languages, key.is_large_print, offer.code)
}

// Says what sets a book apart from the work's regular English edition, as in " [Spanish]".
pub fn tags(key: BookKey) -> Text {
  var said = List<Text>()
  if key.languages != [language.english] {
    said.push(key.languages.map(code => language.name(code)).join(" and "))
  }

  if key.is_large_print { said.push("LARGE PRINT") }
  if said.is_empty() { "" } else { " [{said.join(", ")}]" }
}
