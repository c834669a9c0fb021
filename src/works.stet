// Gathers a work's translations and large-print editions, so that they're listed side by side.
part printed_titles, typed_numbers, proofs/typed_numbers, proofs/works

import ./author_names { AuthorNames }
import ./cart { BookCopy, Books }
import ./codes { Register }
import ./donations { Donations, Summary }
import ./edition { BookKey, Edition }
import ./filing { Name }
import ./language
import ./mentions { Mention, SeriesKey }
import ./sheet { Problem, Problems }
import ./volumes { Volume }

// A book that can be requested now, and how many copies of it are available. `author` is the
// edition's, once corrected. Both are shared, since a work is copied for each place that lists it.
pub data Offer { code: Text, edition: Frozen<Edition>, author: Frozen<Name>, count: Size }

// `offers` is empty if every copy is out. Otherwise the work is filed by its first offer.
// The rest is pooled from all its editions, since one record often says what another leaves out.
// `series` also draws on the records that no copy uses, for a series in which its own give no
// number. `first_typed` is the key of the first series that the inventory gives any of its copies.
pub data Work {
  offers: List<Offer>,
  series: List<Mention>,
  first_typed: Text?,
  subjects: List<Text>,
}

pub fn Work.shown(self) -> read Edition { @offers[0].edition }
pub fn Work.author(self) -> read Name { @offers[0].author }

// The subject list has room for one series. With none typed, it's the one with the lowest number.
pub fn Work.main_series(self) -> read Mention? {
  @series.first_where(mention => @first_typed is none or @first_typed == mention.key)
}

// `lacked` is what the records say of the series of all the works that the cart doesn't own.
pub data Holdings { works: List<Work>, lacked: List<Mention> }

// `author` has been corrected, so one work may have books under several names.
data WorkKey { author: Text, title: Text, subtitle: Text, volume: Text }

// The subtitles that each title has been seen with, by its `main_title_key`.
type Subtitles = Map<WorkKey, Set<Text>>

// Puts each book in its work. The terms of these claims are in proofs/works.stet.
pub fn gather(
  books: Books,
  register: Register,
  donated: Donations,
  authors: AuthorNames,
) -> Holdings {
  proved require cart.is_grouped(books)

  claim offer_all(result.works, books, register)
  claim every work in result.works { are_credited(work.offers, authors) }
  claim are_lacked(result.lacked, donated.summaries, books, authors)

  // Every book, in or out, is in a work that has its series, and there are no other works.
  spec shared = mentions.shared_names(donated.series)
  claim every key, _ in books {
    any work in result.works { work.stands_for(key, books, donated, shared, authors) }
  }

  claim every work in result.works {
    any key, _ in books { work.stands_for(key, books, donated, shared, authors) }
  }

  claim if has_typed_numbers(books, authors) {
    every _, book in books {
      every typed: Mention {
        if is_typed_number(typed, book) {
          any work in result.works { work.is_numbered_as(typed, shared) }
        }
      }
    }
  }

  subtitles = subtitles_on(books.keys(), authors)
  by_work = group_by_work(books, subtitles, authors)

  all_subtitles = with_donated(subtitles, donated, authors)
  shared_names = mentions.shared_names(donated.series)
  donated_series = series_by_work(books, subtitles, donated, shared_names, authors)

  var found = List<Work>()
  for key, group in by_work {
    invariant every work in found {
      every offer in work.offers { is_true_offer(offer, books, register) }
    }

    invariant every work in found { are_credited(work.offers, authors) }

    // Each book that's been gathered so far has a work with its series.
    invariant every done, its_books in by_work {
      _rest.has(done) or every book in its_books {
        any work in found { work.stands_for(book.key, books, donated, shared, authors) }
      }
    }

    invariant every done, its_books in by_work {
      _rest.has(done)
        or not agree_with_typed(books, subtitles, authors)
        or every book in its_books {
          every typed: Mention {
            if is_typed_number(typed, book.value) {
              any work in found { work.is_numbered_as(typed, shared) }
            }
          }
        }
    }

    series = donated_for(key, group, donated_series, all_subtitles)
    work = pool(group, series, shared_names, register, authors)
    prove every book in group { work.stands_for(book.key, books, donated, shared, authors) } by {
      pooled_stands_for(
        work, key, group, book, series, donated_series, subtitles, books, donated, shared, register,
        authors,
      )
    }

    prove work.stands_for(group[0].key, books, donated, shared, authors)
    proof pooled_is_numbered(work, key, group, series, subtitles, books, shared, authors)
    found.push(work)
  }

  owned = owned_works(by_work, all_subtitles)
  proof owned_are_filed(owned, by_work, subtitles, books, donated, authors)
  Holdings { works: found, lacked: lacked_series(owned, books, subtitles, donated, authors) }
}

// Returns each key that a record of one of the cart's works may be filed under.
fn owned_works(by_work: Map<WorkKey, List<Book>>, all_subtitles: Subtitles) -> Set<WorkKey> {
  claim are_keys_of(result, by_work)

  var owned = Set<WorkKey>()
  for key, group in by_work {
    owned.add(key)
    owned.add(meant_by(key, group, all_subtitles))
  }

  owned
}

fn lacked_series(
  owned: Set<WorkKey>,
  books: Books,
  subtitles: Subtitles,
  donated: Donations,
  authors: AuthorNames,
) -> List<Mention> {
  proved require tells_owned(owned, donated.summaries, books, subtitles, authors)
  claim are_lacked(result, donated.summaries, books, authors)

  var lacked = List<Mention>()
  for each in donated.summaries {
    if each.series.is_empty() or owned.has(work_for(each, books, subtitles, authors)) { continue }
    lacked.extend(each.series)
  }

  lacked
}

fn subtitles_on(keys: [BookKey], authors: AuthorNames) -> Subtitles {
  claim every title, _ in result {
    title.subtitle == ""
      and any key in keys { is_work_of(title, key, authors) and key.subtitle != "" }
  }

  var subtitles = Subtitles()
  for key in keys { add_subtitle(edit subtitles, key, authors) }
  subtitles
}

fn with_donated(subtitles: Subtitles, donated: Donations, authors: AuthorNames) -> Subtitles {
  var all_subtitles = copy subtitles
  for each in donated.summaries { add_subtitle(edit all_subtitles, each.key, authors) }
  all_subtitles
}

fn donated_for(
  key: WorkKey,
  group: [Book],
  by_work: Map<WorkKey, List<Mention>>,
  all_subtitles: Subtitles,
) -> List<Mention> {
  claim is_taken_from(result, key, by_work)

  var series = copy by_work.get(key) else []
  meant = meant_by(key, group, all_subtitles)
  if meant != key { series += by_work.get(meant) else [] }
  series
}

// If the cart has a work only by its uniform title, a record may have it with its subtitle.
fn meant_by(key: WorkKey, group: [Book], all_subtitles: Subtitles) -> WorkKey {
  work_of(key, group.all(book => is_uniform(book.value)), all_subtitles)
}

type Book = MapEntry<BookKey, List<BookCopy>>

fn group_by_work(
  books: Books,
  subtitles: Subtitles,
  authors: AuthorNames,
) -> Map<WorkKey, List<Book>> {
  claim has_every_book(result, books, subtitles, authors)
  claim every work, group in result { is_group(group, work, books, subtitles, authors) }

  books.entry_list().group_by(book => work_with(book.key, book.value, subtitles, authors))
}

fn pool(
  group: [Book],
  donated_series: [Mention],
  shared: Set<Text>,
  register: Register,
  authors: AuthorNames,
) -> Work {
  claim are_offers_of(result.offers, group, register) and are_credited(result.offers, authors)
  claim result.pools(group, donated_series, shared)

  var series = own_series(group)
  numbered = numbered_series(series, shared)
  prove every mention: Mention {
    numbered.has(mention.series_key(shared)) == is_overruled(mention, group, shared)
  }

  series.extend(donated_series.filter(mention => not numbered.has(mention.series_key(shared))))
  prove every mention: Mention {
    series.has(mention)
      == (is_from(group, mention)
        or (donated_series.has(mention) and not numbered.has(mention.series_key(shared))))
  }

  // Where the numbers agree, a copy's own record stays first, and so spells the series' name.
  series.sort_by(mention => volumes.reading_order(mention.volume))
  series.dedup()

  Work {
    offers: offers_of(group, register, authors),
    series,
    first_typed: cart.typed_series(group.map(book => book.value[..])).first()?.key,
    subjects: subjects_of(group),
  }
}

fn numbered_series(mentioned: [Mention], shared: Set<Text>) -> Set<SeriesKey> {
  claim every mention: Mention {
    result.has(mention.series_key(shared))
      == any own in mentioned { overrules(own, mention, shared) }
  }

  numbered = mentioned.filter(mention => mention.volume is not none)
  Set.of(numbered.map(mention => mention.series_key(shared)))
}

fn own_series(group: [Book]) -> List<Mention> {
  claim every mention: Mention { result.has(mention) == is_from(group, mention) }

  group.flat_map(book => book.value.flat_map(each => each.edition.series))
}

fn offers_of(group: [Book], register: Register, authors: AuthorNames) -> List<Offer> {
  claim are_offers_of(result, group, register) and are_credited(result, authors)

  offers = group.filter_map(book => offer_of(book.value, register.code_of(book.key), authors))
  offers.sorted_by(offer => offer_order(offer))
}

fn subjects_of(group: [Book]) -> List<Text> {
  subjects = group.flat_map(book => book.value.flat_map(each => each.edition.subjects))
  subjects.group_by(subject => filing.key(subject)).map((_, spellings) => spellings[0])
}

// What the records say of each work's series, leaving out any series that no copy's record names.
fn series_by_work(
  books: Books,
  subtitles: Subtitles,
  donated: Donations,
  shared: Set<Text>,
  authors: AuthorNames,
) -> Map<WorkKey, List<Mention>> {
  claim are_filed(result, donated.summaries, books, subtitles, shared, authors)

  on_cart = series_on(books, shared)
  var found = Map<WorkKey, List<Mention>>()
  for at, each in donated.summaries {
    invariant are_filed(found, donated.summaries[..at], books, subtitles, shared, authors)

    series = each.series.filter(mention => on_cart.has(mention.series_key(shared)))
    if series.is_empty() { continue }
    found.get_or_insert(work_for(each, books, subtitles, authors), []).append(series)
  }

  found
}

fn series_on(books: Books, shared: Set<Text>) -> Set<SeriesKey> {
  claim every mention: Mention {
    if is_on_cart(mention, books, shared) { result.has(mention.series_key(shared)) }
  }

  var on_cart = Set<SeriesKey>()
  for _, book in books {
    for each in book {
      on_cart.extend(each.edition.series.map(mention => mention.series_key(shared)))
    }
  }

  on_cart
}

fn work_with(
  key: BookKey,
  book: [BookCopy],
  subtitles: Subtitles,
  authors: AuthorNames,
) -> WorkKey {
  work_of(work_key(key, authors), is_uniform(book), subtitles)
}

// A record of a book that's on the cart goes wherever that book does.
fn work_for(record: Summary, books: Books, subtitles: Subtitles, authors: AuthorNames) -> WorkKey {
  uniform = if books.get(record.key) is some(book) {
    is_uniform(book)
  } else {
    record.has_uniform_title
  }

  work_of(work_key(record.key, authors), uniform, subtitles)
}

fn add_subtitle(edit subtitles: Subtitles, key: BookKey, authors: AuthorNames) {
  if key.subtitle.is_empty() { return }
  subtitles.get_or_insert(main_title_key(key, authors), Set()).add(key.subtitle)
}

fn is_uniform(book: [BookCopy]) -> Bool { book.all(each => each.edition.has_uniform_title) }

// A uniform title leaves off the subtitle, so it's taken for the one work that it could mean.
fn work_of(key: WorkKey, has_uniform_title: Bool, subtitles: Subtitles) -> WorkKey {
  if has_uniform_title and subtitles.get(key) is some(known) and known.size == 1 {
    WorkKey { ..key, subtitle: known.keys()[0] }
  } else {
    key
  }
}

fn work_key(key: BookKey, authors: AuthorNames) -> WorkKey {
  author = authors.key_for(key.author)
  WorkKey { author, title: key.title, subtitle: key.subtitle, volume: key.volume }
}

// Works that differ only in their subtitles have this in common.
fn main_title_key(key: BookKey, authors: AuthorNames) -> WorkKey {
  WorkKey { ..work_key(key, authors), subtitle: "" }
}

// A book is shown by the shortest title that an available copy has.
fn offer_of(book: [BookCopy], code: Str, authors: AuthorNames) -> Offer? {
  // A book is offered exactly if a copy is available, and no copy that's out is counted.
  claim (result is not none) == book.any(each => each.is_available)
  claim if result is some(offer) {
    offer.code == code and offer.count == book.count(each => each.is_available)
  }

  claim if result is some(offer) {
    any each in book { each.is_available and each.edition == offer.edition }
  }

  claim if result is some(offer) { offer.author == authors.of(offer.edition) }

  available = book.filter(each => each.is_available)
  shown = try available.min_by(each => (each.edition.title.text.size, each.edition.title.text))
  author = Frozen.of(authors.of(shown.edition))
  Offer { code, edition: Frozen.of(shown.edition), author, count: available.size }
}

// English comes first, and regular print before large.
fn offer_order(offer: Offer) -> (Bool, List<Text>, Bool, Text) {
  key = offer.edition.key
  (key.languages != [language.english], key.languages, key.is_large_print, offer.code)
}

// Says what sets a book apart from the work's regular English edition, as in " [Spanish]".
pub fn tags(key: BookKey) -> Text {
  claim (result == "") == (key.languages == ["eng"] and not key.is_large_print)
  claim if key.is_large_print { result.ends_with("LARGE PRINT]") }

  var said = List<Text>()
  if key.languages != [language.english] {
    said.push(key.languages.map(code => language.name(code)).join(" and "))
  }

  if key.is_large_print { said.push("LARGE PRINT") }
  if said.is_empty() { "" } else { " [{said.join(", ")}]" }
}
