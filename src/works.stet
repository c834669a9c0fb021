// Gathers a work's translations and large-print editions, so that they're listed side by side.
import ./cart { BookCopy, Books }
import ./codes { Register }
import ./edition { BookKey, Edition }
import ./filing
import ./language
import ./mentions { Mention }
import ./volumes

// A book that can be requested now, and how many copies of it are available.
pub data Offer { code: Text, edition: Edition, count: Size }

// `offers` is empty if every copy is out. Otherwise the work is filed by its first offer.
// The rest is pooled from all its editions, since one record often says what another leaves out.
pub data Work { offers: List<Offer>, series: List<Mention>, subjects: List<Text> }

pub fn Work.shown(self) -> read Edition { @offers[0].edition }

data WorkKey { author: Text, title: Text, subtitle: Text, volume: Text }

pub fn gather(books: Books, register: Register) -> List<Work> {
  var subtitles = Map<WorkKey, Set<Text>>()
  for key, _ in books {
    if key.subtitle.is_empty() { continue }
    subtitles.get_or_insert(WorkKey { ..work_key(key), subtitle: "" }, Set()).add(key.subtitle)
  }

  // A uniform title leaves off the subtitle, so it's taken for the one work that it could mean.
  by_work = books.entry_list().group_by(book => {
    key = work_key(book.key)
    is_uniform = book.value.all(each => each.edition.has_uniform_title)
    if is_uniform and subtitles.get(key) is some(known) and known.size == 1 {
      WorkKey { ..key, subtitle: known.keys()[0] }
    } else {
      key
    }
  })

  by_work.map((_, group) => {
    offers = group.filter_map(book => offer_of(book.value, register.code_of(book.key)))
    editions = group.flat_map(book => book.value.map(each => each.edition))
    series = editions.flat_map(each => each.series)
    subjects = editions.flat_map(each => each.subjects)
    Work {
      offers: offers.sorted_by(offer => offer_order(offer)),
      series: series.sorted_by(mention => volumes.reading_order(mention.volume)),
      subjects: subjects
        .group_by(subject => filing.key(subject))
        .map((_, spellings) => spellings[0]),
    }
  })
}

fn work_key(key: BookKey) -> WorkKey {
  WorkKey { author: key.author, title: key.title, subtitle: key.subtitle, volume: key.volume }
}

// A book is shown by the shortest title that an available copy has.
fn offer_of(book: [BookCopy], code: Str) -> Offer? {
  // A book is offered exactly if a copy is available, and no copy that's out is counted.
  claim (result is not none) == book.any(each => each.is_available)
  claim if result is some(offer) {
    offer.code == code and offer.count == book.count(each => each.is_available)
  }

  available = book.filter(each => each.is_available)
  shown = try available.min_by(each => (each.edition.title.text.size, each.edition.title.text))
  Offer { code, edition: shown.edition, count: available.size }
}

// English comes first, and regular print before large.
fn offer_order(offer: Offer) -> (Bool, List<Text>, Bool, Text) {
  key = offer.edition.key
  (key.languages != [language.english], key.languages, key.is_large_print, offer.code)
}

// Says what sets a book apart from the work's regular English edition, as in " [Spanish]".
pub fn tags(key: BookKey) -> Text {
  var said = List<Text>()
  if key.languages != [language.english] {
    said.push(key.languages.map(code => language.name(code)).join(" and "))
  }

  if key.is_large_print { said.push("LARGE PRINT") }
  if said.is_empty() { "" } else { " [{said.join(", ")}]" }
}
