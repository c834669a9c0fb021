// The catalog that readers choose from.
import ./edition
import ./filing
import ./language
import ./pages { Layout, Section }
import ./series { Series }
import ./volumes
import ./works { Offer, Work }

const instructions = "To ask for a book, write its code, with the letter, on your request slip."

pub type SubjectCount = Int where it >= 1

pub fn print(
  all_works: [Work],
  all_series: [Series],
  layout: Layout,
  max_subjects: SubjectCount? = none,
) -> Text {
  listed = all_works.filter(work => not work.offers.is_empty()).sorted_by(work => title_order(work))
  pages.print(
    [author_list(listed, all_series, layout), subject_list(listed, max_subjects, layout)],
    layout,
  )
}

fn title_order(work: Work) -> (filing.Order, filing.Order, Text) {
  first = work.offers[0]
  (first.edition.title.order(), filing.order(first.edition.author), first.code)
}

// The surname decides first, so "Smith, Zadie" is before "Smith Jones, Ann". No author is last.
fn author_order(author: Str) -> (Bool, filing.Order, filing.Order, Text) {
  (author.is_empty(), filing.order(edition.surname(author)), filing.order(author), author)
}

// What goes under a heading of the author list. A series by several authors has a heading of its
// own.
type Shelf = author(name: Text, singles: List<Work>, series: List<Series>) | shared_series(Series)

spec fn codes_of(offers: [Offer]) -> [Text] { offers.map(offer => offer.code) }

spec fn codes_in(listed: Series) -> [Text] {
  listed.members.flat_map(member => codes_of(member.work.offers))
}

// The codes under a heading, in the order in which they're printed.
spec fn Shelf.codes(self) -> [Text] {
  match self {
    :author(_, singles, own_series) =>
      singles.flat_map(work => codes_of(work.offers)) + own_series.flat_map(each => codes_in(each))
    :shared_series(each) => codes_in(each)
  }
}

fn shelves(listed: [Work], all_series: [Series]) -> List<Shelf> {
  var found = List<Shelf>(), by_author = Map<Text, List<Series>>(), shelved = Set<Text>()
  for each in all_series.sorted_by(each => each.name.order()) {
    author = each.members[0].work.shown().key.author
    if each.members.all(member => member.work.shown().key.author == author) {
      by_author.get_or_insert(author, []).push(each)
      for member in each.members { shelved.add(member.work.offers[0].code) }
    } else {
      found.push(:shared_series(each))
    }
  }

  for author, written in listed.group_by(work => work.shown().key.author) {
    singles = written.filter(work => not shelved.has(work.offers[0].code))
    found.push(:author(written[0].shown().author, singles, by_author.get(author) else []))
  }

  found.sorted_by(shelf => match shelf {
    :author(name, _, _) => author_order(name)
    :shared_series(each) => (false, each.name.order(), [], "")
  })
}

fn author_list(listed: [Work], all_series: [Series], layout: Layout) -> Section {
  claim result.codes() == shelves(listed, all_series).flat_map(shelf => shelf.codes())

  var section = Section("Books by author", layout)
  section.add("", if listed.is_empty() { "No books are available now." } else { instructions })
  section.add("", "")
  all_shelves = shelves(listed, all_series)
  for at, shelf in all_shelves {
    invariant section.codes() == all_shelves[..at].flat_map(done => done.codes())

    add_shelf(edit section, shelf)
  }

  section
}

fn add_shelf(edit section: Section, shelf: Shelf) {
  claim section.codes() == (old section).codes() + shelf.codes()

  match shelf {
    :author(name, singles, own_series) => {
      section.add_heading(if name.is_empty() { "No author" } else { name })
      for work in singles {
        after = if place_in_series(work) is some(place) { " ({place})" } else { "" }
        add_offers(edit section, work.offers, after: after)
      }

      for each in own_series {
        section.add_subheading(" ".repeat(pages.code_margin), "Series: {each.name.text}")
        add_series(edit section, each, indent: 2, names_authors: false)
      }
    }
    :shared_series(each) => {
      section.add_heading("{each.name.text} (a series by several authors)")
      add_series(edit section, each, indent: 0, names_authors: true)
    }
  }
}

fn add_series(edit section: Section, listed: Series, indent: Int, names_authors: Bool) {
  claim section.codes() == (old section).codes() + codes_in(listed)
  claim if listed.note() != "" {
    any Section.add(_, _, text, _) returned _ { text == listed.note() }
  }

  note = listed.note()
  if not note.is_empty() {
    section.add(" ".repeat(pages.code_margin + indent), note, stays_with_next: true)
  }

  for member in listed.members {
    number = if member.volume is some(volume) { "{volume.label()}. " } else { "(no number) " }
    after = if names_authors { credit(member.work) } else { "" }
    add_offers(edit section, member.work.offers, indent, before: number, after: after)
  }
}

fn subject_list(listed: [Work], max_subjects: SubjectCount?, layout: Layout) -> Section {
  // Each heading has the works that go under it, with just those offers that do.
  var entries = List<(Text, Work)>()
  for work in listed {
    subjects = work.subjects.first_items(max_subjects else work.subjects.size)
    for subject in subjects { entries.push((subject, work)) }
    if subjects.is_empty() { entries.push((no_subject, work)) }

    var by_form = Map<Text, List<Offer>>()
    for offer in work.offers {
      for heading in form_headings(offer) { by_form.get_or_insert(heading, []).push(offer) }
    }

    for heading, offers in by_form { entries.push((heading, Work { ..work, offers })) }
  }

  var section = Section("Books by subject", layout)
  groups = entries.group_by(entry => filing.key(entry.0)).values()
  for group in groups.sorted_by(each => (each[0].0 == no_subject, filing.order(each[0].0))) {
    section.add_heading(group[0].0)
    for (_, work) in group.sorted_by(entry => subject_order(entry.1)) {
      before = if place_in_series(work) is some(place) { "{place}: " } else { "" }
      add_offers(edit section, work.offers, before: before, after: credit(work))
    }
  }

  section
}

// Under a subject, a numbered book is filed by its series, so that the series is in reading order.
fn subject_order(work: Work) -> (filing.Order, (Bool, u32, Text, u32)) {
  if work.series.first() is some(mention) and mention.volume is not none {
    return (filing.order(mention.key), volumes.reading_order(mention.volume))
  }

  (work.shown().title.order(), volumes.reading_order(none))
}

const no_subject = "Other books"

// A reader who needs large print or another language can find all such books in one place.
fn form_headings(offer: Offer) -> List<Text> {
  key = offer.edition.key
  others = key.languages.filter(code => code != language.english)
  var headings = others.map(code => "{language.name(code)}, books in")
  if key.is_large_print { headings.push("Large print books") }
  headings
}

fn credit(work: Work) -> Text {
  author = work.shown().author
  if author.is_empty() { "" } else { " / {author}" }
}

fn place_in_series(work: Work) -> Text? {
  mention = try work.series.first()
  "{mention.name.text}, {(try mention.volume).label()}"
}

// A work's further offers are indented below its first, which has `before` and `after` around it.
fn add_offers(
  edit section: Section,
  offers: [Offer],
  indent: Int = 0,
  before: Str = "",
  after: Str = "",
) {
  claim section.codes() == (old section).codes() + codes_of(offers)

  // Beside each code is that book's own title, with its language and print size.
  claim before Section.add_coded(_, code, _, text, _) {
    any offer in offers {
      offer.code == code and text.contains(offer.edition.title.text + works.tags(offer.edition.key))
    }
  }

  for at, offer in offers {
    is_followed = at < offers.size - 1
    if at == 0 {
      section.add_coded(offer.code, indent, before + describe(offer, after), is_followed)
    } else {
      section.add_coded(offer.code, indent + 2, describe(offer, ""), is_followed)
    }
  }
}

fn describe(offer: Offer, remark: Str) -> Text {
  var text = offer.edition.title.text + works.tags(offer.edition.key)
  translators = offer.edition.translators.map(name => edition.surname(name))
  if not translators.is_empty() { text += ", translated by {translators.join(" and ")}" }
  text += remark
  if offer.count > 1 { text += " ({offer.count} copies)" }
  text
}
