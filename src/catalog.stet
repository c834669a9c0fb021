// The catalog that readers choose from.
import ./author_names { AuthorNames }
import ./authorship
import ./cart { Books }
import ./codes { Register }
import ./contents { Contents }
import ./donations { Donations }
import ./filing
import ./language
import ./mentions { Mention }
import ./pages { Layout, Section }
import ./series { Series }
import ./volumes
import ./works { Offer, Work }
import ./shelving { Shelf, are_listed, are_offered, codes_in, codes_of, has_code }

const instructions = "To ask for a book, write its code, with the letter, on your request slip."

pub type SubjectCount = Int where it >= 1

spec fn can_be_had(code: Text, books: Books, register: Register) -> Bool {
  any key, book in books {
    register.gives(key, code) and book.any(each => each.is_available)
  }
}

pub fn print(
  books: Books,
  register: Register,
  donated: Donations,
  authors: AuthorNames,
  layout: Layout,
  max_subjects: SubjectCount? = none,
) -> Text {
  proved require cart.is_grouped(books), works.has_typed_numbers(books, authors)
  claim result
    == pages.print(lists(books, register, donated, authors, layout, max_subjects), layout)
  claim every key, book in books {
    if book.any(each => each.is_available) {
      any entry in register.entries { entry.key == key and pages.shows(result, entry.code) }
    }
  }

  both = lists(books, register, donated, authors, layout, max_subjects)
  prove every key, book in books {
    if book.any(each => each.is_available) {
      both[0].codes().has(register.entries[register.positions[key]].code)
    }
  }

  pages.print(both, layout)
}

fn lists(
  books: Books,
  register: Register,
  donated: Donations,
  authors: AuthorNames,
  layout: Layout,
  max_subjects: SubjectCount?,
) -> [Section; 2] {
  proved require cart.is_grouped(books), works.has_typed_numbers(books, authors)

  // Each list has the code of every book that has an available copy, and no other code.
  claim every key, book in books {
    if book.any(each => each.is_available) { register.positions.has(key) }
  }

  claim every list in result {
    every code: Text { list.codes().has(code) == can_be_had(code, books, register) }
  }

  claim before author_list(_, all_series, _) {
    last Contents.of returned made and identical(all_series, made.series)
  }

  // Both lists are made from offers that have their corrected authors.
  claim before author_list(given, _, _) {
    every work in given { works.are_credited(work.offers, authors) }
  }

  claim before subject_list(given, _, _, _) {
    every work in given { works.are_credited(work.offers, authors) }
  }

  found = Contents.of(books, register, donated, authors)
  listed = found.works.filter(work => not work.offers.is_empty())
  prove every code: Text {
    if has_code(listed, code) { can_be_had(code, books, register) }
  }

  prove every code: Text {
    if can_be_had(code, books, register) { has_code(listed, code) }
  }

  names = Map.of(found.series, each => (each.key.name, each.name.order()))
  [author_list(listed, found.series, layout), subject_list(listed, names, max_subjects, layout)]
}

fn author_list(listed: [Work], all_series: [Series], layout: Layout) -> Section {
  proved require are_offered(listed), are_listed(all_series, listed)
  claim every code: Text { result.codes().has(code) == has_code(listed, code) }
  claim result.codes() == shelving.shelves(listed, all_series).flat_map(shelf => shelf.codes())

  var section = Section("Books by author", layout)
  section.add("", if listed.is_empty() { "No books are available now." } else { instructions })
  section.add("", "")
  all_shelves = shelving.shelves(listed, all_series)
  for at, shelf in all_shelves {
    invariant section.codes() == all_shelves[..at].flat_map(done => done.codes())

    add_shelf(edit section, shelf)
  }

  section
}

fn add_shelf(edit section: Section, shelf: Shelf) {
  claim section.codes() == (old section).codes() + shelf.codes()
  claim every each in shelf.all_series() {
    any add_series(_, listed, _, _) returned _ { listed == each }
  }

  match shelf {
    :author(name, singles, own_series) => {
      section.add_heading(if name.is_empty() { "No author" } else { name })
      for work in singles {
        after = if place_in(work.series.first()) is some(place) { " ({place})" } else { "" }
        add_offers(edit section, work.offers, after: after)
      }

      for each in own_series {
        section.add_subheading(" ".repeat(pages.code_margin), "Series: {each.name.text}")
        add_series(edit section, each, indent: 2, names_authors: false)
      }
    }
    :shared_series(each) => {
      section.add_heading("{each.name.text} (a series by several authors)")
      add_series(edit section, each, indent: 0, names_authors: true)
    }
  }
}

fn add_series(edit section: Section, listed: Series, indent: Int, names_authors: Bool) {
  claim section.codes() == (old section).codes() + codes_in(listed)
  claim if listed.note() != "" {
    any Section.add(_, _, text, _) returned _ { text == listed.note() }
  }

  note = listed.note()
  if not note.is_empty() {
    section.add(" ".repeat(pages.code_margin + indent), note, stays_with_next: true)
  }

  for member in listed.members {
    number = if member.volume is some(volume) { "{volume.label()}. " } else { "(no number) " }
    after = if names_authors { credit(member.work) } else { "" }
    add_offers(edit section, member.work.offers, indent, before: number, after: after)
  }
}

// A heading, and a work that goes under it, with just those offers that do.
type Placement = (Text, Work)

spec fn is_placed(placements: [Placement], code: Text) -> Bool {
  any placement in placements { codes_of(placement.1.offers).has(code) }
}

// Where each series is filed, by its name's key. Its books' records may spell that name
// differently.
type SeriesOrders = Map<Text, filing.Order>

fn subject_list(
  listed: [Work],
  names: SeriesOrders,
  max_subjects: SubjectCount?,
  layout: Layout,
) -> Section {
  proved require are_offered(listed)
  claim every code: Text { result.codes().has(code) == has_code(listed, code) }
  claim before add_under_subject(_, under) {
    every later in 0..under.size {
      every earlier in 0..later {
        filed_as(under[earlier], names) <= filed_as(under[later], names)
      }
    }
  }

  groups = by_subject(listed, max_subjects)
  var section = Section("Books by subject", layout)
  for at, group in groups {
    invariant every code: Text {
      section.codes().has(code) == any done in groups[..at] { is_placed(done, code) }
    }

    section.add_heading(spelled(group[0].0))
    under = in_subject_order(group.map(placement => placement.1), names)
    prove every code: Text { is_placed(group, code) == has_code(under, code) }
    prove every code: Text {
      under.flat_map(work => codes_of(work.offers)).has(code) == has_code(under, code)
    }

    add_under_subject(edit section, under)
  }

  section
}

fn by_subject(listed: [Work], max_subjects: SubjectCount?) -> List<List<Placement>> {
  proved require are_offered(listed)
  claim every code: Text {
    has_code(listed, code) == any group in result { is_placed(group, code) }
  }

  placements = placements_of(shelving.in_title_order(listed), max_subjects)
  prove every code: Text { has_code(listed, code) == is_placed(placements, code) }
  groups = placements.group_by(placement => filing.key(placement.0)).values()
  prove every placement in placements {
    any group in groups { group.has(placement) }
  }

  prove every group in groups {
    every placement in group { placements.has(placement) }
  }

  groups.sorted_by(each => (spelled(each[0].0) == no_subject, filing.order(each[0].0)))
}

fn placements_of(listed: [Work], max_subjects: SubjectCount?) -> List<Placement> {
  claim every code: Text { has_code(listed, code) == is_placed(result, code) }

  listed.flat_map(work => placements_for(work, max_subjects))
}

fn placements_for(work: Work, max_subjects: SubjectCount?) -> List<Placement> {
  // However few subjects are shown, the whole work is under at least one.
  claim any placement in result { placement.1 == work }
  claim every placement in result {
    every offer in placement.1.offers { work.offers.has(offer) }
  }

  subjects = work.subjects.first_items(max_subjects else work.subjects.size)
  var placements = subjects.map(subject => (subject, work))
  if subjects.is_empty() { placements.push((no_subject, work)) }

  by_form = offers_by_form(work.offers)
  for heading, offers in by_form { placements.push((heading, Work { ..work, offers })) }

  placements
}

fn offers_by_form(offers: [Offer]) -> Map<Text, List<Offer>> {
  claim every _, under in result {
    every offer in under { offers.has(offer) }
  }

  var by_form = Map<Text, List<Offer>>()
  for offer in offers {
    for heading in form_headings(offer) { by_form.get_or_insert(heading, []).push(offer) }
  }

  by_form
}

fn add_under_subject(edit section: Section, under: [Work]) {
  claim section.codes() == (old section).codes() + under.flat_map(work => codes_of(work.offers))

  for work in under {
    before = if place_in(work.main_series()) is some(place) { "{place}: " } else { "" }
    add_offers(edit section, work.offers, before: before, after: credit(work))
  }
}

fn in_subject_order(under: [Work], names: SeriesOrders) -> List<Work> {
  claim every work: Work { result.has(work) == under.has(work) }
  claim every later in 0..result.size {
    every earlier in 0..later {
      filed_as(result[earlier], names) <= filed_as(result[later], names)
    }
  }

  by_volume = under.sorted_by(work => volumes.reading_order(work.main_series()?.volume))
  orders = by_volume.map(work => filed_as(work, names))
  places = filing.in_order(orders)
  sorted = places.map(at => by_volume[at])
  prove every at in 0..by_volume.size { sorted.has(by_volume[at]) }
  sorted
}

// Under a subject, a numbered book is filed by its series, so that the series is in reading order.
fn filed_as(work: Work, names: SeriesOrders) -> filing.Order {
  claim if work.series.all(mention => mention.volume is none) {
    result == work.offers[0].edition.title.order()
  }

  if work.main_series() is some(mention) and mention.volume is not none {
    return names.get(mention.key) else panic("a series with a numbered book on offer is listed")
  }

  work.shown().title.order()
}

const no_subject = "Other books"

// A subject that's given as "other books" is that same heading.
fn spelled(heading: Str) -> Text {
  if filing.key(heading) == filing.key(no_subject) { no_subject } else { heading }
}

// A reader who needs large print or another language can find all such books in one place.
fn form_headings(offer: Offer) -> List<Text> {
  key = offer.edition.key
  others = key.languages.filter(code => code != language.english)
  var headings = others.map(code => "{language.name(code)}, books in")
  if key.is_large_print { headings.push("Large print books") }
  headings
}

fn credit(work: Work) -> Text {
  author = work.author().text
  if author.is_empty() { "" } else { " / {author}" }
}

fn place_in(series: read Mention?) -> Text? {
  mention = try series
  "{mention.name.text}, {(try mention.volume).label()}"
}

// A work's further offers are indented below its first, which has `before` and `after` around it.
fn add_offers(
  edit section: Section,
  offers: [Offer],
  indent: Int = 0,
  before: Str = "",
  after: Str = "",
) {
  claim section.codes() == (old section).codes() + codes_of(offers)

  // Beside each code is that book's own title, with its parts, version, language and print size.
  claim before Section.add_coded(_, code, _, text, _) {
    any offer in offers {
      offer.code == code
        and text.contains(
          offer.edition.title.text + qualifiers(offer) + works.tags(offer.edition.key)
        )
    }
  }

  for at, offer in offers {
    is_followed = at < offers.size - 1
    if at == 0 {
      section.add_coded(offer.code, indent, before + describe(offer, after), is_followed)
    } else {
      section.add_coded(offer.code, indent + 2, describe(offer, ""), is_followed)
    }
  }
}

fn qualifiers(offer: Offer) -> Text {
  names = offer.edition.qualifiers
  if names.is_empty() { "" } else { " ({names.join(", ")})" }
}

fn describe(offer: Offer, remark: Str) -> Text {
  var text = offer.edition.title.text + qualifiers(offer) + works.tags(offer.edition.key)
  translators = offer.edition.translators.map(name => authorship.surname(name))
  if not translators.is_empty() { text += ", translated by {translators.join(" and ")}" }
  text += remark
  if offer.count > 1 { text += " ({offer.count} copies)" }
  text
}
