// The catalog that readers choose from.
import ./cart { Books }
import ./codes { Register }
import ./contents { Contents }
import ./donations { Donations }
import ./edition
import ./filing
import ./language
import ./pages { Layout, Section }
import ./series { Series }
import ./volumes
import ./works { Offer, Work }

const instructions = "To ask for a book, write its code, with the letter, on your request slip."

pub type SubjectCount = Int where it >= 1

spec fn can_be_had(code: Text, books: Books, register: Register) -> Bool {
  any key, book in books {
    register.gives(key, code) and book.any(each => each.is_available)
  }
}

pub fn print(
  books: Books,
  register: Register,
  donated: Donations,
  layout: Layout,
  max_subjects: SubjectCount? = none,
) -> Text {
  proved require cart.is_grouped(books)
  claim result == pages.print(lists(books, register, donated, layout, max_subjects), layout)
  claim every key, book in books {
    if book.any(each => each.is_available) {
      any entry in register.entries { entry.key == key and pages.shows(result, entry.code) }
    }
  }

  both = lists(books, register, donated, layout, max_subjects)
  prove every key, book in books {
    if book.any(each => each.is_available) {
      both[0].codes().has(register.entries[register.positions[key]].code)
    }
  }

  pages.print(both, layout)
}

fn lists(
  books: Books,
  register: Register,
  donated: Donations,
  layout: Layout,
  max_subjects: SubjectCount?,
) -> [Section; 2] {
  proved require cart.is_grouped(books)

  // Each list has the code of every book that has an available copy, and no other code.
  claim every key, book in books {
    if book.any(each => each.is_available) { register.positions.has(key) }
  }

  claim every list in result {
    every code: Text { list.codes().has(code) == can_be_had(code, books, register) }
  }

  found = Contents.of(books, register, donated)
  listed = found.works.filter(work => not work.offers.is_empty())
  prove every code: Text {
    if has_code(listed, code) { can_be_had(code, books, register) }
  }

  prove every code: Text {
    if can_be_had(code, books, register) { has_code(listed, code) }
  }

  [author_list(listed, found.series, layout), subject_list(listed, max_subjects, layout)]
}

fn in_title_order(listed: [Work]) -> List<Work> {
  proved require are_offered(listed)
  claim are_offered(result) and every work: Work { result.has(work) == listed.has(work) }
  claim every later in 0..result.size {
    every earlier in 0..later {
      result[earlier].offers[0].edition.title.order()
        <= result[later].offers[0].edition.title.order()
    }
  }

  by_author = listed.sorted_by(work => (filing.order(work.shown().author), work.offers[0].code))
  titles = by_author.map(work => work.offers[0].edition.title.order())
  places = filing.in_order(titles)
  sorted = places.map(at => by_author[at])
  prove every at in 0..by_author.size { places.has(at) }
  prove every at in 0..by_author.size { sorted.has(by_author[at]) }
  prove every at in 0..sorted.size {
    sorted[at].offers.size > 0 and sorted[at].offers[0].edition.title.order() == titles[places[at]]
  }

  sorted
}

spec fn are_offered(listed: [Work]) -> Bool {
  every work in listed { work.offers.size > 0 }
}

// The surname decides first, so "Smith, Zadie" is before "Smith Jones, Ann". No author is last.
fn author_order(author: Str) -> (Bool, filing.Order, filing.Order, Text) {
  (author.is_empty(), filing.order(edition.surname(author)), filing.order(author), author)
}

// What goes under a heading of the author list. A series by several authors has a heading of its
// own.
type Shelf = author(name: Text, singles: List<Work>, series: List<Series>) | shared_series(Series)

spec fn codes_of(offers: [Offer]) -> [Text] { offers.map(offer => offer.code) }

spec fn codes_in(listed: Series) -> [Text] {
  listed.members.flat_map(member => codes_of(member.work.offers))
}

// The codes under a heading, in the order in which they're printed.
spec fn Shelf.codes(self) -> [Text] {
  opaque
  match self {
    :author(_, singles, own_series) =>
      singles.flat_map(work => codes_of(work.offers)) + own_series.flat_map(each => codes_in(each))
    :shared_series(each) => codes_in(each)
  }
}

spec fn has_code(listed: [Work], code: Text) -> Bool {
  any work in listed { codes_of(work.offers).has(code) }
}

spec fn are_listed(all_series: [Series], listed: [Work]) -> Bool {
  every each in all_series {
    each.members.size > 0
      and every member in each.members { listed.has(member.work) and member.work.offers.size > 0 }
  }
}

spec fn Shelf.all_series(self) -> [Series] {
  match self {
    :author(_, _, own_series) => own_series
    :shared_series(each) => [each]
  }
}

fn shelves(listed: [Work], all_series: [Series]) -> List<Shelf> {
  proved require are_offered(listed), are_listed(all_series, listed)

  claim every code: Text {
    has_code(listed, code) == any shelf in result { shelf.codes().has(code) }
  }

  claim every each in all_series {
    any shelf in result { shelf.all_series().has(each) }
  }

  by_author = all_series.sorted_by(each => each.name.order()).group_by(each => sole_author(each))
  prove every each in all_series {
    by_author.get(sole_author(each)) is some(alike) and alike.has(each)
  }

  prove every _, alike in by_author {
    every each in alike { all_series.has(each) }
  }

  prove every each in all_series {
    every code in codes_in(each) { has_code(listed, code) }
  }

  var found = (by_author.get(none) else []).map(each => Shelf.shared_series(each))
  prove every shelf in found { shelf is :shared_series(each) and all_series.has(each) }
  by_name = listed.group_by(work => work.shown().key.author)
  prove every each in all_series {
    sole_author(each) is none or (sole_author(each) is some(author) and by_name.has(author))
  }

  for author, written in by_name {
    invariant every shelf in found {
      every code in shelf.codes() { has_code(listed, code) }
    }

    invariant every done, its_works in by_name {
      _rest.has(done) or every code: Text {
        if has_code(its_works, code) {
          any shelf in found { shelf.codes().has(code) }
        }
      }
    }

    invariant every done, alike in by_author {
      (done is some(name) and (_rest.has(name) or not by_name.has(name))) or every each in alike {
        any shelf in found { shelf.all_series().has(each) }
      }
    }

    own_series = by_author.get(author) else []
    prove every code: Text {
      if has_code(written, code) { has_code(listed, code) }
    }

    prove every code: Text {
      if in_series(own_series, code) { has_code(listed, code) }
    }

    found.push(author_shelf(written, own_series))
  }

  prove every each in all_series {
    any shelf in found { shelf.all_series().has(each) }
  }

  prove every code: Text {
    has_code(listed, code) == any shelf in found { shelf.codes().has(code) }
  }

  found.sorted_by(shelf => match shelf {
    :author(name, _, _) => author_order(name)
    :shared_series(each) => (false, each.name.order(), [], "")
  })
}

fn sole_author(listed: Series) -> Text? {
  author = listed.members[0].work.shown().key.author
  if listed.members.all(member => member.work.shown().key.author == author) { author } else { none }
}

// A work that's in one of its author's series isn't listed by itself too.
fn author_shelf(written: [Work], own_series: [Series]) -> Shelf {
  proved require are_offered(written)
  claim result.all_series() == own_series
  claim result is :author(_, singles, _) and every later in 0..singles.size {
    every earlier in 0..later {
      singles[earlier].offers[0].edition.title.order()
        <= singles[later].offers[0].edition.title.order()
    }
  }

  claim every code: Text {
    result.codes().has(code) == (has_code(written, code) or in_series(own_series, code))
  }

  shelved = codes_in_series(own_series)
  by_title = in_title_order(written)
  singles = by_title.filter(work => not work.offers.all(offer => shelved.has(offer.code)))
  prove every code: Text {
    if has_code(singles, code) { has_code(written, code) }
  }

  prove every code: Text {
    if has_code(written, code) and not shelved.has(code) { has_code(singles, code) }
  }

  name = by_title[0].shown().author
  proof codes_of_author(name, singles, own_series)
  :author(name, singles, own_series)
}

spec fn in_series(all_series: [Series], code: Text) -> Bool {
  any each in all_series { codes_in(each).has(code) }
}

proof fn codes_of_author(name: Text, singles: List<Work>, own_series: List<Series>) {
  claim every code: Text {
    Shelf.author(name, singles, own_series).codes().has(code)
      == (has_code(singles, code) or in_series(own_series, code))
  }
}

fn codes_in_series(all_series: [Series]) -> Set<Text> {
  claim every code: Text { result.has(code) == in_series(all_series, code) }

  var found = Set<Text>()
  for at, each in all_series {
    invariant every code: Text { found.has(code) == in_series(all_series[..at], code) }

    its_codes = each.members.flat_map(member => member.work.offers.map(offer => offer.code))
    prove its_codes == codes_in(each)
    found.extend(its_codes)
  }

  found
}

fn author_list(listed: [Work], all_series: [Series], layout: Layout) -> Section {
  proved require are_offered(listed), are_listed(all_series, listed)
  claim every code: Text { result.codes().has(code) == has_code(listed, code) }
  claim result.codes() == shelves(listed, all_series).flat_map(shelf => shelf.codes())

  var section = Section("Books by author", layout)
  section.add("", if listed.is_empty() { "No books are available now." } else { instructions })
  section.add("", "")
  all_shelves = shelves(listed, all_series)
  for at, shelf in all_shelves {
    invariant section.codes() == all_shelves[..at].flat_map(done => done.codes())

    add_shelf(edit section, shelf)
  }

  section
}

fn add_shelf(edit section: Section, shelf: Shelf) {
  claim section.codes() == (old section).codes() + shelf.codes()

  match shelf {
    :author(name, singles, own_series) => {
      section.add_heading(if name.is_empty() { "No author" } else { name })
      for work in singles {
        after = if place_in_series(work) is some(place) { " ({place})" } else { "" }
        add_offers(edit section, work.offers, after: after)
      }

      for each in own_series {
        section.add_subheading(" ".repeat(pages.code_margin), "Series: {each.name.text}")
        add_series(edit section, each, indent: 2, names_authors: false)
      }
    }
    :shared_series(each) => {
      section.add_heading("{each.name.text} (a series by several authors)")
      add_series(edit section, each, indent: 0, names_authors: true)
    }
  }
}

fn add_series(edit section: Section, listed: Series, indent: Int, names_authors: Bool) {
  claim section.codes() == (old section).codes() + codes_in(listed)
  claim if listed.note() != "" {
    any Section.add(_, _, text, _) returned _ { text == listed.note() }
  }

  note = listed.note()
  if not note.is_empty() {
    section.add(" ".repeat(pages.code_margin + indent), note, stays_with_next: true)
  }

  for member in listed.members {
    number = if member.volume is some(volume) { "{volume.label()}. " } else { "(no number) " }
    after = if names_authors { credit(member.work) } else { "" }
    add_offers(edit section, member.work.offers, indent, before: number, after: after)
  }
}

// A heading, and a work that goes under it, with just those offers that do.
type Entry = (Text, Work)

spec fn is_entered(entries: [Entry], code: Text) -> Bool {
  any entry in entries { codes_of(entry.1.offers).has(code) }
}

fn subject_list(listed: [Work], max_subjects: SubjectCount?, layout: Layout) -> Section {
  proved require are_offered(listed)
  claim every code: Text { result.codes().has(code) == has_code(listed, code) }

  groups = by_subject(in_title_order(listed), max_subjects)
  var section = Section("Books by subject", layout)
  for at, group in groups {
    invariant every code: Text {
      section.codes().has(code) == any done in groups[..at] { is_entered(done, code) }
    }

    section.add_heading(group[0].0)
    under = in_subject_order(group.map(entry => entry.1))
    prove every code: Text { is_entered(group, code) == has_code(under, code) }
    prove every code: Text {
      under.flat_map(work => codes_of(work.offers)).has(code) == has_code(under, code)
    }

    add_under_subject(edit section, under)
  }

  section
}

fn by_subject(listed: [Work], max_subjects: SubjectCount?) -> List<List<Entry>> {
  claim every code: Text {
    has_code(listed, code) == any group in result { is_entered(group, code) }
  }

  entries = listed.flat_map(work => entries_for(work, max_subjects))
  prove every code: Text { has_code(listed, code) == is_entered(entries, code) }
  groups = entries.group_by(entry => filing.key(entry.0)).values()
  prove every entry in entries {
    any group in groups { group.has(entry) }
  }

  prove every group in groups {
    every entry in group { entries.has(entry) }
  }

  groups.sorted_by(each => (each[0].0 == no_subject, filing.order(each[0].0)))
}

fn entries_for(work: Work, max_subjects: SubjectCount?) -> List<Entry> {
  // However few subjects are shown, the whole work is under at least one.
  claim any entry in result { entry.1 == work }
  claim every entry in result {
    every offer in entry.1.offers { work.offers.has(offer) }
  }

  subjects = work.subjects.first_items(max_subjects else work.subjects.size)
  var entries = subjects.map(subject => (subject, work))
  if subjects.is_empty() { entries.push((no_subject, work)) }
  prove entries[0].1 == work

  by_form = offers_by_form(work.offers)
  for heading, offers in by_form {
    invariant entries.size > 0 and entries[0].1 == work
    invariant every entry in entries {
      every offer in entry.1.offers { work.offers.has(offer) }
    }

    entries.push((heading, Work { ..work, offers }))
  }

  entries
}

fn offers_by_form(offers: [Offer]) -> Map<Text, List<Offer>> {
  claim every _, under in result {
    every offer in under { offers.has(offer) }
  }

  var by_form = Map<Text, List<Offer>>()
  for offer in offers {
    for heading in form_headings(offer) { by_form.get_or_insert(heading, []).push(offer) }
  }

  by_form
}

fn add_under_subject(edit section: Section, under: [Work]) {
  claim section.codes() == (old section).codes() + under.flat_map(work => codes_of(work.offers))

  for work in under {
    before = if place_in_series(work) is some(place) { "{place}: " } else { "" }
    add_offers(edit section, work.offers, before: before, after: credit(work))
  }
}

fn in_subject_order(under: [Work]) -> List<Work> {
  claim every work: Work { result.has(work) == under.has(work) }
  claim every later in 0..result.size {
    every earlier in 0..later { filed_as(result[earlier]) <= filed_as(result[later]) }
  }

  by_volume = under.sorted_by(work => volumes.reading_order(work.series.first()?.volume))
  names = by_volume.map(work => filed_as(work))
  places = filing.in_order(names)
  sorted = places.map(at => by_volume[at])
  prove every at in 0..by_volume.size { places.has(at) }
  prove every at in 0..by_volume.size { sorted.has(by_volume[at]) }
  prove every at in 0..sorted.size { filed_as(sorted[at]) == names[places[at]] }
  sorted
}

// Under a subject, a numbered book is filed by its series, so that the series is in reading order.
fn filed_as(work: Work) -> filing.Order {
  claim if work.series.all(mention => mention.volume is none) {
    result == work.offers[0].edition.title.order()
  }

  if work.series.first() is some(mention) and mention.volume is not none {
    return filing.order(mention.key)
  }

  work.shown().title.order()
}

const no_subject = "Other books"

// A reader who needs large print or another language can find all such books in one place.
fn form_headings(offer: Offer) -> List<Text> {
  key = offer.edition.key
  others = key.languages.filter(code => code != language.english)
  var headings = others.map(code => "{language.name(code)}, books in")
  if key.is_large_print { headings.push("Large print books") }
  headings
}

fn credit(work: Work) -> Text {
  author = work.shown().author
  if author.is_empty() { "" } else { " / {author}" }
}

fn place_in_series(work: Work) -> Text? {
  mention = try work.series.first()
  "{mention.name.text}, {(try mention.volume).label()}"
}

// A work's further offers are indented below its first, which has `before` and `after` around it.
fn add_offers(
  edit section: Section,
  offers: [Offer],
  indent: Int = 0,
  before: Str = "",
  after: Str = "",
) {
  claim section.codes() == (old section).codes() + codes_of(offers)

  // Beside each code is that book's own title, with its language and print size.
  claim before Section.add_coded(_, code, _, text, _) {
    any offer in offers {
      offer.code == code and text.contains(offer.edition.title.text + works.tags(offer.edition.key))
    }
  }

  for at, offer in offers {
    is_followed = at < offers.size - 1
    if at == 0 {
      section.add_coded(offer.code, indent, before + describe(offer, after), is_followed)
    } else {
      section.add_coded(offer.code, indent + 2, describe(offer, ""), is_followed)
    }
  }
}

fn describe(offer: Offer, remark: Str) -> Text {
  var text = offer.edition.title.text + works.tags(offer.edition.key)
  translators = offer.edition.translators.map(name => edition.surname(name))
  if not translators.is_empty() { text += ", translated by {translators.join(" and ")}" }
  text += remark
  if offer.count > 1 { text += " ({offer.count} copies)" }
  text
}
