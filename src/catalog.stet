// The catalog that readers choose from.
import ./edition
import ./filing
import ./pages { Layout, Section }
import ./works { Offer, Work }

const instructions = "To ask for a book, write its code, with the letter, on your request slip."

pub fn print(all_works: [Work], layout: Layout) -> Text {
  listed = all_works.filter(work => not work.offers.is_empty()).sorted_by(work => title_order(work))
  pages.print([author_list(listed, layout)], layout)
}

fn title_order(work: Work) -> (filing.Order, filing.Order, Text) {
  first = work.offers[0]
  (first.edition.title.order(), filing.order(first.edition.author), first.code)
}

// The surname decides first, so "Smith, Zadie" is before "Smith Jones, Ann". No author is last.
fn author_order(author: Str) -> (Bool, filing.Order, filing.Order, Text) {
  (author.is_empty(), filing.order(edition.surname(author)), filing.order(author), author)
}

fn author_list(listed: [Work], layout: Layout) -> Section {
  var section = Section("Books by author", layout)
  section.add("", if listed.is_empty() { "No books are available now." } else { instructions })
  section.add("", "")

  by_author = listed.group_by(work => work.shown().key.author).values()
  for written in by_author.sorted_by(group => author_order(group[0].shown().author)) {
    author = written[0].shown().author
    section.add_heading(if author.is_empty() { "No author" } else { author })
    for work in written { add_offers(edit section, work.offers) }
  }

  section
}

// A work's further offers are indented below its first.
fn add_offers(edit section: Section, offers: [Offer]) {
  for at, offer in offers {
    margin = "{offer.code.pad_start(6)}  {if at == 0 { "" } else { "  " }}"
    section.add(margin, describe(offer), stays_with_next: at < offers.size - 1)
  }
}

fn describe(offer: Offer) -> Text {
  var text = offer.edition.title.text + works.tags(offer.edition.key)
  translators = offer.edition.translators.map(name => edition.surname(name))
  if not translators.is_empty() { text += ", translated by {translators.join(" and ")}" }
  if offer.count > 1 { text += " ({offer.count} copies)" }
  text
}
