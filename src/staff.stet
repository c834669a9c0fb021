// The librarian's list, for filling requests. It has every code that was ever given out, since a
// request may come from an old printing.
import ./cart { BookCopy, Books }
import ./codes { Entry, Register }
import ./filing
import ./pages { Layout, Section }
import ./works

const indent = " ".repeat(10)

pub fn print(books: Books, register: Register, layout: Layout) -> Text {
  claim every entry in register.entries { pages.shows(result, entry.code) }

  copies_by_id = Map.of(books.values().flat_map(book => book), each => (each.id, each))
  var section = Section("Staff list: copies by request code", layout)
  if register.entries.is_empty() { section.add("", "No codes have been given out.") }
  for done, entry in register.entries {
    invariant section.codes() == register.entries[..done].map(each => each.code)

    credit = if entry.author.is_empty() { "" } else { " / {entry.author}" }
    name = entry.title + volume_of(entry) + works.tags(entry.key) + credit
    section.add_coded(entry.code, 0, name, stays_with_next: true)

    notes = if books.get(entry.key) is some(book) {
      copy_notes(book, entry.title)
    } else {
      [absence_note(entry, copies_by_id, register)]
    }

    for at, note in notes {
      section.add(indent, note, stays_with_next: at < notes.size - 1)
    }
  }

  pages.print([section], layout)
}

fn volume_of(entry: Entry) -> Text {
  if entry.key.volume.is_empty() { "" } else { ", volume {entry.key.volume}" }
}

fn copy_notes(book: [BookCopy], title: Str) -> List<Text> {
  var notes = List<Text>()
  for (label, is_available) in [("Available", true), ("Out", false)] {
    names = book.filter(each => each.is_available == is_available).map(each => {
      // An edition may have another title on its spine.
      own_title = each.edition.title.text
      if own_title == title { each.id } else { "{each.id} ({own_title})" }
    })

    if not names.is_empty() { notes.push("{label}: {names.join(", ")}") }
  }

  notes
}

fn absence_note(entry: Entry, copies_by_id: Map<Text, BookCopy>, register: Register) -> Text {
  others = successors(entry, copies_by_id).map(each => register.code_of(each.edition.key))
  if not others.is_empty() { return "See {filing.distinct(others).join(", ")}" }

  // This doesn't say that the book is the same, so it's true of a reused number too.
  moves = entry.copies.filter_map(known => {
    now = try copies_by_id.get(known.id)
    "Copy {known.id} is now under {register.code_of(now.edition.key)}."
  })

  if moves.is_empty() { return "No longer on the cart" }
  "Not on the cart as listed. {moves.join(" ")}"
}

// A correction can show that a book is the same as one with another code.
fn successors(entry: Entry, copies_by_id: Map<Text, BookCopy>) -> List<BookCopy> {
  // Staff are never sent from an old code to another book.
  claim every now in result {
    any known in entry.copies { known.id == now.id and codes.is_same_book(entry, known, now) }
  }

  entry.copies.filter_map(known => {
    now = try copies_by_id.get(known.id)
    if codes.is_same_copy(entry, known, now) { now } else { none }
  })
}
