// The librarian's list, for filling requests. It has every code that was ever given out, since a
// request may come from an old printing.
import ./cart { BookCopy, Books }
import ./codes { CopyId, Entry, Register }
import ./edition
import ./pages { Layout, Section }
import ./works

const indent = " ".repeat(10)

pub fn print(books: Books, register: Register, layout: Layout) -> Text {
  var current_codes = Map<CopyId, Text>()
  for key, book in books {
    for each in book { current_codes[codes.copy_id(each)] = register.code_of(key) }
  }

  var section = Section("Staff list: copies by request code", layout)
  if register.entries.is_empty() { section.add("", "No codes have been given out.") }
  for entry in register.entries {
    credit = if entry.author.is_empty() { "" } else { " / {entry.author}" }
    name = entry.title + volume_of(entry) + works.tags(entry.key) + credit
    section.add("{entry.code.pad_start(6)}  ", name, stays_with_next: true)

    notes = if books.get(entry.key) is some(book) {
      copy_notes(book, entry.title)
    } else {
      [absence_note(entry, current_codes)]
    }

    for at, note in notes {
      section.add(indent, note, stays_with_next: at < notes.size - 1)
    }
  }

  pages.print([section], layout)
}

fn volume_of(entry: Entry) -> Text {
  if entry.key.volume.is_empty() { "" } else { ", volume {entry.key.volume}" }
}

fn copy_notes(book: [BookCopy], title: Str) -> List<Text> {
  var notes = List<Text>()
  for (label, is_available) in [("Available", true), ("Out", false)] {
    names = book.filter(each => each.is_available == is_available).map(each => {
      // An edition may have another title on its spine.
      own_title = each.edition.title.text
      if own_title == title { each.id } else { "{each.id} ({own_title})" }
    })

    if not names.is_empty() { notes.push("{label}: {names.join(", ")}") }
  }

  notes
}

// A correction can show that a book is the same as one with another code. A copy with no record
// isn't followed, since its number may have been reused.
fn absence_note(entry: Entry, current_codes: Map<CopyId, Text>) -> Text {
  moved = entry.copies.filter(known => not known.record.is_empty())
  successors = edition.distinct(moved.filter_map(known => current_codes.get(known)))
  if successors.is_empty() { "No longer on the cart" } else { "See {successors.join(", ")}" }
}
