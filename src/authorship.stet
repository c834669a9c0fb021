// Who wrote a book, by its record or as the librarian typed it.
import ./filing
import ./marc { Field, Record }
import ./translators { is_translator }

// An anthology goes under its first editor, but a work that's known by its title has no author.
pub fn in_record(record: Record) -> Text {
  if record.fields_with(["100", "110", "111"]) is [main, ..] { return name_in(main) }
  if record.field("130") is not none { return "" }
  others = record.fields_with(["700"]).filter(field => not is_translator(field, record))
  (others.first_where(may_be_editor) else others.first()).map(name_in) else ""
}

// An older record gives no roles. A name with a title ($t) is the author of a piece in the book.
fn may_be_editor(name: Field) -> Bool {
  roles = name.all("e4")
  name.all("t").is_empty() and (roles.is_empty() or roles.any(role => means_editor(role)))
}

fn means_editor(role: Str) -> Bool {
  words = filing.words(role)
  words is not ["author", "of", ..]
    and words.any(
      word => word[..] is "editor" | "ed" | "edt" | "compiler" | "comp" | "com" | "author" | "aut"
    )
}

// Dates are left out, since one library's "King, Stephen, 1947-" is another's "King, Stephen".
pub fn name_in(field: Field) -> Text { filing.display(field.joined("ab")) }

pub fn surname(name: Str) -> Str { name.cut(',').0 }

// Leaves out the years that end a typed author, as in "King, Stephen, 1947-".
pub fn without_years(author: Str) -> Str {
  (name, last) = author.trim_end_chars(name_ends).cut_last(',')
  years = last else return author
  numbers = filing.words(years)
  if name.is_blank() or not numbers.all(word => word.bytes.all(byte => byte.is_digit())) {
    return author
  }

  // By itself, a shorter number may be part of the name.
  are_years = match numbers {
    [year] => year.size == 4
    [born, died] => 3 <= born.size <= 4 and died.size <= 4
    else => false
  }

  if are_years { name.trim_end_chars(name_ends) } else { author }
}

const name_ends = ascii_set(" ,")
