// Whether a book is in large print, and where its record says so.
import ./donations
import ./filing
import ./language
import ./marc { Record }

// A place in which a record says that its book is in large print.
pub type Sign = fixed_field | physical_form | note | every_isbn | subfield(tag: Text, code: Char)

// Returns an empty list if the book is in regular print.
pub fn signs_in(record: Record) -> List<Sign> {
  var signs = List<Sign>()
  fixed = record.controls.get("008") else ""
  if fixed.slice(23, 24) == "d" and not language.has_lost_spaces(fixed) { signs.push(:fixed_field) }
  if record.forms.any(form => form.starts_with("tb")) { signs.push(:physical_form) }
  if record.fields_with(["500"]).any(note => says_only_large_print(note.joined("a"))) {
    signs.push(:note)
  }

  isbns = donations.isbns_in(record)
  if not isbns.is_empty() and isbns.all((_, is_marked) => is_marked) { signs.push(:every_isbn) }

  for field in record.fields {
    for each in field.subfields {
      if tells_print_size(field.tag, each.code) and says_large_print(each.text) {
        signs.push(:subfield(field.tag, each.code))
      }
    }
  }

  signs
}

// Says whether a record may say in this subfield that its book is in large print.
fn tells_print_size(tag: Str, code: Char) -> Bool {
  match tag {
    "245" => code == 'h'
    "250" => code is 'a' | 'b'
    "300" => code is 'a' | 'b' | 'c'
    "340" => code == 'n'
    "440" | "490" | "800" | "810" | "811" | "830" => true  // These are series.
    else => tag.starts_with("6")                           // These are subjects.
  }
}

const large_print_phrases: List<Text> = [
  "large print", "larger print", "lg print", "giant print", "large type", "lg type", "letra grande",
]

pub fn says_large_print(text: Str) -> Bool {
  words = filing.words(text).join(" ")
  large_print_phrases.any(phrase => words.contains(phrase))
}

// A note that says more may be about another edition. What follows a dash is where it's quoted
// from.
fn says_only_large_print(note: Str) -> Bool {
  words = filing.words(note.cut_text("--").0).join(" ")
  large_print_phrases.has(words.trim_suffix(" edition").trim_suffix(" ed"))
}
