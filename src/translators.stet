// Who translated a book, by its record's added names (700) or else by its title page (245 $c).
import unicode
import ./authorship
import ./filing
import ./marc { Field, Record }

// Each name begins with its surname.
pub fn in_record(record: Record) -> List<Text> {
  added = record.fields_with(["700"]).filter(name => is_translator(name, record))
  if not added.is_empty() { return added.map(authorship.name_in) }
  credits_of(record).flat_map(credit => surnames_in(credit))
}

// An older record gives no roles, but its title page says "translated by".
pub fn is_translator(name: Field, record: Record) -> Bool {
  roles = name.joined("e4")
  if not filing.words(roles).is_empty() { return means_translated(roles) }

  last_name = filing.words(authorship.surname(authorship.name_in(name))).last() else return false
  credits_of(record).any(credit => {
    credit.any(word => not is_possessive(word) and filing.words(word).has(last_name))
  })
}

// Returns the words of each of the title page's credits for translating, from "translated" on.
fn credits_of(record: Record) -> List<List<Text>> {
  credits = record.field("245").map(field => filing.tidy(field.joined("c"))) else ""
  credits.split(';').filter_map(credit => {
    words = credit.words().map(word => copy word)
    at = try words.find_where(word => means_translated(word))
    copy words[at..]
  })
}

fn means_translated(text: Str) -> Bool {
  filing.words(text).any(word => {
    word[..] is "tr" | "trl" | "trans" | "trad"
      or ["transl", "traduc", "tradui"].any(stem => word.starts_with(stem))
  })
}

// Reads a credit such as "translated from the Russian by Louise and Aylmer Maude, with notes".
fn surnames_in(credit: [Text]) -> List<Text> {
  by = if credit is [_, "de", name, ..] and is_capitalized(name) {
    1
  } else {
    credit.find_where(word => word[..] is "by" | "por" | "par") else return []
  }

  var names: List<List<Text>> = [[]]
  for word in credit[by + 1..] {
    if word[..] is "de" | "del" | "la" | "van" | "von" | "der" { continue }
    if word[..] is "and" | "&" | "y" | "et" {
      names.push([])
      continue
    }

    if not is_capitalized(word) { break }

    // Any punctuation but an initial's period ends the names.
    bare = filing.display(word.replace("]", ""))
    names[names.size - 1].push(bare)
    if bare != word { break }
  }

  // A single word before "and" is a first name.
  names.retain(name => not name.is_empty())
  var surnames = List<Text>()
  for at, name in names {
    if name.any(word => is_possessive(word)) { continue }
    if name.size > 1 or at == names.size - 1 { surnames.push(name[name.size - 1]) }
  }

  surnames
}

// Such a word is no surname, and nor is the rest of a phrase like "His Majesty's Special Command".
fn is_possessive(word: Str) -> Bool {
  bare = unicode.split_suffix_where(word, c => not unicode.is_letter(c)).0.lower_ascii()
  ["'s", "’s", "ʼs"].any(ending => bare.ends_with(ending))
}

fn is_capitalized(word: Str) -> Bool { word.first_chars(1).chars.all(unicode.is_upper) }
