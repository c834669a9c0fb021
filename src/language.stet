// Languages, by their MARC codes. One that isn't in this table is known by what the record calls
// it.
import ./filing
import ./marc { Field, Record }

pub const english = "eng"

const names: Map<Text, Text> = Map.of_pairs([
  ("amh", "Amharic"),
  ("ara", "Arabic"),
  ("arm", "Armenian"),
  ("ben", "Bengali"),
  ("bur", "Burmese"),
  ("chi", "Chinese"),
  ("cze", "Czech"),
  ("dan", "Danish"),
  ("dut", "Dutch"),
  ("eng", "English"),
  ("fre", "French"),
  ("ger", "German"),
  ("gre", "Greek"),
  ("hat", "Haitian Creole"),
  ("heb", "Hebrew"),
  ("hin", "Hindi"),
  ("hmn", "Hmong"),
  ("hun", "Hungarian"),
  ("ita", "Italian"),
  ("jpn", "Japanese"),
  ("khm", "Khmer"),
  ("kor", "Korean"),
  ("lao", "Lao"),
  ("lat", "Latin"),
  ("nav", "Navajo"),
  ("nor", "Norwegian"),
  ("pan", "Panjabi"),
  ("per", "Persian"),
  ("pol", "Polish"),
  ("por", "Portuguese"),
  ("rum", "Romanian"),
  ("rus", "Russian"),
  ("som", "Somali"),
  ("spa", "Spanish"),
  ("swa", "Swahili"),
  ("swe", "Swedish"),
  ("tgl", "Tagalog"),
  ("tha", "Thai"),
  ("tur", "Turkish"),
  ("ukr", "Ukrainian"),
  ("urd", "Urdu"),
  ("vie", "Vietnamese"),
])

pub fn is_known(code: Str) -> Bool { names.has(code) }

pub fn name(code: Str) -> Text { names.get(code) else code }

pub fn in_record(record: Record) -> List<Text> {
  coded = record.fields_with(["041"]).filter(field => field.indicators[1] != '7')
  fixed = record.controls.get("008") else ""
  sources = [
    coded.flat_map(coded_languages),
    record.fields_with(["130", "240"]).flat_map(field => from_names(field.joined("l"))),
    in_place(fixed),
    at_end_of(fixed),
  ]

  filing.distinct(sources.first_where(codes => not codes.is_empty()) else [english])
}

// Before there was a $h for it, a translation's 041 ran the original's code on after its own.
fn coded_languages(field: Field) -> List<Text> {
  only_first = field.indicators[0] == '1' and field.all("h").is_empty()
  field.all("a").flat_map(codes => from_codes(codes, only_first))
}

fn in_place(fixed: Str) -> List<Text> { from_codes(fixed.slice(35, 38) else "") }

// Once an 008's runs of blanks are gone, any letter may have slid to any position.
pub fn has_lost_spaces(fixed: Str) -> Bool {
  in_place(fixed).is_empty()
    and not at_end_of(fixed).is_empty()
    and not fixed.replace("\\", " ").contains("  ")
}

// Reads codes that may be run together, as in "engspa". A blank or "und" says nothing.
fn from_codes(text: Str, only_first: Bool = false) -> List<Text> {
  var letters = text.lower_ascii().bytes.filter(byte => byte.is_letter())
  if only_first { letters.truncate(3) }
  letters.chunks(3)
    .map(code => code.utf8_lossy())
    .filter(code => { code.size == 3 and code != "und" and code != "zxx" })
}

// Finds a known code in an 008's last five characters. "beng" has two, but is a biography in
// English, since only the letters for a changed record and for its source can follow a language.
fn at_end_of(fixed: Str) -> List<Text> {
  end = fixed[fixed.first_chars(max(fixed.char_count() - 5, 0)).size..].lower_ascii()
  var found = List<(Bool, Text)>()
  for at in 0..end.size {
    if end.slice(at, at + 3) is some(code) and names.has(code) {
      has_stray_letter = end[at + 3..].bytes.any(c => c.is_letter() and not "cdorsux".has(c))
      found.push((has_stray_letter, code))
    }
  }

  found.sorted_by(each => each.0).first_items(1).map(each => each.1)
}

// Reads names or codes, as in "Spanish." or "English & Spanish".
pub fn from_names(text: Str) -> List<Text> {
  joined = filing.words(text.replace(",", "&")).join(" ")
  joined.split_text(" and ").filter(each => not each.is_empty()).map(written => {
    for code, known in names {
      if known.lower_ascii() == written { return code }
    }

    written
  })
}

expect from_codes("engSPA") == ["eng", "spa"]
expect from_codes(each("", "   ", `\\\`, "|||", "und")).is_empty()
expect from_names("English & Haitian Creole.") == ["eng", "hat"]
expect from_names("spa, Klingon") == ["spa", "klingon"]
expect from_names("").is_empty()
expect name("spa") == "Spanish" and name("tlh") == "tlh"
