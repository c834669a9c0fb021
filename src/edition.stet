// What a record says about a book, and which editions are the same book to a reader.
import ./authorship
import ./filing { Title }
import ./language
import ./marc { Field, Record }
import ./mentions { Mention, PassedOver }
import ./print_size { Sign }
import ./subjects
import ./translators
import ./volumes { Volume }

// Editions with equal keys can stand in for each other, and so share a request code. A key depends
// on one record alone, so that it doesn't change as other books come and go.
pub data BookKey {
  author: Text,
  title: Text,
  subtitle: Text = "",
  volume: Text = "",  // Empty unless the title is just the name of its series.
  languages: List<Text>,
  translators: List<Text> = [],
  is_large_print: Bool = false,
}

pub data Edition {
  key: BookKey,
  author: Text,  // Empty if the book has none.
  title: Title,
  qualifiers: List<Text> = [],  // The parts and the version that readers can't tell from the title.
  has_uniform_title: Bool = false,
  printed_title: Frozen<(Text, Text)>? = none,  // The keys of 245's two parts, if `key` has others.
  is_typed: Bool = false,  // True if it's from the inventory, for want of a record.
  large_print_signs: List<Sign> = [],  // The record's, though the inventory may overrule `key`.
  translators: List<Text> = [],
  series: List<Mention> = [],
  passed_over: PassedOver = PassedOver {},
  subjects: List<Text> = [],
}

// A title's field gives the number of characters to skip in its second indicator.
pub spec fn count_to_skip(field: Field) -> Int {
  if '0' <= field.indicators[1] <= '9' { field.indicators[1] - '0' } else { 0 }
}

// Returns none if the record has no title.
pub fn Edition.of(record: Record) -> Edition? {
  claim if result is some(described) {
    any field in record.fields {
      field.tag == "245" and described.title.nonfiling == count_to_skip(field)
    }
  }

  title_field = try record.field("245")
  main_title = title_in(title_field, "anp", title_field.indicators[1])
  if main_title.text.is_empty() { return none }

  subtitle = filing.display(title_field.joined("b"))
  title = with_subtitle(main_title, subtitle)
  compared = with_subtitle(
    compared_title(title_field, "anp", title_field.indicators[1]),
    essentials(":{subtitle}").1,
  )

  uniform = uniform_title(record, title_field)
  printed = title_keys(compared)
  (title_key, subtitle_key) = uniform.map(each => title_keys(each)) else printed
  volume = mentions.volume_in(record, series_names(compared) + series_names(uniform else title))
  uncounted = uniform.map(each => uncounted_numbering(record, title_field, each, volume))
    else version_marks(record)
  whole_key = ([title_key] + uncounted).join(" ")
  author = authorship.in_record(record)
  translated_by = translators.in_record(record)
  (series, passed_over) = mentions.in_record(record, filing.key(author))
  large_print_signs = print_size.signs_in(record)
  Edition {
    key: BookKey {
      author: filing.key(author),
      title: whole_key,
      subtitle: subtitle_key,
      volume,
      languages: language.in_record(record),
      translators: filing.distinct(translated_by.map(name => filing.key(authorship.surname(name)))),
      is_large_print: not large_print_signs.is_empty(),
    },
    author,
    title,
    qualifiers: qualifiers_of(record, title),
    has_uniform_title: uniform is not none,
    printed_title: if printed == (whole_key, subtitle_key) { none } else { Frozen.of(printed) },
    large_print_signs,
    translators: translated_by,
    series,
    passed_over,
    subjects: subjects.in_record(record),
  }
}

// Describes a book that has no record, from what the librarian typed.
pub fn Edition.typed(typed_author: Str, typed_title: Str) -> Edition {
  author = authorship.without_years(typed_author)
  title = Title.typed(typed_title)
  (title_key, subtitle) = title_keys(title)
  key = BookKey {
    author: filing.key(author),
    title: title_key,
    subtitle,
    languages: [language.english],
  }

  Edition { key, author, title, is_typed: true }
}

pub fn title_in(field: Field, codes: Str, nonfiling: u8) -> Title {
  parts = field.all(codes).map(part => filing.display(part)).filter(part => not part.is_empty())
  Title { text: parts.join(". "), nonfiling: nonfiling.to_digit(10) else 0 }
}

// Words that don't count end with their subfield, so a volume's number after them still counts.
fn compared_title(take field: Field, codes: Str, nonfiling: u8) -> Title {
  for edit subfield in field.subfields {
    (main, subtitle) = essentials(filing.display(subfield.text))
    subfield.text = "{main}:{subtitle}"
  }

  title_in(field, codes, nonfiling)
}

fn with_subtitle(title: Title, subtitle: Str) -> Title {
  if essentials(":{subtitle}").1.is_empty() { return title }
  Title { ..title, text: "{title.text}: {subtitle}" }
}

// A subtitle counts, since "Star wars: Outbound flight" isn't "Star wars: Allegiance".
fn title_keys(title: Title) -> (Text, Text) {
  (main, subtitle) = essentials(title.text)
  (Title { ..title, text: main }.key(), filing.key_without_article(subtitle))
}

// Returns the main title and the subtitle, without the words that come and go between editions.
// Each part, from one colon to the next, is judged by itself.
fn essentials(text: Str) -> (Text, Text) {
  parts = text.split(':').list()
  subtitle = parts[1..].filter_map(part => {
    kept = without_alternative(part)
    is_dropped = filing.words(kept) is ["or", ..] or is_generic(kept)
    if is_dropped and not ends_with_number(kept) { none } else { kept }
  })

  (without_alternative(parts[0]), subtitle.join(":"))
}

// Leaves off an alternative title, such as ", or, The whale".
fn without_alternative(part: Str) -> Text {
  text = part.replace("; or,", ", or,")
  (before, after) = text.cut_text(", or,")
  if after is none or ends_with_number(part) { part } else { before }
}

// Words that end with a volume's number do tell two books apart.
fn ends_with_number(part: Str) -> Bool {
  filing.words(part) is [.., "vol" | "volume" | "v" | "part" | "pt", number]
    and Volume.read(number) is not none
}

// Returns the keys of the series whose name would be all that this title says, with or without the
// characters that it skips.
fn series_names(title: Title) -> List<Text> {
  var names = names_as_filed(title)
  if title.has_own_count() { names += names_as_filed(Title.typed(title.text)) }
  names
}

fn names_as_filed(title: Title) -> List<Text> {
  (main, subtitle) = title_keys(title)
  whole = mentions.name_key(title)
  if names_edition(subtitle) {
    // The series' name may have a colon of its own.
    return [whole, main, mentions.name_key(Title { ..title, text: title.text.cut_last(':').0 })]
  }

  if subtitle[..] is "" | "manga" | "graphic novel" { [whole, main] } else { [whole] }
}

pub fn names_edition(text: Str) -> Bool { filing.words(text) is [.., "edition"] }

// These subtitles come and go from one edition to the next.
fn is_generic(subtitle: Str) -> Bool {
  words = filing.words(subtitle)
  match words {
    ["a", "novel", ..] | ["una", "novela"] | ["novela"] | ["stories"] => true
    ["a" | "an", .., "novel" | "mystery" | "thriller" | "memoir"] => not words.has("graphic")
    else => false
  }
}

fn uniform_field(record: Record) -> read Field? { record.field("130") else record.field("240") }

// The title that catalogers give to all of a work's editions and translations.
fn uniform_title(record: Record, title_field: Field) -> Title? {
  field = try uniform_field(record)
  if is_collective(field) { return none }
  var title =
    compared_title(field, "anps", field.indicators[if field.tag == "130" { 0 } else { 1 }])
  if title.text.is_empty() { return none }

  // The parts of a work that's bound in several volumes may all have the whole work's title. So
  // may the volumes of one part, which have a number and no name.
  if field.all("n").is_empty() and (field.all("p").is_empty() or title_field.all("p").is_empty()) {
    for part in title_field.all("np") { title.text += ". {filing.display(part)}" }
  }

  title
}

// Returns the words of a "vol. 2" that ends the title or the subtitle, unless the uniform title or
// the series' number, `volume`, already says which volume this is.
fn uncounted_numbering(
  record: Record,
  title_field: Field,
  uniform: Title,
  volume: Str,
) -> List<Text> {
  numbering = title_field.all("ab").flat_map(text => volumes.numbering_at_end(text))
  is_counted = uniform_field(record)?.all("n").is_empty() == false
    or filing.words(uniform.text).ends_with(numbering)
    or (numbering is [_, number] and Volume.read(number)?.label() == volume)
  if is_counted { [] } else { numbering }
}

fn qualifiers_of(record: Record, shown: Title) -> List<Text> {
  field = record.field("130") else return []
  title_words = " {filing.words(shown.text).join(" ")} "
  field.subfields.filter(each => each.code is 'p' | 's').filter_map(each => {
    name = if each.code == 's' { version_name(each.text) } else { filing.display(each.text) }
    words = filing.words(name).join(" ")
    if words.is_empty() or title_words.contains(" {words} ") { none } else { name }
  })
}

fn version_name(written: Str) -> Text {
  if filing.key(written) == "authorized" { "King James" } else { filing.display(written) }
}

// A collective title doesn't stand for the book's title, but its version still tells books apart.
// No title's words have parentheses, so selections called "The Bible" aren't taken for a whole one.
fn version_marks(record: Record) -> List<Text> {
  field = record.field("130") else return []
  field.all("s").filter_map(version => {
    key = filing.key(version_name(version))
    if key.is_empty() { none } else { "({key})" }
  })
}

// A title such as "Poems. Selections" or "Laws, etc. (Codes)" is given to many different books.
fn is_collective(field: Field) -> Bool {
  filing.words(field.joined("ak")).has("selections")
    or filing.key(field.joined("a").cut('(').0)[..] is "works" | "novels" | "short stories"
      | "poems" | "plays" | "essays" | "correspondence" | "prose works" | "speeches" | "laws etc"
      | "treaties etc"
}
