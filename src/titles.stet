// A book's title: how it's shown, and which of its words tell one book from another.
import ./filing { Title }
import ./marc { Field, Record }
import ./mentions
import ./volumes { Volume }

// A subtitle counts, since "Star wars: Outbound flight" isn't "Star wars: Allegiance".
pub data TitleKey { main: Text, subtitle: Text }

// The title that's printed on the book, from its field 245. `essential` is without the words that
// come and go between editions.
pub type Printed { field: read Field, pub readonly shown: Title, essential: Title }

// Which book a record's titles say that it is.
pub data Identity {
  key: TitleKey,
  volume: Text,  // Empty unless the title is just the name of its series.
  has_uniform_title: Bool,
  printed_key: Frozen<TitleKey>?,  // None unless it differs from `key`.
}

// A title's field gives the number of characters to skip in its second indicator.
pub spec fn count_to_skip(field: Field) -> Int {
  if '0' <= field.indicators[1] <= '9' { field.indicators[1] - '0' } else { 0 }
}

// Returns none if the record has no title.
pub fn Printed.of(record: Record) -> Printed? {
  field = try record.field("245")
  main = in_field(field, "anp", field.indicators[1])
  if main.text.is_empty() { return none }

  subtitle = filing.display(field.joined("b"))
  essential_main = essential_title(field, "anp", field.indicators[1])
  Printed {
    field,
    shown: with_subtitle(main, subtitle),
    essential: with_subtitle(essential_main, essential_subtitle(subtitle)),
  }
}

// A book is known by its uniform title, or else by its printed one.
pub fn Identity.of(record: Record, printed: Printed) -> Identity {
  uniform = uniform_title(record, printed.field)
  names = series_names(printed.essential) + series_names(uniform else printed.shown)
  volume = mentions.volume_in(record, names)
  printed_key = key_of(printed.essential)
  key = if uniform is some(title) {
    key_of(title).followed_by(uncounted_numbering(record, printed.field, title, volume))
  } else {
    printed_key.followed_by(version_marks(record))
  }

  Identity {
    key,
    volume,
    has_uniform_title: uniform is not none,
    printed_key: if printed_key == key { none } else { Frozen.of(printed_key) },
  }
}

pub fn key_of(title: Title) -> TitleKey {
  (main, subtitle) = essentials(title.text)
  TitleKey {
    main: Title { ..title, text: main }.key(),
    subtitle: filing.key_without_article(subtitle),
  }
}

fn TitleKey.followed_by(self, words: [Text]) -> TitleKey {
  TitleKey { ..self, main: ([@main] + words).join(" ") }
}

pub fn in_field(field: Field, codes: Str, nonfiling: u8) -> Title {
  parts = field.all(codes).map(part => filing.display(part)).filter(part => not part.is_empty())
  Title { text: parts.join(". "), nonfiling: nonfiling.to_digit(10) else 0 }
}

// Words that don't count end with their subfield, so a volume's number after them still counts.
fn essential_title(take field: Field, codes: Str, nonfiling: u8) -> Title {
  for edit subfield in field.subfields {
    (main, subtitle) = essentials(filing.display(subfield.text))
    subfield.text = "{main}:{subtitle}"
  }

  in_field(field, codes, nonfiling)
}

// Adds the whole subtitle, if any part of it counts.
fn with_subtitle(title: Title, subtitle: Str) -> Title {
  if essential_subtitle(subtitle).is_empty() { return title }
  Title { ..title, text: "{title.text}: {subtitle}" }
}

// Returns the main title and the subtitle, without the words that come and go between editions.
fn essentials(text: Str) -> (Text, Text) {
  (main, subtitle) = text.cut(':')
  (without_alternative(main), subtitle.map(essential_subtitle) else "")
}

// Each part, from one colon to the next, is judged by itself.
fn essential_subtitle(subtitle: Str) -> Text {
  parts = subtitle.split(':').filter_map(part => {
    kept = without_alternative(part)
    is_dropped = filing.words(kept) is ["or", ..] or is_generic(kept)
    if is_dropped and not volumes.ends_with_volume(kept) { none } else { kept }
  })

  parts.join(":")
}

// Leaves off an alternative title, as in ", or, The whale", unless it ends with a volume's number.
fn without_alternative(part: Str) -> Text {
  text = part.replace("; or,", ", or,")
  (before, after) = text.cut_text(", or,")
  if after is none or volumes.ends_with_volume(part) { part } else { before }
}

// These subtitles come and go from one edition to the next.
fn is_generic(subtitle: Str) -> Bool {
  words = filing.words(subtitle)
  match words {
    ["a", "novel", ..] | ["una", "novela"] | ["novela"] | ["stories"] => true
    ["a" | "an", .., "novel" | "mystery" | "thriller" | "memoir"] => not words.has("graphic")
    else => false
  }
}

// Returns the keys of the series whose name would be all that this title says, with or without the
// characters that it skips.
fn series_names(title: Title) -> List<Text> {
  var names = names_as_filed(title)
  if title.has_own_count() { names += names_as_filed(Title.typed(title.text)) }
  names
}

fn names_as_filed(title: Title) -> List<Text> {
  TitleKey { main, subtitle } = key_of(title)
  whole = mentions.name_key(title)
  if names_edition(subtitle) {
    // The series' name may have a colon of its own.
    return [whole, main, mentions.name_key(Title { ..title, text: title.text.cut_last(':').0 })]
  }

  if subtitle[..] is "" | "manga" | "graphic novel" { [whole, main] } else { [whole] }
}

pub fn names_edition(text: Str) -> Bool { filing.words(text) is [.., "edition"] }

fn uniform_field(record: Record) -> read Field? { record.field("130") else record.field("240") }

// The title that catalogers give to all of a work's editions and translations.
fn uniform_title(record: Record, title_field: Field) -> Title? {
  field = try uniform_field(record)
  if is_collective(field) { return none }
  var title =
    essential_title(field, "anps", field.indicators[if field.tag == "130" { 0 } else { 1 }])
  if title.text.is_empty() { return none }

  // The parts of a work that's bound in several volumes may all have the whole work's title. So
  // may the volumes of one part, which have a number and no name.
  if field.all("n").is_empty() and (field.all("p").is_empty() or title_field.all("p").is_empty()) {
    for part in title_field.all("np") { title.text += ". {filing.display(part)}" }
  }

  title
}

// A title such as "Poems. Selections" or "Laws, etc. (Codes)" is given to many different books.
fn is_collective(field: Field) -> Bool {
  filing.words(field.joined("ak")).has("selections")
    or filing.key(field.joined("a").cut('(').0)[..] is "works" | "novels" | "short stories"
      | "poems" | "plays" | "essays" | "correspondence" | "prose works" | "speeches" | "laws etc"
      | "treaties etc"
}

// Returns the words of a "vol. 2" that ends the title or the subtitle, unless the uniform title or
// the series' number, `volume`, already says which volume this is.
fn uncounted_numbering(
  record: Record,
  title_field: Field,
  uniform: Title,
  volume: Str,
) -> List<Text> {
  numbering = title_field.all("ab").flat_map(text => volumes.numbering_at_end(text))
  is_counted = uniform_field(record)?.all("n").is_empty() == false
    or filing.words(uniform.text).ends_with(numbering)
    or (numbering is [_, number] and Volume.read(number)?.label() == volume)
  if is_counted { [] } else { numbering }
}

// A collective title doesn't stand for the book's title, but its version still tells books apart.
// No title's words have parentheses, so selections called "The Bible" aren't taken for a whole one.
fn version_marks(record: Record) -> List<Text> {
  field = record.field("130") else return []
  field.all("s").filter_map(version => {
    key = filing.key(version_name(version))
    if key.is_empty() { none } else { "({key})" }
  })
}

fn version_name(written: Str) -> Text {
  if filing.key(written) == "authorized" { "King James" } else { filing.display(written) }
}

// Returns the parts and the version that readers can't tell from the shown title.
pub fn qualifiers(record: Record, shown: Title) -> List<Text> {
  field = record.field("130") else return []
  title_words = " {filing.words(shown.text).join(" ")} "
  field.subfields.filter(each => each.code is 'p' | 's').filter_map(each => {
    name = if each.code == 's' { version_name(each.text) } else { filing.display(each.text) }
    words = filing.words(name).join(" ")
    if words.is_empty() or title_words.contains(" {words} ") { none } else { name }
  })
}
