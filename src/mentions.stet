// What a record says about the series that its book is in.
import ./filing { Title }
import ./marc { Field, Record }
import ./print_size
import ./titles
import ./volumes { Volume }

// `owner` is the key of the series' author. It's none if the record enters the series under its
// title, as catalogers do for one that several authors write.
pub data Mention { name: Title, key: Text, owner: Text?, volume: Volume? }

// Two authors may each have a series of one name. `owner` is none for one that anyone may write.
pub data SeriesKey { name: Text, owner: Text? }

// What a record says of series that only counts if the librarian's corrections call for it: its
// publishers' lines, and a title's numbered part that another number has made needless.
pub data PassedOver { publishers: List<Mention> = [], part: Frozen<Mention>? = none }

// The names of the series that anyone may write.
pub fn shared_names(known: [Mention]) -> Set<Text> {
  claim every name: Text {
    result.has(name) == any mention in known { mention.key == name and mention.owner is none }
  }

  Set.of(known.filter(mention => mention.owner is none).map(mention => mention.key))
}

pub fn Mention.series_key(self, shared: Set<Text>) -> SeriesKey {
  SeriesKey { name: @key, owner: if shared.has(@key) { none } else { @owner } }
}

// The mention is of this series. `shared` has the names of the series that anyone may write.
pub spec fn Mention.is_of(self, series: SeriesKey, shared: Set<Text>) -> Bool {
  @key == series.name and series.owner == if shared.has(@key) { none } else { @owner }
}

// `author` is the key of the book's author.
pub fn in_record(record: Record, author: Str) -> (List<Mention>, PassedOver) {
  var found = record.fields_with(["440", "800", "810", "811", "830"]).map(standard_mention)

  // A 490 has the series as the book prints it, and a first indicator of 1 if another field has
  // its standard name. That one may leave out the number.
  has_standard = not found.is_empty()
  fields = record.fields_with(["490"])
  all_printed = fields.flat_map(field => printed_mentions(field, author))
  for edit standard in found {
    if standard.volume is not none { continue }
    standard.volume =
      all_printed.first_where(each => each.key == standard.key and each.volume is not none)?.volume
  }

  for field in fields {
    printed = printed_mentions(field, author)
    if not has_standard or field.indicators[0] != '1' {
      found.extend(printed)
    } else if found.size == 1 and found[0].volume is none and printed is [only] {
      found[0].volume = only.volume
    }
  }

  var series = List<Mention>(), passed_over = PassedOver { part: numbered_part(record, author) }
  for mention in take found {
    if mention.key.is_empty() { continue }
    if is_publishers(mention.key) {
      passed_over.publishers.push(mention)
    } else {
      series.push(mention)
    }
  }

  if has_no_number(series) and passed_over.part.take() is some(part) { series.push(part) }
  (series, passed_over)
}

pub fn has_no_number(series: [Mention]) -> Bool { series.all(mention => mention.volume is none) }

// Comics often give each volume the series' name as its title, so that only the number tells them
// apart. A first volume is let off, since "Dune" is one book whether or not it's called Dune 1.
pub fn volume_in(record: Record, series_keys: [Text]) -> Text {
  printed = record.fields_with(["490"]).flat_map(field => printed_mentions(field, ""))
  labels = (in_record(record, "").0 + printed).filter_map(mention => {
    is_title = series_keys.has(mention.key) or series_keys.has(mention.printed_key())
    if is_title { mention.volume?.label() } else { none }
  })

  labels.first_where(label => label != "1") else ""
}

fn mention_of(name: Title, owner: Text?, numbering: Str) -> Mention {
  shown = Title { ..name, text: name.text.trim_suffix(" (Series)").trim_suffix(" series") }
  Mention { name: shown, key: name_key(shown), owner, volume: Volume.read(numbering) }
}

pub fn name_key(name: Title) -> Text {
  name.key().trim_suffix(" series").trim_suffix(" novels").trim_suffix(" novel")
}

// A series that the librarian names is spelled as it's typed, and is one whoever wrote its books.
pub fn typed(name: Str, volume: Volume?) -> Mention {
  Mention { name: Title.typed(name), key: typed_key(name), owner: none, volume }
}

// Returns the key that a name from the librarian would have in a record.
pub fn typed_key(name: Str) -> Text { mention_of(Title.typed(name), none, "").key }

// The librarian goes by the catalog, which shows "Los cinco" though its key may be "cinco".
pub fn Mention.printed_key(self) -> Text {
  if @name.nonfiling == 0 { @key } else { typed_key(@name.text) }
}

fn standard_mention(field: Field) -> Mention {
  claim if field.tag == "440" or field.tag == "830" {
    result.name.nonfiling == titles.count_to_skip(field)
  }

  if field.tag[..] is "440" | "830" {
    return mention_of(titles.in_field(field, "anp", field.indicators[1]), none, field.joined("v"))
  }

  name = Title.typed(titles.in_field(field, "tnp", '0').text)
  mention_of(name, filing.key(field.joined("ab")), field.joined("v"))
}

// Each name is followed by its number, in a subfield or else after a semicolon.
fn printed_mentions(field: Field, author: Str) -> List<Mention> {
  var found = List<Mention>()
  for subfield in field.subfields {
    if subfield.code == 'a' {
      (name, numbering) = subfield.text.cut(';')
      found.push(mention_of(Title.typed(filing.display(name)), author, numbering else ""))
    } else if subfield.code == 'v' and not found.is_empty() {
      found[found.size - 1].volume = Volume.read(subfield.text)
    }
  }

  found
}

// A title such as "Maus. 2" is a series statement in itself.
fn numbered_part(record: Record, author: Str) -> Frozen<Mention>? {
  title = try record.field("245")
  numbering = title.joined("n")
  if numbering.is_empty() { return none }
  part = mention_of(titles.in_field(title, "a", title.indicators[1]), author, numbering)
  if part.volume is none { none } else { Frozen.of(part) }
}

// A publisher's line, such as Penguin classics, is numbered but has no reading order.
fn is_publishers(key: Str) -> Bool {
  print_size.says_large_print(key)
    or key.words().any(word => word is "classics" | "editions" | "paperback" | "paperbacks")
}
