// What a record says about a book, and which editions are the same book to a reader.
import ./authorship
import ./filing { Title }
import ./language
import ./marc { Record }
import ./mentions { Mention, PassedOver }
import ./print_size { Sign }
import ./subjects
import ./titles { Identity, Printed, TitleKey }
import ./translators

// Editions with equal keys can stand in for each other, and so share a request code. A key depends
// on one record alone, so that it doesn't change as other books come and go.
pub data BookKey {
  author: Text,
  title: Text,
  subtitle: Text = "",
  volume: Text = "",  // Empty unless the title is just the name of its series.
  languages: List<Text>,
  translators: List<Text> = [],
  is_large_print: Bool = false,
}

pub data Edition {
  key: BookKey,
  author: Text,  // Empty if the book has none.
  title: Title,
  qualifiers: List<Text> = [],  // The parts and the version that readers can't tell from the title.
  has_uniform_title: Bool = false,
  printed_title: Frozen<TitleKey>? = none,  // The key of its 245, if `key` has another.
  is_typed: Bool = false,  // True if it's from the inventory, for want of a record.
  large_print_signs: Frozen<List<Sign>>? = none,  // The record's, which a row may overrule.
  translators: List<Text> = [],
  series: List<Mention> = [],
  passed_over: PassedOver = PassedOver {},
  subjects: List<Text> = [],
}

// Returns none if the record has no title.
pub fn Edition.of(record: Record) -> Edition? {
  claim if result is some(described) {
    any field in record.fields {
      field.tag == "245" and described.title.nonfiling == titles.count_to_skip(field)
    }
  }

  printed = try Printed.of(record)
  identity = Identity.of(record, printed)
  author = authorship.in_record(record)
  translated_by = translators.in_record(record)
  (series, passed_over) = mentions.in_record(record, filing.key(author))
  signs = print_size.signs_in(record)
  Edition {
    key: BookKey {
      author: filing.key(author),
      title: identity.key.main,
      subtitle: identity.key.subtitle,
      volume: identity.volume,
      languages: language.in_record(record),
      translators: filing.distinct(translated_by.map(name => filing.key(authorship.surname(name)))),
      is_large_print: not signs.is_empty(),
    },
    author,
    title: printed.shown,
    qualifiers: titles.qualifiers(record, printed.shown),
    has_uniform_title: identity.has_uniform_title,
    printed_title: identity.printed_key,
    large_print_signs: if signs.is_empty() { none } else { Frozen.of(signs) },
    translators: translated_by,
    series,
    passed_over,
    subjects: subjects.in_record(record),
  }
}

// Describes a book that has no record, from what the librarian typed.
pub fn Edition.typed(typed_author: Str, typed_title: Str) -> Edition {
  author = authorship.without_years(typed_author)
  title = Title.typed(typed_title)
  TitleKey { main, subtitle } = titles.key_of(title)
  key = BookKey { author: filing.key(author), title: main, subtitle, languages: [language.english] }

  Edition { key, author, title, is_typed: true }
}
