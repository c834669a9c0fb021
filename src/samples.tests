// Helpers for writing records in tests.
import ./edition { Edition }
import ./marc

// Describes the record that has these lines.
pub fn edition_of(lines: [Str]) -> Edition {
  contents = marc.read(lines.join("\n"))
  expect contents.damaged.is_empty()
  Edition.of(contents.records[0]) else panic("the record has a title")
}

// Returns an 008 field, which has the form of the book at position 23 and its language at 35.
pub fn fixed_field(form: Str, language: Str) -> Text {
  "=008  {"990101s1999".pad_end(23, '\\')}{form.pad_end(12, '\\')}{language}\\d"
}
