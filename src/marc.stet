// Reads catalog records in MARC text form. These are the same line in two common styles:
//
//     =245  14$aThe hobbit /$cJ.R.R. Tolkien.
//     245 14 $a The hobbit / $c J.R.R. Tolkien.
import ./mnemonics

pub data Subfield { code: Char, text: Text }

// A blank indicator is a space.
pub data Field { tag: Text, indicators: [u8; 2], subfields: List<Subfield> }

// `controls` has the fields 001 to 009, which have no indicators or subfields. A record may have
// several 007s, one for each physical form, and those are in `forms`.
pub data Record {
  line: Int,
  controls: Map<Text, Text> = Map(),
  forms: List<Text> = [],
  fields: List<Field> = [],
}

pub table Damage | message: Str {
  not_utf8       | "the line isn't UTF-8"
  no_tag         | "the line doesn't begin with a tag"
  no_subfields   | "the field has no subfields"
  bad_indicators | "the field doesn't have two indicators"
  run_together   | "two records have no blank line between them"
}

pub data Damaged { line: Int, damage: Damage }
pub data ParsedFile { records: List<Record> = [], damaged: List<Damaged> = [] }

// One field as it was written, with any indented lines that continue it.
data Line { number: Int, bytes: List<u8> }

// A damaged record is left out whole, since its bad line could be the one that says "large print".
pub fn read(file: [u8]) -> ParsedFile {
  var parsed = ParsedFile {}
  for lines in split_records(file) {
    record = parse_record(lines) catch damaged {
      parsed.damaged.push(damaged)
      continue
    }

    parsed.records.push(record)
  }

  parsed
}

// A record ends at a blank line or at the next leader.
fn split_records(file: [u8]) -> List<List<Line>> {
  var records = List<List<Line>>(), lines = List<Line>(), number = 0
  for raw in file.split('\n') {
    number += 1

    // Files that were joined together can have a byte-order mark on any line.
    line = raw.strip_prefix("\u{feff}") else raw
    content = line.trim()
    if content.is_empty() or is_leader(line) {
      if not lines.is_empty() { records.push(lines.take()) }
    } else if line[0].is_space() and not lines.is_empty() {
      lines[lines.size - 1].bytes.extend(concat([" ", content]))
    } else {
      lines.push(Line { number, bytes: copy content })
    }
  }

  if not lines.is_empty() { records.push(lines) }
  records
}

// Some programs give the leader no tag. It then begins with the record's length, in five digits,
// and letters for its status and type, where a field such as "24510$a..." has a marker.
fn is_leader(line: [u8]) -> Bool {
  tagged = line.strip_prefix("=") else line
  ["LDR", "LEADER", "000 "].any(tag => tagged.starts_with(tag))
    or (line.trim().size == 24
      and line.skip(0, digits) == 5
      and line[5..7].all(byte => byte.is_letter() or byte is ' ' | '\\'))
}

fn parse_record(lines: [Line]) -> Record {
  var record = Record { line: lines[0].number }
  for line in lines {
    record.add_line(line.bytes) catch damage { fail Damaged { line: line.number, damage } }
  }

  record
}

fn Record.add_line(edit self, bytes: [u8]) {
  line = bytes.utf8() else fail Damage.not_utf8
  tagged = line.trim_prefix("=")
  tag = tagged.slice(0, 3) else fail Damage.no_tag
  rest = tagged[3..]
  if not tag.bytes.all(byte => byte is '0'..='9' | 'A'..='Z') { fail Damage.no_tag }

  // A tag with letters in it is one library system's own.
  if not tag.bytes.all(byte => byte.is_digit()) { return }
  if (tag == "001" and @controls.has(tag)) or (tag == "245" and @field(tag) is not none) {
    fail Damage.run_together
  }

  gap = if line.starts_with("=") and rest.starts_with("  ") { "  " } else { " " }
  body = rest.trim_prefix(gap)
  if tag == "007" {
    @forms.push(body.trim_start())
  } else if tag.starts_with("00") {
    @controls[tag] = if tag == "008" { lined_up(body) } else { body.trim_start() }
  } else {
    @fields.push(parse_field(tag, body))
  }
}

// An 008 is read by position, but spaces before it may be layout or blanks. It begins with a date
// of six digits, and then has a letter and a year. Without those, six spaces or more are blanks.
fn lined_up(fixed: Str) -> Text {
  text = fixed.trim_start()
  if text.skip(0, digits) == 6 { return text }
  if text.bytes is ['a'..='z' | '|', ..] and text.skip(1, digits) >= 5 { return "      {text}" }
  if fixed.size - text.size < 6 { text } else { fixed }
}

const digits = ascii_set("0123456789")

fn parse_field(tag: Str, body: Str) -> Field {
  marker = ["$", "|", "‡", "ǂ"]
      .filter(mark => body.contains(mark))
      .min_by(mark => { body.cut_text(mark).0.size })
    else fail Damage.no_subfields

  pieces = body.split_text(marker)
  var subfields = List<Subfield>()
  for piece in pieces[1..] {
    var text = piece
    code = text.next_char() else ' '
    if is_subfield(tag, code, text) or (subfields.is_empty() and code.is_digit()) {
      subfields.push(Subfield { code, text })
    } else {
      if subfields.is_empty() { fail Damage.no_subfields }
      subfields[subfields.size - 1].text += "{marker}{piece}"
    }
  }

  for edit subfield in subfields { subfield.text = mnemonics.expand(subfield.text.trim()) }
  Field { tag, indicators: parse_indicators(pieces[0]), subfields }
}

// A title's only numbered subfields are links, such as "$6880-01" and "$81\c". So the dollar sign
// in "The $64 tomato" is part of its text.
fn is_subfield(tag: Str, code: Char, text: Str) -> Bool {
  if tag != "245" or not code.is_digit() { return code is 'a'..='z' | '0'..='9' }
  (code == '6' and text.trim().starts_with("880-")) or (code == '8' and text.has('\\'))
}

// Where a blank is written as a space, the other indicator is known by its position.
fn parse_indicators(written: Str) -> [u8; 2] {
  var pair: [u8; 2] = match written.trim().bytes {
    [] => [' ', ' ']
    [only] => if written.starts_with(" ") { [' ', only] } else { [only, ' '] }
    [first, second] | [first, ' ', second] => [first, second]
    else => fail Damage.bad_indicators
  }

  for edit indicator in pair {
    if indicator is '\\' | '#' | '_' { indicator = ' ' }
  }

  pair
}

pub fn Record.field(self, tag: Str) -> read Field? {
  @fields.first_where(field => field.tag == tag)
}

// Returns the fields that have any of these tags, in the record's order.
pub fn Record.fields_with(self, tags: [Str]) -> List<Field> {
  @fields.filter(field => tags.any(tag => tag == field.tag))
}

// Returns the text of each subfield whose code is one of the characters in `codes`.
pub fn Field.all(self, codes: Str) -> List<Text> {
  @subfields.filter(each => codes.chars.any(code => code == each.code)).map(each => each.text)
}

pub fn Field.joined(self, codes: Str) -> Text { @all(codes).join(" ") }
