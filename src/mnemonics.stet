// MARC text can spell a character by name, as in {dollar}, or by number, as in &#x2019;. An accent
// that's spelled by name comes before its letter, so {acute}e is é.

table character(name: Str) -> Char? {
  "dollar"   => '$'
  "bsol"     => '\\'
  "lcub"     => '{'
  "rcub"     => '}'
  "amp"      => '&'
  "copy"     => '©'
  "reg"      => '®'
  "deg"      => '°'
  "pound"    => '£'
  "middot"   => '·'
  "iexcl"    => '¡'
  "iquest"   => '¿'
  "AElig"    => 'Æ'
  "aelig"    => 'æ'
  "OElig"    => 'Œ'
  "oelig"    => 'œ'
  "Ostrok"   => 'Ø'
  "ostrok"   => 'ø'
  "Lstrok"   => 'Ł'
  "lstrok"   => 'ł'
  "Dstrok"   => 'Đ'
  "dstrok"   => 'đ'
  "THORN"    => 'Þ'
  "thorn"    => 'þ'
  "Ohorn"    => 'Ơ'
  "ohorn"    => 'ơ'
  "Uhorn"    => 'Ư'
  "uhorn"    => 'ư'
  "eth"      => 'ð'
  "szlig"    => 'ß'
  "inodot"   => 'ı'
  "softsign" => 'ʹ'
  "hardsign" => '\u{02ba}'
  "mlrhring" => 'ʼ'
  "mllhring" => 'ʻ'
  else       => none
}

table accent(name: Str) -> Char? {
  "grave"          => '\u{300}'
  "acute"          => '\u{301}'
  "circ"           => '\u{302}'
  "tilde"          => '\u{303}'
  "macr"           => '\u{304}'
  "breve"          => '\u{306}'
  "dot"            => '\u{307}'
  "uml" or "diaer" => '\u{308}'
  "hooka"          => '\u{309}'
  "ring"           => '\u{30a}'
  "dblac"          => '\u{30b}'
  "caron"          => '\u{30c}'
  "dotb"           => '\u{323}'
  "commab"         => '\u{326}'
  "cedil"          => '\u{327}'
  "ogon"           => '\u{328}'
  "llig"           => '\u{fe20}'
  "rlig"           => '\u{fe21}'
  else             => none
}

type Spelling = plain(Char) | accent_for_next(Char)

// Reads a name such as "acute", or one such as "eacute" that includes its letter.
fn spelled_by_name(name: Str) -> List<Spelling>? {
  if character(name) is some(found) { return [:plain(found)] }
  if accent(name) is some(mark) { return [:accent_for_next(mark)] }
  var rest = name
  letter = try rest.next_char()
  [:accent_for_next(try accent(rest)), :plain(letter)]
}

// Returns what the start of `text` spells, and the text after that.
fn next_spelling(text: Str) -> (List<Spelling>, Str)? {
  // No spelling is longer than this, so a text that's full of braces is still read in linear time.
  start = text.first_bytes(12)
  if start.strip_prefix("\{") is some(inside) and inside.cut('}') is (name, some(_)) {
    return (try spelled_by_name(name), text[name.size + 2..])
  }

  (digits, some(_)) = (try start.strip_prefix("&#x")).cut(';') else return none
  code = try u32.of(try digits.parse_digits(16))
  ([:plain(try Char.of(code))], text[digits.size + 4..])
}

// A name that isn't known stays as it was written.
pub fn expand(text: Str) -> Text {
  var expanded = "", accents = "", rest = text
  loop {
    var spellings = List<Spelling>()
    if next_spelling(rest) is some((found, after)) {
      spellings = found
      rest = after
    } else {
      spellings.push(:plain(rest.next_char() else break))
    }

    for spelling in spellings {
      match spelling {
        :accent_for_next(mark) => accents.push_char(mark)
        :plain(letter) => {
          expanded.push_char(letter)
          expanded.add(accents)
          accents.clear()
        }
      }
    }
  }

  expanded
}

expect expand(`Garc{acute}ia M{aacute}rquez`) == "Garci\u{301}a Ma\u{301}rquez"
expect expand(`Vi{dotb}{circ}et`) == "Vie\u{323}\u{302}t"
expect expand(`{dollar}5 Nesb{ostrok}&#x2019;s`) == "$5 Nesbø’s"
expect expand(`{what} {} { &#xD800; &#x`) == `{what} {} { &#xD800; &#x`
