// A book's place in a series, and the places that a series has left empty.
import ./filing

// Volumes `first` to `last`, inclusive.
pub data Span { first: u32, last: u32 } where first <= last

// An omnibus spans several volumes. A story numbered 2.5 has the fraction "5", and isn't volume 2.
pub data Volume { span: Span, fraction: Text = "" }

pub spec fn counts_as(volume: Volume?, number: Int) -> Bool {
  volume is some(known) and known.fraction == "" and known.span.first <= number <= known.span.last
}

// Returns the numbers that a volume counts for, if it has any.
pub fn whole_span(volume: Volume?) -> Span? {
  known = try volume
  if known.fraction.is_empty() { known.span } else { none }
}

// `other` is a different number that doesn't start any later, so it may be used in place of
// `volume`.
pub spec fn may_displace(other: Volume?, volume: Volume?) -> Bool {
  other is some(one) and volume is some(two) and one != two and one.span.first <= two.span.first
}

// A book with no number comes after the others.
pub fn reading_order(volume: Volume?) -> (Bool, u32, Text, u32) {
  known = volume else return (true, 0, "", 0)
  (false, known.span.first, known.fraction, known.span.last)
}

pub fn Span.label(self) -> Text {
  if @first == @last { "{@first}" } else { "{@first}-{@last}" }
}

pub fn Volume.label(self) -> Text {
  if @fraction.is_empty() { @span.label() } else { "{@span.label()}.{@fraction}" }
}

const digits = ascii_set("0123456789")

// Reads numbering such as "bk. 3", "v. 1-3", "#2.5", "book two" or "vol. IV".
pub fn Volume.read(text: Str) -> Volume? {
  start = text.bytes.find_in(digits) else return spelled_out(text)
  (first, rest) = try leading_number(text[start..])
  if rest.strip_prefix(".") is some(decimals) {
    fraction = decimals[..decimals.skip(0, digits)].trim_end_chars("0")
    return Volume { span: Span { first, last: first }, fraction }
  }

  var last = first
  for joiner in ["-", "–"] {
    if rest.trim_start().strip_prefix(joiner) is some(after)
        and leading_number(after.trim_start()) is some((end, _)) {
      last = max(first, end)
    }
  }

  Volume { span: Span { first, last } }
}

fn leading_number(text: Str) -> (u32, Str)? {
  end = text.skip(0, digits)
  (try u32.of(try text[..end].parse_digits(10)), text[end..])
}

const cardinals = "one two three four five six seven eight nine ten eleven twelve thirteen"
  + " fourteen fifteen sixteen seventeen eighteen nineteen"

const ordinals = "first second third fourth fifth sixth seventh eighth ninth tenth eleventh"
  + " twelfth thirteenth fourteenth fifteenth sixteenth seventeenth eighteenth nineteenth"

const tens = "twenty thirty forty fifty sixty seventy eighty ninety"

fn spelled_out(text: Str) -> Volume? {
  var words = filing.words(text)

  // Here "v." stands for volume, and isn't five.
  if words is ["v", _, ..] { words.remove(0) }
  numbers = words.filter_map(word => number_named(word) else roman_number(word))
  number = match numbers[..] {
    [only] => only
    [multiple, ones] if multiple >= 20 and multiple % 10 == 0 and ones < 10 => multiple + ones
    else => return none
  }

  Volume { span: Span { first: u32(number), last: u32(number) } }
}

fn number_named(word: Str) -> Int? {
  for names in [cardinals, ordinals] {
    if names.words().list().find(word) is some(at) { return at + 1 }
  }

  (try tens.words().list().find(word)) * 10 + 20
}

// Reads I to XXXIX. With L, C, D and M, ordinary words such as "div" would be numbers too.
fn roman_number(word: Str) -> Int? {
  ones = word.trim_start_chars("x")
  count = word.size - ones.size
  if count > 3 { return none }
  count * 10 + (try ["", "i", "ii", "iii", "iv", "v", "vi", "vii", "viii", "ix"].find(ones))
}

pub spec fn covers(spans: [Span], number: Int) -> Bool {
  any span in spans { span.first <= number <= span.last }
}

// Returns the volumes from 1 to `highest` that aren't in `held`.
pub fn gaps(held: [Span], highest: u32) -> List<Span> {
  claim every number: Int {
    covers(result, number) == (1 <= number <= highest and not covers(held, number))
  }

  sorted = held.sorted_by(each => each.first)

  var found = List<Span>(), next = 1
  for at, span in sorted {
    invariant next >= 1
    invariant every done in sorted[..at] { done.last < next }

    // The gaps so far are all behind us, and none of them touches a volume that is held.
    invariant every gap in found { 1 <= gap.first and gap.last < next and gap.last <= highest }
    invariant every gap in found {
      every any_span in sorted { any_span.last < gap.first or gap.last < any_span.first }
    }

    invariant every number in 1..next {
      number > highest or covers(found, number) or covers(sorted, number)
    }

    if next < span.first and next <= highest {
      found.push(Span { first: u32(next), last: min(span.first - 1, highest) })
    }

    next = max(next, Int(span.last) + 1)
  }

  if next <= highest { found.push(Span { first: u32(next), last: highest }) }
  found
}
