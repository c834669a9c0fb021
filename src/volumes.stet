// A book's place in a series, and the places that a series has left empty.
import ./filing

// Volumes `first` to `last`, inclusive.
pub data Span { first: u32, last: u32 } where first <= last

// An omnibus spans several volumes. A story numbered 2.5 has the fraction "5", and isn't volume 2.
pub data Volume { span: Span, fraction: Text = "" }

pub spec fn counts_as(volume: Volume?, number: Int) -> Bool {
  volume is some(known) and known.fraction == "" and known.span.first <= number <= known.span.last
}

// Returns the numbers that a volume counts for, if it has any.
pub fn whole_span(volume: Volume?) -> Span? {
  known = try volume
  if known.fraction.is_empty() { known.span } else { none }
}

// `other` is a different number that doesn't start any later, so it may be used in place of
// `volume`.
pub spec fn may_displace(other: Volume?, volume: Volume?) -> Bool {
  other is some(one) and volume is some(two) and one != two and one.span.first <= two.span.first
}

// A book with no number comes after the others.
pub fn reading_order(volume: Volume?) -> (Bool, u32, Text, u32) {
  known = volume else return (true, 0, "", 0)
  (false, known.span.first, known.fraction, known.span.last)
}

pub fn Span.label(self) -> Text {
  if @first == @last { "{@first}" } else { "{@first}-{@last}" }
}

pub fn Volume.label(self) -> Text {
  if @fraction.is_empty() { @span.label() } else { "{@span.label()}.{@fraction}" }
}

const digits = ascii_set("0123456789")

// Reads numbering such as "bk. 3", "v. 1-3", "1 & 2", "#2.5", "book two" or "vol. IV".
pub fn Volume.read(written: Str) -> Volume? {
  text = filing.without_number_commas(written)
  start = text.bytes.find_in(digits) else return spelled_out(text)
  (first, rest) = try leading_number(text[start..])
  if rest.strip_prefix(".") is some(decimals) {
    fraction = decimals[..decimals.skip(0, digits)].trim_end_chars("0")
    return Volume { span: Span { first, last: first }, fraction }
  }

  label = text[..start].trim().lower_ascii()
  Volume { span: Span { first, last: last_of_omnibus(first, rest.lower_ascii(), label) } }
}

const range_joiners: List<Text> = ["-", "–", "—", "to", "through"]
const list_joiners: List<Text> = [", and", ",", "&", "and", "+"]

// A list counts only as far as its numbers run on, since another one may be a year or a part.
fn last_of_omnibus(first: u32, after_first: Str, label: Str) -> u32 {
  if joined_number(after_first, range_joiners, label) is some((end, _)) { return max(first, end) }

  var last = first, rest = after_first
  while joined_number(rest, list_joiners, label) is some((next, after)) and Int(next) - 1 == last {
    last = next
    rest = after
  }

  last
}

// The first number's label may be repeated, as in "v. 1-v. 3".
fn joined_number(text: Str, joiners: [Text], label: Str) -> (u32, Str)? {
  rest = text.trim_start()
  joiner = try joiners.first_where(each => rest.starts_with(each))
  leading_number(rest[joiner.size..].trim_start().trim_prefix(label).trim_start())
}

fn leading_number(text: Str) -> (u32, Str)? {
  end = text.skip(0, digits)
  (try u32.of(try text[..end].parse_digits(10)), text[end..])
}

const cardinals = "one two three four five six seven eight nine ten eleven twelve thirteen"
  + " fourteen fifteen sixteen seventeen eighteen nineteen"

const ordinals = "first second third fourth fifth sixth seventh eighth ninth tenth eleventh"
  + " twelfth thirteenth fourteenth fifteenth sixteenth seventeenth eighteenth nineteenth"

const tens = "twenty thirty forty fifty sixty seventy eighty ninety"

fn spelled_out(text: Str) -> Volume? {
  var words = filing.words(text.replace("#", " "))

  // Here "v." stands for volume, and isn't five, unless it begins an omnibus such as "V-VII".
  if words is ["v", _, ..] {
    after = text.lower_ascii().cut('v').1.map(rest => copy rest.trim_start()) else ""
    if not (range_joiners + list_joiners).any(each => after.starts_with(each)) { words.remove(0) }
  }

  numbers = words.filter_map(word => number_in(word))
  (first, last) = match numbers[..] {
    [only] => (only, only)
    [multiple, ones] if multiple >= 20 and multiple % 10 == 0 and ones < 10 =>
      (multiple + ones, multiple + ones)
    [low, .., high] if low < high and is_omnibus(text, words, numbers) => (low, high)
    else => return none
  }

  Volume { span: Span { first: u32(first), last: u32(last) } }
}

// Says whether spelled-out numbers are a range such as "I-III", or a list such as "one and two".
fn is_omnibus(text: Str, words: [Text], numbers: [Int]) -> Bool {
  named = words.filter(word => word != "and" and not range_joiners.has(word))
  if named.last_items(numbers.size).any(word => number_in(word) is none) { return false }
  if words.has("and") {
    return numbers == List.filled_by(numbers.size, at => numbers[0] + at)
  }

  numbers.size == 2 and range_joiners.any(joiner => text.lower_ascii().contains(joiner))
}

fn number_in(word: Str) -> Int? { number_named(word) else roman_number(word) }

fn number_named(word: Str) -> Int? {
  for names in [cardinals, ordinals] {
    if names.words().list().find(word) is some(at) { return at + 1 }
  }

  (try tens.words().list().find(word)) * 10 + 20
}

// Reads I to XXXIX. With L, C, D and M, ordinary words such as "div" would be numbers too.
fn roman_number(word: Str) -> Int? {
  ones = word.trim_start_chars("x")
  count = word.size - ones.size
  if count > 3 { return none }
  count * 10 + (try ["", "i", "ii", "iii", "iv", "v", "vi", "vii", "viii", "ix"].find(ones))
}

const volume_words: List<Text> = [
  "v", "vol", "vols", "volume", "volumes", "volumen", "tome", "tomo", "pt", "part", "parte", "bk",
  "book", "libro",
]

// Says whether a part of a title that wouldn't otherwise count still tells two volumes apart. This
// knows fewer words than `volume_words`, so "a novel, book 2" doesn't. To add one would change the
// keys that codes are saved under (older_codes.stet).
pub fn ends_with_volume(part: Str) -> Bool {
  filing.words(part) is [.., "vol" | "volume" | "v" | "part" | "pt", number] and is_number(number)
}

// Returns the words of any numbering that ends a title, such as "vol. 2" or "v. 1, part 2 of 3".
pub fn numbering_at_end(title: Str) -> List<Text> {
  words = filing.words(title)
  var start = words.size
  for at, word in reverse words {
    is_label = volume_words.has(word)
    if not (is_label or is_number(word) or word[..] is "and" | "of" | "to") { break }
    if is_label and words.get(at + 1) is some(next) and is_number(next) { start = at }
  }

  copy words[start..]
}

fn is_number(word: Str) -> Bool { Volume.read(word) is not none }

pub spec fn covers(spans: [Span], number: Int) -> Bool {
  any span in spans { span.first <= number <= span.last }
}

// Returns the volumes from 1 to `highest` that aren't in `held`.
pub fn gaps(held: [Span], highest: u32) -> List<Span> {
  claim every number: Int {
    covers(result, number) == (1 <= number <= highest and not covers(held, number))
  }

  sorted = held.sorted_by(each => each.first)

  var found = List<Span>(), next = 1
  for at, span in sorted {
    invariant next >= 1
    invariant every done in sorted[..at] { done.last < next }

    // The gaps so far are all behind us, and none of them touches a volume that is held.
    invariant every gap in found { 1 <= gap.first and gap.last < next and gap.last <= highest }
    invariant every gap in found {
      every any_span in sorted { any_span.last < gap.first or gap.last < any_span.first }
    }

    invariant every number in 1..next {
      number > highest or covers(found, number) or covers(sorted, number)
    }

    if next < span.first and next <= highest {
      found.push(Span { first: u32(next), last: min(span.first - 1, highest) })
    }

    next = max(next, Int(span.last) + 1)
  }

  if next <= highest { found.push(Span { first: u32(next), last: highest }) }
  found
}
