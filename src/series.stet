// Puts each series in reading order, and works out which of its volumes can't be had.
import ./filing { Title }
import ./mentions { Mention, SeriesKey }
import ./volumes { Span, Volume }
import ./works { Work }

pub data Member { volume: Volume?, work: Work }

// `members` can be requested now. The other volumes under 500 are checked out or missing.
pub type Series {
  pub readonly name: Title,
  pub readonly members: List<Member>,
  checked_out: List<Span>,
  missing: List<Span>,
}
  // No note speaks of a number that may be a year or a stock number.
  claim every span in @missing { span.last < 500 }
  claim every span in @checked_out { span.last < 500 }

// `known` comes from all the records, on the cart or not, which may show that a series goes on.
// A series with no numbers has no known order, and is left out.
pub fn arrange(all_works: [Work], known: [Mention]) -> List<Series> {
  shared_names = mentions.shared_names(known)
  by_series = known.group_by(mention => mention.series_key(shared_names))

  var members = Map<SeriesKey, List<Member>>()
  for work in all_works {
    // If a work's records number it differently, the first mention has the lowest number.
    for key, mentioned in work.series.group_by(mention => mention.series_key(shared_names)) {
      members.get_or_insert(key, []).push(Member { volume: mentioned[0].volume, work })
    }
  }

  members.filter_map((key, owned) => {
    mentioned = by_series.get(key) else panic("a work's series come from the records")
    numbered = mentioned.filter_map(mention => mention.volume?.span)
    if numbered.is_empty() { return none }
    arranged = series_of(mentioned[0].name, owned, numbered)
    if arranged.members.is_empty() { none } else { arranged }
  })
}

spec fn is_volume(member: Member, number: Int) -> Bool {
  member.volume is some(volume)
    and volume.fraction == ""
    and volume.span.first <= number <= volume.span.last
}

// The records give this number, or a higher one that's still under 500.
spec fn is_reached(numbered: [Span], number: Int) -> Bool {
  number >= 1 and any given in number..500 { volumes.covers(numbered, given) }
}

// `numbered` has the numbers that all the donated records give for this series.
fn series_of(name: Title, owned: [Member], numbered: [Span]) -> Series {
  // A volume is called missing exactly if the series reaches it and the cart lacks it.
  claim every number: Int {
    volumes.covers(result.missing, number)
      == (is_reached(numbered, number) and not any member in owned { is_volume(member, number) })
  }

  // Nobody is told to wait for a volume that they could have now, or that will never come back.
  claim every number: Int {
    if volumes.covers(result.checked_out, number) {
      (any member in owned { is_volume(member, number) }) and every member in owned {
        if is_volume(member, number) { member.work.offers.size == 0 }
      }
    }
  }

  // A volume that the series reaches is available, or else is in one of the notes.
  claim every number: Int {
    if is_reached(numbered, number) {
      volumes.covers(result.missing, number)
        or volumes.covers(result.checked_out, number)
        or any member in owned { is_volume(member, number) and member.work.offers.size > 0 }
    }
  }

  // No volume is listed after one with a higher number.
  claim every at in 1..result.members.size {
    if result.members[at].volume is some(later) {
      result.members[at - 1].volume is some(earlier) and earlier.span.first <= later.span.first
    }
  }

  available = owned.filter(member => not member.work.offers.is_empty())
  by_title = available.sorted_by(member => member.work.shown().title.order())
  highest = highest_volume(numbered)
  prove every number: Int { is_reached(numbered, number) == (1 <= number <= highest) }
  missing = volumes.gaps(whole_volumes(owned), highest)
  Series {
    name,
    members: by_title.sorted_by(member => volumes.reading_order(member.volume)),
    checked_out: volumes.gaps(whole_volumes(available) + missing, highest),
    missing,
  }
}

// A higher number may be a year or a publisher's stock number.
const max_volume = 499

// Returns the number that the notes run up to, which is 0 if there's nothing for them to count.
fn highest_volume(numbered: [Span]) -> u32 {
  claim result < 500 and (result == 0 or volumes.covers(numbered, result))
  claim every given in 1..500 {
    if volumes.covers(numbered, given) { given <= result }
  }

  counted = numbered.filter(span => span.first <= max_volume)
  counted.map(span => min(span.last, max_volume)).max() else 0
}

fn whole_volumes(members: [Member]) -> List<Span> {
  claim every number: Int {
    volumes.covers(result, number) == any member in members { is_volume(member, number) }
  }

  members.filter_map(member => {
    volume = try member.volume
    if volume.fraction.is_empty() { volume.span } else { none }
  })
}

// Returns an empty text if no volume is missing or checked out.
pub fn Series.note(self) -> Text {
  var sentences = List<Text>()
  if not @missing.is_empty() { sentences.push("Missing: {listed(@missing)}.") }
  if not @checked_out.is_empty() { sentences.push("Checked out: {listed(@checked_out)}.") }
  sentences.join(" ")
}

fn listed(spans: [Span]) -> Text { spans.map(span => span.label()).join(", ") }
