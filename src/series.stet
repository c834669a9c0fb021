// Puts each series in reading order, and works out which of its volumes can't be had.
import ./filing { Title }
import ./mentions { Mention, SeriesKey }
import ./volumes { Span, Volume }
import ./works { Work }

pub data Member { volume: Volume?, work: Work }

// `members` can be requested now. The other volumes are checked out or missing.
pub data Series { name: Title, members: List<Member>, checked_out: List<Span>, missing: List<Span> }

// `known` comes from all the records, on the cart or not, which may show that a series goes on.
// A series with no numbers has no known order, and is left out.
pub fn arrange(all_works: [Work], known: [Mention]) -> List<Series> {
  shared_names = mentions.shared_names(known)
  by_series = known.group_by(mention => mention.series_key(shared_names))

  var members = Map<SeriesKey, List<Member>>()
  for work in all_works {
    // If a work's records number it differently, the first mention has the lowest number.
    for key, mentioned in work.series.group_by(mention => mention.series_key(shared_names)) {
      members.get_or_insert(key, []).push(Member { volume: mentioned[0].volume, work })
    }
  }

  members.filter_map((key, owned) => {
    mentioned = by_series.get(key) else panic("a work's series come from the records")
    highest = try mentioned.filter_map(mention => mention.volume?.span.last).max()
    arranged = series_of(mentioned[0].name, owned, highest)
    if arranged.members.is_empty() { none } else { arranged }
  })
}

spec fn is_volume(member: Member, number: Int) -> Bool {
  member.volume is some(volume)
    and volume.fraction == ""
    and volume.span.first <= number <= volume.span.last
}

fn series_of(name: Title, owned: [Member], highest: u32) -> Series {
  // A volume is called missing exactly if the cart lacks it.
  claim every number in 1..=Int(highest) {
    volumes.covers(result.missing, number) == not any member in owned { is_volume(member, number) }
  }

  // Nobody is told to wait for a volume that they could have now, or that will never come back.
  claim every number: Int {
    if volumes.covers(result.checked_out, number) {
      (any member in owned { is_volume(member, number) }) and every member in owned {
        if is_volume(member, number) { member.work.offers.size == 0 }
      }
    }
  }

  // No volume is listed after one with a higher number.
  claim every at in 1..result.members.size {
    if result.members[at].volume is some(later) {
      result.members[at - 1].volume is some(earlier) and earlier.span.first <= later.span.first
    }
  }

  available = owned.filter(member => not member.work.offers.is_empty())
  by_title = available.sorted_by(member => member.work.shown().title.order())
  missing = volumes.gaps(whole_volumes(owned), highest)
  Series {
    name,
    members: by_title.sorted_by(member => volumes.reading_order(member.volume)),
    checked_out: volumes.gaps(whole_volumes(available) + missing, highest),
    missing,
  }
}

fn whole_volumes(members: [Member]) -> List<Span> {
  claim every number: Int {
    volumes.covers(result, number) == any member in members { is_volume(member, number) }
  }

  members.filter_map(member => {
    volume = try member.volume
    if volume.fraction.is_empty() { volume.span } else { none }
  })
}

// Returns an empty text if every volume is available.
pub fn Series.note(self) -> Text {
  var sentences = List<Text>()
  if not @missing.is_empty() { sentences.push("Missing: {listed(@missing)}.") }
  if not @checked_out.is_empty() { sentences.push("Checked out: {listed(@checked_out)}.") }
  sentences.join(" ")
}

fn listed(spans: [Span]) -> Text { spans.map(span => span.label()).join(", ") }
