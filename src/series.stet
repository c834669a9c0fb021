// Puts each series in reading order, and works out which of its volumes can't be had.
part proofs/series

import ./filing { Title }
import ./mentions { Mention, SeriesKey }
import ./volumes { Span, Volume }
import ./works { Work }

pub data Member { volume: Volume?, work: Work }

// `members` can be requested now. Any other number under 500 is checked out or missing, unless it's
// only a second number for works that the cart owns.
pub type Series {
  pub readonly key: SeriesKey,
  pub readonly name: Title,
  pub readonly members: List<Member>,
  checked_out: List<Span>,
  missing: List<Span>,
}
  // No note speaks of a number that may be a year or a stock number.
  claim every span in @missing { span.last < 500 }
  claim every span in @checked_out { span.last < 500 }

  // No volume is listed after one with a higher number.
  claim every at in 1..@members.size {
    if @members[at].volume is some(later) {
      @members[at - 1].volume is some(earlier) and earlier.span.first <= later.span.first
    }
  }

pub spec fn Series.calls_missing(self, number: Int) -> Bool { volumes.covers(@missing, number) }
pub spec fn Series.calls_out(self, number: Int) -> Bool { volumes.covers(@checked_out, number) }

// The volume is listed, or else is in one of the notes.
pub spec fn Series.accounts_for(self, number: Int) -> Bool {
  @calls_missing(number)
    or @calls_out(number)
    or any member in @members { is_volume(member, number) }
}

// This is the work's place in the series: a number that it's given, with no lower one.
spec fn is_placed(work: Work, volume: Volume?, key: SeriesKey, shared: Set<Text>) -> Bool {
  (any mention in work.series { mention.is_of(key, shared) and mention.volume == volume })
    and every other in work.series {
      if other.is_of(key, shared) and other.volume is not none {
        other.volume == volume or volumes.may_displace(volume, other.volume)
      }
    }
}

spec fn is_named(work: Work, key: SeriesKey, shared: Set<Text>) -> Bool {
  any mention in work.series { mention.is_of(key, shared) }
}

// `owned` has just the works that are in this series, each in its place.
spec fn are_members(owned: [Member], all_works: [Work], key: SeriesKey, shared: Set<Text>) -> Bool {
  (every member in owned {
    all_works.has(member.work) and is_placed(member.work, member.volume, key, shared)
  })
    and every work in all_works {
      if is_named(work, key, shared) {
        any member in owned { member.work == work }
      }
    }
}

// Some record gives the series this number, or a higher one that's still under 500.
pub spec fn reaches(known: [Mention], key: SeriesKey, shared: Set<Text>, number: Int) -> Bool {
  1 <= number < 500 and any mention in known {
    mention.is_of(key, shared)
      and mention.volume is some(volume)
      and volume.span.first < 500
      and number <= volume.span.last
  }
}

// The work is this volume, and has no other number that could be used instead.
pub spec fn is_surely(work: Work, number: Int, key: SeriesKey, shared: Set<Text>) -> Bool {
  any mention in work.series {
    mention.is_of(key, shared)
      and volumes.counts_as(mention.volume, number)
      and every other in work.series {
        not (other.is_of(key, shared) and volumes.may_displace(other.volume, mention.volume))
      }
  }
}

pub spec fn may_be(work: Work, number: Int, key: SeriesKey, shared: Set<Text>) -> Bool {
  any mention in work.series {
    mention.is_of(key, shared) and volumes.counts_as(mention.volume, number)
  }
}

pub spec fn gives(mentioned: [Mention], key: SeriesKey, shared: Set<Text>, number: Int) -> Bool {
  any mention in mentioned {
    mention.is_of(key, shared) and volumes.counts_as(mention.volume, number)
  }
}

// The notes say nothing false of these works, and leave out none that's checked out.
pub spec fn Series.has_true_notes(
  self,
  all_works: [Work],
  known: [Mention],
  shared: Set<Text>,
) -> Bool {
  every number: Int {
    (every work in all_works {
      if is_surely(work, number, @key, shared) {
        not @calls_missing(number)
          and (work.offers.size == 0 or not @calls_out(number))
          and (not reaches(known, @key, shared, number) or @accounts_for(number))
      }
    })
      and (not @calls_missing(number) or reaches(known, @key, shared, number))
      and (not @calls_out(number) or any work in all_works { may_be(work, number, @key, shared) })
  }
}

// A number that's given only to owned works isn't called missing. Any other is, as far as the notes
// run, unless one of these works can be that volume.
pub spec fn Series.has_true_gaps(
  self,
  all_works: [Work],
  known: [Mention],
  lacked: [Mention],
  shared: Set<Text>,
) -> Bool {
  every number: Int {
    if gives(known, @key, shared, number) and not gives(lacked, @key, shared, number) {
      not @calls_missing(number)
    } else {
      not reaches(known, @key, shared, number)
        or (@accounts_for(number)
          and (@calls_missing(number)
            or any work in all_works { may_be(work, number, @key, shared) }))
    }
  }
}

// The members are just the series' available works, each with its lowest number.
pub spec fn Series.has_true_members(self, all_works: [Work], shared: Set<Text>) -> Bool {
  @members.size > 0
    and (every member in @members {
      all_works.has(member.work)
        and member.work.offers.size > 0
        and is_placed(member.work, member.volume, @key, shared)
    })
    and every work in all_works {
      if work.offers.size > 0 and is_named(work, @key, shared) {
        any member in @members { member.work == work }
      }
    }
}

// No series is left out if it has a number and an available book.
pub spec fn are_all_there(
  all_series: [Series],
  all_works: [Work],
  known: [Mention],
  shared: Set<Text>,
) -> Bool {
  every mention in known {
    key = mention.series_key(shared)
    if mention.volume is not none
        and (any work in all_works { work.offers.size > 0 and is_named(work, key, shared) }) {
      any each in all_series { each.key == key }
    }
  }
}

// `known` comes from all the records, on the cart or not, which may show that a series goes on.
// `lacked` comes from the records of works that the cart doesn't own. A series with no numbers has
// no known order, and is left out.
pub fn arrange(all_works: [Work], known: [Mention], lacked: [Mention]) -> List<Series> {
  spec shared = mentions.shared_names(known)
  claim every each in result {
    each.has_true_members(all_works, shared) and each.has_true_notes(all_works, known, shared)
  }

  claim every each in result { each.has_true_gaps(all_works, known, lacked, shared) }
  claim are_all_there(result, all_works, known, shared)

  shared_names = mentions.shared_names(known)
  by_series = known.group_by(mention => mention.series_key(shared_names))
  lacked_by_series = lacked.group_by(mention => mention.series_key(shared_names))
  members = members_by_series(all_works, shared_names)

  var found = List<Series>()
  for key, owned in members {
    invariant every each in found {
      each.has_true_members(all_works, shared) and each.has_true_notes(all_works, known, shared)
    }

    invariant every each in found { each.has_true_gaps(all_works, known, lacked, shared) }
    invariant every mention in known {
      done = mention.series_key(shared)
      if not _rest.has(done)
          and mention.volume is not none
          and (any work in all_works { work.offers.size > 0 and is_named(work, done, shared) }) {
        any each in found { each.key == done }
      }
    }

    mentioned = by_series.get(key) else panic("a work's series come from the records")
    numbered = mentioned.filter_map(mention => mention.volume?.span)
    prove are_numbers_of(numbered, known, key, shared)
    prove are_members(owned, all_works, key, shared)
    if numbered.is_empty() { continue }
    its_lacked = lacked_by_series.get(key) else []
    prove are_mentions_of(mentioned, known, key, shared)
    prove are_mentions_of(its_lacked, lacked, key, shared)
    excused = given_only_to_owned(mentioned, its_lacked)
    proof same_numbers(mentioned, known, key, shared)
    proof same_numbers(its_lacked, lacked, key, shared)
    arranged = series_of(key, mentioned[0].name, owned, numbered, excused)
    proof members_are_true(arranged, owned, all_works, shared)
    proof notes_are_true(arranged, owned, numbered, excused, all_works, known, lacked, shared)
    if not arranged.members.is_empty() { found.push(arranged) }
  }

  found
}

fn members_by_series(all_works: [Work], shared: Set<Text>) -> Map<SeriesKey, List<Member>> {
  claim every key: SeriesKey { are_members(result.get(key) else [], all_works, key, shared) }

  places = all_works.flat_map(work => places_of(work, shared))
  prove every place in places {
    all_works.has(place.1.work) and is_placed(place.1.work, place.1.volume, place.0, shared)
  }

  prove every work in all_works {
    every mention in work.series {
      any place in places { place.1.work == work and mention.is_of(place.0, shared) }
    }
  }

  spec all_places = places
  var members = Map<SeriesKey, List<Member>>()
  for at, (key, member) in take places {
    invariant every done in all_places[..at] {
      members.get(done.0) is some(owned) and owned.has(done.1)
    }

    invariant every done, owned in members {
      every each in owned {
        all_works.has(each.work) and is_placed(each.work, each.volume, done, shared)
      }
    }

    members.get_or_insert(key, []).push(member)
  }

  members
}

// If a work has several numbers in one series, the lowest is used.
fn places_of(work: Work, shared: Set<Text>) -> List<(SeriesKey, Member)> {
  claim every place in result {
    place.1.work == work and is_placed(work, place.1.volume, place.0, shared)
  }

  claim every mention in work.series {
    any place in result { mention.is_of(place.0, shared) }
  }

  work.series
    .group_by(mention => mention.series_key(shared))
    .map((key, mentioned) => { (key, Member { volume: lowest_volume(mentioned), work }) })
}

fn lowest_volume(mentioned: [Mention]) -> Volume? {
  claim if mentioned.size > 0 {
    any mention in mentioned { mention.volume == result }
  }

  claim every other in mentioned {
    other.volume is none or other.volume == result or volumes.may_displace(result, other.volume)
  }

  (try mentioned.min_by(mention => volumes.reading_order(mention.volume))).volume
}

spec fn is_volume(member: Member, number: Int) -> Bool { volumes.counts_as(member.volume, number) }

// The records give this number, or a higher one that's still under 500.
spec fn is_reached(numbered: [Span], number: Int) -> Bool {
  number >= 1 and any given in number..500 { volumes.covers(numbered, given) }
}

spec fn are_numbers_of(
  numbered: [Span],
  known: [Mention],
  key: SeriesKey,
  shared: Set<Text>,
) -> Bool {
  (every span in numbered {
    any mention in known {
      mention.is_of(key, shared) and mention.volume is some(volume) and volume.span == span
    }
  })
    and every mention in known {
      if mention.is_of(key, shared) and mention.volume is some(volume) { numbered.has(volume.span) }
    }
}

spec fn Series.lists(self, owned: [Member]) -> Bool {
  (every member in @members { owned.has(member) and member.work.offers.size > 0 })
    and every member in owned {
      if member.work.offers.size > 0 { @members.has(member) }
    }
}

// A volume is called missing exactly if the series reaches it, the cart lacks it, and it's not
// excused.
spec fn Series.has_right_missing(self, owned: [Member], numbered: [Span], excused: [Span]) -> Bool {
  every number: Int {
    @calls_missing(number)
      == (is_reached(numbered, number)
        and not volumes.covers(excused, number)
        and not any member in owned { is_volume(member, number) })
  }
}

// Nobody is told to wait for a volume that they could have now, or that will never come back.
spec fn Series.has_right_checked_out(self, owned: [Member]) -> Bool {
  every number: Int {
    if @calls_out(number) {
      (any member in owned { is_volume(member, number) }) and every member in owned {
        if is_volume(member, number) { member.work.offers.size == 0 }
      }
    }
  }
}

spec fn Series.accounts_for_owned(self, owned: [Member], numbered: [Span]) -> Bool {
  every number: Int {
    if is_reached(numbered, number) and (any member in owned { is_volume(member, number) }) {
      @accounts_for(number)
    }
  }
}

// Returns the numbers under 500 that some record gives, and that none gives to a work that's
// lacked.
fn given_only_to_owned(mentioned: [Mention], lacked: [Mention]) -> List<Span> {
  claim every number in 1..500 {
    volumes.covers(result, number)
      == (has_number(mentioned, number) and not has_number(lacked, number))
  }

  not_given = volumes.gaps(numbers_in(mentioned), max_volume)
  volumes.gaps(not_given + numbers_in(lacked), max_volume)
}

spec fn has_number(mentioned: [Mention], number: Int) -> Bool {
  any mention in mentioned { volumes.counts_as(mention.volume, number) }
}

fn numbers_in(mentioned: [Mention]) -> List<Span> {
  claim every number: Int {
    volumes.covers(result, number) == has_number(mentioned, number)
  }

  mentioned.filter_map(mention => volumes.whole_span(mention.volume))
}

// `numbered` has the numbers that all the donated records give for this series. Those in `excused`
// aren't called missing.
fn series_of(
  key: SeriesKey,
  name: Title,
  owned: [Member],
  numbered: [Span],
  excused: [Span],
) -> Series {
  claim result.key == key and result.lists(owned)
  claim result.has_right_missing(owned, numbered, excused) and result.has_right_checked_out(owned)
  claim result.accounts_for_owned(owned, numbered)

  available = owned.filter(member => not member.work.offers.is_empty())
  by_title = available.sorted_by(member => member.work.shown().title.order())
  highest = highest_volume(numbered)
  prove every number: Int { is_reached(numbered, number) == (1 <= number <= highest) }
  unfilled = volumes.gaps(whole_volumes(owned), highest)
  Series {
    key,
    name,
    members: by_title.sorted_by(member => volumes.reading_order(member.volume)),
    checked_out: volumes.gaps(whole_volumes(available) + unfilled, highest),
    missing: volumes.gaps(whole_volumes(owned) + excused, highest),
  }
}

// A higher number may be a year or a publisher's stock number.
const max_volume = 499

// Returns the number that the notes run up to, which is 0 if there's nothing for them to count.
fn highest_volume(numbered: [Span]) -> u32 {
  claim result < 500 and (result == 0 or volumes.covers(numbered, result))
  claim every given in 1..500 {
    if volumes.covers(numbered, given) { given <= result }
  }

  counted = numbered.filter(span => span.first <= max_volume)
  counted.map(span => min(span.last, max_volume)).max() else 0
}

fn whole_volumes(members: [Member]) -> List<Span> {
  claim every number: Int {
    volumes.covers(result, number) == any member in members { is_volume(member, number) }
  }

  members.filter_map(member => volumes.whole_span(member.volume))
}

// Returns an empty text if no volume is missing or checked out.
pub fn Series.note(self) -> Text {
  claim (result == "") == (@missing.size == 0 and @checked_out.size == 0)

  var sentences = List<Text>()
  if not @missing.is_empty() { sentences.push("Missing: {listed(@missing)}.") }
  if not @checked_out.is_empty() { sentences.push("Checked out: {listed(@checked_out)}.") }
  sentences.join(" ")
}

fn listed(spans: [Span]) -> Text { spans.map(span => span.label()).join(", ") }
