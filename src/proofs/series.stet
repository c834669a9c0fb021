// From what's known of one series' members and numbers to what's claimed of the works and records.
part of series

proof fn members_are_true(arranged: Series, owned: [Member], all_works: [Work], shared: Set<Text>) {
  require arranged.lists(owned), are_members(owned, all_works, arranged.key, shared)
  claim arranged.members.size == 0 or arranged.has_true_members(all_works, shared)
  claim if (any work in all_works {
    work.offers.size > 0 and is_named(work, arranged.key, shared)
  }) {
    arranged.members.size > 0
  }
}

spec fn are_mentions_of(
  mentioned: [Mention],
  all: [Mention],
  key: SeriesKey,
  shared: Set<Text>,
) -> Bool {
  (every mention in mentioned { all.has(mention) and mention.is_of(key, shared) })
    and every mention in all {
      if mention.is_of(key, shared) { mentioned.has(mention) }
    }
}

proof fn same_numbers(mentioned: [Mention], all: [Mention], key: SeriesKey, shared: Set<Text>) {
  require are_mentions_of(mentioned, all, key, shared)
  claim every number: Int {
    has_number(mentioned, number) == gives(all, key, shared, number)
  }
}

proof fn notes_are_true(
  arranged: Series,
  owned: [Member],
  numbered: [Span],
  excused: [Span],
  all_works: [Work],
  known: [Mention],
  lacked: [Mention],
  shared: Set<Text>,
) {
  require arranged.has_right_missing(owned, numbered, excused),
    arranged.has_right_checked_out(owned)
  require are_members(owned, all_works, arranged.key, shared)
  require arranged.accounts_for_owned(owned, numbered)
  require every number in 1..500 {
    volumes.covers(excused, number)
      == (gives(known, arranged.key, shared, number)
        and not gives(lacked, arranged.key, shared, number))
  }

  require are_numbers_of(numbered, known, arranged.key, shared)
  claim arranged.has_true_notes(all_works, known, shared)
  claim arranged.has_true_gaps(all_works, known, lacked, shared)

  key = arranged.key
  prove every number: Int {
    if reaches(known, key, shared, number) { is_reached(numbered, number) }
  } by {
    prove every span in numbered {
      if span.first < 500 and number <= span.last { is_reached(numbered, number) }
    }
  }
}
