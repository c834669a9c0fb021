// From what's known of one series' members and numbers to what's claimed of the works and records.
part of series

proof fn members_are_true(arranged: Series, owned: [Member], all_works: [Work], shared: Set<Text>) {
  require arranged.lists(owned), are_members(owned, all_works, arranged.key, shared)
  claim arranged.members.size == 0 or arranged.has_true_members(all_works, shared)
  claim if (any work in all_works {
    work.offers.size > 0 and is_named(work, arranged.key, shared)
  }) {
    arranged.members.size > 0
  }
}

proof fn notes_are_true(
  arranged: Series,
  owned: [Member],
  numbered: [Span],
  all_works: [Work],
  known: [Mention],
  shared: Set<Text>,
) {
  require arranged.has_right_missing(owned, numbered), arranged.has_right_checked_out(owned)
  require are_members(owned, all_works, arranged.key, shared)
  require every number: Int {
    if is_reached(numbered, number) { arranged.accounts_for(number) }
  }

  require are_numbers_of(numbered, known, arranged.key, shared)
  claim arranged.has_true_notes(all_works, known, shared)

  key = arranged.key
  prove every number: Int {
    if reaches(known, key, shared, number) { is_reached(numbered, number) }
  } by {
    prove every span in numbered {
      if span.first < 500 and number <= span.last { is_reached(numbered, number) }
    } by {
      prove volumes.covers(numbered, max(number, span.first))
    }
  }
}
