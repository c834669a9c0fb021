// From what's known of one series' members and numbers to what's claimed of the works and records.
part of series

proof fn members_are_true(arranged: Series, owned: [Member], all_works: [Work], shared: Set<Text>) {
  require arranged.lists(owned), are_members(owned, all_works, arranged.key, shared)
  claim arranged.members.size == 0 or arranged.has_true_members(all_works, shared)
  claim if (any work in all_works {
    work.offers.size > 0 and is_named(work, arranged.key, shared)
  }) {
    arranged.members.size > 0
  }
}

proof fn notes_are_true(
  arranged: Series,
  owned: [Member],
  numbered: [Span],
  all_works: [Work],
  known: [Mention],
  shared: Set<Text>,
) {
  require arranged.has_right_missing(owned, numbered), arranged.has_right_checked_out(owned)
  require are_members(owned, all_works, arranged.key, shared)
  require are_numbers_of(numbered, known, arranged.key, shared)
  claim arranged.has_true_notes(all_works, known, shared)

  key = arranged.key
  prove every number: Int {
    if reaches(known, key, shared, number) { is_reached(numbered, number) }
  } by {
    prove any span in numbered { span.first < 500 and number <= span.last }
    prove every span in numbered {
      if span.first < 500 and number <= span.last { is_reached(numbered, number) }
    } by {
      prove volumes.covers(numbered, max(number, span.first))
    }
  }

  prove every number: Int {
    if is_reached(numbered, number) { reaches(known, key, shared, number) }
  }

  prove every number: Int {
    every member in owned {
      (if is_surely(member.work, number, key, shared) { is_volume(member, number) })
        and if is_volume(member, number) { may_be(member.work, number, key, shared) }
    }
  }

  prove every number: Int {
    every work in all_works {
      if is_surely(work, number, key, shared) {
        any member in owned { member.work == work and is_volume(member, number) }
      }
    }
  }
}
