// How to go on from a codes file that an older build saved. Today's rules are in codes.stet.
part of codes

// The changes that have been made to how a book's key is worked out, oldest first.
type KeyChange =
  | count_volumes     // Some volumes' numbers had been left out.
  | mend_misreadings  // Some titles had been cut short, and some large print missed.

// What today's build saves. If keys change again, raise this and add a KeyChange.
const key_version = 1

// The first change was saved as a flag, and later ones as a version.
fn Entry.predates(self, change: KeyChange) -> Bool {
  match change {
    :count_volumes => not @counts_volumes
    :mend_misreadings => @key_version < 1
  }
}

// Says whether an older build saved this entry under a key that now means another book, `namesake`.
pub fn is_outdated(entry: Entry, namesake: [BookCopy], donated: Donations) -> Bool {
  claim if result { not entry.counts_volumes or entry.key_version < key_version }

  KeyChange.all.any(
    change => entry.predates(change) and match change {
      :count_volumes => is_for_other_volumes(entry, donated)
      :mend_misreadings => is_for_misread_books(entry, namesake, donated)
    }
  )
}

// Keeps a book on the cart from taking an outdated entry's code. That entry gets a key that no book
// has, so its code follows its own copies, as it would after a correction.
pub fn Register.free_outdated_keys(edit self, books: Books, donated: Donations) {
  claim @entries.size == (old @entries).size
  claim every at, was in old @entries {
    @entries[at].code == was.code
      and is_same_form(was.key, @entries[at].key)
      and (@entries[at] == was
        or (books.get(was.key) is some(book) and is_outdated(was, book, donated)))
  }

  for at in 0..@entries.size {
    if books.get(@entries[at].key) is some(book) and is_outdated(@entries[at], book, donated) {
      @free_key(at)
    }
  }
}

fn Register.free_key(edit self, at: Size) {
  proved require at < @entries.size

  was = @entries[at]
  key = BookKey { ..was.key, title: "{was.key.title} ({was.code})" }
  if @positions.has(key) {
    panic("no other key's title ends with this code in parentheses")
  }

  @positions.swap_remove(@entries[at].key)
  @positions[key] = at
  @entries[at].key = key
}

// It's for numbered volumes alone, and its key now means their first volume, or the whole work.
fn is_for_other_volumes(entry: Entry, donated: Donations) -> Bool {
  not entry.copies.is_empty() and entry.copies.all(known => {
    found = donated.find(known.record)
    known.is_typed != true
      and not found.is_empty()
      and found.all(each => adds_number_to(each.edition, entry.key))
  })
}

// Says whether `was` is this edition's key without a volume's number that older builds left out.
fn adds_number_to(now: Edition, was: BookKey) -> Bool {
  key = now.key
  if was.author != key.author or was.subtitle != key.subtitle { return false }
  if was.title == key.title {
    return was.volume.is_empty()
      and not key.volume.is_empty()
      and titles.names_edition(now.title.text)
  }

  added = key.title.strip_prefix("{was.title} ") else return false
  now.has_uniform_title and volumes.numbering_at_end(added).join(" ") == added
}

// None of its copies is the book that its key now means, and some were only misread as that book.
fn is_for_misread_books(entry: Entry, namesake: [BookCopy], donated: Donations) -> Bool {
  here = Set.of(namesake.map(each => (each.id, each.record)))
  if entry.copies.any(known => here.has((known.id, known.record))) { return false }

  editions = last_editions(entry, donated)
  editions.any(each => was_taken_for(each, entry.key))
    and editions.all(each => was_taken_for(each, entry.key) or not has_title_of(each, entry.key))
}

// Describes an entry's copies as they'd be read now. Of typed titles, it only has its first copy's.
fn last_editions(entry: Entry, donated: Donations) -> List<Edition> {
  recorded = entry.copies.filter(known => known.is_typed != true)
  var editions = recorded.flat_map(known => donated.find(known.record).map(found => found.edition))
  if entry.copies.first() is some(first) and first.was_surely_typed() {
    editions.push(Edition.typed(entry.author, entry.title))
  }

  editions
}

fn has_title_of(now: Edition, was: BookKey) -> Bool {
  now.key.author == was.author
    and now.key.title == was.title
    and now.key.subtitle == was.subtitle
    and now.key.volume == was.volume
}

// Says whether a build from before `:mend_misreadings` may have given this edition the key `was`,
// which it doesn't have now. A record that's only been corrected since shouldn't count.
fn was_taken_for(now: Edition, was: BookKey) -> Bool {
  if has_title_of(now, was) { return was_taken_for_regular(now) and not was.is_large_print }

  whole = "{now.key.title} {now.key.subtitle}"
  was.author == now.key.author
    and filing.words(was.title).all(word => whole.contains(word))
    and may_have_been_cut_short(now)
}

// Those builds judged a subtitle as a whole, believed most counts of characters to skip, and left
// out a selection's version. An edition doesn't keep its uniform title, so any may have been cut.
fn may_have_been_cut_short(now: Edition) -> Bool {
  now.title.text.count(":") > 1
    or now.title.text.contains(" or,")
    or now.title.has_own_count()
    or now.series.any(mention => mention.name.has_own_count())
    or now.key.title.ends_with(")")
    or now.has_uniform_title
}

// Says whether its record shows large print only in ways that those builds missed.
fn was_taken_for_regular(now: Edition) -> Bool {
  signs = now.large_print_signs else return false
  not signs.any(sign => was_noticed(sign))
}

// They knew each kind of sign, but looked in just these subfields.
fn was_noticed(sign: Sign) -> Bool {
  :subfield(tag, code) = sign else return true
  match tag[..] {
    "245" => code == 'h'
    "340" => code == 'n'
    "250" | "300" => code is 'a' | 'b'
    "440" | "490" | "830" => code == 'a'
    "650" | "651" | "655" => code is 'a' | 'v'
    else => false
  }
}

// The oldest files don't say whether a copy was typed. With a blank record, it must have been. One
// that names a record may have been too, but a guess isn't enough to call an entry outdated, since
// a record's title can look misread when it's read as a typed one.
fn CopyId.was_surely_typed(self) -> Bool { @is_typed else @record.is_empty() }

// Here there's more to go by, since the copy's number is on the cart. If its row names the same
// record and doesn't find it, it probably didn't before, and its author may still be mended.
fn CopyId.was_probably_typed(self, now: BookCopy) -> Bool {
  @was_surely_typed() or (@is_typed is none and @record == now.record and now.edition.is_typed)
}

// An older build saved a typed author's years, which the name now lacks.
fn is_mended_but_for_years(was: Str, now: Str) -> Bool {
  is_typo_for(authorship.without_years(was), now)
}
