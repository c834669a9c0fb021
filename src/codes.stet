// Request codes, and the register that keeps them the same from one printing to the next.
part older_codes

import json { Json }
import ./authorship
import ./cart { BookCopy, Books, Unfound }
import ./donations { Donations }
import ./edition { BookKey, Edition }
import ./filing
import ./print_size { Sign }
import ./sheet { Problem, Problems }
import ./titles
import ./typos
import ./volumes

// There are 23 of these, a prime, so one wrong digit or two swapped ones changes the letter. I, O
// and Q are left out, since they look like digits in handwriting.
const check_letters = "ABCDEFGHJKLMNPRSTUVWXYZ"

// A code is its entry's number and a check letter, and that number can be read back from it.
spec fn is_code_for(code: [u8], position: Int) -> Bool {
  number = position + 1
  code == zero_padded(number, 3) + [check_letters.bytes[number.floor_mod(23)]]
    and code[..code.size - 1].parse_digits(10) == number
}

pub fn code_at(position: Size) -> Text {
  claim is_code_for(result, position)

  number = position + 1
  "{number.zero_pad(3)}{Char(check_letters[number % 23])}"
}

// `record` is what the inventory gave, which may have named no record that could be used.
// `has_moved` says that the number has been printed under another code since. `is_typed` is none
// only in the oldest codes files.
pub data CopyId { id: Text, record: Text, is_typed: Bool? = none, has_moved: Bool = false }

// `title`, `author` and `copies` are from the last printing at which the cart had this book.
// `counts_volumes` and `key_version` say which build saved them, for older_codes.stet.
pub data Entry {
  code: Text,
  title: Text,
  author: Text,
  key: BookKey,
  copies: List<CopyId>,
  counts_volumes: Bool = false,
  key_version: Int = 0,
}

data SavedRegister { codes: List<Entry> }
SavedRegister is Json { is_saved = true }

// An entry's position decides its code, so no entry is ever removed or moved.
pub type Register { pub readonly entries: List<Entry>, pub readonly positions: Map<BookKey, Size> }
  // No book has two codes, and no code has two books.
  claim every at, entry in @entries { @positions.get(entry.key) == at }
  claim every key, at in @positions { at < @entries.size and @entries[at].key == key }

  claim every at, entry in @entries { is_code_for(entry.code, at) }

// No two entries are spelled as the same code, so two books never share one on paper.
pub proof fn codes_differ(register: Register, one: Size, other: Size) {
  require one < other < register.entries.size
  claim register.entries[one].code != register.entries[other].code
}

pub data Unreadable { reason: Text }

pub fn Register.new() -> Register { Register { entries: [], positions: Map() } }

// The bytes are JSON that stands for just these entries.
pub spec fn holds(saved: [u8], entries: List<Entry>) -> Bool {
  is_utf8(json.unmarked(saved))
    and json.means_as_saved(json.unmarked(saved), SavedRegister { codes: entries })
}

pub fn Register.decode(saved: [u8]) -> Register {
  claim if succeeds { holds(saved, result.entries) }

  // Whichever register was saved is the one that the next printing starts from.
  claim every was: Register {
    if holds(saved, was.entries) { succeeds and result.entries == was.entries }
  }

  file = json.decode_saved<SavedRegister>(saved) catch e { fail Unreadable { reason: "{e}" } }
  var register = Register.new()
  for at, entry in file.codes {
    invariant register.entries == file.codes[..at]

    if entry.code != code_at(at) { fail Unreadable { reason: "code {code_at(at)} is missing" } }
    if register.positions.has(entry.key) {
      fail Unreadable { reason: "code {entry.code} is for the same book as an earlier one" }
    }

    register.push(entry)
  }

  register
}

pub fn Register.encode(self) -> Text {
  claim holds(result, @entries)

  "{json.pretty(json.encode(SavedRegister { codes: @entries }))}\n"
}

fn Register.push(edit self, take entry: Entry) {
  proved require not @positions.has(entry.key)
  proved require is_code_for(entry.code, @entries.size)

  @positions[entry.key] = @entries.size
  @entries.push(entry)
}

pub spec fn Register.gives(self, key: BookKey, code: Str) -> Bool {
  @positions.get(key) is some(at) and at < @entries.size and @entries[at].code == code
}

pub fn Register.code_of(self, key: BookKey) -> Text {
  claim @gives(key, result)

  at = @positions.get(key) else panic("every book is given a code before it's listed")
  @entries[at].code
}

pub spec fn was_last_printed_from(entries: [Entry], id: Text, record: Text) -> Bool {
  any entry in entries {
    entry.copies.has(CopyId { id, record, is_typed: false, has_moved: false })
  }
}

// Fails if any of these copies was last printed from the record that can't be found now. Its typed
// title would be a guess at which book it is.
pub fn Register.refuse_lost_records(self, unfound: [Unfound]) {
  claim fails == any each in unfound { was_last_printed_from(@entries, each.id, each.record) }

  if unfound.is_empty() { return }
  printed = Set.of(@entries.flat_map(entry => entry.copies))
  lost = unfound.filter(each => {
    printed.has(CopyId { id: each.id, record: each.record, is_typed: false })
  })

  if lost.is_empty() { return }
  fail Problems {
    all: lost.map(each => Problem {
      line: each.line,
      message: "copy {each.id} was last printed from its record, but {each.trouble}; restore the"
        + " record or change the cell",
    }),
  }
}

// These say what it takes for a reader to get the book that an old list showed. They're for the
// claims alone, and share nothing with `is_same_copy`.
spec fn is_same_form(was: BookKey, now: BookKey) -> Bool {
  was.languages == now.languages and was.is_large_print == now.is_large_print
}

spec fn keeps_author(was: BookKey, now: BookKey) -> Bool {
  old_names = was.author.word_list()
  new_names = now.author.word_list()
  was.author == now.author
    or (new_names.size > 0
      and old_names.has(new_names[0])
      and every name in old_names { new_names.has(name) })
}

spec fn mends_author(was: Entry, now: Edition) -> Bool {
  typos.letters(was.author).size == 0
    or typos.takes_at_most(2, typos.letters(was.author), typos.letters(now.author))
    or typos.takes_at_most(
      2,
      typos.letters(authorship.without_years(was.author)),
      typos.letters(now.author),
    )
}

spec fn keeps_title(was: Entry, now: Edition) -> Bool {
  (was.key.title == now.key.title
      and (was.key.subtitle == "" or was.key.subtitle == now.key.subtitle))
    or filing.key(was.title) == filing.key(now.title.text)
}

pub spec fn is_same_book(was: Entry, known: CopyId, now: BookCopy) -> Bool {
  key = now.edition.key
  is_same_form(was.key, key)
    and if known.record == now.record and not now.edition.is_typed {
      keeps_title(was, now.edition) or was.key.author == key.author
    } else {
      (keeps_author(was.key, key) or (known.is_typed != false and mends_author(was, now.edition)))
        and keeps_title(was, now.edition)
        and was.key.volume == key.volume
        and (was.key.translators.size == 0 or was.key.translators == key.translators)
        and (known.is_typed != false or key == BookKey { ..was.key, author: key.author })
    }
}

// Says whether `now` is one of an entry's copies, described better. Its number isn't enough to go
// by, since a lost copy's number may be given to another book.
pub fn is_same_copy(entry: Entry, known: CopyId, now: BookCopy) -> Bool {
  claim if result { known.id == now.id and is_same_book(entry, known, now) }

  // A copy whose record only has its title corrected is still recognized.
  claim if known.id == now.id and known.record == now.record and not now.edition.is_typed {
    if is_same_form(entry.key, now.edition.key) and entry.key.author == now.edition.key.author {
      result
    }
  }

  // So is a typed copy whose author is all that's been mended or filled in.
  claim if known.id == now.id and known.is_typed == true and mends_author(entry, now.edition) {
    if now.edition.key == BookKey { ..entry.key, author: now.edition.key.author } { result }
  }

  was = entry.key
  key = now.edition.key
  if known.id != now.id { return false }

  // Even if it's the same copy, a reader with the old list would get what they didn't ask for.
  if was.languages != key.languages or was.is_large_print != key.is_large_print { return false }

  has_same_title = was.title == key.title and was.subtitle == key.subtitle
  is_shown_alike = filing.key(entry.title) == filing.key(now.edition.title.text)

  // Its record has been corrected, or found.
  if known.record == now.record and not now.edition.is_typed {
    return has_same_title or is_shown_alike or was.author == key.author
  }

  // Otherwise there's only the description to go by. Apart from a typo in a typed author, it may
  // say more but nothing different.
  was_typed = known.was_probably_typed(now)
  has_its_author = is_same_author(was.author, key.author)
    or (was_typed and is_mended_author(entry.author, now.edition.author))
  if not has_its_author or was.volume != key.volume { return false }
  if has_same_title and was.translators == key.translators { return true }

  if not was_typed or not was.translators.is_empty() { return false }

  // A typed title has to keep its words, but a record may add a subtitle or a translator to it.
  is_shown_alike
    or (not now.edition.is_typed
      and (has_same_title or (was.title == key.title and was.subtitle.is_empty())))
}

// Compares two authors' keys. "Poe" or "Edgar Poe" may become "Poe, Edgar Allan", but "Thomas"
// can't become "Hardy, Thomas".
fn is_same_author(was: Str, now: Str) -> Bool {
  if was == now { return true }
  old_names = was.words().list()
  new_names = now.words().list()
  surname = new_names.first() else return false
  old_names.has(surname) and old_names.all(name => new_names.has(name))
}

const max_typos = 2

// Compares two authors as they're written. One with no letters, such as "?", is as good as blank.
fn is_mended_author(was: Str, now: Str) -> Bool {
  typos.letters(was).is_empty() or is_typo_for(was, now) or is_mended_but_for_years(was, now)
}

fn is_typo_for(was: Str, now: Str) -> Bool {
  typos.is_within(max_typos, typos.letters(was), typos.letters(now))
}

// For each copy's number, the entries that list it and whose books have left the cart. With each
// entry's position is the copy's among its copies.
type Vacancies = Map<Text, List<(Size, Size)>>

fn Register.vacancies(self, books: Books, have_moved: Bool) -> Vacancies {
  var vacant = Vacancies()
  for at, entry in @entries {
    if books.has(entry.key) { continue }
    for place, known in entry.copies {
      if known.has_moved == have_moved { vacant.get_or_insert(known.id, []).push((at, place)) }
    }
  }

  vacant
}

// Returns the entry that this copy is a correction of, if there's one that no book has.
fn Register.corrected_by(self, now: BookCopy, vacant: Vacancies, books: Books) -> Size? {
  claim if result is some(at) {
    at < @entries.size and not books.has(@entries[at].key) and any known in @entries[at].copies {
      known.id == now.id and is_same_book(@entries[at], known, now)
    }
  }

  fitting = (try vacant.get(now.id)).filter(((at, place)) => {
    entry = @entries[at]
    not books.has(entry.key) and is_same_copy(entry, entry.copies[place], now)
  })

  // Several may fit, if they're earlier codes or the codes file doesn't say which was last.
  author = now.edition.key.author
  unchanged = fitting.first_where(((at, _)) => is_same_author(@entries[at].key.author, author))
  (try (unchanged else fitting.last())).0
}

fn Register.lowest_corrected(self, book: [BookCopy], vacant: Vacancies, books: Books) -> Size? {
  claim if result is some(at) {
    at < @entries.size and not books.has(@entries[at].key) and any each in book {
      any known in @entries[at].copies {
        known.id == each.id and is_same_book(@entries[at], known, each)
      }
    }
  }

  book.filter_map(each => @corrected_by(each, vacant, books)).min()
}

spec fn may_become(was: Entry, key: BookKey, books: Books) -> Bool {
  key == was.key
    or (not books.has(was.key) and books.get(key) is some(book) and any each in book {
      any known in was.copies { known.id == each.id and is_same_book(was, known, each) }
    })
}

spec fn describes(entry: Entry, book: [BookCopy]) -> Bool {
  (any each in book { each.edition.title.text == entry.title })
    and entry.counts_volumes
    and entry.key_version == key_version
    and entry.copies.size == book.size
    and every at, each in book {
      entry.copies[at]
        == CopyId { id: each.id, record: each.record, is_typed: each.edition.is_typed }
    }
}

// Gives a code to each book that has none.
pub fn Register.assign(edit self, books: Books) {
  proved require cart.is_grouped(books)

  // Each book has an entry, which holds what the next printing will go by.
  claim every key, book in books {
    @positions.get(key) is some(at) and describes(@entries[at], book)
  }

  // A book on the cart keeps the code that it had, however long it was away.
  claim every key, at in old @positions {
    if books.has(key) { @positions.get(key) == at }
  }

  // An old code is still for the same book, or else for a correction of one that's left the cart.
  claim @entries.size >= (old @entries).size
  claim every at, was in old @entries { @entries[at].code == was.code }
  claim every at, was in old @entries { may_become(was, @entries[at].key, books) }

  // A typed title may fit other books than its record did. So a code that was printed from records
  // never passes to copies without one, if that would change more than its author's name.
  claim every at, was in old @entries {
    if books.get(@entries[at].key) is some(book)
        and (every each in book { each.edition.is_typed })
        and every known in was.copies { known.is_typed == false } {
      @entries[at].key == BookKey { ..was.key, author: @entries[at].key.author }
    }
  }

  // Whatever the inventory says, no code ever comes to mean another language or print size.
  claim every at, was in old @entries { is_same_form(was.key, @entries[at].key) }

  latest = @vacancies(books, have_moved: false)
  earlier = @vacancies(books, have_moved: true)
  spec before = @entries
  for key, book in books {
    invariant every at, was in before {
      may_become(was, @entries[at].key, books)
        and (books.has(@entries[at].key) or @entries[at] == was)
    }

    invariant every done, its_copies in books {
      _rest.has(done) or (@positions.get(done) is some(at) and describes(@entries[at], its_copies))
    }

    if @positions.has(key) {
      @describe(@positions[key], key, book)
      continue
    }

    // A code that a copy had last comes before any that it had earlier.
    inherited = @lowest_corrected(book, latest, books) else @lowest_corrected(book, earlier, books)
    if inherited is some(at) {
      prove may_become(@entries[at], key, books)
      @describe(at, key, book)
    } else {
      @push(entry_for(@entries.size, key, book))
    }
  }

  @note_moves(books)
}

// Marks each copy that's on the cart, in the entries of the books that aren't.
fn Register.note_moves(edit self, books: Books) {
  claim @positions == old @positions and @entries.size == (old @entries).size
  claim every at, was in old @entries {
    @entries[at].key == was.key and (@entries[at] == was or not books.has(was.key))
  }

  var on_cart = Set<Text>()
  for _, book in books { on_cart.extend(book.map(each => each.id)) }
  for at in 0..@entries.size {
    if books.has(@entries[at].key) { continue }
    for edit known in @entries[at].copies {
      if on_cart.has(known.id) { known.has_moved = true }
    }
  }
}

fn Register.describe(edit self, at: Size, key: BookKey, book: [BookCopy]) {
  proved require at < @entries.size and (@entries[at].key == key or not @positions.has(key))

  @positions.swap_remove(@entries[at].key)
  @positions[key] = at
  @entries[at] = entry_for(at, key, book)
}

fn entry_for(position: Size, key: BookKey, book: [BookCopy]) -> Entry {
  claim result.key == key and is_code_for(result.code, position) and describes(result, book)

  shown = book[0].edition
  Entry {
    code: code_at(position),
    title: shown.title.text,
    author: shown.author,
    key,
    copies: book.map(each => CopyId {
      id: each.id,
      record: each.record,
      is_typed: each.edition.is_typed,
    }),
    counts_volumes: true,
    key_version,
  }
}
