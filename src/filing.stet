// How names and titles are shown, compared and put in order.
import text_search
import unicode
import ./volumes

// Makes text from a file safe to print on one line. A form feed in a title would start a page.
pub fn tidy(text: Str) -> Text {
  words = unicode.split_where(text, c => c.is_space() or c.is_unsafe_to_print())
  unicode.nfc(words.filter(word => not word.is_empty()).join(" "))
}

const separators = ascii_set(" /:;,=")

// Also drops the punctuation that catalogers put between one subfield and the next.
pub fn display(subfield: Str) -> Text {
  tidied = tidy(subfield)
  text = tidied.trim_end_chars(separators)
  before = text.strip_suffix(".") else return text
  last_word = unicode.split_suffix_where(before, unicode.is_letter).1
  is_initial = last_word.char_count() == 1 and last_word.chars.all(unicode.is_upper)
  if is_initial or last_word is "Jr" | "Sr" or before.ends_with(".") { text } else { before }
}

// Returns the words in lower case, without accents or punctuation.
pub fn words(text: Str) -> List<Text> {
  var spaced = ""
  for c in text_search.fold(unicode.nfc(text)).chars {
    match c {
      '\'' | '’' | 'ʼ' | 'ʻ' | 'ʹ' => {}
      '&' => spaced.add(" and ")
      '+' | '#' => spaced.push_char(c)  // C, C++ and C# are different books.
      else => spaced.push_char(if unicode.is_punctuation_or_symbol(c) { ' ' } else { c })
    }
  }

  unicode.words(spaced).map(word => copy word)
}

// Two spellings of a name have the same key. One that's all punctuation is its own key.
pub fn key(text: Str) -> Text {
  found = words(text)
  if found.is_empty() { tidy(text) } else { found.join(" ") }
}

// A name as it's spelled, with the key that it's compared by.
pub data Name { text: Text, key: Text }

// Records disagree about a title's article, so it doesn't count when titles are compared.
pub fn key_without_article(text: Str) -> Text {
  whole = key(text)
  if whole.cut(' ') is ("the" | "a" | "an", some(rest)) { rest } else { whole }
}

// Returns the texts in order, once each.
pub fn distinct(take texts: List<Text>) -> List<Text> {
  texts.sort()
  texts.dedup()
  texts
}

// Comparing these puts texts in order word by word, with numbers first and by their values.
pub type Order = List<(Bool, Int, Text)>

pub fn order(text: Str) -> Order {
  words(without_number_commas(text)).map(word => {
    digits = unicode.split_prefix_where(word, c => c.is_digit()).0
    if digits.is_empty() { return (true, 0, word) }
    number = digits.trim_start_chars("0")
    (false, number.size, number + word[digits.size..])
  })
}

// Turns "20,000" into "20000". A comma is part of a number only before a group of three digits.
pub fn without_number_commas(text: Str) -> Text {
  var joined = ""
  for at, piece in text.split(',').list() {
    is_group = joined.bytes.last()?.is_digit() == true
      and unicode.split_prefix_where(piece, c => c.is_digit()).0.size == 3
    if at > 0 and not is_group { joined.push(',') }
    joined.add(piece)
  }

  joined
}

// Returns the positions of the keys, from the first to be filed to the last. Ties keep their order.
pub fn in_order(keys: [Order]) -> List<Int> {
  claim result.size == keys.size and every at in result { 0 <= at < keys.size }
  claim every at in 0..keys.size { result.has(at) }
  claim every later in 0..result.size {
    every earlier in 0..later { keys[result[earlier]] <= keys[result[later]] }
  }

  var places = List.filled_by(keys.size, at => Int(at))
  places.sort_by(at => keys[at])
  places
}

// A title, and how many of its leading characters aren't filed.
pub data Title { text: Text, nonfiling: Size = 0 }

// Returns the skipped part and the filed part. MARC counts an accent as a character of its own. A
// count that would leave nothing to file is a mistake, and skips nothing.
fn Title.split(self) -> (Text, Text) {
  claim result.0 + result.1 == unicode.nfd(@text)
  claim result.0.char_count()
    == if @nonfiling < unicode.nfd(@text).char_count() { @nonfiling } else { 0 }

  whole = unicode.nfd(@text)
  skipped = whole.first_chars(@nonfiling)
  if skipped.size == whole.size { ("", whole) } else { (skipped, whole[skipped.size..]) }
}

proof fn longer_has_more_chars(text: [u8], shorter: Int, longer: Int) {
  require 0 <= shorter <= longer <= text.size, text.is_boundary(shorter)
  claim if shorter < longer { text[..shorter].char_count() < text[..longer].char_count() }
}

spec fn follows_chars(whole: [u8], count: Int, rest: [u8]) -> Bool {
  rest.size > 0 and whole.ends_with(rest) and whole[..whole.size - rest.size].char_count() == count
}

pub fn Title.order(self) -> Order {
  spec whole = unicode.nfd(@text)

  // A title is filed just as if it began after the characters to skip.
  claim every rest: Text {
    if follows_chars(whole, @nonfiling, rest) { result == order(rest) }
  }

  claim if whole.char_count() <= @nonfiling { result == order(whole) }

  (skipped, filed) = @split()
  prove every rest: Text {
    if follows_chars(whole, @nonfiling, rest) { rest == filed }
  } by {
    start = whole.size - rest.size
    prove whole.is_boundary(start)
    prove whole[..skipped.size] == skipped
    longer_has_more_chars(whole, start, whole.size)
  }

  order(filed)
}

// A wrong count is followed in filing, but mustn't make two titles the same.
pub fn Title.key(self) -> Text {
  (skipped, filed) = @split()
  is_wrong = @has_own_count() and not may_be_article(skipped, filed)
  key_without_article(if is_wrong { @text } else { filed })
}

// An article is a whole word with no digit or stop, and more follows it than a volume's number.
fn may_be_article(skipped: Str, filed: Str) -> Bool {
  word = unicode.split_prefix_where(skipped, is_between_words).1
  if word.is_empty() { return true }
  up_to_next = word + unicode.split_prefix_where(filed, is_between_words).0
  not unicode.split_suffix_where(up_to_next, is_between_words).1.is_empty()
    and up_to_next.bytes.find_in(not_in_articles) is none
    and words(filed).size > volumes.numbering_at_end(skipped + filed).size
}

const not_in_articles = ascii_set(".,:;0123456789")

fn is_between_words(c: Char) -> Bool { c.is_space() or unicode.is_punctuation_or_symbol(c) }

// For a title with no record to say what to skip, an English article is skipped.
pub fn Title.typed(text: Str) -> Title {
  article = ["the ", "a ", "an "].first_where(each => text.lower_ascii().starts_with(each))
  Title { text, nonfiling: (article else "").size }
}

// Says whether it skips something other than an English article.
pub fn Title.has_own_count(self) -> Bool {
  @nonfiling > 0 and @nonfiling != Title.typed(@text).nonfiling
}
