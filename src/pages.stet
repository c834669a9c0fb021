// Lays out lists as pages of plain text, with a form feed between one page and the next.
part proofs/pages

import unicode

pub type Width = Int where 40 <= it <= 1000
pub type Height = Int where it >= 10

pub data Layout { title: Text, date: Text, width: Width, height: Height }

const header_height = 3

// Codes are lined up on their letters, in a margin this wide.
pub const code_margin = 8

pub spec fn in_margin(code: Str) -> [u8] { code.bytes.pad_start(6, ' ') + "  " }

// `under` is the heading to repeat if this line begins a page.
type Line { text: Text, code: Text? = none, under: Text = "", stays_with_next: Bool = false }
  claim if @code is some(code) { @text.starts_with(in_margin(code)) }

// A list, which begins on a new page.
pub type Section {
  name: Text,
  width: Width,
  heading: Text = "",
  under: Text = "",
  lines: List<Line> = [],
}

// The codes down the margin, from the top.
pub spec fn Section.codes(self) -> [Text] { @lines.filter_map(line => line.code) }

// What a text puts on paper, apart from its spaces.
spec fn ink(text: [u8]) -> [u8] { text.filter(byte => byte != ' ') }
spec fn words_ink(text: Str) -> [u8] { text.word_list().flat_map(word => ink(word)) }
spec fn Section.ink(self) -> [u8] { @lines.flat_map(line => ink(line.text)) }

pub fn Section.new(name: Str, layout: Layout) -> Section {
  claim result.codes() == []

  Section { name, width: layout.width }
}

pub fn Section.add_heading(edit self, heading: Str) {
  claim @codes() == (old self).codes()
  claim @ink() == (old self).ink() + words_ink(heading)

  @under = ""
  @add("", heading, stays_with_next: true)
  @heading = heading
  @under = heading
}

pub fn Section.add_subheading(edit self, margin: Str, subheading: Str) {
  claim @codes() == (old self).codes()
  claim @ink() == (old self).ink() + ink(margin) + words_ink(subheading)

  @under = @heading
  @add(margin, subheading, stays_with_next: true)
  @under = "{@heading} / {subheading}"
}

pub fn Section.add(edit self, margin: Str, text: Str, stays_with_next: Bool = false) {
  claim @codes() == (old self).codes()
  claim @ink() == (old self).ink() + ink(margin) + words_ink(text)

  @add_lines(none, margin, text, stays_with_next)
}

// Adds `text` with `code` in the margin beside it.
pub fn Section.add_coded(edit self, code: Str, indent: Int, text: Str, stays_with_next: Bool) {
  claim @codes() == (old self).codes() + [code]
  claim @ink() == (old self).ink() + ink(in_margin(code)) + words_ink(text)

  margin = code.pad_start(code_margin - 2) + "  " + spaces(indent)
  @add_lines(code, margin, text, stays_with_next)
}

// Adds `text` after `margin`, wrapped so that its further lines are indented a little more.
fn Section.add_lines(edit self, code: Text?, margin: Str, text: Str, stays_with_next: Bool) {
  proved require if code is some(given) { margin.starts_with(in_margin(given)) }
  claim @codes() == (old self).codes() + [code].filter_map(each => each)
  claim @ink() == (old self).ink() + ink(margin) + words_ink(text)

  indent = unicode.display_width(margin)
  rows = wrap(text, @width - indent, @width - indent - 2)
  for at, row in rows {
    invariant @codes()
      == (old self).codes() + if at == 0 { [] } else { [code].filter_map(each => each) }
    invariant @ink()
      == (old self).ink() + if at == 0 { [] } else { ink(margin) + ink_of(rows[..at]) }

    @lines.push(Line {
      text: if at == 0 { margin + row } else { spaces(indent + 2) + row },
      code: if at == 0 { code } else { none },
      under: @under,
      stays_with_next: stays_with_next or at < rows.size - 1,
    })
  }
}

fn spaces(count: Int) -> Text {
  claim ink(result) == []

  " ".repeat(count)
}

spec fn ink_of(rows: [Text]) -> [u8] { rows.flat_map(row => ink(row)) }

// Breaks at spaces, and inside a word only if it's too wide for a row of its own.
fn wrap(text: Str, first_width: Int, later_width: Int) -> List<Text> {
  claim result.size > 0

  // Apart from the spaces, the rows have just the text's words, in order.
  claim ink_of(result) == words_ink(text)

  var rows = List<Text>(), row = "", room = first_width
  words = text.words().list()
  for at, word in words {
    invariant ink_of(rows) + ink(row) == words[..at].flat_map(each => ink(each))

    spec done = ink_of(rows) + ink(row)
    if not row.is_empty() {
      if unicode.display_width(word) < room {
        row.push(' ')
        room -= 1
      } else {
        rows.push(replace(edit row, ""))
        room = later_width
      }
    }

    var characters = unicode.graphemes(word)
    while not characters.rest.is_empty() {
      invariant ink_of(rows) + ink(row) + ink(characters.rest) == done + ink(word)

      character = characters.next() else panic("text that isn't empty has a character")
      width = unicode.display_width(character)
      if width > room and not row.is_empty() {
        rows.push(replace(edit row, ""))
        room = later_width
      }

      row.add(character)
      room -= width
    }
  }

  rows.push(row)
  rows
}

fn paginate(lines: [Line], room: Int) -> List<List<Line>> {
  proved require room > 0

  // The pages have all the lines, once each and in order, and no page is empty or too long.
  claim result.flat_map(page => page) == lines
  claim every page in result { 0 < page.size <= room }

  var pages = List<List<Line>>(), start = 0
  while start < lines.size {
    end = start + page_size(lines[start..], room)
    pages.push(copy lines[start..end])
    start = end
  }

  pages
}

// Lines that stay together are only parted if they'd fill a page by themselves.
fn page_size(lines: [Line], room: Int) -> Int {
  if lines.size <= room { return lines.size }
  last = lines[..room].find_last_where(line => not line.stays_with_next) else return room
  last + 1
}

data Page { name: Text, header: Text = "", lines: List<Line> }

fn pages_of(sections: [Section], layout: Layout) -> List<Page> {
  claim lines_on(result) == sections.flat_map(section => section.lines)
  claim every page in result {
    0 < page.lines.size <= layout.height - 3 and page.header.ends_with("\n")
  }

  var pages = List<Page>()
  for section in sections {
    parts = paginate(section.lines, layout.height - header_height)
    added = parts.map(lines => Page { name: section.name, lines })
    proof flat_map_same(added, page => page.lines, parts, lines => lines)
    pages.append(added)
  }

  for at in 0..pages.size { pages[at].header = header(pages[at], at, pages.size, layout) }

  pages
}

spec fn lines_on(pages: [Page]) -> [Line] { pages.flat_map(page => page.lines) }

spec fn text_of(pages: [Page]) -> [u8] {
  pages.flat_map(page => page.header.bytes + page.lines.flat_map(line => line.text.bytes + "\n"))
}

// A line of the text has this code in its margin.
pub spec fn shows(printed: [u8], code: Str) -> Bool { printed.contains("\n" + in_margin(code)) }

pub fn print(sections: [Section], layout: Layout) -> Text {
  // The text is just the lines, in order, with a header at the top of each page.
  claim result == text_of(pages_of(sections, layout))
  claim every section in sections {
    every code in section.codes() { shows(result, code) }
  }

  pages = pages_of(sections, layout)
  var printed = ""
  for at, page in pages {
    invariant printed == text_of(pages[..at])

    add_page(edit printed, page)
  }

  prove every section in sections {
    every code in section.codes() { shows(printed, code) }
  } by {
    text_shows(pages, code)
  }

  printed
}

fn add_page(edit printed: Text, page: Page) {
  claim printed == old printed + page.header + page.lines.flat_map(line => line.text.bytes + "\n")

  printed.add(page.header)
  for line in page.lines { printed.add("{line.text}\n") }
}

fn header(page: Page, at: Size, page_count: Size, layout: Layout) -> Text {
  claim result.ends_with("\n")

  (if at > 0 { "\u{c}" } else { "" })
    + spread(layout.title, "Page {at + 1} of {page_count}", layout.width)
    + spread(page.name, layout.date, layout.width)
    + rule(page.lines[0].under, layout.width)
}

fn spread(left: Str, right: Str, width: Width) -> Text {
  "{unicode.fit(left, width - right.size - 1, "...")} {right}\n"
}

// The rule below a page's header carries the heading that the page continues.
fn rule(continued: Str, width: Width) -> Text {
  if continued.is_empty() { return "{"-".repeat(width)}\n" }
  heading = unicode.truncate(continued, width - " (continued) ---".size, "...")
  "{unicode.pad_end("{heading} (continued) ", width, '-')}\n"
}
