// Lays out lists as pages of plain text, with a form feed between one page and the next.
import unicode

pub type Width = Int where 40 <= it <= 1000
pub type Height = Int where it >= 10

pub data Layout { title: Text, date: Text, width: Width, height: Height }

const header_height = 3

// `under` is the heading to repeat if this line begins a page.
data Line { text: Text, under: Text = "", stays_with_next: Bool = false }

// A list, which begins on a new page.
pub type Section {
  name: Text,
  width: Width,
  heading: Text = "",
  under: Text = "",
  lines: List<Line> = [],
}

pub fn Section.new(name: Str, layout: Layout) -> Section { Section { name, width: layout.width } }

pub fn Section.add_heading(edit self, heading: Str) {
  @under = ""
  @add("", heading, stays_with_next: true)
  @heading = heading
  @under = heading
}

pub fn Section.add_subheading(edit self, margin: Str, subheading: Str) {
  @under = @heading
  @add(margin, subheading, stays_with_next: true)
  @under = "{@heading} / {subheading}"
}

// Adds `text` after `margin`, wrapped so that its further lines are indented a little more.
pub fn Section.add(edit self, margin: Str, text: Str, stays_with_next: Bool = false) {
  indent = unicode.display_width(margin)
  rows = wrap(text, @width - indent, @width - indent - 2)
  for at, row in rows {
    @lines.push(Line {
      text: if at == 0 { margin + row } else { " ".repeat(indent + 2) + row },
      under: @under,
      stays_with_next: stays_with_next or at < rows.size - 1,
    })
  }
}

// Breaks at spaces, and inside a word only if it's too wide for a row of its own.
fn wrap(text: Str, first_width: Int, later_width: Int) -> List<Text> {
  var rows = List<Text>(), row = "", room = first_width
  for word in text.words() {
    if not row.is_empty() {
      if unicode.display_width(word) < room {
        row.push(' ')
        room -= 1
      } else {
        rows.push(replace(edit row, ""))
        room = later_width
      }
    }

    for character in unicode.graphemes(word) {
      width = unicode.display_width(character)
      if width > room and not row.is_empty() {
        rows.push(replace(edit row, ""))
        room = later_width
      }

      row.add(character)
      room -= width
    }
  }

  rows.push(row)
  rows
}

fn paginate(lines: [Line], room: Int) -> List<List<Line>> {
  proved require room > 0

  // The pages have all the lines, once each and in order, and no page is empty or too long.
  claim result.flat_map(page => page) == lines
  claim every page in result { 0 < page.size <= room }

  var pages = List<List<Line>>(), start = 0
  while start < lines.size {
    end = start + page_size(lines[start..], room)
    pages.push(copy lines[start..end])
    start = end
  }

  pages
}

// Lines that stay together are only parted if they'd fill a page by themselves.
fn page_size(lines: [Line], room: Int) -> Int {
  if lines.size <= room { return lines.size }
  last = lines[..room].find_last_where(line => not line.stays_with_next) else return room
  last + 1
}

pub fn print(sections: [Section], layout: Layout) -> Text {
  pages = sections.flat_map(section => {
    paginate(section.lines, layout.height - header_height).map(lines => (section.name, lines))
  })

  var printed = ""
  for at, (name, lines) in pages {
    if at > 0 { printed.push('\u{c}') }
    printed.add(spread(layout.title, "Page {at + 1} of {pages.size}", layout.width))
    printed.add(spread(name, layout.date, layout.width))
    printed.add(rule(lines[0].under, layout.width))
    for line in lines { printed.add("{line.text}\n") }
  }

  printed
}

fn spread(left: Str, right: Str, width: Width) -> Text {
  "{unicode.fit(left, width - right.size - 1, "...")} {right}\n"
}

// The rule below a page's header carries the heading that the page continues.
fn rule(continued: Str, width: Width) -> Text {
  if continued.is_empty() { return "{"-".repeat(width)}\n" }
  heading = unicode.truncate(continued, width - " (continued) ---".size, "...")
  "{unicode.pad_end("{heading} (continued) ", width, '-')}\n"
}
