fn small_pages() -> Layout {
  Layout { title: "Cart", date: "2027-01-09", width: 40, height: 10 }
}

// Returns each page's lines, from the rule on.
fn bodies(section: Section) -> List<List<Text>> {
  printed = print([section], small_pages())
  printed.split('\u{c}').map(page => page.lines()[2..].map(line => copy line))
}

fn with_entries(count: Int) -> Section {
  var section = Section("List", small_pages())
  section.add_heading("Austen")
  for at in 0..count { section.add("  ", "Book {at}") }
  section
}

test "each section begins a numbered page" {
  expect print([with_entries(1), with_entries(0)], small_pages()).lines() == [
    "Cart                         Page 1 of 2",
    "List                          2027-01-09",
    "----------------------------------------",
    "Austen",
    "  Book 0",
    "\u{c}Cart                         Page 2 of 2",
    "List                          2027-01-09",
    "----------------------------------------",
    "Austen",
  ]
}

test "a heading is repeated on the next page" {
  expect bodies(with_entries(7))[1] == ["Austen (continued) ---------------------", "  Book 6"]
}

test "a subheading is repeated with its heading" {
  var section = with_entries(4)
  section.add_subheading("  ", "Letters")
  for at in 0..2 { section.add("    ", "Letter {at}") }
  expect bodies(section)[1] == ["Austen / Letters (continued) -----------", "    Letter 1"]
}

test "a heading stays with its first entry, and an entry stays whole" {
  var section = with_entries(each(4, 5))
  section.add_heading("Defoe")
  section.add("  1  ", "The life and strange surprising adventures of Robinson Crusoe")
  expect bodies(section)[1] == [
    "----------------------------------------",
    "Defoe",
    "  1  The life and strange surprising",
    "       adventures of Robinson Crusoe",
  ]
}

table Word | text: Str  | repeats: Int {
  short    | "ab "      | 1
  accented | "e\u{301}" | 3
  wide     | "書"       | 30
  endless  | "word "    | 90
}

test "whatever the text, it all fits on the paper" (entries: List<(Bool, List<Word>)>) {
  var section = Section("List", small_pages()), written = ""
  for (is_heading, words) in entries.first_items(8) {
    text = words.first_items(8).map(word => word.text.repeat(word.repeats)).join("")
    if is_heading { section.add_heading(text) } else { section.add("      ", text) }
    written.add(text)
  }

  if entries.is_empty() { return }
  pages = bodies(section)
  for page in pages {
    expect page.size + 2 <= 10 and page.all(line => unicode.display_width(line) <= 40)
  }

  expect pages.map(page => page[1..].join("")).join("").replace(" ", "") == written.replace(" ", "")
}
