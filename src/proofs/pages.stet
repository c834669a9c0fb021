// Why a code that's on some line of a page is in the printed text.
part of pages

proof fn text_shows(pages: [Page], code: Str) {
  require every page in pages { page.header.ends_with("\n") }
  require any line in lines_on(pages) { line.code == code }
  claim shows(text_of(pages), code)

  rest = pages[..pages.size - 1]
  last = pages[pages.size - 1]
  if any line in last.lines { line.code == code } {
    lines_show(text_of(rest) + last.header, last.lines, code)
  } else {
    text_shows(rest, code)
  }
}

proof fn lines_show(above: [u8], lines: [Line], code: Str) {
  require above.ends_with("\n"), any line in lines { line.code == code }
  claim shows(above + lines.flat_map(line => line.text.bytes + "\n"), code)

  rest = lines[..lines.size - 1]
  last = lines[lines.size - 1]
  before = above + rest.flat_map(line => line.text.bytes + "\n")
  prove above + lines.flat_map(line => line.text.bytes + "\n") == before + (last.text.bytes + "\n")
  if last.code != code { lines_show(above, rest, code) }
}
