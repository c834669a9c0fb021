// Why a code that's on some line of a page is in the printed text.
part of pages

proof fn text_shows(pages: [Page], code: Str) {
  require every page in pages { page.header.ends_with("\n") }
  require any line in lines_on(pages) { line.code == code }
  claim shows(text_of(pages), code)

  rest = pages[..pages.size - 1]
  last = pages[pages.size - 1]
  body = last.lines.flat_map(line => line.text.bytes + "\n")
  prove text_of(pages) == text_of(rest) + last.header + body
  if any line in last.lines { line.code == code } {
    lines_show(text_of(rest) + last.header, last.lines, code)
  } else {
    text_shows(rest, code)
    still_shows(text_of(rest), last.header.bytes + body, code)
  }
}

proof fn lines_show(above: [u8], lines: [Line], code: Str) {
  require above.ends_with("\n"), any line in lines { line.code == code }
  claim shows(above + lines.flat_map(line => line.text.bytes + "\n"), code)

  rest = lines[..lines.size - 1]
  last = lines[lines.size - 1]
  before = above + rest.flat_map(line => line.text.bytes + "\n")
  prove above + lines.flat_map(line => line.text.bytes + "\n") == before + (last.text.bytes + "\n")
  if last.code == code {
    prove before.ends_with("\n") by { cases rest.size == 0 }
    prove appears_at(before + (last.text.bytes + "\n"), "\n" + in_margin(code), before.size - 1)
  } else {
    lines_show(above, rest, code)
    still_shows(before, last.text.bytes + "\n", code)
  }
}

proof fn still_shows(text: [u8], more: [u8], code: Str) {
  require shows(text, code)
  claim shows(text + more, code)

  prove every at in 0..=text.size {
    if appears_at(text, "\n" + in_margin(code), at) {
      appears_at(text + more, "\n" + in_margin(code), at)
    }
  }
}
