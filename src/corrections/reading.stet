// Reads the corrections file.
part of corrections

// The file as it's written. `drops_other_subjects` stands for the row "subject,*,", which isn't
// among `rows`.
pub type Written { rows: List<Correction> = [], drops_other_subjects: Bool = false }
  claim agree(@rows)

pub fn Written.empty() -> Written { Written {} }

pub fn read(text: Str) -> Written {
  var rows = List<Correction>(), drops_other_subjects = false
  bad_rows = sheet.each_row(text, ["kind", "from", "to"], [], cells => {
    row = parse_row(cells)
    if row.from.text == "*" { drops_other_subjects = true } else { rows.push(row) }
  })

  refuse_contradictions(rows, bad_rows)
  Written { rows, drops_other_subjects }
}

fn parse_row(cells: Cells) -> Correction {
  line = cells.line
  written_kind = cells.get("kind")
  kind = Kind.from_name(filing.key(written_kind))
    else fail Problem { line, message: "\"{written_kind}\" isn't author, series or subject" }

  from = cells.get("from")
  to = cells.get("to")
  is_dropped =
    to.is_empty() or (kind == :author and (is_nameless(to) or filing.key(to) == "no author"))

  // An author of "?" is blank too. A row may still drop it, to put a typed "?" under "No author".
  if from.is_empty() or (kind == :author and from != "*" and is_nameless(from) and not is_dropped) {
    fail Problem { line, message: "\"from\" is blank" }
  }

  if to == "*" or (from == "*" and not (kind == :subject and to.is_empty())) {
    fail Problem { line, message: "* can only be a subject's \"from\", with a blank \"to\"" }
  }

  // A subject goes to the whole work, so this one would be given to its regular print too.
  if kind == :subject and print_size.says_large_print(to) {
    fail Problem { line, message: "\"{to}\" can't be a subject, since it says large print" }
  }

  Correction {
    line,
    kind,
    from: name_of(kind, from),
    to: if is_dropped { none } else { name_of(kind, to) },
  }
}

fn is_nameless(author: Str) -> Bool { typos.letters(author).is_empty() }

fn name_of(kind: Kind, text: Str) -> Name {
  key = match kind {
    :series => mentions.typed_key(text)
    :author | :subject => filing.key(text)
  }

  Name { text, key }
}
