// What each name that the librarian has given counts as.
part of corrections

// For the key of each name that the librarian has given, what it counts as, unless it's dropped.
type Renames = Map<Text, Name?>

fn renames_in(all_rows: [Correction], kind: Kind) -> Renames {
  claim every key, _ in result {
    any row in all_rows { is_named_in(row, kind, key) }
  }

  claim if kind == :author and agree(all_rows) {
    every row in all_rows {
      every key: Text {
        if is_named_in(row, kind, key) {
          result.get(key) is some(name) and name?.key == row.to?.key
        }
      }
    }
  }

  rows = all_rows.filter(row => row.kind == kind)
  var found = Renames()
  for at, row in rows {
    invariant every key, name in found {
      (kind != :author or name?.key == key) and any done in rows { done.to?.key == key }
    }

    invariant every done in rows[..at] {
      if done.to is some(to) { found.has(to.key) }
    }

    if row.to is some(to) { add_spelling(edit found, kind, to) }
  }

  for at, row in rows {
    invariant every key, _ in found {
      any done in rows { is_named_in(done, kind, key) }
    }

    invariant if kind == :author and agree(all_rows) {
      every done in rows {
        if done.to is some(to) { found.get(to.key) is some(name) and name?.key == to.key }
      }
    }

    invariant if kind == :author and agree(all_rows) {
      every done in rows[..at] {
        found.get(done.from.key) is some(name) and name?.key == done.to?.key
      }
    }

    found[row.from.key] = if row.to is some(to) { found[to.key] } else { none }
  }

  found
}

fn names_for_authors(rows: [Correction]) -> AuthorNames {
  proved require agree(rows)
  claim are_followed(rows, result)

  var names = AuthorNames {}
  renames = renames_in(rows, :author)
  for key, renamed in renames {
    invariant every done, _ in names.corrected { renames.has(done) }
    invariant every done, name in renames {
      _rest.has(done) or names.corrected.get(done) == (name else Name { text: "", key: "" })
    }

    names.corrected[key] = renamed else Name { text: "", key: "" }
  }

  names
}

fn add_spelling(edit renames: Renames, kind: Kind, name: Name) {
  if renames.has(name.key) { return }
  renames[name.key] = if outcome(renames, kind, name) is :kept(kept) { kept } else { none }
}

// A misleading name is dropped too, but with a warning.
type Outcome = kept(Name) | dropped | misleading(reason: Text)

// Says what becomes of a name that's typed or in a "to". Both the lists and the warnings go by
// this.
fn outcome(renames: Renames, kind: Kind, name: Name) -> Outcome {
  if renames.get(name.key) is some(some(renamed)) { return :kept(renamed) }
  if why_misleading(kind, name) is some(reason) { return :misleading(reason) }
  if renames.has(name.key) { :dropped } else { :kept(name) }
}

// A name mustn't promise a print size or a language, since all of a work's editions would get it.
fn why_misleading(kind: Kind, name: Name) -> Text? {
  match kind {
    :series if print_size.says_large_print(name.text) => "says large print"
    :subject if subjects.is_for_a_language(name) => "is a language's heading"
    else => none
  }
}

fn typed_name(series: Mention) -> Name { Name { text: series.name.text, key: series.key } }
