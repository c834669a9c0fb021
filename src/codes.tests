import ./edition { Edition }

// Each line is "copy|record|author|title", with "|large" for large print. Returns each line's code,
// having saved the register and read it back, as happens between printings.
fn Register.print(edit self, lines: [Str]) -> List<Text> {
  copies = lines.map(line => {
    cells = line.split('|').list()
    var described = Edition.typed(cells[2], cells[3])
    described.key.is_large_print = cells.size > 4
    BookCopy { id: cells[0], record: cells[1], is_available: true, edition: described }
  })

  @assign(cart.group(copies))
  self = Register.decode(@encode())
  copies.map(each => @code_of(each.edition.key))
}

fn printed_once() -> Register {
  var register = Register.new()
  expect register.print([
    "1|r1|Herbert|Dnue", "2|r2|Austen|Emma", "3|r3|Austen|Emma", "4||Poe|Tales",
  ]) == ["001B", "002C", "002C", "003D"]
  register
}

test "a code is kept while its book is away, and isn't given to another" {
  var register = printed_once()
  expect register.print(["5|r5|Adams|Shardik"]) == ["004E"]
  expect register.print(["8|r8|Austen|Emma", "5|r5|Adams|Shardik"]) == ["002C", "004E"]
}

test "a code follows a correction" {
  var register = printed_once()
  expect register.print(["1|r1|Herbert|Dune"]) == ["001B"]
  expect register.print(["1|r1|Herbert, Frank|Dune|large"]) == ["001B"]
  expect register.print(["4||Poe, Edgar|Tales"]) == ["003D"]
}

test "a code stays when a typed book gets a record" {
  var register = printed_once()
  expect register.print(["4|r4|Poe, Edgar Allan|Tales: a selection"]) == ["003D"]
}

test "a code doesn't follow a copy's number to another book" {
  var register = printed_once()
  reused = each(
    "1|r9|Herbert|Destination void",
    "1|r1|Sachar|Holes",
    "4||Poe|Poems",
    "2|r9|Austen|Emma|large",
  )
  expect register.print([reused]) == ["004E"]
}

test "a copy that turns out to be large print leaves the code with the others" {
  var register = printed_once()
  expect register.print(["2|r2|Austen|Emma|large", "3|r3|Austen|Emma"]) == ["004E", "002C"]
}

test "when a correction splits a book, only one part keeps the code" {
  var register = printed_once()
  expect register.print(["2|r2|Austen|Persuasion", "3|r3|Austen|Sanditon"]) == ["002C", "004E"]
}

test "a register that was edited by hand is refused" {
  var entries = printed_once().entries
  entries[1].key = entries[0].key
  expect Register.decode(json.encode(SavedRegister { codes: entries })) fails Unreadable {
    reason: "code 002C is for the same book as an earlier one",
  }

  entries.remove(1)
  expect Register.decode(json.encode(SavedRegister { codes: entries })) fails Unreadable {
    reason: "code 002C is missing",
  }

  expect Register.decode(each("", `{}`, `{"codes":[`)) fails Unreadable { .. }
}

test "a code with one wrong digit, or two swapped, is no other book's" {
  issued = Set.of(List.filled_by(2000, at => code_at(at).into_bytes()))
  expect issued.size == 2000
  for code in issued {
    for at in 0..code.size - 1 {
      var miscopied = copy code
      miscopied.swap(at, at + 1)
      expect miscopied == code or not issued.has(miscopied)
      miscopied = copy code
      for digit in "0123456789".bytes {
        miscopied[at] = digit
        expect miscopied == code or not issued.has(miscopied)
      }
    }
  }
}
