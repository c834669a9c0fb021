// What's refused in an inventory, and what only gets a warning.
import server/scenarios { read_file, run_command, write_file }
import ../main { available_copies, first_printing, refusal, with_tool }

test "a bad inventory prints nothing and uses no codes" with scenarios {
  with_tool(() => {
    write_file("bad", "copy,record,status\n1,r1,in\n2,r9,in")
    expect run_command(first_printing("bad")) == refusal(1, [
      "bad:3: copy 2 needs a title, since no record has r9",
      "nothing was printed; mend the inventory first",
    ])

    write_file("bad", [0xe9])
    expect run_command(first_printing("bad")) == refusal(1, ["bad: save it as CSV in UTF-8"])
    expect run_command(first_printing("x")) == refusal(2, ["x: no such file or folder"])
    expect read_file("codes") is none
  })
}

test "quotation marks that swallow rows stop the printing" with scenarios {
  rows = each(
    "2,,in,Cujo,King,\"torn\n3,,in,It,King,\n4,,in,Misery,King,spine 2\"",
    "2,,in,Cujo,\",\n3,,in,It,\",",
  )

  problem = "a quoted cell runs on over several rows; look for a stray quotation mark"
  with_tool(() => {
    write_file("cart", "copy,record,status,title,author,notes\n1,r1,in\n{rows}\n5,,in,Rage,King,")
    expect run_command(first_printing("cart"))
      == refusal(1, ["cart:3: {problem}", "nothing was printed; mend the inventory first"])

    write_file("fixes", "kind;from;to\nauthor;Austen Jane;\"\nauthor;Sachar Louis;\"")
    expect run_command(first_printing("both", "--corrections fixes"))
      == refusal(1, ["fixes:2: {problem}", "nothing was printed; mend the corrections first"])
    expect read_file("codes") is none
  })
}

test "a cell's second line gets a warning just if it could be a copy" with scenarios {
  (rest, is_copy) = each(
    ("2\",r2,in", true),
    ("2\",,,Cujo", true),
    ("2\",r2,lost", false),
    ("and taped\",May 1", false),
    ("and taped\"", false),
  )

  with_tool(() => {
    write_file("cart", "\ncopy,record,status,title,notes,due,a,b\n1,r1,in,,\"torn\r\n{rest}")
    ran = run_command(first_printing("cart"))
    warning = "quotation marks join this line to the row above, so if it's a copy, it isn't listed"
    expect ran.exit_code == 0 and ran.stdout.contains("001B  Emma")
    expect ran.stderr == if is_copy { "bookcart: cart:4: {warning}\n" } else { "" }
  })
}

type Stray = at_start | at_end | ditto
type Strays = List<(u8, u8, Stray)> where it.size <= 3

// The rows leave off the last columns, so two that are run together may still fit the headings.
test "wherever quotation marks stray, each copy is listed or else something is said" (
  strays: Strays,
  notes_come_first: Bool,
) with scenarios {
  separator = each(",", ";", "\t")
  var grid: List<List<Text>> = [["copy", "record", "status", "due", "a", "b", "c", "d", "e"]]
  for id in 1..=3 { grid.push(["{id}", "r1", "in", "May"]) }
  if notes_come_first {
    for edit cells in grid { cells.insert(0, "notes") }
  }

  for (row, column, stray) in strays {
    edit cells = grid[Int(row) % grid.size]

    // Marks are drawn most often at the ends of a row, where they swallow no separator.
    at = [0, cells.size - 1, Int(column) / 3 % cells.size][Int(column) % 3]
    cells[at] = match stray {
      :at_start => "\"{cells[at]}"
      :at_end => "{cells[at]}\""
      :ditto => "\""
    }
  }

  with_tool(() => {
    write_file("cart", grid.map(cells => cells.join(separator)).join("\n"))
    ran = run_command(first_printing("cart", "--staff staff"))
    listed = available_copies(read_file("staff") else "")
    expect listed.size == 3 or ran.stderr.starts_with("bookcart: cart:")
    expect ran.exit_code == if listed.is_empty() { 1 } else { 0 }
  })
}

test "a typed language that isn't known is used, with a warning" with scenarios {
  with_tool(() => {
    write_file("cart", "copy,record,status,language\n1,r1,in,\n27,r1,in,Samoan")
    ran = run_command(first_printing("cart"))
    expect ran.exit_code == 0 and ran.stdout.contains("001B  Emma\n  002C    Emma [samoan]\n")
    expect ran.stdout.contains("samoan, books in\n  002C  Emma [samoan] / Austen, Jane\n")
    expect ran.stderr
      == "bookcart: cart:3: copy 27 is in \"samoan\", which isn't a known language\n"
  })
}

test "a typed subject that says large print stops the printing" with scenarios {
  with_tool(() => {
    write_file("cart", "copy,record,status,subject\n1,r1,in,\n2,r1,in,Large type books")
    expect run_command(first_printing("cart")) == refusal(1, [
      "cart:3: \"Large type books\" can't be a subject; use the \"large print\" column",
      "nothing was printed; mend the inventory first",
    ])

    expect read_file("codes") is none
  })
}

test "two numbers for one work print nothing, and both copies are named" with scenarios {
  with_tool(() => {
    header = "copy,record,status,large print,series,series number"
    write_file("cart", "{header}\nA71,r1,in,,Jack Reacher,3\nB82,r1,out,yes,Reacher,4")
    write_file("fixes", "kind,from,to\nseries,Reacher,Jack Reacher")
    expect run_command(first_printing("cart", "--corrections fixes")) == refusal(1, [
      `cart:2: copy A71 is number 3 in "Jack Reacher", but copy B82 of the same work is number 4`,
      `cart:3: copy B82 is number 4 in "Jack Reacher", but copy A71 of the same work is number 3`,
      "nothing was printed; mend the inventory first",
    ])

    expect read_file("codes") is none
  })
}
