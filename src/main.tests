// These tests run the real main on a simulated machine. So do those in end_to_end/, which share the
// helpers here.
import server/scenarios {
  CommandResult, check_all_or_nothing, check_concurrent, read_file, run_command, write_file,
}

const records = `
  =001  r1
  =100  1\$aAusten, Jane.
  =245  10$aEmma.

  =001  r2
  =100  1\$aSachar, Louis.
  =245  10$aHoles.
  `

pub fn with_tool(scene: fn()) {
  files: List<(Str, [u8])> = [
    ("records", records),
    ("emma", "copy,record,status\n1,r1,in"),
    ("holes", "copy,record,status\n2,r2,in"),
    ("both", "copy,record,status\n1,r1,in\n2,r2,in"),
  ]

  scenarios.run(main, autostart: false, files: files, scene)
}

pub fn printing(inventory_file: Str, more: Str = "") -> Text {
  "records --inventory {inventory_file} --codes codes --date 2027-01-09 {more}"
}

pub fn first_printing(inventory_file: Str, more: Str = "") -> Text {
  printing(inventory_file, "--first-printing {more}")
}

pub fn refusal(exit_code: Int, messages: [Str]) -> CommandResult {
  CommandResult { exit_code, stderr: messages.map(message => "bookcart: {message}\n").join("") }
}

// Prints a cart with these rows, and returns the code of each available copy, by its number.
pub fn codes_for(rows: [Str]) -> List<Text> {
  write_file("cart", "copy,record,status,title,author,large print\n{rows.join("\n")}")
  expect run_command(first_printing("cart", "--staff staff")).exit_code == 0
  available_copies(read_file("staff") else "").sorted().map(listed => listed.1)
}

// Returns the code and the rest of each line that begins with one.
pub fn coded_lines(printed: Str) -> List<(Text, Text)> {
  printed.lines()
    .filter(line => line.starts_with("  0"))
    .map(line => (copy line[2..6], copy line[8..]))
}

// Reads the staff list's available copies, with the code that each is under.
pub fn available_copies(staff_list: Str) -> List<(Text, Text)> {
  var found = List<(Text, Text)>(), code = ""
  for line in staff_list.lines() {
    if line.starts_with("  0") { code = line[2..6] }
    if line.trim().strip_prefix("Available: ") is some(ids) {
      for id in ids.split_text(", ") { found.push((id, code)) }
    }
  }

  found
}

test "a catalog is printed, and its codes last until the next one" with scenarios {
  with_tool(() => {
    expect run_command(first_printing("holes")).stdout.contains("001B  Holes")
    expect run_command(printing("both", "--width 40 --title 'Pod C' -o out")) == CommandResult {}
    expect (read_file("out") else "").lines() == [
      "Pod C                        Page 1 of 2",
      "Books by author               2027-01-09",
      "----------------------------------------",
      "To ask for a book, write its code, with",
      "  the letter, on your request slip.",
      "",
      "Austen, Jane",
      "  002C  Emma",
      "Sachar, Louis",
      "  001B  Holes",
      "\u{c}Pod C                        Page 2 of 2",
      "Books by subject              2027-01-09",
      "----------------------------------------",
      "Other books",
      "  002C  Emma / Austen, Jane",
      "  001B  Holes / Sachar, Louis",
    ]
  })
}

test "codes are never started again by accident" with scenarios {
  with_tool(() => {
    expect run_command(printing("both"))
      == refusal(1, ["codes: no such file; if this cart has no codes yet, add --first-printing"])
    expect run_command(first_printing("holes")).exit_code == 0
    expect run_command(first_printing("both")).stdout.contains("001B  Holes")

    write_file("codes", "")
    expect run_command(first_printing("both")).exit_code == 1
    expect read_file("codes") == ""
  })
}

test "a damaged record that no copy needs is only a warning" with scenarios {
  with_tool(() => {
    write_file("more", "oops")
    ran = run_command(first_printing("both", "more"))
    expect ran.exit_code == 0 and ran.stdout.contains("Emma")
    expect ran.stderr == "bookcart: more:1: skipped a record: the line doesn't begin with a tag\n"
  })
}

test "neither list is written over the corrections" with scenarios {
  with_tool(() => {
    write_file("fixes", "kind,from,to")
    expect run_command(
      first_printing("both", "--corrections fixes {each("-o", "--staff")} ./fixes")
    ) == refusal(2, ["won't write over fixes"])
    expect read_file("fixes") == "kind,from,to"
  })
}

test "the catalog is never written over an input or the codes" with scenarios {
  with_tool(() => {
    name = each("records", "both", "codes")
    expect run_command(first_printing("both", "{each("-o", "--staff")} ./{name}"))
      == refusal(2, ["won't write over {name}"])
    expect run_command(printing("both")).exit_code == 0
  })
}

test "the staff list isn't written over the catalog" with scenarios {
  with_tool(() => {
    expect run_command(first_printing("both", "-o out --staff ./out"))
      == refusal(2, ["won't write over ./out"])
    expect (read_file("out") else "").contains("Books by author")
  })
}

test "a bad option or output has its own exit code" with scenarios {
  with_tool(() => {
    expect run_command(first_printing("both", each("--width 39", "--lines 9"))).exit_code == 2
    expect run_command(first_printing("both", "-o nowhere/out")).exit_code == 3
  })
}

test "two printings at once don't give out the same code" with scenarios {
  with_tool(() => check_concurrent(first_printing("emma"), first_printing("holes")))
}

test "whatever fails, the codes are the old ones or the new ones" with scenarios {
  with_tool(() => {
    expect run_command(first_printing("holes")).exit_code == 0
    check_all_or_nothing(printing("both"))
  })
}
