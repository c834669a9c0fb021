// These tests run the real main on a simulated machine.
import server/scenarios {
  CommandResult, check_all_or_nothing, check_concurrent, read_file, run_command, write_file,
}

const records = `
  =001  r1
  =100  1\$aAusten, Jane.
  =245  10$aEmma.

  =001  r2
  =100  1\$aSachar, Louis.
  =245  10$aHoles.
  `

fn with_tool(scene: fn()) {
  files: List<(Str, [u8])> = [
    ("records", records),
    ("emma", "copy,record,status\n1,r1,in"),
    ("holes", "copy,record,status\n2,r2,in"),
    ("both", "copy,record,status\n1,r1,in\n2,r2,in"),
  ]

  scenarios.run(main, autostart: false, files: files, scene)
}

fn printing(inventory_file: Str, more: Str = "") -> Text {
  "records --inventory {inventory_file} --codes codes --date 2027-01-09 {more}"
}

fn first_printing(inventory_file: Str, more: Str = "") -> Text {
  printing(inventory_file, "--first-printing {more}")
}

fn refusal(exit_code: Int, messages: [Str]) -> CommandResult {
  CommandResult { exit_code, stderr: messages.map(message => "bookcart: {message}\n").join("") }
}

test "a catalog is printed, and its codes last until the next one" with scenarios {
  with_tool(() => {
    expect run_command(first_printing("holes")).stdout.contains("001B  Holes")
    expect run_command(printing("both", "--width 40 --title 'Pod C' -o out")) == CommandResult {}
    expect (read_file("out") else "").lines() == [
      "Pod C                        Page 1 of 2",
      "Books by author               2027-01-09",
      "----------------------------------------",
      "To ask for a book, write its code, with",
      "  the letter, on your request slip.",
      "",
      "Austen, Jane",
      "  002C  Emma",
      "Sachar, Louis",
      "  001B  Holes",
      "\u{c}Pod C                        Page 2 of 2",
      "Books by subject              2027-01-09",
      "----------------------------------------",
      "Other books",
      "  002C  Emma / Austen, Jane",
      "  001B  Holes / Sachar, Louis",
    ]
  })
}

test "codes are never started again by accident" with scenarios {
  with_tool(() => {
    expect run_command(printing("both"))
      == refusal(1, ["codes: no such file; if this cart has no codes yet, add --first-printing"])
    expect run_command(first_printing("holes")).exit_code == 0
    expect run_command(first_printing("both")).stdout.contains("001B  Holes")

    write_file("codes", "")
    expect run_command(first_printing("both")).exit_code == 1
    expect read_file("codes") == ""
  })
}

test "a bad inventory prints nothing and uses no codes" with scenarios {
  with_tool(() => {
    write_file("bad", "copy,record,status\n1,r1,in\n2,r9,in")
    expect run_command(first_printing("bad")) == refusal(1, [
      "bad:3: copy 2 needs a title, since no record has r9",
      "nothing was printed; mend the inventory first",
    ])

    write_file("bad", [0xe9])
    expect run_command(first_printing("bad")) == refusal(1, ["bad: save it as CSV in UTF-8"])
    expect run_command(first_printing("x")) == refusal(2, ["x: no such file or folder"])
    expect read_file("codes") is none
  })
}

test "a damaged record that no copy needs is only a warning" with scenarios {
  with_tool(() => {
    write_file("more", "oops")
    ran = run_command(first_printing("both", "more"))
    expect ran.exit_code == 0 and ran.stdout.contains("Emma")
    expect ran.stderr == "bookcart: more:1: skipped a record: the line doesn't begin with a tag\n"
  })
}

test "the catalog is never written over an input or the codes" with scenarios {
  with_tool(() => {
    name = each("records", "both", "codes")
    expect run_command(first_printing("both", "{each("-o", "--staff")} ./{name}"))
      == refusal(2, ["won't write over {name}"])
    expect run_command(printing("both")).exit_code == 0
  })
}

test "the staff list isn't written over the catalog" with scenarios {
  with_tool(() => {
    expect run_command(first_printing("both", "-o out --staff ./out"))
      == refusal(2, ["won't write over ./out"])
    expect (read_file("out") else "").contains("Books by author")
  })
}

test "the staff list accounts for every code that was ever printed" with scenarios {
  with_tool(() => {
    header = "copy,record,status,title,author"
    write_file("typo", "=001  r3\n=100  1 $aAusten, Jane.\n=245  10$aEmmma")
    write_file("cart", "{header}\n1,r1,in\n2,r2,in\n3,r3,in")
    expect run_command(first_printing("cart", "typo")).exit_code == 0

    write_file("typo", "=001  r3\n=100  1 $aAusten, Jane.\n=245  10$aEmma")
    write_file("cart", "{header}\n1,r1,in\n2,r2,lost\n3,r3,out\n4,,in,EMMA,Austen Jane")
    expect run_command(printing("cart", "typo --staff staff")).exit_code == 0
    expect (read_file("staff") else "").lines()[3..] == [
      "  001B  Emma / Austen, Jane",
      "          Available: 1, 4 (EMMA)",
      "          Out: 3",
      "  002C  Holes / Sachar, Louis",
      "          No longer on the cart",
      "  003D  Emmma / Austen, Jane",
      "          See 001B",
    ]
  })
}

test "a bad option or output has its own exit code" with scenarios {
  with_tool(() => {
    expect run_command(first_printing("both", each("--width 39", "--lines 9"))).exit_code == 2
    expect run_command(first_printing("both", "-o nowhere/out")).exit_code == 3
  })
}

test "two printings at once don't give out the same code" with scenarios {
  with_tool(() => check_concurrent(first_printing("emma"), first_printing("holes")))
}

test "whatever fails, the codes are the old ones or the new ones" with scenarios {
  with_tool(() => {
    expect run_command(first_printing("holes")).exit_code == 0
    check_all_or_nothing(printing("both"))
  })
}
