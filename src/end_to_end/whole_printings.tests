// Each of these gives whole input files, and checks all that's printed.
import server/scenarios { run_command, write_file }
import ../main { first_printing, printing, refusal, with_tool }

test "records in the spaced style are printed on small pages" with scenarios {
  with_tool(() => {
    write_file(
      "records",
      `
        001 a
        100 1# |a {acute}Alvarez, Ann.
        245 14 |a The alder.
        490 0# |a Saga ; |v bk. 1

        001 b
        100 1# ‡a {acute}Alvarez, Ann.
        245 10 ‡a Birch.
        490 0# ‡a Saga ; ‡v book three

        001 c
        100 1# $a {acute}Alvarez, Ann.
        245 10 $a Cedar.
        490 0# $a Saga

        001 d
        100 1# $a {acute}Alvarez, Ann.
        245 12 $a A very long walk through
            the winter woods.
        `,
    )
    write_file("cart", "copy,record,status\n1,a,in\n2,b,in\n3,c,in\n4,d,in\n")

    ran = run_command(first_printing("cart", "--width 40 --lines 10 --title 'Pod C'"))
    expect ran.exit_code == 0
    expect ran.stderr == ""
    expect ran.stdout.lines() == [
      "Pod C                        Page 1 of 3",
      "Books by author               2027-01-09",
      "----------------------------------------",
      "To ask for a book, write its code, with",
      "  the letter, on your request slip.",
      "",
      "Álvarez, Ann",
      "  004E  A very long walk through the",
      "          winter woods",
      "\u{c}Pod C                        Page 2 of 3",
      "Books by author               2027-01-09",
      "Álvarez, Ann (continued) ---------------",
      "        Series: Saga",
      "          Missing: 2.",
      "  001B    1. The alder",
      "  002C    3. Birch",
      "  003D    (no number) Cedar",
      "\u{c}Pod C                        Page 3 of 3",
      "Books by subject              2027-01-09",
      "----------------------------------------",
      "Other books",
      "  003D  Cedar / Álvarez, Ann",
      "  001B  Saga, 1: The alder / Álvarez,",
      "          Ann",
      "  002C  Saga, 3: Birch / Álvarez, Ann",
      "  004E  A very long walk through the",
      "          winter woods / Álvarez, Ann",
    ]
  })
}

test "two donors' records are found by their codes and ISBNs" with scenarios {
  with_tool(() => {
    write_file(
      "records",
      `
        =001  17
        =100  1\$aChild, Lee.
        =245  10$aTripwire.
        =003  North
        =020  \\$a0684801221 (pbk.)
        =020  \\$a0306406152 (large print)
        =650  \0$aVeterans$zFlorida$vFiction.
        =650  \7$aSoldiers.$2fast
        `,
    )
    write_file(
      "south",
      `
        =001  17
        =100  1\$aSachar, Louis.
        =245  10$aHoles.
        =003  South
        =650  \7$aCamps.$2fast
        `,
    )
    rows = [
      "Copy;Record;Status;Notes",
      "1;(North)17;Available;",
      "2;978-0-306-40615-7;on cart;",
      "3;(South)17;;torn, taped",
      "4;0-684-80122-1;in;",
      "5;(South)17;on loan;",
    ]

    write_file("cart", rows.map(row => "{row}\r\n").join(""))

    ran = run_command(first_printing("cart", "south"))
    expect ran.exit_code == 0
    expect ran.stderr == ""
    expect ran.stdout.lines() == [
      "Book Cart Catalog                                                    Page 1 of 2",
      "Books by author                                                       2027-01-09",
      "--------------------------------------------------------------------------------",
      "To ask for a book, write its code, with the letter, on your request slip.",
      "",
      "Child, Lee",
      "  001B  Tripwire (2 copies)",
      "  002C    Tripwire [LARGE PRINT]",
      "Sachar, Louis",
      "  003D  Holes",
      "\u{c}Book Cart Catalog                                                    Page 2 of 2",
      "Books by subject                                                      2027-01-09",
      "--------------------------------------------------------------------------------",
      "Camps",
      "  003D  Holes / Sachar, Louis",
      "Large print books",
      "  002C  Tripwire [LARGE PRINT] / Child, Lee",
      "Veterans - Fiction",
      "  001B  Tripwire / Child, Lee (2 copies)",
      "  002C    Tripwire [LARGE PRINT]",
    ]
  })
}

test "a codes file of mixed ages gives codes that last, in any order of rows" with scenarios {
  with_tool(() => {
    write_file(
      "records",
      `
        =001  b1
        =100  1\$aSmith, Jeff.
        =245  10$aBone :$bfull color edition
        =490  0\$aBone ;$v1

        =001  b2
        =100  1\$aSmith, Jeff.
        =245  10$aBone :$bfull color edition
        =490  0\$aBone ;$v2

        =001  m1
        =100  1\$aKirkman, Robert.
        =245  14$aLos muertos vivientes
        =490  0\$aLos muertos vivientes ;$v1

        =001  m2
        =100  1\$aKirkman, Robert.
        =245  14$aLos muertos vivientes
        =490  0\$aLos muertos vivientes ;$v2

        =001  f1
        =100  1\$aGrisham, John.
        =245  14$aThe firm.

        =001  f2
        =100  1\$aGrisham, John.
        =245  14$aThe firm.
        =300  \\$a600 p. ;$c24 cm (large print)
        `,
    )
    write_file(
      "cart",
      `
        copy,record,status,title,author
        1,b1,in,,
        2,b2,in,,
        3,m1,in,,
        4,m2,in,,
        5,f1,in,,
        6,f2,in,,
        7,,in,Carrie,"King, Stephen, 1947-"
        `,
    )
    write_file(
      "codes",
      `
        {"codes":[
        {"code":"001B","title":"Bone: full color edition","author":"Smith, Jeff",
        "key":{"author":"smith jeff","title":"bone","subtitle":"full color edition","volume":"",
        "languages":["eng"],"translators":[],"is_large_print":false},
        "copies":[{"id":"2","record":"b2","is_typed":false,"has_moved":false}]},
        {"code":"002C","title":"Los muertos vivientes","author":"Kirkman, Robert",
        "key":{"author":"kirkman robert","title":"muertos vivientes","subtitle":"","volume":"",
        "languages":["eng"],"translators":[],"is_large_print":false},
        "copies":[{"id":"4","record":"m2","is_typed":false,"has_moved":false}],"counts_volumes":true},
        {"code":"003D","title":"The firm","author":"Grisham, John",
        "key":{"author":"grisham john","title":"firm","subtitle":"","volume":"",
        "languages":["eng"],"translators":[],"is_large_print":false},
        "copies":[{"id":"6","record":"f2","is_typed":false,"has_moved":false}],"counts_volumes":true},
        {"code":"004E","title":"Carrie","author":"King, Stephen, 1947-",
        "key":{"author":"king stephen 1947","title":"carrie","subtitle":"","volume":"",
        "languages":["eng"],"translators":[],"is_large_print":false},
        "copies":[{"id":"7","record":"","is_typed":true,"has_moved":false}],"counts_volumes":true}
        ]}
        `,
    )

    ran = run_command(printing("cart"))
    expect ran.exit_code == 0
    expect ran.stderr == ""
    expect ran.stdout.lines() == [
      "Book Cart Catalog                                                    Page 1 of 2",
      "Books by author                                                       2027-01-09",
      "--------------------------------------------------------------------------------",
      "To ask for a book, write its code, with the letter, on your request slip.",
      "",
      "Grisham, John",
      "  007H  The firm",
      "  008J    The firm [LARGE PRINT]",
      "King, Stephen",
      "  004E  Carrie",
      "Kirkman, Robert",
      "        Series: Los muertos vivientes",
      "  006G    1. Los muertos vivientes",
      "  002C    2. Los muertos vivientes",
      "Smith, Jeff",
      "        Series: Bone",
      "  005F    1. Bone: full color edition",
      "  001B    2. Bone: full color edition",
      "\u{c}Book Cart Catalog                                                    Page 2 of 2",
      "Books by subject                                                      2027-01-09",
      "--------------------------------------------------------------------------------",
      "Large print books",
      "  008J  The firm [LARGE PRINT] / Grisham, John",
      "Other books",
      "  005F  Bone, 1: Bone: full color edition / Smith, Jeff",
      "  001B  Bone, 2: Bone: full color edition / Smith, Jeff",
      "  004E  Carrie / King, Stephen",
      "  007H  The firm / Grisham, John",
      "  008J    The firm [LARGE PRINT]",
      "  006G  Los muertos vivientes, 1: Los muertos vivientes / Kirkman, Robert",
      "  002C  Los muertos vivientes, 2: Los muertos vivientes / Kirkman, Robert",
    ]

    write_file(
      "cart",
      `
        copy,record,status,title,author
        7,,in,Carrie,"King, Stephen, 1947-"
        6,f2,in,,
        5,f1,in,,
        4,m2,in,,
        3,m1,in,,
        2,b2,in,,
        1,b1,in,,
        `,
    )
    expect run_command(printing("cart")) == ran
  })
}

test "nothing is printed without a codes file, unless it's the first printing" with scenarios {
  with_tool(() => {
    write_file("records", "=001  r1\n=100  1\\$aAusten, Jane.\n=245  10$aEmma.\n\n")
    write_file("cart", "copy,record,status\n1,r1,in\n")
    expect run_command(printing("cart"))
      == refusal(1, ["codes: no such file; if this cart has no codes yet, add --first-printing"])
  })
}

test "a row that quotation marks swallow isn't listed, and gets a warning" with scenarios {
  with_tool(() => {
    write_file(
      "records",
      `
        =001  r1
        =100  1\$aAusten, Jane.
        =245  10$aEmma.

        =001  r2
        =100  1\$aSachar, Louis.
        =245  10$aHoles.
        `,
    )
    write_file("cart", "copy,record,status,notes,due,shelf\n1,r1,in,\"torn\n2\",r2,in\n")

    ran = run_command(first_printing("cart"))
    expect ran.exit_code == 0
    expect ran.stderr
      == "bookcart: cart:3: quotation marks join this line to the row above, so if it's a copy, it isn't listed\n"
    expect ran.stdout.lines() == [
      "Book Cart Catalog                                                    Page 1 of 2",
      "Books by author                                                       2027-01-09",
      "--------------------------------------------------------------------------------",
      "To ask for a book, write its code, with the letter, on your request slip.",
      "",
      "Austen, Jane",
      "  001B  Emma",
      "\u{c}Book Cart Catalog                                                    Page 2 of 2",
      "Books by subject                                                      2027-01-09",
      "--------------------------------------------------------------------------------",
      "Other books",
      "  001B  Emma / Austen, Jane",
    ]
  })
}

test "typed books are corrected, and one that's numbered by its title keeps its own line"
    with scenarios {
  with_tool(() => {
    write_file(
      "records",
      `
        =001  t
        =100  1\$aBachman, Richard.
        =245  10$aThinner.
        =650  \0$aCurses.

        =001  h
        =100  1\$aRowling, J. K.
        =245  10$aHarry Potter and the sorcerer's stone
        =240  10$aHarry Potter and the philosopher's stone
        =490  0\$aPotter ;$v1
        `,
    )
    write_file(
      "cart",
      `
        copy,record,status,title,author,subject
        1,t,in,,,Horror
        2,,in,Rage,"Bachman, Richard, 1947-","Spanish, books in"
        3,h,in,,,Wizards
        4,,in,Harry Potter and the sorcerer's stone,"Rowling, J. K.",
        `,
    )
    write_file(
      "fixes",
      `
        kind,from,to
        author,"Bachman, Richard, 1947-","King, Stephen"
        subject,*,
        `,
    )

    ran = run_command(first_printing("cart", "--corrections fixes"))
    expect ran.exit_code == 0
    expect ran.stderr
      == "bookcart: cart:3: the subject \"Spanish, books in\" is dropped, since it is a language's heading\n"
    expect ran.stdout.lines() == [
      "Book Cart Catalog                                                    Page 1 of 2",
      "Books by author                                                       2027-01-09",
      "--------------------------------------------------------------------------------",
      "To ask for a book, write its code, with the letter, on your request slip.",
      "",
      "King, Stephen",
      "  002C  Rage",
      "  001B  Thinner",
      "Rowling, J. K.",
      "        Series: Potter",
      "  003D    1. Harry Potter and the sorcerer's stone",
      "  004E    1. Harry Potter and the sorcerer's stone",
      "\u{c}Book Cart Catalog                                                    Page 2 of 2",
      "Books by subject                                                      2027-01-09",
      "--------------------------------------------------------------------------------",
      "Horror",
      "  001B  Thinner / King, Stephen",
      "Wizards",
      "  003D  Potter, 1: Harry Potter and the sorcerer's stone / Rowling, J. K.",
      "Other books",
      "  004E  Potter, 1: Harry Potter and the sorcerer's stone / Rowling, J. K.",
      "  002C  Rage / King, Stephen",
    ]
  })
}

test "a from of ? is refused if its to isn't blank" with scenarios {
  with_tool(() => {
    write_file("records", "=001  r1\n=100  1\\$aAusten, Jane.\n=245  10$aEmma.\n\n")
    write_file("cart", "copy,record,status,title,author\n1,r1,in,,\n2,,in,Poems,?\n")
    write_file("fixes", "kind,from,to\nauthor,?,\"Angelou, Maya\"\n")
    expect run_command(first_printing("cart", "--corrections fixes"))
      == refusal(1, [`fixes:2: "from" is blank`, "nothing was printed; mend the corrections first"])
  })
}
