// A book keeps its code from one printing to the next, and the staff list accounts for old ones.
import server/scenarios { read_file, run_command, write_file }
import ../inventory { Status }
import ../main { available_copies, coded_lines, codes_for, first_printing, printing, with_tool }

test "the staff list accounts for every code that was ever printed" with scenarios {
  with_tool(() => {
    header = "copy,record,status,title,author"
    write_file("typo", "=001  r3\n=100  1 $aAusten, Jane.\n=245  10$aEmmma")
    write_file("cart", "{header}\n1,r1,in\n2,r2,in\n3,r3,in")
    expect run_command(first_printing("cart", "typo")).exit_code == 0

    write_file("typo", "=001  r3\n=100  1 $aAusten, Jane.\n=245  10$aEmma")
    write_file("cart", "{header}\n1,r1,in\n2,r2,lost\n3,r3,out\n4,,in,EMMA,Austen Jane")
    expect run_command(printing("cart", "typo --staff staff")).exit_code == 0
    expect (read_file("staff") else "").lines()[3..] == [
      "  001B  Emma / Austen, Jane",
      "          Available: 1, 4 (EMMA)",
      "          Out: 3",
      "  002C  Holes / Sachar, Louis",
      "          No longer on the cart",
      "  003D  Emmma / Austen, Jane",
      "          See 001B",
    ]
  })
}

test "the staff list doesn't point from a lost book's code to one that took its number"
    with scenarios {
  with_tool(() => {
    header = "copy,record,status,title,author"
    write_file("cart", "{header}\n7,,in,Twilight,Meyer")
    expect run_command(first_printing("cart")).exit_code == 0

    write_file("cart", "{header}\n7,,lost,Twilight,Meyer\n7,,in,Twilight,Wiesel")
    expect run_command(printing("cart", "--staff staff")).stdout.contains("002C  Twilight")
    expect (read_file("staff") else "").lines()[3..] == [
      "  001B  Twilight / Meyer",
      "          Not on the cart as listed. Copy 7 is now under 002C.",
      "  002C  Twilight / Wiesel",
      "          Available: 7",
    ]
  })
}

test "a typed author can be mended or filled in, but not exchanged" with scenarios {
  with_tool(() => {
    write_file("records", "=001  g\n=100  1 $aGrisham, John\n=245  14$aThe firm")
    expect codes_for([
      `1,,in,Along came a spider,"Pattersen, James"`,
      "2,,in,Kiss the girls",
      `3,,in,Twilight,"Meyer, Stephenie"`,
      `4,,in,Tripwire,"Child, Lee"`,
      `5,,in,The firm,"Grisahm, John"`,
    ]) == ["001B", "002C", "003D", "004E", "005F"]

    expect codes_for([
      `1,,in,Along came a spider,"Patterson, James"`,
      `2,,in,Kiss the girls,"Patterson, James"`,
      `3,,in,Twilight,"Wiesel, Elie"`,
      `4,,in,Tripwire,"Child, Lee",yes`,
      "5,g,in",
    ]) == ["001B", "002C", "006G", "007H", "005F"]

    expect codes_for([
      `1,,in,Along came a spider,"Peterson, James"`,
      `2,,in,Kiss the girls,"Anderson, James"`,
    ]) == ["001B", "008J"]
  })
}

test "the staff list says where an old code's copies are now" with scenarios {
  with_tool(() => {
    expect codes_for([
      "1,,in,Sail", "2,,in,Sail", "3,,in,Sail", "4,,in,Emma,Austin", "5,,in,Emma,Austin",
      "6,,in,Emma,Austen",
    ]) == ["001B", "001B", "001B", "002C", "002C", "003D"]

    expect codes_for([
      "1,,in,Sail,,yes", "2,,lost,Sail", "3,,out,Sails", "4,,in,Emma,Austen", "5,,in,Sails",
      "6,,in,Emma,Austen",
    ]) == ["004E", "003D", "005F", "003D"]

    expect (read_file("staff") else "").lines()[3..8] == [
      "  001B  Sail",
      "          Not on the cart as listed. Copy 1 is now under 004E. Copy 3 is now",
      "            under 005F.",
      "  002C  Emma / Austin",
      "          See 003D",
    ]
  })
}

test "a record with no control number puts a book in its series, under its old code"
    with scenarios {
  with_tool(() => {
    sequel = "=001  r3\n=100  1 $aSachar, Louis.\n=245  10$aSmall steps\n=490  0 $aCamp ;$v2"
    write_file("more", sequel)
    write_file("cart", "copy,record,status\n1,r3,in\n2,r2,in")
    before = run_command(first_printing("cart", "more")).stdout
    expect before.contains("002C  Holes") and before.contains("Missing: 1.")
    saved = read_file("codes")

    write_file("more", "{sequel}\n\n=100  1 $aSachar, Louis.\n=245  10$aHOLES\n=490  0 $aCamp ;$v1")
    after = run_command(printing("cart", "more")).stdout
    expect after.contains("Series: Camp\n  002C    1. Holes\n  001B    2. Small steps\n")
    expect read_file("codes") == saved
  })
}

test "the staff list and the codes file have a Bible's title without its version" with scenarios {
  with_tool(() => {
    write_file("records", "001 k\n130 0 $aBible.$sAuthorized\n245 14$aThe Holy Bible")
    expect codes_for(["1,k,in"]) == ["001B"]
    expect (read_file("staff") else "").lines()[3] == "  001B  The Holy Bible"
    expect (read_file("codes") else "").contains(`"title": "The Holy Bible",`)
  })
}

// What a reader would say each record is. The first two are editions of one book.
table Sample | book: Str               | lines: Str {
  first      | "The kid"               | "245 14$aThe kid"
  second     | "The kid"               | "245 14$aThe kid :$ba novel\n650  0$aGoats."
  large      | "The kid [LARGE PRINT]" | "245 14$aThe kid\n250   $aLarge print\n490 0 $aFarm ;$v1"
  abroad     | "El chico [Spanish]"    | "240 10$aKid.$lSpanish\n245 13$aEl chico"
  sequel     | "Nanny"                 | "245 10$aNanny\n490 0 $aFarm ;$v3"
}

// Copies' numbers are reused from one printing to the next, for whatever book is in that row.
test "over many printings, each available copy is under one lasting code" (
  carts: List<List<(Sample, Status)>>,
) with scenarios {
  with_tool(() => {
    texts = Sample.all.map(sample => "001 {sample.name}\n100 1 $aAsh\n{sample.lines}\n")
    write_file("records", texts.join("\n"))

    var code_by_book = Map<Text, Text>()
    for drawn in carts.first_items(4) {
      copies = drawn.first_items(8)
      var rows = "copy,record,status\n"
      for id, (sample, place) in copies { rows += "{id},{sample.name},{place.name}\n" }
      write_file("cart", rows)

      ran = run_command(first_printing("cart", "--staff staff"))
      expect ran.exit_code == 0 and ran.stderr == ""
      listed = available_copies(read_file("staff") else "")
      expect listed.size == copies.count(((_, place)) => place == :available)

      for id, (sample, place) in copies {
        if place != :available { continue }
        [(_, code)] = listed.filter(each => each.0 == "{id}") else panic("it isn't under one code")
        expect code_by_book.get_or_insert(sample.book, code) == code
        expect code_by_book.count((_, each) => each == code) == 1

        // The book is in both of the readers' lists, under that code.
        for list in ran.stdout.split('\u{c}') {
          expect coded_lines(list).any(line => line.0 == code and line.1.contains(sample.book))
        }
      }

      expect Set.of(coded_lines(ran.stdout).map(line => line.0))
        == Set.of(listed.map(each => each.1))
    }
  })
}
