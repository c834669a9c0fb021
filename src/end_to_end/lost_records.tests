// Printings at which a copy's record is absent, damaged or clashing.
import server/scenarios { check_concurrent, read_file, run_command, write_file }
import ../main { available_copies, codes_for, first_printing, printing, refusal, with_tool }

const naruto = "100 1 $aKishimoto\n245 10$aNaruto\n490 0 $aNaruto ;$v"

test "a printing without a copy's record stops, and its code stays with its book" with scenarios {
  (lost, trouble) = each(
    ("", "no record has n2"),
    ("001 n2\n{naruto}2\noops", "no record has n2"),
    (
      "001 n2\n{naruto}2\n\n001 n2\n245 10$aEmma",
      "n2 is one book at records:1 and another at records:6",
    ),
  )

  row = "7,n2,{each("in", "out")},{each("Naruto", "")},Kishimoto"
  with_tool(() => {
    write_file("records", "001 n2\n{naruto}2")
    expect codes_for(["7,n2,in,Naruto,Kishimoto"]) == ["001B"]
    saved = (read_file("codes"), read_file("staff"))

    write_file("records", lost)
    write_file("cart", "copy,record,status,title,author\n{row}")
    ran = run_command(printing("cart", "-o out --staff staff"))
    expect ran.exit_code == 1 and read_file("out") is none
    expect (read_file("codes"), read_file("staff")) == saved
    expect ran.stderr.lines().filter(line => not line.contains("skipped a record")) == [
      "bookcart: cart:2: copy 7 was last printed from its record, but {trouble}; restore the record or change the cell",
      "bookcart: nothing was printed; mend the records or the inventory first",
    ]

    write_file("records", "001 n1\n{naruto}1\n\n001 n2\n{naruto}2")
    expect codes_for(["7,n2,in,Naruto,Kishimoto", "8,n1,in", "9,zz9,in,Cujo,King"])
      == ["001B", "002C", "003D"]
  })
}

test "a copy that wasn't last printed from the record that it names is typed" with scenarios {
  between = each("7,,in,Naruto,Kishimoto", "7,n9,in,Naruto,Kishimoto", "7,,in,Holes")
  with_tool(() => {
    write_file("records", "001 n2\n{naruto}2")
    expect codes_for(["7,n2,in"]) == ["001B"]
    write_file("records", "")
    expect codes_for(["7,n2,lost"]).is_empty()
    expect codes_for([between]) == ["002C"]
    expect codes_for(["7,n2,in,Naruto,Kishimoto"]) != ["001B"]

    write_file("records", "001 n1\n{naruto}1\n\n001 n2\n{naruto}2")
    expect codes_for(["7,n2,in", "8,n1,in"])[0] == "001B"
  })
}

test "a printing without a record takes its turn with one that has it" with scenarios {
  with_tool(() => {
    write_file("nothing", "")
    write_file("cart", "copy,record,status,title\n1,r1,in,Emma")
    without = "nothing --inventory cart --codes codes --date 2027-01-09 --first-printing"
    check_concurrent(first_printing("cart"), without)
  })
}

// Each is a different book, though its copy's typed title doesn't show that.
table Namesake | typed: Str         | lines: Str {
  naruto_1     | "Naruto,Kishimoto" | "100 1 $aKishimoto\n245 10$aNaruto\n490 0 $aNaruto ;$v1"
  naruto_2     | "Naruto,Kishimoto" | "100 1 $aKishimoto\n245 10$aNaruto\n490 0 $aNaruto ;$v2"
  anna         | "Anna,Tolstoy"     | "100 1 $aTolstoy\n245 10$aAnna"
  garnett      | "Anna,Tolstoy"     | "100 1 $aTolstoy\n245 10$aAnna /$ctranslated by Garnett"
  bible        | "Holy Bible"       | "245 10$aHoly Bible"
  king_james   | "Holy Bible"       | "130 0 $aBible.$sAuthorized\n245 10$aHoly Bible"
}

type Upkeep = lose_record | clash | restore | shelve | withdraw | blank_cell | lend_number
type Upkeeps = List<(Namesake, Upkeep)> where it.size <= 8

// A book's one copy is numbered by its place in the table, and each step is followed by a printing.
test "whichever records are lost, no book's code is given to another" (steps: Upkeeps)
    with scenarios {
  with_tool(() => {
    var texts = Map.of(Namesake.all, book => (book, "001 {book.name}\n{book.lines}\n"))
    var rows = Map<Namesake, Text>(), book_by_code = Map<Text, Namesake>()
    whole = copy texts
    first_books: List<(Namesake, Upkeep)> = [
      (:naruto_2, :shelve),
      (:garnett, :shelve),
      (:king_james, :shelve),
    ]
    for (book, step) in first_books + steps {
      match step {
        :lose_record => texts[book] = ""
        :clash => texts[book] = "{whole[book]}\n001 {book.name}\n245 10$aEmma\n"
        :restore => texts[book] = whole[book]
        :shelve => rows[book] = "{book.name},in,{book.typed}"
        :withdraw => rows[book] = "{book.name},lost,{book.typed}"
        :blank_cell => rows[book] = ",in,{book.typed}"
        :lend_number => rows[book] = ",out,Holes"
      }

      write_file("records", texts.values().join("\n"))
      cells = rows.map((each, row) => "{Int(each)},{row}").join("\n")
      write_file("cart", "copy,record,status,title,author\n{cells}")
      saved = read_file("codes")
      ran = run_command(first_printing("cart", "--staff staff"))
      if ran.exit_code != 0 {
        expect ran.exit_code == 1 and read_file("codes") == saved
        expect rows.any(
          (each, row) => row.starts_with("{each.name},in") and texts[each] != whole[each]
        )
        continue
      }

      for (id, code) in available_copies(read_file("staff") else "") {
        listed = Namesake.all[id.to_int() else panic("copies are numbered")]
        if texts[listed] != whole[listed] or rows[listed].starts_with(",") { continue }
        expect book_by_code.get_or_insert(code, listed) == listed
        expect book_by_code.count((_, each) => each == listed) == 1
      }
    }
  })
}

test "an unreadable codes file is reported after the inventory's problems" with scenarios {
  with_tool(() => {
    write_file("codes", "")
    write_file("cart", "copy,record,status,title\n1,r9,in")
    expect run_command(printing("cart")) == refusal(1, [
      "cart:2: copy 1 needs a title, since no record has r9",
      "nothing was printed; mend the inventory first",
    ])

    write_file("cart", "copy,record,status,title\n1,r9,in,Emma")
    ran = run_command(printing("cart"))
    [warning, failure] = ran.stderr.lines() else panic("two things are said")
    expect warning
      == "bookcart: cart:2: copy 1 is listed by its typed title, since no record has r9"
    expect ran.exit_code == 1 and failure.starts_with("bookcart: codes: ")
  })
}
