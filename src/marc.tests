fn only_record(text: Str) -> Record {
  parsed = read(text)
  expect parsed.damaged.is_empty()
  expect parsed.records.size == 1
  parsed.records[0]
}

fn only_field(line: Str) -> Field { only_record(line).fields[0] }

test "a field is read in each common style" {
  field = only_field(
    each(
      "=245  14$aThe hobbit /$cTolkien.",
      "245 14 $a The hobbit / $c Tolkien.\r\n",
      "245  14$aThe hobbit /$cTolkien.",
      "\u{feff}245 1 4 |a The hobbit / |c Tolkien.",
      "24514‡aThe hobbit /‡cTolkien.",
      "=245  14$aThe\n   hobbit /$cTolkien.",
    )
  )

  expect field.tag == "245" and field.indicators == ['1', '4']
  expect field.all("a") == ["The hobbit /"] and field.joined("ca") == "The hobbit / Tolkien."
}

test "a blank indicator keeps its place" {
  expect only_field(each(`=100  1\$aA`, "=100  1 $aA", "100 1  $a A", "100 1# $a A")).indicators
    == ['1', ' ']
  expect only_field(each(`=440  \4$aA`, "=440   4$aA", "440  4 $a A", "440 _4 |a A")).indicators
    == [' ', '4']
}

test "a dollar sign in a title isn't a subfield" {
  expect only_field("=245  14$6880-01$aThe $100 startup$").all("a") == ["The $100 startup$"]
  expect only_field(`=245  10$aCa{dollar}h`).all("a") == ["Ca$h"]
  expect only_field("=245  10$601$aCash").all("a") == ["Cash"]
  expect only_field("245 10 |a Ca$h").all("a") == ["Ca$h"]
}

test "a price that begins with 6 or 8 isn't a subfield either" {
  expect only_field("=245  14$aThe $64 tomato").all("a") == ["The $64 tomato"]
}

test "any price stays in a title, and a link to another field stays out of it" {
  price = "${each(0..100)}{each("", "0", ",000", ".50", "-a-day", " million")}"
  title = "For {price}{each("", " down")}"
  link = each("", "$6880-01", "$6 880-02/(N ", `$81\c`, `$8 2.1\a`)
  field = only_field(each("=245  10{link}$a{title}", "=245  10$a{title}{link}"))
  expect field.all("a") == [title]
}

test "a control field keeps its positions" {
  expect only_record(each("=001  b12", "001 b12", "001  b12")).controls["001"] == "b12"
  expect only_record(each("=008        s19", "008       s19")).controls["008"] == "      s19"
}

test "an 008 has its positions, however far it's set from its tag" {
  fixed = "{each("990101", "      ", `\\\\\\`, "||||||")}{each("s", "|")}1999    nyu     d     000 1 spa d"
  gap = each(" ".repeat(each(1..=6)), "\t")
  expect only_record("{each("008", "=008")}{gap}{fixed}").controls["008"] == fixed
}

test "an 008 keeps the blanks that it begins with" {
  fixed = "{" ".repeat(each(7, 15, 23, 35))}{each("1999", "19992000", "nyu", "d", "spa d")}"
  expect only_record(each("=008  ", "008 ") + fixed).controls["008"] == fixed
}

test "a record ends at a blank line or a leader" {
  between = each("\n\n", "\r\n \r\n", "\n=LDR  00000nam\n", "\n00714cam a2200205 a 4500\n")
  parsed = read("=001  a{between}=001  b\nFMT BK")
  expect parsed.damaged.is_empty()
  expect parsed.records.map(record => (record.line, record.controls["001"])) == [(1, "a"), (3, "b")]
}

test "a field that's as long as a leader isn't taken for one" {
  expect only_record("001 a\n24514$aThe great Gatsby.").fields.map(field => field.tag) == ["245"]
}

test "a line of any length, in any style, is read into its record" {
  length = each(1..40)
  (tag, gap) = each(("", ""), ("", " "), ("=", "  "))
  title = "x".repeat(length)
  number = "7".repeat(length)
  record = only_record("{tag}001{gap}{number}\n{tag}245{gap}10{each("$", "|", "‡")}a{title}")
  expect record.controls.get("001") == number
  expect record.fields.map(field => field.joined("a")) == [title]
}

test "a damaged record is left out, and the next one is read" {
  (line, damage) = each(
    ("large print", Damage.no_tag),
    ("=250  10Large print", Damage.no_subfields),
    ("=250  100$aLarge print", Damage.bad_indicators),
    ("=001  b", Damage.run_together),
  )

  parsed = read("=001  a\n{line}\n\n=001  c")
  expect parsed.damaged == [Damaged { line: 2, damage }]
  expect parsed.records.map(record => record.line) == [4]
}

expect read(concat(["=100  10$a", [0xe9]])).damaged == [Damaged { line: 1, damage: :not_utf8 }]
