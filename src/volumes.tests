fn label_of(text: Str) -> Text? { Volume.read(text)?.label() }

expect label_of(each("3", "bk. 3.", "#03", "3rd", "v. 3 of 7", "3.0", "Book Three", "v. III"))
  == "3"

expect label_of(each("v. 1-3", "books 1 – 3")) == "1-3"
expect label_of("no. 2.50") == "2.5"
expect label_of(each("book the twelfth", "XII")) == "12"
expect label_of(each("twenty-one", "xxi")) == "21"
expect label_of(each("part V", "v. V")) == "5"
expect label_of("5-2") == "5"
expect label_of(each("", "prequel", "one, two", "99999999999999999999999")) is none

test "a comma in a stock number doesn't cut it short" { expect label_of("no. 2,345") == "2345" }

test "any volume number is read whole, with commas or without" (number: u32) {
  expect label_of("no. {each(Int(number).with_commas(), "{number}")}") == "{number}"
}

test "an omnibus has all its numbers, however they're written" {
  names = each(["1", "2", "3", "4"], ["I", "II", "III", "IV"], ["one", "two", "three", "four"])
  label = each("", "v. ", "Books ", "#")
  first = each(0..3)
  last = each(first + 1..4)
  all_but_last = names[first..last].join(", ")
  written = each(
    "{names[first]}{each("-", " – ", "—", " to ", " through ")}{names[last]}",
    "{all_but_last}{each(" & ", " and ", ", and ")}{names[last]}",
  )

  expect label_of("{label}{written}{each("", ".")}") == "{first + 1}-{last + 1}"
}

expect label_of(each("v. 1, 2", "1,2", "v. 1-v. 2", "Book 1 and book 2", "1+2")) == "1-2"

expect label_of(each("V-VI", "V & VI", "v. V-VI")) == "5-6"

// The second number is a part, an issue or a year, or leaves a gap.
expect label_of(each("v. 2, no. 3", "v. 2 - pt. 3", "2 of 3", "2, 1999", "2 & 4")) == "2"
expect label_of(each("book two - part three", "two and four")) is none

test "volumes are in order by number" {
  in_order: List<Text> = ["0", "1", "1-3", "2", "2.25", "2.5", "9", "10"]
  read = in_order.reversed().filter_map(text => Volume.read(text))
  expect read.sorted_by(volume => reading_order(volume)).map(volume => volume.label()) == in_order
}

fn gaps_in(held: [Str], highest: u32) -> Text {
  spans = held.filter_map(text => Volume.read(text)?.span)
  gaps(spans, highest).map(span => span.label()).join(" ")
}

expect gaps_in(["7", "2", "2", "0"], 9) == "1 3-6 8-9"
expect gaps_in(["1-4", "2", "5"], 5) == ""
expect gaps_in(["9"], 2) == "1-2"
expect gaps_in([], 0) == ""
expect gaps_in(["4294967295"], 4294967295) == "1-4294967294"
