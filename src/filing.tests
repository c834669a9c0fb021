expect tidy(" a\u{c}b\u{1b}\te\u{301} ") == "a b é"

test "cataloging punctuation is dropped, but not an initial's period" {
  expect display(each("The hobbit /", "The hobbit :", "The hobbit.", "The hobbit. /"))
    == "The hobbit"
  expect display("Tolkien, J. R. R.,") == "Tolkien, J. R. R."
  expect display("Vonnegut, Kurt, Jr.") == "Vonnegut, Kurt, Jr."
  expect display("If only...") == "If only..."
}

test "spellings of one name have one key" {
  expect key("Tolkien, J.R.R.") == key("TOLKIEN, J. R. R")
  expect key("García Márquez") == key("Garci\u{301}a Marquez")
  expect key("Nesbø") == key("Nesbo")
  expect key("Pride & prejudice") == key("Pride and prejudice")
  expect key("Ender's game") == key("Ender’s game")
  expect key("Learn C") != key("Learn C++") and key("?") != key("!")
}

test "texts are ordered word by word, and numbers by value" {
  in_order = ["2 towers", "010 days", "1984", "Ábaco", "New York", "Newark", "Vol. 9", "Vol. 10"]
  expect in_order.reversed().sorted_by(text => order(text)) == in_order
}

test "a comma in a number doesn't cut it short" {
  expect order("101 dalmatians") < order("20,000 leagues under the sea")
}

test "numbers are filed by value, with commas or without" (one: u32, other: u32) {
  first = Int(one).with_commas()
  second = each(Int(other).with_commas(), "{other}")
  expect (order("Top {first} jokes") < order("Top {second} jokes")) == (one < other)
}

expect order(each("1,2,3", "1, 2, 3")) == order("1 2 3")
expect order("July 4,1776") == order("July 4 1776")

test "a title is filed without the characters that its record says to skip" {
  (text, nonfiling, filed) = each(
    ("The hobbit", 4, "hobbit"),
    ("L'étranger", 2, "etranger"),
    ("\"The end\"", 5, "end"),
    ("Hē kainē", 4, "kaine"),
    ("Hē kainē", 3, "kaine"),
    ("A is for alibi", 0, "a is for alibi"),
    ("Die trying", 0, "die trying"),
    ("Hobbit", 4, "it"),
    ("It", 4, "it"),
  )

  expect Title { text, nonfiling: Size(nonfiling) }.order() == order(filed)
}

test "a title has one key, whatever its record says to skip" {
  expect Title { text: "The hobbit", nonfiling: each(0, 4) }.key() == "hobbit"
  expect Title { text: "Hobbit", nonfiling: each(0, 4, 9) }.key() == "hobbit"
  expect Title { text: "El hobbit", nonfiling: each(2, 3) }.key() == "hobbit"
  expect Title { text: "...el hobbit", nonfiling: 6 }.key() == "hobbit"
  expect Title { text: "Los 33", nonfiling: 4 }.key() == "33"
}

expect Title.typed("An echo").order() == order("echo")
expect Title.typed("Another day").order() == order("another day")
