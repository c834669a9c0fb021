import ./samples { by_author, lists_for }
import ./sheet

test "an author has one heading, and a name matches only as a whole" {
  idiot = "100 1 $aDostoevsky, Fyodor. | 245 14$aThe idiot. | 650  0$aAlienation$vFiction."
  lists = lists_for(
    [
      "100 1 $aDostoyevsky, Fyodor,$d1821-1881. | 245 10$aNotes from underground."
        + " | 650  0$aAlienation$vFiction.",
      idiot,
      "100 1 $aDostoyevsky, Fyodor,$d1821-1881. | 245 10$aCrime and punishment.",
      "100 1 $aDostoevsky, Anna. | 245 10$aReminiscences.",
      idiot,
    ],
    fixes: [`author,"Dostoevsky, Fyodor","Dostoyevsky, Fyodor"`],
  )

  expect lists[0][2..] == [
    "Dostoevsky, Anna",
    "  004E  Reminiscences",
    "Dostoyevsky, Fyodor",
    "  003D  Crime and punishment",
    "  002C  The idiot (2 copies)",
    "  001B  Notes from underground",
  ]

  expect lists[1] == [
    "Alienation - Fiction",
    "  002C  The idiot / Dostoyevsky, Fyodor (2 copies)",
    "  001B  Notes from underground / Dostoyevsky, Fyodor",
    "Other books",
    "  003D  Crime and punishment / Dostoyevsky, Fyodor",
    "  004E  Reminiscences / Dostoevsky, Anna",
  ]
}

test "a name is spelled as in the first to that has it, even on a book that wasn't renamed" {
  lists = lists_for(
    [
      "100 1 $aGarcia Marquez, Gabriel. | 245 10$aLeaf storm.",
      "100 1 $aHurston, Zora Neale. | 245 10$aMules and men.",
      "typed | in,In evil hour,Gabriel García Márquez",
      `typed | in,The autumn of the patriarch,"MARQUEZ, G. G."`,
    ],
    fixes: [
      `author,gabriel garcia marquez,"García Márquez, Gabriel"`,
      `Author,"Marquez, G.G.","GARCIA MARQUEZ, GABRIEL"`,
    ],
  )

  expect lists[0][2..] == [
    "García Márquez, Gabriel",
    "  004E  The autumn of the patriarch",
    "  003D  In evil hour",
    "  001B  Leaf storm",
    "Hurston, Zora Neale",
    "  002C  Mules and men",
  ]

  expect lists[1][1..] == [
    "  004E  The autumn of the patriarch / García Márquez, Gabriel",
    "  003D  In evil hour / García Márquez, Gabriel",
    "  001B  Leaf storm / García Márquez, Gabriel",
    "  002C  Mules and men / Hurston, Zora Neale",
  ]
}

test "a name that no row has keeps each edition's own spelling" {
  records = ["100 1 $aAsh | 245 10$aElm", "100 1 $aASH | 245 10$aElm | 250   $aLarge print"]
  expect lists_for(records, fixes: [each("", "author,Yew,Oak")])[1][1..4]
    == ["  002C  Elm [LARGE PRINT] / ASH", "Other books", "  001B  Elm / Ash"]
}

test "a blank to puts a book under No author, whoever else its record names" {
  lists = lists_for(
    [
      "typed | in,Prison poems,Various",
      "245 10$aBeowulf.",
      "100 1 $aWalker, Alice. | 245 10$aMeridian.",
      each(
        "typed | in,The art of drawing,various",
        "100 1 $aVarious | 245 14$aThe art of drawing | 700 1 $aAsh,$eeditor",
      ),
    ],
    fixes: ["author,Various,"],
  )

  expect lists[0][2..] == [
    "Walker, Alice",
    "  003D  Meridian",
    "No author",
    "  004E  The art of drawing",
    "  002C  Beowulf",
    "  001B  Prison poems",
  ]

  expect lists[1][1..] == [
    "  004E  The art of drawing",
    "  002C  Beowulf",
    "  003D  Meridian / Walker, Alice",
    "  001B  Prison poems",
  ]
}

test "a to of ? or No author is blank" {
  records = ["100 1 $aVarious | 245 10$aPoems", "245 10$aBeowulf", "100 1 $aZola | 245 10$aNana"]
  expect lists_for(records, fixes: ["author,Various,{each("?", "No author")}"])
    == lists_for(records, fixes: ["author,Various,"])
}

test "a row can put a typed ? under No author" {
  expect by_author(["typed | in,Poems,?"], ["author,?,{each("", "No author")}"])
    == ["No author", "  001B  Poems"]
}

test "a from with a typed author's years corrects the name without them" {
  expect by_author([`typed | in,Rage,"Bachman, 1947-"`], [`author,"Bachman, 1947-",King`])
    == ["King", "  001B  Rage"]
}

test "an editor is corrected, and a subject isn't" {
  lists = lists_for(
    [
      "100 1 $aBachman, Richard. | 245 10$aThinner.",
      "100 1 $aKing, Stephen,$d1947- | 245 10$aCarrie.",
      "100 1 $aCollings, Michael R. | 245 14$aThe other King. | 600 10$aBachman, Richard.",
      "245 10$aNight visions. | 700 1 $aBachman, Richard,$eeditor.",
    ],
    fixes: [`author,"Bachman, Richard","King, Stephen"`],
  )

  expect lists[0][4..]
    == ["King, Stephen", "  002C  Carrie", "  004E  Night visions", "  001B  Thinner"]
  expect lists[1] == [
    "Bachman, Richard",
    "  003D  The other King / Collings, Michael R.",
    "Other books",
    "  002C  Carrie / King, Stephen",
    "  004E  Night visions / King, Stephen",
    "  001B  Thinner / King, Stephen",
  ]
}

test "a translator isn't corrected" {
  expect by_author(
    ["100 1 $aHomer. | 245 14$aThe odyssey. | 700 1 $aFagles, Robert,$etranslator."],
    ["author,Homer,Homer", `author,"Fagles, Robert","Lattimore, Richmond"`],
  ) == ["Homer", "  001B  The odyssey, translated by Fagles"]
}

test "books with one title are filed by their corrected authors" {
  records = ["typed | in,Poems,Ash", "typed | in,Poems,Oak"]
  expect lists_for(records, fixes: ["author,Ash,Yew"])[1][1..]
    == ["  002C  Poems / Oak", "  001B  Poems / Yew"]
}

test "an author's series has one order and one note, whichever name is on each book" {
  (printed, standard) = ("490 0 $aSaga ;$v", "800 1 $aAshe.$tSaga ;$v")
  expect by_author(
    [
      "100 1 $aAshe | 245 10$aElm | {each(printed, standard)}3",
      "100 1 $aAsh | 245 10$aOak | {each(printed, standard, "830  0$aSaga ;$v")}1",
      "out | 100 1 $aAshe | 245 10$aFir | {printed}2",
      "unused | 100 1 $aAshe | 245 10$aYew | {printed}4",
    ],
    ["author,Ashe,Ash"],
  )
    == [
      "Ash",
      "        Series: Saga",
      "          Missing: 4. Checked out: 2.",
      "  002C    1. Oak",
      "  001B    3. Elm",
    ]
}

test "a numbered part joins the corrected author's series" {
  expect by_author(
    ["100 1 $aSpiegelmann | 245 10$aMaus.$n2", "100 1 $aSpiegelman | 245 10$aMaus.$n1"],
    ["author,Spiegelmann,Spiegelman"],
  ) == ["Spiegelman", "        Series: Maus", "  002C    1. Maus. 1", "  001B    2. Maus. 2"]
}

test "a series by several authors stays whole, and gives their corrected names" {
  expect by_author(
    [
      "100 1 $aLudlum | 245 10$aIdentity | 490 0 $aBourne ;$v1",
      "100 1 $aLustbader | 245 10$aLegacy | 800 1 $aLudlum.$tBourne ;$v2",
      "100 1 $aVarious | 245 10$aTales | 800 1 $aLudlum.$tBourne ;$v3",
    ],
    ["author,Ludlum,Ryder", "author,Various,"],
  )
    == [
      "Bourne (a series by several authors)",
      "  001B  1. Identity / Ryder",
      "  002C  2. Legacy / Lustbader",
      "  003D  3. Tales",
      "Lustbader",
      "  002C  Legacy (Bourne, 2)",
      "Ryder",
      "  001B  Identity (Bourne, 1)",
      "No author",
      "  003D  Tales (Bourne, 3)",
    ]
}

test "one work's editions are side by side, and keep their own codes and counts" {
  lists = lists_for(
    [
      "100 1 $aAshe | 245 10$aElm | 250   $aLarge print | 650  0$aTrees",
      "100 1 $aAshe | 240 10$aElm.$lSpanish | 245 10$aOlmo",
      "100 1 $aAsh | 245 10$aElm",
      "typed | in,Elm,Ashe",
      "100 1 $aAshe | 245 10$aElm",
    ],
    fixes: ["author,Ashe,Ash"],
  )

  others: List<Text> = [
    "  004E    Elm (2 copies)",
    "  001B    Elm [LARGE PRINT]",
    "  002C    Olmo [Spanish]",
  ]
  expect lists[0][2..] == ["Ash", "  003D  Elm"] + others
  expect lists[1].last_items(5) == ["Trees", "  003D  Elm / Ash"] + others
}

test "a book takes its number from a record that has its author's other name" {
  (on_cart, donated) = each(("Ash", "Ashe"), ("Ashe", "Ash"))
  (title, its_title) = each(("245 10$aSea", "Sea"), ("240 10$aSea | 245 10$aSea", "Sea :$ba log"))
  expect by_author(
    [
      "100 1 $aAsh | 245 10$aOak | 490 0 $aSaga ;$v2",
      "100 1 $a{on_cart} | {title}",
      "unused | 100 1 $a{donated} | 245 10$a{its_title} | 490 0 $aSaga ;$v1",
    ],
    ["author,Ashe,Ash"],
  ) == ["Ash", "        Series: Saga", "  002C    1. Sea", "  001B    2. Oak"]
}

test "a typed number goes to the work under both names, which can't have two" {
  typed = "typed | in,Elm,Ashe + ,Saga,1"
  elm = "100 1 $aAsh | 245 10$aElm | 490 0 $aSaga ;$v7"
  expect by_author([typed, elm], ["author,Ashe,Ash"])
    == ["Ash", "        Series: Saga", "  001B    1. Elm", "  002C      Elm"]

  _ = by_author([typed, "{elm} + ,Saga,2"], [])
  expect by_author([typed, "{elm} + ,Saga,2"], ["author,Ashe,Ash"]) fails sheet.Problems { .. }
}

test "two books with one title are one work once neither has an author" {
  expect by_author(
    ["typed | in,Poems,Various", "typed | in,Poems,Anonymous"],
    ["author,Various,", "author,Anonymous,"],
  ) == ["No author", "  001B  Poems", "  002C    Poems"]
}

table Writer | name: Str {
  ash        | "Ash"
  oak        | "Oak"
  yew        | "Yew"
}

table Heading | fields: Str {
  plain       | "245 10$aSea"
  large       | "245 10$aSea | 250   $aLarge print"
  log         | "245 10$aSea :$ba log | 650  0$aShips"
  uniform     | "240 10$aSea.$lSpanish | 245 10$aMar"
  part        | "245 10$aSaga.$n2 | 650  0$aAsh"
}

type Statement = no_series | printed | by_title | by_author(Writer) | typed
type Number = Int where 1 <= it <= 4

table Place | prefix: Str {
  available | ""
  out       | "out | "
  unused    | "unused | "
}

data Donation { place: Place, writer: Writer, heading: Heading, series: Statement, number: Number }
type Donations = List<Donation> where it.size <= 8

// Each record has its own translator, and so has the same code whoever its author is.
fn records_of(donated: Donations, name_of: fn(Writer) -> Text) -> List<Text> {
  List.filled_by(donated.size, at => {
    Donation { place, writer, heading, series, number } = donated[at]
    ending = match series {
      :no_series => ""
      :printed => " | 490 0 $aSaga ;$v{number}"
      :by_title => " | 830  0$aSaga ;$v{number}"
      :by_author(owner) => " | 800 1 $a{name_of(owner)}$tSaga ;$v{number}"
      :typed => " + ,Saga,{number}"
    }

    "{place.prefix}100 1 $a{name_of(writer)} | {heading.fields} | 700 1 $aT{at}$4trl{ending}"
  })
}

// Returns none if the cart is refused.
fn printed(records: [Text], fixes: [Str]) -> List<List<Text>>? {
  lists_for(records.map(record => record[..]), fixes: fixes) catch _ { none }
}

test "both lists are just as if the records had the corrected names" (donated: Donations) {
  (for_oak, for_yew) = each(("Ash", "Yew"), ("Ash", "Ash"), ("", ""), ("Birch", "Birch"))
  given = records_of(donated, writer => writer.name)
  edited = records_of(donated, writer => match writer {
    :ash => "Ash"
    :oak => for_oak
    :yew => for_yew
  })

  expect printed(given, ["author,Oak,{for_oak}", "author,Yew,{for_yew}"]) == printed(edited, [])
}
