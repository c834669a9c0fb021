import ./samples { edition_of, fixed_field }

const tolkien = "=100  1 $aTolkien, J. R. R.,$d1892-1973."
const hobbit = "=245  14$aThe hobbit /$cJ.R.R. Tolkien."

fn hobbit_key() -> BookKey {
  BookKey { author: "tolkien j r r", title: "hobbit", languages: ["eng"] }
}

test "editions of one work have one key" {
  expect edition_of([
    each(tolkien, "=100  1 $aTOLKIEN, J.R.R."),
    each(
      hobbit,
      "=245  10$aThe Hobbit.",
      "=245  14$aThe hobbit, or, There and back again",
      "=245  14$aThe hobbit ;$bor, There and back again",
      "=245  14$aThe hobbit :$ba Middle-earth novel",
      "=240  10$aHobbit\n=245  14$aThe annotated hobbit :$bwith notes",
    ),
    each("=250    $a2nd ed.", fixed_field(" ", "eng"), "=700  1 $aLee, Alan,$eillustrator."),
  ]).key == hobbit_key()
}

expect Edition.typed("Tolkien, J.R.R.", "The Hobbit: a novel").key == hobbit_key()

test "an author is the same typed whole as in a record, which has the years apart" {
  name = each(
    "Homer",
    "Tolkien, J. R. R.",
    "Vonnegut, Kurt, Jr.",
    "Smith, Al, 3rd",
    "50 Cent",
    "Blink, 182",
  )
  years = each(
    "",
    "1947-",
    "1947",
    "1812-1870.",
    "1812 – 70",
    "354-430",
    "1547?-1616",
    "(1947- )",
    "-1616",
  )
  recorded = edition_of(["100 1 $a{name},$d{years}", hobbit])
  typed = Edition.typed(
    if years == "" { name } else { "{name}{each(", ", ",", " , ")}{years}" },
    "The hobbit",
  )
  expect typed.key == recorded.key and typed.author == recorded.author
}

test "different books have different keys" {
  (first, second) = each(
    ("=245  10$aStar wars :$bOutbound flight", "=245  10$aStar wars :$bAllegiance"),
    ("=245  10$aKindred :$ba novel", "=245  10$aKindred :$ba graphic novel"),
    ("=245  10$aMaus.$n1", "=245  10$aMaus.$n2"),
    ("=245  14$aBone.$nVol. 1", "=245  14$aRasl.$nVol. 1"),
    ("=240  10$aMaus\n=245  10$aMaus.$n1", "=240  10$aMaus\n=245  10$aMaus.$n2"),
    ("=240  10$aPoems.$kSelections\n=245  10$aRain", "=240  10$aPoems.$kSelections\n=245  10$aSun"),
    ("=130  0 $aBible.$sKing James\n=245  10$aBible", "=130  0 $aBible.$sDouai\n=245  10$aBible"),
    (
      "=130  0 $aBible.$sDouai\n=245  10$aBible",
      "=130  0 $aBible.$sDouai.$kSelections\n=245  10$aBible",
    ),
    ("=245  00$aPoems\n=700  1 $aAsh, A.", "=245  00$aPoems\n=700  1 $aBirch, B."),
  )

  expect edition_of([first]).key != edition_of([second]).key
}

test "however much is skipped, a name that's followed by a part or a subtitle still counts" {
  name = each("Bone", "It", "1984", "Jaws!", "Élan")
  rest = each(
    "",
    ".$nVol. 1",
    ".$n1,$pWinter",
    ".$pWinter",
    ". Winter",
    ", vol. 1",
    " vol. 1",
    " (Part 2)",
    " : a study",
    " :$ba study",
  )

  for count in 0..=9 {
    for way in ["245 1N$a", "245 10$aRoma\n240 1N$a", "245 10$aRoma\n130 N $a"] {
      record = way + name + rest
      expect edition_of([record.replace("N$", "{count}$").replace("N $", "{count} $")]).key
        == edition_of([record.replace("N$", "0$").replace("N $", "0 $")]).key
    }
  }
}

test "what follows an alternative title still tells two books apart" {
  clarissa = "245 10$aClarissa, or, The history of a young lady."
  (first, second) = each(
    ("{clarissa}$nVolume 1", "{clarissa}$nVolume 2"),
    ("245 10$aFrankenstein", "245 10$aFrankenstein, or, The modern Prometheus :$bthe manga"),
  )

  expect edition_of([first]).key != edition_of([second]).key
}

test "words that come and go between editions never change a key, whatever follows them" {
  extra = each(", or, The fall", "; or, The fall", ": or, The fall", " :$bor, The fall")
  after = each("", ".$nVolume 2", ".$pWinter", " :$bthe manga", ": a study", " :$ba novel")
  expect edition_of(["245 10$aRome{extra}{after}"]).key == edition_of(["245 10$aRome{after}"]).key

  // The same goes for a uniform title, and for a typed one.
  expect edition_of(["240 10$aRome{extra.replace("$b", "")}", "245 10$aRoma{after}"]).key
    == edition_of(["240 10$aRome", "245 10$aRoma{after}"]).key
  expect Edition.typed("", "Rome{extra.replace("$b", "")}: a study").key
    == Edition.typed("", "Rome: a study").key
}

table Part  | counts: Bool | words: Str {
  feast     | true         | "a fatal feast"
  retire    | true         | "dying to retire"
  comic     | true         | "a graphic novel"
  volume    | true         | "vol. 2"
  in_volume | true         | "a novel, vol. 1"
  novel     | false        | "a novel"
  mystery   | false        | "a Falco mystery"
  stories   | false        | "stories"
  or_else   | false        | "or, The fall"
}

type Parts = List<Part> where it.size <= 4

// Returns the key of "Rome" with these parts, written in each way that a title can be.
fn keys_with(parts: [Part]) -> Set<BookKey> {
  subtitle = parts.map(part => " : {part.words}").join("")
  Set.of([
    Edition.typed("", "Rome{subtitle}").key,
    edition_of(["245 10$aRome{subtitle}"]).key,
    edition_of(["245 10$aRome :$b{subtitle.trim_prefix(" : ")}"]).key,
    edition_of(["240 10$aRome{subtitle}", "245 10$aRoma"]).key,
  ])
}

test "two titles are one book just if the parts that count are the same" (
  one: Parts,
  other: Parts,
) {
  counted = one.filter(part => part.counts)
  expect keys_with(one).size == 1 and keys_with(one) == keys_with(counted)
  expect (keys_with(one) == keys_with(other)) == (counted == other.filter(part => part.counts))
}

test "a generic subtitle doesn't hide the part that follows it" {
  part = each(".$nVolume 2", ".$pWinter")
  expect edition_of(["245 10$aRome{each(": a novel", " :$ba novel")}{part}"]).key
    == edition_of(["245 10$aRome{part}"]).key
}

test "two volumes of one part of a work are two books" {
  testament = "130 0 $aBible.$pOld Testament\n245 14$aThe Old Testament.$nVolume"
  expect edition_of(["{testament} 1"]).key != edition_of(["{testament} 2"]).key
}

test "two volumes that are typed after a generic subtitle are two books" {
  expect Edition.typed("Tolstoy", "War and peace: a novel, vol. 1").key
    != Edition.typed("Tolstoy", "War and peace: a novel, vol. 2").key
}

test "a title that ends with a volume's number has a key for each number" {
  title =
    "Rome{each("", ": a novel", ": a Falco mystery", ": a study", ", or, The fall", ": or, Ruin")}"
  label = each("vol. ", "Volume ", "v. ", "part ", "pt. ")
  uniform = each("500   $aA note", "240 10$aRoma", "240 10$aRoma.$pOccidente", "130 0 $aRoma.$pSud")
  (one, two) = each(("1", "2"), ("I", "II"), ("one", "two"))
  for way in [
    "245 10$a{title}, {label}",
    "245 10$a{title.replace(": ", " :$b")}, {label}",
    "{uniform}\n245 10$a{title}.$n{label}",
  ] {
    expect edition_of([way + one]).key != edition_of([way + two]).key
  }

  expect Edition.typed("", "{title} ({label}{one})").key
    != Edition.typed("", "{title} ({label}{two})").key
}

test "under a uniform title, each volume has a key of its own, which its editions share" {
  uniform = each("240 10$aRoma", "130 0 $aRoma.$pSud", "240 10$aRoma: storia.$lEnglish")
  label = each("vol. ", "Volume ", "v.", "part ", "pt. ", "book ", "tomo ")
  numbers: List<Text> = [
    "1", "2", "IV", "three", "twenty-one", "1-2", "3 & 4", "5 of 6", "1, part 2", "2, part 2",
  ]

  var keys = Set.of([edition_of([uniform, "245 10$aRome"]).key])
  for number in numbers {
    ways = ["Rome, ", "Rome :$b", "Old Rome :$ba novel, ", "Rome, or, The fall. "].map(
      title => "245 10$a{title}{label}{number} /$cby Ash."
    )
    editions = (ways + ["245 10$aRome ({label}{number}) :$ba study"]).map(
      title => edition_of([uniform, title]).key
    )
    expect Set.of(editions).size == 1 and not keys.has(editions[0])
    keys.add(editions[0])
  }
}

test "a number counts beside a part's name, a series' number or another number" {
  record = each(
    "240 10$aRoma.$pSud\n245 10$aRome, vol. N.$pSouth",
    "240 10$aRoma\n245 10$aRome, vol. N :$bpart 1",
    "240 10$aRoma\n245 10$aRome, vol. N.$pSouth, or, The sun",
    "240 10$aRoma\n245 10$aRome, part N\n490 0 $aRoma ;$v2",
    "240 10$aRoma\n245 10$aRome, vol. 2, part N\n490 0 $aRoma ;$v2",
    "240 10$aRoma\n245 10$aRome, part 2\n490 0 $aRoma ;$vN",
  )

  expect Set.of(["1", "2", "3"].map(n => edition_of([record.replace("N", n)]).key)).size == 3
}

test "a number that the key has already isn't counted again" {
  others =
    each("240 10$aRoma.$nSecond part", "240 10$aRoma, vol. 2", "240 10$aRoma\n490 0 $aRoma ;$v2")

  expect edition_of([others, "245 10$aRome, vol. 2"]).key
    == edition_of([others, "245 10$aRome"]).key
}

test "under a uniform title, other words and numbers still don't count" {
  title = each("Henry V", "Rome, 1944", "Rome :$bthe best part", "Rome :$bpart one of my life")
  expect edition_of(["240 10$aRoma", "245 10$a{title}"]).key.title == "roma"
}

test "a part that the uniform title names isn't counted again" {
  uniform = each("240 10$aRings.$n2,$pTowers", "240 10$aRings.$pTowers")
  expect edition_of([uniform, "245 10$aRings.$nPart 2,$pThe towers"]).key
    == edition_of([uniform, "245 14$aThe towers"]).key
}

test "a state's penal code isn't its vehicle code" {
  laws = "110 1 $aCalifornia.\n240 10$aLaws, etc."
  expect edition_of([laws, "245 10$aPenal code"]).key
    != edition_of([laws, "245 10$aVehicle code"]).key
}

// These are the cataloging rules' collective titles, for an author and for a government.
test "a collective title says nothing about which book it is" {
  collective = each(
    "Works",
    "Selections",
    "Correspondence",
    "Essays",
    "Novels",
    "Plays",
    "Poems",
    "Prose works",
    "Short stories",
    "Speeches",
    "Laws, etc",
    "Treaties, etc",
  )

  after = each("", ".", ".$f1990", ".$kSelections", ".$lEnglish", ". (Compiled statutes : 1990)")
  expect edition_of([tolkien, "=240  10$a{collective}{after}", hobbit]).key == hobbit_key()
}

test "two versions never share a key, whatever else their records say" {
  uniform = each(
    "Bible.$sV",
    "Bible.$pPsalms.$sV",
    "Bible.$sV.$kSelections",
    "Bible.$kSelections.$lEnglish.$sV.$f1990",
    "Bible. Selections.$sV",
    "Works.$sV",
  )

  title = each("Promises", "Promises :$bfor today", "Promises.$n2", "Promises, or, Hope", "Douai")
  versions = ["Authorized", "Douai", "New King James", ""]
  keys = versions.map(version => {
    edition_of(["130 0 $a{uniform.replace("V", version)}", "245 10$a{title}"]).key
  })

  expect Set.of(keys).size == versions.size
}

test "a title that only begins like a collective one names its work" {
  uniform = each("Laws", "Works and days", "Poems of passion")
  expect edition_of([tolkien, "=240  10$a{uniform}", hobbit]).key.title == filing.key(uniform)
}

test "large print is found wherever a record says it" {
  sign: Text = each(
    fixed_field("d", "eng"),
    "=250    $aLarge-print ed.",
    "=300    $a400 p. (large print) ;$c24 cm.",
    "=340    $nlarge print$2rdafs",
    "=650   0$aLarge type books.",
    "=020    $a0786251778 (lg. print)",
  )

  expect edition_of([tolkien, hobbit, sign]).key == BookKey { ..hobbit_key(), is_large_print: true }
}

test "a note that says just large print is believed" {
  expect edition_of([tolkien, hobbit, "=500    $aLarge print edition."]).key.is_large_print
}

test "each way of saying large print counts in each place that describes the book itself" {
  said = each("Large print", "LARGE-TYPE", "Lg. print", "Lg. type", "Giant print", "Letra grande")
  sign: Text = each(
    "=250    $a1st {said} ed.",
    "=300    $a400 p. ({said})",
    "=490  0 $aThorndike {said}",
    "=500    $a{said}.",
    "=500    $a\"{said} edition\"--Cover.",
    "=500    $a{said} ed.",
    "=650   0$aHorror$v{said} books.",
    "=655   7$a{said} books.",
    "=007  tb",
  )

  // Other notes and another 007 may stand before it or after it.
  other = each("=500    $aMaps.", "=007  ta")
  expect edition_of([tolkien, hobbit, other, sign, other]).key
    == BookKey { ..hobbit_key(), is_large_print: true }
}

test "any subfield of a series or a subject says large print, and no heading repeats it" {
  tag = each(
    "440",
    "490",
    "800",
    "810",
    "811",
    "830",
    "600",
    "610",
    "611",
    "630",
    "650",
    "651",
    "655",
    "690",
  )

  for code in "abcdefghijklmnopqrstuvwxyz0123456789".chars {
    field = "{tag}  0$aFarms$tGoats${code}"
    large = edition_of([tolkien, hobbit, "{field}Large type books."])
    expect large.key == BookKey { ..hobbit_key(), is_large_print: true }
    expect not large.subjects.any(heading => heading.contains("Large"))

    // The words have to be in one subfield.
    expect edition_of([tolkien, hobbit, "{field}Living large$vPrints."]).key == hobbit_key()
  }
}

test "a mention of another edition doesn't make a book large print" {
  mention = each(
    "=020    $z0786251778$qlarge print",
    "=500    $aAlso issued in large print.",
    "=500    $aLarge print edition available from Thorndike.",
    "=007  ta",
  )

  expect edition_of([tolkien, hobbit, mention]).key == hobbit_key()
}

test "a translation differs from its original by its language" {
  sign: Text = each(
    "=240  10$aHobbit.$lSpanish",
    "=041  1 $aspa$heng",
    fixed_field(" ", "spa"),
    "=240  10$aHobbit.$lSpanish\n{fixed_field(" ", "eng")}",
  )

  expect edition_of([tolkien, "=245  13$aEl hobbit", sign]).key
    == BookKey { ..hobbit_key(), languages: ["spa"] }
}

test "an 041 gives the languages that a book is in, and not those that it came from" {
  indicator = each("0", "1", " ")
  original = each("", "$hger")
  runs = [each("spa", "sparus", "spaengrus", "undrus"), each("", "ita", "itarus")]

  // Another 041 is read by its own indicator and subfields.
  field = "=041  {indicator} $bfre{runs.map(run => "$a{run}").join("")}{original}"
  found = edition_of([hobbit, field, "=041  1 $apor$hlat"]).key.languages
  for code in ["spa", "eng", "rus", "ita", "por", "fre", "ger", "lat"] {
    is_named = if indicator == "1" and original == "" {
      runs.any(run => run.starts_with(code))
    } else {
      runs.any(run => run.contains(code))
    }

    expect found.has(code) == (is_named or code == "por")
  }
}

test "an 008 that's lined up with the other fields still gives the language and print size" {
  fixed = "008    990101s1999    nyu     d     000 1 spa d"
  expect edition_of([fixed, tolkien, "245 14 $a The hobbit"]).key
    == BookKey { ..hobbit_key(), languages: ["spa"], is_large_print: true }
}

test "a letter that has slid to the place for print size doesn't mean large print" {
  expect not edition_of(["008 950101s1995 ne a 000 0 dut d", hobbit]).key.is_large_print
}

// The letters for a biography, a changed record and its source stand right beside the language.
test "an 008 that has lost its spaces describes the same regular book" {
  code = each("eng", "spa", "ben", "chi", "hin", "dut", "tur", "urd", "SPA")
  middle = each("nyu           ", "ne a          ", "nyu      b    ")
  whole =
    "950101s1995    {middle}000 0{each(" ", "a", "b", "c", "d")}{code}{each("  ", " d", "sc")}"

  // "burd" may be a biography in Urdu, but is as good a way to write Burmese and a "d".
  expected = if whole.ends_with("burd  ") { "bur" } else { code.lower_ascii() }
  expect edition_of(["008 {whole.words().list().join(" ")}", tolkien, hobbit]).key
    == BookKey { ..hobbit_key(), languages: [expected] }
}

test "the end of an 008 is the last place to look, and only for a known language" {
  (lines, code) = each(
    ("008 950101s1995 sp 000 0 spa d\n041 0 $afre", "fre"),
    ("008 950101s1995 sp 000 0 spa d\n240 10$aHobbit.$lFrench", "fre"),
    ("{fixed_field(" ", "tlh")} spa", "tlh"),
    ("008 950101s1995 sp 000 0 spa\u{a0}d", "spa"),
    ("008 950101s1995 spa 000 0 xyz d", "eng"),
    ("008 950101s1995 sp a", "eng"),
    ("008 ñ", "eng"),
  )

  expect edition_of([lines, hobbit]).key.languages == [code]
}

test "an 008 that's in place as far as its print size still shows that" {
  start = "008 950101s1995{each("    nyu     d", `\\\\nyu\\\\\d`)}"
  expect edition_of([start + each("", " 000 0 spa d"), hobbit]).key.is_large_print
}

test "translators are found by their role or by the title page" {
  odyssey = edition_of([
    "=100  0 $aHomer.",
    "=245  14$aThe odyssey /$cHomer ; translated by Robert Fagles ; notes by Bernard Knox.",
    each("=700  1 $aFagles, Robert.", "=700  1 $aFagles, Robert,$etranslator."),
    "=700  1 $aKnox, Bernard.",
  ])

  expect odyssey.translators == ["Fagles, Robert"] and odyssey.key.translators == ["fagles"]
}

test "two translations differ though only the title page names their translators" {
  odyssey = "245 14$aThe odyssey /$cHomer ; translated by"
  expect edition_of(["{odyssey} Robert Fagles."]).key != edition_of(["{odyssey} Emily Wilson."]).key
}

test "a translation has the same translators however its record credits them" {
  (names, surnames) = each(
    ("Robert Fagles", "Fagles"),
    ("E. V. Rieu", "Rieu"),
    ("Fagles", "Fagles"),
    ("Richard Pevear and Larissa Volokhonsky", "Pevear Volokhonsky"),
    ("Louise & Aylmer Maude", "Maude"),
    ("Ana de la Ávila", "Ávila"),
  )

  credit = each(
    "Homer ; translated by",
    "by Homer. Translated from the Greek, with notes, by",
    "[tr. by",
    "a new translation by",
    "trans. by",
    "traducción de",
    "traducido del griego por",
  )

  after = each(
    "",
    ".",
    "]",
    " ; notes by Bernard Knox.",
    " with notes by Bernard Knox.",
    " and edited by Bernard Knox.",
    ", Professor of Greek.",
    ". Introd. by Bernard Knox.",
  )

  title = "245 10$aOdyssey /$c{credit} {names}{after}"
  expected = surnames.words().map(name => filing.key(name))
  entries = surnames.words().map(name => "700 1 $a{name}, X.").join("\n")
  expect edition_of([title]).key.translators == expected
  expect edition_of([title, entries]).key.translators == expected
}

test "a credit that names no translator gives none" {
  credit = each("by Homer", "translated by the author", "Homer ; translated from the Greek", "")
  expect edition_of(["245 10$aOdyssey /$c{credit} ; notes by Bernard Knox."]).translators == []
}

test "the King James Bible wasn't translated by Majesty's" {
  credit = "translated out of the original tongues by His Majesty's special command."
  expect edition_of(["245 14$aThe Holy Bible /$c{credit}"]).translators == []
}

test "a word that ends in 's names no translator, and takes none away" {
  owner = each("His Majesty's", "His Majesty’s", "HIS MAJESTY'S", "King's", "William's")
  credit = "by {owner}{each("", ".", ",", "]", " special command", " Special Command")}"
  added = each("500   $aA note", "700 1 $aWilliams, Ann.")
  title = "245 10$aPsalms /$ctranslated"
  expect edition_of(["{title} {credit}", added]).key.translators == []

  for both in ["{credit} ; tr. by Pat O'Shea", "by Pat O'Shea and {credit[3..]}"] {
    expect edition_of(["{title} {both}", added]).translators == ["O'Shea"]
  }
}

test "an anthology goes under its editor, though its illustrator is named first" {
  names = "700 1 $aGammell, S.,$eillustrator.\n700 1 $aSchwartz, Alvin,$eeditor."
  expect edition_of(["245 00$aScary stories", names]).author == "Schwartz, Alvin"
}

// An older record gives its editors no role.
table Helper | may_edit: Bool | subfields: Str {
  editor     | true           | "$eeditor."
  ed         | true           | "$eed."
  compiler   | true           | "$ecomp."
  coded      | true           | "$4edt"
  coauthor   | true           | "$eauthor."
  both       | true           | "$eillustrator,$eeditor."
  no_role    | true           | ""
  artist     | false          | "$eill."
  introducer | false          | "$eauthor of introduction, etc."
  translator | false          | "$etranslator."
  story      | false          | "$tThe lottery."
}

test "a book with no main author goes under its first editor" (helpers: List<Helper>) {
  var record = "245 00$aTales"
  for at, helper in helpers { record += "\n700 1 $aName {at},{helper.subfields}" }

  // With no editor, any other name still keeps two anthologies of one title apart.
  first = helpers.find_where(helper => helper.may_edit)
    else helpers.find_where(helper => helper != :translator)
  expect edition_of([record]).author == (first.map(at => "Name {at}") else "")
}

test "a title is shown with its parts and its subtitle" {
  expect edition_of(["=245  14$aThe stand.$nPart 2,$pOn the border :$bthe tale /$cby S."]).title
    == Title { text: "The stand. Part 2. On the border: the tale", nonfiling: 4 }
}

test "a record with no title describes nothing" {
  expect Edition.of(marc.read(each(tolkien, "=245  10$a /$cNobody.")).records[0]) is none
}
