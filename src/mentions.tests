import ./samples { edition_of }
import ./edition

fn series_of(lines: Str) -> List<Text> {
  edition_of(["100 1 $aJordan, R.", "245 10$aWinter", lines]).series.map(mention => {
    "{mention.key}/{mention.owner else "anyone"}/{mention.volume?.label() else "?"}"
  })
}

test "a series is the same however it's entered" {
  entered = each(
    "490 0 $aThe wheel of time ;$vbk. 9",
    "490 1 $aWheel of Time series ; book nine",
    "800 1 $aJordan, R.,$d1948-$tWheel of time ;$v9.",
    "490 1 $aLa rueda del tiempo ;$v9\n800 1 $aJordan, R.$tWheel of time.$lSpanish",
  )

  expect series_of(entered) == ["wheel of time/jordan r/9"]
}

expect series_of("830  0$aDragonlance (Series) ;$v2") == ["dragonlance/anyone/2"]
expect series_of("440  4$aThe Hardy boys") == ["hardy boys/anyone/?"]

expect series_of("490 0 $aDiscworld ;$v8.$aWatch ;$v1")
  == ["discworld/jordan r/8", "watch/jordan r/1"]

test "each of two standard names takes the number that's printed with it" {
  printed = "490 1 $aDiscworld ;$v8\n490 1 $aWatch ;$v1"
  expect series_of("{printed}\n830  0$aWatch.\n830  0$aDiscworld.")
    == ["watch/anyone/1", "discworld/anyone/8"]
  expect series_of("{printed}\n830  0$aWatch.") == ["watch/anyone/1"]
  expect series_of("{printed}\n830  0$aWatch ;$v2\n830  0$aOther")
    == ["watch/anyone/2", "other/anyone/?"]
}

expect series_of("830  0$aPenguin classics ;$v210").is_empty()

expect edition_of(["245 10$aMaus.$nII,$pAnd here"]).series.map(each => each.volume?.label())
  == ["2"]

test "a series statement with no number takes no number away" {
  numbered = each("245 10$aBone.$nVol. 3", "245 10$aTolls\n490 0 $aBone ;$v3")
  field = each("440  0$a", "490 0 $a", "800 1 $aSmith.$t", "830  0$a")
  series = edition_of([numbered, field + each("Bone", "Graphix", "Puffin classics")]).series
  expect series.filter_map(each => "{each.key} {(try each.volume).label()}").has("bone 3")
}

// Otherwise a translation's parts would make a second series, with the other volumes missing.
expect edition_of(["245 10$aHueso.$n3", "830  0$aBone ;$v3"]).series.map(each => each.key)
  == ["bone"]

test "volumes that have only the series' name are different books" {
  series = each("490 0 $aNaruto ;$vv. ", "830  0$aShonen jump\n490 1 $aNaruto ;$v")
  keys = ["1", "2", "3"].map(number => edition_of(["245 10$aNaruto", series + number]).key)
  expect Set.of(keys).size == 3
  expect keys[0] == edition_of(["245 10$aNaruto"]).key
}

test "however a comic is cataloged, its volumes differ and each volume's editions agree" {
  (title, name) = each(
    ("Bone", "Bone"),
    ("Bone :$ba novel", "Bone"),
    ("Bone :$bthe manga", "Bone"),
    ("Bone :$ba graphic novel", "Bone"),
    ("Bone :$bthe graphic novel", "Bone, the graphic novel"),
    ("Bone :$btall tales", "Bone: tall tales"),
    ("Bone :$btall tales : a novel", "Bone: tall tales"),
    ("Bone :$ba novel : the manga", "Bone"),
    ("Bone: tall tales :$bcolor edition : a novel", "Bone: tall tales"),
    ("Bone.$pTall tales", "Bone. Tall tales"),
    ("Bone :$bdeluxe edition.", "Bone"),
    ("Bone: the 20th Anniversary EDITION", "Bone"),
    ("Bone :$bthe manga : collector's edition", "Bone"),
    ("Bone.$pTall tales :$bcolor edition", "Bone. Tall tales"),
    ("Bone: tall tales :$bcolor edition", "Bone: tall tales"),
  )

  uniform = each("500   $aA note", "240 10$aHone.$lEnglish", "130 0 $aHone", "240 10$aWorks")
  statements = ["490 0 $a{name} ;$v", "830  0$a{name} ;$v", "830  0$aJump\n490 1 $a{name} ;$vv. "]
  var numbers_by_key = Map<edition.BookKey, Set<Int>>()
  for number in 1..=3 {
    for statement in statements {
      key = edition_of([uniform, "245 10$a{title}", "{statement}{number}"]).key
      numbers_by_key.get_or_insert(key, Set()).add(number)
    }
  }

  expect numbers_by_key.values().map(numbers => numbers.keys()) == [[1], [2], [3]]
}

// Each of these fields may have the article, and may say to skip it. A 490 has no way to.
test "a comic's volumes differ, whichever of its title and its series skips the article" {
  article = each("Los ", "L'", "Die ", "The ")
  (title_count, series_count) = (each(0, article.size), each(0, article.size))
  (title_start, series_start) = each((article, article), (article, ""), ("", article))
  (title, series) = (title_start + "amis", series_start + "amis")
  skips_title = if title_start == "" { 0 } else { title_count }
  skips_series = if series_start == "" { 0 } else { series_count }
  titles = each(
    "245 1{skips_title}$a{title}",
    "245 1{skips_title}$a{title} :$bcolor edition",
    "240 1{skips_title}$a{title}\n245 10$aFriends",
  )

  (statement, is_skipped) = each(
    ("490 0 $a{series}", false),
    ("440  {skips_series}$a{series}", skips_series > 0),
    ("830  {skips_series}$a{series}", skips_series > 0),
  )

  is_its_name = title == series or article == "The " or skips_title > 0 or is_skipped
  keys = ["1", "2", "3"].map(number => edition_of([titles, "{statement} ;$v{number}"]).key)
  expect Set.of(keys).size == if is_its_name { 3 } else { 1 }
  expect keys[0] == edition_of([titles]).key
}

test "a book with a title of its own has one key, whether or not its record names its series" {
  title = each(
    "245 10$aDune :$bHouse Atreides",
    "245 10$aDune :$bthe last expedition",
    "245 10$aDune :$ban edition of the stories",
    "245 10$aDune messiah :$bdeluxe edition",
    "240 10$aChildren of Dune.$lSpanish\n245 10$aDune :$blos hijos",
  )

  expect edition_of([title, "490 0 $aDune ;$v3"]).key == edition_of([title]).key
}
