// Which titles are one book, and how they're shown, as the lists print them. edition.tests compares
// their keys.
import ./samples { by_author, lists_for }

test "readers can tell the Bibles apart" {
  holy = "245 14$aThe Holy Bible"
  command = "translated out of the original tongues by His Majesty's special command."
  lists = lists_for([
    "130 0 $aBible.$lEnglish.$sAuthorized.$f1984. | {holy}",
    "130 0 $aBible.$lEnglish.$sAuthorized.$f1950. | {holy} /$c{command}",
    "130 0 $aBible.$lEnglish.$sNew International.$f2011. | {holy}",
    "130 0 $aBible.$pNew Testament.$lEnglish.$sAuthorized. | {holy}",
    "130 0 $aBible.$lSpanish.$sReina-Valera.$f1960. | 245 10$aSanta Biblia",
    "130 0 $aBible.$pPsalms.$lEnglish.$sAuthorized. | 245 14$aThe Psalms :$bKing James version",
  ])

  for list in lists {
    expect list.last_items(5) == [
      "  001B  The Holy Bible (King James) (2 copies)",
      "  002C  The Holy Bible (New International)",
      "  003D  The Holy Bible (New Testament, King James)",
      "  005F  The Psalms: King James version",
      "  004E  Santa Biblia (Reina-Valera) [Spanish]",
    ]
  }
}

test "both lists show each part and version that the shown title doesn't have" {
  (subfields, title, shown) = each(
    ("$sDouai.$pO.T.$pRuth.", "Bible", "Bible (Douai, O.T., Ruth)"),
    ("$sAUTHORIZED", "Authorized Bible", "Authorized Bible (King James)"),
    ("$pAuthorized$sNew Authorized", "Bible", "Bible (Authorized, New Authorized)"),
    ("$pJohn.$sReina-Valera.", "JOHN :$breina, valera", "JOHN: reina, valera"),
    ("$pJohn.$sAuthorized.", "Gospels.$pJohn", "Gospels. John (King James)"),
    ("$pJohn.", "Johnson's Bible", "Johnson's Bible (John)"),
    ("$pNew Testament.", "New world testament", "New world testament (New Testament)"),
    ("$sAuthorized.", "James, king", "James, king (King James)"),
    ("$sAuthorized.", "Bible /$cKing James.", "Bible (King James)"),
    ("$kSelections.$sDouai.", "Verses", "Verses (Douai)"),
    ("$n2.$p.$s$f1990.", "Bible", "Bible"),
  )

  (more, after) = each(
    ("500   $aA note", ""),
    ("250   $aLarge print | 700 1 $aRey, E.$4trl", " [LARGE PRINT], translated by Rey"),
  )

  record = "130 0 $aBible.{subfields} | 245 10$a{title} | {more}"
  for list in lists_for([record, record]) {
    expect list.map(line => line.trim()).join(" ").ends_with("001B  {shown}{after} (2 copies)")
  }
}

test "selections with one title from two versions of the Bible have two codes" {
  promises = "245 10$aBible promises | 130 0 $aBible.$lEnglish.$kSelections.$s"
  expect by_author(["{promises}Authorized.", "{promises}Douai.", "{promises}King James."])[1..]
    == ["  001B  Bible promises (King James) (2 copies)", "  002C  Bible promises (Douai)"]
}

test "a part or a version in a 240 isn't shown" {
  expect by_author(["240 10$aRings.$pTowers.$sRevised | 245 10$aRings"])[1] == "  001B  Rings"
}

test "a version doesn't change where a title is filed" {
  for list in lists_for(["245 10$aBible atlas", "130 0 $aBible.$sDouai | 245 10$aBible"]) {
    expect list.last_items(2) == ["  002C  Bible (Douai)", "  001B  Bible atlas"]
  }
}

test "two novels whose subtitles end alike each have a code and a whole title" {
  murder = "100 1 $aBain | 245 10$aMurder, she wrote :$b"
  expect by_author([
    "{murder}a fatal feast : a novel",
    "{murder}a slaying in Savannah : a novel",
    "{murder}dying to retire : a novel",
    "{murder}dying to retire",
  ])
    == [
      "Bain",
      "  001B  Murder, she wrote: a fatal feast : a novel",
      "  002C  Murder, she wrote: a slaying in Savannah : a novel",
      "  003D  Murder, she wrote: dying to retire (2 copies)",
    ]
}

test "each volume of a translated comic has its own code" {
  comic = "100 1 $aIsayama | 240 10$aShingeki no kyojin.$lEnglish | 245 10$aAttack on Titan"
  series = "490 0 $aAttack on Titan ;$v"
  expect by_author(["{comic} | {series}1", "{comic} | {series}2"]) == [
    "Isayama",
    "        Series: Attack on Titan",
    "  001B    1. Attack on Titan",
    "  002C    2. Attack on Titan",
  ]
}

test "each volume of a comic whose title has a Spanish article has its own code" {
  comic = "100 1 $aKirkman | 245 14$aLos muertos vivientes | 490 0 $aLos muertos vivientes ;$v"
  expect by_author(["{comic}1", "{comic}2", "{comic}3"])[1..] == [
    "        Series: Los muertos vivientes",
    "  001B    1. Los muertos vivientes",
    "  002C    2. Los muertos vivientes",
    "  003D    3. Los muertos vivientes",
  ]
}

test "each volume of a comic with a subtitle has its own code" {
  series = each("Maximum Ride", "Maximum Ride: the manga")
  comic = "100 1 $aLee | 245 10$aMaximum Ride :$bthe manga | 490 0 $a{series}"
  expect by_author(["{comic} ;$v1", "{comic} ;$v2"])[2..]
    == ["  001B    1. Maximum Ride: the manga", "  002C    2. Maximum Ride: the manga"]
}

test "each volume of a comic's color edition has its own code" {
  bone = "100 1 $aSmith, Jeff | 245 10$aBone :$bfull color edition | 490 0 $aBone ;$v"
  dune = "100 1 $aHerbert, Brian | 245 10$aDune :$bHouse Atreides"
  expect by_author([
    "{bone}1",
    "{bone}2",
    "{bone}2",
    "unused | {bone}3",
    "out | {bone}4",
    "{dune} | 490 0 $aDune ;$v2",
    dune,
  ])
    == [
      "Herbert, Brian",
      "        Series: Dune",
      "          Missing: 1.",
      "  004E    2. Dune: House Atreides (2 copies)",
      "Smith, Jeff",
      "        Series: Bone",
      "          Missing: 3. Checked out: 4.",
      "  001B    1. Bone: full color edition",
      "  002C    2. Bone: full color edition (2 copies)",
    ]
}

test "each volume under one uniform title has its own code" {
  war = "100 1 $aTolstoy, Leo | 240 10$aVoina i mir.$lEnglish | 245 10$aWar and peace :$bvolume"
  hugo = "100 1 $aHugo, Victor | 240 10$aMiserables.$lEnglish | 245 14$aLes miserables, vol."
  henry = "100 1 $aShakespeare, William | 240 10$aKing Henry IV.$nPart 2"
  expect by_author([
    "{war} 1",
    "{war} 2",
    "{hugo} 1",
    "{hugo} 2",
    "{henry} | 245 10$aHenry IV, part 2",
    "{henry} | 245 14$aThe second part of Henry the Fourth",
  ])
    == [
      "Hugo, Victor",
      "  003D  Les miserables, vol. 1",
      "  004E  Les miserables, vol. 2",
      "Shakespeare, William",
      "  005F  Henry IV, part 2 (2 copies)",
      "Tolstoy, Leo",
      "  001B  War and peace: volume 1",
      "  002C  War and peace: volume 2",
    ]
}
