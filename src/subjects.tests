fn headings_in(lines: Str) -> List<Text> { in_record(marc.read(lines).records[0]) }

expect headings_in("651  0$aUnited States$xHistory$yCivil War$xSources.")
  == ["United States - History"]

expect headings_in(each("650  0$aPrisons$zMaine$vFiction.", "650  1$aPrisons$xJuvenile fiction."))
  == ["Prisons - Fiction"]

expect headings_in("650  7$aCooking.$2fast") == ["Cooking"]
expect headings_in("650  7$aCooking.$2fast\n655  7$aCookbooks.$2lcgft") == ["Cookbooks"]
expect headings_in("650  0$aLarge type books.\n650  0$aSpanish language materials.").is_empty()

test "a heading that isn't listed changes no other heading" {
  unlisted = each("650  0$aLarge type books.", "650  0$aThai language materials.", "655  0$vMaps")
  others = each("650  7$aCooking.$2fast", "650  0$aCats\n650  7$aPets.$2fast", "245 10$aEmma")
  expect headings_in(each("{unlisted}\n{others}", "{others}\n{unlisted}")) == headings_in(others)
}

expect headings_in("650  0$aLawyers$xLarge type books$xHistory.") == ["Lawyers - History"]
