fn headings_in(lines: Str) -> List<Text> { in_record(marc.read(lines).records[0]) }

expect headings_in("651  0$aUnited States$xHistory$yCivil War$xSources.")
  == ["United States - History"]

expect headings_in(each("650  0$aPrisons$zMaine$vFiction.", "650  1$aPrisons$xJuvenile fiction."))
  == ["Prisons - Fiction"]

expect headings_in("650  7$aCooking.$2fast") == ["Cooking"]
expect headings_in("650  7$aCooking.$2fast\n655  7$aCookbooks.$2lcgft") == ["Cookbooks"]
expect headings_in("650  0$aLarge type books.\n650  0$aSpanish language materials.").is_empty()
