=LDR  00000nam a2200000 a 4500
=001  101
=100  1\$aRowling, J. K.
=240  10$aHarry Potter and the philosopher's stone
=245  10$aHarry Potter and the sorcerer's stone /$cby J.K. Rowling.
=490  1\$aHarry Potter ;$vyear 1
=650  \0$aWizards$vFiction.
=800  1\$aRowling, J. K.$tHarry Potter series ;$v1.

=LDR  00000nam a2200000 a 4500
=001  102
=041  1\$aspa$heng
=100  1\$aRowling, J. K.
=240  10$aHarry Potter and the philosopher's stone.$lSpanish
=245  10$aHarry Potter y la piedra filosofal /$cJ.K. Rowling.

=LDR  00000nam a2200000 a 4500
=001  103
=100  1\$aRowling, J. K.
=245  10$aHarry Potter and the prisoner of Azkaban /$cby J.K. Rowling.
=490  0\$aHarry Potter ;$vbk. 3
=650  \0$aWizards$vFiction.

=LDR  00000nam a2200000 a 4500
=001  104
=100  1\$aRowling, J. K.
=245  10$aHarry Potter and the goblet of fire /$cby J.K. Rowling.
=490  0\$aHarry Potter ;$vbook four
=650  \0$aWizards$vFiction.

=LDR  00000nam a2200000 a 4500
=001  105
=020  \\$a0684801221 (pbk.)
=100  1\$aHemingway, Ernest,$d1899-1961.
=245  14$aThe old man and the sea /$cErnest Hemingway.
=650  \0$aFishers$zCuba$vFiction.

=LDR  00000nam a2200000 a 4500
=001  106
=100  1\$aHemingway, Ernest.
=245  14$aThe old man & the sea :$ba novel.

=LDR  00000nam a2200000 a 4500
=001  107
=100  1\$aHemingway, Ernest,$d1899-1961.
=245  14$aThe old man and the sea /$cErnest Hemingway.
=250  \\$aLarge print ed.

=LDR  00000nam a2200000 a 4500
=001  108
=100  1\$aHemingway, Ernest,$d1899-1961.
=245  10$aTo have and have not /$cErnest Hemingway.
=650  \0$aFishers$zFlorida$vFiction.

=LDR  00000nam a2200000 a 4500
=001  109
=008  030101s2003\\\\nyu\\\\\\\\\\\000\1\spa\d
=100  1\$aGarc{acute}ia M{acute}arquez, Gabriel,$d1927-2014.
=245  13$aEl coronel no tiene quien le escriba /$cGabriel Garc{acute}ia M{acute}arquez.
=651  \0$aColombia$vFiction.
