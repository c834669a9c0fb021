# Reviews
Bugs 1, 2, 3 and 9 below have since been mended. So have these of the points for the owner: stray
quotation marks, a typed title while a record is lost, selections from two versions, "3-Jan" and
`author,Various,No author`.

## 2027-01-09, of 30235c6
I tried about 100 small carts on the built program, each gap that README.md names for codes and
series, and 6,000 random carts with corrections and typed series. In the random ones no code changed,
no book was lost, no old author was printed and no typed number was called missing. I also tried a
codes file that was empty, cut short or linked, a list written over an input, the same records twice,
a catalog given as records, 20 printings at once, and 100,000 copies with 20,000 author rows (2 s).
All of those were right, and nothing crashed. The bugs are all in how a record or a title is read.

In the inputs, each record also has its own 001 and one available copy. Every run exited with 0 and
gave no warning.

### Bugs, worst first
**1. Two novels share a code if their subtitles begin with "a" or "an" and end with "a novel".**

    =100  1\$aFletcher, Jessica.
    =245  10$aMurder, she wrote :$ba fatal feast : a novel

    =100  1\$aFletcher, Jessica.
    =245  10$aMurder, she wrote :$ba slaying in Savannah : a novel

- Right: two codes, each with its subtitle. They're different books (NOTES.md, rule 3).
- Got: `001B  Murder, she wrote (2 copies)`. Neither list, nor the staff list, names either novel.
- The typed titles "Outlander: An Echo in the Bone: A Novel" and "Outlander: A Breath of Snow and
  Ashes: A Novel", by one author, share a code too. So do a typed "The firm" and "The firm: a novel
  (Spanish edition)".
- The other way about, `$bdying to retire : a novel` and `$bdying to retire` get two codes, though
  NOTES.md says that "a novel" doesn't count.

**2. A comic's volumes share a code if its title begins with a Spanish article.** Give three records,
with `$v1`, `$v2` and `$v3`:

    =100  1\$aKirkman, Robert.
    =245  14$aLos muertos vivientes
    =490  0\$aLos muertos vivientes ;$v1

- Right: volumes 1, 2 and 3 under three codes, as "The walking dead" gets. NOTES.md says that the
  volume number counts where a title is just its series' name.
- Got: `001B    1. Los muertos vivientes (3 copies)`. Volumes 2 and 3 can't be requested, and a
  request for 1 may get any of them.

**3. A large-print book shares the regular one's code, though its series, subject or 300 says so.**
Give two records of `=100  1\$aGrisham, John.` and `=245  14$aThe firm`, and add any one of these to
the second:

    =830  \0$aThorndike Press.$pLarge print basic series.
    =810  2\$aReader's Digest Association.$tLarge print collection
    =800  1\$aGrisham, John.$tLarge print library
    =650  \0$aLawyers$xLarge type books.
    =600  10$aLincoln, Abraham$vLarge type books.
    =630  00$aBible$vLarge type books.
    =300  \\$a600 p. ;$c24 cm (large print)

- Right: a second code, tagged `[LARGE PRINT]`. SPEC.md keeps large print separately requestable,
  and NOTES.md says that a record can say so in "a series", "a subject" or 300.
- Got: `001B  The firm (2 copies)`. With the 650, that line is under the heading "Lawyers - Large
  type books", so a reader who chooses it for its print may get the regular copy.

**4. One series is printed as two, and a volume on the cart is called missing.**

    =100  1\$aBlyton, Enid.
    =245  10$aTesoro
    =830  \4$aLos cinco ;$v1

    =100  1\$aBlyton, Enid.
    =245  10$aOtra aventura
    =490  0\$aLos cinco ;$v2

- Right: one "Los cinco" with 1 and 2, and no note. The author and the name are the same, and an
  owned work's number is never called missing (rule 5).
- Got: `Series: Los cinco` twice under Blyton, and `Missing: 1.` in the second.

**5. Two people become one author if only 100 $c tells them apart.** Give `=245  10$aPrayers` with
`=100  0\$aFrancis,$cPope,$d1936-`, and again with `=100  0\$aFrancis,$cof Assisi, Saint,$d1182-1226.`

- Right: two authors and two codes (rule 3). NOTES.md leaves only the dates out of a name.
- Got: one heading, "Francis", with `001B  Prayers (2 copies)`. The staff list can't tell the copies
  apart. Dumas and Dumas `$cfils` go the same way.

**6. Volumes share a code if "vol. 1 of 2" follows a subtitle that doesn't count.** Give
`=245  10$aMoby Dick :$bor, The whale, vol. 1 of 2`, and the same with `vol. 2 of 2`, by one author.

- Right: two codes. NOTES.md says that a "vol. 2" after such a subtitle counts.
- Got: `001B  Moby Dick (2 copies)`. So does `$ba novel in three volumes, vol. 1 of 3` with its
  `vol. 2 of 3`.

**7. The wrong translator is named, and two versions can share a code.** These are in 245 $c of
Tolstoy's "Anna Karenina".

- `translated by Dr. Ann Smith` and `translated by Dr. Bob Jones` should have two codes, by their
  surnames. They got `Anna Karenina, translated by Dr (2 copies)`.
- `translated by Constance Garnett, with an introduction by Mona Simpson`, with a 700 for each and no
  roles, should be Garnett's. It got `translated by Garnett and Simpson`, and another code than
  Garnett's other edition.

**8. A regular-print book is offered as large print.** Give `=008  950101s1995 sp 000 0 yid d`.

- Right: no such tag. README.md says that an 008 that has lost its spaces can't show large print.
- Got: `[LARGE PRINT]`. It's rare: the same 008 with "cat" or "ice" gets no tag.

### For the owner to decide
I saw each of these. They follow README.md or NOTES.md, or aren't ruled out, but could hurt a reader.

**A reader may be handed another book**
- Volumes with one title are "2 copies": "Bone: the collection" 1 and 2, "a novel, book 1" and
  "book 2", and a set whose one record has the ISBNs `(v. 1)` and `(v. 2)`. Typed titles that differ
  don't help unless "record" is blanked.
- So are a 1998 and a 2026 "GED test prep", a book and its `$h[braille]` or `$h[sound recording]`,
  "The life recovery Bible" and a "Holy Bible" of the same version, selections from two versions
  with one title, and the versions of "Joel Carmichael, translator" and "Rosemary Edmonds, translator".
- Large print shares the regular code if it's only given as 250 "Lrg. print ed.", as 245 $b "a novel
  (large print)", as 245 $b "large print edition" under a uniform title, or in an 008 that has lost
  its spaces. Spanish shares the English code if only a note (546) says so.
- A reused copy number passes the code of "Poems" by no author to Angelou's, of Smith's to Smyth's,
  of 李白's to 杜甫's, and of a typed "Dune" to "Dune: House Atreides". If a copy's control number comes
  to find "Cujo" in place of the same author's "It", the code passes too.

**A reader may be misled or turned away**
- Three volumes titled "Naruto" are three lines of just "Naruto" if that series is dropped, and in
  the subject list if another series is typed with no number. With 490 `Naruto ;$v1` and 830
  `Shonen jump manga ;$v40`, volume 1 is shown only as "40. Naruto".
- A typed series number is read loosely, with no warning. "3-Jan", which is what a spreadsheet makes
  of "1-3", is 3, so 1-2 are called missing. ".5" is 5, "1½" is 1, and "1 & 3" has 3 called missing.
- An unused record of another author's 830 "Chronicles ; 40" gives an author's own "Chronicles" the
  note "Missing: 2-40."
- With only a uniform title "Dune" on the cart, an unused "Dune: House Atreides" by that author makes
  it volume 1 of that book's series, if the cart has another of its volumes.
- A series with two numberings is listed as 1 and 3 with no note, if a record calls the first 2.
- Once the copy that linked two codes is gone, the old code says "No longer on the cart", though
  another copy of the book is there.
- `author,Various,No author` makes two "No author" headings, one under N, and prints "/ No author".
- With `--max-subjects 1`, a typed subject is used if its row is the book's first, and is dropped
  if it's the second.
- Both of NOTES.md's open questions behave as it says.

## 2027-01-09, a second review, of 39c8e3c
The code is the same as above, so those bugs still stand, and none is repeated here. I looked at
codes across three printings with a record lost and found, at uniform titles, series numbering, the
CSV itself, line endings, other scripts, page sizes and failed writes. I also ran 4,000 random carts
of odd text on small pages, twice each. None crashed, lost a copy or moved a code, and no page was
too long. Ten printed a NUL from `&#x0;` in a uniform title's $l, and otherwise the lines fit.
300,000 records took 14 s and 1.2 GB, and one series of 30,000 books took 2 s.

As above, each record has its own 001 and one available copy. Every run exited with 0, and gave no
warning unless I say so.

### Bugs, worst first
**9. One printing without a book's record can give its code to another book for good.** The record
may be damaged, or its file left off the command. Use one codes file and this record:

    =001  n2
    =100  1\$aKishimoto, Masashi.
    =245  10$aNaruto
    =490  0\$aNaruto ;$v2

    copy,record,status,title,author
    7,n2,in,Naruto,"Kishimoto, Masashi"

Print, and volume 2 is 001B. Print with no records, which warns only that copy 7 is listed by its
typed title. Then give the record back, add one for volume 1 (`n1`, `$v1`) and the row `8,n1,in`, and
print again.

- Right: volume 2 is still 001B, and volume 1 gets a new code (NOTES.md, rule 2). Copy 7's row and
  record are just as they were, and no number was reused.
- Got: `001B    1. Naruto` and `002C    2. Naruto`. The staff list has `Available: 8` under 001B and
  no note, so a reader who asks for volume 2 from the first list is handed volume 1.
- Translations go the same way. Garnett's "Anna Karenina" was 001B. Maude's was added on the row
  above it, at the printing with no records. With both records back, 001B was Maude's.
- Volume 2 also loses 001B if a second donor's `n2` clashes with it for one printing, and the cell
  is then mended with its 003, as README.md says to. The staff list does say where that copy went.

**10. Numbered volumes share a code if they and their uniform title each name a part.**

    =130  0\$aBible.$pNew Testament.
    =245  14$aThe New Testament.$nVolume 1,$pThe Gospels

    =130  0\$aBible.$pNew Testament.
    =245  14$aThe New Testament.$nVolume 2,$pActs to Revelation

- Right: two codes. They're different books (rule 3), with different numbers and titles.
- Got: `001B    1. The New Testament. Volume 1. The Gospels (2 copies)`. Volume 2 can't be requested.
- So do `=245  10$aJoJo.$nPart 1,$pPhantom blood.$n01` and its `$n02`, under
  `=240  10$aJojo no kimyo na boken.$pPhantom blood.$lEnglish`.

**11. A series number with two levels is read as its first alone.** Give three records by one author
with `=245  10$aBuffy` and `=490  0\$aBuffy ;$vseason 8, v. 1`, `v. 2` and `v. 3`.

- Right: three codes, in order. NOTES.md says that the volume number counts where a title is just
  its series' name, and that a series is in reading order (rule 5).
- Got: `001B    8. Buffy (3 copies)` and `Missing: 1-7.` So do `$vv. 2, pt. 1` and `$vv. 2, pt. 2`
  share a code.
- With titles of their own, all three are "8." and are in order of title, so volume 2 ("No future
  for you") is before volume 1 ("The long way home").
- `$v2nd ser., v. 5` is volume 2, and `$vv. 1, 2nd ed.` is an omnibus of 1-2, which hides a missing 2.

**12. Different collections share a code under the uniform title "Tales", "Stories" or "Poetry".**
Give `=100  1\$aAndersen, H. C.` and `=240  10$aTales.$lEnglish` with
`=245  14$aThe snow queen and other tales`, and again with `The little mermaid and other tales`.

- Right: two codes, as under "Short stories". NOTES.md says that a collective title such as "Poems"
  doesn't stand for the title.
- Got: `001B  The snow queen and other tales (2 copies)`. The other is in neither readers' list.
  "Cuentos" does the same.

**13. Volumes that are numbered in Spanish words share a code, or are called missing.** Give one
author and `=240  10$aDon Quixote` with `=245  10$aDon Quijote :$btomo primero`, and again with
`tomo segundo`.

- Right: two codes, as "tomo 1" and "tomo 2" get. NOTES.md says that a "tomo" there counts, and is
  compared by its words.
- Got: `001B  Don Quijote: tomo primero (2 copies)`. "tomo dos", "segunda parte" and "second volume"
  don't count either.
- Three books with `$vlibro 1`, `$vlibro dos` and `$vlibro 3` get `Missing: 2.`, and the second is
  listed last, with "(no number)".

**14. Text is dropped without a warning if a wrapped line begins with three capitals or digits.**

    =245  10$aIt
    =250  \\$a1st Thorndike
    LARGE PRINT ed.

- Right: large print, or else a warning. README.md says that a damaged record is skipped with one,
  and it is if that line is in lower case.
- Got: `001B  It (2 copies)`, together with a regular "It". Likewise two titles that wrap after
  "Study guide for", to `GED math` and `GED science`, are `Study guide for (2 copies)`.

**15. More credits give the wrong translator** (see bug 7). These are in 245 $c, with no 700. NOTES.md
tells versions apart by their translators' surnames, so each of the first three pairs should have two
codes. Each got one.

- `translated by John Smith Jr.` and `translated by Bob Jones Jr.` are `translated by Jr. (2 copies)`.
- `Translated By Constance Garnett` and `Translated By Louise Maude` name nobody.
- `translated by Ann Lee` and `translated by Ann Lee, Bo Kim, and Cy Day` are both Lee's alone.
- `translated by Pevear and Volokhonsky` is Volokhonsky's alone, and has another code than the same
  credit with their first names.
- `a new translation, with an introduction by Bernard Knox` is "translated by Knox".

### For the owner to decide
I saw each of these too. They follow README.md or NOTES.md, or aren't ruled out.

**Copies can vanish from an inventory that's edited by hand.** A cell that begins with a stray `"`
runs on to the next one, even over several rows, with no warning. That's valid CSV. With a ditto mark
as the author of two rows, the second copy is in no list. With `"torn` in one row's notes and
`spine 2"` in the next but one, two copies are lost, and nothing that's printed looks odd.

**A reader may be handed another book**
- While a record is lost, a typed "Naruto" is counted as a copy of volume 1, and volume 2's code says
  "See" volume 1's. The only warning is that the typed title is used.
- Under one uniform title, these share a code: "Attack on Titan 1", "2" and "3", though a 490 numbers
  them; "Naruto: vol. 1, Uzumaki Naruto" and "vol. 2, The worst client"; 245 `$nPart 1,$nVol. 1` and
  `$nVol. 2`, if the 240 has `$nPart 1`; and "Animal farm", its graphic novel and "Animal farm ; 1984".
- So do a book and its 250 "Abridged ed.", two books titled "Dictionary" whose only names are in 710,
  and comics numbered I, XL and XLI.
- So do two versions credited as "English version by ...", "translation, ..." or "traducción del
  inglés de ...".
- "Common $ense for kids" and "Common $ense for couples" are `Common (2 copies)`. In a 240, even a
  price cuts the title short, so "The $64 tomato" and "The $100 startup" by one author share a code.
- An 008 whose blanks are no-break spaces, as on a web page, doesn't show large print.

**A reader may be misled or turned away**
- A 490 of `The wheel of time / Robert Jordan ;$vbk. 2` is a series of its own, so "The wheel of time"
  calls that owned volume missing.
- A language that the program has no name for is printed as its code, as in `[fin]` and "fin, books
  in". The same book with only 240 `$lFinnish` has another code, under "finnish, books in".
- "4:50 from Paddington" and "4.50 from Paddington" have two codes, and so do "20,000 leagues" and
  "20000 leagues", though NOTES.md says that punctuation doesn't count.
- A corrections row that stops after "from" drops that author, as a blank "to" would.
- A column headed "Series #", "LP" or "Lang" is ignored without a word, so a Spanish large-print copy
  is offered as regular English.
