# Reviews

## 2027-01-09, of 30235c6
I tried about 100 small carts on the built program, each gap that README.md names for codes and
series, and 6,000 random carts with corrections and typed series. In the random ones no code changed,
no book was lost, no old author was printed and no typed number was called missing. I also tried a
codes file that was empty, cut short or linked, a list written over an input, the same records twice,
a catalog given as records, 20 printings at once, and 100,000 copies with 20,000 author rows (2 s).
All of those were right, and nothing crashed. The bugs are all in how a record or a title is read.

In the inputs, each record also has its own 001 and one available copy. Every run exited with 0 and
gave no warning.

### Bugs, worst first
**1. Two novels share a code if their subtitles begin with "a" or "an" and end with "a novel".**

    =100  1\$aFletcher, Jessica.
    =245  10$aMurder, she wrote :$ba fatal feast : a novel

    =100  1\$aFletcher, Jessica.
    =245  10$aMurder, she wrote :$ba slaying in Savannah : a novel

- Right: two codes, each with its subtitle. They're different books (NOTES.md, rule 3).
- Got: `001B  Murder, she wrote (2 copies)`. Neither list, nor the staff list, names either novel.
- The typed titles "Outlander: An Echo in the Bone: A Novel" and "Outlander: A Breath of Snow and
  Ashes: A Novel", by one author, share a code too. So do a typed "The firm" and "The firm: a novel
  (Spanish edition)".
- The other way about, `$bdying to retire : a novel` and `$bdying to retire` get two codes, though
  NOTES.md says that "a novel" doesn't count.

**2. A comic's volumes share a code if its title begins with a Spanish article.** Give three records,
with `$v1`, `$v2` and `$v3`:

    =100  1\$aKirkman, Robert.
    =245  14$aLos muertos vivientes
    =490  0\$aLos muertos vivientes ;$v1

- Right: volumes 1, 2 and 3 under three codes, as "The walking dead" gets. NOTES.md says that the
  volume number counts where a title is just its series' name.
- Got: `001B    1. Los muertos vivientes (3 copies)`. Volumes 2 and 3 can't be requested, and a
  request for 1 may get any of them.

**3. A large-print book shares the regular one's code, though its series, subject or 300 says so.**
Give two records of `=100  1\$aGrisham, John.` and `=245  14$aThe firm`, and add any one of these to
the second:

    =830  \0$aThorndike Press.$pLarge print basic series.
    =810  2\$aReader's Digest Association.$tLarge print collection
    =800  1\$aGrisham, John.$tLarge print library
    =650  \0$aLawyers$xLarge type books.
    =600  10$aLincoln, Abraham$vLarge type books.
    =630  00$aBible$vLarge type books.
    =300  \\$a600 p. ;$c24 cm (large print)

- Right: a second code, tagged `[LARGE PRINT]`. SPEC.md keeps large print separately requestable,
  and NOTES.md says that a record can say so in "a series", "a subject" or 300.
- Got: `001B  The firm (2 copies)`. With the 650, that line is under the heading "Lawyers - Large
  type books", so a reader who chooses it for its print may get the regular copy.

**4. One series is printed as two, and a volume on the cart is called missing.**

    =100  1\$aBlyton, Enid.
    =245  10$aTesoro
    =830  \4$aLos cinco ;$v1

    =100  1\$aBlyton, Enid.
    =245  10$aOtra aventura
    =490  0\$aLos cinco ;$v2

- Right: one "Los cinco" with 1 and 2, and no note. The author and the name are the same, and an
  owned work's number is never called missing (rule 5).
- Got: `Series: Los cinco` twice under Blyton, and `Missing: 1.` in the second.

**5. Two people become one author if only 100 $c tells them apart.** Give `=245  10$aPrayers` with
`=100  0\$aFrancis,$cPope,$d1936-`, and again with `=100  0\$aFrancis,$cof Assisi, Saint,$d1182-1226.`

- Right: two authors and two codes (rule 3). NOTES.md leaves only the dates out of a name.
- Got: one heading, "Francis", with `001B  Prayers (2 copies)`. The staff list can't tell the copies
  apart. Dumas and Dumas `$cfils` go the same way.

**6. Volumes share a code if "vol. 1 of 2" follows a subtitle that doesn't count.** Give
`=245  10$aMoby Dick :$bor, The whale, vol. 1 of 2`, and the same with `vol. 2 of 2`, by one author.

- Right: two codes. NOTES.md says that a "vol. 2" after such a subtitle counts.
- Got: `001B  Moby Dick (2 copies)`. So does `$ba novel in three volumes, vol. 1 of 3` with its
  `vol. 2 of 3`.

**7. The wrong translator is named, and two versions can share a code.** These are in 245 $c of
Tolstoy's "Anna Karenina".

- `translated by Dr. Ann Smith` and `translated by Dr. Bob Jones` should have two codes, by their
  surnames. They got `Anna Karenina, translated by Dr (2 copies)`.
- `translated by Constance Garnett, with an introduction by Mona Simpson`, with a 700 for each and no
  roles, should be Garnett's. It got `translated by Garnett and Simpson`, and another code than
  Garnett's other edition.

**8. A regular-print book is offered as large print.** Give `=008  950101s1995 sp 000 0 yid d`.

- Right: no such tag. README.md says that an 008 that has lost its spaces can't show large print.
- Got: `[LARGE PRINT]`. It's rare: the same 008 with "cat" or "ice" gets no tag.

### For the owner to decide
I saw each of these. They follow README.md or NOTES.md, or aren't ruled out, but could hurt a reader.

**A reader may be handed another book**
- Volumes with one title are "2 copies": "Bone: the collection" 1 and 2, "a novel, book 1" and
  "book 2", and a set whose one record has the ISBNs `(v. 1)` and `(v. 2)`. Typed titles that differ
  don't help unless "record" is blanked.
- So are a 1998 and a 2026 "GED test prep", a book and its `$h[braille]` or `$h[sound recording]`,
  "The life recovery Bible" and a "Holy Bible" of the same version, selections from two versions
  with one title, and the versions of "Joel Carmichael, translator" and "Rosemary Edmonds, translator".
- Large print shares the regular code if it's only given as 250 "Lrg. print ed.", as 245 $b "a novel
  (large print)", as 245 $b "large print edition" under a uniform title, or in an 008 that has lost
  its spaces. Spanish shares the English code if only a note (546) says so.
- A reused copy number passes the code of "Poems" by no author to Angelou's, of Smith's to Smyth's,
  of 李白's to 杜甫's, and of a typed "Dune" to "Dune: House Atreides". If a copy's control number comes
  to find "Cujo" in place of the same author's "It", the code passes too.

**A reader may be misled or turned away**
- Three volumes titled "Naruto" are three lines of just "Naruto" if that series is dropped, and in
  the subject list if another series is typed with no number. With 490 `Naruto ;$v1` and 830
  `Shonen jump manga ;$v40`, volume 1 is shown only as "40. Naruto".
- A typed series number is read loosely, with no warning. "3-Jan", which is what a spreadsheet makes
  of "1-3", is 3, so 1-2 are called missing. ".5" is 5, "1½" is 1, and "1 & 3" has 3 called missing.
- An unused record of another author's 830 "Chronicles ; 40" gives an author's own "Chronicles" the
  note "Missing: 2-40."
- With only a uniform title "Dune" on the cart, an unused "Dune: House Atreides" by that author makes
  it volume 1 of that book's series, if the cart has another of its volumes.
- A series with two numberings is listed as 1 and 3 with no note, if a record calls the first 2.
- Once the copy that linked two codes is gone, the old code says "No longer on the cart", though
  another copy of the book is there.
- `author,Various,No author` makes two "No author" headings, one under N, and prints "/ No author".
- With `--max-subjects 1`, a typed subject is used if its row is the book's first, and is dropped
  if it's the second.
- Both of NOTES.md's open questions behave as it says.
