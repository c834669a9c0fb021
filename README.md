# bookcart

Prints a paper catalog of a book cart, for readers who have no computer. It joins donated MARC text
records to the cart's inventory, groups editions of the same work, and writes paged lists by author
and by subject, with request codes and with series in reading order.

    Hemingway, Ernest
      005F  The old man & the sea (2 copies)
      006G    The old man and the sea [LARGE PRINT]
      007H  To have and have not
    Rowling, J. K.
            Series: Harry Potter
              Missing: 2. Checked out: 3.
      001B    1. Harry Potter and the sorcerer's stone
      002C      Harry Potter y la piedra filosofal [Spanish]
      004E    4. Harry Potter and the goblet of fire

## Running it
Build it with `stet release -o out/bookcart`. Then print the example cart:

    out/bookcart example/records.mrk --inventory example/cart.csv --codes codes.json --first-printing

**Keep codes.json, and back it up.** It's what keeps the codes the same. Leave out
`--first-printing` from then on, so that a missing file is noticed:

    out/bookcart example/records.mrk --inventory example/cart.csv --codes codes.json \
      --out catalog.txt --staff staff.txt

The staff list says which copies to hand over for each code, including codes from old printings.
Both lists are UTF-8 text for a fixed-width font, with a form feed between pages. `--help` has the
options for the page's size, title and date, and `--max-subjects` shortens the subject list.

It exits with 1 if the inventory, a copy's record, the corrections or the codes file needs mending,
with 2 for a bad command line or an input that can't be read, and with 3 if the codes or a list
can't be written.

## The records
Name any number of files, in UTF-8. A line may be in MarcEdit's style, `=245  14$aThe hobbit`, or
spaced, as in `245 14 $a The hobbit`, and `|` or `‡` may stand for `$`. A blank line or a leader
separates records. A damaged record is skipped, with a warning.

**Give the records at every printing.** If a copy on the cart was last printed from the record that
its row still names, and that record is now absent, damaged or clashes with another, the printing
stops before anything is written, even if the row has a typed title. The copy is named. Restore the
record, or change its "record" cell: add the donor's code, or blank it to use the typed title.

## The inventory
A CSV file with a row for each copy. It needs the first three of these columns, and any that aren't
listed here are ignored.

| Column | What goes in it |
|-|-|
| copy | The copy's own number or barcode. |
| record | Its ISBN, or its record's control number (001). If two donors used one number, put the donor's code (003) first, as in `(DLC)12345`. |
| status | `available` (or blank, `in`, `on cart`), `out` (or `checked out`, `on loan`, `held`, `repair`), or `gone` (or `lost`, `missing`, `withdrawn`). |
| title, author | Used if the copy has no record. Write the surname first. Years after a last comma, as in `King, Stephen, 1947-`, are left out. |
| subject | A heading to add to any that the record has. One that says large print stops the printing, even if the copy is gone, so use the "large print" column. A language's heading, such as "Spanish, books in", is dropped with a warning. |
| series | A series to put the copy's whole work in, unless the copy is gone. The work stays in its other series, but the subject list shows the one that's typed first. |
| series number | Its number there, such as `3`, `2.5` or `1-3`. This replaces every number that the records give the work in that series. Leave it blank to keep theirs. One that can't be read, or has no series, stops the printing, even if the copy is gone. So does one with a month's name (even shortened), a slash or two hyphens, since a spreadsheet may turn `1-3` into `3-Jan`. Write `v. 1-3` to prevent that. |
| language, large print | A language, and `yes` or `no`. These overrule the record. A language that isn't a known name or code is still used, with a warning unless the copy is gone. |

**Don't use `"` as a ditto mark, or begin a cell with a stray one.** It makes one cell of everything
up to the next. So a cell with both a line break and the file's separator stops the printing, in any
column, and is given with its file and its row's first line. A cell with just a line break is
accepted, with a warning if its last line could be a copy's row.

Two copies of one work can't have different typed numbers in one series. That stops the printing,
and both are named. **So volumes with one title need typed titles that differ,** such as
"Bone, vol. 1" and "Bone, vol. 2". A typed title is only used if the copy has no record, so leave
"record" blank for those.

## Correcting authors, series and subjects
`--corrections fixes.csv` names a CSV file, which is read as the inventory is. Give it at every
printing. Nothing in it changes a code.

    kind,from,to
    author,"Dostoevsky, Fyodor","Dostoyevsky, Fyodor"
    author,Various,
    series,Reacher,Jack Reacher
    series,Signet book,
    subject,Suspense fiction,Thrillers
    subject,*,

- Wherever a record or the inventory would put a book under the author in "from", both readers'
  lists treat it as by the one in "to". A "to" that's blank, `?` or `No author` puts it under "No
  author". Write the whole name as it's printed. Case, accents and punctuation don't count, and the
  first "to" gives the spelling.
- That author has one heading, with the editions of each work side by side and one order for each
  series. Translators and subjects aren't changed, and the staff list keeps the name on the book.
- Wherever a record or the inventory gives the series or subject in "from", it counts as the one in
  "to". A blank "to" drops it. Write a subject's whole heading, as in `Lawyers - Fiction`.
- Series that come to have one name have one order and one note. A name that's typed or in "to" is
  one series whoever wrote its books.
- `subject,*,` drops every heading from a record that no subject row names, in either column. It
  spares typed subjects. To keep a heading as it is, put it in both columns.
- A work is under a heading once, and `--max-subjects` counts what's left. With none left, it goes
  under "Other books". The headings for large print and languages aren't affected.
- Any other "from" that no record or inventory row gives gets a warning.

These stop the printing before anything is written, and each is given with its line:
- a missing column, another kind, a blank "from", or any other use of `*` alone
- an author's "from" of `?`, which counts as blank, unless its "to" is blank too
- a cell with both a line break and the file's separator
- a subject's "to" that says large print
- two rows of one kind that send one "from" to different names, or one to a name and one to none
- a "to" that another row of its kind drops, or changes to a different name

## Corrected descriptions and reused numbers
A book keeps its code through most corrections, such as filling in a typed author or changing up to
two letters of the name. NOTES.md has the rules. It gets a new code if its language, its print size
or a word of its typed title changes. The staff list then says under the old code where each copy
is:

    Not on the cart as listed. Copy 7 is now under 002C.

That doesn't say that it's the same book, so ask the reader whether it will do.

**It's best not to reuse a copy's number.** The inventory can't always tell a correction from a
reused number, so a reused one can pass a code to a very similar book. A typed "Poems" by "Smith" or
by no author passes its code to "Poems" by "Smyth", and a typed "Dune" by "Herbert" to a record of
"Dune: House Atreides" by "Herbert, Brian".

## Series and missing volumes
A book, even a typed one, takes its series and number from every donated record of the same work, in
any language or print size, whether or not a copy uses that record. It takes nothing else from them,
and only joins a series that's named by the record or row of some copy on the cart, available or
out. A book with no uniform title also takes them from a record that has its author and its very
title, whatever that record's uniform title is, unless the records give the title to two works.

The subject list has room for one series. If a work has no number in its first typed series, it
shows none, even if the work has a number in another. After a book whose series are all by several
authors, the author list names the one in which its number is lowest, whichever is typed first.

If no donated record puts a book in its series, its number may be called missing until you type it
in the inventory. A number that a typed one has replaced no longer counts, so it may become missing.

With none typed, a work has the lowest number that its own copies' records give it, or else the
lowest that the others do. A number isn't called missing if the records give it only to works that
the cart owns. **So a series with two numberings may have a gap that no note mentions,** as when the
book that belongs there has no donated record.

A record doesn't say whether its number is a volume, a year or a publisher's stock number. So the
"Missing" and "Checked out" notes speak only of numbers under 500, and run from 1 up to the highest
such number that's typed or that a donated record gives for that series. Books numbered 500 or more
are still listed in their series, with their numbers and in order.

## Limits
- Two letters of a typed author may change however short the name is. With a reused number, "Poems"
  by 李白 passes its code to "Poems" by 杜甫.
- A "See" in the staff list ends when the copy that linked the two codes is gone.
- A typed subject goes to the whole work, and not just to that copy's language or print size.
- A series whose typed or corrected name says large print is dropped, and so is a subject whose
  typed or corrected name is a language's heading, such as "Spanish, books in". Each row that types
  it or has it in "to" gets a warning, unless its copy is gone.
- A lost record doesn't stop the printing for a copy that was gone when its book was last printed.
  That copy is listed by its typed title, with a warning, and doesn't take the book's code with it.
- If a record is left out and another donor's has its control number, that looks like a corrected
  record. The code follows if the author or the title is the same, so use the donor's code (003).
- A row that quotation marks join to the one above, with no separator between them, only gets its
  warning if it has a title or finds a record, and its status can be read.
- An older build's code for a misread book can only be told by its copies' records, or its first
  typed title. Without those, it goes to the book that the old list described.
- Two books that differ only in their author's name keep their two codes once it's corrected, so the
  title is listed twice. That goes for two books with one title whose authors are both dropped, too.
- Volumes with one title may still share a code, unless their records number them in one of the ways
  that NOTES.md gives. Two of "Bone: the collection" do, even if their series' numbers differ.
- "Vol. 2" and "volume 2" are two books, even under one uniform title.
- Selections with one title from two parts of one Bible version, such as Psalms and Proverbs, share
  a code. So do "Bone 1" and "Rasl 1" if their records wrongly say to skip the first word.
- Under a uniform title, "book 2" or "tomo 2" is like "vol. 2". So an edition that's subtitled
  "book 2" of its series has another code than one that isn't.
- An 008 that has lost its spaces, as on a web page, can give a known language, but can't show large
  print. If the record says so nowhere else, use the "large print" column.

## What's proved, and what's tested
These gaps apply to everything that's called proved:
- **The proofs take each record and row as the program read it.** Reading is only tested, and so is
  deciding which copies are one book, and which names are one author or one series. So a misreading
  can still give two books one code, miss large print, or split a series and call an owned volume
  missing. REVIEWS.md has cases of each.
- A book's code is followed all the way to the text of the lists. Its title, author, number and
  notes are proved where they're worked out, and their printed wording is only tested.
- The proofs are about runs that finish, and don't rule out a crash.

**Proved of copies and codes**
- If the inventory is accepted, each copy that isn't gone belongs to exactly one book. A book never
  mixes languages or print sizes.
- Every book gets a code that no other has. No code is ever removed or respelled, and none comes to
  mean another language or print size.
- A saved codes file reads back the same, and a book on the cart gets the code that's saved for it.
  The exception is a code that an older build saved for other books, which it read as this one.
- Saved codes are refused just if a copy whose record can't be found was last printed from it.
  Finding those copies is only tested.
- A code whose last copies all had records never passes to a book whose copies are all typed, unless
  its description is the same apart from the author's name.
- No list is written until the codes file has been saved. That the file is given the same codes as
  the lists is only tested.
- A code only passes to a changed description if no copy has the old one any more, or it's one of
  those older codes. One of its copies' numbers must also be on the cart, in one of these ways:
  - It names the same record, finds it, and has the same title or the same author.
  - It has the same title and volume, and any subtitle and translators that were named. Its author
    is the same or has a fuller name. Unless the copy is known to have had a record, the author may
    instead have been blank, or differ by two letters at most, with or without its years.
- A "See" in the staff list only points to a copy that passes the same test.
- A typed copy is recognized as the same book if its author is filled in, or changes by two letters
  at most, and nothing else changes. That its code then follows it is only tested.

**Proved of corrections and typed series**
- Neither changes which books get codes, their order or their copies. They change only the books'
  series and subjects. That those two play no part in giving codes is only tested.
- Whatever is dropped, a book with an available copy is still in both lists.
- A whole number that's typed for a copy on the cart is never called missing from the series that
  it ends up in. Which series that is, and that it's only dropped when it should be, is only tested.
- Corrections that are accepted have no conflicting or chained rows.
- In both readers' lists, a book counts as by the author in "to" if a row has its own author in
  either column, and otherwise keeps its own. It never counts as by an author that a row changes or
  drops. The name that's then printed, in a heading or after a title, is only tested.

**Proved of the lists**
- The author list and the subject list each have the code of every book with an available copy, and
  no other code. Only available copies are counted.
- Each code is put beside the title of one of its available copies, with a tag unless the book is in
  English and in regular print. A large-print book's tag says so.
- If a run succeeds, the catalog has each available copy's code in the margin of a line. The staff
  list has every code that was ever given out.
- Wrapping a line loses nothing but white space. (That it reaches the end of each word is checked as
  the program runs.) Every line is printed, in order, and no page has more lines than fit below a
  three-line header.

**Proved of filing**
- A title is filed as if it began after the characters that its record (245) says to skip, unless
  nothing would be left. A series' name in a 440 or 830 is given its count too, but where a series
  is filed is only tested.
- Under an author, the works outside that author's series are in that order. So are the works with
  no series number under a subject. A work goes by the title of its first listed edition.

**Proved of series**

"The records" here are the donated ones after any corrections, with typed series added and typed
numbers put in place of theirs. One that's matched to a book by its printed title counts as that
book's, and that matching is only tested. The first three points leave out a record that matches a
book only because a uniform title might stand for a title with a subtitle.
- A number that the records give only to works that the cart owns is never called missing.
- A work's number is the lowest that its copies' records give. If they give none, it's the lowest
  that it takes from other records of its author and title.
- That number is never called missing, nor checked out if a copy is available. This isn't proved if
  a record that the book could take its number from gives another that's at least as low.
- The notes speak only of numbers under 500, and call none missing beyond the highest that the
  records give.
- Up to there, a number is called missing if no record gives it, or if one gives it to an author and
  title that the cart lacks. The exception is a number that a book on the cart may have.
- Up to there, an owned volume with no available copy is called checked out, and no other is.
- Every readable record with a title is kept for this, whether or not a copy uses it. That the
  corrections and that matching lose none of its series by mistake is only tested.
- A series with a number and an available book is in the author list, with its note and all its
  available books, in order of their whole numbers.

**Only tested, besides the above**
- Matching copies to records, and reading a book's language, print size, translators, series and
  subjects, or a typed number.
- The warnings, the other refusals, and what each series and subject becomes once corrected. Also
  that a series follows its corrected author, that a replaced number is gone from the records, and
  which series the subject list shows.
- Which of an older build's codes were for other books, and that each old code still gets a book
  that it stood for, or says where its copies are.
- That stray quotation marks lose no copy silently, and that no code moves over a run of printings
  in which records are lost and restored.
- Which parts and version follow a title, and which books are side by side as one work.
- How words and numbers compare in filing, the order of headings and of an author's series, and the
  numbers and reading order of a series under a subject.
- Which headings a book goes under, and which of a name's characters count as its letters.
- That a code does follow each kind of correction in NOTES.md, which code a book keeps if several
  fit, and that a check letter catches slips.
- The copies' numbers in the staff list, and its notes on where an old code's copies are now.
- That the bytes reach the disk, even with a crash or two runs at once, and that lines fit the
  width.
