# bookcart

Prints a paper catalog of a book cart, for readers who have no computer. It joins donated MARC text
records to the cart's inventory, groups editions of the same work, and writes paged lists by author
and by subject, with request codes and with series in reading order.

    Hemingway, Ernest
      005F  The old man & the sea (2 copies)
      006G    The old man and the sea [LARGE PRINT]
      007H  To have and have not
    Rowling, J. K.
            Series: Harry Potter
              Missing: 2. Checked out: 3.
      001B    1. Harry Potter and the sorcerer's stone
      002C      Harry Potter y la piedra filosofal [Spanish]
      004E    4. Harry Potter and the goblet of fire

## Running it
Build it with `stet release -o out/bookcart`. Then print the example cart:

    out/bookcart example/records.mrk --inventory example/cart.csv --codes codes.json --first-printing

**Keep codes.json, and back it up.** It's what keeps the codes the same. Leave out
`--first-printing` from then on, so that a missing file is noticed:

    out/bookcart example/records.mrk --inventory example/cart.csv --codes codes.json \
      --out catalog.txt --staff staff.txt

The staff list says which copies to hand over for each code, including codes from old printings.
Both lists are UTF-8 text for a fixed-width font, with a form feed between pages. `--help` has the
options for the page's size, title and date, and `--max-subjects` shortens the subject list.

It exits with 1 if the inventory, the corrections or the codes file needs mending, with 2 for a bad
command line or an input that can't be read, and with 3 if the codes or a list can't be written.

## The records
Name any number of files, in UTF-8. A line may be in MarcEdit's style, `=245  14$aThe hobbit`, or
spaced, as in `245 14 $a The hobbit`, and `|` or `‡` may stand for `$`. A blank line or a leader
separates records. A damaged record is skipped, with a warning.

## The inventory
A CSV file with a row for each copy. It needs the first three of these columns, and any that aren't
listed here are ignored.

| Column | What goes in it |
|-|-|
| copy | The copy's own number or barcode. |
| record | Its ISBN, or its record's control number (001). If two donors used one number, put the donor's code (003) first, as in `(DLC)12345`. |
| status | `available` (or blank, `in`, `on cart`), `out` (or `checked out`, `on loan`, `held`, `repair`), or `gone` (or `lost`, `missing`, `withdrawn`). |
| title, author | Used if the copy has no record. Write the surname first. |
| subject | A heading to add to any that the record has. One that says large print stops the printing, even if the copy is gone, so use the "large print" column. |
| series | A series to put the copy's whole work in, unless the copy is gone. The work stays in its other series, but the subject list shows the one that's typed first. |
| series number | Its number there, such as `3`, `2.5` or `1-3`. This replaces every number that the records give the work in that series. Leave it blank to keep theirs. One that can't be read, or has no series, stops the printing, even if the copy is gone. |
| language, large print | A language, and `yes` or `no`. These overrule the record. A language that isn't a known name or code is still used, with a warning unless the copy is gone. |

Two copies of one work can't have different typed numbers in one series. That stops the printing,
and both are named. **So volumes with one title need typed titles that differ,** such as
"Bone, vol. 1" and "Bone, vol. 2". A typed title is only used if the copy has no record, so leave
"record" blank for those.

## Correcting authors, series and subjects
`--corrections fixes.csv` names a CSV file, which is read as the inventory is. Give it at every
printing. Nothing in it changes a code.

    kind,from,to
    author,"Dostoevsky, Fyodor","Dostoyevsky, Fyodor"
    author,Various,
    series,Reacher,Jack Reacher
    series,Signet book,
    subject,Suspense fiction,Thrillers
    subject,*,

- Wherever a record or the inventory would put a book under the author in "from", both readers'
  lists treat it as by the one in "to". A blank "to" puts it under "No author". Write the whole name
  as it's printed. Case, accents and punctuation don't count, and the first "to" gives the spelling.
- That author has one heading, with the editions of each work side by side and one order for each
  series. Translators and subjects aren't changed, and the staff list keeps the name on the book.
- Wherever a record or the inventory gives the series or subject in "from", it counts as the one in
  "to". A blank "to" drops it. Write a subject's whole heading, as in `Lawyers - Fiction`.
- Series that come to have one name have one order and one note. A name that's typed or in "to" is
  one series whoever wrote its books.
- `subject,*,` drops every heading from a record that no subject row names, in either column. It
  spares typed subjects. To keep a heading as it is, put it in both columns.
- A work is under a heading once, and `--max-subjects` counts what's left. With none left, it goes
  under "Other books". The headings for large print and languages aren't affected.
- Any other "from" that no record or inventory row gives gets a warning.

These stop the printing before anything is written, and each is given with its line:
- a missing column, another kind, a blank "from", or any other use of `*` alone
- a subject's "to" that says large print
- two rows of one kind that send one "from" to different names, or one to a name and one to none
- a "to" that another row of its kind drops, or changes to a different name

## Corrected descriptions and reused numbers
A book keeps its code through most corrections, such as filling in a typed author or changing up to
two letters of the name. NOTES.md has the rules. It gets a new code if its language, its print size
or a word of its typed title changes. The staff list then says under the old code where each copy
is:

    Not on the cart as listed. Copy 7 is now under 002C.

That doesn't say that it's the same book, so ask the reader whether it will do.

**It's best not to reuse a copy's number.** The inventory can't always tell a correction from a
reused number, so a reused one can pass a code to a very similar book. A typed "Poems" by "Smith" or
by no author passes its code to "Poems" by "Smyth", and a typed "Dune" by "Herbert" to a record of
"Dune: House Atreides" by "Herbert, Brian".

## Series and missing volumes
A book, even a typed one, takes its series and number from every donated record of the same work, in
any language or print size, whether or not a copy uses that record. It takes nothing else from them,
and only joins a series that's named by the record or row of some copy on the cart, available or
out.

The subject list has room for one series. If a work has no number in its first typed series, it
shows none, even if the work has a number in another. After a book whose series are all by several
authors, the author list names the one in which its number is lowest, whichever is typed first.

If no donated record puts a book in its series, its number may be called missing until you type it
in the inventory. A number that a typed one has replaced no longer counts, so it may become missing.

With none typed, a work has the lowest number that its own copies' records give it, or else the
lowest that the others do. A number isn't called missing if the records give it only to works that
the cart owns. **So a series with two numberings may have a gap that no note mentions,** as when the
book that belongs there has no donated record.

A record doesn't say whether its number is a volume, a year or a publisher's stock number. So the
"Missing" and "Checked out" notes speak only of numbers under 500, and run from 1 up to the highest
such number that's typed or that a donated record gives for that series. Books numbered 500 or more
are still listed in their series, with their numbers and in order.

## Limits
- Two letters of a typed author may change however short the name is. With a reused number, "Poems"
  by 李白 passes its code to "Poems" by 杜甫.
- A "See" in the staff list ends when the copy that linked the two codes is gone.
- A typed subject goes to the whole work, and not just to that copy's language or print size.
- A series whose typed or corrected name says large print is dropped, and so is a subject whose "to"
  is a language's heading, such as "Spanish, books in". Each row that types it or has it in "to"
  gets a warning, unless its copy is gone.
- A subject that's only typed as a language's heading gets a warning too, but is still used.
- Two books that differ only in their author's name keep their two codes once it's corrected, so the
  title is listed twice. That goes for two books with one title whose authors are both dropped, too.
- Volumes with one title may still share a code, unless their records number them in one of the ways
  that NOTES.md gives. Two of "Bone: the collection" do, even if their series' numbers differ.
- "Vol. 2" and "volume 2" are two books, even under one uniform title.
- Under a uniform title, "book 2" or "tomo 2" is like "vol. 2". So an edition that's subtitled
  "book 2" of its series has another code than one that isn't.
- Selections from two versions of the Bible share a code if they have one title. It shows just one's
  version, and a reader may get the other. That's to be mended later.
- An 008 that has lost its spaces, as on a web page, can give a known language, but can't show large
  print. If the record says so nowhere else, use the "large print" column.

## What's proved, and what's tested
The proofs begin once the files have been read and each copy has its description, and end with the
text that's handed over to be written. They're about runs that finish, and don't rule out a crash.

**Proved of copies and codes**
- If the inventory's rows are accepted, each copy that isn't gone is in exactly one book, with the
  copies whose descriptions have the same key. So a book never mixes languages or print sizes, as
  those were read.
- Every book gets its own entry in the register of codes, and no two entries are spelled as the same
  code. No entry is dropped or respelled, and a book on the cart keeps the one that it has,
  but for the older codes in the next point.
- A saved register reads back with the same entries, and the next printing gives a book on the cart
  the code that was saved for it. That leaves out a code that an older build saved, if its copies'
  records show that it was for other volumes. No list is written until the codes file has been
  saved.
- A code never comes to mean another language or print size.
- A code only passes to another description if the old one has left the cart, or it's one of those
  older codes, and a copy with the same number still has its record and its title or author, or else
  has the same title and volume, the same author or a fuller name, and any subtitle and translators
  that were named. Unless the copy is known to have had a record, its author may instead have been
  blank or within two letters.
  A "See" in the staff list is held to the same likeness. The claim doesn't use the code's test for
  a corrected copy, but both compare titles and names by their keys and letters.
- A typed copy whose author is filled in or changed by at most two letters, with nothing else
  changed, is recognized as the same book. That its code then follows it is only tested.

**Proved of corrections and typed series**
- The books that get codes are the ones from before any correction, in the same order and with the
  same copies. Only their series and subjects differ, and a typed series doesn't affect the rest of
  a copy's description. That the giving of codes takes no notice of those two is only tested.
- Whatever is dropped, a book with an available copy still has one, and so is in both lists.
- A whole number that's typed for a copy on the cart is never called missing from the series that
  it ends up in. Which series that is, and that it's only dropped when it should be, is only tested.
- Corrections that are accepted have no conflicting or chained rows.
- Each book that's handed to either readers' list has the author in "to" if a row has its own in
  either column, and otherwise has its own. It never has one that a row changes to a different name
  or drops. Names are compared by their keys. That the headings and the names after titles are
  printed from this author, and which "to" spells it, is only tested.

**Proved of the lists**
- The author list and the subject list each have the code of every book with an available copy, and
  no other code. Only available copies are counted.
- Each code is put beside the title of one of its available copies, with a tag unless the book is in
  English and in regular print. A large-print book's tag says so.
- If a run succeeds, the catalog that it wrote has each available copy's code in the margin of a
  line. The staff list's text has every code in the register.
- Wrapping a line loses nothing but white space. (That the Unicode library reaches the end of each
  word is checked as the program runs.) The printed text is all the lines in order, with a header
  on each page, and no page has more lines than it has room for.

**Proved of filing**
- A title takes its count of characters to skip from its record's 245, and a series' name from its
  440 or 830, unless that name is typed or corrected. It's filed just as the rest of it would be,
  unless nothing would be left.
- Under an author, the works outside that author's series are in that order. So are the works with
  no series number under a subject. A work goes by the title of its first offer.

**Proved of series**

These are about the records once they've been corrected. Typed numbers have replaced theirs by then,
a typed series counts as its copy's record, and an author is the corrected one.
- A number that the records give only to works that the cart owns is never called missing. That
  leaves out a record that only matches a book by way of a uniform title that might stand for a
  title with a subtitle, as do the next two points.
- A work's number in its series is the lowest that its copies' records give, or else the lowest that
  it takes from the others, which are all for its author and title.
- That number is never called missing, nor checked out if a copy is available. This leaves out a
  book whose author and title are also given another number that's as low, by a record that its own
  don't overrule.
- A number that the notes reach is called missing if no record gives it, or one gives it to an
  author and title that the cart lacks, unless a book on the cart may have it by a record that its
  own don't overrule. Only numbers that the notes reach are called missing, and no note has a number
  of 500 or more. One that's called checked out is owned and not available, and every such volume
  that the notes reach is called checked out.
- Every readable record with a title is searched for this, whether or not a copy uses it.
- A series with a number and an available book is in the author list, with its note and all its
  available books, in order of their whole numbers.

**Only tested**
- Reading records and the inventory, matching them, and deciding a book's key, language, print size,
  translators, series statements and subjects. So the proofs don't rule out two different books
  getting one key, and with it one code.
- Reading the corrections, their warnings and other refusals, and what each series and subject
  becomes. Also that a series follows its corrected author, the refusal of two typed numbers, that a
  replaced number is gone from the records, and which series the subject list shows.
- Which of an older build's codes were for other volumes, and that each old code still gets a book
  that it stood for. If its copies' records are no longer given, it stays with its saved key.
- Which parts and version follow a title, and the warnings about the inventory.
- Which books are side by side as one work, and the uniform-title cases above.
- How words and numbers compare in filing, the order of headings and of an author's series, and the
  numbers and reading order of a series under a subject.
- Which headings a book goes under, and the wording of notes, numbers, counts and language tags.
- Which of a name's characters count as its letters.
- That a code does follow each kind of correction in NOTES.md, which code a book keeps if several
  fit, and that a check letter catches slips.
- The copies' numbers in the staff list, and its notes on where an old code's copies are now.
- That the bytes reach the disk, even with a crash or two runs at once, and that lines fit the
  width.
