# bookcart

bookcart prints a paper catalog of a book cart, for readers who have no computer. You give it the
library records that were donated, and a spreadsheet of the copies on the cart. It lists the
available books by author and by subject, with each series in reading order.

Each book has a request code, which a reader writes on a slip. Editions of one book share a code,
but large print and translations have their own. The codes stay the same from one printing to the
next, so an old catalog can still be used.

## Printing your first catalog
You need the donated records, as MARC text, and an inventory, which is a spreadsheet saved as CSV.
The inventory has a row for each copy, with its number, its ISBN or record number, and whether it's
available. For a copy with no record, type its title. These are some rows of example/cart.csv:

    copy,record,status,title,author,subject
    A3,103,out,,,
    B1,978-0-684-80122-3,available,,,
    C2,,available,The GED study guide,,Education

From this folder, build the program and print the example cart:

    stet release -o out/bookcart
    out/bookcart example/records.mrk --inventory example/cart.csv --codes codes.json \
      --first-printing --out catalog.txt --staff staff.txt

That writes three files. The readers get catalog.txt. This is an excerpt from its first page:

    Hemingway, Ernest
      005F  The old man & the sea (2 copies)
      006G    The old man and the sea [LARGE PRINT]
      007H  To have and have not
    Rowling, J. K.
            Series: Harry Potter
              Missing: 2. Checked out: 3.
      001B    1. Harry Potter and the sorcerer's stone
      002C      Harry Potter y la piedra filosofal [Spanish]
      004E    4. Harry Potter and the goblet of fire

You keep staff.txt, which says which copies to hand over for each code. This is an excerpt too:

      005F  The old man and the sea / Hemingway, Ernest
              Available: B1, B2 (The old man & the sea)

Print both in a fixed-width font. The third file, codes.json, remembers the codes. **Keep it, and
back it up.** For your own cart, start a new one, so that it doesn't have the example's books.

## Printing the next one
Bring the inventory up to date. Mark copies as `out` or `gone`, and add a row, with a new number,
for each new copy. Then run the same command without `--first-printing`, so that the program stops
if the codes file has gone missing:

    out/bookcart example/records.mrk --inventory example/cart.csv --codes codes.json \
      --out catalog.txt --staff staff.txt

Give all the records every time, old and new. If something needs mending, the program names the file
and the line, and prints no catalog. After adding books, check the staff list for two different ones
under one code. [Limits](#limits) says when that happens, and what to do.

## What's proved, and what's only tested
The compiler proves these things of every printing that finishes:
- Each copy on the cart belongs to one book, and each book has a code that no other has.
- Both lists have the code of every book that's available, and no other code.
- No code is removed or comes to mean another language or print size. A book whose description
  hasn't changed keeps its code, unless an older version of the program took another book for it.
- A title is filed without the leading characters that its record says to skip.
- In the author list, a series is in the order of its whole numbers. One that you typed for a copy
  on the cart is never called missing.
- No line is lost at the edge or the foot of a page.

**The proofs take each record and row as the program read it.** Reading is only tested. So is
deciding which copies are one book, and which names are one author or one series. A misreading can
therefore still give two books one code, miss large print, or call an owned volume missing. The
warnings and the printed wording are only tested too. [The last section](#the-proofs-in-detail) has
the full list.

# Details
NOTES.md has the finer rules. `--help` lists the options, such as the page's size and title, and
`--max-subjects`, which shortens the subject list. The lists are UTF-8, with a form feed between
pages. The program exits with 1 if an input or the codes file needs mending, with 2 for a bad
command line or an input that can't be read, and with 3 if a file can't be written.

## The records
Name any number of files, in UTF-8. A line may be in MarcEdit's style, `=245  14$aThe hobbit`, or
spaced, as in `245 14 $a The hobbit`, and `|` or `‡` may stand for `$`. A blank line or a leader
separates records. A damaged record is skipped, with a warning.

The printing stops if a copy on the cart was last printed from the record that its row still names,
and that record is now absent, damaged or clashes with another. A typed title doesn't prevent that.
Restore the record, add the donor's code to the "record" cell, or blank it to use the typed title.

## The inventory
It needs the first three of these columns. Any that aren't listed here are ignored.

| Column | What goes in it |
|-|-|
| copy | The copy's own number or barcode. |
| record | Its ISBN, or its record's control number (001). If two donors used one number, put the donor's code (003) first, as in `(DLC)12345`. |
| status | `available` (or blank, `in`, `on cart`), `out` (or `checked out`, `on loan`, `held`, `repair`), or `gone` (or `lost`, `missing`, `withdrawn`). |
| title, author | These are used if the copy has no record. Write the surname first. Years after a last comma, as in `King, Stephen, 1947-`, are left out of every list. They're a number of four digits, or two numbers such as `354-430`. |
| subject | A heading to add for the whole work, in every language and print size. |
| series | A series to put the whole work in, beside any that it's in already. |
| series number | Its number there, such as `3`, `2.5` or `v. 1-3`. This replaces every number that the records give the work in that series. |
| language, large print | A language, and `yes` or `no`. These overrule the record. An unknown language is used, with a warning unless the copy is gone. |

These stop the printing, even if the copy is gone:
- A subject says large print. Use the "large print" column.
- A series number can't be read, has no series, or may be a date. That's one with a slash, two
  hyphens or a month's English name, even cut to three letters, since a spreadsheet may turn `1-3`
  into `3-Jan`.
- A cell has both a line break and the file's separator. **Don't use `"` as a ditto mark, or begin a
  cell with a stray one,** since it makes one cell of everything up to the next.

A cell with just a line break gets a warning if its last line, read as a row, has a title or finds a
record, and is available or out.

The printing also stops if two copies of one work have different typed numbers in one series. So
volumes with one title need typed titles that differ, and a blank "record".

## Correcting authors, series and subjects
`--corrections fixes.csv` names a CSV file, which is read as the inventory is. Give it at every
printing. It never changes a code, and the staff list keeps the name that's on the book.

    kind,from,to
    author,"Dostoevsky, Fyodor","Dostoyevsky, Fyodor"
    author,Various,
    series,Reacher,Jack Reacher
    series,Signet book,
    subject,Suspense fiction,Thrillers
    subject,*,

Wherever a record or the inventory gives the name in "from", the readers' lists use the one in "to".
Write the whole name as it's printed, such as `Lawyers - Fiction`. Case, accents and punctuation
don't count. An author's "from" with years covers the name without them too, if a copy on the cart
is typed with those years.

A blank "to" drops a series or a subject, and puts an author's books under "No author". An author
with no letter or digit, such as `?`, counts as blank, and so does a "to" of `No author`. The row
`subject,*,` drops every record's heading that no subject row names, and spares typed subjects. To
keep a heading as it is, put it in both columns.

These stop the printing:
- A column is missing, a row has another kind, or `*` stands alone anywhere else.
- A "from" is blank. An author's "from" of `?` is accepted only if its "to" is blank too.
- A subject's "to" says large print.
- Two rows of one kind disagree about one "from", or a row drops or changes another's "to".

## When a book's description changes
A book keeps its code through most changes, such as filling in a typed author or mending two letters
of the name. It gets a new code if its language, its print size or a word of its typed title
changes. The staff list then says under the old code where each copy is:

    Not on the cart as listed. Copy 7 is now under 002C.

That doesn't say that it's the same book, so ask the reader whether it will do.

## Series and missing volumes
A book, even a typed one, takes its series and number from any donated record of the same work. If
no record numbers it, its number may be called missing until you type it in the inventory. A number
of 500 or more may be a year or a stock number, so it puts the book in order but gets no note.

## Limits
Tags such as 245 are fields of a record. A uniform title (130 or 240) is the one that catalogers
give to all of a work's editions.

### Two different books have one code
One line says "(2 copies)", and a reader may be handed either. **To part them, blank their "record"
cells and type titles or authors that differ,** such as "Bone, vol. 1" and "Bone, vol. 2".

Volumes of a set or a series can share a code:
- They have one title, and it isn't just the series' name, as with "Bone: the collection". Or one
  record has the ISBNs of both.
- Their numbers follow a subtitle that doesn't count, as in "a novel, book 2" or "or, The whale,
  vol. 2 of 2".
- They have one uniform title, and are numbered as in "Attack on Titan 2", "Naruto: vol. 2, The
  worst client", "tomo segundo", "segunda parte" or "second volume". Or the uniform title names a
  part already, as "Bible. New Testament" does for "Volume 1, The Gospels" and "Volume 2, Acts".
- They're titled by their series, and numbered as in "season 8, v. 2", or in Roman numerals from XL.
- Their records wrongly say to skip the first word, as of "Bone 1" and "Rasl 1".

So can other books:
- Their authors differ only in a title (100 $c), as Pope Francis and Francis of Assisi do. Those
  also share a heading. Or they have one title, and name only an organization (710).
- They're collections under the uniform title "Tales", "Stories", "Poetry" or "Cuentos".
- They have any other one uniform title, as a novel and its graphic novel may, or two Bibles of one
  version. Selections with one title from two parts of one version share a code too.
- They differ only in their year, or in being abridged, in braille or recorded.
- A dollar sign cuts their titles short, as in "Common $ense", or a price does in a uniform title.
  Write `{dollar}` in the record.
- A wrapped line of a record begins with three capitals or digits, as in "GED math" or "LARGE PRINT
  ed.", and is dropped with no warning. Indent that line.

### A translator is wrong or isn't named
Two translations may then share a code. Give each translator a line in the record, such as
`=700  1\$aSmith, Ann,$etranslator`, and give any other 700 its role.
- "Dr. Ann Smith" is read as "Dr", and "John Smith Jr." as "Jr.".
- "Ann Lee, Bo Kim, and Cy Day" is read as Lee alone, and "Pevear and Volokhonsky" as Volokhonsky.
- The writer of an introduction may be taken for a translator.
- Nobody is found in "Translated By ...", "..., translator", "English version by ...",
  "translation, ..." or "traducción del inglés de ...".

### The print size or the language is wrong
The copy may then share the regular English code. Use the "large print" and "language" columns, and
head them just so, since "LP" or "Lang" is ignored with no warning, as "Series #" is.
- Large print is missed if it's given only as "Lrg. print", in a subtitle that doesn't count, or in
  an 008 whose spaces were lost or changed on a web page.
- Rarely, an 008 that has lost its spaces makes a regular book large print, as with Yiddish.
- A language is missed if only a note (546) or a subtitle gives it. A typed "The firm: a novel
  (Spanish edition)" shares the code of "The firm".
- A language that the program doesn't know is printed as it's given, such as `[fin]`, even with a
  control character in it.

### An old code gets another book
- A reused copy number can look like a correction, so **don't reuse numbers.** A typed "Poems" by no
  author passes its code to anyone's, Smith's passes it to Smyth's, and 李白's to 杜甫's. A typed
  "Dune" by "Herbert" passes it to a record of "Dune: House Atreides" by "Herbert, Brian".
- If a control number comes to find another record with the same author or title, the code follows.
  That can happen when one donor's file is left out, so put the donor's code in the "record" cell.
- A code that an older version gave to a misread book goes to the book that the old list described,
  unless its copies' records or its first typed title show otherwise.

### One book has two codes, or an old code leads nowhere
Where titles differ, make them agree in the records or the inventory.
- "Vol. 2" and "volume 2" are two books, and so are "4:50" and "4.50", "20,000" and "20000", or
  `[fin]` and `[finnish]`. Under a uniform title, so are editions with and without "book 2".
- Two books that differ only in their author's name keep both codes once it's corrected or dropped.
- A "See" in the staff list ends when the copy that linked the two codes is gone. The old code then
  says "No longer on the cart", though another copy may be there.
- A lost record doesn't stop the printing for a copy that was gone when its book was last printed.
  That copy is listed by its typed title, with a warning, and doesn't take the book's code with it.

### A series is split or misnumbered
- One series is printed as two, and an owned volume is called missing, if only some records skip the
  "Los" of "Los cinco", or if one adds "/ Robert Jordan" to the name. Join them by a correction,
  such as `series,Los cinco,Los cinco`.
- "Season 8, v. 2" is read as 8, "2nd ser., v. 5" as 2, "v. 1, 2nd ed." as 1-2, and "libro dos" as
  no number. Type the series and the right number.
- A typed ".5" is read as 5, and "1½" or "1 & 3" as 1, with no warning. Write `0.5` or `1.5`.
- A book may be shown by its publisher's number, as "40. Naruto" is for volume 1. Type its own
  series and number, and drop the publisher's.
- Volumes that are titled by their series all look alike if it's dropped, and in the subject list if
  another series is typed first with no number.
- An unused record of another author's "Chronicles ; 40" (830) can give your "Chronicles" the note
  "Missing: 2-40". One of "Dune: House Atreides" can give its number to a book with the uniform
  title "Dune". Take such a record out of the file.
- A series with two numberings may have a gap that no note mentions. Type the numbers that you want.

### A copy, an author or a subject is left out
- A row that quotation marks join to the one above gets no warning if it has no title and finds no
  record, or if its status can't be read.
- A correction's row that stops after "from" drops that name, as a blank "to" would.
- `--max-subjects` may drop a typed subject unless it's on the work's first row.

## The proofs in detail
These add to the list at the top. They don't rule out a crash. A book's code is followed all the way
to the text of the lists. Its title, author, number and notes are proved where they're worked out,
and their printed wording is only tested.

**Proved of copies and codes**
- A book never mixes languages or print sizes, and no code is ever respelled.
- A saved codes file reads back the same, and a book on the cart gets the code that's saved for it.
  The exception is a code that an older build saved for other books, which it read as this one.
- Saved codes are refused just if a copy whose record can't be found was last printed from it.
  Finding those copies is only tested.
- A code whose last copies all had records never passes to a book whose copies are all typed, unless
  its description is the same apart from the author's name.
- No list is written until the codes file has been saved. That the file is given the same codes as
  the lists is only tested.
- A code only passes to a changed description if no copy has the old one any more, or it's one of
  those older codes. One of its copies' numbers must also be on the cart, in one of these ways:
  - It names the same record, finds it, and has the same title or the same author.
  - It has the same title and volume, and any subtitle and translators that were named. Its author
    is the same or has a fuller name. Unless the copy is known to have had a record, the author may
    instead have been blank, or differ by two letters at most, with or without its years.
- A "See" in the staff list only points to a copy that passes the same test.
- A typed copy is recognized as the same book if its author is filled in, or changes by two letters
  at most, and nothing else changes. That its code then follows it is only tested.

**Proved of corrections and typed series**
- Neither changes which books get codes, their order or their copies. They change only the books'
  series and subjects. That those two play no part in giving codes is only tested.
- Whatever is dropped, a book with an available copy is still in both lists.
- A whole number that's typed for a copy on the cart is never called missing from the series that
  it ends up in. Which series that is, and that it's only dropped when it should be, is only tested.
- Corrections that are accepted have no conflicting or chained rows.
- In both readers' lists, a book counts as by the author in "to" if a row has its own author in
  either column, and otherwise keeps its own. It never counts as by an author that a row changes or
  drops. The name that's then printed, in a heading or after a title, is only tested.

**Proved of the lists**
- Only available copies are counted.
- Each code is put beside the title of one of its available copies, with a tag unless the book is in
  English and in regular print. A large-print book's tag says so.
- If a run succeeds, the catalog has each available copy's code in the margin of a line. The staff
  list has every code that was ever given out.
- Wrapping a line loses nothing but white space. (That it reaches the end of each word is checked as
  the program runs.) Every line is printed, in order, and no page has more lines than fit below a
  three-line header.

**Proved of filing**
- A title is filed as if it began after the characters that its record (245) says to skip, unless
  nothing would be left. A series' name in a 440 or 830 is given its count too, but where a series
  is filed is only tested.
- Under an author, the works outside that author's series are in that order. So are the works with
  no series number under a subject. A work goes by the title of its first listed edition.

**Proved of series**

"The records" here are the donated ones after any corrections, with typed series added and typed
numbers put in place of theirs. One that's matched to a book by its printed title counts as that
book's, and that matching is only tested. The first three points leave out a record that matches a
book only because a uniform title might stand for a title with a subtitle.
- A number that the records give only to works that the cart owns is never called missing.
- A work's number is the lowest that its copies' records give. If they give none, it's the lowest
  that it takes from other records of its author and title.
- That number is never called missing, nor checked out if a copy is available. This isn't proved if
  a record that the book could take its number from gives another that's at least as low.
- The notes speak only of numbers under 500, and call none missing beyond the highest that the
  records give.
- Up to there, a number is called missing if no record gives it, or if one gives it to an author and
  title that the cart lacks. The exception is a number that a book on the cart may have.
- Up to there, an owned volume with no available copy is called checked out, and no other is.
- Every readable record with a title is kept for this, whether or not a copy uses it. That the
  corrections and that matching lose none of its series by mistake is only tested.
- A series with a number and an available book is in the author list, with its note and all its
  available books, in order of their whole numbers.

**Only tested, besides the above**
- Matching copies to records, and reading a book's language, print size, translators, series and
  subjects, or a typed number.
- The warnings, the other refusals, and what each series and subject becomes once corrected. Also
  that a series follows its corrected author, that a replaced number is gone from the records, and
  which series the subject list shows.
- Which of an older build's codes were for other books, and that each old code still gets a book
  that it stood for, or says where its copies are.
- That stray quotation marks lose no copy silently, and that no code moves over a run of printings
  in which records are lost and restored.
- Which parts and version follow a title, and which books are side by side as one work.
- How words and numbers compare in filing, the order of headings and of an author's series, and the
  numbers and reading order of a series under a subject.
- Which headings a book goes under, and which of a name's characters count as its letters.
- That a code does follow each kind of correction in NOTES.md, which code a book keeps if several
  fit, and that a check letter catches slips.
- The copies' numbers in the staff list, and its notes on where an old code's copies are now.
- That the bytes reach the disk, even with a crash or two runs at once, and that lines fit the
  width.
