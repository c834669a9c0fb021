# Notes

## Rules that must always hold
1. Every available copy is listed under exactly one request code, and no other copy is offered.
   Whatever I drop, every available book is still in both readers' lists.
2. A code from an old printing still gets me the same book, and the book still has that code. The
   rules under Codes say which corrections leave it the same book. A printing without a book's
   record never gives its code to another book. A code from an older build still gets me a book that
   it stood for, or the staff list says where its copies are now.
3. If I ask for large print or a translation, that's what I get: it never shares a code with
   another print size or language, or with another book. A code never comes to mean another
   language or print size.
4. A title is filed without the leading characters that its record says to skip.
5. A series is in reading order. A number is never called missing if I typed it for a copy on the
   cart, available or out, if it's an owned work's number, or if the records give it only to works
   that the cart owns. Any other is called missing, as far as the notes run. They never speak of a
   number of 500 or more. A record's number doesn't count for any of this once a typed one has
   replaced it.
6. No line is lost at the edge or the foot of a page.
7. Adding, changing or removing a correction or a typed series never changes a request code, or
   which copies it stands for.
8. Once I've corrected an author to a different name, neither readers' list gives the old one as
   any book's author.
9. A stray quotation mark never silently loses a copy.

## Other rules
**Editions**
- Editions share a code if they have the same author, title, subtitle, languages, translators and
  print size. Case, accents, punctuation, a leading article and an author's dates don't count.
- The characters that a record says to skip are taken for an article, unless they end inside a word,
  have a digit, have or are followed by `.`, `,`, `:` or `;`, or leave only a "vol. 2". So
  "Bone. Vol. 1" isn't "Rasl. Vol. 1".
- A uniform title (130 or 240) stands for the title and the subtitle, unless it's a collective one
  such as "Poems". Subtitles such as "a novel" and "or, ..." don't count, but a part ($n or $p) or a
  "vol. 2" after one does, and so does a subtitle after "or, ...". A subtitle begins at a colon or
  a $b, and each part of it, between colons, is judged by itself, in a typed title too. If any part
  counts, the whole subtitle is shown.
- Under a collective title, such as "Bible. Selections", the version (130 $s) still counts, and
  "Authorized" is "King James".
- Under a uniform title with no number ($n), a "vol. 2" that ends 245 $a or $b counts, unless the
  uniform title or the series' number (next) says it already. So does a "part", "book" or "tomo" and
  the like. It's compared by its words, as in any title, so "vol. 2" isn't "volume 2".
- Where a title is just its series' name, as with comics, the volume number counts too. That may be
  the title with its subtitle, the title without "the manga", "a graphic novel" or a subtitle whose
  last word is "edition", or the uniform title. Each may have or lack the characters that it skips.
- The language comes from 041, else the uniform title, else 008. With none of those, it's English.
  If an 008 has no language in its usual place, a known code in its last five characters is taken.
  Of two that overlap, it's the one that could end an 008, so "beng" is English. If such an 008 has
  no run of blanks left, it says nothing about print size.
- If an 041 has first indicator 1 and no $h, only the first code in each $a counts.
- A book is in large print if its record says so in 007, 008, 245 $h, 250, 300 $a, $b or $c, 340,
  any one subfield of a series or a subject (6XX), all of its ISBNs, or a note (500) that says
  nothing else. A heading leaves out a subtopic that says so, and takes the next.
- Two translators' versions in one language have separate codes. They're told apart by surname, from
  a 700 or else from the title page's "translated by" (245 $c). A name there with a word that
  ends in "'s" is no translator's, but another name beside it may be.
- A copy with no record and no typed title stops the printing, and is named.
- A book is shown by the shortest title that an available copy has.
- In the readers' lists alone, the parts ($p) and version ($s) in that copy's 130 follow the title,
  in parentheses and in the record's order, before any tag, translator or count. Filing ignores
  them. The version "Authorized" is shown as "King James". Any whose words the shown title has,
  together and in order, is left out.
- If an ISBN or a control number fits two different books, neither record is used for that copy.
- A book with no main author goes under its first editor, or else the first other name (700) that
  isn't a translator's. With none, or if it's known by its title (130), it goes under "No author",
  at the end.

**Codes**
- A code is a number and a check letter, so one wrong digit or two swapped ones is no book's code.
- A book whose copies are all out has a code, but isn't in the readers' lists.
- A code follows a corrected description only if no copy has the old one any more, and a copy has
  the same number, language and print size as before.
- If that copy's row names the same record, and finds it, the book has to keep its title or its
  author. A typed book has to keep its title's words.
- Otherwise it has to keep its title, volume, translators and author. The author's name may be
  filled out, as from "Poe" or "Edgar Poe" to "Poe, Edgar Allan". A typed book that's given a record
  may also gain a subtitle, a translator or a uniform title.
- A typed book's author may instead be filled in from a blank, or change by at most two letters
  added, dropped or replaced, whether the new name is typed or from a record. Case, accents,
  punctuation (even "&"), spaces and years don't count, so an author of "?" is blank.
- If an older build gave several books one code, it stays with the one that has the old description
  (volume 1 of a series, the whole work, the regular print or the title with no subtitle), or else
  the first in the inventory that it can follow. It doesn't go to such a book if none of its last
  copies was one, as their records or the saved typed title show. With neither, it keeps its old
  description. It never follows a copy that turns out to be large print.
- If corrections make one new description of several books, it keeps the lowest of their codes.
  A code that a copy had at its last printing comes before any that it had earlier.
- If a correction shows a book to be one that has a code already, it goes under that code, and the
  staff list points from the old code to that one, with "See".
- An old code with no "See" has a sentence for each of its last copies' numbers that's on the cart,
  available or out, in the order that the inventory then had them.

**Filing**
- Filing is word by word, with numbers first and by value. An accent counts as one of the characters
  to skip, as in MARC, and a count that would skip the whole title is ignored.
- A typed title, or a series in a field with no such count, is filed without "The", "A" or "An".
- A subject is its topic, its first subtopic and whether it's fiction. A work has the subjects of
  all its editions, once corrected, or else goes under "Other books". Large print and each language
  but English also have headings. A record's FAST headings are used only if it has no others to
  list.
- "Other books" is always last and spelled that way, even if a record, a row or a "to" gives it.
- Under a subject, a numbered book is filed by its series.
- A work is under a heading once, and `--max-subjects` counts the headings that are left once
  corrected. Neither it nor a correction affects the headings for large print and languages.

**Series**
- Series of one name by different authors are different series, unless a record enters that name as
  a title (440 or 830) or gives the books one series author (800), or the name is typed or in a
  correction's "to". A series with books by several authors has its own heading in the author list.
- After a book whose series are all by several authors, the author list names the one in which its
  number is lowest, whichever is typed first.
- The notes run from 1 up to the highest number under 500 that's typed or that a donated record
  gives for that series.
- A book takes nothing but its series and number from a record that its copies don't use. It only
  joins a series that's named by the record or row of some copy on the cart, available or out.
- A volume counts as there in any language or print size. An omnibus counts for all its numbers, so
  one numbered 498-502 takes the notes up to 499. They may be a range, or a list such as "1 & 2",
  which counts only as far as it has no gap. A story numbered 2.5 doesn't count for 2.
- A record is of the same work as a book if a copy of it would be listed beside that book. But a
  book known by a uniform title takes nothing from a record that adds a subtitle, if the cart has it
  beside a book with no subtitle, or if the cart has no subtitle for it and the records give
  several.
- A book with no uniform title, typed or not, also takes from a record that has its author, and its
  title in 245, unless the records give that title two uniform ones. It keeps its own code, line and
  typed number, so it may be a second "1." after an edition that's known by the uniform title.
- A series' standard name (such as 830) with no number takes the one that's printed with that name
  (490). If it's the record's only series, the printed name may differ.
- A title with a numbered part, such as "Maus. 2" (245 $n), puts its book in a series of that name,
  unless the record gives it a number in some series that isn't dropped.
- A work has one number in a series, which both lists and "Checked out" go by. It's the typed one,
  or else the lowest that its copies' records give, available or out, or else the lowest that the
  other records give. If an ISBN or a control number fits several records of one book, the copy's
  record is the first.
- A book with no number comes last, and a series with no numbers at all isn't shown as a series. Nor
  is a publisher's "classics", unless it's typed or a correction names it, nor ever one whose name
  says large print.

**Typed series**
- A typed series counts as if the copy's record gave it, after the corrections. A row that's gone
  gives no series, number or spelling.
- A replaced number doesn't count in deciding how far the notes run, and may become missing.
- The subject list shows the series that's typed first in the inventory for any copy of the work,
  leaving out those that are dropped. If the work has no number there, it shows no series.

**Corrections**
- A series' name is compared without its case, accents, punctuation, leading article, or a last
  "series" or "novel". One whose record skips other characters, as in "Los cinco", also matches as
  it's printed. A subject or an author is compared by all its words.
- A name is spelled as in the first "to" that has it, or else, for a series, as first typed. That
  keeps a last "series" too. Such a series is filed without "The", "A" or "An".
- A record gives only the names that are read from it. So a "from" doesn't match a printed name
  (490) that a standard one stands for, or a FAST heading that isn't used. Dropping a record's other
  headings doesn't bring in its FAST ones.
- A "from" that no record or row gives gets a warning. A record that's unused counts, and so does a
  row that's gone.
- A series whose typed or corrected name says large print is dropped. So is a subject whose typed or
  corrected name is a language's heading, such as "Spanish, books in". Each row that has such a name
  in "to" gets a warning. So does each that types one, unless the copy is gone or a correction
  renames it.

**Corrected authors**
- Both readers' lists go by the corrected author, even in deciding which books and records are of
  one work, and which series are one author's.
- So two books that differ only in their author's name are side by side, each with its own code and
  count, and can't have different typed numbers in one series. They're matched as two print sizes
  are, so if only one has a uniform title, it may go beside a book with a subtitle instead.
- A series' author (800) is corrected too, so that the series isn't split. But a "from" that's only
  there, or is only a translator, a subject or a second author, gets the warning.
- Two books with one title are one work once their authors are both dropped, as any two with no
  author are. They keep their own codes, but are side by side and share their subjects and series.
- A book whose author is dropped doesn't go under another name in its record.
