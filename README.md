# bookcart

Prints a paper catalog of a book cart, for readers who have no computer. It joins donated MARC text
records to the cart's inventory, groups editions of the same work, and writes paged lists by author
and by subject, with request codes and with series in reading order.

    Hemingway, Ernest
      005F  The old man & the sea (2 copies)
      006G    The old man and the sea [LARGE PRINT]
      007H  To have and have not
    Rowling, J. K.
            Series: Harry Potter
              Missing: 2. Checked out: 3.
      001B    1. Harry Potter and the sorcerer's stone
      002C      Harry Potter y la piedra filosofal [Spanish]
      004E    4. Harry Potter and the goblet of fire

## Running it
Build it with `stet release -o out/bookcart`. Then print the example cart:

    out/bookcart example/records.mrk --inventory example/cart.csv --codes codes.json --first-printing

**Keep codes.json, and back it up.** It's what keeps the codes the same. Leave out
`--first-printing` from then on, so that a missing file is noticed:

    out/bookcart example/records.mrk --inventory example/cart.csv --codes codes.json \
      --out catalog.txt --staff staff.txt

The staff list says which copies to hand over for each code, including codes from old printings.
Both lists are UTF-8 text for a fixed-width font, with a form feed between pages. `--help` has the
options for the page's size, title and date, and `--max-subjects` shortens the subject list.

It exits with 1 if the inventory or the codes file needs mending, with 2 for a bad command line or
an input that can't be read, and with 3 if the codes or a list can't be written.

## The records
Name any number of files, in UTF-8. A line may be in MarcEdit's style, `=245  14$aThe hobbit`, or
spaced, as in `245 14 $a The hobbit`, and `|` or `‡` may stand for `$`. A blank line or a leader
separates records. A damaged record is skipped, with a warning.

## The inventory
A CSV file with a row for each copy. It needs the first three of these columns, and any that aren't
listed here are ignored.

| Column | What goes in it |
|-|-|
| copy | The copy's own number or barcode. |
| record | Its ISBN, or its record's control number (001). If two donors used one number, put the donor's code (003) first, as in `(DLC)12345`. |
| status | `available` (or blank, `in`, `on cart`), `out` (or `checked out`, `on loan`, `held`, `repair`), or `gone` (or `lost`, `missing`, `withdrawn`). |
| title, author | Used if the copy has no record. Write the surname first. |
| subject | A heading to add to any that the record has. |
| language, large print | A language, and `yes` or `no`. These overrule the record. |

## Series and missing volumes
A book, even a typed one, takes its series and number from every donated record of the same work, in
any language or print size, whether or not a copy uses that record. It takes nothing else from them,
and only joins a series that's named by the record of some copy on the cart, available or out.

If no donated record puts a book in its series, the program can't know that it belongs there, and
its number may be called missing.

A record doesn't say whether its number is a volume, a year or a publisher's stock number. So the
"Missing" and "Checked out" notes speak only of numbers under 500, and run from 1 up to the highest
such number that a donated record gives for that series. Books numbered 500 or more are still listed
in their series, with their numbers and in order.

## What's proved, and what's tested
Proved:
- If the inventory's rows are accepted, each copy that isn't gone is in exactly one book, with the
  copies whose descriptions have the same key. So a book never mixes languages or print sizes, as
  those were read.
- Every book gets its own entry in the register of codes, and keeps it while it's on the cart. No
  entry is dropped, and one only passes to another description if the old one has left the cart and
  the test for a corrected copy passes.
- A book is offered exactly if it has an available copy, and only those copies are counted.
- No list is written until the codes file has been saved.
- No series has a number of 500 or more among its missing or checked-out volumes.
- Given the books and the numbers that were found for a series, the books are put in order of their
  whole numbers. A number is called missing exactly if none of those books has it and it's between
  1 and the highest number under 500. One that's called checked out is owned and not available, and
  every such volume in that range is called checked out.
- Dividing lines into pages keeps them all in order, and gives no page more than it has room for.

Only tested:
- Reading records and the inventory, matching them, and deciding a book's key, language, print size,
  series and subjects. That includes finding a book's number in a record that no copy uses.
- Filing order, including the characters to skip.
- The test for a corrected copy, the spelling of codes, and saving and reloading them, even with a
  crash or two runs at once.
- That the books, codes and notes above all reach the paper, and that lines fit its width.
