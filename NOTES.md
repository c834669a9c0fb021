# Notes

## Open questions
- **What if a copy has no record?** The spec wants every available copy listed, but a line with no
  title is no use to a reader. So the librarian can type a title in the inventory. Until each copy
  has a record or a title, nothing is printed, and the copies at fault are named.
- **Are two translations into one language separately requestable?** Taken as yes, when their
  records name different translators.
- **Does a code survive a correction to its record?** Taken as yes, as long as the same copy still
  points to the same record. The code then goes with the corrected description.

## Rules that must always hold
1. Every available copy is listed under exactly one request code, and no other copy is offered.
2. A code from an old printing still gets me the same book, and the book still has that code.
3. If I ask for large print or a translation, that's what I get: it never shares a code with
   another print size or language, or with another book.
4. A title is filed without the leading characters that its record says to skip.
5. A series is in reading order, and a volume is called missing exactly when the cart lacks it.
6. No line is lost at the edge or the foot of a page.
