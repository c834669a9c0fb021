// The steps from the inventory's rows to the corrected books, for the program and the tests alike.
import ./cart { Books }
import ./corrections { Corrections }
import ./donations { Donations }
import ./inventory { Row }
import ./sheet { Problem }
import ./works

pub data Warnings { in_inventory: List<Problem>, in_corrections: List<Problem> }

// Also corrects what `donated` says of series. Fails if the inventory needs mending. The warnings
// go to `warn`, since they're given even if a later step fails.
pub fn corrected_books(
  rows: [Row],
  fixes: Corrections,
  edit donated: Donations,
  warn: fn(Warnings),
) -> Books {
  claim if succeeds {
    cart.is_grouped(result) and works.has_typed_numbers(result, fixes.authors)
  }

  joined = cart.join(rows, donated)
  warn(Warnings {
    in_inventory: joined.warnings + fixes.inventory_warnings(rows),
    in_corrections: fixes.file_warnings(donated, rows),
  })

  var books = cart.group(joined.copies)
  works.match_printed_titles(books, edit donated, fixes.authors)
  fixes.apply(edit books, edit donated)
  books
}
