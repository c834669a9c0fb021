import ./donations { Donations }
import ./inventory { Status }

// No one of these is a correction of another, so no code has a "See".
table Sample | cells: Str {
  emma       | "Emma,Austen"
  large      | "Emma,Austen,,yes"
  spanish    | "Emma,Austen,Spanish"
  misspelled | "Emmma,Austen"
  namesake   | "Emma,Tennant"
}

// A copy's number is its position, so the numbers are reused at each printing.
type Rows = List<(Sample, Status)> where it.size <= 4
type Printings = List<Rows> where it.size <= 6

// Returns the numbers of this book's copies that are on the cart.
fn copies_of(sample: Sample, rows: Rows) -> List<Int> {
  List
    .filled_by(rows.size, id => Int(id))
    .filter(id => rows[id].0 == sample and rows[id].1 != :gone)
}

test "an old code's note names each of its last copies that's on the cart" (printings: Printings) {
  // The books are in the order of their codes.
  var register = Register.new(), last_copies = Map<Sample, List<Int>>()
  for rows in printings {
    var text = "copy,record,status,title,author,language,large print\n"
    for id, (sample, place) in rows {
      text += "{id},,{place.name},{sample.cells}\n"
      if place != :gone { last_copies[sample] = copies_of(sample, rows) }
    }

    books = cart.group(cart.join(inventory.read(text), Donations.new()).copies)
    register.assign(books)
    lines = print(books, register, Layout { title: "", date: "", width: 200, height: 99 }).lines()

    code_for = Map.of(last_copies.keys(), sample => {
      (sample, codes.code_at(last_copies.keys().find(sample) else panic("it's a key")))
    })

    for sample, ids in last_copies {
      if not copies_of(sample, rows).is_empty() { continue }
      still_here = ids.filter(id => id < rows.size and rows[id].1 != :gone)
      sentences = still_here.map(id => " Copy {id} is now under {code_for[rows[id].0]}.")
      at = lines.find_where(line => line.starts_with("  {code_for[sample]}")) else panic("no code")
      expect lines[at + 1].trim()
        == if still_here.is_empty() {
          "No longer on the cart"
        } else {
          "Not on the cart as listed.{sentences.join("")}"
        }
    }
  }
}
