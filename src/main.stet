// bookcart RECORDS... --inventory FILE --codes FILE
//
// Exits with 1 if the inventory, a copy's record, the corrections or the codes file needs mending,
// with 2 for a bad command line or a file that can't be read, and with 3 if one can't be written.
import cli
import io
import system
import time
import zone
import ./cart { Books, Unfound }
import ./catalog
import ./codes { Register }
import ./corrections { Corrections }
import ./donations { Donations }
import ./filing
import ./inventory { Row }
import ./pages { Layout }
import ./sheet { Problem, Problems }
import ./staff
import ./stock { Warnings }

// A code is never put on paper until it has been saved.
claim before write_pages(_, _) { save_codes returned _ }
claim never uses files except [files.read, save_codes, write_pages]

// Prints a book cart's catalog, from its inventory and files of MARC text records.
data Options {
  records: List<cli.File>,
  inventory: cli.File,  // a CSV file with the columns copy, record and status
  corrections: cli.File?,  // a CSV file with the columns kind, from and to
  codes: cli.File,  // where request codes are kept between printings
  first_printing: Bool,  // start the codes file if there isn't one
  out: cli.File?,  // where to write the catalog, in place of standard output
  staff: cli.File?,  // where to write the list of the copies that each code stands for
  title: Text = "Book Cart Catalog",  // what to put at the top of each page
  date: time.Date?,  // the date of the printing, if it isn't today
  width: pages.Width = 80,  // characters in a line
  lines: pages.Height = 60,  // lines on a page
  max_subjects: catalog.SubjectCount?,  // list a book under only its first N subjects
}

Options is cli.Cli { records as "RECORDS", out as "-o --out" }

table Trouble   | exit_code: u8 {
  needs_mending | 1
  cannot_start  | 2
  cannot_write  | 3
}

data Failure { trouble: Trouble, message: Text }

fn main() -> u8 {
  options = cli.read<Options>("bookcart") catch e { return cli.report(e) }
  run(options) catch failure {
    say(failure.message)
    return failure.trouble.exit_code
  }

  0
}

fn run(options: Options) {
  // Every available copy's book is in the catalog that's written, under the code that was saved.
  claim if succeeds {
    any cart.join(_, _) returned joined {
      any save_codes(_, _, _, _) returned saved {
        any write_pages(file, printed) returned _ {
          file == options.out and every each in joined.copies {
            if each.is_available {
              any entry in saved.entries {
                entry.key == each.edition.key and pages.shows(printed, entry.code)
              }
            }
          }
        }
      }
    }
  }

  // The books that get codes, and their copies, are as they were before any correction.
  claim before save_codes(_, coded, _, _) {
    last cart.group returned grouped and cart.are_same_books(grouped, coded)
  }

  layout = Layout {
    title: filing.tidy(options.title),
    date: "{options.date else today()}",
    width: options.width,
    height: options.lines,
  }

  var donated = read_records(options.records)
  written = read_corrections(options.corrections)
  rows = read_inventory(options.inventory, donated)
  fixes = Corrections.of(written, rows) catch problems {
    file = options.corrections else panic("only a file's rows can contradict each other")
    fail report_refusal(file, "corrections", problems.all)
  }

  unfound = cart.unfound(rows, donated)
  preview_lost_records(options, unfound)
  books = books_on_cart(options, rows, fixes, edit donated)
  register = save_codes(options, books, unfound, donated)

  // Only a file that exists can be recognized under another name. By now the codes file does.
  var inputs = options.records + [options.inventory, options.codes]
  if options.corrections is some(file) { inputs.push(file) }
  refuse_overwrite(options.out, inputs)
  refuse_overwrite(options.staff, inputs)

  readers_lists =
    catalog.print(books, register, donated, fixes.authors, layout, options.max_subjects)
  write_pages(options.out, readers_lists)
  if options.staff is some(staff_file) {
    refuse_overwrite(options.out, [staff_file])
    write_pages(staff_file, staff.print(books, register, layout))
  }
}

fn say(message: Str) { io.print_error("bookcart: {filing.tidy(message)}") }

fn today() -> time.Date {
  here = zone.local(system.time_zone()) catch e {
    fail Failure { trouble: :cannot_start, message: "{e}; give the date with --date" }
  }

  here.to_local(Clock.now()).date
}

fn read_input(file: cli.File) -> List<u8> {
  io.reader(file.path()).read_all() catch e {
    fail Failure { trouble: :cannot_start, message: "{e.unquoted()}" }
  }
}

fn read_records(files: [cli.File]) -> Donations {
  var donated = Donations.new()
  for file in files {
    for warning in donated.add_file(file.text(), read_input(file)) { say(warning) }
  }

  donated
}

fn read_sheet(file: cli.File) -> Text {
  read_input(file).into_text()
    else fail Failure { trouble: :needs_mending, message: "{file.text()}: save it as CSV in UTF-8" }
}

fn read_corrections(given: cli.File?) -> corrections.Written {
  file = given else return corrections.Written.empty()
  text = read_sheet(file)
  corrections.read(text) catch problems { fail report_refusal(file, "corrections", problems.all) }
}

fn read_inventory(file: cli.File, donated: Donations) -> List<Row> {
  text = read_sheet(file)
  rows = inventory.read(text) catch problems {
    fail report_refusal(file, "inventory", problems.all)
  }

  say_problems(file, inventory.swallowed_copies(text, donated))
  rows
}

fn books_on_cart(
  options: Options,
  rows: [Row],
  fixes: Corrections,
  edit donated: Donations,
) -> Books {
  stock.corrected_books(rows, fixes, edit donated, found => say_warnings(options, found)) catch e {
    fail report_refusal(options.inventory, "inventory", e.all)
  }
}

fn say_warnings(options: Options, warnings: Warnings) {
  say_problems(options.inventory, warnings.in_inventory)
  if options.corrections is some(file) { say_problems(file, warnings.in_corrections) }
}

// Tries `load_codes` ahead of time, so that a lost record is reported before its copy is said to
// need a typed title, or to be listed by one. That can't replace the call in `save_codes`, since
// another run may save codes in between.
fn preview_lost_records(options: Options, unfound: [Unfound]) {
  if unfound.is_empty() { return }
  _ = load_codes(io.read(options.codes.path()), options.first_printing, unfound) catch e {
    match e {
      Problems(lost) => fail report_lost(options, lost)

      // `save_codes` deals with these, once the inventory's own problems have been reported.
      codes.Unreadable(_) | io.Error(_) => return
    }
  }
}

fn report_lost(options: Options, lost: Problems) -> Failure {
  report_refusal(options.inventory, "records or the inventory", lost.all)
}

fn report_refusal(file: cli.File, role: Str, problems: [Problem]) -> Failure {
  say_problems(file, problems)
  Failure { trouble: :needs_mending, message: "nothing was printed; mend the {role} first" }
}

fn say_problems(file: cli.File, problems: [Problem]) {
  for problem in problems { say("{file.text()}:{problem.line}: {problem.message}") }
}

// Other runs wait their turn, so two of them can't give one code to different books.
fn save_codes(options: Options, books: Books, unfound: [Unfound], donated: Donations) -> Register {
  proved require cart.is_grouped(books)
  claim if succeeds { io.update returned _ }

  name = options.codes.text()
  var register = Register.new()
  io.update(options.codes.path(), saved => {
    register = next_codes(saved, options.first_printing, books, unfound, donated)
    register.encode().into_bytes()
  }) catch e {
    fail match e {
      codes.Unreadable(bad) => Failure { trouble: :needs_mending, message: "{name}: {bad.reason}" }
      Problems(lost) => report_lost(options, lost)
      io.Error(cause) => Failure { trouble: :cannot_write, message: "{cause.unquoted()}" }
    }
  }

  register
}

fn next_codes(
  saved: [u8]?,
  is_first_printing: Bool,
  books: Books,
  unfound: [Unfound],
  donated: Donations,
) -> Register {
  proved require cart.is_grouped(books)

  // Saved codes are refused just if a copy has lost the record that it was last printed from.
  claim every was: Register {
    if saved is some(bytes) and codes.holds(bytes, was.entries) {
      fails == any each in unfound {
        codes.was_last_printed_from(was.entries, each.id, each.record)
      }
    }
  }

  // With or without --first-printing, a book on the cart has the code that was saved for it,
  // unless an older build saved that code for other books.
  claim every was: Register {
    if succeeds and saved is some(bytes) and codes.holds(bytes, was.entries) {
      every entry in was.entries {
        if books.get(entry.key) is some(book) and not codes.is_outdated(entry, book, donated) {
          result.gives(entry.key, entry.code)
        }
      }
    }
  }

  var register = load_codes(saved, is_first_printing, unfound)
  register.free_outdated_keys(books, donated)
  register.assign(books)
  register
}

// Returns the codes that this printing goes on from, unless a copy has lost its record.
fn load_codes(saved: [u8]?, is_first_printing: Bool, unfound: [Unfound]) -> Register {
  if saved is some(bytes) {
    register = Register.decode(bytes)
    register.refuse_lost_records(unfound)
    return register
  }

  // To start again unasked, as after a typo in the file's name, would change every code.
  if is_first_printing { return Register.new() }
  fail codes.Unreadable {
    reason: "no such file; if this cart has no codes yet, add --first-printing",
  }
}

fn refuse_overwrite(output: cli.File?, others: [cli.File]) {
  file = output else return
  for other in others {
    is_same = io.is_same_file(file.path(), other.path()) catch e {
      fail Failure { trouble: :cannot_write, message: "{e.unquoted()}" }
    }

    if is_same {
      fail Failure { trouble: :cannot_start, message: "won't write over {other.text()}" }
    }
  }
}

fn write_pages(file: cli.File?, printed: Str) {
  io.save_or_print(file?.path(), add => add(printed)) catch e {
    fail Failure { trouble: :cannot_write, message: "{e.unquoted()}" }
  }
}
