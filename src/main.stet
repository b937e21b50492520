import cli
import io
import system
import time
import ./book { Book, Year }
import ./fair_list { fair_list, fair_sheet }
import ./family_sheet { record_families }
import ./forgetting
import ./gift_sheet { record_gifts }
import ./harvest_sheet { record_harvest }
import ./history { history }
import ./lookup { known_name, member_named }
import ./naming
import ./planning
import ./privacy
import ./refusal { Refusal, refusal }
import ./reply_sheet { record_replies }
import ./slips { all_slips, slips_for }
import ./status { status }
import ./storage
import ./variety { variety_named }

// Follows native potato varieties from season to season, and suggests gifts of seed.
data Options {
  book: cli.File?,  // the file of records (potatoes.json if left out)
  command: Command,
}

type Command =
  | families(sheet: cli.FileOrDash, Recording)  // add or update members, from a CSV sheet
  | harvest(year: Year, sheet: cli.FileOrDash, Recording)  // record a harvest, from a CSV sheet
  | gifts(year: Year, sheet: cli.FileOrDash, Recording)  // record gifts from that harvest
  | replies(year: Int, sheet: cli.FileOrDash, Recording)  // record who's coming to the fair
  | status(Listing)  // list the varieties that are at risk, unknown or lost
  | variety(name: Text)  // show the history of one variety
  | fair(Printing)  // suggest gifts for the next seed fair
  | slips(family: Text?)  // print what each family brings and takes home, or just this one
  | join(name: Text, other: Text, Confirmation)  // record that two names are the same potato
  | split(name: Text, other: Text)  // undo a join
  | private(family: Text, variety: Text)  // never ask this family for this variety
  | share(family: Text, variety: Text)  // undo `private`, for this one name
  | forget(Mistake)  // take back a mistake

type Mistake =
  | harvest(year: Year, family: Text, variety: Text)  // remove one row of a harvest
  | family(name: Text)                                // remove a family that has no records

data Confirmation {
  growers: List<Text>,  // a family that confirms it (give this once for each)
}

data Printing {
  csv: Bool,  // print a sheet that `gifts` can read
}

data Listing {
  all: Bool,  // list the secure varieties too
}

data Recording {
  correct: Bool,  // replace rows that were recorded differently
}

Options is cli.Cli { book as "--book FILE", command as "COMMAND" }
Confirmation is cli.Cli { growers as "--by FAMILY" }

fn read_sheet(sheet: cli.FileOrDash) -> List<u8> { io.reader_or_stdin(sheet.path()).read_all() }

// A harvest in a mistyped year, such as 2062, would hide every later one.
fn check_has_begun(year: Year) {
  if year > time.date(Clock.now()).year { fail refusal("{year} hasn't begun yet") }
}

fn season(book: Book) -> Year {
  book.season() else fail refusal("no harvest is recorded yet")
}

// Carries out the command, and returns what to print.
fn run(options: Options) -> Text {
  // These also cover a command that's added later. Only `share` ends privacy.
  claim before Book.set_private(_, _, _, is_private) {
    is_private or options.command is :share(_, _)
  }

  claim before privacy.share(_, family, name) {
    options.command is :share(given_family, given_name)
      and family == given_family
      and name == given_name
  }

  claim if options.command is not :join(_, _, _) { Book.join never called }
  claim if options.command is not :split(_, _) { Book.split never called }
  claim if options.command is not :forget(_) {
    Book.remove_harvest never called and Book.remove_family never called
  }

  // Only --correct lets a sheet replace what's recorded.
  claim before record_families(_, _, is_correction) {
    options.command is :families(_, how) and is_correction == how.correct
  }

  claim before record_harvest(_, year, _, is_correction) {
    options.command is :harvest(given, _, how) and year == given and is_correction == how.correct
  }

  claim before record_gifts(_, year, _, is_correction) {
    options.command is :gifts(given, _, how) and year == given and is_correction == how.correct
  }

  claim before record_replies(_, year, _, is_correction) {
    options.command is :replies(given, _, how) and year == given and is_correction == how.correct
  }

  claim never uses Book.set_home except [record_families]
  claim never uses Book.set_harvest except [record_harvest]
  claim never uses Book.set_gift except [record_gifts]
  claim never uses Book.set_reply except [record_replies]

  // The fair is planned for the latest harvest, and not from an older one's offers.
  claim before planning.plan_fair(book, year) { book.season() == year }

  // Every write goes through the one function that saves all of a change or none of it.
  claim never uses files except [files.read, storage.change]

  path: Path = if options.book is some(file) { file.path() } else { "potatoes.json" }
  match options.command {
    :families(sheet, how) => {
      file = read_sheet(sheet)
      storage.change(path, (edit book) => record_families(edit book, file, how.correct))
    }
    :harvest(year, sheet, how) => {
      check_has_begun(year)
      file = read_sheet(sheet)
      storage.change(path, (edit book) => record_harvest(edit book, year, file, how.correct))
    }
    :gifts(year, sheet, how) => {
      file = read_sheet(sheet)
      storage.change(path, (edit book) => record_gifts(edit book, year, file, how.correct))
    }
    :replies(year, sheet, how) => {
      file = read_sheet(sheet)
      storage.change(path, (edit book) => record_replies(edit book, year, file, how.correct))
    }
    :status(listing) => {
      book = storage.load(path)
      status(book, season(book), listing.all)
    }
    :variety(name) => {
      book = storage.load(path)
      history(book, variety_named(book, known_name(book, name)), season(book))
    }
    :fair(printing) => {
      book = storage.load(path)
      if printing.csv { fair_sheet(book, season(book)) } else { fair_list(book, season(book)) }
    }
    :slips(family) => {
      book = storage.load(path)
      year = season(book)
      typed = family else return all_slips(book, year)
      slips_for(book, year, [member_named(book, typed)])
    }
    :join(name, other, confirmation) => {
      storage.change(path, (edit book) => naming.join(edit book, name, other, confirmation.growers))
    }
    :split(name, other) => storage.change(path, (edit book) => naming.split(edit book, name, other))
    :private(family, name) => {
      storage.change(path, (edit book) => privacy.keep_private(edit book, family, name))
    }
    :share(family, name) => {
      storage.change(path, (edit book) => privacy.share(edit book, family, name))
    }
    :forget(:harvest(year, family, name)) => {
      storage.change(path, (edit book) => forgetting.forget_harvest(edit book, year, family, name))
    }
    :forget(:family(name)) => {
      storage.change(path, (edit book) => forgetting.forget_family(edit book, name))
    }
  }
}

fn main() -> u8 {
  options = cli.read<Options>("papa") catch e { return cli.report(e) }
  output = run(options) catch e {
    return match e {
      Refusal(refusal) => io.report(1, "papa: {system.unquoted_line(refusal.message)}")
      io.Error(failure) => io.report(2, "papa: {failure}")
    }
  }

  Console.print(output)
  0
}
