// The command that drives the library. It's the only module that reads or prints.
import cli
import io
import royalties { Accounts, Book, Ledger, Name, Problem, Product, Sale }
import settings
import system

// Shares a book's royalties among its original writers and later revisers.
type Command =
  | shares(book: cli.File, Selection)                       // show everyone's share of each edition
  | statements(book: cli.File, sales: cli.File, Recipient)  // turn sales into authors' statements
  | accounts(book: cli.File, ledger: cli.File, Excerpt)     // keep accounts from period to period

data Selection {
  edition: Name?,  // show only this edition
  chapter: Name?,  // show only this chapter of it
} where chapter is none or edition is not none, "--chapter needs --edition"

data Recipient {
  author: Name?,  // show only this author's statement
}

data Excerpt {
  period: Name?,  // show only this period
  author: Name?,  // show this author's own accounts
}

Command is cli.Cli
Excerpt is cli.Cli { period as "--period NAME", author as "--author NAME" }
Recipient is cli.Cli { author as "--author NAME" }
Selection is cli.Cli { edition as "--edition NAME", chapter as "--chapter TITLE" }

type Failure { exit_code: u8, message: Text }

fn refused(message: Str) -> Failure { Failure { exit_code: 1, message } }
fn unreadable(message: Str) -> Failure { Failure { exit_code: 2, message } }

fn read_file(path: Path) -> List<u8> {
  io.read(path) catch e { fail unreadable("{e}") }
}

fn read_book(file: cli.File) -> Book {
  text = read_file(file.path())
  Book.from_json(text) catch e { fail refused("{file}: {e}") }
}

// `label` is what a refusal calls the file.
fn read_sales(path: Path, label: Str) -> List<Sale> {
  contents = read_file(path)
  text = contents.utf8() else fail refused("{label}: isn't UTF-8")
  royalties.sales_from_csv(text) catch e { fail refused("{label}: {e}") }
}

fn show_shares(book: Book, selection: Selection) -> Text {
  chosen: List<Product> = match selection.edition {
    some(name) => [
      royalties.find_product(book, name, selection.chapter) catch e { fail refused("{e}") },
    ]
    none => List.filled_by(book.editions.size, edition => Product { edition })
  }

  chosen.map(product => royalties.shares_table(book, product)).join("\n")
}

fn show_statements(book: Book, file: cli.File, recipient: Recipient) -> Text {
  sold = read_sales(file.path(), "{file}")
  settlement = royalties.settle(book, sold) catch e { fail refused("{file}: {e}") }

  {
    name = recipient.author else return royalties.all_statements(book, settlement)
    author = royalties.find_author(book, name)
    royalties.statements(book, settlement)[author]
  } catch e {
    fail refused("{e}")
  }
}

// Returns the ledger, and where each period's sales are. Reading it as a config lets the program
// read just the files that it names, wherever they are.
fn read_ledger() -> (Ledger, List<Path?>) {
  settings.load(() => {
    // This can't capture anything, so it has to read the command line for itself.
    command = cli.given<Command>() catch e { fail unreadable("{e}") }
    :accounts(_, file, _) = command else fail unreadable("the command line names no ledger")
    text = settings.read_file(file.path()) catch e { fail unreadable("{e}") }
    ledger = Ledger.from_json(text) catch e { fail refused("{file}: {e}") }
    folder = file.setting().parent_folder()
    paths: List<Path?> = ledger.periods.map(period => {
      written = try period.sales
      Path.read(if written.starts_with("/") { written } else { "{folder}/{written}" })
        else fail in_period(file, period.name, unreadable("its sales path can't name a file"))
    })

    (ledger, paths)
  })
}

fn in_period(ledger: cli.File, period: Name, failure: Failure) -> Failure {
  Failure { ..failure, message: "{ledger}: period \"{period}\": {failure.message}" }
}

// A file has one of these, whatever the path or the link that leads to it.
data FileId { device: Int, inode: Int }

// Refuses a sales file that an earlier period has, and otherwise records it as this period's.
fn check_not_repeated(path: Path, period: Name, edit periods_by_file: Map<FileId, Name>) {
  found = io.stat(path) catch e { fail unreadable("{e}") }
  stat = found else return  // Reading it will say that it's missing.
  id = FileId { device: stat.device, inode: stat.inode }
  if periods_by_file.get(id) is some(earlier) { fail refused("{Problem.same_sales(earlier)}") }
  periods_by_file[id] = period
}

fn show_accounts(book: Book, file: cli.File, excerpt: Excerpt) -> Text {
  (ledger, paths) = read_ledger()
  var accounts = Accounts(book), periods_by_file = Map<FileId, Name>()
  for at, period in ledger.periods {
    sold = paths[at].map(path => {
      check_not_repeated(path, period.name, edit periods_by_file)
      read_sales(path, "{path}")
    }) catch e {
      fail in_period(file, period.name, e)
    }

    accounts.add_period(period.entry(sold else [])) catch e { fail refused("{file}: {e}") }
  }

  period = excerpt.period.map(name => accounts.find_period(name)) catch e { fail refused("{e}") }
  name = excerpt.author else return royalties.accounts_tables(accounts, period)
  author = royalties.find_author(book, name) catch e { fail refused("{e}") }
  royalties.author_accounts(accounts, author, period)
}

fn run(command: Command) {
  output = match command {
    :shares(file, selection) => show_shares(read_book(file), selection)
    :statements(file, sales_file, recipient) =>
      show_statements(read_book(file), sales_file, recipient)
    :accounts(file, ledger_file, excerpt) => show_accounts(read_book(file), ledger_file, excerpt)
  }

  io.with_stdout(print => print(output)) catch e {
    fail Failure { exit_code: 3, message: "the output is incomplete: {e}" }
  }
}

fn main() -> u8 {
  command = cli.read<Command>("royalties") catch e { return cli.report(e) }
  run(command) catch failure {
    return io.report(failure.exit_code, "royalties: {system.unquoted_line(failure.message)}")
  }

  0
}
