// The command that drives the library. It's the only module that reads or prints.
import cli
import io
import royalties { Book, Name, Product }
import system

// Shares a book's royalties among its original writers and later revisers.
type Command =
  | shares(book: cli.File, Selection)                       // show everyone's share of each edition
  | statements(book: cli.File, sales: cli.File, Recipient)  // turn sales into authors' statements

data Selection {
  edition: Name?,  // show only this edition
  chapter: Name?,  // show only this chapter of it
} where chapter is none or edition is not none, "--chapter needs --edition"

data Recipient {
  author: Name?,  // show only this author's statement
}

Command is cli.Cli
Recipient is cli.Cli { author as "--author NAME" }
Selection is cli.Cli { edition as "--edition NAME", chapter as "--chapter TITLE" }

type Failure { exit_code: u8, message: Text }

fn refused(message: Str) -> Failure { Failure { exit_code: 1, message } }

fn read_file(file: cli.File) -> List<u8> {
  io.read(file.path()) catch e { fail Failure { exit_code: 2, message: "{e}" } }
}

fn read_book(file: cli.File) -> Book {
  text = read_file(file)
  Book.from_json(text) catch e { fail refused("{file}: {e}") }
}

fn show_shares(book: Book, selection: Selection) -> Text {
  chosen: List<Product> = match selection.edition {
    some(name) => [
      royalties.find_product(book, name, selection.chapter) catch e { fail refused("{e}") },
    ]
    none => List.filled_by(book.editions.size, edition => Product { edition })
  }

  chosen.map(product => royalties.shares_table(book, product)).join("\n")
}

fn show_statements(book: Book, file: cli.File, recipient: Recipient) -> Text {
  contents = read_file(file)
  text = contents.utf8() else fail refused("{file}: isn't UTF-8")
  settlement = royalties.settle(book, royalties.sales_from_csv(text)) catch e {
    fail refused("{file}: {e}")
  }

  name = recipient.author else return royalties.all_statements(book, settlement)
  author = royalties.find_author(book, name) catch e { fail refused("{e}") }
  royalties.statements(book, settlement)[author]
}

fn run(command: Command) {
  output = match command {
    :shares(file, selection) => show_shares(read_book(file), selection)
    :statements(file, sales_file, recipient) =>
      show_statements(read_book(file), sales_file, recipient)
  }

  io.with_stdout(print => print(output)) catch e {
    fail Failure { exit_code: 3, message: "the output is incomplete: {e}" }
  }
}

fn main() -> u8 {
  command = cli.read<Command>("royalties") catch e { return cli.report(e) }
  run(command) catch failure {
    return io.report(failure.exit_code, "royalties: {system.unquoted_line(failure.message)}")
  }

  0
}
