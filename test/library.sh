#!/bin/sh
# Adds the library to a new project, as a user would, and runs the program in README.md there.
set -eu

library=$(cd "$(dirname "$0")/.." && pwd)
scratch=$(mktemp -d)
trap 'rm -rf "$scratch"' EXIT
cd "$scratch"

stet new user tool empty
cd user
stet add "$library" press/royalties
cp "$library/example/book.json" src/
sed -n '/^```stet$/,/^```$/p' "$library/README.md" | grep -v '^```' > src/main.stet
stet run > printed

diff - printed <<END
Ann: 1207/3840, origins: 1
Bo: 0, origins: 0
Cy: 1/10, origins: 2
Di: 2249/3840, origins: 1
300.00 is paid as [124.20, 24.38, 15.00, 136.42]
after the advance, 200.00 is paid
Practical Parsing: accounts for H1
Author  Brought  Earned  Released  Held  Recouped    Paid  Carried  Unearned
Ann        0.00  124.20      0.00  0.00      0.00  124.20     0.00      0.00
Bo         0.00   24.38      0.00  0.00      0.00   24.38     0.00      0.00
Cy         0.00   15.00      0.00  0.00      0.00   15.00     0.00      0.00
Di         0.00  136.42      0.00  0.00    100.00   36.42     0.00      0.00
Total      0.00  300.00      0.00  0.00    100.00  200.00     0.00      0.00
END

# A user can enter contracts as values, compare settlements, and handle the refusals.
cat > src/main.stet <<'END'
import press/royalties { Book, Contract, EditionEntry, Fraction, Sale }

const book_json: [u8] = embed "book.json"

fn main() {
  var book = Book.from_json(book_json)
  sold = [Sale { edition: "4", copies: 50, receipts: 2000.00 }]
  settlement = royalties.settle(book, sold)
  Console.print("{settlement == royalties.settle(Book.from_json(book_json), sold)}")

  corrected = Book.from_json(book_json.replace(`"5%"`, `"20%"`))
  Console.print("{corrected.authors()[2].contract.floor}")
  Console.print(royalties.all_statements(corrected, settlement) catch e { "{e}" })

  contracts = [Contract { author: "Cy", step_down: [] }]
  entry = EditionEntry { name: "5", royalty: Fraction.one(), contracts, chapters: [] }
  book.add_edition(entry) catch e { Console.print("{e}") }
}
END
stet run > printed

diff - printed <<END
true
1/5
the sales were settled with a different book
edition "5": the new contract for Cy leaves out the old one's "floor" (write "0" to end it)
END
