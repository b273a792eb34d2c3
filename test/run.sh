#!/bin/sh
# Tests the output and exit codes of the built program, $PROGRAM.
set -eu

# Runs a command, saves what it prints in the files out and err, and checks its exit code.
expect_exit() {
  expected_code=$1
  shift
  code=0
  "$@" > out 2> err || code=$?
  if [ "$code" != "$expected_code" ]; then
    echo "$*: expected exit code $expected_code, but got $code: $(cat err)"
    exit 1
  fi
}

expect_text() {
  grep -qF -- "$2" "$1" || { echo "expected '$2' in $1, but got: $(cat "$1")"; exit 1; }
}

example=$(cd "$(dirname "$0")/../example" && pwd)
scratch=$(mktemp -d)
trap 'rm -rf "$scratch"' EXIT
cd "$scratch"

expect_exit 0 "$PROGRAM" shares "$example/book.json" --edition 4
expect_text out '41.4014%  8479/20480'

expect_exit 0 "$PROGRAM" statements "$example/book.json" "$example/sales.csv" --author Bo
expect_text out 'Payment: 600.93'

expect_exit 0 "$PROGRAM" accounts "$example/book.json" "$example/ledger.json" --period H3
expect_text out '1,269.08  4,615.53'

# A ledger's sales can be anywhere: above its folder, behind a link or at an absolute path.
mkdir books
cp "$example/sales.csv" above.csv
ln -s "$example/returns.csv" books/returns.csv
sed "s|sales.csv|../above.csv|; s|autumn.csv|$example/autumn.csv|" "$example/ledger.json" \
  > books/ledger.json
expect_exit 0 "$PROGRAM" accounts "$example/book.json" books/ledger.json --period H3
expect_text out '1,269.08  4,615.53'

# A ledger that's reached through a link takes its sales from the link's folder.
mkdir real other
echo '{"periods": [{"name": "H1", "sales": "sales.csv"}]}' > real/ledger.json
ln -s ../real/ledger.json other/ledger.json
cp "$example/sales.csv" real/sales.csv
cp "$example/autumn.csv" other/sales.csv

total_paid() {
  "$PROGRAM" accounts "$example/book.json" "$1" | awk '$1 == "Total" { print $7 }'
}

[ "$(total_paid real/ledger.json)" = 7,358.21 ]
[ "$(total_paid other/ledger.json)" = 5,998.50 ]

# Prints paths that all lead from books/ to its file $1.
paths_to() {
  echo "$1 ./$1 .//$1 ../books/$1 inner/../$1 $scratch/books/$1"
  echo "../linked/$1 ../deep/../$1 soft-$1 chain-$1 ../hard-$1"
}

mkdir books/inner
ln -s books linked
ln -s books/inner deep
for file in a.csv b.csv; do
  cp -p "$example/sales.csv" "books/$file"
  ln -s "$file" "books/soft-$file"
  ln -s "$scratch/books/soft-$file" "books/chain-$file"
  ln "books/$file" "hard-$file"
done

# Prints H1's accounts, with its sales at $1 and H3's at $2.
accounts_with() {
  sed "s|sales.csv|$1|; s|autumn.csv|$2|" "$example/ledger.json" > books/ledger.json
  "$PROGRAM" accounts "$example/book.json" books/ledger.json --period H1
}

# Two periods' paths are refused if they lead to one file, and accepted if they lead to equal ones.
for first in $(paths_to a.csv); do
  for second in $(paths_to a.csv); do
    expect_exit 1 accounts_with "$first" "$second"
    expect_text err 'period "H3": period "H1" has the same sales file'
    [ ! -s out ]
  done
  for second in $(paths_to b.csv); do
    expect_exit 0 accounts_with "$first" "$second"
  done
done

expect_exit 1 "$PROGRAM" shares "$example/book.json" --edition 5
expect_text err 'no edition "5"'

expect_exit 2 "$PROGRAM" shares missing
expect_text err 'no such file or folder'

# Its standard output is open only for reading, so nothing can be written.
expect_exit 3 sh -c '"$0" shares "$1" 1< /dev/null' "$PROGRAM" "$example/book.json"
expect_text err 'the output is incomplete'

expect_exit 0 "$PROGRAM" --help
expect_text out usage
