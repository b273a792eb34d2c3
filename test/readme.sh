#!/bin/sh
# Runs the commands in README.md with the built program, $PROGRAM, and checks that they print just
# what it shows.
set -eu

project=$(cd "$(dirname "$0")/.." && pwd)
scratch=$(mktemp -d)
trap 'rm -rf "$scratch"' EXIT
cd "$scratch"

mkdir tmp
ln -s "$PROGRAM" tmp/royalties
ln -s "$project/example" example

sed -n '/^```console$/,/^```$/p' "$project/README.md" | grep -v '^```' > shown
sed -n 's/^\$ //p' shown | while read -r command; do
  echo "\$ $command"
  sh -c "$command"
done > printed

diff shown printed
