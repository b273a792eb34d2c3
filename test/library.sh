#!/bin/sh
# Adds the library to a new project, as a user would, and runs the program in README.md there.
set -eu

library=$(cd "$(dirname "$0")/.." && pwd)
scratch=$(mktemp -d)
trap 'rm -rf "$scratch"' EXIT
cd "$scratch"

stet new user tool empty
cd user
stet add "$library" press/royalties
cp "$library/example/book.json" src/
sed -n '/^```stet$/,/^```$/p' "$library/README.md" | grep -v '^```' > src/main.stet
stet run > printed

diff - printed <<END
Ann: 1207/3840, origins: 1
Bo: 0, origins: 0
Cy: 1/10, origins: 2
Di: 2249/3840, origins: 1
300.00 is paid as [124.20, 24.38, 15.00, 136.42]
END
