#!/bin/sh
# Adds the library to a new project, as a user would, and runs the program in README.md there.
set -eu

library=$(cd "$(dirname "$0")/.." && pwd)
scratch=$(mktemp -d)
trap 'rm -rf "$scratch"' EXIT
cd "$scratch"

stet new user tool empty
cd user
stet add "$library" press/royalties
cp "$library/example/book.json" src/
sed -n '/^```stet$/,/^```$/p' "$library/README.md" | grep -v '^```' > src/main.stet
stet run > printed

diff - printed <<END
Ann: 1207/3840, origins: 1
Bo: 0, origins: 0
Cy: 1/10, origins: 2
Di: 2249/3840, origins: 1
300.00 is paid as [124.20, 24.38, 15.00, 136.42]
after the advance, 200.00 is paid
Practical Parsing: accounts for H1
Author  Brought  Earned  Released  Held  Recouped    Paid  Carried  Unearned
Ann        0.00  124.20      0.00  0.00      0.00  124.20     0.00      0.00
Bo         0.00   24.38      0.00  0.00      0.00   24.38     0.00      0.00
Cy         0.00   15.00      0.00  0.00      0.00   15.00     0.00      0.00
Di         0.00  136.42      0.00  0.00    100.00   36.42     0.00      0.00
Total      0.00  300.00      0.00  0.00    100.00  200.00     0.00      0.00
END
