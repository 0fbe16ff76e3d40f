#!/bin/sh
# Runs README.md's examples, in a project that has added the package.
set -eu

package=$PWD
project=$(mktemp -d)
trap 'rm -rf "$project"' EXIT

stet new "$project" tool empty
cd "$project"
echo "  may edit chat.json" >> package.stet
stet add "$package" me/partmap

# Runs the first example under a heading, and compares what it prints with the other arguments.
expect_example() {
  awk -v heading="$1" 'in_code && /^```/ { exit }
    in_code { print; next }
    /^#/ { in_section = $0 == heading }
    in_section && /^```stet/ { in_code = 1 }' "$package/README.md" > src/main.stet
  test -s src/main.stet || { echo "README.md has no example under $1" >&2; exit 1; }

  shift
  stet run src/main.stet > printed
  printf '%s\n' "$@" | diff - printed
}

expect_example "## Getting started" \
  "present(hi) absent unknown" "12: hi" "15: lunch?" "fetch [0, 10)" "fetch [20, 30)" \
  "too old for [15, 15] at 8" "fetch [20, end) first"

expect_example "### Forgetting while you follow a feed" \
  "too old for [10, 20) at 8" "unknown [[10, 20)]" "absent"

expect_example "### Fetching while you follow a feed" \
  "snapshot([complete([10, 20) at 8: [(12, hi), (15, lunch?)])])" "present(old)"

expect_example "## Saving and restoring" "unknown unknown"
expect_example "## Saving and restoring" "present(hi) absent"

# A damaged file stops that program with an error, and isn't overwritten.
head -c 40 chat.json > damaged.json
cp damaged.json chat.json
status=0
stet run src/main.stet > printed 2> logged || status=$?
grep -q "ends too soon" logged
test "$status" -eq 1
test ! -s printed
cmp damaged.json chat.json
