#!/bin/sh
# Runs README.md's example of saving and restoring twice, in a project that has added the package.
set -eu

package=$PWD
project=$(mktemp -d)
trap 'rm -rf "$project"' EXIT

stet new "$project" tool empty
cd "$project"
echo "  may edit chat.json" >> package.stet
stet add "$package" me/partmap
awk '/^## Saving and restoring/ { in_section = 1 }
  in_code && /^```/ { exit }
  in_code { print }
  in_section && /^```stet/ { in_code = 1 }' "$package/README.md" > src/main.stet

test "$(stet run src/main.stet)" = "unknown unknown"
test "$(stet run src/main.stet)" = "present(hi) absent"
