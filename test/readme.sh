#!/bin/sh
# Follows README.md's example in a new project, and compares what it prints with what's shown there.
set -eu

package=$PWD
scratch=$(mktemp -d)
trap 'rm -rf "$scratch"' EXIT

# Prints the README's first block in this language.
first_block() {
  awk -v fence="\`\`\`$1" 'inside && /^```/ { exit } inside; $0 == fence { inside = 1 }' \
    "$package/README.md"
}

cd "$scratch"
stet new gun tool empty
cd gun
stet add "$package" cells/hashlife
first_block stet > src/main.stet
stet needs src/main.stet --fix
stet run > "$scratch/printed"
first_block text | diff - "$scratch/printed"
