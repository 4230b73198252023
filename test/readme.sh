#!/bin/sh
# Runs README.md's first example in a new project, and compares its output with what's shown there.
set -e
package=$PWD
folder=$(mktemp -d)
trap 'rm -rf "$folder"' EXIT

# Prints README.md's first block in this language.
first_block() {
  awk -v start='```'"$1" 'inside && $0 == "```" { exit } inside; $0 == start { inside = 1 }' \
    "$package/README.md"
}

cd "$folder"
stet new squares tool empty > /dev/null
cd squares
stet add "$package" local/slivers > /dev/null
first_block stet > src/main.stet
stet run > "$folder/printed"
first_block text | diff - "$folder/printed"
