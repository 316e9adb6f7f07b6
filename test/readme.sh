#!/bin/sh
# Runs README.md's example in a new project, as a user would, and compares what it prints.
set -eu

package=$PWD
project=$(mktemp -d)
trap 'rm -rf "$project"' EXIT

# Prints README.md's block of code in a language.
block() { sed -n "/^\`\`\`$1\$/,/^\`\`\`\$/p" "$package/README.md" | sed '1d;$d'; }

cd "$project"
cp "$package/package.stet" .
stet add "$package" town/surprises
block stet > main.stet
stet run main.stet > printed.txt
block text | diff - printed.txt
