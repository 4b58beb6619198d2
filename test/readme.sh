#!/bin/sh
# Follows README.md's first example from an empty folder, and compares what it prints.
set -e
export STEPPER="$PWD"

# Prints README.md's first block in this language.
block() { sed -n "/^\`\`\`$1\$/,/^\`\`\`\$/{p;/^\`\`\`\$/q;}" "$STEPPER/README.md" | sed '1d;$d'; }

folder=$(mktemp -d)
trap 'rm -rf "$folder"' EXIT
cd "$folder"
sh -ec "$(block sh)"
block stet > src/main.stet
stet run > printed
test -s printed
block text | diff - printed
