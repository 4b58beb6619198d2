#!/bin/sh
# Adds the package to a new project, as README.md says, and releases strict/main.stet there. That
# project proves the package's guards again, and can fail to where this one doesn't.
set -e
package=$PWD
folder=$(mktemp -d)
trap 'rm -rf "$folder"' EXIT
cd "$folder"
stet new . tool empty
stet add "$package" motion/stepper
sed 's|^import stepper|import motion/stepper|' "$package/strict/main.stet" > src/main.stet
stet release
out/main > printed
diff - printed <<END
15812
[7072, 5271, 4386, 3835]
14143
[6325, 4715, 3923, 3430]
END
