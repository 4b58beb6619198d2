#!/bin/sh
# Adds the package to a new project, as README.md says, and releases strict/main.stet there. That
# project proves the package's guards again, and can fail to where this one doesn't.
set -e
for name in $(sed -n 's/^pub fn \([A-Za-z]*\.\)\{0,1\}\([a-z_]*\).*/\2/p' stepper.stet changes.stet paths.stet); do
  grep -q "\.$name(" strict/main.stet || { echo "strict/main.stet doesn't call $name"; exit 1; }
done

package=$PWD
folder=$(mktemp -d)
trap 'rm -rf "$folder"' EXIT
cd "$folder"
stet new . tool empty
stet add "$package" motion/stepper
sed 's|^import stepper|import motion/stepper|' "$package/strict/main.stet" > src/main.stet
stet release
out/main > printed
diff - printed <<END
15812
[7072, 5271, 4386, 3835]
10035 left of Phases { accelerating: 1000, cruising: 8540, decelerating: 500 }
at most 15812
the step count is below the steps already given
14143
[6325, 4715, 3923, 3430]
4495 left, in SegmentProgress { index: 0, remaining_steps: 1995 }
at most 14143
END
