#!/bin/sh
# A .stet script isn't optimized, so this builds the program as a user would.
set -e
folder=$(mktemp -d)
trap 'rm -rf "$folder"' EXIT
stet build largest/main.stet -o "$folder/largest"
"$folder/largest"
