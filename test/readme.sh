#!/bin/sh
# Runs README.md's example of the command, with the built program, $PROGRAM, as tmp/main.
set -eu

top=$(cd "$(dirname "$0")/.." && pwd)

# Prints README.md's block of code with this label.
block() { sed -n '/^```'"$1"'$/,/^```$/p' "$top/README.md" | grep -v '^```'; }

mkdir tmp
ln -s "$PROGRAM" tmp/main
cp -r "$top/example" .
eval "$(block console | grep -v '^stet build$')" > out
block report | diff - out
