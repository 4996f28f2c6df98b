#!/bin/sh
# Runs the example in README.md on the built program, $PROGRAM, which has to print what's shown.
set -eu

project=$(dirname "$0")/..
mkdir examples
cp "$project"/examples/* examples

arguments=$(sed -n 's|^    out/hike-cards ||p' "$project/README.md")
"$PROGRAM" $arguments > printed 2>&1
awk '/^```/ { inside = !inside; next } inside' "$project/README.md" | diff - printed
test "$(echo tmp/cards/*)" = "tmp/cards/chaukhi-pass.svg tmp/cards/river-loop.svg tmp/cards/waterfall.svg"
