#!/bin/sh
# Runs each command that README.md shows after a "$", and compares what it prints with what's shown.
set -eu

project=$(dirname "$0")/..
mkdir tmp
ln -s "$PROGRAM" tmp/main
cp -R "$project/examples" .

# A transcript runs from a command to the next line that has text and isn't indented.
awk '/^    \$ / { shown = 1 } /^[^ ]/ { shown = 0 } shown && NF { print substr($0, 5) }' \
  "$project/README.md" > shown
[ -s shown ]

sed -n 's/^\$ //p' shown | while IFS= read -r command; do
  printf '$ %s\n' "$command"
  sh -c "$command" 2>&1 || true
done | grep . > printed

diff shown printed
