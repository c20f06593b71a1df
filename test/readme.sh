#!/bin/sh
# Runs every example in README.md, in order, and checks that each prints just what's shown there.
set -eu
project=$(dirname "$0")/..

mkdir tmp
ln -s "$PROGRAM" tmp/main
cp -R "$project/examples" examples

# An example is an indented block that begins with a prompt.
awk '/^    \$ / { is_example = 1 } !/^    / { is_example = 0 } is_example { print substr($0, 5) }' \
  "$project/README.md" > shown
[ -s shown ]

sed -n 's/^\$ //p' shown | while read -r command; do
  printf '$ %s\n' "$command"
  sh -c "$command" < /dev/null 2>&1 || echo "exit $?"
done > printed
diff shown printed
