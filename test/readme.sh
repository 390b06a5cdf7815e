#!/bin/sh
# Runs each command in README.md's console blocks, and checks that it prints what's shown below it.
set -eu

project=$(dirname "$0")/..
mkdir examples tmp
cp "$project"/examples/* examples
ln -s "$PROGRAM" tmp/main

sed -n '/^```console$/,/^```$/p' "$project/README.md" | grep -v '^```' > shown
grep '^\$ ' shown > commands

while read -r _ command; do
  printf '$ %s\n' "$command"
  sh -c "$command" < /dev/null 2>&1 || test $? = 1  # That's the code for a lot that needs an engineer.
done < commands > printed

diff shown printed
