#!/bin/sh
# Runs README.md's session through the built program, $PROGRAM, and compares what it prints.
set -eu

project=$(dirname "$0")/..
cp -R "$project/examples" .
ballpark() { "$PROGRAM" "$@" || echo "(exit code $?)"; }

sed -n '/^```console$/,/^```$/p' "$project/README.md" | grep -v '^```' > expected
grep -q '^\$ ballpark ' expected
sed -n 's/^\$ //p' expected | while read -r command; do
  echo "\$ $command"
  eval "$command"
done > actual
diff expected actual
