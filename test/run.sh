#!/bin/sh
# Runs README.md's example through the built program, $PROGRAM, and compares what it prints. A
# command has to exit with 0, unless the example goes on to show its code with `echo $?`.
set -eu

project=$(dirname "$0")/..
cp -R "$project/examples" .
ln -s "$PROGRAM" ballpark

sed -n '/^```console$/,/^```$/p' "$project/README.md" | grep -v '^```' > expected
grep -q '^\$ \./ballpark ' expected
sed -n 's/^\$ //p' expected > commands

code=0
while read -r command; do
  echo "\$ $command"
  if [ "$command" = 'echo $?' ]; then
    echo "$code"
    code=0
  else
    [ "$code" = 0 ] || echo "(the command before exited with $code)"
    eval "$command" || code=$?
  fi
done < commands > actual
diff expected actual
[ "$code" = 0 ]
