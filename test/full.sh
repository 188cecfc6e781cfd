#!/bin/sh
# Sends an answer to a real full disk, and checks that its calls are billed after the error, once.
set -eu

[ -c /dev/full ] || { echo "skipped, since this system has no /dev/full"; exit 0; }
examples=$(dirname "$0")/../examples
"$PROGRAM" db load "$examples/fleet.txt" > /dev/null

# The second question makes no call, since the first one's replies were saved.
for _ in first second; do
  "$PROGRAM" db ask sum power --within 0 --script "$examples/sea.txt" > /dev/full \
    || echo "(exit code $?)"
done > actual 2>&1

diff - actual <<'END'
ballpark: "standard output": the disk is full
cost: 24 for 5 calls
(exit code 1)
ballpark: "standard output": the disk is full
(exit code 1)
END
