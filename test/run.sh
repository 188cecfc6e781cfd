#!/bin/sh
# Tries the built program, $PROGRAM, in an empty folder.
set -eu

echo 'A1 cost=3 power=1..2' > fleet.txt
"$PROGRAM" fleet.txt | diff fleet.txt -
