#!/bin/sh
# Tries the built program, $PROGRAM, in an empty folder.
set -eu

printf '# at tick 0\nA1 cost=3 power=1..2\n' > fleet.txt
"$PROGRAM" db load fleet.txt
"$PROGRAM" db show | diff fleet.txt -
