#!/bin/sh
# Tries the built program, $PROGRAM, in an empty folder.
set -eu

echo 'A1 cost=3 power=1..2' > fleet.txt
"$PROGRAM" db load fleet.txt
"$PROGRAM" db show | diff fleet.txt -
