#!/bin/sh
# Asks a fleet of 100,000 turbines, a tenth of them down, and checks each range against the true
# answer, which awk works out from the script. Then several commands change the database at once.
# A question takes 2 or 3 seconds of processor time, and is stopped if it takes far more.
set -eu

awk 'BEGIN {
  srand(1)
  for (i = 0; i < 100000; i++) {
    power = int(rand() * 8000); width = 50 + int(rand() * 350); wind = 3 + int(rand() * 18)
    printf "T%d cost=%d power=%d..%d wind=%d..%d\n",
      i, 1 + int(rand() * 20), power, power + width, wind, wind + 4 > "fleet"
    printf "0 T%d %s power=%d wind=%d\n",
      i, i % 10 ? "up" : "down", power + int(rand() * width), wind + int(rand() * 5) > "sea"
  }
}'
"$PROGRAM" loaded load fleet > /dev/null

seconds=60
skip=

# Takes a question, a tolerance or '', the exit code to expect, the true answer in awk, and perhaps
# a budget. It skips the turbines in $skip.
check() {
  rm -rf db
  cp -R loaded db
  code=0
  options="${2:+--within $2} ${5:+--budget $5}"
  echo "$skip" > skipped

  # A long list doesn't fit in one argument.
  skips=$(awk -v RS=, 'NF { printf "%s%s", NR % 10000 == 1 ? " --skip " : ",", $1 }' skipped)
  (ulimit -t "$seconds" && "$PROGRAM" db ask "$1" $options $skips --script sea > out) || code=$?
  [ "$code" = "$3" ] || { echo "$1 $options: exit code $code"; exit 1; }
  truth=$(awk -F '[ =]' '
    { sum += $5; if ($5 > top) top = $5; if ($7 > 12) { windy_sum += $5; windy++ } }
    END { printf "%.6f", '"$4"' }' sea)
  sed 's/\.\./ /' out | awk -v truth="$truth" -v within="$2" -v code="$3" -v budget="${5:-}" '
    # A call to a skipped turbine counts as a repeat.
    BEGIN {
      getline skip < "skipped"
      for (n = split(skip, names, ","); n > 0; n--) called[names[n]] = 1
    }
    $1 == "called" { spent += $4; if (called[$2]++) repeats++ }
    $1 == "range:" { is_inside = $2 <= truth + 0 && truth + 0 <= $3 }
    $1 == "width:" { is_met = $2 <= within + 0 }
    $1 == "cost:" { cost = $2 }
    $1 == "budget:" { left = $2 }
    END {
      is_told = within == "" ? left == budget - spent : is_met == (code == 0)
      is_afforded = budget == "" || spent <= budget + 0
      exit !(is_inside && is_told && is_afforded && cost == spent && !repeats)
    }
  ' || { echo "$1 $options: the truth is $truth, but got:"; tail -4 out | cut -c 1-200; exit 1; }
}

# The last question's own cost is budget enough for the same calls and output.
check_again_for_its_cost() {
  mv out unlimited
  check "$@" "$(awk '$1 == "cost:" { print $2 }' unlimited)"
  cmp out unlimited
}

check 'sum power' 5000000 0 sum
check_again_for_its_cost 'sum power' 5000000 0 sum
check 'sum power' 1000000 3 sum
check 'max power' 100 0 top
check 'avg power where wind > 12' 300 0 'windy_sum / windy'
check_again_for_its_cost 'avg power where wind > 12' 300 0 'windy_sum / windy'
check 'avg power where wind > 12' 0 3 'windy_sum / windy'

check 'sum power' 5000000 4 sum 600000
check 'avg power where wind > 12' 300 4 'windy_sum / windy' 100000
check 'sum power' '' 0 sum 300000
check 'max power' '' 0 top 100
check 'avg power where wind > 12' '' 0 'windy_sum / windy' 300000

# The 10,000 that are down are skipped, so every call is answered.
skip=$(awk '$3 == "down" { print $2 }' sea | paste -s -d , -)
check 'sum power' 5000000 0 sum
[ "$(grep -c -e 'no answer' -e '^warning' out)" = 0 ]
check_again_for_its_cost 'sum power' 5000000 0 sum
check 'sum power' 1000000 3 sum
grep -q '^cost: 0 for 0 calls$' out
check 'max power' '' 0 top 100
check 'avg power where wind > 12' 300 0 'windy_sum / windy'

# All the undecided turbines are skipped. Just under the narrowest width, no budget would help. At
# that width one might, and without one, calls go on until the replies rule it out.
windy='avg power where wind > 12'
skip=$(awk -F '[ =.]' '$9 > 8 && $9 <= 12 { print $1 }' fleet | paste -s -d , -)
check "$windy" 0 3 'windy_sum / windy'
narrowest=$(tail -1 out | awk '{ print $NF }')
check "$windy" "$(awk "BEGIN { printf \"%.3f\", $narrowest - 0.001 }")" 3 'windy_sum / windy' 0
check "$windy" "$narrowest" 4 'windy_sum / windy' 0
check "$windy" "$narrowest" 3 'windy_sum / windy'
skip=

for n in 1 2 3 4 5 6; do "$PROGRAM" db remove "T$n" > /dev/null & done
wait
[ "$("$PROGRAM" db show | grep -c '^T')" = 99994 ]

# On a calm day, one turbine is sure to pass the filter, and all the others turn out to fail it. As
# the highest are ruled out, the next ones take their place in the highest average.
awk 'BEGIN {
  print "T0 cost=1 power=0..0 wind=13..15" > "fleet"
  print "0 T0 up power=0 wind=14" > "sea"
  for (i = 1; i < 100000; i++) {
    power = sprintf("%.3f", 1e12 * 0.9997 ^ i)
    printf "T%d cost=1 power=%s..%s wind=9..13\n", i, power, power > "fleet"
    printf "0 T%d up power=%s wind=11\n", i, power > "sea"
  }
}'
"$PROGRAM" loaded load fleet > /dev/null
seconds=15
check 'avg power where wind > 12' 0 0 'windy_sum / windy'
check 'avg power where wind > 12' '' 0 'windy_sum / windy' 1000000000000000

# The turbine that's the best value is too dear, and all the others but the last are down. That
# mustn't take a round for each.
awk 'BEGIN {
  print "T0 cost=1000000000 power=0..100000000000" > "fleet"
  print "0 T0 up power=5" > "sea"
  for (i = 1; i < 100000; i++) {
    printf "T%d cost=%d power=0..1\n", i, i < 99999 ? 1 : 2 > "fleet"
    printf "0 T%d %s power=1\n", i, i < 99999 ? "down" : "up" > "sea"
  }
}'
"$PROGRAM" loaded load fleet > /dev/null
check 'sum power' 100000099998 0 sum 200000

# In the largest fleet that's planned again after every miss, all but two turbines are down.
awk 'BEGIN {
  print "NEAR cost=2 power=0..100\nFAR cost=1000 power=0..200000" > "fleet"
  print "0 NEAR up power=50\n0 FAR up power=50" > "sea"
  for (i = 0; i < 998; i++) {
    printf "T%d cost=1 power=0..100\n", i > "fleet"
    printf "0 T%d down power=50\n", i > "sea"
  }
}'
rm -rf loaded
"$PROGRAM" loaded load fleet > /dev/null
check 'sum power' 299800 0 sum
grep -q '^cost: 1000 for 999 calls$' out
check 'avg power' 299.8 0 'sum / 1000'
grep -q '^cost: 1000 for 999 calls$' out
