#!/bin/sh
# Puts questions to four large fleets, and checks each answer against the true one, which awk works
# out from the script. A question takes 2 or 3 seconds of processor time, and is stopped if it takes
# far more. Each fleet has a function below:
#
# - drawn_fleet: 100,000 drawn turbines, a tenth of them down, with budgets and lists to skip. Then
#   several commands change the database at once.
# - calm_day: 100,000 undecided turbines that turn out to fail the filter.
# - large_outage: 100,000 turbines that are nearly all down.
# - small_outage: the same for 1,000, the most that are planned again after every miss.
set -eu

windy='avg power where wind > 12'

# Prints a question's true answer, going by the script `sea`.
true_answer() {
  awk -F '[ =]' -v question="$1" '
    { sum += $5; if ($5 > top) top = $5; if ($7 > 12) { windy_sum += $5; windy++ } }
    END {
      if (question == "sum power") truth = sum
      else if (question == "max power") truth = top
      else if (question == "avg power") truth = sum / NR
      else if (question == "avg power where wind > 12") truth = windy_sum / windy
      else exit 1
      printf "%.6f", truth
    }' sea
}

# Usage: check QUESTION exit=CODE [within=WIDTH] [budget=N] [skip=FILE] [seconds=LIMIT]
#
# Asks a fresh copy of the database `loaded`, and leaves the answer in `out`. FILE has the turbines
# to skip, one to a line.
check() (
  question=$1 within= budget= skip=/dev/null seconds=60
  shift
  for setting; do
    case $setting in
      exit=*) expected=${setting#*=} ;;
      within=*) within=${setting#*=} ;;
      budget=*) budget=${setting#*=} ;;
      skip=*) skip=${setting#*=} ;;
      seconds=*) seconds=${setting#*=} ;;
      *) echo "check doesn't take $setting"; exit 1 ;;
    esac
  done

  rm -rf db
  cp -R loaded db
  options="${within:+--within $within} ${budget:+--budget $budget}"

  # A long list doesn't fit in one argument.
  skips=$(awk '{ printf "%s%s", NR % 10000 == 1 ? " --skip " : ",", $1 }' "$skip")
  code=0
  (ulimit -t "$seconds" && "$PROGRAM" db ask "$question" $options $skips --script sea > out) \
    || code=$?
  [ "$code" = "$expected" ] || { echo "$question $*: exit code $code"; exit 1; }

  truth=$(true_answer "$question")
  sed 's/\.\./ /' out | awk -v truth="$truth" -v within="$within" -v budget="$budget" \
    -v skip="$skip" -v code="$code" '
    # A call to a skipped turbine counts as a repeat.
    BEGIN { while ((getline name < skip) > 0) called[name] = 1 }
    $1 == "called" { spent += $4; if (called[$2]++) repeats++ }
    $1 == "range:" { is_inside = $2 <= truth + 0 && truth + 0 <= $3 }
    $1 == "width:" { is_met = $2 <= within + 0 }
    $1 == "cost:" { cost = $2 }
    $1 == "budget:" { left = $2 }
    END {
      is_told = within == "" ? left == budget - spent : is_met == (code == 0)
      is_afforded = budget == "" || spent <= budget + 0
      exit !(is_inside && is_told && is_afforded && cost == spent && !repeats)
    }
  ' || { echo "$question $*: the truth is $truth, but got:"; tail -4 out | cut -c 1-200; exit 1; }
)

# The last question's own cost is budget enough for the same calls and output.
check_again_for_its_cost() {
  mv out unlimited
  check "$@" budget="$(awk '$1 == "cost:" { print $2 }' unlimited)"
  cmp out unlimited
}

drawn_fleet() {
  awk 'BEGIN {
    srand(1)
    for (i = 0; i < 100000; i++) {
      power = int(rand() * 8000); width = 50 + int(rand() * 350); wind = 3 + int(rand() * 18)
      printf "T%d cost=%d power=%d..%d wind=%d..%d\n",
        i, 1 + int(rand() * 20), power, power + width, wind, wind + 4 > "fleet"
      printf "0 T%d %s power=%d wind=%d\n",
        i, i % 10 ? "up" : "down", power + int(rand() * width), wind + int(rand() * 5) > "sea"
    }
  }'
  "$PROGRAM" loaded load fleet > /dev/null

  check 'sum power' exit=0 within=5000000
  check_again_for_its_cost 'sum power' exit=0 within=5000000
  check 'sum power' exit=3 within=1000000
  check 'max power' exit=0 within=100
  check "$windy" exit=0 within=300
  check_again_for_its_cost "$windy" exit=0 within=300
  check "$windy" exit=3 within=0

  check 'sum power' exit=4 within=5000000 budget=600000
  check "$windy" exit=4 within=300 budget=100000
  check 'sum power' exit=0 budget=300000
  check 'max power' exit=0 budget=100
  check "$windy" exit=0 budget=300000

  # The 10,000 that are down are skipped, so every call is answered.
  awk '$3 == "down" { print $2 }' sea > down
  check 'sum power' exit=0 within=5000000 skip=down
  [ "$(grep -c -e 'no answer' -e '^warning' out)" = 0 ]
  check_again_for_its_cost 'sum power' exit=0 within=5000000 skip=down
  check 'sum power' exit=3 within=1000000 skip=down
  grep -q '^cost: 0 for 0 calls$' out
  check 'max power' exit=0 budget=100 skip=down
  check "$windy" exit=0 within=300 skip=down

  # All the undecided turbines are skipped. Just under the narrowest width, no budget would help. At
  # that width one might, and without one, calls go on until the replies rule it out.
  awk -F '[ =.]' '$9 > 8 && $9 <= 12 { print $1 }' fleet > undecided
  check "$windy" exit=3 within=0 skip=undecided
  narrowest=$(tail -1 out | awk '{ print $NF }')
  just_under=$(awk "BEGIN { printf \"%.3f\", $narrowest - 0.001 }")
  check "$windy" exit=3 within="$just_under" budget=0 skip=undecided
  check "$windy" exit=4 within="$narrowest" budget=0 skip=undecided
  check "$windy" exit=3 within="$narrowest" skip=undecided

  for n in 1 2 3 4 5 6; do "$PROGRAM" db remove "T$n" > /dev/null & done
  wait
  [ "$("$PROGRAM" db show | grep -c '^T')" = 99994 ]
}

# One turbine is sure to pass the filter, and all the others turn out to fail it. As the highest are
# ruled out, the next ones take their place in the highest average.
calm_day() {
  awk 'BEGIN {
    print "T0 cost=1 power=0..0 wind=13..15" > "fleet"
    print "0 T0 up power=0 wind=14" > "sea"
    for (i = 1; i < 100000; i++) {
      power = sprintf("%.3f", 1e12 * 0.9997 ^ i)
      printf "T%d cost=1 power=%s..%s wind=9..13\n", i, power, power > "fleet"
      printf "0 T%d up power=%s wind=11\n", i, power > "sea"
    }
  }'
  "$PROGRAM" loaded load fleet > /dev/null

  check "$windy" exit=0 within=0 seconds=15
  check "$windy" exit=0 budget=1000000000000000 seconds=15
}

# The turbine that's the best value is too dear, and all the others but the last are down. That
# mustn't take a round for each.
large_outage() {
  awk 'BEGIN {
    print "T0 cost=1000000000 power=0..100000000000" > "fleet"
    print "0 T0 up power=5" > "sea"
    for (i = 1; i < 100000; i++) {
      printf "T%d cost=%d power=0..1\n", i, i < 99999 ? 1 : 2 > "fleet"
      printf "0 T%d %s power=1\n", i, i < 99999 ? "down" : "up" > "sea"
    }
  }'
  "$PROGRAM" loaded load fleet > /dev/null

  check 'sum power' exit=0 within=100000099998 budget=200000 seconds=15
}

# All but two turbines are down, and the cheaper of those two is enough.
small_outage() {
  awk 'BEGIN {
    print "NEAR cost=2 power=0..100\nFAR cost=1000 power=0..200000" > "fleet"
    print "0 NEAR up power=50\n0 FAR up power=50" > "sea"
    for (i = 0; i < 998; i++) {
      printf "T%d cost=1 power=0..100\n", i > "fleet"
      printf "0 T%d down power=50\n", i > "sea"
    }
  }'
  rm -rf loaded
  "$PROGRAM" loaded load fleet > /dev/null

  check 'sum power' exit=0 within=299800 seconds=15
  grep -q '^cost: 1000 for 999 calls$' out
  check 'avg power' exit=0 within=299.8 seconds=15
  grep -q '^cost: 1000 for 999 calls$' out
}

drawn_fleet
calm_day
large_outage
small_outage
