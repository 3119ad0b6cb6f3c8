#!/bin/sh
# Plans 300 categories on equally visible slots, with the built program, $PROGRAM. Many of them have
# a length on which a promise is just out of reach, or on which the promises leave no slack.
set -eu

# Prints a site with the promises $1 and the first slot $2.
site() {
  cat <<END_OF_HEAD
{"tiers": [{"name": "basic", "weight": 100}, {"name": "silver", "weight": 300},
           {"name": "gold", "weight": 500}],
 "promises": [$1],
 "slots": [$2, {}, {}, {}, {}, {}, {}, {}, {}, {}, {}, {}],
 "categories": [
END_OF_HEAD
  for n in $(seq 300); do
    [ "$n" = 1 ] || echo ,
    echo "{\"name\": \"c$n\", \"ads\": {\"basic\": $((8 + n / 6)), \"silver\": $((1 + n % 5)),"
    echo " \"gold\": $((n % 3))}}"
  done
  echo "]}"
}

# Checks that the command $2 ends in time with the exit code $1, at each of two ranges.
expect_promptly() {
  for max in 5000 1000000; do
    code=0
    timeout 60 "$PROGRAM" $2 site.json --max "$max" > out || code=$?
    [ "$code" = "$1" ] || { echo "$2 --max $max: expected exit code $1, but got $code"; exit 1; }
  done
}

try_each_command() {
  expect_promptly 0 plan
  expect_promptly 0 'plan --first-ad'
  expect_promptly 1 search
}

site '{"tier": "silver", "times": 3, "versus": "basic"},
      {"tier": "gold", "times": 5, "versus": "basic"}' '{}' > site.json
try_each_command

site '{"tier": "silver", "times": 2, "versus": "basic"},
      {"tier": "gold", "times": 2, "versus": "silver"}' '{"reserved_for": ["gold"]}' > site.json
try_each_command
