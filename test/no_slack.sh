#!/bin/sh
# Plans 300 categories on equally visible slots, with the built program, $PROGRAM. Many of them have
# a length on which a promise is just out of reach, or on which the promises leave no slack.
. "$(dirname "$0")/expect.sh"

# Prints a site with the promises $1 and the first slot $2.
site() {
  cat <<END_OF_HEAD
{"tiers": [{"name": "basic", "weight": 100}, {"name": "silver", "weight": 300},
           {"name": "gold", "weight": 500}],
 "promises": [$1],
 "slots": [$2, {}, {}, {}, {}, {}, {}, {}, {}, {}, {}, {}],
 "categories": [
END_OF_HEAD
  for n in $(seq 300); do
    [ "$n" = 1 ] || echo ,
    echo "{\"name\": \"c$n\", \"ads\": {\"basic\": $((8 + n / 6)), \"silver\": $((1 + n % 5)),"
    echo " \"gold\": $((n % 3))}}"
  done
  echo "]}"
}

try_each_command() {
  for max in 5000 1000000; do
    expect_exit 0 timeout 60 "$PROGRAM" plan site.json --max "$max"
    expect_exit 0 timeout 60 "$PROGRAM" plan site.json --max "$max" --first-ad
    expect_exit 1 timeout 60 "$PROGRAM" search site.json --max "$max"
  done
}

site '{"tier": "silver", "times": 3, "versus": "basic"},
      {"tier": "gold", "times": 5, "versus": "basic"}' '{}' > site.json
try_each_command

site '{"tier": "silver", "times": 2, "versus": "basic"},
      {"tier": "gold", "times": 2, "versus": "silver"}' '{"reserved_for": ["gold"]}' > site.json
try_each_command
