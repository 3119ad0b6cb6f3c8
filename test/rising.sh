#!/bin/sh
# Runs the built program, $PROGRAM, on a site where each category needs a little more change than
# the one before it, since more gold ads share its reserved slot.
. "$(dirname "$0")/expect.sh"

{
  cat <<'END'
{"tiers": [{"name": "basic", "weight": 1000}, {"name": "bronze", "weight": 2000},
           {"name": "silver", "weight": 3000}, {"name": "gold", "weight": 3000}],
 "promises": [{"tier": "gold", "times": 5, "versus": "basic"}],
 "slots": [{"reserved_for": ["gold"]}, {}, {}, {}, {}, {}, {}, {}, {}, {}, {}, {}],
 "categories": [
END
  for n in $(seq 1000); do
    [ "$n" = 1 ] || echo ,
    echo "{\"name\": \"c$n\", \"ads\": {\"basic\": 1000, \"bronze\": 20, \"silver\": 30,"
    echo " \"gold\": $((49 + n))}}"
  done
  echo "]}"
} > site.json

# The search takes about 7 times as long as a check, so a slow machine gets more time.
start=$(date +%s%N)
expect_exit 1 "$PROGRAM" check site.json
limit=$((($(date +%s%N) - start) * 25 / 1000000000))
[ "$limit" -ge 30 ] || limit=30

expect_exit 0 timeout "$limit" "$PROGRAM" search site.json --max 10000
expect_lines 1 '  basic  *1000  *665'
