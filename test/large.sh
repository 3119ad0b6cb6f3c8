#!/bin/sh
# Runs the built program, $PROGRAM, on a large site: four tiers, twelve slots and many categories.
. "$(dirname "$0")/expect.sh"

# Prints a site with $1 busy categories. $2 may add others.
site() {
  cat <<'END'
{"tiers": [{"name": "basic", "weight": 1}, {"name": "silver", "weight": 3},
           {"name": "gold", "weight": 5}, {"name": "top", "weight": 10}],
 "promises": [{"tier": "silver", "times": 3, "versus": "basic"},
              {"tier": "gold", "times": 5, "versus": "basic"},
              {"tier": "top", "times": 10, "versus": "basic"}],
 "slots": [{"reserved_for": ["gold", "top"]}, {}, {"visibility": 0.9}, {"visibility": 0.8},
           {"visibility": 0.75}, {"visibility": 0.7}, {"visibility": 0.6}, {"visibility": 0.55},
           {"visibility": 0.5}, {"visibility": 0.4}, {"visibility": 0.35}, {"visibility": 0.3}],
 "categories": [
END
  for n in $(seq "$1"); do
    [ "$n" = 1 ] || echo ,
    echo "{\"name\": \"c$n\", \"ads\": {\"basic\": $((n * 1000)), \"silver\": $((20 + n)),"
    echo " \"gold\": $((12 + n % 40)), \"top\": $((12 + n % 7))}}"
  done
  echo "$2]}"
}

site 1000 '' > busy.json
expect_exit 1 "$PROGRAM" check busy.json
expect_lines 1000 '.*: 12 of 12 slots filled'

expect_exit 0 "$PROGRAM" search busy.json --max 30
expect_lines 1 'Every promise is kept\.'
expect_lines 3000 '  kept: .*'

# None of the 160,000 sets can satisfy a category with hardly more ads than slots.
site 100 ', {"name": "tiny", "ads": {"basic": 4, "silver": 3, "gold": 3, "top": 3}}' > tiny.json
expect_exit 1 "$PROGRAM" search tiny.json --max 20
expect_equal "$(cat out)" "No weights from 1 to 20 keep every promise.
These categories can't be satisfied even alone:
  tiny"
