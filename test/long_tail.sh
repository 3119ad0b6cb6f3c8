#!/bin/sh
# Runs the built program, $PROGRAM, on a site like a real one: a few busy categories, and a long
# tail of small ones that no weights can satisfy.
. "$(dirname "$0")/expect.sh"

{
  cat <<'END'
{"tiers": [{"name": "basic", "weight": 1}, {"name": "silver", "weight": 3},
           {"name": "gold", "weight": 5}, {"name": "top", "weight": 10}],
 "promises": [{"tier": "silver", "times": 3, "versus": "basic"},
              {"tier": "gold", "times": 5, "versus": "basic"},
              {"tier": "top", "times": 10, "versus": "basic"}],
 "slots": [{"reserved_for": ["top"]}, {}, {"visibility": 0.9}, {"visibility": 0.8},
           {"visibility": 0.75}, {"visibility": 0.7}, {"visibility": 0.6}, {"visibility": 0.55},
           {"visibility": 0.5}, {"visibility": 0.4}, {"visibility": 0.35}, {"visibility": 0.3}],
 "categories": [
END
  for n in $(seq 400); do
    [ "$n" = 1 ] || echo ,
    echo "{\"name\": \"c$n\", \"ads\": {\"basic\": $((4000 / n)), \"silver\": $((800 / n + n % 3)),"
    echo " \"gold\": $((400 / n + n % 2)), \"top\": $((200 / n + n % 5))}}"
  done
  echo "]}"
} > site.json

expect_exit 1 timeout 30 "$PROGRAM" search site.json --max 30

# Trying each of the 810,000 sets for each category gives this same list, from c180 to c400.
expect_lines 186 '  c[0-9]*'
expect_equal "$(cksum < out)" "2325950768 1394"
