#!/bin/sh
# Runs the built program, $PROGRAM, on a site where each category needs a little more change than
# the one before it, since more gold ads share its reserved slot.
. "$(dirname "$0")/expect.sh"
. "$(dirname "$0")/sites.sh"

for n in $(seq 1000); do
  category "c$n" basic 1000 bronze 20 silver 30 gold $((49 + n))
done | site "$(tiers basic 1000 bronze 2000 silver 3000 gold 3000)" "$(promises gold 5 basic)" \
  "{\"reserved_for\": [\"gold\"]}, $eleven_plain_slots" > site.json

# The search takes about 7 times as long as a check, so a slow machine gets more time.
start=$(date +%s%N)
expect_exit 1 "$PROGRAM" check site.json
limit=$((($(date +%s%N) - start) * 25 / 1000000000))
[ "$limit" -ge 30 ] || limit=30

expect_exit 0 timeout "$limit" "$PROGRAM" search site.json --max 10000
expect_lines 1 '  basic  *1000  *665'
