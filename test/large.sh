#!/bin/sh
# Runs the built program, $PROGRAM, on a large site: four tiers, twelve slots and many categories.
. "$(dirname "$0")/expect.sh"
. "$(dirname "$0")/sites.sh"

busy_categories() {
  for n in $(seq "$1"); do
    category "c$n" basic $((n * 1000)) silver $((20 + n)) gold $((12 + n % 40)) top $((12 + n % 7))
  done
}

busy_categories 1000 | four_tier_site '"gold", "top"' > busy.json
expect_exit 1 "$PROGRAM" check busy.json
expect_lines 1000 '.*: 12 of 12 slots filled'

expect_exit 0 "$PROGRAM" search busy.json --max 30
expect_lines 1 'Every promise is kept\.'
expect_lines 3000 '  kept: .*'

# None of the 160,000 sets can satisfy a category with hardly more ads than slots.
{
  busy_categories 100
  category tiny basic 4 silver 3 gold 3 top 3
} | four_tier_site '"gold", "top"' > tiny.json
expect_exit 1 "$PROGRAM" search tiny.json --max 20
expect_equal "$(cat out)" "No weights from 1 to 20 keep every promise.
These categories can't be satisfied even alone:
  tiny"
