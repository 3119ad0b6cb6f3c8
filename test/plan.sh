#!/bin/sh
# Plans 300 categories with 3 tiers and 8 slots in good time, with the built program, $PROGRAM.
. "$(dirname "$0")/expect.sh"
. "$(dirname "$0")/sites.sh"

# Checks that every category gets a plan within $1 seconds, under the promises $2.
expect_planned() {
  dwindling_categories | three_tier_site "$2" > site.json
  expect_exit 0 timeout "$1" "$PROGRAM" plan site.json --max 50
  expect_lines 600 '  kept: .*'
}

expect_planned 10 "$usual_promises"
expect_text out 'slots (was 8)'

# These promises ask for exactly 2x, so longer strips can only be ruled out a few sets at a time.
expect_planned 120 "$(promises gold 2 basic basic 0.5 gold)"
