#!/bin/sh
# Plans 300 categories on equally visible slots, with the built program, $PROGRAM. Many of them have
# a length on which a promise is just out of reach, or on which the promises leave no slack.
. "$(dirname "$0")/expect.sh"
. "$(dirname "$0")/sites.sh"

# Tries each command on a site with the promises $1 and the first slot $2.
try_each_command() {
  for n in $(seq 300); do
    category "c$n" basic $((8 + n / 6)) silver $((1 + n % 5)) gold $((n % 3))
  done | site "$(tiers basic 100 silver 300 gold 500)" "$1" "$2, $eleven_plain_slots" > site.json

  for max in 5000 1000000; do
    expect_exit 0 timeout 60 "$PROGRAM" plan site.json --max "$max"
    expect_exit 0 timeout 60 "$PROGRAM" plan site.json --max "$max" --first-ad
    expect_exit 1 timeout 60 "$PROGRAM" search site.json --max "$max"
  done
}

try_each_command "$usual_promises" '{}'
try_each_command "$(promises silver 2 basic gold 2 silver)" '{"reserved_for": ["gold"]}'
