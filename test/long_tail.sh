#!/bin/sh
# Runs the built program, $PROGRAM, on a site like a real one: a few busy categories, and a long
# tail of small ones that no weights can satisfy.
. "$(dirname "$0")/expect.sh"
. "$(dirname "$0")/sites.sh"

for n in $(seq 400); do
  category "c$n" basic $((4000 / n)) silver $((800 / n + n % 3)) gold $((400 / n + n % 2)) \
    top $((200 / n + n % 5))
done | four_tier_site '"top"' > site.json

expect_exit 1 timeout 30 "$PROGRAM" search site.json --max 30

# Trying each of the 810,000 sets for each category gives this same list, from c180 to c400.
expect_lines 186 '  c[0-9]*'
expect_equal "$(cksum < out)" "2325950768 1394"
