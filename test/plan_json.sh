#!/bin/sh
# Gives a large planned site back to the built program, $PROGRAM, which should find it as planned.
. "$(dirname "$0")/expect.sh"
. "$(dirname "$0")/sites.sh"

dwindling_categories | three_tier_site "$usual_promises" > site.json
expect_exit 0 "$PROGRAM" plan site.json --max 50 --json
mv out planned.json

# A plan's report lists its changes, and has the planned site's check after the first blank line.
expect_exit 0 "$PROGRAM" plan site.json --max 50
sed '1,/^$/d' out > shown
expect_exit 0 "$PROGRAM" check planned.json
cmp shown out

expect_exit 0 "$PROGRAM" search planned.json --max 50
expect_equal "$(head -n 1 out)" "Today's weights need no change."
