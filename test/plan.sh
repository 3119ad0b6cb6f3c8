#!/bin/sh
# Plans 300 categories with 3 tiers and 8 slots, with the built program, $PROGRAM.
. "$(dirname "$0")/expect.sh"
. "$(dirname "$0")/sites.sh"

# Checks that every category gets a plan in time.
plan() {
  expect_exit 0 timeout "$1" "$PROGRAM" plan site.json --max 50
  expect_lines 600 '  kept: .*'
}

dwindling_categories | three_tier_site "$usual_promises" > site.json
plan 10
expect_text out 'slots (was 8)'
sed '1,/^$/d' out > shown

expect_exit 0 "$PROGRAM" plan site.json --max 50 --json
mv out planned.json
expect_exit 0 "$PROGRAM" check planned.json
cmp shown out
expect_exit 0 "$PROGRAM" search planned.json --max 50
expect_equal "$(head -n 1 out)" "Today's weights need no change."

# Empty the tiers that have just one ad, and plan for a first one.
sed -E 's/"(silver|gold)": 1([,}])/"\1": 0\2/g' site.json > thin.json
expect_exit 0 timeout 10 "$PROGRAM" plan thin.json --max 50 --first-ad --json
mv out ready.json
expect_exit 0 "$PROGRAM" plan thin.json --max 50 --json
mv out unready.json
expect_exit 0 "$PROGRAM" check ready.json

# Checks the planned site $1 after one sale of the tier $2 in each category that has no such ad.
check_after_first_sale() {
  tr -d ' \n' < "$1" | sed 's/"ads":/\n&/g' |
    sed -E "/^\"ads\":[^}]*\"$2\"/! s/^\"ads\":\{/&\"$2\":1,/" | "$PROGRAM" check - | tail -n 1
}

for tier in silver gold; do
  [ "$(check_after_first_sale ready.json "$tier")" = "Every promise is kept." ]
  check_after_first_sale unready.json "$tier" | grep -q 'x promised)$'
done

# These promises ask for exactly 2x, so longer strips can only be ruled out a few sets at a time.
dwindling_categories | three_tier_site "$(promises gold 2 basic basic 0.5 gold)" > site.json
plan 120
