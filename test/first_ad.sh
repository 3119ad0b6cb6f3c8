#!/bin/sh
# Plans 300 categories with the built program, $PROGRAM, and then sells an ad in each empty tier.
# Only the plan that was made with --first-ad should still keep its promises.
. "$(dirname "$0")/expect.sh"
. "$(dirname "$0")/sites.sh"

# A third of the categories have no silver ad, and a quarter have no gold one.
for n in $(seq 300); do
  category "c$n" basic $((301 - n)) silver $((n > 200 ? 0 : 1 + 200 / n)) \
    gold $((n % 4 == 0 ? 0 : 1 + n % 4))
done | three_tier_site "$usual_promises" > site.json

expect_exit 0 timeout 10 "$PROGRAM" plan site.json --max 50 --first-ad --json
mv out ready.json
expect_exit 0 "$PROGRAM" check ready.json

expect_exit 0 "$PROGRAM" plan site.json --max 50 --json
mv out unready.json

# Prints the planned site $1 with one ad of the tier $2 in each category that has none. `plan --json`
# puts each count on its own line and leaves out those of 0. So if a category's "ads" close without
# naming the tier, this adds it.
after_first_sale() {
  awk -v tier="\"$2\":" '
    $1 == "\"ads\":"   { is_missing = 1 }
    $1 == tier         { is_missing = 0 }
    /}/ && is_missing  { print ",", tier, 1; is_missing = 0 }
                       { print }
  ' "$1"
}

for tier in silver gold; do
  after_first_sale ready.json "$tier" > sold.json
  expect_exit 0 "$PROGRAM" check sold.json
  expect_equal "$(tail -n 1 out)" "Every promise is kept."

  after_first_sale unready.json "$tier" > sold.json
  expect_exit 1 "$PROGRAM" check sold.json
  expect_lines 1 'Broken promises (.*):'
done
