#!/bin/sh
# Tests the output and exit codes of the built program, $PROGRAM.
. "$(dirname "$0")/expect.sh"

cat > site.json <<'END'
{"tiers": [{"name": "basic", "weight": 1}, {"name": "gold", "weight": 3}],
 "promises": [{"tier": "gold", "times": 3, "versus": "basic"}],
 "slots": [{"visibility": 1}, {"visibility": 0.5}],
 "categories": [{"name": "Pets", "ads": {"basic": 2, "gold": 1}}]}
END

expect_exit 1 "$PROGRAM" check site.json
expect_text out 'Pets: gold gets 2.0000x the exposure of basic (3x promised)'

sed 's/"times": 3/"times": 2.9/' site.json > modest.json
expect_exit 0 "$PROGRAM" search - --max 9 < modest.json
expect_text out 'kept:   gold gets 2.9090x the exposure of basic (2.9x promised)'

expect_exit 0 "$PROGRAM" plan site.json --max 8 --json
mv out planned.json
expect_exit 0 "$PROGRAM" check planned.json
expect_text out 'Pets: 1 of 1 slot filled'

expect_exit 1 "$PROGRAM" plan site.json --max 2 --json
expect_text err 'Categories with no plan: 1 of 1'
expect_exit 3 sh -c '"$PROGRAM" plan site.json --max 2 --json > /dev/full'
expect_exit 3 sh -c '"$PROGRAM" plan site.json --max 2 --json 2> /dev/full'

expect_exit 2 "$PROGRAM" check missing
expect_text err 'no such file or folder'

expect_exit 3 sh -c '"$PROGRAM" check site.json > /dev/full'
expect_text err 'the output is incomplete'

expect_exit 0 "$PROGRAM" --help
expect_text out usage
