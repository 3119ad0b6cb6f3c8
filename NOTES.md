# Notes

## Open questions about the spec

None.

## Rules that must always hold

These go by a category's own weights and strip where it has them, and otherwise by the shared weights
and the whole strip.

### Chances

1. The chances are exactly those of drawing ads by weight, one after another.
2. No ad fills two slots on one page, so no ad's chance is above 100%.
3. The chances of a category's ads add up to exactly the number of filled slots.
4. Ads in the same tier and category get equal chances.
5. A reserved slot goes only to its tiers while any of them has an ad left.

### `check`

6. A promise is never called kept when buyers get less than it says, however slightly, or are never
   seen at all.
7. Every broken promise is listed. While there's one, `check` never ends with "Every promise is
   kept." or exits with 0.

### `search`

8. Proposed weights are in the range that I asked for, and keep every promise when checked exactly.
   If I'm told that no weights in the range will do, none will.
9. `search` never changes a category's own weights or length.

### `plan`

10. A plan gives a category weights in the range that keep every promise exactly, and never takes away
    all of a paid tier's exposure there. A tier is paid if it's the `tier` of any promise on the site.
    That holds with today's ads and, only with `--first-ad`, also when any one empty tier gets one ad.
11. No strip is shortened further than rule 10 needs. If I'm told that a category has no plan, no
    settings within my limits meet that rule.
12. `plan` never changes the shared weights, or a category that has no plan.
13. Checking what `plan --json` printed gives just the report that the plan showed. A supposed ad never
    shows up in either.
14. While a category has no plan, the last line of `plan`'s report says so. `--json` has no such line.

## Other rules that a user would notice

- The ads of a tier that has a reserved slot compete for the open slots too.
- Today's weights are only proposed if they're inside the range. So a category that keeps its
  promises with weights outside it is changed by `plan`, or has no plan.
- With `--first-ad`, a category that can't be made ready for a first ad isn't mended, even if `plan`
  alone would mend it. Its report shows only the promises that are broken today.
- `plan` counts a category as changed only if its length or a weight that it uses changes, even that
  of a tier with no ads there. Any other keeps just the `weights` and `slots` that it had.
- `plan --json` exits with 3 if its "no plan" part can't be written to standard error.
- A multiple is rounded down to four places, however many its promise has. So a line can read
  "kept: gold gets 2.9090x … (2.90909x promised)". The verdict is exact.
- A number that's above zero but too small for four places is shown as `<0.0001`.
- A file is refused if it has an unknown field or tier, a blank or repeated name, an empty
  `reserved_for`, or a promise that compares a tier with itself. Names have to match exactly.
- A category's `weights` may be empty, but neither it nor its `slots` may be `null`.
