# Notes

## Open questions about the spec

None.

## Rules that must always hold

Rules 1 to 9 go by each category's own weights and strip, where it has them.

1. No ad fills two slots on one page, so no ad's chance is above 100%.
2. The chances of a category's ads add up to exactly the number of filled slots.
3. Ads in the same tier and category get equal chances.
4. The chances are exactly those of drawing ads by weight, one after another.
5. A promise is never called kept when buyers get less than it says, however slightly, or are never
   seen at all.
6. Proposed weights are in the range that I asked for, and keep every promise when checked exactly.
7. If I'm told that no weights in the range will do, none will.
8. A reserved slot goes only to its tiers while any of them has an ad left.
9. Every broken promise is listed. While there's one, `check` never ends with "Every promise is
   kept." or exits with 0.
10. Every category with a plan has weights in the range that keep every promise exactly.
11. Checking what `plan --json` printed gives just the report that the plan showed.
12. No strip is shortened further than it must be.
13. If I'm told that a category has no plan, none exists within my limits.
14. `search` never changes a category's own weights or length. `plan` never changes the shared
    weights, or a category that has no plan.
15. A category with no `weights` or `slots` of its own uses the shared weights and the whole strip,
    so a site without those fields gets the same answers as before they existed.
16. With `--first-ad`, a category that has a plan keeps every promise when any one of its empty tiers
    gets one ad. In rules 12 and 13, only such settings then count.
17. A supposed ad never shows up in the report or the JSON.
18. Without `--first-ad`, no ad is supposed, so every answer is as it was before that option existed.
19. While a category has no plan, the last line of `plan`'s report says so. `--json` has no such line.
20. A plan never takes away all of a paid tier's exposure in a category. A tier is paid if it's the
    `tier` of any promise on the site. With `--first-ad`, that also holds with each supposed ad. In
    rules 12 and 13, only settings that hide no paid tier count.

## Other rules that a user would notice

- A promise is a floor: "five times" means at least five times, in every category.
- A slot is reserved for one or more tiers, whose ads compete for it by weight, and for the open
  slots too. It never stays empty while the category has an ad left.
- Reserved slots are drawn first only if they're listed first, and that can decide a verdict.
- A promise doesn't apply in a category where either of its tiers has no ads.
- A promise is kept if its buyers are seen and the other tier never is. It's broken if neither is.
  So a plan may cut a strip down to its reserved slots, where the unpaid tiers are never seen.
- A tier whose only promise is meant as a cap on another, as in "básico gets 0.2x oro", counts as paid.
- Of the sets of weights that keep the promises, the best is the nearest to today's. If two are
  equally near, the one with the lower weight for the earlier tier wins.
- Today's weights are only proposed if they're inside the range. So a category that keeps its
  promises with weights outside it is changed by `plan`, or has no plan.
- With `--first-ad`, the settings have to keep the promises with the real counts too (rule 10), since
  a first ad can mend a promise as well as break one.
- With `--first-ad`, a category that can't be made ready for a first ad has no plan and stays as it
  is, even if `plan` alone would mend it. Its report shows only the promises that are broken today.
- `plan` counts a category as changed only if its length or a weight that it uses changes, even that
  of a tier with no ads there. Any other keeps just the `weights` and `slots` that it had.
- `plan --json` exits with 3 if its "no plan" part can't be written to standard error.
- A multiple is rounded down to four places, however many its promise has. So a line can read
  "kept: gold gets 2.9090x … (2.90909x promised)". The verdict is exact.
- A number that's above zero but too small for four places is shown as `<0.0001`.
- A file is refused if it has an unknown field or tier, a blank or repeated name, an empty
  `reserved_for`, or a promise that compares a tier with itself. Names have to match exactly.
- A category's `weights` may be empty, but neither it nor its `slots` may be `null`.
