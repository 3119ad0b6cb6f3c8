# Notes

## Open questions about the spec

- **Is a promise a floor?** "Five times the exposure" is read as "at least five times", in every
  category. Giving more doesn't break it. An exact multiple is almost never possible.
- **What is a slot reserved for?** It's taken to be for one or more tiers, whose ads compete for it
  by weight. Those ads compete for the open slots too.
- **What if those tiers have no ad left?** The slot is opened to all the other ads, and doesn't stay
  empty. So every page of a category fills the same number of slots.
- **Are reserved slots drawn first?** Only if they're listed first. Slots are drawn in the order of
  the file, and that can decide a verdict. Take one gold ad of weight 5, three basic ads of weight 1,
  a gold slot and an open slot with visibility 0.2. Gold gets 15x if its slot is listed first, and
  2.1428x if it's second, since the open slot often takes the only gold ad. The alternative is to
  draw reserved slots first, wherever they're listed.
- **Does a promise bind where the other tier has no ads?** It's taken not to. So in a category with
  no basic ads, gold can get a ninth of silver's exposure and nothing is listed, unless the file also
  has a promise of gold against silver. The alternative is to compare with one imagined basic ad.
- **Should a multiple be shown to as many places as its promise?** It's always rounded down to four,
  so a line can read "kept: gold gets 2.9090x … (2.90909x promised)". The verdict is exact.
- **Which weights are best, if several sets keep the promises?** The set that's nearest to today's.

## Rules that must always hold

1. No ad fills two slots on one page, so no ad's chance is above 100%.
2. The chances of a category's ads add up to exactly the number of filled slots.
3. Ads in the same tier and category get equal chances.
4. The chances are exactly those of drawing ads by weight, one after another.
5. A promise is never called kept when buyers get less than it says, however slightly, or are never
   seen at all.
6. Proposed weights are in the range that I asked for, and keep every promise when checked exactly.
7. If I'm told that no weights in the range will do, none will.
8. A reserved slot goes only to its tiers while any of them has an ad left.
9. Every broken promise is listed. While there's one, `check` never ends with "Every promise is
   kept." or exits with 0.

## Other rules that a user would notice

- Every category has the same strip, and all of them share one set of weights.
- A promise doesn't apply in a category where either of its tiers has no ads.
- A promise is kept if its buyers are seen and the other tier never is. It's broken if neither is.
- If two sets of weights are equally near to today's, the one with the lower weight for the earlier
  tier wins.
- Today's weights are only proposed if they're inside the range.
- A number that's above zero but too small for four places is shown as `<0.0001`.
- A file is refused if it has an unknown field or tier, a blank or repeated name, an empty
  `reserved_for`, or a promise that compares a tier with itself. Names have to match exactly.
