# Featured listing exposure

A classifieds site's featured strip draws ads by weight, one after another without repeats, so an ad
with three times the weight gets less than three times the exposure. This command computes each ad's
exact chances, lists the promises that are broken, and searches for weights that keep them.

## Running it

    stet build
    tmp/main check examples/site.json
    tmp/main check examples/site.json --exact
    tmp/main search examples/site.json --max 20

`check` shows every category, and then lists the broken promises:

    Autos: 4 of 4 slots filled
      tier    weight  ads   appears  exposure
      básico       1  120   1.6129%   0.9395%
      plata        3   14   4.7861%   2.7959%
      oro          5    6  23.2397%  20.5176%
      BROKEN: plata gets 2.9756x the exposure of básico (3x promised)
      kept:   oro gets 21.8367x the exposure of básico (5x promised)

**Appears** is one ad's chance of being on the strip. **Exposure** is its chance of being seen there,
which counts each slot by its visibility. Decimals are rounded down, and `--exact` shows fractions.

`search` tries whole-number weights from `--min` (1 by default) to `--max`. It proposes the set that
keeps every promise in every category with the least total change from today's. If there's none, it
names the categories that can't be satisfied even alone. Those usually have too few ads: where every
ad is always on the strip, little is left for a weight to change.

The exit code is 0 if the promises are kept or weights are found, 1 if not, 2 for bad input and 3 if
the output couldn't be written. A closed pipe, as with `| head`, ends it quietly with 141. The file
name `-` reads standard input.

## The site's file

It's JSON, like [examples/site.json](examples/site.json), with four lists:

| List | Each item has |
|-|-|
| `tiers` | A `name`, and a whole `weight` of at least 1. |
| `promises` (optional) | `tier`, `times` and `versus`: an ad of `tier` gets at least `times` the exposure of an ad of `versus`. `times` has up to 9 decimal places. |
| `slots` | `visibility`, the share of page views in which the slot is seen, from 0 to 1 with up to 18 places (1 by default). `reserved_for`, an optional list of tiers. |
| `categories` | A `name`, and `ads`, the count for each tier. A tier that's left out has none. |

Slots are drawn in the order that they're listed. A reserved slot draws among its tiers' ads, and is
opened to all the others if those have run out.

## Speed

The time depends on the tiers and slots, and hardly on the number of ads. With 4 tiers and 12 slots,
checking 1,000 categories takes about 3 seconds. One category with 5 tiers and 40 slots takes about 5.
Large weights make longer fractions: with weights such as 3001 and 5003, that one category takes
over 6 minutes and 7 GB.

`search` rules out many sets at once, so the width of the range usually matters little. With 4 tiers,
12 slots and 1,000 categories, 600 of them too small to satisfy, it takes about 2 seconds at
`--max 30` or `--max 1000`. When it finds weights, it takes at least twice as long as `check`.

It can still be slow where promises cap a tier as well as favor it, or where there are many tiers.
With 8 tiers and a category that has hardly more ads than slots, `--max 30` takes over 4 minutes.
Then start with a small range.

## What's proved and what's tested

The proofs compare the program with [src/drawing.stet](src/drawing.stet), a short definition of the
draw that follows each single ad. They cover any number of tiers, slots and ads, in every run that
finishes. They start from the site as it was read, and don't show that a run won't panic.

Proved about the chances:

- Each ad's chance of appearing, and its exposure, are exactly those of drawing ads by weight, one
  after another, with each slot counted by its visibility.
- Ads of the same tier and category get equal chances.
- A reserved slot goes only to its tiers while any of them has an ad left.
- An ad is only drawn from those that aren't on the page yet. No ad's chance of appearing is above
  100%, and none is seen more often than it appears.
- The chances of a category's ads add up to exactly the number of filled slots, which is the smaller
  of the number of slots and the number of ads.

Proved about what `check` says:

- A promise is called kept just when buyers are seen and truly get at least the promised multiple,
  with no rounding.
- The list of broken promises has one line for each that's broken in each category, and no others.
- The report ends with "Every promise is kept." just when some promise applies and none is broken.
- If a report's exit code is 0 or 1, all of it was printed. It's 1 just when a promise is broken, or
  when `search` found no weights.

Proved about `search`:

- Proposed weights are in the range and keep every promise. That's because they're checked by the
  exact chances on every run, and the search can't skip that check.
- If you're told that no weights in the range will do, none will.
- No set that keeps every promise is nearer to today's than the answer, and ties go to the lower
  weight for the earlier tier.
- The categories that are named as standing in the way are just those that can't be satisfied alone.

Checked on every run:

- The divisions that share out a chance leave no remainder. The proofs about chances rest on this, so
  a mistake there would stop the program and not give a wrong figure.

Only tested:

- That a search finishes, and how soon.
- The definition of the draw is the one that's meant. The program matches two models that share
  no code with it, one on small sites and one with up to 10 tiers or 40 slots.
- Reading the file and the options.
- The wording of each line, the tables and the lines under them, the multiples that are shown, and
  rounding. The whole output of `check` is compared with a model's.
