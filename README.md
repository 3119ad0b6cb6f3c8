# Featured listing exposure

A classifieds site's featured strip draws ads by weight, one after another without repeats, so an ad
with three times the weight gets less than three times the exposure. This command computes each ad's
exact chances, lists the promises that are broken, and searches for weights that keep them, either
for the whole site or for each category.

## Running it

    stet build
    tmp/main check examples/site.json
    tmp/main check examples/site.json --exact
    tmp/main search examples/site.json --max 20
    tmp/main plan examples/site.json --max 20
    tmp/main plan examples/site.json --max 20 --first-ad
    tmp/main plan examples/site.json --max 20 --json > planned.json

`check` shows every category, and then lists the broken promises:

    Autos: 4 of 4 slots filled
      tier    weight  ads   appears  exposure
      básico       1  120   1.6129%   0.9395%
      plata        3   14   4.7861%   2.7959%
      oro          5    6  23.2397%  20.5176%
      BROKEN: plata gets 2.9756x the exposure of básico (3x promised)
      kept:   oro gets 21.8367x the exposure of básico (5x promised)

**Appears** is one ad's chance of being on the strip. **Exposure** is its chance of being seen there,
which counts each slot by its visibility. Decimals are rounded down, and `--exact` shows fractions.

`search` tries whole-number weights from `--min` (1 by default) to `--max`. It proposes the set that
keeps every promise in every category with the least total change from today's. If there's none, it
names the categories that can't be satisfied even alone. Those usually have too few ads: where every
ad is always on the strip, little is left for a weight to change. It proposes only shared weights. A
category's own weights stay fixed, even outside the range, and so does its length.

`plan` takes each category alone. It picks the longest strip, from the category's present length down
to `--min-slots` (1 by default), on which some weights from `--min` to `--max` keep all its promises.
A strip that's already shorter than that is tried only as it is. It then picks the weights that are
nearest to those that the category uses today. If nothing will do, the category stays as it is.

A tier is **paid** if it's the `tier` of any promise. A shorter strip won't do if a paid tier's ads have
some exposure on the category's present strip and none on the shorter one. An unpaid tier may be hidden.

    Categories to change: 2 of 4
      Autos: 3 slots, básico 1, plata 4 (was 3), oro 6 (was 5)
      Botes: 1 slot (was 3), básico 1, plata 3, oro 5
    Categories with no plan: 1 of 4
      Arte

The `check` report of the planned site follows, in fractions with `--exact`. If any category has no
plan, the last line says so again:

    Categories with no plan: 1 of 4 (listed above)

With `--json`, it prints only the planned site's file, and the list of categories with no plan goes to
standard error. That file has each decimal to all its places, and leaves out ad counts of 0.

A promise doesn't apply while one of its tiers has no ads, so the first sale there can break it. With
`--first-ad`, a category's settings have to keep its promises and hide no paid tier, both today and
after any one of its empty tiers gets one ad. If none do, it has no plan. The report and the JSON still
have the real counts. It looks only one ad ahead, and only in tiers that have none. A second ad, first
ads in two tiers, or one more in a tier that has some can still break a promise, so plan again when the
counts change.

Planning never gives slots back, since a file can't say whether you or a plan shortened a strip. A
category that was cut to 3 slots stays at 3 in the planned file, however many ads it gains. So keep
the original file, and when the counts change, put the new counts in that and plan from it.

The exit code is 0 if the promises are kept, weights are found or every category has a plan, and 1 if
not. It's 2 for bad input and 3 if the output couldn't be written. A closed pipe, as with `| head`,
ends it quietly with 141. The file name `-` reads standard input.

## The site's file

It's JSON, like [examples/site.json](examples/site.json), with four lists:

| List | Each item has |
|-|-|
| `tiers` | A `name`, and a whole `weight` of at least 1. |
| `promises` (optional) | `tier`, `times` and `versus`: an ad of `tier` gets at least `times` the exposure of an ad of `versus`. `times` has up to 9 decimal places. |
| `slots` | `visibility`, the share of page views in which the slot is seen, from 0 to 1 with up to 18 places (1 by default). `reserved_for`, an optional list of tiers. |
| `categories` | A `name`, and `ads`, the count for each tier. A tier that's left out has none. |

A category may have two more fields:

- `weights`, such as `{"oro": 9}`: whole numbers from 1. A tier that's left out uses the shared weight.
- `slots`, a whole number from 1 to the site's number of slots. Its strip is only that many, the first
  listed, with their visibility and reservations.

Slots are drawn in the order that they're listed. A reserved slot draws among its tiers' ads, and is
opened to all the others if those have run out.

## Speed

The time depends on the tiers and slots, and hardly on the number of ads. With 4 tiers and 12 slots,
checking 1,000 categories takes about 3 seconds. One category with 5 tiers and 40 slots takes about 5.
Large weights make longer fractions: with weights such as 3001 and 5003, that one category takes
over 6 minutes and 7 GB.

`search` rules out many sets at once, so the width of the range usually matters little. With 4 tiers,
12 slots and 1,000 categories, 600 of them too small to satisfy, it takes about 2 seconds at
`--max 30` or `--max 1000`. When it finds weights, it takes at least twice as long as `check`.

A promise that's only just out of reach is refused at once, at any `--max`. Where each tier is promised
a multiple of the one below and that leaves no slack, the time grows with the digits of `--max`. On up
to 12 slots, one such category with 3 tiers takes about 0.1 seconds at `--max 1000000`, and up to 4 at
10^18. With 4 tiers it takes up to 4 seconds at `--max 1000000`, and with 5 up to 20 at `--max 5000`.

The time still grows with the range itself in these cases, so start with a small one:

- Two promises pin a multiple from both sides, as "oro 2x básico" and "básico 0.5x oro" do, and a third
  tier's weight also moves it. With 3 tiers and 8 slots, one category takes 3 seconds at `--max 300`,
  and four times as long each time that doubles. More tiers make it worse.
- The only weights that will do are far from today's and barely keep the promises. The time then grows
  with how far they are. Finding 10, 23 and 46396 from 1, 3 and 5 took 2 seconds.
- There are many tiers. With 8, and a category that has hardly more ads than slots, `--max 30` can take
  over 4 minutes.

`plan` runs that search for each category and length, on all cores. On four, 300 categories with 3
tiers, 8 slots and `--max 50` take about 0.1 seconds. Promises that pin a multiple from both sides, or
that just contradict each other, have taken up to 13. With 4 tiers and 12 slots, 1,000 busy categories
take about 7 seconds. `--first-ad` usually takes up to about twice as long, though with `--max 1000` and
promises that cap a tier it has taken 12 times as long.

## What's proved and what's tested

The proofs compare the program with [src/drawing.stet](src/drawing.stet), a short definition of the
draw that follows each single ad. They cover any number of tiers, slots and ads, in every run that
finishes. They start from the site as it was read, and don't show that a run won't panic. They go by
each category's own weights and strip, as [src/site.stet](src/site.stet) defines them.

Two limits apply to all that follows:

- "Keeps every promise" means that none is broken. A promise doesn't apply where either of its tiers
  has no ads, and it's kept if its buyers are seen and the other tier never is. So a plan that keeps
  every promise may hide an unpaid tier altogether.
- The proofs cover the chances, verdicts and settings that the program works out. How it prints them
  is mostly only tested.

Proved about the chances:

- Each ad's chance of appearing, and its exposure, are exactly those of drawing ads by weight, one
  after another, with each slot counted by its visibility.
- Ads of the same tier and category get equal chances.
- A reserved slot goes only to its tiers while any of them has an ad left.
- An ad is only drawn from those that aren't on the page yet. No ad's chance of appearing is above
  100%, and none is seen more often than it appears.
- The chances of a category's ads add up to exactly the number of filled slots, which is the smaller
  of the number of slots and the number of ads.

Proved about what `check` says:

- A promise is called kept just when buyers are seen and truly get at least the promised multiple,
  with no rounding.
- The list of broken promises has one line for each that's broken in each category, and no others.
- The report ends with "Every promise is kept." just when some promise applies and none is broken.
- If a report's exit code is 0 or 1, all of its standard output was printed. It's 1 just when `check`
  finds a broken promise, `search` finds no weights, or `plan` finds a category with no plan.

Proved about `search`:

- Proposed weights are in the range and keep every promise. That's because they're checked by the
  exact chances on every run, and the search can't skip that check.
- If you're told that no weights in the range will do, none will.
- Of the weights in the range that keep every promise, the answer has the least total change from
  today's. Ties go to the lower weight for the earlier tier.
- The categories that it finds to be in the way are just those that can't be satisfied even alone.

Proved about `plan`:

- A category with a plan has every tier's weight in the range, and keeps every promise exactly.
- With `--first-ad`, a plan also has to keep them when any one empty tier gets one ad. That doesn't
  cover a promise whose two tiers are both empty. Without the option, only today's ads count.
- If a paid tier's ads have any exposure in a category today, they have some by the planned weights and
  strip. With `--first-ad`, that also holds when any one empty tier gets one ad. Settings that would
  hide a paid tier don't count as a plan below.
- A strip is never lengthened, or cut below `--min-slots`. It's cut no further than it must be to get
  a plan.
- No other plan on that strip has less total change from the weights that the category uses today.
  Ties go to the lower weight for the earlier tier.
- The categories that are listed as having no plan are just those for which none exists within the
  limits. They stay as they are, and so do the shared weights, promises, slots, names and ad counts.
- The report has the check of the planned site, with its real ad counts. It ends there if every
  category has a plan. If not, it ends with "(listed above)", and never with "Every promise is kept."

Checked on every run:

- The divisions that share out a chance leave no remainder. The proofs about chances rest on this, so
  a mistake there would stop the program and not give a wrong figure.
- What `plan --json` prints reads back as exactly the planned site, so checking it gives the report
  that the plan showed.

Only tested:

- That a search or a plan finishes, and how soon.
- The definition of the draw is the one that's meant. The program matches two models that share
  no code with it, one on small sites and one with up to 10 tiers or 40 slots.
- Reading the file and the options.
- That `search` prints the weights that it found, or the categories that are in the way.
- The list of categories to change, with their new settings, and that only those get new fields in
  the JSON.
- The counts in the last line of a plan that leaves categories out.
- That the "no plan" part reaches standard error with `--json`.
- The wording of each line, the tables and the lines under them, the multiples that are shown, and
  rounding. The whole output of `check` is compared with a model's.
