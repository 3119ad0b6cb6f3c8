# Featured listing exposure

This command tells a classifieds site whether its paid tiers really get the exposure that it promises,
and finds weights that would give it to them.

The site's featured strip draws ads by weight, one after another without repeats. So an ad with three
times the weight usually gets less than three times the exposure, and a promise of "3x" can be false.
You describe the site in a JSON file, and run one of three commands on it:

- `check` computes each ad's exact chances, and lists the promises that are broken.
- `search` looks for one set of weights that keeps every promise in every category.
- `plan` finds each category its own weights, and shortens its strip if it has to.

## Checking a site

Build the program, and check the sample site, which has three tiers, four slots and two categories:

    $ stet build
    $ tmp/main check examples/site.json
    Autos: 4 of 4 slots filled
      tier    weight  ads   appears  exposure
      básico       1  120   1.6129%   0.9395%
      plata        3   14   4.7861%   2.7959%
      oro          5    6  23.2397%  20.5176%
      BROKEN: plata gets 2.9756x the exposure of básico (3x promised)
      kept:   oro gets 21.8367x the exposure of básico (5x promised)

    Mascotas: 4 of 4 slots filled
      tier    weight  ads    appears   exposure
      básico       1   18   11.4351%    6.6215%
      plata        3    3   31.3893%   18.6038%
      oro          5    1  100.0000%  100.0000%
      BROKEN: plata gets 2.8095x the exposure of básico (3x promised)
      kept:   oro gets 15.1021x the exposure of básico (5x promised)

    Broken promises (2 of 4):
      Autos: plata gets 2.9756x the exposure of básico (3x promised)
      Mascotas: plata gets 2.8095x the exposure of básico (3x promised)

**Appears** is one ad's chance of being on the strip. **Exposure** is its chance of being seen there,
which counts each slot by its visibility. Decimals are rounded down. With `--exact`, any of the three
commands shows fractions instead. The file name `-` reads standard input.

The exit code is 0 if the promises are kept, weights are found or every category has a plan, and 1 if
not. It's 2 for bad input and 3 if the output couldn't be written. A closed pipe, as with `| head`,
ends the program quietly with 141.

## Finding weights for the whole site

`search` tries whole-number weights from `--min` (1 by default) to `--max`. Of the sets that keep every
promise in every category, it proposes the nearest, which has the least total change from today's. The
`check` report by those weights follows, and is left out here.

    $ tmp/main search examples/site.json --max 20
    The nearest weights from 1 to 20 that keep every promise:
      tier    today  proposed
      básico      1         1
      plata       3         4
      oro         5         5
    …

It proposes only shared weights. A category's own weights stay fixed, even outside the range, and so
does its length.

If no set will do, it names the categories that can't be satisfied even alone. Those usually have too
few ads: where every ad is always on the strip, little is left for a weight to change.

**The nearest weights can give plata more exposure than oro,** since they only keep the promises that
you list. Take the sample's tiers and promises on four open, fully visible slots, with Autos and a
category of 10 básico ads and 1 plata. `search --max 50` proposes 1, 8 and 6, and in Autos a plata ad
then gets 11.70% while an oro ad gets 8.88%. To prevent that, add a promise that oro gets 1x plata.

## Planning each category

`plan` takes each category alone. It picks the longest strip, from the category's present length down
to `--min-slots` (1 by default), on which some weights from `--min` to `--max` keep all its promises.
A strip that's already shorter than `--min-slots` is tried only as it is. It then picks the weights that
are nearest to those that the category uses today. The `check` report of the planned site follows.

    $ tmp/main plan examples/site.json --max 20
    Categories to change: 2 of 2
      Autos: 4 slots, básico 1, plata 4 (was 3), oro 5
      Mascotas: 4 slots, básico 1, plata 4 (was 3), oro 5
    …

With a narrower range, only shorter strips will do:

    $ tmp/main plan examples/site.json --max 3
    Categories to change: 2 of 2
      Autos: 2 slots (was 4), básico 1, plata 3, oro 3 (was 5)
      Mascotas: 2 slots (was 4), básico 1, plata 3, oro 3 (was 5)
    …

A plan never hides a **paid** tier, which is one that's the `tier` of any promise, even a promise that's
only meant as a cap on another tier. So a shorter strip won't do if a paid tier's ads have some exposure
on the category's present strip and none on the shorter one. An unpaid tier may be hidden.

If nothing will do, the category has no plan and stays as it is. The report lists it, and its last line
says so again. Here the range is too narrow:

    $ tmp/main plan examples/site.json --max 2
    Categories to change: 0 of 2
    Categories with no plan: 2 of 2
      Autos
      Mascotas
    …
    Categories with no plan: 2 of 2 (listed above)

With `--json`, `plan` prints only the planned site's file, and the list of categories with no plan goes
to standard error. That file has each decimal to all its places, and leaves out ad counts of 0.

    $ tmp/main plan examples/site.json --max 20 --json > tmp/planned.json
    $ tmp/main check tmp/planned.json
    …
    Every promise is kept.

Planning never gives slots back, since a file can't say whether you or a plan shortened a strip. A
category that was cut to 3 slots stays at 3 in the planned file, however many ads it gains. So keep
the original file, and when the counts change, put the new counts in that and plan from it.

A promise doesn't apply while one of its tiers has no ads, so the first sale there can break it. With
`--first-ad`, a category's settings have to keep its promises and hide no paid tier, both today and
after any one of its empty tiers gets one ad. If none do, it has no plan. The report and the JSON still
have the real counts. The option looks only one ad ahead, and only in tiers that have none. A second ad,
first ads in two tiers, or one more in a tier that has some can still break a promise, so plan again
when the counts change.

## The site's file

The file is JSON, like [examples/site.json](examples/site.json), and has four lists:

| List | Each item has |
|-|-|
| `tiers` | A `name`, and a whole `weight` of at least 1. |
| `promises` (optional) | `tier`, `times` and `versus`: an ad of `tier` gets at least `times` the exposure of an ad of `versus`. `times` has up to 9 decimal places. |
| `slots` | `visibility`, the share of page views in which the slot is seen, from 0 to 1 with up to 18 places (1 by default). `reserved_for`, an optional list of tiers. |
| `categories` | A `name`, and `ads`, the count for each tier. A tier that's left out has none. |

A category may have two more fields:

- `weights`, such as `{"oro": 9}`: whole numbers from 1. A tier that's left out uses the shared weight.
- `slots`, a whole number from 1 to the site's number of slots. Its strip is only that many, the first
  listed, with their visibility and reservations.

Slots are drawn in the order that they're listed. A reserved slot draws among its tiers' ads, and is
opened to all the others if those have run out.

## Speed, and choosing a range

Start with a small range, such as `--max 50`, and widen it if no weights will do. The time depends on
the tiers and slots, and hardly on the number of ads. With 4 tiers and 12 slots, 1,000 categories take
about 3 seconds to check, and a few times that to search or plan. `--first-ad` usually takes up to twice
as long, but has taken 12 times as long at `--max 1000`, with promises that cap a tier.

The width of the range usually matters little. These cases are the limits, and the program prints
nothing while it works on one:

- **Each tier is promised a multiple of the one below, and that leaves no slack.** With 3 tiers on up to
  12 slots, one such category often takes about 0.1 seconds at `--max 1000000` and up to 4 at 10^18, but
  not always. Promise plata 1.5x básico and oro 3x plata, with weights 1, 3 and 5. Take 12 equally
  visible slots, the first reserved for both plata and oro, and 33 básico ads, 2 plata and 1 oro. There
  `plan` took 2 seconds at `--max 5000` and 18 at 20000, and hadn't finished after 100 seconds at 100000.
  Other ladders have taken 4 seconds at `--max 1000000` with 4 tiers, and 20 at `--max 5000` with 5.
- **Two promises pin a multiple from both sides,** as "oro 2x básico" and "básico 0.5x oro" do, and a
  third tier's weight also moves it. With 3 tiers and 8 slots, one category takes 3 seconds at
  `--max 300`, and four times as long each time that doubles. More tiers make it worse. With promises
  that pin a multiple or contradict each other, 300 categories have taken 13 seconds at `--max 50`.
- **The only weights that will do are far from today's, and barely keep the promises.** The time grows
  with how far they are. Finding 10, 23 and 46396 from 1, 3 and 5 took 2 seconds.
- **There are many tiers.** With 8, and a category that has hardly more ads than slots, `--max 30` can
  take over 4 minutes.
- **The strip is long and the weights are large.** Checking one category with 5 tiers and 40 slots takes
  about 5 seconds, but over 6 minutes and 7 GB with weights such as 3001 and 5003.

## What's proved and what's tested

The proofs compare the program with [src/drawing.stet](src/drawing.stet), a short definition of the
draw that follows each single ad. They cover any number of tiers, slots and ads, in every run that
finishes. They start from the site as it was read, and don't show that a run won't panic. They go by
each category's own weights and strip, as [src/site.stet](src/site.stet) defines them.

Two limits apply to all that follows:

- "Keeps every promise" means that none is broken. A promise doesn't apply where either of its tiers
  has no ads, and it's kept if its buyers are seen and the other tier never is. So a plan that keeps
  every promise may hide an unpaid tier altogether.
- The proofs cover the chances, verdicts and settings that the program works out. How it prints them
  is mostly only tested.

These are proved about the chances:

- Each ad's chance of appearing, and its exposure, are exactly those of drawing ads by weight, one
  after another, with each slot counted by its visibility.
- Ads of the same tier and category get equal chances.
- A reserved slot goes only to its tiers while any of them has an ad left.
- An ad is only drawn from those that aren't on the page yet. No ad's chance of appearing is above
  100%, and none is seen more often than it appears.
- The chances of a category's ads add up to exactly the number of filled slots, which is the smaller
  of the number of slots and the number of ads.

These are proved about what `check` says:

- A promise is called kept just when buyers are seen and truly get at least the promised multiple,
  with no rounding.
- The list of broken promises has one line for each that's broken in each category, and no others.
- The report ends with "Every promise is kept." just when some promise applies and none is broken.
- If a report's exit code is 0 or 1, all of its standard output was printed. It's 1 just when `check`
  finds a broken promise, `search` finds no weights, or `plan` finds a category with no plan.

These are proved about `search`:

- Proposed weights are in the range and keep every promise. That's because they're checked by the
  exact chances on every run, and the search can't skip that check.
- If you're told that no weights in the range will do, none will.
- Of the weights in the range that keep every promise, the answer has the least total change from
  today's. Ties go to the lower weight for the earlier tier.
- The categories that it finds to be in the way are just those that can't be satisfied even alone.

These are proved about `plan`:

- A category with a plan has every tier's weight in the range, and keeps every promise exactly.
- With `--first-ad`, a plan also has to keep them when any one empty tier gets one ad. That doesn't
  cover a promise whose two tiers are both empty. Without the option, only today's ads count.
- If a paid tier's ads have any exposure in a category today, they have some by the planned weights and
  strip. With `--first-ad`, that also holds when any one empty tier gets one ad. Settings that would
  hide a paid tier don't count as a plan below.
- A strip is never lengthened, or cut below `--min-slots`. It's cut no further than it must be to get
  a plan.
- No other plan on that strip has less total change from the weights that the category uses today.
  Ties go to the lower weight for the earlier tier.
- The categories that are listed as having no plan are just those for which none exists within the
  limits. They stay as they are, and so do the shared weights, promises, slots, names and ad counts.
- The report has the check of the planned site, with its real ad counts. It ends there if every
  category has a plan. If not, it ends with "(listed above)", and never with "Every promise is kept."

These are checked on every run:

- The divisions that share out a chance leave no remainder. The proofs about chances rest on this, so
  a mistake there would stop the program and not give a wrong figure.
- What `plan --json` prints reads back as exactly the planned site, so checking it gives the report
  that the plan showed.

These are only tested:

- A search or a plan finishes, and does so in good time.
- The definition of the draw is the one that's meant. The program matches two models that share
  no code with it, one on small sites and one with up to 10 tiers or 40 slots.
- The file and the options are read correctly.
- `search` prints the weights that it found, or the categories that are in the way.
- `plan` lists the categories to change, with their new settings, and only those get new fields in
  the JSON.
- The last line of a plan that leaves categories out has the right counts.
- The "no plan" part reaches standard error with `--json`.
- Each line, table and multiple is worded and rounded correctly. The whole output of `check` is
  compared with a model's.

To run the proofs and all the tests, use `stet prove` and then `stet test --scripts`.
