# Reviews

## 2027-01-07, at 33d2eea

I found no wrong answer and no panic. One small site takes minutes.

### What I tried

- 3,000 random small sites, with reserved and unseen slots, empty tiers, and categories' own weights
  and strips, against a separate model that lists every draw in exact fractions. `check`, `search` and
  `plan` all matched it, with `--min`, `--min-slots` and `--first-ad` too. What `--json` printed read
  back, and planning it again changed nothing.
- Odd input: empty, cut and doubled files, other encodings, repeated keys, nulls, exponents, the largest
  counts and `--max`, control characters in names, deep nesting, bad options, a link, a folder, closed
  input and output, and the program piped into itself. Each was answered rightly or refused.
- Timing, on about 21,000 random small sites, and on one with 200,000 categories (3 to 4 seconds).
  I didn't rerun the slow cases that README.md names.

### Bug: `plan` and `search` take minutes on one category with 20 ads

Each tier is promised twice the exposure of the one below it:

    {"tiers": [{"name": "básico", "weight": 100}, {"name": "plata", "weight": 300},
               {"name": "oro", "weight": 500}],
     "promises": [{"tier": "plata", "times": 2, "versus": "básico"},
                  {"tier": "oro", "times": 2, "versus": "plata"}],
     "slots": [{"reserved_for": ["oro"]}, {}, {}, {}, {}, {}, {}],
     "categories": [{"name": "Motos", "ads": {"básico": 14, "plata": 5, "oro": 1}}]}

It should take a second or so. With 13 or 15 básico ads in place of 14, `plan --max 5000` takes 0.12
seconds or less, and README.md says that the width of the range usually matters little. It does warn
of promises that cap a tier, but the longest time that it gives for `plan` with those is 13 seconds.

| Run | Time |
|-|-|
| `plan --max 50` | 0.04 s |
| `plan --max 1000` | 7 s, and the same with weights 1, 3 and 5 |
| `plan --max 2000` | 27 s |
| `plan --max 5000` | 178 s, and 203 s on a second run |
| `search --max 5000` | 349 s, against 0.23 s with 13 básico ads |
| `plan --max 5000 --first-ad`, with no oro ad | 175 s, against 0.01 s without `--first-ad` |

It prints nothing meanwhile. In the end `plan` keeps today's weights on 6 slots, and `search` finds no
weights. README.md's worst case for `--first-ad` is 12 times as long. About 55 of 20,000 random sites
with one category took over 4 seconds at `--max 1000`. All of those had such a ladder of promises and
a reserved slot.

### Gaps, for the owner to decide

These use the tiers, slots and promises of examples/site.json, with `--max 50`.

1. **A plan can hide a tier altogether, and call that a kept promise.** With 3 básico ads and 1 oro,
   `plan` cuts the strip to the one reserved slot. Básico gets 0%, and the report ends with "Every
   promise is kept." It can hide a paid tier too: promise oro twice plata in place of five times
   básico, with 1 plata ad and 1 oro, and the plata buyer is never seen. NOTES.md allows this.
2. **Planning again never gives slots back.** README.md says to plan again when the counts change.
   With 2 básico ads and 3 oro, `plan --json` cuts the strip to 3 slots. Raise the counts in its output
   to 120, 14 and 6, and plan again: the strip stays at 3, and nothing says that 4 would now do. The
   original file with those counts gets all 4.
3. **`--first-ad` doesn't protect a category with no ads.** One ad alone makes no promise apply, so it
   passes unchanged, with exit code 0. After one básico and one plata are sold, plata gets 1.1176x of
   its promised 3x. README.md does say that it looks only one ad ahead.
4. **`plan` can exit with 1 under "Every promise is kept."** A category with `"slots": 1`, 2 básico
   ads and 1 oro has no plan with `--first-ad`. That's said at the top of the report, but someone who
   reads only the last line would miss it. NOTES.md allows this.

## 2027-01-08, at 17174e2

I found no wrong answer and no panic. An ordinary small category can stall `plan` and `search`. The
code hasn't changed since the review above, whose bug and gaps I didn't repeat.

### What I tried

- Timing with plain promises over básico: 4,000 random sites with 3 to 6 tiers, some with categories'
  own weights, and whole sites of 300 categories. Also categories where a promise is just out of reach
  however large a weight gets.
- No tiers, slots or categories, a strip that's never seen, 1,000 slots, the limits of `times` and
  `visibility`, names in other scripts, and a tier listed twice in `reserved_for`. Also input that
  arrives in pieces, a full disk, and `search` on a planned file. Each was answered rightly or refused.
- Sites like two of the slow ones that README.md names (gap 2). I didn't try its `--max` of 10^18 case,
  and I didn't compare with a model again.

### Bug: one category with 34 ads stalls `plan` and `search`, under the spec's own promises

    {"tiers": [{"name": "básico", "weight": 1}, {"name": "plata", "weight": 3},
               {"name": "oro", "weight": 5}],
     "promises": [{"tier": "plata", "times": 3, "versus": "básico"},
                  {"tier": "oro", "times": 5, "versus": "básico"}],
     "slots": [{}, {}, {}, {}, {}, {}, {}, {}, {}, {}, {}, {}],
     "categories": [{"name": "Motos", "ads": {"básico": 33, "plata": 1}}]}

No weights will do on 12 slots. If the plata ad were always shown, each básico ad would get 11/33, so
plata can come close to 3x but never reach it. So `search` should find none, and `plan` should give
11 slots and weights 1, 8 and 5. Both should take under a second, as they do with 32 or 34 básico ads.
README.md says that the width of the range usually matters little, and none of its slow cases fits.
Unlike the bug above, this needs no reserved slot and no promise that caps a tier.

| Run | Time |
|-|-|
| `plan --max 500` | under 0.01 s |
| `plan --max 1000` | 15 s |
| `plan --max 2000` | 187 s, and 198 s on a second run |
| `search --max 1000` | 30 s |
| `search --max 1000`, with a fourth tier of weight 10, promised 10x, that has no ads | stopped after 10 minutes |
| `plan --max 10000`, with 8 slots and 21 básico ads | stopped after 10 minutes |
| `plan --max 2000`, with 50 básico ads, 1 plata and 1 oro | 49 s |

It prints nothing meanwhile. The runs of this file that finished gave the right answer.

It's common where the slots are equally visible, which is the default. I made 20 random sites with
these tiers, promises and slots, each with 300 categories of 4 to 512 básico ads and a few paid ones.
`plan --max 100` took about 0.1 s on each. At `--max 2000`, 19 were still running when I stopped them
after 15 s. All took under 0.1 s once I removed the categories whose básico count is just 3 times (or
5, with an oro ad) the slots that the paid ads leave, on a strip of any length up to 12. With 8 slots,
6 of the 20 took over 5 s. With visibility falling from slot to slot, none was slow.

### Gaps, for the owner to decide

1. **`search` can give plata more exposure than oro, and doesn't say so.** Take the tiers and promises
   above, 4 open slots, a category with 120 básico, 14 plata and 6 oro ads, and another with 10 básico
   and 1 plata. `search --max 50` proposes 1, 8 and 6. In the first category a plata ad then gets
   11.70% and an oro ad 8.88%, and the report ends with "Every promise is kept." That's true, but the
   5x tier is now worse than the 3x one. Adding a promise that oro gets 1 times plata prevents it.
   README.md doesn't mention this.
2. **The slow cases that README.md names are still slow, and give no warning when run.** `check` took
   200 s and about 8 GB for one category with 5 tiers, 40 slots and weights 1000, 3001, 5003, 10007
   and 20011. `search --max 30` took 150 s for 8 tiers, 8 slots and 16 ads. With 6 tiers, 17 of 660
   random small sites took over 4 s, and the worst took 31.
