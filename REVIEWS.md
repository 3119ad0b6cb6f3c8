# Reviews

## 2027-01-07, at 33d2eea

I found no wrong answer and no panic. One small site takes minutes.

### What I tried

- 3,000 random small sites, with reserved and unseen slots, empty tiers, and categories' own weights
  and strips, against a separate model that lists every draw in exact fractions. `check`, `search` and
  `plan` all matched it, with `--min`, `--min-slots` and `--first-ad` too. What `--json` printed read
  back, and planning it again changed nothing.
- Odd input: empty, cut and doubled files, other encodings, repeated keys, nulls, exponents, the largest
  counts and `--max`, control characters in names, deep nesting, bad options, a link, a folder, closed
  input and output, and the program piped into itself. Each was answered rightly or refused.
- Timing, on about 21,000 random small sites, and on one with 200,000 categories (3 to 4 seconds).
  I didn't rerun the slow cases that README.md names.

### Bug: `plan` and `search` take minutes on one category with 20 ads

Each tier is promised twice the exposure of the one below it:

    {"tiers": [{"name": "básico", "weight": 100}, {"name": "plata", "weight": 300},
               {"name": "oro", "weight": 500}],
     "promises": [{"tier": "plata", "times": 2, "versus": "básico"},
                  {"tier": "oro", "times": 2, "versus": "plata"}],
     "slots": [{"reserved_for": ["oro"]}, {}, {}, {}, {}, {}, {}],
     "categories": [{"name": "Motos", "ads": {"básico": 14, "plata": 5, "oro": 1}}]}

It should take a second or so. With 13 or 15 básico ads in place of 14, `plan --max 5000` takes 0.12
seconds or less, and README.md says that the width of the range usually matters little. It does warn
of promises that cap a tier, but the longest time that it gives for `plan` with those is 13 seconds.

| Run | Time |
|-|-|
| `plan --max 50` | 0.04 s |
| `plan --max 1000` | 7 s, and the same with weights 1, 3 and 5 |
| `plan --max 2000` | 27 s |
| `plan --max 5000` | 178 s, and 203 s on a second run |
| `search --max 5000` | 349 s, against 0.23 s with 13 básico ads |
| `plan --max 5000 --first-ad`, with no oro ad | 175 s, against 0.01 s without `--first-ad` |

It prints nothing meanwhile. In the end `plan` keeps today's weights on 6 slots, and `search` finds no
weights. README.md's worst case for `--first-ad` is 12 times as long. About 55 of 20,000 random sites
with one category took over 4 seconds at `--max 1000`. All of those had such a ladder of promises and
a reserved slot.

### Gaps, for the owner to decide

These use the tiers, slots and promises of examples/site.json, with `--max 50`.

1. **A plan can hide a tier altogether, and call that a kept promise.** With 3 básico ads and 1 oro,
   `plan` cuts the strip to the one reserved slot. Básico gets 0%, and the report ends with "Every
   promise is kept." It can hide a paid tier too: promise oro twice plata in place of five times
   básico, with 1 plata ad and 1 oro, and the plata buyer is never seen. NOTES.md allows this.
2. **Planning again never gives slots back.** README.md says to plan again when the counts change.
   With 2 básico ads and 3 oro, `plan --json` cuts the strip to 3 slots. Raise the counts in its output
   to 120, 14 and 6, and plan again: the strip stays at 3, and nothing says that 4 would now do. The
   original file with those counts gets all 4.
3. **`--first-ad` doesn't protect a category with no ads.** One ad alone makes no promise apply, so it
   passes unchanged, with exit code 0. After one básico and one plata are sold, plata gets 1.1176x of
   its promised 3x. README.md does say that it looks only one ad ahead.
4. **`plan` can exit with 1 under "Every promise is kept."** A category with `"slots": 1`, 2 básico
   ads and 1 oro has no plan with `--first-ad`. That's said at the top of the report, but someone who
   reads only the last line would miss it. NOTES.md allows this.
