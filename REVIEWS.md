# Reviews

## 2027-01-08, at 8136c52, after identifying in either print

**No bug was found.** The gaps below are for the owner to decide.

### What was tried
- The ticket's six cases, and README.md's three examples from a program that adds the package.
- All three ways to read a sample, against a new square-by-square model, on 966,000 samples. They
  covered every side and distance, sizes from 0 to 106,497 on both sides of each change in the kind
  of table, markers that are each other's negatives, scattered and bunched damage on both sides of
  the limit, blank grids and stray bits. Every answer agreed, with AVX-512 and without it.
- Growing, whose walk isn't proved, with 6,000 mixes of side, distance, promise, seed, effort and
  added markers. Zones included nothing, everything, the border and the diagonals. Nothing panicked,
  and saving and rebuilding every few markers gave the same ones as growing at once.
- Adding every pattern, or 200,000 random ones above 4 by 4, after `NoRoom` at under 3,000 markers.
  With or without a promise, that never fitted over a tenth more.
- Large dictionaries, of up to two million markers. The slowest took 19 s to grow.
- bench/negatives.stet, whose counts match README.md's. The new call took less than `identify` once
  for each print, and 1.6 to 4.3 times as long as identifying a label.

### Gaps for the owner to decide
README.md or NOTES.md allows each of these, but each could hurt a plant. Markers are grown from none
with the default seed, unless it says otherwise. The first four all bear on the open question in
NOTES.md.

1. **Extending a dictionary can stop a printed pallet from being read.** Take the ticket's
   dictionary, and call `grow_to(50, seed: 5)`. Its case 1, the clean dark 0x198467a, was marker 1
   with margin 7, and `identify_either_print` now calls it `:ambiguous`. `add(0x067b985)` has the
   same effect. Neither call warns. Growing 6 by 6 at distance 10 from 500 markers to 1,500 loses 9
   of the first 500. Rule 3's words, "markers that are already printed keep working", don't hold for
   this call.
2. **A marker can pass README.md's check, and still be refused with one square hidden.** With 100 of
   6 by 6 at distance 12, `identify_either_print` reads dark 0x6cb75f2b5 as marker 0 with margin 11.
   With 0x1 hidden it's `:ambiguous`, where `identify` gives margin 10. One hidden or wrong square
   can do that to 8 of those markers, and to 96 of 100 of 4 by 4 at distance 4. So this call's margin
   doesn't say how much more wear a pallet can bear.
3. **The older calls can give a clean etched pallet another's id, and accept its reflection.** With 50
   of 5 by 5 at distance 8, `identify` reads marker 20's negative, 0x1859e0, as marker 32. With 80, it
   reads marker 22's reflected negative, 0x1a7e047, as marker 73. Under heavy wrap there's no safe
   call for a line with both prints. With 150 of 6 by 6 at distance 12 and 0xfff000000 hidden,
   `read_wrapped` at a least margin of 0 reads marker 14's negative, 0x5821a59ba, as marker 102.
4. **Just past the limit, a wrong answer in either print can have the full margin.** With 100 of 6 by
   6 at distance 12, dark 0x563f07e87 is labeled marker 55 with 6 wrong squares. `identify` calls it
   unknown. `identify_either_print` says etched marker 65, with 0 wrong and margin 11, so looking
   again when the margin is low wouldn't catch it.
5. **Without a promise, a wrapped pallet can be misread, or lost to new markers.** With the same 100,
   0xfff000000 hidden and a least margin of 0, dark 0x8e4730fdd is marker 28 with 2 wrong squares,
   and reads as marker 47. Dark 0x82d7ec6ec reads as marker 0, and is unknown once there are 150.
6. **Squares that aren't a marker can pass for one.** With the same 100, `identify` accepted 2,579 of
   a million random samples, and `identify_either_print` accepted 5,137.

The ticket on heavy wrap already accepted gap 5, and gap 6 for `identify`. It also accepted that
patterns which share rows load slowly: 50,000 took 1.8 s, as README.md says.

## 2027-01-08, at dae6e25, a second look

**Two bugs were found, both in how long `grow_to` takes.** No call gave an answer that breaks a rule.

### Bugs
Each starts from an empty 8 by 8 dictionary, with the default seed and effort, in an optimized build
with AVX-512. Every promise is for the bottom two rows, which is zone 0xffff000000000000.

1. **Growing one marker at a time takes minutes, where growing the same ones at once takes seconds.**
   - Input: `for size in 1..=count { dictionary.grow_to(size) }`, as in a program that gives each
     pallet on a list its marker.
   - Right: about the time of `grow_to(count)`, which gives just the same markers. The comment on
     `grow_to` offers growing "a few at a time", and README.md warns of no cost.
   - Seen: the times below. The first row is one of the plant's own dictionaries, from
     bench/plant.stet. The second still took 12 s at ten markers a call.

   | Distance | Promise | Markers | At once | One at a time |
   |-:|-:|-:|-:|-:|
   | 20 | None | 6,000 | 0.5 s | 25 s |
   | 20 | 9 | 6,000 | 1.3 s | 106 s |
   | 18 | None | 30,000 | 7 s | 225 s |

2. **Growing a large dictionary under a promise can take minutes longer than README.md says.**
   - Input: distance 14, with a promise of 10, and one call of `grow_to(50_000)`. That size and
     distance are the plant's too.
   - Right: about 11 s. README.md says that the time of growing under a promise "goes with the square
     of the number of markers, and is about 45 s for 100,000".
   - Seen: it succeeded after 290 s. With a promise of 9, it reached 25,000 markers after 1.6 s, 50,000
     after 10 s and 100,000 after 155 s, so the last doubling took 16 times as long, and not 4.
     Rebuilding those 100,000 took 17 s, and growing 100,000 with a promise of 5 took 18 s. No faster
     way was shown: a loop that added random patterns with the promise of 9 took 179 s.

### What was tried
The first review checked answers, so this one looked mostly at times, callers and unusual uses.
- Growing at once and in steps, and under tighter and tighter promises, comparing times.
- Growing until `NoRoom` at 85 pairs of side and distance. Two were stopped after 100 s: 6 by 6 at
  distance 6, and 7 by 7 at 11. Every count under README.md's "Choosing a size" is right.
- 1,188 mixes of distance and promise, up to 5 by 5, against a separate program in C that checked
  every pair and then tried every pattern. No pair was too close, and at most 2% more markers fitted.
- Three seeds for each of 2,592 promises on the larger grids, up to 400 markers. Nothing panicked.
- A program that adds the package, through `stet release`, and a library that wraps it for Python,
  JavaScript and WebAssembly. Those three gave the same markers and readings for seven dictionaries.
  A build for aarch64 Linux compiled, but wasn't run.
- Copying a dictionary just before its tables change, growing the two copies apart, and reading each
  from several threads. All agreed with rebuilt dictionaries.
- The slowest of 2,000 random masks, in each of seven dictionaries of up to 110,000 markers.
  `identify` took at most 6 µs a sample under it.
- Blank labels, samples that are a square off center, a damaged saved list, and a dictionary that's
  out of date.

### More gaps for the owner to decide
The documents allow these too. Each uses the default 100 markers of 6 by 6 at distance 12.

7. **A robot that hasn't been given the newest markers can take a clean new pallet for an old one.**
   Extend a copy with `grow_to(150, seed: 43)`. Its marker 145 upside down is 0x7a9d87cd4, and with
   0xfff000000 hidden, the original's `read_wrapped` calls that marker 59, upright, with margin 1.
   With seed 14, the original's `identify_either_print` calls marker 139, 0xb2d90c209, etched marker
   47. Each call did that for 3 seeds in 100, and `identify` never did.
8. **A saved list that has lost a pattern loads without complaint, and renumbers the later pallets.**
   Without pattern 10, `Dictionary.of` succeeds, and `identify` reads marker 42 as 41, with margin 11.
   README.md says that `of` "checks" a saved dictionary, but noticing this is left to the caller.
9. **A blank label under wrap can be read as a pallet.** At a least margin of 0, `read_wrapped` calls
   dark 0 with 0x7ffe hidden marker 75, upside down. It accepted 20 of the 1,332 samples that are all
   light or all dark with one run of squares hidden.
