# Reviews

## 2027-01-08, at 8136c52, after identifying in either print

**No bug was found.** The gaps below are for the owner to decide.

### What was tried
- The ticket's six cases, and README.md's three examples from a program that adds the package.
- All three ways to read a sample, against a new square-by-square model, on 966,000 samples. They
  covered every side and distance, sizes from 0 to 106,497 on both sides of each change in the kind
  of table, markers that are each other's negatives, scattered and bunched damage on both sides of
  the limit, blank grids and stray bits. Every answer agreed, with AVX-512 and without it.
- Growing, whose walk isn't proved, with 6,000 mixes of side, distance, promise, seed, effort and
  added markers. Zones included nothing, everything, the border and the diagonals. Nothing panicked,
  and saving and rebuilding every few markers gave the same ones as growing at once.
- Adding every pattern, or 200,000 random ones above 4 by 4, after `NoRoom` at under 3,000 markers.
  With or without a promise, that never fitted over a tenth more.
- Large dictionaries, of up to two million markers. The slowest took 19 s to grow.
- bench/negatives.stet, whose counts match README.md's. The new call took less than `identify` once
  for each print, and 1.6 to 4.3 times as long as identifying a label.

### Gaps for the owner to decide
README.md or NOTES.md allows each of these, but each could hurt a plant. Markers are grown from none
with the default seed, unless it says otherwise. The first four all bear on the open question in
NOTES.md.

1. **Extending a dictionary can stop a printed pallet from being read.** Take the ticket's
   dictionary, and call `grow_to(50, seed: 5)`. Its case 1, the clean dark 0x198467a, was marker 1
   with margin 7, and `identify_either_print` now calls it `:ambiguous`. `add(0x067b985)` has the
   same effect. Neither call warns. Growing 6 by 6 at distance 10 from 500 markers to 1,500 loses 9
   of the first 500. Rule 3's words, "markers that are already printed keep working", don't hold for
   this call.
2. **A marker can pass README.md's check, and still be refused with one square hidden.** With 100 of
   6 by 6 at distance 12, `identify_either_print` reads dark 0x6cb75f2b5 as marker 0 with margin 11.
   With 0x1 hidden it's `:ambiguous`, where `identify` gives margin 10. One hidden or wrong square
   can do that to 8 of those markers, and to 96 of 100 of 4 by 4 at distance 4. So this call's margin
   doesn't say how much more wear a pallet can bear.
3. **The older calls can give a clean etched pallet another's id, and accept its reflection.** With 50
   of 5 by 5 at distance 8, `identify` reads marker 20's negative, 0x1859e0, as marker 32. With 80, it
   reads marker 22's reflected negative, 0x1a7e047, as marker 73. Under heavy wrap there's no safe
   call for a line with both prints. With 150 of 6 by 6 at distance 12 and 0xfff000000 hidden,
   `read_wrapped` at a least margin of 0 reads marker 14's negative, 0x5821a59ba, as marker 102.
4. **Just past the limit, a wrong answer in either print can have the full margin.** With 100 of 6 by
   6 at distance 12, dark 0x563f07e87 is labeled marker 55 with 6 wrong squares. `identify` calls it
   unknown. `identify_either_print` says etched marker 65, with 0 wrong and margin 11, so looking
   again when the margin is low wouldn't catch it.
5. **Without a promise, a wrapped pallet can be misread, or lost to new markers.** With the same 100,
   0xfff000000 hidden and a least margin of 0, dark 0x8e4730fdd is marker 28 with 2 wrong squares,
   and reads as marker 47. Dark 0x82d7ec6ec reads as marker 0, and is unknown once there are 150.
6. **Squares that aren't a marker can pass for one.** With the same 100, `identify` accepted 2,579 of
   a million random samples, and `identify_either_print` accepted 5,137.

The ticket on heavy wrap already accepted gap 5, and gap 6 for `identify`. It also accepted that
patterns which share rows load slowly: 50,000 took 1.8 s, as README.md says.
