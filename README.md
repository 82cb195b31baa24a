# markers

A Stet package that designs square marker codes which stay far apart however they're turned or
mirrored, and identifies them when they're worn or partly covered. It starts from squares that you've
sampled: finding the marker in a picture, and printing its border, are up to you.

Add it to your program with `stet add PATH/TO/THIS/FOLDER plant/markers`, and then:

```stet
import plant/markers { Dictionary, Sample }

fn main() {
  var dictionary = Dictionary.new(side: 6, distance: 12)
  dictionary.grow_to(100)

  // The camera sees pallet 42 turned, with one square wrong and its top row under wrap.
  grid = dictionary.grid
  dark = grid.turn(dictionary.patterns()[42], :clockwise) ^ grid.square(3, 3)
  hidden = grid.squares_where((row, _) => row == 0)

  found = dictionary.identify(Sample { dark, hidden }) catch refusal {
    Console.print("look again: {refusal}")
    return
  }

  // Prints "pallet 42 at 90 degrees, margin 3".
  Console.print("pallet {found.id} at {found.rotation.degrees} degrees, margin {found.margin}")
}
```

demo/main.stet shows more. Build it with `stet build demo/main.stet -o tmp/demo`, and run `tmp/demo`.

## The calls

A grid is from 3 by 3 to 8 by 8. A set of squares is a `u64`, in which row `r` and column `c`, counted
from the top left, is bit `r * side + c`.

| Call | What it does |
|-|-|
| `Dictionary.new(side, distance)` | Starts an empty dictionary. Any two of its markers will differ in at least `distance` squares, however each is turned or mirrored, and so will any two forms of one marker. |
| `grow_to(size, seed = 0, effort = 20_000, both_prints = false)` | Designs markers until there are `size`. If its search gives up, it fails with `NoRoom`, and keeps those that it found. More effort or another seed may find more. |
| `add(pattern, both_prints = false)` | Adds a pattern of your own and returns its id, or fails with `UnfitPattern`. For `both_prints`, here and above, see [Negatives](#negatives). |
| `size()`, `pattern(id)`, `patterns()` | Read the markers. Ids count from 0. |
| `Dictionary.of(side, distance, patterns)` | Rebuilds a dictionary that you saved. It can't tell if a pattern has been lost or moved. See [Saving](#saving). |
| `identify(Sample { dark, hidden })` | Returns the `id`, the clockwise `rotation`, the number of `wrong` squares and the `margin`. Or it fails with a `Refusal`: `:unknown`, `:mirrored`, `:too_hidden` or `:outside_grid`. |
| `identify_either_print(sample)` | Like `identify`, for a marker that may be printed light on dark. It also returns `is_negative`, and can also be refused as `:ambiguous`. See [Negatives](#negatives). |
| `read_wrapped(sample, least_margin)` | Like `identify`, for a sample with any number of squares hidden. It can also be refused as `:too_weak`. See [Heavy wrap](#heavy-wrap). |
| `wrapped_distance(zone)` | Returns the fewest squares outside the zone in which any two forms differ, which may be 0, or none if there are no markers. It fails with `ZoneOutsideGrid` if the zone has a square beyond the grid. |
| `Dictionary.new_wrapped(side, distance, promise)`, `Dictionary.of_wrapped(side, distance, patterns, promise)` | Like `new` and `of`, with a `WrapPromise { zone, distance }` that's kept too. They can also fail with `ZoneOutsideGrid`. |
| `dictionary.promise` | The wrap promise, or none. It never changes. |
| `dictionary.grid` | Has `square`, `squares_where`, `turn`, `mirror`, `forms` and `draw`. They panic on a square beyond the grid, so test a camera's bits with `holds` before you draw them. |

**A marker is identified whenever `2 * wrong + hidden < distance`.** The margin is how many more
squares could be hidden, and each further wrong square uses up two. Past that limit a sample is
usually refused, but it can look like another marker. So can squares that aren't a marker at all,
even with nothing hidden: random ones match about once in 400 tries in the example above, and once in
10 with 100 markers of 4 by 4 at distance 4. Such a match tends to have little margin, so look again
if that's low and a mistake is costly.

## Saving

**Once you've printed markers, save the side, the distance, any promise and `patterns()`.** A seed
repeats its markers, but a later version of the search may choose others.

Rebuilding checks just that each pattern is on the grid, and that all their forms keep the distance
and any promise that you pass. It doesn't look at negatives. **A list still loads if a pattern has
been lost, moved or changed to another that fits.** Each id is a position in the list, so without
pattern 10, marker 42 reads as 41, with its full margin.

To notice that, save the number of markers, and each pattern with its id, at the time that you print
them. Compare those with what you've rebuilt, before the robot uses it. Don't work them out again
from the list that you're checking. A checksum of the list, in order, would do as well.

```stet
import plant/markers { Dictionary }

fn main() {
  // These stand for what the plant saved: three markers, of which marker 1 has since been lost.
  count = 3
  rows: List<(Int, u64)> = [(0, 0x197239c), (2, 0x0319646)]

  dictionary = Dictionary.of(side: 5, distance: 8, patterns: rows.map(row => row.1))
  if dictionary.size() != count or rows.any(((id, pattern)) => dictionary.pattern(id) != pattern) {
    Console.print("the saved list is damaged")  // This is printed.
    return
  }

  Console.print("loaded {count} markers")
}
```

## Negatives

A *negative* is a marker with dark and light swapped in every square, as when it's etched on black
plastic. It has the id and rotation of the marker that it's made from. Use `identify_either_print`
wherever one may turn up, since `identify` and `read_wrapped` can take it for another marker.

```stet
import plant/markers { Dictionary, Sample }

fn main() {
  var dictionary = Dictionary.of(side: 5, distance: 8, patterns: [0x197239c, 0x161823f])
  dictionary.grow_to(50, both_prints: true)

  // The camera sees pallet 1 turned, and etched light on dark.
  found = dictionary.identify_either_print(Sample { dark: 0x067b985 }) catch refusal {
    Console.print("look again: {refusal}")
    return
  }

  // Prints "etched pallet 1 at 90 degrees".
  kind = if found.is_negative { "etched" } else { "labeled" }
  Console.print("{kind} pallet {found.id} at {found.rotation.degrees} degrees")
}
```

The limit is that of `identify`, and the first of these that applies is the answer:

| If | The answer is |
|-|-|
| A bit is beyond the grid | `:outside_grid` |
| `distance` or more squares are hidden | `:too_hidden` |
| No form is within the limit, in either print | `:unknown` |
| Only mirror images are | `:mirrored` |
| A form in each print is, even if one is a mirror image | `:ambiguous` |
| Otherwise | The one form's `id`, `rotation`, `wrong`, `margin` and `is_negative` |

A sample that fits in both prints could really be of either, and is refused even if one is nearer.
Random squares match up to twice as often as with `identify`.

**The margin is the most further squares that could be hidden, whichever they are, with the same id,
rotation and print still given.** Each further wrong square uses up two. It's the least of what's left
of the limit and, for every form in the other print, `2 * wrong + hidden - distance`. So even a clean
marker can have a margin of 0, if it's just half the distance from a negative.

**If your plant uses both prints, pass `both_prints: true` every time that you call `add` or
`grow_to`.** The distance alone doesn't keep markers apart from negatives, so one call without it can
make a printed pallet ambiguous for good, even when it's clean. Neither a dictionary nor its saved
list remembers that you said so.

With it, a pattern is also unfit if its negative differs from one of its own forms, or from a form of
any marker, in less than half the distance. `add` refuses that as `:too_like_own_negative` or else
`:too_like_negative(id)`, after every other flaw, and `grow_to` designs no such marker. A clean,
uncovered marker that was read in either print is then still read, and each new one is read in both.
That works on any dictionary, and usually leaves about as much room: 6 by 6 at distance 10 fits 1,689
markers against 1,652, though 4 by 4 at distance 2 fits 1,904 against 3,890.

**New markers can still lower an old one's margin,** even to 0, so a worn or covered pallet that's read
today may be refused once the dictionary has grown. A marker that's already ambiguous stays so. To
find those, try each pattern as a sample, and leave it unused if that's `:ambiguous`.

These counts are from bench/negatives.stet, for markers that were grown without `both_prints`, and
bench/plant.stet's mix of samples.

| Grid | Distance | Markers | Markers that are ambiguous when clean | Ambiguous samples in 100,000 |
|-|-:|-:|-:|-:|
| 4 by 4 | 4 | 100 | 3 | 18,813 |
| 5 by 5 | 8 | 50 | 2 | 1,616 |
| 6 by 6 | 12 | 100 | 0 | 336 |
| 6 by 6 | 10 | 1,500 | 44 | 769 |
| 8 by 8 | 20 | 6,000 | 0 | 3 |
| 8 by 8 | 14 | 50,000 | 0 | 0 |

## Heavy wrap

`identify` refuses any sample that hides as many squares as the distance. `read_wrapped` goes by what
the visible squares can really settle. A form's *clearance* is the fewest of them in which it differs
from any other form, counting mirror images and its own marker's. It *fits* if
`2 * wrong < clearance`, and its margin is `clearance - 1 - 2 * wrong`. At most one form fits, and the
first of these that applies is the answer:

| If | The answer is |
|-|-|
| A bit is beyond the grid | `:outside_grid` |
| A mirror image fits | `:mirrored` |
| A real form fits, with less than `least_margin` | `:too_weak` |
| A real form fits | Its `id`, `rotation`, `wrong` and `margin` |
| Two or more forms agree with every visible square | `:too_hidden` |
| Otherwise | `:unknown` |

**Without a promise, new markers can lower a clearance,** so a pallet that's read today may be refused
once the dictionary has grown. A wrap promise sets a floor. It has a *zone*, which is the squares that
wrap covers as the camera sees them, and a distance that any two forms keep outside that zone. `add`
refuses a pattern that would break it, as `:too_symmetric_under_wrap` or `:too_close_under_wrap(id)`,
and `grow_to` only designs markers that keep it. **At a least margin of 0, a marker is then read
whenever twice its wrong squares, plus its hidden ones outside the zone, is less than the promise's
distance.** Any clearance beyond that can still be lost to new markers.

```stet
import plant/markers { Dictionary, Distance, Sample, WrapPromise }

fn main() {
  // These stand for the markers that the plant has printed.
  var printed = Dictionary.new(side: 6, distance: 12)
  printed.grow_to(100)

  // Measure what they can bear with the bottom two rows under wrap. Here it's 3.
  grid = printed.grid
  zone = grid.squares_where((row, _) => row >= 4)
  measured = printed.wrapped_distance(zone) else panic("there are markers")
  distance = Distance.of(measured) else {
    Console.print("two forms look the same under this wrap, so nothing can be promised")
    return
  }

  // Rebuild with that promise, and design more markers.
  var dictionary = Dictionary.of_wrapped(6, 12, printed.patterns(), WrapPromise { zone, distance })
  dictionary.grow_to(150)

  // The camera sees pallet 42 turned and wrapped, with one square wrong.
  dark = grid.turn(dictionary.patterns()[42], :clockwise) ^ grid.square(3, 3)
  found = dictionary.read_wrapped(Sample { dark, hidden: zone }, least_margin: 0) catch refusal {
    Console.print("look again: {refusal}")
    return
  }

  // Prints "pallet 42 at 90 degrees, margin 2".
  Console.print("pallet {found.id} at {found.rotation.degrees} degrees, margin {found.margin}")
}
```

The figures below are from bench/wrapped.stet. This is how many markers the default search finds
under a promise, starting from none. Its luck varies, so a light promise can beat none by a few.

| Grid | Distance | Zone | No promise | Promised distance: markers |
|-|-:|-|-:|-|
| 6 by 6 | 12 | Bottom two rows | 191 | 3: 194, 4: 191, 5: 180, 6: 123, 7: 46 |
| 6 by 6 | 12 | Bottom three rows | 191 | 2: 190, 3: 170, 4: 96, 5: 31 |
| 7 by 7 | 16 | Bottom two rows | 827 | 7: 835, 9: 507, 11: 89 |
| 8 by 8 | 22 | Bottom two rows | 1,101 | 11: 1,111, 13: 1,000, 15: 331 |

A badly worn marker can be misread, as another marker or rotation, and random squares can pass for a
marker. A larger least margin makes both rarer, but refuses more good samples. These are of a million
tries each, with 100 markers of 6 by 6 at distance 12 and the bottom two rows hidden. Each cell has
the figures for least margins of 0, 1 and 2.

| Wrong visible squares | No promise: % read rightly | Misreads in a million | Promise of 5: % read rightly | Misreads in a million |
|-|-|-|-|-|
| 0 | 100 / 100 / 100 | 0 / 0 / 0 | 100 / 100 / 100 | 0 / 0 / 0 |
| 1 | 100 / 98 / 80 | 0 / 0 / 0 | 100 / 100 / 100 | 0 / 0 / 0 |
| 2 | 80 / 23 / 0 | 106 / 0 / 0 | 100 / 30 / 0 | 0 / 0 / 0 |
| 3 | 0 / 0 / 0 | 2,348 / 230 / 8 | 0 / 0 / 0 | 2,456 / 0 / 0 |
| 4 | 0 / 0 / 0 | 3,362 / 1,279 / 213 | 0 / 0 / 0 | 3,827 / 1,380 / 239 |
| 6 | 0 / 0 / 0 | 5,190 / 1,879 / 438 | 0 / 0 / 0 | 6,294 / 2,256 / 501 |
| Random squares | | 5,805 / 2,109 / 482 | | 7,174 / 2,533 / 593 |

## Choosing a size

This is how many markers the default search finds before it gives up. The slowest take about a
second. An even distance is better value, and the distance can't be changed later, so leave room to
grow. At an even distance, the most markers fit if your own all have an even number of dark squares,
or all an odd number.

| Grid | Distance: markers |
|-|-|
| 4 by 4 | 4: 106, 6: 7 |
| 5 by 5 | 6: 1,056, 8: 80, 10: 10 |
| 6 by 6 | 10: 1,652, 11: 279, 12: 191, 14: 32 |
| 7 by 7 | 14: 6,147, 16: 827, 18: 149, 20: 36 |
| 8 by 8 | 20: 6,129, 22: 1,101, 24: 257, 26: 69 |

## Speed

Every form of every marker is split into a few keys, and filed under each. A search first glances at
the sample's own bucket under each key, which is one cache line, and that's enough for most samples.
Otherwise it opens just the buckets that a close form could be in, starting with the keys that are
least hidden. A dictionary of up to 16 markers is scanned instead. An 8 by 8 one of about 7,000 to
100,000 markers, at a distance of up to 16, keeps one table that serves every turn and mirror image.

These are mean times from bench/main.stet, on one server core with AVX-512. Without AVX-512, they're
about three to ten times as long.

| Grid | Distance | Markers | Grow or reload | Identify: clean | Most wrong squares | No marker |
|-|-:|-:|-:|-:|-:|-:|
| 6 by 6 | 11 | 100 | 0.2 ms | 0.01 µs | 0.01 µs | 0.05 µs |
| 7 by 7 | 14 | 1,000 | 2 ms | 0.01 µs | 0.03 µs | 0.08 µs |
| 8 by 8 | 17 | 5,000 | 13 ms | 0.02 µs | 0.06 µs | 0.15 µs |
| 8 by 8 | 13 | 100,000 | 0.4 s | 0.06 µs | 0.14 µs | 0.42 µs |
| 8 by 8 | 9 | 1,000,000 | 10 s | 0.04 µs | 0.15 µs | 0.75 µs |

50,000 markers of 8 by 8 at distance 14 take about 4 MB. The benchmark holds two dictionaries of a
million at once, and peaks at about 560 MB.

Those times are for grown markers. Patterns of your own that share whole rows crowd into the same
buckets, and the time to reload them can grow with the square of their number. 50,000 of 8 by 8 at
distance 4 with the same top half take about 2 s to reload, and 6 µs to identify a badly worn one.

bench/plant.stet times a plant's whole load, which takes about 2.2 s and 11 MB. It grows and rebuilds
four dictionaries of 150 to 50,000 markers, and identifies ten million mixed samples in each, at 0.02
to 0.06 µs a sample.

`identify_either_print` refuses a sample in 0.02 to 0.3 µs on that mix, for up to 200,000 markers. To
give a margin, it compares one that it accepts with every marker. That takes a little less than a
wrapped reading: 0.3 µs among 100 markers, 3 µs among 6,000 and 27 µs among 50,000.

The tables can't serve heavy wrap, so `read_wrapped` looks at every marker. `wrapped_distance`
compares every pair, and so does rebuilding under a promise. Their time goes with the square of the
number of markers. These and the next times are from bench/wrapped.stet. Without AVX-512, they're up
to about ten times as long, and a reading among 5,000 markers takes about 50 µs.

| Grid | Distance | Markers | `read_wrapped` | `wrapped_distance` or `of_wrapped` |
|-|-:|-:|-:|-:|
| 6 by 6 | 12 | 100 | 0.5 µs | 0.2 ms |
| 8 by 8 | 17 | 5,000 | 4 µs | 0.05 s |
| 8 by 8 | 14 | 50,000 | 40 µs | 4.3 s |

Growing under a light promise takes about as long as rebuilding. **Under a tight one, the time rises
much faster than the square,** since more and more patterns are tried for each that fits. These are
for 8 by 8 at distance 14, with a promise for the bottom two rows.

| Promised distance | 10,000 markers | 25,000 | 50,000 | 100,000 |
|-:|-:|-:|-:|-:|
| 5 | 0.2 s | 1.1 s | 4.3 s | 16 s |
| 9 | 0.2 s | 1.5 s | 7.3 s | 40 s |
| 10 | 0.3 s | 3.3 s | 31 s | Not measured |
| 11 | 0.9 s | No room after 24,114, in 73 s | | |

Growing one marker at a time takes about as long as at once. For that, a dictionary that was crowded
as it grew keeps its search's working memory, which is about 0.15 KB a marker, or 1 to 2 KB under a
promise. A copy has that too, and a rebuilt dictionary doesn't.

## What's proved, and what's tested

A marker's *forms* are its four rotations and their mirror images. A sample is *within the limit* of a
form if `2 * wrong + hidden < distance`, and *clean* if none of its visible squares is wrong.

**Only the rules on `identify_either_print` and `both_prints` cover negatives.** The other calls can
take a clean negative, or its reflection, for a real marker. Neither the distance nor a promise keeps
markers apart from negatives. So if a dictionary was ever extended without `both_prints`,
`identify_either_print` may refuse even a clean marker as `:ambiguous`.

Proved, for every dictionary and whichever tables it uses:
- **A sample within the limit is identified** by `identify`, with the right id and rotation, if it has
  no bit set beyond the grid. No sample is within the limit of two forms.
- **`identify` counts exactly.** `wrong` is the true count for the marker and rotation that it names,
  and `margin` is what's left of the limit. A rotation's name and `degrees` are those of its turn.
  For a pallet that's damaged past the limit, the marker or rotation may be the wrong one.
- **A reflection is never accepted,** whether it's clean with any number of squares hidden, or worn
  within the limit.
- **`identify` gives each refusal just when it should:** `:outside_grid` for a bit beyond the grid, or
  else `:too_hidden` if `distance` or more squares are hidden, or else `:mirrored` if a mirror image
  is within the limit, and `:unknown` if no form is. It never gives `:too_weak` or `:ambiguous`.
- **`identify_either_print` gives the answer in the table under Negatives.** Its `wrong` is the true
  count for the marker, rotation and print that it names, and `margin` is just the least that's
  described there.
- **Further damage within that margin never changes the id, rotation or print, or gets the pallet
  refused.** Each newly hidden square counts as one, and each changed one as two.
- **Extending with `both_prints` leaves each clean, uncovered marker just as readable as it was,** at
  every rotation and in each print, and each new one is read as itself in both. That holds even if
  the call fails. For `grow_to`, it rests on the check below.
- **`identify_either_print` never mistakes a sample that's clean or within the limit,** in either
  print. A marker never gets another id, rotation or print, and a reflection is never accepted.
- **A wrapped reading gives the answer in the table under Heavy wrap,** and its `wrong` and `margin`
  are exact. However much is hidden, it never accepts a clean reflection, or gives a clean marker
  another id or rotation.
- **A marker within a wrap promise is read** at a least margin of 0, with its own id and rotation, if
  the sample has no bit set beyond the grid.
- Whatever `identify` accepts, `read_wrapped` accepts at a least margin of 0, with the same id,
  rotation and `wrong`, and no less margin.
- `wrapped_distance` is exact, is none just for an empty dictionary, and never panics.
- A call that takes a zone fails with `ZoneOutsideGrid` just if the zone has a square beyond the grid.
- `identify`, `identify_either_print` and `read_wrapped` never panic, and always end.
- **A dictionary keeps its distance and any wrap promise,** between any two forms of its markers. For
  `grow_to`, that rests on the check below.
- `add` accepts a pattern just if it's on the grid, the distance and any promise would still be kept
  and, with `both_prints`, its negative is far enough from its own forms and the markers'. It then
  gets the next id. Otherwise nothing changes, and the flaw that's named is one that the pattern has.
  If it has several, these come last, in order: `:too_symmetric_under_wrap`, `:too_close_under_wrap`,
  `:too_like_own_negative` and `:too_like_negative`.
- `Dictionary.of` and `of_wrapped` accept a list on the terms of `add` without `both_prints`, and give
  each pattern its position as its id. So they never refuse what `patterns()` returned, given the same
  side, distance and promise. A failure names the first unfit pattern, and a flaw that it has.
- Extending a dictionary never changes a marker's pattern or id, the grid, the `distance` or the
  `promise`. If `grow_to` succeeds, the dictionary has the size that was asked for, unless it was
  already larger.
- `grid.forms`, `grid.turn` and `grid.mirror` give a pattern's true rotations and mirror images,
  square by square. Those are the forms that all of the above is about.

Checked on every call: `grow_to` tests each pattern that its search proposes, with the proved tests
of the distance, the promise and any negatives, before it keeps it. Nothing is proved about the walk
that finds gaps in a crowded dictionary, or the sieve that turns down patterns under a tight promise.
A bug there could cause a panic, a `NoRoom` or other markers from a seed, but not a bad marker.

Only tested:
- That `add`, `Dictionary.of`, `of_wrapped` and `grow_to` don't panic. Their proofs are about calls
  that return or fail.
- That a seed repeats its markers, whether they're grown at once or in steps.
- That hiding one more square than the margin in either print can change the answer.
- That `grow_to` finds the room that there is. It fills the small dictionaries in the tests, but in
  general it can miss the last few gaps.
- `grid.square`, `grid.squares_where`, `grid.draw` and the wording of failures.

Speed, memory, the counts of markers and the rates of misreads are only measured, by the programs in
bench/. test/growing.sh fails if growing in steps takes over twice as long as at once, or if its tight
promises take over eight times as long as light ones.

The claims are in markers.stet and proved.stet, and the lemmas in proofs/. The tests also compare the
package with a plain model that goes square by square, the tables with a look at every form, and the
search for new markers with a plain version of it. test/large.stet checks every pair of markers, and
a damaged sample of every form, in dictionaries of up to 20,000. It also fills the two smallest
grids. test/outgrowing.stet checks samples on both sides of the change from folded tables to split
ones, at 106,496 markers, and slow/outgrown.stet compares every pair in a dictionary that's past it.
test/wrapped.stet measures, promises, grows and reads dictionaries of up to 8,000.
test/negatives.stet compares answers in either print with a look at every form, for up to 10,000, and
grows up to 1,800 for both prints.
