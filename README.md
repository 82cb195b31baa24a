# markers

This Stet package lets a robot tell which pallet it's looking at, and which way the pallet is turned,
from a small grid of dark and light squares. It designs markers that stay far apart however they're
turned or mirrored, and it identifies them when they're worn or partly covered. It starts from squares
that you've sampled, so finding the marker in a picture, and printing its border, are up to you.

Read the [warnings](#warnings) before you print any markers.

## How it works

A marker's *pattern* is the set of its dark squares, on a grid of 3 by 3 to 8 by 8. A set of squares
is a `u64`, in which row `r` and column `c`, counted from the top left, is bit `r * side + c`. A
marker's *forms* are its four rotations and their mirror images.

A *dictionary* is a list of markers, and a marker's *id* is its position in the list, counted from 0.
Any two forms in a dictionary differ in at least a number of squares that you choose, which is its
*distance*. That goes for two forms of the same marker too.

A *sample* says which squares the camera saw as dark, and which were *hidden*. A visible square is
*wrong* if it differs from the form's, and a sample with no wrong squares is *clean*. A sample is
*within the limit* of a form if `2 * wrong + hidden < distance`, and **a marker is identified whenever
its sample is within the limit.** The answer's *margin* is how many more squares could be hidden. Each
further wrong square uses up two of those.

## Choosing a size

First choose the side of the grid and the distance. A larger distance bears more damage, but leaves
room for fewer markers. Neither can be changed later, so leave room to grow. This is how many markers
the default search finds before it gives up, which takes up to about a second.

| Grid | Distance: markers |
|-|-|
| 4 by 4 | 4: 106, 6: 7 |
| 5 by 5 | 6: 1,056, 8: 80, 10: 10 |
| 6 by 6 | 10: 1,652, 11: 279, 12: 191, 14: 32 |
| 7 by 7 | 14: 6,147, 16: 827, 18: 149, 20: 36 |
| 8 by 8 | 20: 6,129, 22: 1,101, 24: 257, 26: 69 |

An even distance is better value. If you add patterns of your own at an even distance, the most
markers fit when yours all have an even number of dark squares, or all an odd number.

## From designing markers to identifying a pallet

Add the package to your program with `stet add PATH/TO/THIS/FOLDER plant/markers`. This program designs
100 markers and saves them. It then loads them as a robot would, and identifies a pallet. Run
`stet needs --fix` once, which lets it use markers.json, and then `stet run src/main.stet`.

```stet
import io
import json { Json }
import plant/markers { Dictionary, Distance, Sample, Side }

// The count and the ids are saved so that `load` can notice a pattern that's been lost or moved.
data Saved is Json { side: Side, distance: Distance, count: Size, markers: List<(Size, u64)> }
data DamagedList {}

// Do this once, before you print the markers.
fn design(path: Path) {
  var dictionary = Dictionary.new(side: 6, distance: 12)
  dictionary.grow_to(100)

  patterns = dictionary.patterns()
  saved = Saved {
    side: dictionary.grid.side,
    distance: dictionary.distance,
    count: patterns.size,
    markers: List.filled_by(patterns.size, id => (id, patterns[id])),
  }

  io.save(path, json.encode(saved))
}

// Do this each time that a robot starts.
fn load(path: Path) -> Dictionary {
  saved = json.decode<Saved>(io.read(path))
  dictionary = Dictionary.of(saved.side, saved.distance, saved.markers.map(marker => marker.1))
  has_moved = saved.markers.any(((id, pattern)) => dictionary.pattern(id) != pattern)
  if dictionary.size() != saved.count or has_moved { fail DamagedList {} }
  dictionary
}

fn main() {
  design("markers.json")
  dictionary = load("markers.json")

  // The camera sees pallet 42 turned, with one square wrong and its top row under wrap.
  grid = dictionary.grid
  dark = grid.turn(dictionary.patterns()[42], :clockwise) ^ grid.square(3, 3)
  hidden = grid.squares_where((row, _) => row == 0)

  found = dictionary.identify(Sample { dark, hidden }) catch refusal {
    Console.print("look again: {refusal}")
    return
  }

  // Prints "pallet 42 at 90 degrees, margin 3".
  Console.print("pallet {found.id} at {found.rotation.degrees} degrees, margin {found.margin}")
}
```

To make more markers later, load the dictionary, call `grow_to` with a larger size, and save it again.
The old markers keep their patterns and ids. To see what to print, call `grid.draw` on a pattern.

demo/main.stet shows more. Build it with `stet build demo/main.stet -o tmp/demo`, and run `tmp/demo`.

## Warnings

- **Once you've printed markers, save the side, the distance, any wrap promise and `patterns()`.** A
  seed repeats its markers, but a later version of the search may choose others.
- **A saved list still loads if a pattern has been lost, moved or changed to another that's allowed.**
  Without pattern 10, marker 42 reads as 41, with its full margin. Rebuilding only checks that each
  pattern is on the grid, and that all their forms keep the distance and any promise that you pass.
  So save the count and each id when you print the markers, and compare them with what you rebuild,
  as the example does. Don't work them out again from the list that you're checking. A saved checksum
  of the list, in order, would also notice a changed pattern.
- **A sample that's past the limit can look like another marker,** though it's usually refused. So can
  squares that aren't a marker at all, even with nothing hidden. Random ones match about once in 400
  tries in the example above, and once in 10 with 100 markers of 4 by 4 at distance 4. Such a match
  tends to have little margin, so look again if that's low and a mistake is costly.
- **A robot that hasn't been given the newest markers can take a new pallet for an old one,** under
  wrap or in either print, even if the pallet is clean. Say that the example's 100 markers are grown to
  150 with seed 43. With the bottom two rows hidden, the old dictionary's `read_wrapped` takes marker
  145, upside down, for marker 59. With seed 14, its `identify_either_print` takes marker 139 for the
  negative of marker 47. So give every robot the new list before the new pallets reach it.
- **A blank label under wrap can be read as a pallet at a least margin of 0.** With the example's
  markers, `read_wrapped` takes an all-light sample with 0x7ffe hidden for marker 75. A least margin
  of 1 refuses that one.
- **Only `identify_either_print` is safe for markers that may be printed light on dark.** `identify`
  and `read_wrapped` can take such a *negative*, or its reflection, for another marker, even when it's
  clean.
- **If your plant uses both prints, pass `both_prints: true` every time that you call `add` or
  `grow_to`.** Neither the distance nor a wrap promise keeps markers apart from negatives, so one call
  without it can make a printed pallet ambiguous for good, even when it's clean. Neither a dictionary
  nor its saved list remembers that you said so, and rebuilding doesn't look at negatives.
- **New markers can lower an old one's margin in either print or under heavy wrap,** even to 0. So a
  worn or covered pallet that those calls read today may be refused once the dictionary has grown. A
  wrap promise sets a floor for heavy wrap.
- **Growing a large dictionary under a tight wrap promise is slow.** The time rises much faster than
  the square of the number of markers.

## Negatives

A negative is a marker with dark and light swapped in every square, as when it's etched on black
plastic. It has the id and rotation of the marker that it's made from. Use `identify_either_print`
wherever one may turn up.

```stet
import plant/markers { Dictionary, Sample }

fn main() {
  var dictionary = Dictionary.of(side: 5, distance: 8, patterns: [0x197239c, 0x161823f])
  dictionary.grow_to(50, both_prints: true)

  // The camera sees pallet 1 turned, and etched light on dark.
  found = dictionary.identify_either_print(Sample { dark: 0x067b985 }) catch refusal {
    Console.print("look again: {refusal}")
    return
  }

  // Prints "etched pallet 1 at 90 degrees".
  kind = if found.is_negative { "etched" } else { "labeled" }
  Console.print("{kind} pallet {found.id} at {found.rotation.degrees} degrees")
}
```

The limit is that of `identify`, and the first of these that applies is the answer:

| If | The answer is |
|-|-|
| A bit is beyond the grid | `:outside_grid` |
| `distance` or more squares are hidden | `:too_hidden` |
| No form is within the limit, in either print | `:unknown` |
| Only mirror images are | `:mirrored` |
| A form in each print is, even if one is a mirror image | `:ambiguous` |
| Otherwise | The one form's `id`, `rotation`, `wrong`, `margin` and `is_negative` |

A sample that fits in both prints could really be of either, and is refused even if one is nearer.
Random squares match up to twice as often as with `identify`.

**The margin is the most further squares that could be hidden, whichever they are, with the same id,
rotation and print still given.** Each further wrong square uses up two. It's the least of what's left
of the limit and, for every form in the other print, `2 * wrong + hidden - distance`. So even a clean
marker can have a margin of 0, if it's just half the distance from a negative.

With `both_prints`, a pattern is also unfit if its negative differs from one of its own forms, or from
a form of any marker, in less than half the distance. `add` refuses that as `:too_like_own_negative` or
else `:too_like_negative(id)`, after every other flaw, and `grow_to` designs no such marker. A clean,
uncovered marker that was read in either print is then still read, and each new one is read in both.

That works on any dictionary, but a marker that's already ambiguous stays so. To find those, try each
pattern as a sample, and leave it unused if that's `:ambiguous`.

## Heavy wrap

`identify` refuses any sample that hides as many squares as the distance. `read_wrapped` goes by what
the visible squares can really settle. A form's *clearance* is the fewest of them in which it differs
from any other form, counting mirror images and its own marker's. It *fits* if
`2 * wrong < clearance`, and its margin is `clearance - 1 - 2 * wrong`. At most one form fits, and the
first of these that applies is the answer:

| If | The answer is |
|-|-|
| A bit is beyond the grid | `:outside_grid` |
| A mirror image fits | `:mirrored` |
| A real form fits, with less than `least_margin` | `:too_weak` |
| A real form fits | Its `id`, `rotation`, `wrong` and `margin` |
| Two or more forms agree with every visible square | `:too_hidden` |
| Otherwise | `:unknown` |

A badly worn marker can be misread, as another marker or rotation, and random squares can pass for a
marker. A larger `least_margin` makes both rarer, but refuses more good samples.

New markers can lower a clearance, and a *wrap promise* limits that. It has a *zone*, which is the
squares that wrap covers as the camera sees them, and a distance that any two forms keep outside that
zone. `add` refuses a pattern that would break it, as `:too_symmetric_under_wrap` or
`:too_close_under_wrap(id)`, and `grow_to` only designs markers that keep it. **At a least margin of 0,
a marker is then read whenever twice its wrong squares, plus its hidden ones outside the zone, is less
than the promise's distance.** Any clearance beyond that can still be lost to new markers.

```stet
import plant/markers { Dictionary, Distance, Sample, WrapPromise }

fn main() {
  // These stand for the markers that the plant has printed.
  var printed = Dictionary.new(side: 6, distance: 12)
  printed.grow_to(100)

  // Measure what they can bear with the bottom two rows under wrap. Here it's 3.
  grid = printed.grid
  zone = grid.squares_where((row, _) => row >= 4)
  measured = printed.wrapped_distance(zone) else panic("there are markers")
  distance = Distance.of(measured) else {
    Console.print("two forms look the same under this wrap, so nothing can be promised")
    return
  }

  // Rebuild with that promise, and design more markers.
  var dictionary = Dictionary.of_wrapped(6, 12, printed.patterns(), WrapPromise { zone, distance })
  dictionary.grow_to(150)

  // The camera sees pallet 42 turned and wrapped, with one square wrong.
  dark = grid.turn(dictionary.patterns()[42], :clockwise) ^ grid.square(3, 3)
  found = dictionary.read_wrapped(Sample { dark, hidden: zone }, least_margin: 0) catch refusal {
    Console.print("look again: {refusal}")
    return
  }

  // Prints "pallet 42 at 90 degrees, margin 2".
  Console.print("pallet {found.id} at {found.rotation.degrees} degrees, margin {found.margin}")
}
```

## The calls

| Call | What it does |
|-|-|
| `Dictionary.new(side, distance)` | Starts an empty dictionary. Any two of its markers will differ in at least `distance` squares, however each is turned or mirrored, and so will any two forms of one marker. |
| `grow_to(size, seed = 0, effort = 20_000, both_prints = false)` | Designs markers until there are `size`, and does nothing if there are that many already. If its search gives up, it fails with `NoRoom`, and keeps those that it found. More effort or another seed may find more. |
| `add(pattern, both_prints = false)` | Adds a pattern of your own and returns its id, or fails with `UnfitPattern`. For `both_prints`, here and above, see [Negatives](#negatives). |
| `size()`, `pattern(id)`, `patterns()` | Read the markers. Ids count from 0. |
| `Dictionary.of(side, distance, patterns)` | Rebuilds a dictionary that you saved. It can't tell if a pattern has been lost or moved. See the [warnings](#warnings). |
| `identify(Sample { dark, hidden })` | Returns the `id`, the clockwise `rotation`, the number of `wrong` squares and the `margin`. Or it fails with a `Refusal`: `:unknown`, `:mirrored`, `:too_hidden` or `:outside_grid`, which is for a bit beyond the grid in `dark` or in `hidden`. |
| `identify_either_print(sample)` | Like `identify`, for a marker that may be printed light on dark. It also returns `is_negative`, and can also be refused as `:ambiguous`. See [Negatives](#negatives). |
| `read_wrapped(sample, least_margin)` | Like `identify`, for a sample with any number of squares hidden. It can also be refused as `:too_weak`. See [Heavy wrap](#heavy-wrap). |
| `wrapped_distance(zone)` | Returns the fewest squares outside the zone in which any two forms differ, which may be 0, or none if there are no markers. It fails with `ZoneOutsideGrid` if the zone has a square beyond the grid, even if there are no markers. |
| `Dictionary.new_wrapped(side, distance, promise)`, `Dictionary.of_wrapped(side, distance, patterns, promise)` | Like `new` and `of`, with a `WrapPromise { zone, distance }` that's kept too. They can also fail with `ZoneOutsideGrid`, which is reported before any unfit pattern. |
| `dictionary.promise` | The wrap promise, or none. It never changes. |
| `dictionary.grid` | Has `square`, `squares_where`, `turn`, `mirror`, `forms` and `draw`. They panic on a square beyond the grid, so test a camera's bits with `holds` before you draw them. |

`identify` usually takes less than a microsecond on a server core with AVX-512. `read_wrapped` looks at
every marker, and so does `identify_either_print` when it accepts a sample, so those take up to about
40 µs among 50,000. [MEASUREMENTS.md](MEASUREMENTS.md) has more times, the memory that's used, the
room that a promise leaves and the rates of misreads.

## What's proved, and what's only tested

These are proved for every dictionary. Only the rules on `identify_either_print` and `both_prints`
cover negatives.

- **A sample within the limit is identified** by `identify`, with the right id and rotation, if it has
  no bit set beyond the grid. No sample is within the limit of two forms.
- **`identify` counts exactly.** `wrong` is the true count for the marker and rotation that it names,
  and `margin` is what's left of the limit. A rotation's name and `degrees` are those of its turn.
  For a pallet that's damaged past the limit, the marker or rotation may be the wrong one.
- **A reflection is never accepted,** whether it's clean with any number of squares hidden, or worn
  within the limit.
- **`identify` gives each refusal just when it should:** `:outside_grid` for a bit beyond the grid, or
  else `:too_hidden` if `distance` or more squares are hidden, or else `:mirrored` if a mirror image
  is within the limit, and `:unknown` if no form is. It never gives `:too_weak` or `:ambiguous`.
- **`identify_either_print` gives the answer in the table under Negatives.** Its `wrong` is the true
  count for the marker, rotation and print that it names, and `margin` is just the least that's
  described there.
- **Further damage within that margin never changes the id, rotation or print, or gets the pallet
  refused.** Each newly hidden square counts as one, and each changed one as two.
- **Extending with `both_prints` leaves each clean, uncovered marker just as readable as it was,** at
  every rotation and in each print, and each new one is read as itself in both. That holds even if
  the call fails. For `grow_to`, it rests on the check below.
- **`identify_either_print` never mistakes a sample that's clean or within the limit,** in either
  print. A marker never gets another id, rotation or print, and a reflection is never accepted.
- **A wrapped reading gives the answer in the table under Heavy wrap,** and its `wrong` and `margin`
  are exact. However much is hidden, it never accepts a clean reflection, or gives a clean marker
  another id or rotation.
- **A marker within a wrap promise is read** at a least margin of 0, with its own id and rotation, if
  the sample has no bit set beyond the grid.
- Whatever `identify` accepts, `read_wrapped` accepts at a least margin of 0, with the same id,
  rotation and `wrong`, and no less margin.
- `wrapped_distance` is exact, is none just for an empty dictionary, and never panics.
- A call that takes a zone fails with `ZoneOutsideGrid` just if the zone has a square beyond the grid.
- `identify`, `identify_either_print` and `read_wrapped` never panic, and always end.
- **A dictionary keeps its distance and any wrap promise,** between any two forms of its markers. For
  `grow_to`, that rests on the check below.
- `add` accepts a pattern just if it's on the grid, the distance and any promise would still be kept
  and, with `both_prints`, its negative is far enough from its own forms and the markers'. It then
  gets the next id. Otherwise nothing changes, and the flaw that's named is one that the pattern has.
  If it has several, these come last, in order: `:too_symmetric_under_wrap`, `:too_close_under_wrap`,
  `:too_like_own_negative` and `:too_like_negative`.
- `Dictionary.of` and `of_wrapped` accept a list on the terms of `add` without `both_prints`, and give
  each pattern its position as its id. So they never refuse what `patterns()` returned, given the same
  side, distance and promise. A failure names the first unfit pattern, and a flaw that it has.
- Extending a dictionary never changes a marker's pattern or id, the grid, the `distance` or the
  `promise`. If `grow_to` succeeds, the dictionary has the size that was asked for, unless it was
  already larger.
- `grid.forms`, `grid.turn` and `grid.mirror` give a pattern's true rotations and mirror images,
  square by square. Those are the forms that all of the above is about.

What `grow_to` designs is checked on every call. It gives each pattern that its search proposes the
same proved test as `add` does, before it keeps it. Nothing is proved about the walk that finds gaps in
a crowded dictionary, or the sieve that turns down patterns under a tight promise. A bug there could
cause a panic, a `NoRoom` or other markers from a seed, but not a bad marker.

These are only tested:

- `add`, `Dictionary.of`, `of_wrapped` and `grow_to` don't panic. Their proofs are about calls that
  return or fail.
- A seed repeats its markers, whether they're grown at once or in steps.
- Hiding one more square than the margin in either print can change the answer.
- `grow_to` finds the room that there is. It fills the small dictionaries in the tests, but in general
  it can miss the last few gaps.
- `grid.square`, `grid.squares_where` and `grid.draw` are right, and so is the wording of failures.
- Growing in steps takes at most twice as long as at once, and the tight promises that
  test/growing.sh tries take at most eight times as long as light ones.

Other times, memory, the counts of markers and the rates of misreads are only measured.

proved.stet has the laws, in the order of the rules in [NOTES.md](NOTES.md), and markers.stet has each
call's own claims. The tests also compare the package with a plain model that goes square by square,
its lookup tables with a look at every form, and the walk with a plain version of it. The scripts in
test/ and slow/ check dictionaries of up to 107,000 markers.
