// Measures what MEASUREMENTS.md says about wrap: how many markers fit under a promise, how often
// samples are misread, and how long the calls take.

import markers { Dictionary, Distance, Grid, Rotation, Sample, Side, WrapPromise }
import random
import /support/samples { bottom_rows, random_bits }

fn count_markers(side: Side, distance: Distance, rows: Size, wrapped_distances: [Distance]) {
  zone = bottom_rows(Grid { side }, rows)
  Console.print("{side} by {side}, distance {distance}, {rows} rows under wrap")
  for promised in wrapped_distances {
    start = Clock.monotonic()
    var dictionary =
      Dictionary.new_wrapped(side, distance, WrapPromise { zone, distance: promised })
    dictionary.grow_to(1_000_000) catch no_room {
      Console.print(
        "  promise of {promised}: {no_room.size} markers in {Clock.monotonic() - start}"
      )
    }
  }
}

const tries = 1_000_000

// Shows markers with this many visible squares wrong, or else random squares.
fn count_misreads(dictionary: Dictionary, hidden: u64, wrong: Size?) {
  grid = dictionary.grid
  patterns = dictionary.patterns()
  visible = grid.all_squares() & ~hidden
  var line = if wrong is some(count) { "  {count} wrong:" } else { "  random:" }
  for least_margin in 0..3 {
    var rng = random.new(1), right = 0, misread = 0
    for _ in 0..tries {
      (id, rotation) = (rng.below(patterns.size), Rotation.all[rng.below(4)])
      dark = match wrong {
        some(count) => grid.turn(patterns[id], rotation) ^ random_bits(edit rng, visible, count)
        none => rng.next() & grid.all_squares()
      }

      found = dictionary.read_wrapped(Sample { dark, hidden }, least_margin) catch _ { continue }
      if wrong is not none and (found.id, found.rotation) == (id, rotation) {
        right += 1
      } else {
        misread += 1
      }
    }

    line.add(" | {right} read, {misread} misread")
  }

  Console.print(line)
}

fn report_misreads(title: Str, take dictionary: Dictionary) {
  dictionary.grow_to(100)
  zone = bottom_rows(dictionary.grid, 2)
  measured = dictionary.wrapped_distance(zone) else panic("there are markers")
  Console.print("100 markers {title}, wrapped distance {measured}, at least margins of 0, 1 and 2")
  for wrong in 0..=6 { count_misreads(dictionary, zone, wrong) }
  count_misreads(dictionary, zone, none)
}

// Every reading looks at every marker, so random squares take as long as any others.
fn time_calls(side: Side, distance: Distance, size: Size) {
  var dictionary = Dictionary.new(side, distance), rng = random.new(1), accepted = 0
  dictionary.grow_to(size)
  zone = bottom_rows(dictionary.grid, 2)

  start = Clock.monotonic()
  for _ in 0..10_000 {
    sample = Sample { dark: rng.next() & dictionary.grid.all_squares(), hidden: zone }
    _ = dictionary.read_wrapped(sample, 0) catch _ { continue }
    accepted += 1
  }

  read = Clock.monotonic()
  promised = dictionary.wrapped_distance(zone) else panic("there are markers")
  measured = Clock.monotonic()
  _ = Dictionary.of_wrapped(side, distance, dictionary.patterns(), WrapPromise {
    zone,
    distance: promised,
  })

  rebuilt = Clock.monotonic()

  micros = F64((read - start).micros()) / 10_000.0
  Console.print("{size} of {side} by {side} at distance {distance}, {accepted} of 10,000 accepted")
  Console.print(
    "  read {micros.to_fixed(2)}us, measure {measured - read}, rebuild {rebuilt - measured}"
  )
}

// Grows 8 by 8 markers under a promise for the bottom two rows, and gives the time up to each size.
fn time_growing(distance: Distance, promised: Distance, sizes: [Size]) {
  promise = WrapPromise { zone: bottom_rows(Grid { side: 8 }, 2), distance: promised }
  var dictionary = Dictionary.new_wrapped(8, distance, promise)
  Console.print("growing 8 by 8 at distance {distance}, with a promise of {promised}")
  start = Clock.monotonic()
  for size in sizes {
    dictionary.grow_to(size)
    Console.print("  {size} markers in {Clock.monotonic() - start}")
  }
}

fn main() {
  time_calls(side: 6, distance: 12, size: 100)
  time_calls(side: 8, distance: 17, size: 5_000)
  time_calls(side: 8, distance: 14, size: 50_000)

  time_growing(distance: 14, promised: 5, [10_000, 25_000, 50_000, 100_000])
  time_growing(distance: 14, promised: 9, [10_000, 25_000, 50_000, 100_000])
  time_growing(distance: 14, promised: 10, [10_000, 25_000, 50_000])
  time_growing(distance: 14, promised: 11, [10_000])

  count_markers(side: 6, distance: 12, rows: 2, [3, 4, 5, 6, 7])
  count_markers(side: 6, distance: 12, rows: 3, [2, 3, 4, 5])
  count_markers(side: 7, distance: 16, rows: 2, [7, 9, 11])
  count_markers(side: 8, distance: 22, rows: 2, [11, 13, 15])

  report_misreads("with no promise", Dictionary.new(6, 12))
  promise = WrapPromise { zone: bottom_rows(Grid { side: 6 }, 2), distance: 5 }
  report_misreads("under a promise", Dictionary.new_wrapped(6, 12, promise))
}
