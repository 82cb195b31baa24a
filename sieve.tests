import random
import ./model
import ./support/samples { random_bits }

test "a pattern is ruled out just if a form that agrees in a key is too close" (
  grid: Grid,
  seed: u64,
) {
  var rng = random.new(seed), markers = List<u64>()
  all = grid.all_squares()
  zone = random_bits(edit rng, all, rng.below(grid.area() / 2))
  promise = Promise { zone, distance: rng.between(1, grid.side + 2) }
  var sieve = Sieve.new(grid, promise)
  for _ in 0..3 {
    for _ in 0..rng.between(1, 2) { markers.push(rng.next() & all) }
    sieve.catch_up(markers)

    // One of its forms is one square short of the promise from a marker's, or just keeps it.
    taken = model.all_forms(grid.side, markers)
    flips =
      random_bits(edit rng, all & ~zone, promise.distance - rng.below(2)) | (rng.next() & zone)
    forms = model.forms(grid.side, taken[rng.below(taken.size)] ^ flips)
    expect sieve.rules_out(forms[rng.below(8)]) == forms.any(form => taken.any(other => {
      sieve.tables.any(table => (form ^ other) & table.key == 0)
        and model.wrong_squares(form, other, zone) < promise.distance
    }))
  }
}
