import random
import ./plain { borderline_query, expect_right, far_query }
import ./support/forms { all_forms }

// Adds whichever of some random patterns keep the distance. `kind` is what their numbers of dark
// squares leave when they're halved, or none for a mix.
fn random_lookup(edit rng: random.Rng, grid: Grid, distance: Int, kind: Int?) -> Lookup {
  var lookup = Lookup.new(grid, distance)
  for _ in 0..rng.between(1, 70) {
    var pattern = rng.next() & grid.all_squares()
    if kind == 1 - pattern.count_ones() % 2 { pattern ^= 1 }
    is_lopsided = grid.forms(pattern)[1..].all(form => difference(form, pattern) >= distance)
    if is_lopsided and lookup.find_clash(pattern) is none { lookup.push(pattern) }
  }

  lookup
}

test "a form is found exactly when one is close enough, as the index grows" (
  grid: Grid,
  seed: u64,
) {
  var rng = random.new(seed)
  distance = rng.between(1, grid.area() / 3)
  lookup = random_lookup(edit rng, grid, distance, [some(0), some(1), none][rng.below(3)])
  forms = all_forms(grid, lookup.patterns)
  for _ in 0..4 {
    form = rng.choice(forms) else 0
    query = borderline_query(edit rng, form, grid.area(), distance, [grid.all_squares()])
    expect_right(forms, query, lookup.find(query))

    far = far_query(edit rng, form, grid.area(), distance, [grid.all_squares()])
    clash =
      lookup.find_clash(far.bits).map(at => Found { at, wrong: difference(forms[at], far.bits) })
    expect_right(forms, far, clash)
  }
}

test "a limit only comes down if no form can be just that far" {
  grid = Grid { side: 3 }
  var lookup = Lookup.new(grid, 1)
  for pattern in each<List<u64>>([0b11], [0b100_0011], [0b11, 0b100_0011]) { lookup.push(pattern) }
  query = Query { bits: each(0, 1), visible: ~u64(each(0, 1)), max_wrong: each(0..6) }
  for pattern in lookup.patterns {
    expect lookup.tightened(query).accepts(pattern) == query.accepts(pattern)
  }
}
