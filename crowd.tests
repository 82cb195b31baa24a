import random

fn plain_penalty(distance: Int, forms: [u64], pattern: u64) -> Int {
  forms.sum(form => max(0, distance - (form ^ pattern).count_ones()).pow(2))
}

fn expect_plain_crowding(edit crowd: Crowd, pattern: u64, squares: [Int]) {
  crowding = crowd.measure(pattern)
  expect crowding.is_clear == (plain_penalty(crowd.distance, crowd.forms, pattern) == 0)

  left_out = squares.map(square => {
    plain_penalty(crowd.distance, crowd.forms, pattern ^ (u64(1) << square))
      - Int(crowding.after_flip[square])
  })

  expect left_out.min() == left_out.max()
}

// Flips up to `most` squares.
fn changed(edit rng: random.Rng, pattern: u64, area: Size, most: Size) -> u64 {
  var word = pattern
  for _ in 0..rng.between(0, most) { word ^= u64(1) << rng.below(area) }
  word
}

test "crowding is the plain sum, as the pattern moves and forms are added" (seed: u64) {
  var rng = random.new(seed)
  area = rng.between(3, 8).pow(2)
  var crowd = Crowd.new(area, rng.between(1, area)), pattern = changed(edit rng, 0, area, area)
  for _ in 0..6 {
    for _ in 0..rng.below(5) {
      crowd.push(changed(edit rng, pattern, area, 2 * crowd.distance))
    }

    pattern = changed(edit rng, pattern, area, if rng.chance(0.8) { 2 } else { area })
    expect_plain_crowding(edit crowd, pattern, List.filled_by(area, square => square))
  }
}

test "a form counts at every difference, up to every distance" {
  form: u64 = each(0, 1)
  for distance in 1..=64 {
    var crowd = Crowd.new(64, distance)
    crowd.push(form)
    for apart in 1..=64 {
      expect_plain_crowding(edit crowd, u64.max_value() >> (64 - apart), [0, 1, 63])
    }

    expect_plain_crowding(edit crowd, 0, [0, 1, 63])
  }
}

test "forms count in every block, however many are near" {
  var rng = random.new(1), crowd = Crowd.new(64, each(20, 21, 64))
  for _ in 0..1100 { crowd.push(changed(edit rng, 0, 64, 30)) }
  for _ in 0..5 {
    expect_plain_crowding(edit crowd, changed(edit rng, 0, 64, 9), [0, 31, 32, 63])
  }
}
