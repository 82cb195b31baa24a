import random
import ./model
import ./plain { borderline_query, expect_right, far_query }

const quarters: List<u64> = [0x0f0f_0f0f, 0xf0f0_f0f0, 0x0f0f_0f0f << 32, 0xf0f0_f0f0 << 32]

test "arranging by quarters moves each square once, and keeps turns and reflections" {
  var seen: u64 = 0
  for bit in 0..64 {
    forms = model.forms(8, u64(1) << bit).map(by_quarters)
    expect forms[0].count_ones() == 1 and forms[0] & seen == 0
    seen |= forms[0]
    for turns in 0..4 {
      expect turned(forms[0], turns) == forms[turns]
      expect reflected(forms[turns]) == forms[7 - turns]
    }
  }
}

test "a quarter shares its bucket with its reflection, and with nothing else" {
  tables = Folded.new()
  var sharing = List.filled(bucket_count, 0)
  for key in 0..1 << 16 {
    reflection = u16(reflected(u64(key)))
    expect tables.bucket(u32(key)) == tables.bucket(reflection)
    if key <= reflection { sharing[tables.bucket(u32(key))] += 1 }
  }

  expect sharing.all(count => count == 1)
}

fn expect_right_answers(edit rng: random.Rng, patterns: [u64], rounds: Size) {
  var tables = Folded.new()
  for pattern in patterns { tables.push(pattern) }

  forms = model.all_forms(8, patterns)
  for _ in 0..rounds {
    distance = rng.between(1, max_distance)
    form = forms[rng.below(forms.size)]
    query = borderline_query(edit rng, form, 64, distance, quarters)
    expect_right(forms, query, search.find(tables, arranged(query)))
    if tables.glance(arranged(query)) is some(found) { expect_right(forms, query, found) }

    far = far_query(edit rng, form, 64, distance, quarters)
    expect_right(forms, far, search.find_far(tables, arranged(far)))
  }
}

test "the tables find a form exactly when one is close enough" (seed: u64) {
  var rng = random.new(seed)
  patterns = List.filled_by(rng.between(1, 4), _ => rng.next())
  expect_right_answers(edit rng, patterns, rounds: 4)
}

test "forms are found in buckets that have overflowed" {
  var rng = random.new(1)
  patterns = List.filled_by(60, _ => (rng.next() & ~quarters[0]) | 0x0102_0304)
  expect_right_answers(edit rng, patterns, rounds: 100)
}

test "a glance is enough for any form with a clean quarter" {
  var tables = Folded.new()
  tables.push(0x9e37_79b9_7f4a_7c15)
  flips = u64(0x8100_0000_0000_0081) & ~quarters[each(0..4)]
  for at, form in model.forms(8, 0x9e37_79b9_7f4a_7c15) {
    query = Query { bits: form ^ flips, visible: u64.max_value(), max_wrong: 3 }
    expect tables.glance(arranged(query)) == Found { at, wrong: 3 }
  }
}
