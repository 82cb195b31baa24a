// How wear changes what a sample is near, and which forms stop a clean marker from being read.

part of proved

// Two forms differ only where a sample is hidden, or wrong for one of them. That still holds with
// the same squares swapped in both.
proof fn sample_joins_forms(a: u64, b: u64, swapped: u64, sample: Sample) {
  claim difference(a, b)
    <= sample.wrong_squares(a ^ swapped)
      + sample.wrong_squares(b ^ swapped)
      + sample.hidden.count_ones()
}

// A changed square adds or takes away one wrong square, and a hidden one can only take one away.
proof fn damage_moves_a_form(form: u64, sample: Sample, later: Sample) {
  require sample.hidden & ~later.hidden == 0

  spec changed = ((sample.dark ^ later.dark) & ~later.hidden).count_ones()
  spec covered = (later.hidden & ~sample.hidden).count_ones()
  claim later.hidden.count_ones() == sample.hidden.count_ones() + covered
  claim later.wrong_squares(form) <= sample.wrong_squares(form) + changed
  claim later.wrong_squares(form) >= sample.wrong_squares(form) - changed - covered

  bits.sample_joins_visible_squares(form, later.dark, sample.dark, later.hidden)
  bits.sample_joins_visible_squares(form, sample.dark, later.dark, later.hidden)
  bits.hiding_takes_one_each(form ^ sample.dark, sample.hidden, later.hidden)
}

// Whether the negative of a marker's nth form is within the limit of the form at a position.
spec fn is_like_negative(dictionary: Dictionary, id: Int, nth: Int, at: Int) -> Bool {
  other = dictionary.form(at / form_count, at % form_count)
  2 * difference(other, dictionary.printed_form(id, nth, true)) < dictionary.distance
}

// A clean, uncovered form has the same rivals in the other print, whichever print it's in.
proof fn rivals_of_a_clean_form(
  dictionary: Dictionary,
  sample: Sample,
  id: Size,
  nth: Int,
  is_negative: Bool,
) {
  require id < dictionary.size(), 0 <= nth < form_count
  require sample.dark == dictionary.printed_form(id, nth, is_negative), sample.hidden == 0

  spec grid = dictionary.grid
  claim grid.holds(sample.dark | sample.hidden)
  claim every at in 0..dictionary.size() * form_count {
    dictionary.is_within_limit(at / form_count, at % form_count, not is_negative, sample)
      == is_like_negative(dictionary, id, nth, at)
  } by {
    other = dictionary.form(at / form_count, at % form_count)
    bits.either_side_can_be_swapped(other, dictionary.form(id, nth), grid.all_squares())
  }

  prove grid.holds(dictionary.form(id, nth))
}

// After extending for both prints, a form is only like a negative if it already was.
proof fn extending_adds_no_rival(before: Dictionary, after: Dictionary, id: Size, nth: Int) {
  require after.grid == before.grid, after.distance == before.distance
  require before.size() <= after.size(), id < after.size(), 0 <= nth < form_count
  require every kept in 0..before.size() { after.pattern(kept) == before.pattern(kept) }
  require negatives.allows_from(before.size(), after.grid, after.distance, after.patterns())

  claim every at in 0..after.size() * form_count {
    is_like_negative(after, id, nth, at)
      == (id < before.size()
        and at < before.size() * form_count
        and is_like_negative(before, id, nth, at))
  } by {
    (grid, distance, other) = (after.grid, after.distance, at / form_count)
    (mine, theirs) = (after.patterns()[id], after.patterns()[other])
    if other >= max(id, before.size()) {
      negatives.every_form_is_separated(grid, distance, mine, theirs, nth, at % form_count)
    } else if id >= before.size() {
      negatives.every_form_is_separated(grid, distance, theirs, mine, at % form_count, nth)
    }
  }
}
