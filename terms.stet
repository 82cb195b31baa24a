// The terms that markers.stet's claims and proved.stet's laws are written in.

part of markers

// A marker's nth form, in the order of Grid.forms.
pub spec fn Dictionary.form(self, id: Int, nth: Int) -> u64 { @lookup.form(id * form_count + nth) }

pub spec fn Sample.wrong_squares(self, form: u64) -> Int {
  ((form ^ @dark) & ~@hidden).count_ones()
}

// A marker's nth form in one print. A negative is dark in just the squares where the form is light.
pub spec fn Dictionary.printed_form(self, id: Int, nth: Int, is_negative: Bool) -> u64 {
  if is_negative { @form(id, nth) ^ @grid.all_squares() } else { @form(id, nth) }
}

// The spec's limit: twice the wrong squares plus the hidden ones is less than the distance.
pub spec fn Dictionary.is_within_limit(
  self,
  id: Int,
  nth: Int,
  is_negative: Bool,
  sample: Sample,
) -> Bool {
  wrong = sample.wrong_squares(@printed_form(id, nth, is_negative))
  2 * wrong + sample.hidden.count_ones() < @distance
}

// Whether that holds for one of the first `count` forms of any marker.
pub spec fn Dictionary.has_form_within_limit(
  self,
  sample: Sample,
  is_negative: Bool,
  count: Int,
) -> Bool {
  any at in 0..@size() * form_count {
    at % form_count < count
      and @is_within_limit(at / form_count, at % form_count, is_negative, sample)
  }
}

// Whether every form in one print is past the limit, with at least this much to spare.
pub spec fn Dictionary.is_beyond_limit_by(
  self,
  sample: Sample,
  is_negative: Bool,
  spare: Int,
) -> Bool {
  every at in 0..@size() * form_count {
    wrong = sample.wrong_squares(@printed_form(at / form_count, at % form_count, is_negative))
    2 * wrong + sample.hidden.count_ones() - @distance >= spare
  }
}

// Whether a form fits a wrapped reading with at least this margin. Its position `at` is its
// marker's id times form_count, plus its place in Grid.forms.
pub spec fn Dictionary.fits(self, at: Int, sample: Sample, margin: Int) -> Bool {
  wrong = sample.wrong_squares(@lookup.form(at))
  wrap.is_clear_by(@grid, @lookup.patterns, at, sample.hidden, margin + 1 + 2 * wrong)
}

// Whether two forms agree with every visible square, which makes a wrapped reading too hidden.
pub spec fn Dictionary.has_two_clean_forms(self, sample: Sample) -> Bool {
  any i in 0..@size() * form_count {
    any j in 0..@size() * form_count {
      i != j
        and sample.wrong_squares(@lookup.form(i)) == 0
        and sample.wrong_squares(@lookup.form(j)) == 0
    }
  }
}

// Whether this names the first pattern in a list that's unfit, and a flaw that it really has.
pub spec fn UnfitPattern.is_first_in(
  self,
  patterns: [u64],
  grid: Grid,
  distance: Int,
  promise: WrapPromise?,
) -> Bool {
  any id in 0..patterns.size {
    @pattern == patterns[id]
      and grid.are_apart(distance, patterns[..id])
      and wrap.is_kept(promise, grid, patterns[..id])
      and Rules { promise }.justifies(@flaw, grid, distance, patterns[..id], @pattern)
  }
}
