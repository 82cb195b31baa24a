// Ways to call a dictionary, for markers.tests and negatives.tests.

import ./markers { Dictionary, Rotation, Sample }

// Grows as far as a short search goes.
pub fn grow_briefly(edit dictionary: Dictionary, size: Size, seed: u64) {
  dictionary.grow_to(size, seed, effort: 50) catch e {
    expect e.size == dictionary.size() and e.size < size
    return
  }

  expect dictionary.size() >= size
}

pub type Reader = identify | either_print | wrapped

// Returns which look a sample is taken for, as an id, a rotation and a print, and the margin.
pub fn Reader.read(
  self,
  dictionary: Dictionary,
  sample: Sample,
) -> ((Size, Rotation, Bool), Size)? {
  {
    if self is :either_print {
      found = dictionary.identify_either_print(sample)
      return ((found.id, found.rotation, found.is_negative), found.margin)
    }

    plain = if self is :wrapped {
      dictionary.read_wrapped(sample, 0)
    } else {
      dictionary.identify(sample)
    }

    some(((plain.id, plain.rotation, false), plain.margin))
  } catch _ {
    none
  }
}
