// What an index has to hold, whichever layout it has.

part of lookup

spec fn Index.stands_for(self, grid: Grid, distance: Int, patterns: [u64]) -> Bool {
  size = patterns.size * form_count
  match self {
    :scanned(forms) => forms.size == size
      and every at in 0..size { forms[at] == grid.form_at(patterns, at) }
    :split(tables) => distance <= 4 * tables.keys().size
      and tables.size() == size
      and every at in 0..size { tables.word(at) == grid.form_at(patterns, at) }
    :folded(tables) => grid.side == 8
      and distance <= 4 * tables.keys().size
      and tables.size() == size
      and every at in 0..size {
        tables.word(at) == folded.quartered(grid.form_at(patterns, at))
      }
  }
}

spec fn Lookup.has_parity_of(self, word: u64) -> Bool { @parity_counts[word.count_ones() % 2] > 0 }

proof fn forms_have_known_parities(lookup: Lookup) {
  claim every at in 0..lookup.size() {
    lookup.has_parity_of(lookup.form(at))
      and lookup.has_parity_of(folded.quartered(lookup.form(at)))
  } by {
    pattern = lookup.patterns[at / form_count]
    grid.forms_keep_differences(lookup.grid, pattern, pattern, at % form_count)
    folded.quarters_keep_counts(lookup.form(at))
  }
}
