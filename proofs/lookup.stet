// What an index has to hold, whichever layout it has.

part of lookup

spec fn Index.stands_for(self, grid: Grid, patterns: [u64]) -> Bool {
  size = patterns.size * form_count
  match self {
    :scanned(forms) => forms.size == size
      and every at in 0..size { forms[at] == grid.form_at(patterns, at) }
    :split(tables) => tables.size() == size
      and every at in 0..size { tables.word(at) == grid.form_at(patterns, at) }
    :folded(tables) => grid.side == 8 and tables.size() == size and every at in 0..size {
      tables.word(at) == folded.quartered(grid.form_at(patterns, at))
    }
  }
}
