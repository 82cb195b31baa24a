// Keeps a dictionary's patterns, and finds the form of one that's close to a query. A form's
// position is its marker's id times form_count, plus its place in Grid.forms.

part proofs/lookup

import cpu/simd512
import ./folded { Folded }
import ./grid { Distance, Grid, difference, form_count }
import ./proofs/bits
import ./query { Found, Query }
import ./search { Tables }
import ./split { Split }

// This many markers are scanned faster than tables are searched. More can't be further apart than
// half the grid (the Plotkin bound), so the tables never need more keys than they have.
const max_scanned = 16

pub type Lookup {
  pub readonly grid: Grid,
  pub readonly distance: Distance,
  pub readonly patterns: List<u64> = [],
  // How many patterns have an even number of dark squares, and how many an odd number.
  pub readonly parity_counts: [Size; 2] = [0, 0],
  index: Index = :scanned([]),
}
  claim every pattern in @patterns { @grid.holds(pattern) }
  claim @grid.are_apart(@distance, @patterns)
  claim every parity, count in @parity_counts {
    count == @patterns.count(pattern => pattern.count_ones() % 2 == parity)
  }
  claim @index.stands_for(@grid, @distance, @patterns)

pub fn Lookup.new(grid: Grid, distance: Distance) -> Lookup { Lookup { grid, distance } }

pub fn Lookup.push(edit self, pattern: u64) {
  require @grid.holds(pattern)
  proved require @grid.are_apart(@distance, @patterns + [pattern])
  claim @patterns == old @patterns + [pattern]

  @patterns.push(pattern)
  @parity_counts[pattern.count_ones() % 2] += 1
  if @patterns.size <= @index.capacity() {
    @index.file(@grid, pattern, proof_only(@distance), proof_only(old @patterns))
  } else {
    @index = :scanned([])  // Frees the old one first.
    @index = Index.of(@grid, @distance, @patterns)
  }
}

type Index = scanned(List<u64>) | split(Split) | folded(Folded)

fn Index.of(grid: Grid, distance: Int, patterns: [u64]) -> Index {
  proved require every pattern in patterns { grid.holds(pattern) }
  claim result.stands_for(grid, distance, patterns)

  var index: Index = if patterns.size <= max_scanned {
    :scanned([])
  } else if folded.suits(grid, distance, patterns.size) {
    :folded(Folded.new())
  } else {
    :split(Split.new(grid.area(), distance, patterns.size * form_count))
  }

  for id, pattern in patterns {
    index.file(grid, pattern, proof_only(distance), proof_only(patterns[..id]))
  }

  index
}

// How many markers it has room for.
fn Index.capacity(self) -> Size {
  match self {
    :scanned(_) => max_scanned
    :split(tables) => tables.capacity / form_count
    :folded(_) => folded.capacity
  }
}

simd fn Index.file(
  edit self,
  grid: Grid,
  pattern: u64,
  distance: ProofOnly<Int>,
  earlier: ProofOnly<List<u64>>,
) {
  proved require grid.holds(pattern) and @stands_for(grid, distance, earlier)
  claim @stands_for(grid, distance, earlier + [pattern])

  simd512.enable()
  match edit self {
    :scanned(forms) => forms.extend(grid.forms(pattern))
    :split(tables) => {
      spec before = tables
      forms = grid.forms(pattern)
      for nth, form in forms {
        invariant tables.words == before.words + forms[..nth] and tables.keys() == before.keys()

        tables.push(form)
      }
    }
    :folded(tables) => tables.push(pattern)
  }
}

// Returns a form that the query accepts, if there is one. A `simd` caller gets vector code.
pub inline fn Lookup.find(self, query: Query) -> Found? {
  require query.is_within(@distance)
  claim if result is none {
    every at in 0..@size() { not query.accepts(@form(at)) }
  }

  claim if result is some(found) {
    found.at < @size() and query.is_answer(@form(found.at), found)
  }

  proof folded.arranging_keeps_answers(query)
  proof forms_have_known_parities(self)
  match @index {
    :scanned(forms) => query.scan(forms)
    :split(tables) => tables.glance(query) else search_fully(tables, @tightened(query))
    :folded(tables) => {
      arranged = folded.arranged(query)
      tables.glance(arranged) else search_fully(tables, @tightened(arranged))
    }
  }
}

// This is a function of its own so that a glance doesn't pay for its registers and stack.
simd fn search_fully<T: Tables>(tables: T, query: Query) -> Found? {
  proved require query.is_within(4 * tables.keys().size)
  claim search.is_right(tables, query, result)
  claim if result is none { search.accepts_none(tables, query) }

  simd512.enable()
  search.find(tables, query)
}

// Returns the position of a form that's less than the distance from a pattern. Turning or mirroring
// two patterns together doesn't change their difference, so this covers the pattern's forms too.
pub simd fn Lookup.find_clash(self, pattern: u64) -> Size? {
  claim if result is none {
    every at in 0..@size() { difference(@form(at), pattern) >= @distance }
  }

  claim if result is some(at) { at < @size() and difference(@form(at), pattern) < @distance }

  simd512.enable()
  query = @tightened(Query { bits: pattern, visible: u64.max_value(), max_wrong: @distance - 1 })
  proof folded.arranging_keeps_answers(query)
  found = match @index {
    :scanned(forms) => query.scan(forms)
    :split(tables) => tables.find_far(query)
    :folded(tables) => search.find_far(tables, folded.arranged(query))
  }

  prove if found is some(near) { query.is_answer(@form(near.at), near) }
  prove if found is none {
    every at in 0..@size() { not query.accepts(@form(at)) }
  }

  proof forms_have_known_parities(self)
  prove every form: u64 { query.wrong_bits(form) == difference(form, pattern) }
  found?.at
}

// Markers are often all even or all odd. If nothing's hidden, they then all have an odd number of
// wrong squares or all an even number, and a limit of the other kind can come down by one. That
// saves the last ring, which is the largest.
inline fn Lookup.tightened(self, query: Query) -> Query {
  claim result.bits == query.bits and result.visible == query.visible
  claim result.max_wrong <= query.max_wrong
  claim every word: u64 {
    if @has_parity_of(word) and query.accepts(word) { result.accepts(word) }
  }

  prove every word: u64 {
    (word ^ query.bits).count_ones() % 2 == (word.count_ones() + query.bits.count_ones()) % 2
  } by {
    bits.parities_add_up(word, query.bits)
  }

  is_slack = (query.visible == u64.max_value())
    & (query.max_wrong > 0)
    & (@parity_counts[(query.bits.count_ones() + query.max_wrong) % 2] == 0)
  Query { ..query, max_wrong: query.max_wrong - Int(is_slack) }
}

// The claims are written in these terms, which don't use the index.

pub spec fn Lookup.size(self) -> Int { @patterns.size * form_count }

pub spec fn Lookup.form(self, at: Int) -> u64 { @grid.form_at(@patterns, at) }
