// Why words that are arranged by quarters can stand for the markers' forms.

part of folded

// Works out `by_quarters` without its table. Only proofs use it.
fn moved_squares(squares: u64) -> u64 {
  var word: u64 = 0
  for bit in 0..16 {
    // These have a digit for each square of `quarter`, from the right.
    (row, column) =
      ((0x332321_211000_3210 >> (4 * bit)) & 7, (0x211000_332321_3210 >> (4 * bit)) & 7)
    word |= ((squares >> (8 * row + column)) & 1) <<% bit
    word |= ((squares >> (8 * column + 7 - row)) & 1) <<% (bit + 16)
    word |= ((squares >> (8 * (7 - row) + 7 - column)) & 1) <<% (bit + 32)
    word |= ((squares >> (8 * (7 - column) + row)) & 1) <<% (bit + 48)
  }

  word
}

spec fn place_of_row(squares: u64, row: Int) -> u64 {
  require 0 <= row < 8

  places[row][u8.wrap(squares >> (8 * row))]
}

proof fn places_are_right(squares: u64) {
  claim quartered(squares)
    == place_of_row(squares, 0)
      | place_of_row(squares, 1)
      | place_of_row(squares, 2)
      | place_of_row(squares, 3)
      | place_of_row(squares, 4)
      | place_of_row(squares, 5)
      | place_of_row(squares, 6)
      | place_of_row(squares, 7)
}

// A word's nth form, in the order of Grid.forms.
spec fn form_of(word: u64, nth: Int) -> u64 {
  require 0 <= nth < form_count

  if nth < 4 { turned(word, nth) } else { reflected(turned(word, 7 - nth)) }
}

proof fn form_by_quarters(pattern: u64, nth: Int) {
  require 0 <= nth < form_count

  spec full = Grid { side: 8 }
  claim form_of(quartered(pattern), nth) == quartered(full.form(pattern, nth))

  decreases nth

  grid.forms_by_moves(full, pattern)
  moves_by_quarters(pattern)
  if nth % 4 != 0 {
    form_by_quarters(pattern, nth - 1)
    moves_by_quarters(full.form(pattern, nth - 1))
    next_form(quartered(pattern), nth)
  }
}

proof fn next_form(word: u64, nth: Int) {
  require 0 <= nth < form_count, nth % 4 != 0
  claim form_of(word, nth) == turned(form_of(word, nth - 1), 1) by { cases nth }
}

proof fn moves_by_quarters(squares: u64) {
  claim quartered(Grid { side: 8 }.turned(squares)) == turned(quartered(squares), 1)
  claim quartered(Grid { side: 8 }.mirrored(squares)) == form_of(quartered(squares), 4)
}

pub proof fn arranging_keeps_answers(query: Query) {
  claim (~quartered(query.visible)).count_ones() == (~query.visible).count_ones()

  claim every squares: u64 {
    arranged(query).wrong_bits(quartered(squares)) == query.wrong_bits(squares)
  } by {
    arranging_keeps_counts(query, squares)
  }
}

proof fn arranging_keeps_counts(query: Query, squares: u64) {
  claim arranged(query).wrong_bits(quartered(squares)) == query.wrong_bits(squares)
  claim (~quartered(query.visible)).count_ones() == (~query.visible).count_ones()

  wrong = (squares ^ query.bits) & query.visible
  prove (quartered(squares) ^ quartered(query.bits)) & quartered(query.visible) == quartered(wrong)
  prove ~quartered(query.visible) == quartered(~query.visible)
  quarters_keep_counts(wrong)
}

pub proof fn quarters_keep_counts(squares: u64) {
  claim quartered(squares).count_ones() == squares.count_ones()
}

spec fn entry_of(id: Int, word: u64, turns: Int) -> u64 {
  opaque

  require 0 <= id < capacity, 0 <= turns < 4

  (turned(word, turns) & word_bits) | u64((id + 1) * 4 + turns)
}

spec fn is_filed(entries: Buckets, id: Int, word: u64, turns: Int) -> Bool {
  require 0 <= id < capacity, 0 <= turns < 4

  entries.has(bucket_of(u16.wrap(turned(word, turns))), entry_of(id, word, turns))
}

// Which of a marker's four entries stands for its nth form under a key.
spec fn entry_turns(nth: Int, nth_key: Int) -> Int {
  require 0 <= nth < form_count, 0 <= nth_key < 4

  if nth < 4 { (nth + 4 - nth_key) % 4 } else { (7 - nth + nth_key) % 4 }
}

proof fn entry_stands_for_word(tables: Folded, nth_key: Int, id: Int, nth: Int, query: Query) {
  require 0 <= nth_key < 4, 0 <= id < tables.words.size, 0 <= nth < form_count

  spec entry = entry_of(id, tables.words[id], entry_turns(nth, nth_key))
  claim search.stands_for_word(tables, nth_key, id * form_count + nth, query, entry)

  entry_passes(tables, nth_key, id, nth, query)
  prove tables.word(id * form_count + nth) == form_of(tables.words[id], nth)
  prove tables.keys()[nth_key] == quarter_keys[nth_key]
  unfold search.stands_for_word(tables, nth_key, id * form_count + nth, query, entry)
}

proof fn entry_passes(tables: Folded, nth_key: Int, id: Int, nth: Int, query: Query) {
  require 0 <= nth_key < 4, 0 <= id < tables.words.size, 0 <= nth < form_count

  spec key = quarter_keys[nth_key]
  spec form = form_of(tables.words[id], nth)
  spec entry = entry_of(id, tables.words[id], entry_turns(nth, nth_key))
  claim tables.entries.has(bucket_of(key.of(form)), entry)
  claim if query.accepts(form) { tables.check(nth_key, query, entry) is not none }
  claim tables.wrong_bits(tables.view(nth_key, query), entry)
    <= query.wrong_bits(form) - key.share(query.wrong_places(form))

  (word, turns) = (tables.words[id], entry_turns(nth, nth_key))
  entry_has_parts(id, word, turns)
  form_shares_bucket(word, nth, nth_key)
  entry_seems_close(entry, word, nth, nth_key, query)
  prove if nth < 4 {
    (Int(entry & ~word_bits) + nth_key) & 3 == nth
  } else {
    (Int(entry & ~word_bits) - nth_key) & 3 == 7 - nth
  }
}

proof fn entry_has_parts(id: Int, word: u64, turns: Int) {
  require 0 <= id < capacity, 0 <= turns < 4
  claim entry_of(id, word, turns) & ~word_bits == (id + 1) * 4 + turns
  claim entry_of(id, word, turns) & word_bits == turned(word, turns) & word_bits
}

proof fn form_shares_bucket(word: u64, nth: Int, nth_key: Int) {
  require 0 <= nth < form_count, 0 <= nth_key < 4

  spec key = quarter_keys[nth_key].of(form_of(word, nth))
  spec filed = u16.wrap(turned(word, entry_turns(nth, nth_key)))
  claim key < 1 << 16 and bucket_of(key) == bucket_of(filed)

  prove key == if nth < 4 { filed } else { u16.wrap(reflected(filed)) }
  reflection_shares_bucket(filed)
}

proof fn reflection_shares_bucket(key: u16) {
  claim bucket_of(u16.wrap(reflected(key))) == bucket_of(key)
}

proof fn entry_seems_close(entry: u64, word: u64, nth: Int, nth_key: Int, query: Query) {
  require 0 <= nth < form_count, 0 <= nth_key < 4
  require entry & word_bits == turned(word, entry_turns(nth, nth_key)) & word_bits

  spec view = BothWays.of(query.bits, query.visible, nth_key)
  spec wrong = query.wrong_places(form_of(word, nth))
  spec seen = if nth < 4 {
    (entry ^ view.bits) & view.visible
  } else {
    (entry ^ view.reflected_bits) & view.reflected_visible
  }

  claim seen.count_ones() <= wrong.count_ones() - quarter_keys[nth_key].share(wrong)

  (form, owned) = (form_of(word, nth), quarter_keys[nth_key].owned)
  unfold quarter_keys[nth_key].share(wrong)
  entry_is_turned_form(word, nth, nth_key)
  if nth < 4 {
    bits.omitted_bits_are_not_counted(wrong, owned, 16 * (-nth_key & 3), word_bits)
    bits.rotated_parts(entry, form, query.bits, query.visible, 16 * (-nth_key & 3), word_bits)
  } else {
    bits.omitted_bits_are_not_counted(reflected(wrong), reflected(owned), 16 * nth_key, word_bits)
    bits.rotated_parts(
      entry,
      reflected(form),
      reflected(query.bits),
      reflected(query.visible),
      16 * nth_key,
      word_bits,
    )
    reflection_goes_bit_by_bit(form, query.bits)
    reflection_goes_bit_by_bit(form ^ query.bits, query.visible)
    reflection_goes_bit_by_bit(wrong, owned)
    reflection_keeps_count(wrong)
  }
}

proof fn entry_is_turned_form(word: u64, nth: Int, nth_key: Int) {
  require 0 <= nth < form_count, 0 <= nth_key < 4

  spec form = form_of(word, nth)
  claim turned(word, entry_turns(nth, nth_key))
    == if nth < 4 { turned(form, -nth_key) } else { turned(reflected(form), nth_key) }
}

proof fn reflection_goes_bit_by_bit(a: u64, b: u64) {
  claim reflected(a ^ b) == reflected(a) ^ reflected(b)
  claim reflected(a & b) == reflected(a) & reflected(b)
}

proof fn reflection_keeps_count(word: u64) {
  claim reflected(word).count_ones() == word.count_ones()
}
