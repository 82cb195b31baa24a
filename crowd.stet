// Measures how crowded a pattern is by the forms near it, as it changes a square at a time.
//
// Each form has a counter of how far it is from an anchor, which follows the pattern. The counters
// are bit-sliced: one bit of 512 of them is in one vector, the next bit in another, and so on. So
// a move changes them all in a few operations, and their top bits show which forms are near.
//
// The anchor moves two squares at a time, and its number of dark squares is odd just if the
// distance is. An even form that's not within the distance of it is then at least two further, and
// so isn't within the distance of any pattern beside it either. An odd form is counted as one
// nearer than it is, to the same effect.

import masks
import cpu/simd512

// Has a bit for each of a block of forms.
type Plane = [u64; 8]

const block_size = 512

const counter_bits = 5
const top_bit = counter_bits - 1

type Counters = [Plane; counter_bits]

// Past this distance the counters would miss the closest forms. Few fit, so all count as near.
const max_counted_distance = 30

pub type Crowd {
  pub readonly distance: Int,
  // For each difference, how much more it costs to flip a square that differs than one that agrees.
  gains: [u16; 65],
  anchor: u64,
  forms: List<u64> = [],
  // For each square, which forms have it dark.
  squares: List<List<Plane>>,
  counters: List<Counters> = [],
  // Has every form that's within the distance of the anchor or of a pattern beside it.
  near: List<u64> = [],
  // Scratch space for the groups of 64 forms in which one is near.
  near_groups: List<u32> = [],
}

// `is_clear` says that no form is closer than the distance. `after_flip` has the total penalty with
// each square flipped, less an amount that's the same for all of them.
pub data Crowding { is_clear: Bool, after_flip: [u32; 64] }

// What it costs to be only `apart` squares from a form.
pub inline fn penalty(distance: Int, apart: Int) -> Int {
  shortfall = max(0, distance - apart)
  shortfall * shortfall
}

pub fn Crowd.new(area: Size, distance: Int) -> Crowd {
  var gains = [u16(0); 65]
  for apart, edit gain in gains {
    gain = u16(penalty(distance, apart - 1) - penalty(distance, apart + 1))
  }

  Crowd { distance, gains, anchor: u64(distance % 2), squares: List.filled(area, List<Plane>()) }
}

pub fn Crowd.push(edit self, form: u64) {
  at = @forms.size
  if at % block_size == 0 {
    for edit planes in @squares { planes.push([0; 8]) }
    @counters.push([[0; 8]; counter_bits])
    @near_groups.grow_by(8, 0)
  }

  (block, group, bit) = (at / block_size, at / 64 % 8, at % 64)
  for square, edit planes in @squares { planes[block][group] |= ((form >> square) & 1) << bit }

  // It counts in twos, from -1 at the distance, so a near form has the top bit set.
  counter = ((form ^ @anchor).count_ones() - form.count_ones() % 2 - @distance) / 2 - 1
  for i, edit plane in @counters[block] {
    plane[group] = (plane[group] & ~(u64(1) << bit)) | (u64((counter >> i) & 1) << bit)
  }

  if counter < 0 { @near.push(form) }
  @forms.push(form)
}

pub simd fn Crowd.measure(edit self, pattern: u64) -> Crowding {
  simd512.enable()
  if (pattern ^ @anchor).count_ones() > 1 {
    while (pattern ^ @anchor).count_ones() > 1 { @move_toward(pattern) }
    @list_near()
  }

  // No gain is over 256, so the sum of this many fits the narrow lanes.
  var after_flip = [u32(0); 64], least = 64
  for forms in @near.chunks(255) {
    var sums = [[u16(0); 32]; 2]
    for form in forms {
      differing = form ^ pattern
      least = min(least, differing.count_ones())
      gain = @gains[differing.count_ones()]
      for half in 0..2 {
        bits = u32.wrap(differing >> (32 * half))
        for k in 0..32 {
          sums[half][k] +%= if (bits >> k) & 1 == 1 { gain } else { 0 }
        }
      }
    }

    for half in 0..2 {
      for k in 0..32 { after_flip[32 * half + k] += sums[half][k] }
    }
  }

  Crowding { is_clear: least >= @distance, after_flip }
}

// The same measure, by just the `visible` squares.
pub type WrappedCrowd { pub readonly visible: u64, crowd: Crowd }

pub fn WrappedCrowd.new(area: Size, distance: Int, zone: u64) -> WrappedCrowd {
  WrappedCrowd { visible: ~zone, crowd: Crowd.new(area, distance) }
}

pub fn WrappedCrowd.distance(self) -> Int { @crowd.distance }

pub fn WrappedCrowd.push(edit self, form: u64) { @crowd.push(form & @visible) }

pub simd fn WrappedCrowd.add_crowding(edit self, edit total: Crowding, pattern: u64) {
  simd512.enable()
  seen = pattern & @visible
  crowding = @crowd.measure(seen)

  // That leaves out the penalty with every form one further away. Flipping a hidden square moves
  // none of them, so it costs this much more.
  var standstill: u32 = 0
  for form in @crowd.near {
    apart = (form ^ seen).count_ones()
    standstill += u32(penalty(@distance(), apart) - penalty(@distance(), apart + 1))
  }

  if not crowding.is_clear { total.is_clear = false }
  for k in 0..64 {
    total.after_flip[k] += if (@visible >> k) & 1 == 1 {
      crowding.after_flip[k]
    } else {
      standstill
    }
  }
}

// Flips two squares of the anchor. A form gets further if it agreed in both, and nearer if it
// differed in both.
inline fn Crowd.move_toward(edit self, pattern: u64) {
  first = (pattern ^ @anchor).trailing_zeros()
  second = masks.clear_first_set_bit(pattern ^ @anchor).trailing_zeros()
  (was_first, was_second) = (0 -% ((@anchor >> first) & 1), 0 -% ((@anchor >> second) & 1))
  @anchor ^= (u64(1) << first) | (u64(1) << second)

  firsts = @squares[first][..@counters.size]
  seconds = @squares[second][..@counters.size]
  for block, edit planes in @counters {
    var is_down = [u64(0); 8], carry = [u64(0); 8]
    for k in 0..8 {
      is_down[k] = firsts[block][k] ^ was_first
      carry[k] = ~(is_down[k] ^ seconds[block][k] ^ was_second)
    }

    // A bit passes the change on if it's left at 0 on the way up, or at 1 on the way down.
    for edit plane in planes {
      var next = copy plane
      for k in 0..8 {
        next[k] ^= carry[k]
        carry[k] &= ~(next[k] ^ is_down[k])
      }

      plane = next
    }
  }
}

inline fn Crowd.list_near(edit self) {
  @near.clear()
  if @distance > max_counted_distance {
    @near.extend(@forms)
    return
  }

  count = list_near_groups(@counters, edit @near_groups)
  for group in @near_groups[..count] {
    var bits = @counters[group / 8][top_bit][group % 8]
    loop {
      // The last block has counters that belong to no form.
      form = @forms.get(Int(group) * 64 + bits.trailing_zeros()) else return
      @near.push(form)
      bits = masks.clear_first_set_bit(bits)
      if bits == 0 { break }
    }
  }
}

// For each byte, the places of its set bits.
const set_bits: List<[u32; 8]> = List.filled_by(256, byte => {
  var places = [u32(0); 8], rest = u64(byte)
  for edit place in places {
    place = u32(rest.trailing_zeros())
    rest = masks.clear_first_set_bit(rest)
  }

  places
})

// Returns how many it listed. No branch could predict which groups those are, so it stores eight
// for each block, and then counts the ones that it keeps.
inline fn list_near_groups(counters: [Counters], edit groups: [u32]) -> Size {
  var count = 0, first = [u32(0); 8]
  for planes in counters {
    var busy: u8 = 0
    for k in 0..8 {
      busy |= if planes[top_bit][k] != 0 { u8(1) << k } else { 0 }
    }

    var places = copy set_bits[busy]
    for k in 0..8 {
      places[k] +%= first[k]
      first[k] +%= 8
    }

    groups[count..count + 8].copy_from(places)
    count += busy.count_ones()
  }

  count
}
