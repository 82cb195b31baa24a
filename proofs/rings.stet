// Why each ring of `flips` has every way to flip that many bits. The build checks the table.

part of search

fn ring_start(ring: Int) -> Int {
  match ring {
    0 => 0
    1 => 1
    2 => 33
    else => 529
  }
}

// Where a flip is in its ring. Nothing is proved about this but what the build checks.
fn place_in_ring(flip: u32) -> u16 {
  claim never panics

  var place: u16 = 0, rest = flip
  for ring in 1..=max_ring {
    if rest != 0 { place +%= u16.wrap(ring_size(rest.trailing_zeros(), ring)) }
    rest &= rest -% 1
  }

  place
}

fn is_listed(all: [u32], flip: u32) -> Bool {
  claim if result { is_in_ring(all, flip) }

  ring = flip.count_ones()
  place = place_in_ring(flip)
  ring <= max_ring
    and all.get(ring_start(ring) + place) == flip
    and every size in 0..32 { flip >> size != 0 or place < ring_size(size, ring) }
}

spec fn is_in_ring(all: [u32], flip: u32) -> Bool {
  opaque

  ring = flip.count_ones()
  place = place_in_ring(flip)
  ring <= max_ring
    and all.get(ring_start(ring) + place) == flip
    and every size in 0..32 { flip >> size != 0 or place < ring_size(size, ring) }
}

// Tries every flip of up to three bits. Bit 32 stands for none.
fn are_all_listed(all: [u32]) -> Bool {
  claim if result { lists_up_to(all, 33) }

  for c in 0..33 {
    invariant lists_up_to(all, c)

    for b in 0..c + 1 {
      invariant every j in 0..b {
        every i in 0..j + 1 { is_in_ring(all, three_bits(i, j, c)) }
      }

      for a in 0..b + 1 {
        invariant every i in 0..a { is_in_ring(all, three_bits(i, b, c)) }

        if not is_listed(all, u32.wrap((u64(1) << a) | (u64(1) << b) | (u64(1) << c))) {
          return false
        }
      }
    }
  }

  true
}

spec fn three_bits(a: Int, b: Int, c: Int) -> u32 {
  opaque

  require 0 <= a <= b <= c <= 32

  u32.wrap((u64(1) <<% a) | (u64(1) <<% b) | (u64(1) <<% c))
}

spec fn lists_up_to(all: [u32], end: Int) -> Bool {
  require end <= 33

  every c in 0..end {
    every b in 0..c + 1 {
      every a in 0..b + 1 { is_in_ring(all, three_bits(a, b, c)) }
    }
  }
}

proof fn flip_is_in_its_ring(flip: u32) {
  require flip.count_ones() <= max_ring
  claim is_in_ring(flips, flip)

  second = flip & (flip -% 1)
  third = second & (second -% 1)
  lowest_bit(flip)
  lowest_bit(second)
  lowest_bit(third)
  prove third & (third -% 1) == 0
  (a, b, c) = (flip.trailing_zeros(), second.trailing_zeros(), third.trailing_zeros())
  prove three_bits(a, b, c) == flip
}

proof fn lowest_bit(flip: u32) {
  spec rest = flip & (flip -% 1)
  claim flip == rest | u32.wrap(u64(1) <<% flip.trailing_zeros())
  claim flip.trailing_zeros() <= rest.trailing_zeros() <= 32
  claim rest.count_ones() == max(0, flip.count_ones() - 1)
  claim (rest == 0) == (rest.count_ones() == 0)
}

// Whether the part of a ring that a key takes has only that key's bits.
fn is_narrow(all: [u32], size: KeySize, ring: Int) -> Bool {
  require 0 <= ring <= max_ring

  end = ring_start(ring) + ring_size(size, ring)
  ring_start(ring) <= end <= all.size and every at in ring_start(ring)..end { all[at] >> size == 0 }
}

fn are_all_narrow(all: [u32]) -> Bool {
  every size in 0..32 {
    every ring in 0..max_ring + 1 { is_narrow(all, size, ring) }
  }
}

proof fn ring_is_narrow(size: KeySize, ring: Int) {
  require 0 <= ring <= max_ring

  spec end = ring_start(ring) + ring_size(size, ring)
  claim ring_start(ring) <= end <= flips.size
    and every at in ring_start(ring)..end { flips[at] >> size == 0 }

  prove is_narrow(flips, size, ring)
}
