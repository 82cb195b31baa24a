// Checks the rules on a dictionary that has outgrown the folded tables. Comparing every pair takes
// too long for the gate, so run it by hand: stet build slow/outgrown.stet && tmp/outgrown

import /test/large

fn main() { large.check(side: 8, distance: 8, size: 107_000) }
