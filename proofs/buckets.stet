// Why filing an entry puts it in its bucket, and loses no other.

part of buckets

// The free lanes come last.
spec fn is_packed(row: Row) -> Bool {
  every k in 1..row_size { row[k] == 0 or row[k - 1] != 0 }
}

spec fn leads_to(links: [u32], from: Int, to: Int) -> Bool {
  decreases links.size - from

  from == to or (0 <= from < links.size and links[from] > from and leads_to(links, links[from], to))
}

proof fn leads_further(links: [u32], from: Int, at: Int) {
  require leads_to(links, from, at), 0 <= at < links.size, links[at] > at
  claim leads_to(links, from, links[at])
  decreases links.size - from

  if from != at { leads_further(links, links[from], at) }
}

// Nothing has changed but free lanes and missing links.
spec fn has_grown(before: Buckets, after: Buckets) -> Bool {
  before.rows.size <= after.rows.size
    and (every at, link in before.links { link == 0 or after.links[at] == link })
    and every at, row in before.rows {
      every k in 0..row_size { row[k] == 0 or after.rows[at][k] == row[k] }
    }
}

proof fn growing_loses_nothing(before: Buckets, after: Buckets) {
  require has_grown(before, after)
  claim after.has_all_of(before)

  prove every at: Int {
    every entry: u64 {
      if before.has(at, entry) { after.has(at, entry) }
    }
  } by {
    still_has(before, after, at, entry)
  }
}

proof fn still_has(before: Buckets, after: Buckets, at: Int, entry: u64) {
  require has_grown(before, after), before.has(at, entry)
  claim after.has(at, entry)
  decreases before.rows.size - at

  if not before.rows[at][..].has(entry) { still_has(before, after, before.links[at], entry) }
}

proof fn has_from_earlier_row(before: Buckets, after: Buckets, from: Int, at: Int, entry: u64) {
  require has_grown(before, after), leads_to(before.links, from, at), after.has(at, entry)
  claim after.has(from, entry)
  decreases before.rows.size - from

  if from != at {
    has_from_earlier_row(before, after, before.links[from], at, entry)
  }
}
