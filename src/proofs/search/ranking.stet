// The order of ranks, and what a shortlist keeps.
part of search

// The ranks are for one ratio and number of planes.
spec fn Rank.is_rival_of(self, other: Rank) -> Bool {
  (@days, @planes, @orbits) == (other.days, other.planes, other.orbits)
}

proof fn ranks_are_ordered(a: Rank, b: Rank) {
  about a.outranks(b)
  claim not (a.outranks(b) and b.outranks(a))
  claim a.is_rival_of(b) or a.outranks(b) or b.outranks(a)
}

proof fn ranks_are_transitive(a: Rank, b: Rank, c: Rank) {
  claim if a.outranks(c) { a.outranks(b) or b.outranks(c) }
}

spec fn are_in_order(entries: [Entry]) -> Bool {
  every j in 0..entries.size {
    every i in 0..j {
      entries[i].rank.outranks(entries[j].rank) and not entries[i].rank.is_rival_of(entries[j].rank)
    }
  }
}

// The list is full, and this rank doesn't beat its last.
spec fn Shortlist.shuts_out(self, rank: Rank) -> Bool {
  @entries.size >= @wanted.top and not rank.outranks(@entries[@entries.size - 1].rank)
}

// There's no need to add this rank.
spec fn Shortlist.covers(self, rank: Rank) -> Bool {
  @shuts_out(rank) or any entry in @entries {
    entry.rank.is_rival_of(rank) and not rank.outranks(entry.rank)
  }
}

spec fn Shortlist.improves_on(self, earlier: Shortlist) -> Bool {
  @wanted == earlier.wanted
    and (every rank: Rank {
      if earlier.shuts_out(rank) { @shuts_out(rank) }
    })
    and every rank: Rank {
      if earlier.covers(rank) { @covers(rank) }
    }
}

proof fn worse_is_covered(list: Shortlist, rank: Rank, worse: Rank) {
  require not worse.outranks(rank)
  claim if list.shuts_out(rank) { list.shuts_out(worse) }
  claim if list.covers(rank) and worse.is_rival_of(rank) { list.covers(worse) }
}

proof fn order_partitions(entries: [Entry], rank: Rank) {
  require are_in_order(entries)
  claim every j in 0..entries.size {
    every i in 0..j {
      if entries[j].rank.outranks(rank) { entries[i].rank.outranks(rank) }
    }
  }
}

proof fn insertion_improves(earlier: Shortlist, later: Shortlist, entry: Entry, at: Int) {
  spec inserted = earlier.entries[..at] + [entry] + earlier.entries[at..]

  require 0 <= at <= earlier.entries.size, at < earlier.wanted.top, later.wanted == earlier.wanted
  require later.entries == inserted[..min(inserted.size, later.wanted.top)], are_in_order(inserted)

  claim later.improves_on(earlier) and later.covers(entry.rank)

  prove later.entries[at] == entry
  if earlier.entries.size == earlier.wanted.top {
    spec dropped = earlier.entries[earlier.entries.size - 1]
    prove inserted[inserted.size - 1] == dropped and later.shuts_out(dropped.rank)
    prove every rank: Rank {
      if not rank.outranks(dropped.rank) { later.shuts_out(rank) }
    }
  }
}
