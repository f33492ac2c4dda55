// Says when the bins have exactly the region's holes.
part of region

// The parts of a region that its bins are made of. Ranks go up along each bin's list, so no hole
// can be on a loop that its bin doesn't lead to.
spec data Bins {
  bytes: List<u8>,
  size: Int,
  firsts: [u32; bin_count],
  bitmap: [u64; bin_count / 64],
  words: u64,
  sizes: Sizes,
  ranks: Table<Int>,
}

// This wraps the table because a build keeps every guard if a ProofOnly holds a generic type
// itself.
spec data Ranks { table: Table<Int> }

spec fn Ranks.insert(self, hole: Int, rank: Int) -> Ranks {
  Ranks { table: raised_above(@table, rank - 1).set(hole, rank) }
}

spec fn Region.bins(self) -> Bins {
  Bins {
    bytes: @bytes,
    size: @size,
    firsts: @first_in_bin,
    bitmap: @filled_bins,
    words: @filled_words,
    sizes: @holes.starts,
    ranks: @ranks.table,
  }
}

spec fn bin_for(size: Int) -> Int {
  opaque

  claim 0 <= result < bin_count
  claim if 0 <= size < small_limit { result == size / granule }
  claim if small_limit <= size <= max_size { result >= 64 }

  if 0 <= size <= max_size { bin_number(size) } else { 0 }
}

proof fn bins_follow_sizes(a: Int, b: Int) {
  claim if 0 <= a <= b <= max_size { bin_for(a) <= bin_for(b) }

  if 0 <= a <= b <= max_size { bins_are_in_order(u32(a), u32(b)) }
}

spec fn has_bin(bitmap: [u64; bin_count / 64], bin: Int) -> Bool {
  opaque
  0 <= bin < bin_count and has_bit(bitmap[bin / 64], bin % 64)
}

spec fn sums_up(words: u64, bitmap: [u64; bin_count / 64]) -> Bool {
  opaque
  every word in 0..64 {
    has_bit(words, word) == (1 <= word < bin_count / 64 and bitmap[word] != 0)
  }
}

spec fn Bins.hole(self, at: Int) -> Int { @sizes.get(at) }
spec fn Bins.next(self, hole: Int) -> Int { word_at(@bytes, hole + next_hole) }
spec fn Bins.previous(self, hole: Int) -> Int { word_at(@bytes, hole + previous_hole) }
spec fn Bins.bin(self, hole: Int) -> Int { bin_for(@hole(hole)) }

spec fn Bins.first(self, bin: Int) -> Int {
  if 0 <= bin < bin_count { @firsts[bin] } else { @size }
}

spec fn are_tagged(bytes: [u8], sizes: Sizes, size: Int) -> Bool {
  opaque
  size % granule == 0
    and (every hole: Int {
      if sizes.get(hole) > 0 {
        fits(hole, sizes.get(hole), size)
          and word_at(bytes, hole) == sizes.get(hole) + is_hole
          and word_at(bytes, hole + sizes.get(hole) - 4) == sizes.get(hole)
      }
    })
    and every a: Int {
      every b: Int {
        if a < b and sizes.get(a) > 0 and sizes.get(b) > 0 { a + sizes.get(a) <= b }
      }
    }
}

spec fn Bins.is_linked(self, hole: Int) -> Bool {
  0 <= hole < @size
    and @ranks.get(hole) >= 0
    and (@next(hole) == @size
      or (@hole(@next(hole)) > 0
        and @bin(@next(hole)) == @bin(hole)
        and @next(hole) != @first(@bin(hole))
        and @previous(@next(hole)) == hole
        and @ranks.get(hole) < @ranks.get(@next(hole))))
    and (hole == @first(@bin(hole))
      or (@hole(@previous(hole)) > 0 and @next(@previous(hole)) == hole))
}

spec fn are_linked(
  bytes: [u8],
  size: Int,
  firsts: [u32; bin_count],
  sizes: Sizes,
  ranks: Table<Int>,
) -> Bool {
  opaque
  bins = Bins { bytes, size, firsts, sizes, ranks, bitmap: [0; bin_count / 64], words: 0 }
  (every bin in 0..bin_count {
    bins.first(bin) == size or (bins.hole(bins.first(bin)) > 0 and bins.bin(bins.first(bin)) == bin)
  })
    and every hole: Int {
      if bins.hole(hole) > 0 { bins.is_linked(hole) }
    }
}

spec fn are_mapped(firsts: [u32; bin_count], bitmap: [u64; bin_count / 64], size: Int) -> Bool {
  opaque
  every bin in 0..bin_count { has_bin(bitmap, bin) == (firsts[bin] != size) }
}

spec fn Bins.have_holes(self) -> Bool {
  are_tagged(@bytes, @sizes, @size) and are_linked(@bytes, @size, @firsts, @sizes, @ranks)
}

spec fn Bins.are_sound(self) -> Bool {
  @have_holes() and are_mapped(@firsts, @bitmap, @size) and sums_up(@words, @bitmap)
}

proof fn hole_is_sound(bins: Bins, hole: Int) {
  require bins.have_holes(), 0 <= hole <= max_size
  claim bins.size % granule == 0
  claim if bins.hole(hole) > 0 {
    bins.is_linked(hole)
      and fits(hole, bins.hole(hole), bins.size)
      and word_at(bins.bytes, hole) == bins.hole(hole) + is_hole
      and word_at(bins.bytes, hole + bins.hole(hole) - 4) == bins.hole(hole)
  }
}

proof fn first_is_sound(bins: Bins, bin: Int) {
  require bins.have_holes(), 0 <= bin < bin_count
  claim bins.first(bin) == bins.size
    or (bins.hole(bins.first(bin)) > 0 and bins.bin(bins.first(bin)) == bin)
}

// A set that has a bin's first hole, and the next of each that it has, has all of that bin's holes.
proof fn bin_leads_to(bins: Bins, seen: Table<Bool>, hole: Int) {
  require bins.have_holes(), 0 <= hole <= max_size, bins.hole(hole) > 0
  require bins.first(bins.bin(hole)) == bins.size or seen.get(bins.first(bins.bin(hole)))
  require every at: Int {
    if seen.get(at) and bins.next(at) != bins.size { seen.get(bins.next(at)) }
  }

  decreases max(bins.ranks.get(hole), 0)
  claim seen.get(hole)

  hole_is_sound(bins, hole)
  if hole != bins.first(bins.bin(hole)) {
    hole_is_sound(bins, bins.previous(hole))
    bin_leads_to(bins, seen, bins.previous(hole))
  }
}

proof fn hole_is_mapped(bins: Bins, hole: Int) {
  require bins.are_sound(), 0 <= hole <= max_size, bins.hole(hole) > 0
  claim has_bin(bins.bitmap, bins.bin(hole))

  if bins.first(bins.bin(hole)) == bins.size { bin_leads_to(bins, table_of(false), hole) }
}

// Every word is as it was, apart from any that overlaps one of these.
spec fn same_words_except(after: [u8], before: [u8], a: Int, b: Int) -> Bool {
  every at: Int {
    if are_apart(at, 4, a, 4) and are_apart(at, 4, b, 4) {
      word_at(after, at) == word_at(before, at)
    }
  }
}

// Each hole but these has the links that it had.
spec fn Bins.same_links_except(self, before: Bins, next_of: Int, previous_of: Int) -> Bool {
  every hole: Int {
    if before.hole(hole) > 0 {
      (hole == next_of or @next(hole) == before.next(hole))
        and (hole == previous_of or @previous(hole) == before.previous(hole))
    }
  }
}

proof fn bins_ignore_other_bytes(before: Bins, after: Bins, from: Int, to: Int) {
  require before.have_holes(), is_unused(before.sizes, from, to - from), before.size <= max_size
  require identical(after, Bins { ..before, bytes: after.bytes })
  require every at in 0..1 << 40 {
    if at + 4 <= from or to <= at { word_at(after.bytes, at) == word_at(before.bytes, at) }
  }

  claim after.have_holes()

  prove are_tagged(after.bytes, after.sizes, after.size)
  prove after.same_links_except(before, -1, -1)
}

proof fn pushing_keeps_links(before: Bins, after: Bins, hole: Int, size: Int) {
  spec bin = bin_for(size)
  spec next = before.first(bin)

  require are_linked(before.bytes, before.size, before.firsts, before.sizes, before.ranks)
  require 0 <= hole < before.size <= max_size,
    size > 0,
    before.hole(hole) == 0,
    after.size == before.size
  require identical(after.sizes, before.sizes.set(hole, size))
  require identical(after.ranks, raised_above(before.ranks, -1).set(hole, 0))
  require every other in 0..bin_count {
    after.firsts[other] == if other == bin { hole } else { Int(before.firsts[other]) }
  }

  require after.same_links_except(before, -1, next),
    after.next(hole) == next,
    after.previous(next) == hole

  claim are_linked(after.bytes, after.size, after.firsts, after.sizes, after.ranks)
}

proof fn popping_keeps_links(before: Bins, after: Bins, bin: Int) {
  spec hole = before.first(bin)

  require before.have_holes(), 0 <= bin < bin_count, hole != before.size
  require after.size == before.size,
    identical(after.bytes, before.bytes),
    identical(after.ranks, before.ranks)
  require identical(after.sizes, before.sizes.set(hole, 0))
  require every other in 0..bin_count {
    after.firsts[other] == if other == bin { before.next(hole) } else { Int(before.firsts[other]) }
  }

  claim after.have_holes()

  first_is_sound(before, bin)
  hole_is_sound(before, hole)
}

proof fn unlinking_keeps_links(before: Bins, after: Bins, hole: Int) {
  spec next = before.next(hole)
  spec previous = before.previous(hole)

  require are_linked(before.bytes, before.size, before.firsts, before.sizes, before.ranks)
  require 0 <= hole <= max_size, before.hole(hole) > 0, hole != before.first(before.bin(hole))
  require identical(after, Bins { ..before, bytes: after.bytes, sizes: before.sizes.set(hole, 0) })
  require after.same_links_except(before, previous, next),
    after.next(previous) == next,
    after.previous(next) == previous

  claim are_linked(after.bytes, after.size, after.firsts, after.sizes, after.ranks)
}

proof fn linking_keeps_links(before: Bins, after: Bins, ahead: Int, hole: Int, size: Int) {
  spec next = before.next(ahead)
  spec rank = before.ranks.get(ahead)

  require are_linked(before.bytes, before.size, before.firsts, before.sizes, before.ranks)
  require 0 <= hole < before.size <= max_size, size > 0, before.hole(hole) == 0
  require 0 <= ahead <= max_size, before.hole(ahead) > 0, before.bin(ahead) == bin_for(size)
  require after.size == before.size,
    identical(after.firsts, before.firsts),
    identical(after.sizes, before.sizes.set(hole, size))
  require identical(after.ranks, raised_above(before.ranks, rank).set(hole, rank + 1))
  require after.same_links_except(before, ahead, next),
    after.next(ahead) == hole,
    after.previous(hole) == ahead
  require after.next(hole) == next, after.previous(next) == hole

  claim are_linked(after.bytes, after.size, after.firsts, after.sizes, after.ranks)
}

spec fn Bins.are_empty_above(self, bin: Int) -> Bool {
  every above in bin + 1..bin_count { not has_bin(@bitmap, above) }
}

proof fn higher_bin_has_room(bins: Bins, bin: Int, size: Int) {
  require bins.are_sound(),
    0 <= size <= max_size,
    bin_for(size) < bin < bin_count,
    has_bin(bins.bitmap, bin)
  claim bins.hole(bins.first(bin)) >= size

  bins_follow_sizes(bins.hole(bins.first(bin)), size)
}

// The holes that have been seen lead from the start of the size's bin to this one.
spec fn Bins.are_too_small_until(self, hole: Int, seen: Table<Bool>, size: Int) -> Bool {
  (hole == @first(bin_for(size)) or seen.get(@first(bin_for(size)))) and every at: Int {
    if seen.get(at) {
      @hole(at) < size and (@next(at) == hole or seen.get(@next(at)))
    }
  }
}

proof fn all_holes_are_too_small(bins: Bins, seen: Table<Bool>, size: Int) {
  require bins.are_sound(), 0 < size <= max_size, bins.size <= max_size
  require bins.are_empty_above(bin_for(size)), bins.are_too_small_until(bins.size, seen, size)
  claim every at: Int { bins.hole(at) < size }

  prove every at: Int {
    if bins.hole(at) >= size { seen.get(at) }
  } by {
    bins_follow_sizes(size, bins.hole(at))
    bin_leads_to(bins, seen, at)
  }
}
