// Searches for a way to pack buffers into gaps. That's bin packing, which can take exponential
// time, so the search has a budget, and says so if it runs out.
part proofs/packing, proofs/search

import ./spans { Span }

pub type Outcome =
  | packed(List<Int>)  // This has each buffer's address.
  | impossible
  | out_of_steps

// Says that each buffer has an aligned place of its own in a gap.
pub spec fn is_packing(places: [Span], gaps: [Span], sizes: [Int], alignment: Int) -> Bool {
  alignment > 0 and places.size == sizes.size and every i in 0..places.size {
    places[i].size() >= sizes[i]
      and places[i].start % alignment == 0
      and (any gap in gaps { places[i].is_inside(gap) })
      and every j in 0..i { not places[j].overlaps(places[i]) }
  }
}

// What's left of a gap. Its start is always aligned.
data Bin { start: Int, end: Int }

fn Bin.room(self) -> Int { @end - @start }

// Takes room for a buffer, and returns its address. The buffer goes at the top if it can use the
// piece after the last aligned address, since only one buffer can, and otherwise at the bottom.
fn Bin.carve(edit self, size: Int, alignment: Int) -> Int {
  require size <= @room()
  proved require alignment > 0 and size > 0 and is_aligned(self, alignment)
  claim is_aligned(self, alignment) and @room() == room_after((old self).room(), size, alignment)

  proof carving_leaves_room(@start, @end, size, alignment)
  padded = size.round_up(alignment)
  top = (@end - size) / alignment * alignment
  if top + padded > @end {
    @end = top
    return top
  }

  @start += padded
  @start - padded
}

// Where one buffer has been put, and what's needed to take it out again.
data Move { bin: Int, before: Bin, address: Int }

// Only undoing a move uses up steps, so a packing that needs no second thoughts is always found.
pub fn pack(gaps: [Span], sizes: [Int], alignment: Int, max_steps: Int) -> Outcome {
  require alignment > 0
  proved require every size in sizes { size > 0 }

  // It only says that there's no way if there's none, at any addresses.
  claim if result is :impossible {
    every places: List<Span> { not is_packing(places, gaps, sizes, alignment) }
  }

  claim if result is :out_of_steps { sizes.size > 1 }

  order = List.filled_by(sizes.size, i => i).sorted_by(i => -sizes[i])
  largest_first = order.map(i => sizes[i])
  var bins = largest_bins(gaps, sizes.size, alignment)
  spec rooms = rooms_of(bins)
  prove every places: List<Span> {
    if is_packing(places, gaps, sizes, alignment) { can_pack(rooms, largest_first, alignment) }
  } by {
    packing_in_any_order(places, gaps, sizes, order, alignment)
  }

  for i in 0..sizes.size {
    proof first_few_can_be_packed(rooms, largest_first, i + 1, alignment)
    if not could_hold(bins, largest_first[..i + 1], alignment) { return :impossible }
  }

  var moves = List<Move>(), first_untried = 0, steps_left = max_steps
  while moves.size < sizes.size {
    // No bin that's been passed over, for an earlier buffer or for this one, leads to a packing.
    invariant is_path(moves, bins, rooms, largest_first, alignment)
    invariant none_starts_below(
      first_untried,
      rooms_of(bins),
      largest_first[moves.size..],
      alignment,
    )

    rest = largest_first[moves.size..]
    next = next_bin(bins, first_untried, rest[0])
    proof skipped_bins_are_no_use(
      first_untried,
      next else bins.size,
      rooms_of(bins),
      rest,
      alignment,
    )
    if next is some(bin) and could_hold(bins, rest, alignment) {
      before = bins[bin]
      spec (earlier_moves, earlier_bins) = (moves, bins)
      moves.push(Move { bin, before, address: bins[bin].carve(rest[0], alignment) })

      // Equal buffers can trade places, so they only need to go into the bins in one order.
      first_untried = if rest.get(1) == rest[0] { bin } else { 0 }
      proof move_misses_nothing(
        earlier_moves, earlier_bins, moves, bins, first_untried, rooms, largest_first, alignment,
      )
    } else {
      proof undoing_misses_nothing(moves, bins, rooms, largest_first, alignment)
      undone = moves.pop() else return :impossible
      if steps_left < sizes.size { return :out_of_steps }
      steps_left -= sizes.size  // A move's work is in proportion to the number of buffers.
      bins[undone.bin] = undone.before
      first_untried = undone.bin + 1
    }
  }

  var addresses = List.filled(sizes.size, 0)
  for i, move in moves { addresses[order[i]] = move.address }
  :packed(addresses)
}

// Returns the largest bins, in rising order. More bins than buffers would never help.
fn largest_bins(gaps: [Span], count: Size, alignment: Int) -> List<Bin> {
  proved require alignment > 0
  claim every bin in result { is_aligned(bin, alignment) }
  claim are_enough(result, gaps, count, alignment)

  var bins = gaps.map(gap => Bin { start: gap.start.round_up(alignment), end: gap.end })
  bins.retain(bin => bin.room() > 0)
  bins.sort_by_int(bin => bin.room())
  prove every gap in gaps {
    every place: Span {
      if place.is_inside(gap) and place.start % alignment == 0 {
        any bin in bins { is_in(place, bin) }
      }
    }
  } by {
    bin = Bin { start: gap.start.round_up(alignment), end: gap.end }
    prove if bin.room() > 0 { bins.has(bin) }
  }

  proof largest_are_enough(bins, gaps, count, alignment)
  copy bins.last_items(count)
}

// Returns the next bin with room for a buffer, passing over any that's just like an earlier one.
fn next_bin(bins: [Bin], first: Int, size: Int) -> Int? {
  proved require 0 <= first <= bins.size
  claim if result is some(bin) { first <= bin < bins.size and rooms_of(bins)[bin] >= size }
  claim every bin in first..(result else bins.size) { can_skip(bin, rooms_of(bins), size) }

  for i in first..bins.size {
    room = bins[i].room()
    if room >= size and bins[..i].find_last_where(earlier => earlier.room() == room) is none {
      return i
    }
  }

  none
}

// Returns false if the bins plainly lack the bytes or the places for these buffers.
fn could_hold(bins: [Bin], largest_first: [Int], alignment: Int) -> Bool {
  proved require alignment > 0
  proved require every j in 0..largest_first.size {
    largest_first[j] > 0 and every i in 0..j { largest_first[i] >= largest_first[j] }
  }

  claim if can_pack(rooms_of(bins), largest_first, alignment) { result }

  smallest = largest_first.last() else return true
  padded = smallest.round_up(alignment)
  var bytes = 0, places = 0
  for i, bin in bins {
    invariant bytes == usable_bytes(rooms_of(bins)[..i], smallest)
    invariant places == usable_places(rooms_of(bins)[..i], smallest, alignment)

    if bin.room() < smallest { continue }
    bytes += bin.room()
    places += 1 + (bin.room() - smallest) / padded
  }

  prove if can_pack(rooms_of(bins), largest_first, alignment) {
    bytes >= largest_first.sum() and places >= largest_first.size
  } by {
    packing_takes_bytes(rooms_of(bins), largest_first, smallest, alignment)
    packing_takes_places(rooms_of(bins), largest_first, smallest, alignment)
  }

  bytes >= largest_first.sum() and places >= largest_first.size
}
