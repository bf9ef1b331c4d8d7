// Shows that none of the search's shortcuts loses a packing.
part of packing

spec fn rooms_of(bins: [Bin]) -> [Int] { bins.map(bin => bin.end - bin.start) }

spec fn is_aligned(bin: Bin, alignment: Int) -> Bool {
  alignment > 0 and 0 <= bin.start <= bin.end and bin.start % alignment == 0
}

spec fn is_in(place: Span, bin: Bin) -> Bool { bin.start <= place.start and place.end <= bin.end }

// Bin.carve works with addresses, and room_after with sizes.
proof fn carving_leaves_room(start: Int, end: Int, size: Int, alignment: Int) {
  require alignment > 0, size > 0, 0 <= start <= end - size, start % alignment == 0
  claim (end - size) / alignment * alignment - start == (end - start - size) / alignment * alignment
  claim (start + padded_size(size, alignment)) % alignment == 0
}

// Shortcut 1: the buffers are taken largest first, and only the largest bins are kept.

// Says that these bins can take any `count` buffers that the gaps can.
spec fn are_enough(bins: [Bin], gaps: [Span], count: Int, alignment: Int) -> Bool {
  every sizes: List<Int> {
    every places: List<Span> {
      if sizes.size == count
          and (every size in sizes { size > 0 })
          and is_packing(places, gaps, sizes, alignment) {
        can_pack(rooms_of(bins), sizes, alignment)
      }
    }
  }
}

proof fn packing_in_any_order(
  places: [Span],
  gaps: [Span],
  sizes: [Int],
  order: [Int],
  alignment: Int,
) {
  require is_packing(places, gaps, sizes, alignment)
  require order.all_distinct(i => i), every i in order { 0 <= i < sizes.size }
  claim is_packing(picked(places, order), gaps, order.map(i => sizes.get(i) else 0), alignment)
}

spec fn picked(places: [Span], order: [Int]) -> [Span] {
  order.map(i => places.get(i) else Span { start: 0, end: 1 })
}

proof fn largest_are_enough(bins: [Bin], gaps: [Span], count: Size, alignment: Int) {
  require every bin in bins { is_aligned(bin, alignment) }
  require is_rising(rooms_of(bins))
  require every gap in gaps {
    every place: Span {
      if place.is_inside(gap) and place.start % alignment == 0 {
        any bin in bins { is_in(place, bin) }
      }
    }
  }

  claim are_enough(bins[max(bins.size - count, 0)..], gaps, count, alignment)

  kept = bins[max(bins.size - count, 0)..]
  prove every sizes: List<Int> {
    every places: List<Span> {
      if sizes.size == count
          and (every size in sizes { size > 0 })
          and is_packing(places, gaps, sizes, alignment) {
        can_pack(rooms_of(kept), sizes, alignment)
      }
    }
  } by {
    slots = places.map(place => slot_of(place, bins))

    smallest_can_go(slots, rooms_of(bins), sizes, alignment)
  }
}

spec fn slot_of(place: Span, bins: [Bin]) -> Slot {
  claim if any bin in bins { is_in(place, bin) } {
    0 <= result.bin < bins.size
      and is_in(place, bins[result.bin])
      and result.offset == place.start - bins[result.bin].start
  }

  bin = bins.find_where(each => is_in(place, each)) else 0
  Slot { bin, offset: place.start - (bins.get(bin)?.start else 0) }
}

spec fn is_rising(rooms: [Int]) -> Bool {
  every j in 0..rooms.size {
    every i in 0..j { rooms[i] <= rooms[j] }
  }
}

// With more bins than buffers one is empty, and it can take whatever the smallest has.
proof fn smallest_can_go(slots: [Slot], rooms: [Int], sizes: [Int], alignment: Int) {
  require is_slotting(slots, rooms, sizes, alignment), is_rising(rooms)
  claim can_pack(rooms[max(rooms.size - sizes.size, 0)..], sizes, alignment)
  decreases rooms.size

  if rooms.size <= sizes.size {
    slotting_can_be_packed(slots, rooms, sizes, alignment)
  } else {
    empty = empty_bin(slots)
    moved = slots.map(slot => Slot {
      bin: (if slot.bin == 0 { empty } else { slot.bin }) - 1,
      offset: slot.offset,
    })

    smallest_can_go(moved, rooms[1..], sizes, alignment)
  }
}

spec fn empty_bin(slots: [Slot]) -> Int {
  claim 0 <= result <= slots.size and every slot in slots { slot.bin != result } by {
    some_bin_is_empty(slots)
  }

  range_list(0, slots.size + 1).find_where(bin => not slots.map(slot => slot.bin).has(bin)) else 0
}

proof fn some_bin_is_empty(slots: [Slot]) {
  claim any bin in 0..slots.size + 1 { not slots.map(slot => slot.bin).has(bin) }

  used = slots.map(slot => slot.bin)
  if every bin in 0..slots.size + 1 { used.has(bin) } {
    pigeonhole(range_list(0, slots.size + 1), bin => bin, used)
  }
}

// Shortcut 2: the search turns back if the bins lack the bytes or the places for the buffers, or
// even for the first few.

proof fn first_few_can_be_packed(rooms: [Int], sizes: [Int], count: Int, alignment: Int) {
  require 0 <= count <= sizes.size
  claim if can_pack(rooms, sizes, alignment) { can_pack(rooms, sizes[..count], alignment) }
  decreases count

  if count > 0 and can_pack(rooms, sizes, alignment) {
    bin = first_bin(rooms, sizes, alignment)
    first_few_can_be_packed(
      rooms_after(rooms, bin, sizes[0], alignment),
      sizes[1..],
      count - 1,
      alignment,
    )
  }
}

// How many buffers of this size a bin could hold.
spec fn places_in(room: Int, smallest: Int, alignment: Int) -> Int {
  claim result >= 0

  padded = padded_size(smallest, alignment)
  if room >= smallest and padded > 0 { 1 + (room - smallest) / padded } else { 0 }
}

spec fn usable_places(rooms: [Int], smallest: Int, alignment: Int) -> Int {
  rooms.sum(room => places_in(room, smallest, alignment))
}

proof fn buffer_takes_a_place(room: Int, size: Int, smallest: Int, alignment: Int) {
  require alignment > 0, 0 < smallest <= size <= room
  claim places_in(room_after(room, size, alignment), smallest, alignment)
    < places_in(room, smallest, alignment)

  left = room_after(room, size, alignment)
  padded = padded_size(smallest, alignment)
  if left >= smallest {
    count = places_in(left, smallest, alignment)
    if left == room - padded_size(size, alignment) {
      prove count * padded <= room - smallest
    } else {
      // What's left is whole multiples, so its last buffer has room for its padding too.
      prove (count - 1) * padded == (count - 1) * (padded / alignment) * alignment
    }
  }
}

proof fn packing_takes_places(rooms: [Int], sizes: [Int], smallest: Int, alignment: Int) {
  require alignment > 0, smallest > 0, every size in sizes { size >= smallest }
  require can_pack(rooms, sizes, alignment)
  claim usable_places(rooms, smallest, alignment) >= sizes.size
  decreases sizes.size

  if sizes.size > 0 {
    bin = first_bin(rooms, sizes, alignment)
    buffer_takes_a_place(rooms[bin], sizes[0], smallest, alignment)
    packing_takes_places(
      rooms_after(rooms, bin, sizes[0], alignment),
      sizes[1..],
      smallest,
      alignment,
    )
  }
}

// Shortcut 3: a bin is passed over if an earlier one has the same room.

spec fn can_skip(bin: Int, rooms: [Int], size: Int) -> Bool {
  0 <= bin < rooms.size
    and (rooms[bin] < size or any earlier in 0..bin { rooms[earlier] == rooms[bin] })
}

spec fn none_starts_below(end: Int, rooms: [Int], sizes: [Int], alignment: Int) -> Bool {
  every bin in 0..end { not can_start_in(bin, rooms, sizes, alignment) }
}

spec fn are_swapped(rooms: [Int], others: [Int], a: Int, b: Int) -> Bool {
  rooms.size == others.size
    and 0 <= a < rooms.size
    and 0 <= b < rooms.size
    and others[a] == rooms[b]
    and others[b] == rooms[a]
    and every i in 0..rooms.size { i == a or i == b or others[i] == rooms[i] }
}

proof fn bins_can_trade_places(
  rooms: [Int],
  others: [Int],
  a: Int,
  b: Int,
  sizes: [Int],
  alignment: Int,
) {
  require are_swapped(rooms, others, a, b), can_pack(rooms, sizes, alignment)
  claim can_pack(others, sizes, alignment)
  decreases sizes.size

  if sizes.size > 0 {
    bin = first_bin(rooms, sizes, alignment)
    twin = if bin == a { b } else if bin == b { a } else { bin }
    bins_can_trade_places(
      rooms_after(rooms, bin, sizes[0], alignment),
      rooms_after(others, twin, sizes[0], alignment),
      a,
      b,
      sizes[1..],
      alignment,
    )
  }
}

proof fn skipped_bins_are_no_use(first: Int, end: Int, rooms: [Int], sizes: [Int], alignment: Int) {
  require sizes.size > 0, 0 <= first <= end, none_starts_below(first, rooms, sizes, alignment)
  require every bin in first..end { can_skip(bin, rooms, sizes[0]) }
  claim none_starts_below(end, rooms, sizes, alignment)
  decreases end - first

  if first < end {
    if can_start_in(first, rooms, sizes, alignment)
        and rooms[..first].find(rooms[first]) is some(twin) {
      bins_can_trade_places(
        rooms_after(rooms, first, sizes[0], alignment),
        rooms_after(rooms, twin, sizes[0], alignment),
        first,
        twin,
        sizes[1..],
        alignment,
      )
    }

    skipped_bins_are_no_use(first + 1, end, rooms, sizes, alignment)
  }
}

// The search itself.

// Says that the moves lead from `rooms` to `bins`, and that no earlier bin would do for any move.
spec fn is_path(moves: [Move], bins: [Bin], rooms: [Int], sizes: [Int], alignment: Int) -> Bool {
  decreases moves.size

  if not every bin in bins { is_aligned(bin, alignment) } { return false }
  move = moves.last() else return rooms_of(bins) == rooms
  if not (0 <= move.bin < bins.size and moves.size <= sizes.size) { return false }

  count = moves.size - 1
  before = bins.with_item_at(move.bin, move.before)
  rooms_of(bins) == rooms_after(rooms_of(before), move.bin, sizes[count], alignment)
    and none_starts_below(move.bin, rooms_of(before), sizes[count..], alignment)
    and is_path(moves[..count], before, rooms, sizes, alignment)
}

proof fn move_misses_nothing(
  earlier_moves: [Move],
  before: [Bin],
  moves: [Move],
  bins: [Bin],
  first_untried: Int,
  rooms: [Int],
  sizes: [Int],
  alignment: Int,
) {
  spec count = earlier_moves.size

  require is_path(earlier_moves, before, rooms, sizes, alignment)
  require moves.size == count + 1, count < sizes.size, moves[..count] == earlier_moves

  spec bin = moves[count].bin

  require 0 <= bin < before.size, bins.size == before.size, moves[count].before == before[bin]
  require bins == before.with_item_at(bin, bins[bin]), is_aligned(bins[bin], alignment)
  require rooms_of(before)[bin] >= sizes[count]
  require rooms_of(bins)[bin] == room_after(rooms_of(before)[bin], sizes[count], alignment)
  require none_starts_below(bin, rooms_of(before), sizes[count..], alignment)
  require first_untried == 0 or (first_untried == bin and sizes.get(count + 1) == sizes[count])

  claim is_path(moves, bins, rooms, sizes, alignment)
  claim none_starts_below(first_untried, rooms_of(bins), sizes[count + 1..], alignment)

  prove rooms_of(bins) == rooms_after(rooms_of(before), bin, sizes[count], alignment)

  // Shortcut 4: a buffer isn't tried in an earlier bin than an equal one just before it. If that
  // led to a packing, so would the two the other way round, and that has been ruled out.
  prove every earlier in 0..first_untried {
    not can_start_in(earlier, rooms_of(bins), sizes[count + 1..], alignment)
  }
}

proof fn undoing_misses_nothing(
  moves: [Move],
  bins: [Bin],
  rooms: [Int],
  sizes: [Int],
  alignment: Int,
) {
  require is_path(moves, bins, rooms, sizes, alignment), moves.size < sizes.size
  require not can_pack(rooms_of(bins), sizes[moves.size..], alignment)
  claim if moves.size == 0 { not can_pack(rooms, sizes, alignment) }
  claim if moves.last() is some(move) {
    0 <= move.bin < bins.size
      and is_path(
        moves[..moves.size - 1],
        bins.with_item_at(move.bin, move.before),
        rooms,
        sizes,
        alignment,
      )
      and none_starts_below(
        move.bin + 1,
        rooms_of(bins.with_item_at(move.bin, move.before)),
        sizes[moves.size - 1..],
        alignment,
      )
  }
}
