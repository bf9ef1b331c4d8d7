// Shows that buffers which can be placed at all can be placed one at a time, each at an end of
// what's left of a gap. From there on, only the room that's left in each gap matters.
part of packing

spec fn padded_size(size: Int, alignment: Int) -> Int {
  claim if alignment > 0 and size >= 0 {
    result % alignment == 0 and size <= result < size + alignment
  }

  if alignment > 0 { (size + alignment - 1) / alignment * alignment } else { size }
}

// The room that a buffer leaves, at whichever end it leaves more.
spec fn room_after(room: Int, size: Int, alignment: Int) -> Int {
  claim if alignment > 0 and 0 <= size <= room { 0 <= result <= room - size }

  if alignment <= 0 { return 0 }
  max((room - size) / alignment * alignment, room - padded_size(size, alignment))
}

spec fn rooms_after(rooms: [Int], bin: Int, size: Int, alignment: Int) -> [Int] {
  if 0 <= bin < rooms.size {
    rooms.with_item_at(bin, room_after(rooms[bin], size, alignment))
  } else {
    rooms
  }
}

// Says that the buffers can be packed in this order, by trying every bin for each.
spec fn can_pack(rooms: [Int], sizes: [Int], alignment: Int) -> Bool {
  decreases sizes.size

  sizes.size == 0 or any bin in 0..rooms.size {
    rooms[bin] >= sizes[0]
      and can_pack(rooms_after(rooms, bin, sizes[0], alignment), sizes[1..], alignment)
  }
}

// A buffer's place, counted from the start of a bin.
spec data Slot { bin: Int, offset: Int }

spec fn is_slotting(slots: [Slot], rooms: [Int], sizes: [Int], alignment: Int) -> Bool {
  alignment > 0
    and slots.size == sizes.size
    and (every i in 0..slots.size {
      0 <= slots[i].bin < rooms.size
        and sizes[i] > 0
        and 0 <= slots[i].offset <= rooms[slots[i].bin] - sizes[i]
        and slots[i].offset % alignment == 0
    })
    and every i in 0..slots.size {
      every j in 0..slots.size {
        if i != j and slots[i].bin == slots[j].bin {
          slots[i].offset + sizes[i] <= slots[j].offset
            or slots[j].offset + sizes[j] <= slots[i].offset
        }
      }
    }
}

// A buffer at an aligned offset leaves room for all that's below it, and all that's above it.
proof fn room_is_left(offset: Int, size: Int, room: Int, alignment: Int) {
  require alignment > 0, size > 0, 0 <= offset <= room - size, offset % alignment == 0
  claim offset <= room_after(room, size, alignment)
  claim room - padded_size(size, alignment) <= room_after(room, size, alignment)
}

// Take the first buffer out, slide those above it down, and the rest fit in the room that it
// leaves.
proof fn slotting_can_be_packed(slots: [Slot], rooms: [Int], sizes: [Int], alignment: Int) {
  require is_slotting(slots, rooms, sizes, alignment)
  claim can_pack(rooms, sizes, alignment)
  decreases sizes.size

  if sizes.size > 0 {
    first = slots[0]
    padded = padded_size(sizes[0], alignment)
    rest = slots[1..].map(slot => if slot.bin == first.bin and slot.offset > first.offset {
      Slot { bin: slot.bin, offset: slot.offset - padded }
    } else {
      slot
    })

    room_is_left(first.offset, sizes[0], rooms[first.bin], alignment)

    slotting_can_be_packed(
      rest,
      rooms_after(rooms, first.bin, sizes[0], alignment),
      sizes[1..],
      alignment,
    )
  }
}

// The room in the bins that could hold a buffer of this size.
spec fn usable_bytes(rooms: [Int], smallest: Int) -> Int {
  rooms.sum(room => if room >= smallest { room } else { 0 })
}

proof fn packing_takes_bytes(rooms: [Int], sizes: [Int], smallest: Int, alignment: Int) {
  require alignment > 0, smallest > 0, every size in sizes { size >= smallest }
  require can_pack(rooms, sizes, alignment)
  claim usable_bytes(rooms, smallest) >= sizes.sum()
  decreases sizes.size

  if sizes.size > 0 {
    bin = first_bin(rooms, sizes, alignment)
    packing_takes_bytes(
      rooms_after(rooms, bin, sizes[0], alignment),
      sizes[1..],
      smallest,
      alignment,
    )
  }
}

// Says that the buffers can be packed with the first of them in this bin.
spec fn can_start_in(bin: Int, rooms: [Int], sizes: [Int], alignment: Int) -> Bool {
  0 <= bin < rooms.size
    and sizes.size > 0
    and rooms[bin] >= sizes[0]
    and can_pack(rooms_after(rooms, bin, sizes[0], alignment), sizes[1..], alignment)
}

spec fn first_bin(rooms: [Int], sizes: [Int], alignment: Int) -> Int {
  claim if sizes.size > 0 and can_pack(rooms, sizes, alignment) {
    can_start_in(result, rooms, sizes, alignment)
  }

  range_list(0, rooms.size).find_where(bin => can_start_in(bin, rooms, sizes, alignment)) else 0
}

// Buffers that have places in the gaps are no larger than the gaps, all told.
pub proof fn packing_takes_gaps(places: [Span], gaps: [Span], sizes: [Int], alignment: Int) {
  require is_packing(places, gaps, sizes, alignment), every size in sizes { size > 0 }
  claim sizes.sum() <= gaps.sum(gap => gap.size())

  rooms = gaps.map(gap => gap.size())
  slots = places.map(place => {
    bin = gaps.find_where(gap => place.is_inside(gap)) else 0
    Slot { bin, offset: place.start - (gaps.get(bin)?.start else 0) }
  })

  slotting_can_be_packed(slots, rooms, sizes, 1)
  packing_takes_bytes(rooms, sizes, 1, 1)
}
