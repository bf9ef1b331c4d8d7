// Decides whether a list of buffers would fit in a map's gaps, and if not, why not.
import ./gaps { Gaps }
import ./layout
import ./maps { Mapping, MemoryMap }
import ./packing
import ./sizes { ByteCount, page_size }
import ./spans { Span }

// This many steps of the search take a fraction of a second.
pub const usual_steps = 100_000_000

pub type Alignment = ByteCount where it >= page_size and (it & (it - 1)) == 0

pub data Request {
  sizes: List<ByteCount>,
  alignment: Alignment = page_size,
  max_steps: Int = usual_steps,
}

pub type Verdict =
  | fits(List<Span>)  // This has each buffer's addresses.
  | no_room(Shortage)
  | undecided  // The search ran out of steps.

pub type Shortage =
  | too_little_free
  | no_gap_for(Int)  // Enough is free, but no gap can hold a buffer of this size.
  | no_arrangement   // Each buffer would fit alone, but they don't together.

spec fn in_whole_pages(size: Int) -> Int { (size + page_size - 1) / page_size * page_size }

// Says that a place is aligned, in the range and free.
spec fn is_open(place: Span, alignment: Alignment, mappings: [Mapping], range: Span) -> Bool {
  place.start % alignment == 0 and place.is_inside(range) and layout.is_free(place, mappings)
}

// Says that each buffer has a place of its own that's large enough, aligned and free.
pub spec fn is_safe(places: [Span], request: Request, mappings: [Mapping], range: Span) -> Bool {
  places.size == request.sizes.size and every i in 0..places.size {
    places[i].size() >= in_whole_pages(request.sizes[i])
      and is_open(places[i], request.alignment, mappings, range)
      and every j in 0..i { not places[j].overlaps(places[i]) }
  }
}

spec fn is_right(verdict: Verdict, request: Request, mappings: [Mapping], range: Span) -> Bool {
  (if verdict is :fits(places) { is_safe(places, request, mappings, range) })
    // There's no way to place buffers that are said not to fit.
    and (if verdict is :no_room(_) {
      every places: List<Span> { not is_safe(places, request, mappings, range) }
    })
    // When the arrangement is blamed, each buffer has a place by itself.
    and (if verdict is :no_room(:no_arrangement) {
      every asked in request.sizes {
        any place: Span {
          is_open(place, request.alignment, mappings, range)
            and place.size() >= in_whole_pages(asked)
        }
      }
    })
    // The size that's blamed is one of the buffers', and has no place even by itself.
    and if verdict is :no_room(:no_gap_for(size)) {
      (any asked in request.sizes { size == in_whole_pages(asked) }) and every place: Span {
        if is_open(place, request.alignment, mappings, range) { place.size() < size }
      }
    }
}

pub fn decide(gaps: Gaps, request: Request) -> Verdict {
  claim every map: MemoryMap {
    if gaps.are_of(map) { is_right(result, request, map.mappings, gaps.range) }
  }

  // One buffer always gets a yes or a no.
  claim if request.sizes.size == 1 { result is not :undecided }

  needs = request.sizes.map(size => size.round_up(page_size))  // Linux maps whole pages.
  smallest = needs.min() else return :fits([])
  roomy = gaps.spans.filter(gap => gap.size() >= smallest)  // Most gaps are too small to search.
  prove every map: MemoryMap {
    if gaps.are_of(map) { are_ways_packings(map, gaps, roomy, request, needs) }
  } by {
    every_way_is_a_packing(map, gaps, roomy, request, needs)
  }

  if needs.sum(size => i128(size)) > gaps.free_size() { return :no_room(:too_little_free) }
  if needs.max() is some(largest) and not roomy.any(gap => holds(gap, largest, request.alignment)) {
    return :no_room(:no_gap_for(largest))
  }

  match packing.pack(roomy, needs, request.alignment, request.max_steps) {
    :impossible => {
      // The gap that holds the largest buffer holds any of them.
      prove if needs.max() is some(largest)
          and roomy.first_where(gap => holds(gap, largest, request.alignment)) is some(gap) {
        place = Span { start: gap.start.round_up(request.alignment), end: gap.end }
        every map: MemoryMap {
          if gaps.are_of(map) { is_open(place, request.alignment, map.mappings, gaps.range) }
        }
      }

      :no_room(:no_arrangement)
    }
    :out_of_steps => :undecided
    :packed(starts) => {
      places = List.filled_by(needs.size, i => Span { start: starts[i], end: starts[i] + needs[i] })
      if not is_valid(places, request, roomy) { panic("the search gave a wrong placement") }
      :fits(places)
    }
  }
}

fn holds(gap: Span, size: Int, alignment: Alignment) -> Bool {
  claim every place: Span {
    if place.is_inside(gap) and place.start % alignment == 0 and place.size() >= size { result }
  }

  gap.start.round_up(alignment) + size <= gap.end
}

// The search's addresses aren't proved, so they aren't reported until they have passed this.
fn is_valid(places: [Span], request: Request, gaps: [Span]) -> Bool {
  claim if result {
    places.size == request.sizes.size
      and every i in 0..places.size { is_placed(places, i, request, gaps) }
  }

  if places.size != request.sizes.size { return false }
  for i, place in places {
    if place.size() < request.sizes[i].round_up(page_size) or place.start % request.alignment != 0 {
      return false
    }

    if not gaps.any(gap => place.is_inside(gap)) { return false }
    if places[..i].any(earlier => earlier.overlaps(place)) { return false }
  }

  true
}

spec fn is_placed(places: [Span], i: Int, request: Request, gaps: [Span]) -> Bool {
  places[i].size() >= in_whole_pages(request.sizes[i])
    and places[i].start % request.alignment == 0
    and (any gap in gaps { places[i].is_inside(gap) })
    and every j in 0..i { not places[j].overlaps(places[i]) }
}

spec fn are_ways_packings(
  map: MemoryMap,
  gaps: Gaps,
  roomy: [Span],
  request: Request,
  needs: [Int],
) -> Bool {
  every places: List<Span> {
    if is_safe(places, request, map.mappings, gaps.range) {
      packing.is_packing(places, roomy, needs, request.alignment)
        and needs.sum() <= gaps.spans.sum(gap => gap.size())
    }
  }
}

proof fn every_way_is_a_packing(
  map: MemoryMap,
  gaps: Gaps,
  roomy: [Span],
  request: Request,
  needs: [Int],
) {
  require gaps.are_of(map), needs.size == request.sizes.size
  require every i in 0..needs.size { needs[i] == in_whole_pages(request.sizes[i]) }
  require every gap in gaps.spans {
    if any need in needs { gap.size() >= need } { roomy.has(gap) }
  }

  claim are_ways_packings(map, gaps, roomy, request, needs)

  prove every places: List<Span> {
    if is_safe(places, request, map.mappings, gaps.range) {
      needs.sum() <= gaps.spans.sum(gap => gap.size())
    }
  } by {
    packing.packing_takes_gaps(places, gaps.spans, needs, request.alignment)
  }
}
