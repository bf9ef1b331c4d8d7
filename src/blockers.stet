// Finds the few mappings whose removal would open the largest stretch of addresses.
part proofs/blockers

import ./gaps { Gaps }
import ./layout { Layout, Region, crowds_stack }
import ./maps { Mapping, MemoryMap }
import ./marks { Marks, is_fixed, is_near_stack }
import ./spans { Span }

// The largest stretch that removing this many mappings would open.
pub data Opening { removals: Int, stretch: Span }

pub data Advice {
  openings: List<Opening>,  // Each is larger than the one before it, and than the largest gap.
  blockers: List<Mapping>,  // These are in the way of the last opening.
}

pub fn advise(map: MemoryMap, range: Span, marks: Marks, max_removals: Int) -> Advice {
  proved require is_stack_fixed(map, marks)

  // Nothing that's fixed is suggested, whether alone or as part of a file.
  claim every blocker in result.blockers { not is_fixed(blocker, marks.fixed) }
  claim every mapping in map.mappings {
    if is_fixed(mapping, marks.fixed) {
      every blocker in result.blockers { not blocker.span.overlaps(mapping.span) }
    }
  }

  // Only what's movable is suggested.
  claim every blocker in result.blockers { marks.is_movable(blocker) }

  // Removing the blockers leaves nothing in the stretch.
  claim if result.openings.last() is some(opening) {
    opening.stretch.is_inside(range) and every mapping in map.mappings {
      if mapping.span.overlaps(opening.stretch) {
        any blocker in result.blockers { mapping.span.is_inside(blocker.span) }
      }
    }
  }

  // No stretch reaches into the stack's guard, and removing the blockers doesn't widen the guard.
  claim every opening in result.openings { not crowds_stack(opening.stretch, map.mappings) }
  claim every blocker in result.blockers { not is_near_stack(blocker.span, map) }

  // Each stretch takes just as many removals as it says, and no other is as good.
  claim every opening in result.openings {
    opening.removals <= max_removals and is_best(opening, map.with_files_joined(), range, marks)
  }

  // No choice is left out. Whatever the removals could open, one that's listed opens as much with
  // no more of them, unless as much is free already.
  claim every stretch: Span {
    if can_open(stretch, map.with_files_joined(), range, marks)
        and removals_for(stretch, map.with_files_joined()) <= max_removals {
      is_matched(stretch, result.openings, map.with_files_joined(), range)
    }
  }

  // The openings rise, and the blockers are just the mappings that are in the way of the last.
  claim every i in 1..result.openings.size {
    result.openings[i - 1].removals < result.openings[i].removals
  }

  claim result.blockers.size == (result.openings.last()?.removals else 0)
  claim every blocker in result.blockers { map.with_files_joined().mappings.has(blocker) }

  joined = map.with_files_joined()
  space = Layout.of(joined, range)
  costs = space.regions.map(region => cost_to_clear(region, joined, marks))
  largest_gap = Gaps.in_layout(space).largest_size()

  var openings = List<Opening>(), size_to_beat = largest_gap
  most_removals = min(max_removals, costs.count(cost => cost is :one_removal))
  proof stack_is_fixed_when_joined(map, joined, marks)
  prove is_priced(costs, space, joined, marks)
  proof largest_gap_is_unbeaten(size_to_beat, space, joined, marks)
  for removals in 1..most_removals + 1 {
    // The openings so far are the best for fewer removals, and leave out nothing that those open.
    invariant every opening in openings {
      1 <= opening.removals < removals and is_best(opening, joined, range, marks)
    }

    invariant every i in 1..openings.size { openings[i - 1].removals < openings[i].removals }
    invariant size_to_beat == (openings.last()?.stretch.size() else largest_gap)
    invariant is_upper_bound(size_to_beat, removals - 1, joined, range, marks)
    invariant every stretch: Span {
      if can_open(stretch, joined, range, marks) and removals_for(stretch, joined) < removals {
        is_matched(stretch, openings, joined, range)
      }
    }

    found = largest_stretch(space, costs, removals)
    proof no_stretch_beats(found?.size() else 0, removals, costs, space, joined, marks)
    stretch = found else continue
    proof opening_can_be_opened(stretch, removals, costs, space, joined, marks)
    if stretch.size() <= size_to_beat { continue }
    size_to_beat = stretch.size()
    openings.push(Opening { removals, stretch })
  }

  prove every stretch: Span {
    if can_open(stretch, joined, range, marks) {
      removals_for(stretch, joined) <= costs.count(cost => cost is :one_removal)
    }
  } by {
    stretch_is_in_a_run(stretch, costs, space, joined, marks)
  }

  prove every opening in openings { not crowds_stack(opening.stretch, map.mappings) } by {
    joining_keeps_the_guard(opening.stretch, map, joined, range, marks)
  }

  best = openings.last() else return Advice { openings, blockers: [] }
  blockers = joined.mappings.filter(mapping => mapping.span.overlaps(best.stretch))
  Advice { openings, blockers }
}

pub spec fn is_stack_fixed(map: MemoryMap, marks: Marks) -> Bool {
  every mapping: Mapping {
    if is_near_stack(mapping.span, map) { is_fixed(mapping, marks.fixed) }
  }
}

// Says that a stretch would be free if the mappings in it were removed, and that they all may be.
spec fn can_open(stretch: Span, map: MemoryMap, range: Span, marks: Marks) -> Bool {
  stretch.is_inside(range)
    and not crowds_stack(stretch, map.mappings)
    and every mapping in map.mappings {
      if mapping.span.overlaps(stretch) {
        marks.is_movable(mapping) and not is_fixed(mapping, marks.fixed)
      }
    }
}

spec fn removals_for(stretch: Span, map: MemoryMap) -> Int {
  map.mappings.count(mapping => mapping.span.overlaps(stretch))
}

// Says that this many removals, or fewer, can't open more than `size`.
spec fn is_upper_bound(
  size: Int,
  removals: Int,
  map: MemoryMap,
  range: Span,
  marks: Marks,
) -> Bool {
  every stretch: Span {
    if can_open(stretch, map, range, marks) and removals_for(stretch, map) <= removals {
      stretch.size() <= size
    }
  }
}

// Says that an opening takes that many removals, that no others open more, and that fewer open
// less.
spec fn is_best(opening: Opening, map: MemoryMap, range: Span, marks: Marks) -> Bool {
  can_open(opening.stretch, map, range, marks)
    and removals_for(opening.stretch, map) == opening.removals
    and opening.removals >= 1
    and is_upper_bound(opening.stretch.size(), opening.removals, map, range, marks)
    and is_upper_bound(opening.stretch.size() - 1, opening.removals - 1, map, range, marks)
}

// Says that as much as this stretch is free, or is opened with no more removals than it takes.
spec fn is_matched(stretch: Span, openings: [Opening], map: MemoryMap, range: Span) -> Bool {
  (any free: Span {
    free.is_inside(range) and layout.is_free(free, map.mappings) and free.size() >= stretch.size()
  })
    or any opening in openings {
      opening.removals <= removals_for(stretch, map) and opening.stretch.size() >= stretch.size()
    }
}

type Cost = nothing | one_removal | impossible

fn cost_to_clear(region: Region, map: MemoryMap, marks: Marks) -> Cost {
  match region.use {
    :gap => :nothing
    :stack_guard => :impossible
    :mapping(index) => if marks.may_remove(map.mappings[index]) {
      :one_removal
    } else {
      :impossible
    }
  }
}

// Says that the regions from `first` up to `end` can be cleared with at most that many removals.
spec fn can_clear(costs: [Cost], first: Int, end: Int, max_removals: Int) -> Bool {
  0 <= first <= end <= costs.size
    and (every i in first..end { costs[i] is not :impossible })
    and removals_before(costs, end) - removals_before(costs, first) <= max_removals
}

spec fn removals_before(costs: [Cost], end: Int) -> Int {
  costs[..end].count(cost => cost is :one_removal)
}

spec fn is_opening(stretch: Span, space: Layout, costs: [Cost], max_removals: Int) -> Bool {
  any first in 0..costs.size {
    any last in first..costs.size {
      can_clear(costs, first, last + 1, max_removals)
        and stretch.start == space.regions[first].span.start
        and stretch.end == space.regions[last].span.end
    }
  }
}

// Says that no run of regions that ends before `end`, and can be cleared, is larger than `size`.
spec fn none_beats(size: Int, space: Layout, costs: [Cost], end: Int, max_removals: Int) -> Bool {
  every last in 0..end {
    every first in 0..=last {
      if can_clear(costs, first, last + 1, max_removals) {
        space.regions[last].span.end - space.regions[first].span.start <= size
      }
    }
  }
}

// Slides a window over the regions, keeping it as long as it can be.
fn largest_stretch(space: Layout, costs: [Cost], max_removals: Size) -> Span? {
  require costs.size == space.regions.size
  claim if result is some(stretch) { is_opening(stretch, space, costs, max_removals) }
  claim none_beats(result?.size() else 0, space, costs, costs.size, max_removals)

  var best: Span? = none, first = 0, removals = 0
  for last, cost in costs {
    // The window can be cleared, and couldn't be if it began any earlier.
    invariant can_clear(costs, first, last, max_removals)
    invariant every earlier in 0..first { not can_clear(costs, earlier, last, max_removals) }
    invariant removals == removals_before(costs, last) - removals_before(costs, first)

    if cost is :impossible {
      (first, removals) = (last + 1, 0)
      continue
    }

    if cost is :one_removal { removals += 1 }
    while removals > max_removals {
      // The window shrinks only for as long as it couldn't be cleared.
      invariant 0 <= first <= last + 1
        and every i in first..last + 1 { costs[i] is not :impossible }
      invariant removals == removals_before(costs, last + 1) - removals_before(costs, first)
      invariant every earlier in 0..first { not can_clear(costs, earlier, last + 1, max_removals) }

      if costs[first] is :one_removal { removals -= 1 }
      first += 1
    }

    if first > last { continue }
    stretch = Span { start: space.regions[first].span.start, end: space.regions[last].span.end }
    if stretch.size() > (best?.size() else 0) { best = stretch }
  }

  best
}
