// Finds the few mappings whose removal would open the largest stretch of addresses.
import ./layout { Layout, Region }
import ./maps { Mapping, MemoryMap }
import ./marks { Mark, is_fixed }
import ./spans { Span }

// The largest stretch that removing this many mappings would open.
pub data Opening { removals: Int, stretch: Span }

pub data Advice {
  openings: List<Opening>,  // Each is larger than the one before it, and than the largest gap.
  blockers: List<Mapping>,  // These are in the way of the last opening.
}

pub fn advise(map: MemoryMap, range: Span, marks: [Mark], max_removals: Int) -> Advice {
  // Nothing that's fixed is suggested, whether alone or as part of a file.
  claim every blocker in result.blockers { not is_fixed(blocker, marks) }
  claim every mapping in map.mappings {
    if is_fixed(mapping, marks) {
      every blocker in result.blockers { not blocker.span.overlaps(mapping.span) }
    }
  }

  // Removing the blockers leaves nothing in the stretch.
  claim if result.openings.last() is some(opening) {
    opening.stretch.is_inside(range) and every mapping in map.mappings {
      if mapping.span.overlaps(opening.stretch) {
        any blocker in result.blockers { mapping.span.is_inside(blocker.span) }
      }
    }
  }

  joined = map.with_files_joined()
  space = Layout.of(joined, range)
  costs = space.regions.map(region => cost_to_clear(region, joined, marks))

  var openings = List<Opening>(), size_to_beat = space.largest_gap()?.size() else 0
  for removals in 1..=min(max_removals, costs.count(cost => cost is :one_removal)) {
    invariant every opening in openings { avoids_fixed(opening.stretch, joined, range, marks) }

    stretch = largest_stretch(space, costs, removals) else continue
    proof opening_avoids_fixed(stretch, joined, space, marks, costs, removals)
    if stretch.size() <= size_to_beat { continue }
    size_to_beat = stretch.size()
    openings.push(Opening { removals, stretch })
  }

  best = openings.last() else return Advice { openings, blockers: [] }
  blockers = joined.mappings.filter(mapping => mapping.span.overlaps(best.stretch))
  Advice { openings, blockers }
}

type Cost = nothing | one_removal | impossible

fn cost_to_clear(region: Region, map: MemoryMap, marks: [Mark]) -> Cost {
  match region.use {
    :gap => :nothing
    :stack_guard => :impossible
    :mapping(index) => if is_fixed(map.mappings[index], marks) { :impossible } else { :one_removal }
  }
}

// Says that the regions from `first` up to `end` can be cleared with at most that many removals.
spec fn can_clear(costs: [Cost], first: Int, end: Int, max_removals: Int) -> Bool {
  0 <= first <= end <= costs.size
    and (every i in first..end { costs[i] is not :impossible })
    and removals_before(costs, end) - removals_before(costs, first) <= max_removals
}

spec fn removals_before(costs: [Cost], end: Int) -> Int {
  costs[..end].count(cost => cost is :one_removal)
}

spec fn is_opening(stretch: Span, space: Layout, costs: [Cost], max_removals: Int) -> Bool {
  any first in 0..costs.size {
    any last in first..costs.size {
      can_clear(costs, first, last + 1, max_removals)
        and stretch.start == space.regions[first].span.start
        and stretch.end == space.regions[last].span.end
    }
  }
}

// Says that no run of regions that ends before `end`, and can be cleared, is larger than `size`.
spec fn none_beats(size: Int, space: Layout, costs: [Cost], end: Int, max_removals: Int) -> Bool {
  every last in 0..end {
    every first in 0..=last {
      if can_clear(costs, first, last + 1, max_removals) {
        space.regions[last].span.end - space.regions[first].span.start <= size
      }
    }
  }
}

// Slides a window over the regions, keeping it as long as it can be.
fn largest_stretch(space: Layout, costs: [Cost], max_removals: Size) -> Span? {
  require costs.size == space.regions.size
  claim if result is some(stretch) { is_opening(stretch, space, costs, max_removals) }
  claim none_beats(result?.size() else 0, space, costs, costs.size, max_removals)

  var best: Span? = none, first = 0, removals = 0
  for last, cost in costs {
    // The window can be cleared, and couldn't be if it began any earlier.
    invariant can_clear(costs, first, last, max_removals)
    invariant every earlier in 0..first { not can_clear(costs, earlier, last, max_removals) }
    invariant removals == removals_before(costs, last) - removals_before(costs, first)

    if cost is :impossible {
      (first, removals) = (last + 1, 0)
      continue
    }

    if cost is :one_removal { removals += 1 }
    while removals > max_removals {
      invariant 0 <= first <= last + 1
        and every i in first..last + 1 { costs[i] is not :impossible }
      invariant removals == removals_before(costs, last + 1) - removals_before(costs, first)
      invariant every earlier in 0..first { not can_clear(costs, earlier, last + 1, max_removals) }

      if costs[first] is :one_removal { removals -= 1 }
      first += 1
    }

    if first > last { continue }
    stretch = Span { start: space.regions[first].span.start, end: space.regions[last].span.end }
    if stretch.size() > (best?.size() else 0) { best = stretch }
  }

  best
}

spec fn avoids_fixed(stretch: Span, map: MemoryMap, range: Span, marks: [Mark]) -> Bool {
  stretch.is_inside(range) and every mapping in map.mappings {
    if mapping.span.overlaps(stretch) { not is_fixed(mapping, marks) }
  }
}

proof fn opening_avoids_fixed(
  stretch: Span,
  map: MemoryMap,
  space: Layout,
  marks: [Mark],
  costs: [Cost],
  removals: Int,
) {
  require costs.size == space.regions.size and is_opening(stretch, space, costs, removals)
  require every i in 0..costs.size { costs[i] == cost_to_clear(space.regions[i], map, marks) }
  require every region in space.regions { layout.is_true_to(region, map.mappings) }
  claim avoids_fixed(stretch, map, space.range, marks)

  prove every index, mapping in map.mappings {
    if mapping.span.overlaps(stretch) { not is_fixed(mapping, marks) }
  } by {
    if mapping.span.overlaps(stretch) {
      spec at = layout.index_at(space.regions, max(mapping.span.start, stretch.start))
      prove 0 <= at < costs.size
        and space.regions[at].span.overlaps(mapping.span)
        and space.regions[at].span.overlaps(stretch)
      prove space.regions[at].use is :mapping(shown) and shown == index
    }
  }
}
