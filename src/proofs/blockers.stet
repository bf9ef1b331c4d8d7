// Ties the runs of regions, which the search looks at, to the stretches that the advice is about.
part of blockers

spec fn is_priced(costs: [Cost], space: Layout, map: MemoryMap, marks: Marks) -> Bool {
  layout.is_layout_of(space, map)
    and is_stack_fixed(map, marks)
    and costs.size == space.regions.size
    and every i in 0..costs.size { costs[i] == cost_to_clear(space.regions[i], map, marks) }
}

// A mapping that has some of a region's addresses is what that region shows.
proof fn region_shows_its_mapping(at: Int, space: Layout, map: MemoryMap) {
  require layout.is_layout_of(space, map), 0 <= at < space.regions.size
  claim every index, mapping in map.mappings {
    if mapping.span.overlaps(space.regions[at].span) {
      space.regions[at].use is :mapping(shown) and shown == index
    }
  }
}

// A stretch has one mapping in its way for each of its regions that costs a removal.
proof fn removals_are_counted(
  stretch: Span,
  first: Int,
  last: Int,
  costs: [Cost],
  space: Layout,
  map: MemoryMap,
  marks: Marks,
) {
  require is_priced(costs, space, map, marks), 0 <= first <= last < costs.size
  require space.regions[first].span.has(stretch.start),
    space.regions[last].span.has(stretch.end - 1)
  require every i in first..=last { costs[i] is not :impossible }
  claim removals_for(stretch, map)
    == removals_before(costs, last + 1) - removals_before(costs, first)
  decreases last

  // The stretch is counted up to its last region, which adds the mapping that it shows, if any.
  region = space.regions[last]
  region_shows_its_mapping(last, space, map)
  prove removals_before(costs, last + 1)
    == removals_before(costs, last) + Int(region.use is :mapping(_))
  if first == last {
    if region.use is :mapping(index) {
      count_differs_at(map.mappings, index, mapping => mapping.span.overlaps(stretch), _ => false)
    }
  } else {
    lower = Span { start: stretch.start, end: region.span.start }
    removals_are_counted(lower, first, last - 1, costs, space, map, marks)
    if region.use is :mapping(index) {
      count_differs_at(
        map.mappings,
        index,
        mapping => mapping.span.overlaps(stretch),
        mapping => mapping.span.overlaps(lower),
      )
    }
  }
}

proof fn opening_can_be_opened(
  stretch: Span,
  removals: Int,
  costs: [Cost],
  space: Layout,
  map: MemoryMap,
  marks: Marks,
) {
  require is_priced(costs, space, map, marks), is_opening(stretch, space, costs, removals)
  claim can_open(stretch, map, space.range, marks) and removals_for(stretch, map) <= removals

  first = layout.index_at(space.regions, stretch.start)
  last = layout.index_at(space.regions, stretch.end - 1)
  prove can_clear(costs, first, last + 1, removals) and first <= last
  removals_are_counted(stretch, first, last, costs, space, map, marks)

  prove every mapping in map.mappings {
    if mapping.span.overlaps(stretch) { marks.may_remove(mapping) }
  } by {
    at = layout.index_at(space.regions, max(mapping.span.start, stretch.start))
    prove first <= at <= last and space.regions[at].span.overlaps(mapping.span)
    region_shows_its_mapping(at, space, map)
  }

  // The stretch ends as a gap does, or in a mapping that isn't near the stack.
  if space.regions[last].use is :mapping(index) {
    prove not is_near_stack(map.mappings[index].span, map)
  } else {
    prove not crowds_stack(space.regions[last].span, map.mappings)
  }
}

proof fn stretch_is_in_a_run(
  stretch: Span,
  costs: [Cost],
  space: Layout,
  map: MemoryMap,
  marks: Marks,
) {
  require is_priced(costs, space, map, marks), can_open(stretch, map, space.range, marks)
  claim removals_for(stretch, map) <= costs.count(cost => cost is :one_removal)
  claim can_clear(
    costs,
    layout.index_at(space.regions, stretch.start),
    layout.index_at(space.regions, stretch.end - 1) + 1,
    removals_for(stretch, map),
  )

  first = layout.index_at(space.regions, stretch.start)
  last = layout.index_at(space.regions, stretch.end - 1)
  prove every stack in map.mappings {
    if stack.is_stack() {
      is_near_stack(stack.span, map) and not stack.span.overlaps(stretch)
    }
  }

  prove every i in first..=last { costs[i] is not :impossible } by {
    prove space.regions[i].span.overlaps(stretch)
    if space.regions[i].use is :stack_guard { prove crowds_stack(stretch, map.mappings) }
  }

  removals_are_counted(stretch, first, last, costs, space, map, marks)
}

proof fn no_stretch_beats(
  size: Int,
  removals: Int,
  costs: [Cost],
  space: Layout,
  map: MemoryMap,
  marks: Marks,
) {
  require is_priced(costs, space, map, marks), none_beats(size, space, costs, costs.size, removals)
  claim is_upper_bound(size, removals, map, space.range, marks)

  prove every stretch: Span {
    if can_open(stretch, map, space.range, marks) and removals_for(stretch, map) <= removals {
      stretch.size() <= size
    }
  } by {
    stretch_is_in_a_run(stretch, costs, space, map, marks)
    first = layout.index_at(space.regions, stretch.start)
    last = layout.index_at(space.regions, stretch.end - 1)
    prove 0 <= first <= last < costs.size and can_clear(costs, first, last + 1, removals)
  }
}

proof fn largest_gap_is_unbeaten(size: Int, space: Layout, map: MemoryMap, marks: Marks) {
  require layout.is_layout_of(space, map)
  require every region in space.regions {
    if region.use is :gap { region.span.size() <= size }
  }

  claim is_upper_bound(size, 0, map, space.range, marks)

  prove every stretch: Span {
    if can_open(stretch, map, space.range, marks) and removals_for(stretch, map) <= 0 {
      stretch.size() <= size
    }
  } by {
    layout.free_span_is_in_a_gap(stretch, space, map)
  }
}

proof fn stack_is_fixed_when_joined(map: MemoryMap, joined: MemoryMap, marks: Marks) {
  require joined == map.with_files_joined(), is_stack_fixed(map, marks)
  claim is_stack_fixed(joined, marks)
}

proof fn joining_keeps_the_guard(
  stretch: Span,
  map: MemoryMap,
  joined: MemoryMap,
  range: Span,
  marks: Marks,
) {
  require joined == map.with_files_joined(), can_open(stretch, joined, range, marks)
  claim not crowds_stack(stretch, map.mappings)
}
