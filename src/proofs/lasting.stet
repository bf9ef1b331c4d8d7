// Shows that cutting out the holes leaves just the lasting parts, and what follows for the advice.
part of lasting

spec fn is_between(part: Mapping, mapping: Mapping, holes: [Span]) -> Bool {
  is_part_of(part, mapping)
    and (every hole in holes { not hole.overlaps(part.span) })
    and (part.span.start == mapping.span.start or is_among(part.span.start - 1, holes))
    and (part.span.end == mapping.span.end or is_among(part.span.end, holes))
}

proof fn parts_between_holes_last(mapping: Mapping, holes: [Span], snapshot: Snapshot, rule: Rule) {
  require every address in mapping.span.start..mapping.span.end {
    is_among(address, holes) == is_passing(address, snapshot, rule)
  }

  claim every part: Mapping {
    if is_between(part, mapping, holes) { is_lasting_part(part, mapping, snapshot, rule) }
  }
}

// A fixed mapping is left whole, so the stack and its guard are as they were.
pub proof fn fixed_mappings_are_kept(map: MemoryMap, snapshot: Snapshot, rule: Rule) {
  require is_lasting_map(map, snapshot, rule)
  claim every mapping in snapshot.map.mappings {
    if is_fixed_in(mapping, snapshot, rule.fixed_marks) { map.mappings.has(mapping) }
  } by {
    if is_fixed_in(mapping, snapshot, rule.fixed_marks) {
      prove any whole in snapshot.map.with_files_joined().mappings {
        mapping.span.is_inside(whole.span) and is_fixed_in(whole, snapshot, rule.fixed_marks)
      }
    }
  }

  claim every part in map.mappings {
    if part.is_stack() { snapshot.map.mappings.has(part) }
  }
}

// Joining a file's neighboring parts takes in no passing address.
pub proof fn nothing_passing_is_joined(map: MemoryMap, snapshot: Snapshot, rule: Rule) {
  require is_lasting_map(map, snapshot, rule)
  claim every whole in map.with_files_joined().mappings {
    every address in whole.span.start..whole.span.end { not is_passing(address, snapshot, rule) }
  }
}

// Taking out the passing addresses frees just those, since it leaves the stack's guard as it was.
proof fn only_passing_is_freed(address: Int, map: MemoryMap, snapshot: Snapshot, rule: Rule) {
  require is_lasting_map(map, snapshot, rule)
  claim gaps.is_free_at(address, map)
    == (gaps.is_free_at(address, snapshot.map) or is_passing(address, snapshot, rule))

  fixed_mappings_are_kept(map, snapshot, rule)
}
