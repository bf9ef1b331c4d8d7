// Tells the mappings that stay from those that are only passing through, such as an image.
part proofs/lasting

import ./ages
import ./gaps { Gaps }
import ./maps { Mapping, MemoryMap, is_mapped }
import ./marks { Mark }
import ./snapshots { Snapshot }
import ./spans { Span, is_among }

// An address is passing until it has been mapped for this long, unless its mapping is fixed.
pub data Rule { duration: Duration, fixed_marks: List<Mark> }

// Says that an address is in a fixed mapping, going by the whole map.
spec fn is_fixed_at(address: Int, snapshot: Snapshot, fixed_marks: [Mark]) -> Bool {
  any whole in snapshot.map.with_files_joined().mappings {
    whole.span.has(address) and is_fixed_in(whole, snapshot, fixed_marks)
  }
}

pub spec fn is_fixed_in(mapping: Mapping, snapshot: Snapshot, fixed_marks: [Mark]) -> Bool {
  marks.is_fixed(mapping, fixed_marks)
    or marks.is_programs(mapping.span, snapshot.map, snapshot.code_address)
    or marks.is_near_stack(mapping.span, snapshot.map)
}

pub spec fn is_passing(address: Int, snapshot: Snapshot, rule: Rule) -> Bool {
  ages.is_young(address, rule.duration, snapshot.ages.seen)
    and not is_fixed_at(address, snapshot, rule.fixed_marks)
}

// Says that a map has a mapping for each unbroken lasting part of the sample's, and no others.
pub spec fn is_lasting_map(lasting: MemoryMap, snapshot: Snapshot, rule: Rule) -> Bool {
  (every part in lasting.mappings {
    any mapping in snapshot.map.mappings { is_lasting_part(part, mapping, snapshot, rule) }
  }) and every mapping in snapshot.map.mappings { is_kept(mapping, lasting, snapshot, rule) }
}

spec fn is_lasting_part(part: Mapping, mapping: Mapping, snapshot: Snapshot, rule: Rule) -> Bool {
  is_part_of(part, mapping)
    and (every address in part.span.start..part.span.end {
      not is_passing(address, snapshot, rule)
    })
    and (part.span.start == mapping.span.start or is_passing(part.span.start - 1, snapshot, rule))
    and (part.span.end == mapping.span.end or is_passing(part.span.end, snapshot, rule))
}

spec fn is_part_of(part: Mapping, mapping: Mapping) -> Bool {
  part.span.is_inside(mapping.span) and part == Mapping { ..mapping, span: part.span }
}

spec fn is_kept(mapping: Mapping, lasting: MemoryMap, snapshot: Snapshot, rule: Rule) -> Bool {
  every address in mapping.span.start..mapping.span.end {
    is_passing(address, snapshot, rule) or is_mapped(address, lasting)
  }
}

// Says that a map is the one to answer for.
pub spec fn is_view(map: MemoryMap, snapshot: Snapshot, rule: Rule?) -> Bool {
  if rule is some(given) { is_lasting_map(map, snapshot, given) } else { map == snapshot.map }
}

pub spec fn are_gaps_of_view(found: Gaps, snapshot: Snapshot, rule: Rule?) -> Bool {
  every map: MemoryMap {
    if is_view(map, snapshot, rule) { found.are_of(map) }
  }
}

// The mappings that a command answers for: the lasting ones if there's a rule, and otherwise all.
pub type View { whole: read MemoryMap, lasting: MemoryMap? }

pub fn View.of(snapshot: Snapshot, rule: Rule?) -> View {
  from snapshot
  claim is_view(result.map(), snapshot, rule)

  View { whole: snapshot.map, lasting: rule?.lasting_map(snapshot) }
}

pub fn View.map(self) -> read MemoryMap { @lasting else @whole }

// Returns how much of the range is passing, or none if there's no rule.
pub fn View.passing_size(self, range: Span) -> Int? {
  lasting = try @lasting
  mapped_size(@whole, range) - mapped_size(lasting, range)
}

fn mapped_size(map: MemoryMap, range: Span) -> Int {
  map.mappings.sum(mapping => {
    max(min(mapping.span.end, range.end) - max(mapping.span.start, range.start), 0)
  })
}

// All that the timeline shows of a view. It's quick enough for every sample, as no map is made.
pub data Outline { gaps: Gaps, mapping_count: Int }

pub fn Outline.of(snapshot: Snapshot, rule: Rule?, range: Span) -> Outline {
  claim are_gaps_of_view(result.gaps, snapshot, rule) and result.gaps.range == range

  whole = Gaps.of(snapshot.map, range)
  count = snapshot.map.mappings.size
  given = rule else return Outline { gaps: whole, mapping_count: count }
  passing = given.passing(snapshot)
  widened = whole.with_freed(passing)
  prove every map: MemoryMap {
    if is_lasting_map(map, snapshot, given) { widened.are_of(map) }
  } by {
    gaps.gaps_have_the_free_addresses(whole, snapshot.map)
    prove every address: Int {
      is_among(address, widened.spans) == (range.has(address) and gaps.is_free_at(address, map))
    } by {
      only_passing_is_freed(address, map, snapshot, given)
    }

    gaps.free_addresses_make_the_gaps(widened, map)
  }

  Outline {
    gaps: widened,
    mapping_count: count + passing.sum(hole => parts_around(hole, snapshot.map) - 1),
  }
}

// Returns how many parts a mapping would be left in by this one hole.
fn parts_around(hole: Span, map: MemoryMap) -> Int {
  around = map.mappings[map.indexes_overlapping(hole).0].span
  Int(around.start < hole.start) + Int(hole.end < around.end)
}

// Returns the sample's map without its passing addresses.
pub fn Rule.lasting_map(self, snapshot: Snapshot) -> MemoryMap {
  claim is_lasting_map(result, snapshot, self)

  passing = @passing(snapshot)
  var lasting = MemoryMap()
  for index, mapping in snapshot.map.mappings {
    // The mappings so far have given just their lasting parts.
    invariant every part in lasting.mappings {
      any i in 0..index {
        is_lasting_part(part, snapshot.map.mappings[i], snapshot, self)
      }
    }

    invariant every i in 0..index { is_kept(snapshot.map.mappings[i], lasting, snapshot, self) }

    holes = spans_overlapping(passing, mapping.span)
    proof parts_between_holes_last(mapping, holes, snapshot, self)
    add_without(edit lasting, mapping, holes)
  }

  lasting
}

// Returns each unbroken passing part of a mapping, in order. It only looks at the young mappings.
fn Rule.passing(self, snapshot: Snapshot) -> List<Span> {
  claim spans.is_in_order(result)
  claim every address: Int {
    is_among(address, result) == is_passing(address, snapshot, self)
  }

  map = snapshot.map
  all_fixed_marks = @fixed_marks + marks.built_in(map, snapshot.code_address)
  var passing = List<Span>(), judged: Span? = none, is_fixed = false
  parts = map.mapped_parts_of_each(snapshot.ages.younger_than(@duration))
  prove every address: Int {
    is_among(address, parts) == ages.is_young(address, @duration, snapshot.ages.seen)
  }

  for index, part in parts {
    invariant spans.is_in_order(passing)
    invariant every span in passing { index > 0 and span.end <= parts[index - 1].end }
    invariant every address: Int {
      is_among(address, passing)
        == (is_among(address, parts[..index]) and not is_fixed_at(address, snapshot, @fixed_marks))
    }

    invariant if judged is some(done) {
      every address in done.start..done.end {
        is_fixed_at(address, snapshot, @fixed_marks) == is_fixed
      }
    }

    // A file's neighboring mappings are all fixed if one is, as they are for the advice.
    if not (judged is some(done) and part.is_inside(done)) {
      whole = map.whole_at(map.indexes_overlapping(part).0)
      (judged, is_fixed) = (whole.span, marks.is_fixed(whole, all_fixed_marks))
      prove part.is_inside(whole.span)
      prove is_fixed == is_fixed_in(whole, snapshot, @fixed_marks)
    }

    if not is_fixed { passing.push(part) }
  }

  passing
}

// Adds the parts of a mapping that are between the holes.
fn add_without(edit map: MemoryMap, mapping: Mapping, holes: [Span]) {
  proved require spans.is_in_order(holes) and every hole in holes { hole.overlaps(mapping.span) }
  claim every part in (old map).mappings { map.mappings.has(part) }
  claim every part in map.mappings {
    (old map).mappings.has(part) or is_between(part, mapping, holes)
  }

  claim every address in mapping.span.start..mapping.span.end {
    is_among(address, holes) or is_mapped(address, map)
  }

  var start = mapping.span.start
  for index, hole in holes {
    // Below `start`, each address is in a hole or in a part that has been added.
    invariant start == if index == 0 { mapping.span.start } else { holes[index - 1].end }
    invariant every part in map.mappings {
      (old map).mappings.has(part) or is_between(part, mapping, holes)
    }

    invariant every address in mapping.span.start..start {
      is_among(address, holes) or is_mapped(address, map)
    }

    add_part(edit map, mapping, start, hole.start)
    start = hole.end
  }

  add_part(edit map, mapping, start, mapping.span.end)
}

fn add_part(edit map: MemoryMap, mapping: Mapping, start: Int, end: Int) {
  if start < end and not map.push(Mapping { ..mapping, span: Span { start, end } }) {
    panic("the parts come in order")
  }
}

// Returns those of the sorted spans that have any of these addresses.
fn spans_overlapping(sorted: [Span], span: Span) -> [Span] {
  proved require spans.is_in_order(sorted)
  claim spans.is_in_order(result)
  claim every other in result { sorted.has(other) and other.overlaps(span) }
  claim every other in sorted {
    if other.overlaps(span) { result.has(other) }
  }

  first = sorted.partition_point(other => other.end <= span.start)
  end = sorted.partition_point(other => other.start < span.end)
  sorted[first..end]
}
