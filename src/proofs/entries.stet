// Follows Entry.apply as it makes a change to the map before it, in place or by a merge.
part of entries

spec fn is_sorted(mappings: [Mapping]) -> Bool {
  every j in 0..mappings.size {
    every i in 0..j { mappings[i].span.end <= mappings[j].span.start }
  }
}

// Says that `done` begins `after`, and that what's left to do turns `rest` into the remainder.
spec fn leads_to(
  after: [Mapping],
  done: [Mapping],
  removed: [Span],
  added: [Mapping],
  rest: [Mapping],
) -> Bool {
  done.size <= after.size
    and done == after[..done.size]
    and is_change(removed, added, rest, after[done.size..])
}

spec fn is_on_course(
  map: MemoryMap,
  removed: [Span],
  added: [Mapping],
  index: Int,
  entry: Entry,
  before: MemoryMap,
) -> Bool {
  0 <= index <= before.mappings.size and every sample: Sample {
    if describes(entry, before, sample) {
      leads_to(sample.map.mappings, map.mappings, removed, added, before.mappings[index..])
    }
  }
}

// The lowest mapping of the two lists is the next to be removed, the next to be added, or in both.
proof fn first_change(removed: [Span], added: [Mapping], before: [Mapping], after: [Mapping]) {
  require is_sorted(before),
    is_sorted(after),
    before.size > 0,
    is_change(removed, added, before, after)
  claim if removed.first() == before[0].span {
    is_change(removed[1..], added, before[1..], after)
  } else if added.size > 0 and added[0].span.start < before[0].span.start {
    after.first() == added[0] and is_change(removed, added[1..], before, after[1..])
  } else {
    after.first() == before[0] and is_change(removed, added, before[1..], after[1..])
  }

  if not after.has(before[0]) {
    lacking_same(after, before, before[1..])
  } else {
    lacking_first(after, before)
    prove every mapping in lacking(before[1..], after) { mapping.span.start > before[0].span.start }
    if after[0] == before[0] {
      lacking_same(before[1..], after, after[1..])
      lacking_same(after[1..], before, before[1..])
    } else {
      lacking_same(before, after, after[1..])
    }
  }
}

proof fn lacking_first(mappings: [Mapping], others: [Mapping]) {
  require mappings.size > 0
  claim lacking(mappings, others)
    == if others.has(mappings[0]) {
      lacking(mappings[1..], others)
    } else {
      [mappings[0]] + lacking(mappings[1..], others)
    }
}

proof fn lacking_same(mappings: [Mapping], some_others: [Mapping], others: [Mapping]) {
  require every mapping in mappings { some_others.has(mapping) == others.has(mapping) }
  claim lacking(mappings, some_others) == lacking(mappings, others)
}

proof fn no_change_is_the_same(before: [Mapping], after: [Mapping]) {
  require is_sorted(before), is_sorted(after), is_change([], [], before, after)
  claim before == after
  decreases before.size

  if before.size > 0 { no_change_is_the_same(before[1..], after[1..]) }
}

proof fn next_step(
  map: MemoryMap,
  removed: [Span],
  added: [Mapping],
  index: Int,
  entry: Entry,
  before: MemoryMap,
) {
  require is_on_course(map, removed, added, index, entry, before), index < before.mappings.size
  claim every sample: Sample {
    if describes(entry, before, sample) {
      after = sample.map.mappings
      mapping = before.mappings[index]
      if removed.first() == mapping.span {
        leads_to(after, map.mappings, removed[1..], added, before.mappings[index + 1..])
      } else if added.size > 0 and added[0].span.start < mapping.span.start {
        leads_to(after, map.mappings + [added[0]], removed, added[1..], before.mappings[index..])
      } else {
        leads_to(after, map.mappings + [mapping], removed, added, before.mappings[index + 1..])
      }
    }
  } by {
    rest = sample.map.mappings[map.mappings.size..]
    first_change(removed, added, before.mappings[index..], rest)
  }
}

// Says that a merge has added all but the rest, and nothing that it shouldn't have.
spec fn has_added(map: MemoryMap, before: MemoryMap, added: [Mapping], rest: [Mapping]) -> Bool {
  (every mapping in added { map.mappings.has(mapping) or rest.has(mapping) })
    and (every mapping in rest { added.has(mapping) })
    and every mapping in map.mappings { added.has(mapping) or before.mappings.has(mapping) }
}

spec fn is_part_way(map: MemoryMap, before: MemoryMap, removed: [Span], added: [Mapping]) -> Bool {
  every mapping: Mapping {
    map.mappings.has(mapping)
      == (added.has(mapping) or (before.mappings.has(mapping) and not removed.has(mapping.span)))
  }
}

// Says that each step of a change in place can be made, and that together they lead to `after`.
spec fn is_clean_change(entry: Entry, before: MemoryMap, after: MemoryMap) -> Bool {
  spans.is_in_order(entry.removed)
    and is_sorted(entry.added)
    and (every span in entry.removed {
      any mapping in before.mappings { mapping.span == span }
    })
    and (every mapping in entry.added { not before.mappings.has(mapping) })
    and is_part_way(after, before, entry.removed, entry.added)
}

proof fn described_change_is_clean(entry: Entry, before: MemoryMap, sample: Sample) {
  require describes(entry, before, sample)
  claim is_clean_change(entry, before, sample.map)

  prove is_sorted(lacking(before.mappings, sample.map.mappings))
}
