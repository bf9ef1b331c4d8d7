// Shows that dating just a sample's new addresses keeps every date right.
part of ages

spec fn is_mapped(address: Int, map: MemoryMap) -> Bool {
  any mapping in map.mappings { mapping.span.has(address) }
}

spec fn is_kept(address: Int, before: MemoryMap, mapping: Mapping) -> Bool {
  any earlier in before.mappings { earlier.span.has(address) and earlier.goes_on_as(mapping) }
}

// An address that wasn't mapped has no date to lose.
spec fn may_date(address: Int, before: MemoryMap, mapping: Mapping) -> Bool {
  not is_mapped(address, before)
    or (mapping.span.has(address) and not is_kept(address, before, mapping))
}

spec fn is_dealt_with(mapping: Mapping, before: MemoryMap, new: [Span]) -> Bool {
  every address in mapping.span.start..mapping.span.end {
    is_among(address, new) or is_kept(address, before, mapping)
  }
}

proof fn dates_carry_over(
  before: Dates,
  after: Dates,
  new: [Span],
  now: Tick,
  seen: [Seen],
  sample: Seen,
) {
  require seen.size > 0, is_dated(before, seen), are_new(new, latest_map(seen), sample.map)
  require now.number == seen.size + 1, is_tick_of(now, seen + [sample])
  require every address in 0..spans.address_limit {
    after.at(address) == if is_among(address, new) { now } else { before.at(address) }
  }

  claim is_dated(after, seen + [sample])

  prove every mapping in sample.map.mappings {
    every address in mapping.span.start..mapping.span.end {
      has_held_since(after.at(address), address, mapping.file, seen + [sample])
    }
  } by {
    prove is_among(address, new) or has_held_since(before.at(address), address, mapping.file, seen)
  }
}
