// The terms in which `new_spans` is shown to find just a sample's new addresses.
part of ages

spec fn is_kept(address: Int, before: MemoryMap, mapping: Mapping) -> Bool {
  any earlier in before.mappings { earlier.span.has(address) and earlier.goes_on_as(mapping) }
}

// An address that wasn't mapped has no date to lose.
spec fn may_date(address: Int, before: MemoryMap, mapping: Mapping) -> Bool {
  not is_mapped(address, before)
    or (mapping.span.has(address) and not is_kept(address, before, mapping))
}

spec fn is_dealt_with(mapping: Mapping, before: MemoryMap, new: [Span]) -> Bool {
  every address in mapping.span.start..mapping.span.end {
    is_among(address, new) or is_kept(address, before, mapping)
  }
}
