// Shows that gaps can be told one address at a time.
part of gaps

pub spec fn is_free_at(address: Int, map: MemoryMap) -> Bool {
  (every mapping in map.mappings { not mapping.span.has(address) })
    and not any stack in map.mappings {
      stack.is_stack()
        and address < stack.span.start <= address + stack_guard_size
        and every other in map.mappings { not (address < other.span.start < stack.span.start) }
    }
}

proof fn free_by_address(span: Span, map: MemoryMap) {
  claim is_free(span, map.mappings)
    == every address in span.start..span.end { is_free_at(address, map) }
}

pub proof fn gaps_have_the_free_addresses(gaps: Gaps, map: MemoryMap) {
  require gaps.are_of(map)
  claim every address: Int {
    is_among(address, gaps.spans) == (gaps.range.has(address) and is_free_at(address, map))
  } by {
    if gaps.range.has(address) {
      free_by_address(Span { start: address, end: address + 1 }, map)
    }

    if gaps.spans.first_where(gap => gap.has(address)) is some(gap) { free_by_address(gap, map) }
  }
}

pub proof fn free_addresses_make_the_gaps(gaps: Gaps, map: MemoryMap) {
  require spans.are_apart(gaps.spans)
  require every address: Int {
    is_among(address, gaps.spans) == (gaps.range.has(address) and is_free_at(address, map))
  }

  claim gaps.are_of(map)

  prove every span: Span {
    if span.is_inside(gaps.range) and is_free(span, map.mappings) {
      any gap in gaps.spans { span.is_inside(gap) }
    }
  } by {
    free_by_address(span, map)
    if gaps.spans.first_where(gap => gap.has(span.start)) is some(gap) {
      prove not is_among(gap.end, gaps.spans)
    }
  }
}
