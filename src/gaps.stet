// The gaps of a range, without its mappings. That's all that buffers and the totals need.
part proofs/gaps

import ./layout { Layout, Region, is_free, stack_guard_size }
import ./maps { MemoryMap }
import ./spans { Span, is_among }

pub data Gaps { range: Span, spans: List<Span> }

// Says that the gaps are in the range and free, and leave out nothing that is.
pub spec fn Gaps.are_of(self, map: MemoryMap) -> Bool {
  (every gap in @spans { gap.is_inside(@range) and is_free(gap, map.mappings) })
    and every span: Span {
      if span.is_inside(@range) and is_free(span, map.mappings) {
        any gap in @spans { span.is_inside(gap) }
      }
    }
}

pub fn Gaps.of(map: MemoryMap, range: Span) -> Gaps {
  claim result.range == range and result.are_of(map)

  Gaps.in_layout(Layout.of(map, range))
}

pub fn Gaps.in_layout(space: Layout) -> Gaps {
  claim result.range == space.range
  claim every gap: Span {
    result.spans.has(gap) == space.regions.has(Region { span: gap, use: :gap })
  }

  claim every map: MemoryMap {
    if layout.is_layout_of(space, map) { result.are_of(map) }
  }

  gaps =
    space.regions.filter_map(region => if region.use is :gap { some(region.span) } else { none })
  prove every map: MemoryMap {
    every span: Span {
      if layout.is_layout_of(space, map)
          and span.is_inside(space.range)
          and is_free(span, map.mappings) {
        any gap in gaps { span.is_inside(gap) }
      }
    }
  } by {
    layout.free_span_is_in_a_gap(span, space, map)
  }

  Gaps { range: space.range, spans: gaps }
}

// Returns the gaps that there would be if these addresses were free too.
pub fn Gaps.with_freed(self, freed: [Span]) -> Gaps {
  claim result.range == @range and spans.are_apart(result.spans)
  claim every address: Int {
    is_among(address, result.spans)
      == (is_among(address, @spans) or (is_among(address, freed) and @range.has(address)))
  }

  inside = freed.filter(span => span.overlaps(@range)).map(span => span.shared_with(@range))
  all = (@spans + inside).sorted_by(span => span.start)
  var joined = List<Span>()
  for index, span in all {
    invariant every done in joined { index > 0 and done.start <= all[index - 1].start }
    invariant every address: Int { is_among(address, joined) == is_among(address, all[..index]) }

    spans.add(edit joined, span.start, span.end)
  }

  Gaps { range: @range, spans: joined }
}

pub fn Gaps.free_size(self) -> Int { @spans.sum(gap => gap.size()) }

pub fn Gaps.largest(self) -> Span? {
  claim if result is some(gap) { @spans.has(gap) }
  claim every other in @spans { result is some(gap) and other.size() <= gap.size() }

  @spans.max_by(gap => gap.size())
}

pub fn Gaps.largest_size(self) -> Int { @largest()?.size() else 0 }
