// The gaps of a range, without its mappings. That's all that buffers and the timeline need.
part proofs/gaps

import ./layout { Layout, is_free, stack_guard_size }
import ./maps { MemoryMap }
import ./spans { Span, is_among }

pub data Gaps { range: Span, spans: List<Span> }

// Says that the gaps are in the range and free, and leave out nothing that is.
pub spec fn Gaps.are_of(self, map: MemoryMap) -> Bool {
  (every gap in @spans { gap.is_inside(@range) and is_free(gap, map.mappings) })
    and every span: Span {
      if span.is_inside(@range) and is_free(span, map.mappings) {
        any gap in @spans { span.is_inside(gap) }
      }
    }
}

pub fn Gaps.of(map: MemoryMap, range: Span) -> Gaps {
  claim result.range == range and result.are_of(map)

  space = Layout.of(map, range)
  gaps = space.gaps()
  prove every span: Span {
    if span.is_inside(range) and is_free(span, map.mappings) {
      any gap in gaps { span.is_inside(gap) }
    }
  } by {
    layout.free_span_is_in_a_gap(span, space, map)
  }

  Gaps { range, spans: gaps }
}

// Returns the gaps that there would be if these addresses were free too.
pub fn Gaps.with_freed(self, freed: [Span]) -> Gaps {
  claim result.range == @range and spans.are_apart(result.spans)
  claim every address: Int {
    is_among(address, result.spans)
      == (is_among(address, @spans) or (is_among(address, freed) and @range.has(address)))
  }

  inside = freed.filter(span => span.overlaps(@range)).map(span => span.shared_with(@range))
  all = (@spans + inside).sorted_by(span => span.start)
  var joined = List<Span>()
  for index, span in all {
    invariant every done in joined { index > 0 and done.start <= all[index - 1].start }
    invariant every address: Int { is_among(address, joined) == is_among(address, all[..index]) }

    spans.add(edit joined, span.start, span.end)
  }

  Gaps { range: @range, spans: joined }
}

pub fn Gaps.free_size(self) -> Int { @spans.sum(gap => gap.size()) }

pub fn Gaps.largest_size(self) -> Int { @spans.max_by(gap => gap.size())?.size() else 0 }
