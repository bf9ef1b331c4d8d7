// The gaps of a range, without its mappings. That's all that buffers and the timeline need.
import ./layout { Layout, is_free }
import ./maps { Mapping, MemoryMap }
import ./spans { Span, is_among }

pub type Gaps {
  pub readonly range: Span,
  pub readonly spans: List<Span>,
  pub readonly map: ProofOnly<MemoryMap>,  // This is the map whose gaps they are.
}
  claim are_gaps(@spans, @map.mappings, @range)

// Says that the gaps are in the range and free, and leave out nothing that is.
pub spec fn are_gaps(gaps: [Span], mappings: [Mapping], range: Span) -> Bool {
  (every gap in gaps { gap.is_inside(range) and is_free(gap, mappings) }) and every span: Span {
    if span.is_inside(range) and is_free(span, mappings) {
      any gap in gaps { span.is_inside(gap) }
    }
  }
}

pub fn Gaps.of(map: MemoryMap, range: Span) -> Gaps {
  claim result.map == map and result.range == range

  space = Layout.of(map, range)
  spans = space.gaps()
  prove every span: Span {
    if span.is_inside(range) and is_free(span, map.mappings) {
      any gap in spans { span.is_inside(gap) }
    }
  } by {
    layout.free_span_is_in_a_gap(span, space, map)
  }

  Gaps { range, spans, map: proof_only(map) }
}

// Returns the gaps of the map that's left once these addresses, which are in order, are unmapped.
pub fn Gaps.with_freed(self, freed: [Span], left: ProofOnly<MemoryMap>) -> Gaps {
  proved require every address in 0..spans.address_limit {
    is_free_at(address, left) == (is_free_at(address, @map) or is_among(address, freed))
  }

  claim result.map == left and result.range == @range

  var joined = List<Span>(), rest = @spans[..]
  for span in freed {
    below = rest.partition_point(gap => gap.start < span.start)
    add_all(edit joined, rest[..below])
    spans.add(edit joined, max(span.start, @range.start), min(span.end, @range.end))
    rest = rest[below..]
  }

  add_all(edit joined, rest)
  Gaps { range: @range, spans: joined, map: left }
}

fn add_all(edit joined: List<Span>, gaps: [Span]) {
  for gap in gaps { spans.add(edit joined, gap.start, gap.end) }
}

pub spec fn is_free_at(address: Int, map: MemoryMap) -> Bool {
  0 <= address < spans.address_limit
    and is_free(Span { start: address, end: address + 1 }, map.mappings)
}

pub fn Gaps.free_size(self) -> Int { @spans.sum(gap => gap.size()) }

pub fn Gaps.largest_size(self) -> Int { @spans.max_by(gap => gap.size())?.size() else 0 }
