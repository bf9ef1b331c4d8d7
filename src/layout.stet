// Divides a range of addresses into its mappings and the gaps between them.
import ./maps { Mapping, MemoryMap }
import ./spans { Span }

// Linux keeps this much clear below the stack, so that the stack can't grow into anything.
pub const stack_guard_size = 1 << 20

// Most systems refuse to map anything below this address (vm.mmap_min_addr).
pub const lowest_usable_address = 0x10000

pub type Use =
  | gap
  | stack_guard    // This isn't mapped, but an allocation can't have it.
  | mapping(Size)  // This is the mapping at that index in the map, as far as it's in the range.

pub data Region { span: Span, use: Use }

pub type Layout { pub readonly range: Span, pub readonly regions: List<Region> }
  // The regions cover the range exactly, and none overlaps another.
  claim is_chain(@regions, @range.start, @range.end)

// Says that the regions lead from `start` to `end`, each beginning where the one before it ends.
pub spec fn is_chain(regions: [Region], start: Int, end: Int) -> Bool {
  if regions.size == 0 { return start == end }
  regions[0].span.start == start
    and regions[regions.size - 1].span.end == end
    and (every i in 1..regions.size { regions[i - 1].span.end == regions[i].span.start })
    and (every j in 0..regions.size {
      every i in 0..j { regions[i].span.end <= regions[j].span.start }
    })
    and every region in regions { start <= region.span.start and region.span.end <= end }
}

// Says that Linux would refuse these addresses for being too near the stack. It only compares a new
// mapping with the next one above, so any other mapping that's in between lifts the rule.
pub spec fn crowds_stack(span: Span, mappings: [Mapping]) -> Bool {
  any stack in mappings {
    stack.is_stack()
      and span.end <= stack.span.start < span.end + stack_guard_size
      and every other in mappings { not (span.end <= other.span.start < stack.span.start) }
  }
}

// Says that an allocation could have these addresses.
pub spec fn is_free(span: Span, mappings: [Mapping]) -> Bool {
  (every mapping in mappings { not mapping.span.overlaps(span) })
    and not crowds_stack(span, mappings)
}

// Says that these addresses are in the megabyte below the stack, with nothing mapped up to it.
pub spec fn is_stack_guard(span: Span, mappings: [Mapping]) -> Bool {
  any stack in mappings {
    stack.is_stack()
      and span.end <= stack.span.start <= span.start + stack_guard_size
      and every other in mappings {
        other.span.end <= span.start or stack.span.start <= other.span.start
      }
  }
}

// Says that a region is what it's said to be.
pub spec fn is_true_to(region: Region, mappings: [Mapping], range: Span) -> Bool {
  match region.use {
    :gap => is_free(region.span, mappings)
    :stack_guard => is_stack_guard(region.span, mappings)
    :mapping(index) => index < mappings.size
      and region.span.start == max(mappings[index].span.start, range.start)
      and region.span.end == min(mappings[index].span.end, range.end)
  }
}

pub spec fn is_layout_of(space: Layout, map: MemoryMap) -> Bool {
  (every region in space.regions { is_true_to(region, map.mappings, space.range) })
    // A gap is never shown in pieces.
    and every i in 1..space.regions.size {
      not (space.regions[i - 1].use is :gap and space.regions[i].use is :gap)
    }
}

pub fn Layout.of(map: MemoryMap, range: Span) -> Layout {
  claim result.range == range
  claim is_layout_of(result, map)

  var regions = List<Region>()
  for index, mapping in map.mappings {
    // The regions so far are right, and reach to the end of the mapping before this one.
    invariant is_chain(regions, range.start, covered_end(regions, range))
    invariant every region in regions { is_true_to(region, map.mappings, range) }
    invariant covered_end(regions, range)
      == if index == 0 {
        range.start
      } else {
        min(max(map.mappings[index - 1].span.end, range.start), range.end)
      }

    if mapping.is_stack() {
      cover_to(edit regions, range, mapping.span.start - stack_guard_size, :gap)
      cover_to(edit regions, range, mapping.span.start, :stack_guard)
    } else {
      cover_to(edit regions, range, mapping.span.start, :gap)
    }

    cover_to(edit regions, range, mapping.span.end, :mapping(index))
  }

  cover_to(edit regions, range, range.end, :gap)
  Layout { range, regions }
}

// Adds a region for the addresses below `limit` that are in the range and aren't covered yet.
fn cover_to(edit regions: List<Region>, range: Span, limit: Int, use: Use) {
  start = covered_end(regions, range)
  end = min(limit, range.end)
  if start < end { regions.push(Region { span: Span { start, end }, use }) }
}

fn covered_end(regions: [Region], range: Span) -> Int {
  if regions.last() is some(last) { last.span.end } else { range.start }
}

// Returns the range to use when none is stated. Linux doesn't say where a process's space ends, but
// it puts the stack near the top, so stopping at its own highest mapping never promises too much.
pub fn default_range(map: MemoryMap) -> Span? {
  // It reaches as far as the process's own memory does, and no further.
  claim if result is some(range) {
    any mapping in map.mappings { mapping.is_own() and mapping.span.end == range.end }
  }

  claim every mapping in map.mappings {
    if mapping.is_own() { mapping.span.end <= (result?.end else lowest_usable_address) }
  }

  // ARM's [vectors] and an older x86's [vdso] are in the kernel's space, far above the process's.
  highest = try map.mappings.last_where(mapping => mapping.is_own())
  if highest.span.end <= lowest_usable_address { return none }
  Span { start: lowest_usable_address, end: highest.span.end }
}

// Finds the region that has an address, as proof that there is one.
pub spec fn index_at(regions: [Region], address: Int) -> Int {
  claim if regions.size > 0
      and regions[0].span.start <= address < regions[regions.size - 1].span.end
      and (every i in 1..regions.size { regions[i - 1].span.end == regions[i].span.start }) {
    0 <= result < regions.size and regions[result].span.start <= address < regions[result].span.end
  }

  last = regions.size - 1
  if last <= 0 or regions[last].span.start <= address { return last }
  index_at(regions[..last], address)
}

// The gaps leave out nothing that's free.
pub proof fn free_span_is_in_a_gap(span: Span, space: Layout, map: MemoryMap) {
  require is_layout_of(space, map), span.is_inside(space.range), is_free(span, map.mappings)
  claim any region in space.regions { region.use is :gap and span.is_inside(region.span) }

  prove every region in space.regions {
    if region.span.overlaps(span) { region.use is :gap }
  } by {
    if region.use is :stack_guard { prove crowds_stack(span, map.mappings) }
  }

  at = index_at(space.regions, span.start)
  prove space.regions[at].span.overlaps(span)
  if space.regions[at].span.end < span.end { prove space.regions[at + 1].span.overlaps(span) }
}
