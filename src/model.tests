// Slow, plain versions of --lasting and --movable, which follow the rules' words.
import ./fixtures { map_of, page }
import ./maps { Mapping, MemoryMap }
import ./marks { Mark }
import ./process { Sample }
import ./spans { Span }

fn is_passing(samples: [Sample], mapping: Mapping, address: Int, duration: Duration) -> Bool {
  var first = samples.size - 1
  while first > 0
      and samples[first - 1].map.mappings.any(m => m.span.has(address) and m.file == mapping.file) {
    first -= 1
  }

  first > 0 and samples[samples.size - 1].at - samples[first].at < duration
}

fn is_fixed(mapping: Mapping, sample: Sample, given: [Mark]) -> Bool {
  all_marks = given + marks.built_in(sample.map, sample.code_address)
  sample.map.with_files_joined().mappings.any(whole => {
    mapping.span.is_inside(whole.span) and marks.is_fixed(whole, all_marks)
  })
}

// Returns the lasting mappings of the last sample.
pub fn lasting_map(samples: [Sample], duration: Duration, given: [Mark]) -> MemoryMap {
  sample = samples[samples.size - 1]
  var parts = List<Mapping>()
  for mapping in sample.map.mappings {
    stays = is_fixed(mapping, sample, given)
    var is_in_part = false
    for address in mapping.span.start..mapping.span.end by page {
      lasts = stays or not is_passing(samples, mapping, address, duration)
      if lasts {
        start = if is_in_part and parts.pop() is some(part) { part.span.start } else { address }
        parts.push(Mapping { ..mapping, span: Span { start, end: address + page } })
      }

      is_in_part = lasts
    }
  }

  map_of(parts)
}

// Returns the mappings that have no marked name or address, nor a neighbor of their file that has.
pub fn unmarked(map: MemoryMap, names: [Text], addresses: [Int]) -> List<Mapping> {
  all = map.mappings
  var marked = all.filter(m => {
    names.any(name => m.name.contains(name)) or addresses.any(address => m.span.has(address))
  })

  while all.first_where(m => not marked.has(m) and marked.any(other => are_one(m, other)))
      is some(next) {
    marked.push(next)
  }

  all.filter(m => not marked.has(m))
}

fn are_one(a: Mapping, b: Mapping) -> Bool {
  a.file is not none
    and a.file == b.file
    and (a.span.end == b.span.start or b.span.end == a.span.start)
}
