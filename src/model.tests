// Slow, plain versions of the dates, --lasting and --movable, which follow the rules' words.
import ./fixtures { map_of, page }
import ./maps { Mapping, MemoryMap }
import ./marks { Mark }
import ./process { Sample }
import ./spans { Span }

// Returns the number of the sample in which what's at this address appeared. It goes back through
// the samples, for as long as the address has had the same thing.
pub fn first_sample_with(samples: [MemoryMap], address: Int) -> Int {
  here = samples.map(map => map.mappings.first_where(m => m.span.has(address)).map(m => copy m))
  var number = samples.size
  while number > 1 and here[number - 2] is some(earlier) and here[number - 1] is some(later) {
    was_deleted = earlier.file is not none and earlier.name.ends_with(" (deleted)")
    if later.file != earlier.file or (was_deleted and later.name != earlier.name) { break }
    number -= 1
  }

  number
}

fn is_passing(samples: [Sample], address: Int, duration: Duration) -> Bool {
  first = first_sample_with(samples.map(sample => sample.map), address)
  first > 1 and samples[samples.size - 1].at - samples[first - 1].at < duration
}

fn is_fixed(mapping: Mapping, sample: Sample, fixed_marks: [Mark]) -> Bool {
  all_fixed_marks = fixed_marks + marks.built_in(sample.map, sample.code_address)
  sample.map.with_files_joined().mappings.any(whole => {
    mapping.span.is_inside(whole.span) and marks.is_fixed(whole, all_fixed_marks)
  })
}

// Returns the lasting mappings of the last sample.
pub fn lasting_map(samples: [Sample], duration: Duration, fixed_marks: [Mark]) -> MemoryMap {
  sample = samples[samples.size - 1]
  var parts = List<Mapping>()
  for mapping in sample.map.mappings {
    stays = is_fixed(mapping, sample, fixed_marks)
    var is_in_part = false
    for address in mapping.span.start..mapping.span.end by page {
      lasts = stays or not is_passing(samples, address, duration)
      if lasts {
        start = if is_in_part and parts.pop() is some(part) { part.span.start } else { address }
        parts.push(Mapping { ..mapping, span: Span { start, end: address + page } })
      }

      is_in_part = lasts
    }
  }

  map_of(parts)
}

// Returns the mappings that have no marked name or address, nor a neighbor of their file that has.
pub fn unmarked(map: MemoryMap, names: [Text], addresses: [Int]) -> List<Mapping> {
  all = map.mappings
  var marked = all.filter(m => {
    names.any(name => m.name.contains(name)) or addresses.any(address => m.span.has(address))
  })

  while all.first_where(m => not marked.has(m) and marked.any(other => are_one(m, other)))
      is some(next) {
    marked.push(next)
  }

  all.filter(m => not marked.has(m))
}

fn are_one(a: Mapping, b: Mapping) -> Bool {
  a.file is not none
    and a.file == b.file
    and a.name == b.name
    and (a.span.end == b.span.start or b.span.end == a.span.start)
}
