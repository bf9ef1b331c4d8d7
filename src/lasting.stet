// Tells the mappings that stay from those that are only passing through, such as an image.
import ./maps { Mapping, MemoryMap }
import ./marks { Mark }
import ./sources { Snapshot }
import ./spans { Span }

// An address is passing until it has been mapped for this long, unless its mapping is fixed.
pub data Rule { duration: Duration, marks: List<Mark> }

// The mappings that a command answers for: the lasting ones if there's a rule, and otherwise all.
pub type View { whole: read MemoryMap, lasting: MemoryMap? }

pub fn View.of(snapshot: Snapshot, rule: Rule?) -> View {
  from snapshot

  View { whole: snapshot.map, lasting: rule?.lasting_map(snapshot) }
}

pub fn View.map(self) -> read MemoryMap { @lasting else @whole }

// Returns how much of the range is passing, or none if there's no rule.
pub fn View.passing_size(self, range: Span) -> Int? {
  lasting = try @lasting
  mapped_size(@whole, range) - mapped_size(lasting, range)
}

fn mapped_size(map: MemoryMap, range: Span) -> Int {
  map.mappings.sum(mapping => {
    max(min(mapping.span.end, range.end) - max(mapping.span.start, range.start), 0)
  })
}

// Returns the sample's map without its passing addresses. Each unbroken part that's left of a
// mapping is a mapping of its own.
pub fn Rule.lasting_map(self, snapshot: Snapshot) -> MemoryMap {
  young = snapshot.ages.younger_than(@duration)
  all_marks = @marks + marks.built_in(snapshot.map, snapshot.code_address)

  // A file's neighboring mappings are all fixed if one is, as they are for the advice.
  joined = snapshot.map.with_files_joined()
  fixed = joined.mappings.filter(whole => marks.is_fixed(whole, all_marks)).map(whole => whole.span)

  var lasting = MemoryMap()
  for mapping in snapshot.map.mappings {
    if overlapping(fixed, mapping.span).is_empty() {
      add_without(edit lasting, mapping, overlapping(young, mapping.span))
    } else {
      add_without(edit lasting, mapping, [])
    }
  }

  lasting
}

// Adds the parts of a mapping that are between the holes.
fn add_without(edit map: MemoryMap, mapping: Mapping, holes: [Span]) {
  var start = mapping.span.start
  for hole in holes {
    add_part(edit map, mapping, start, hole.start)
    start = hole.end
  }

  add_part(edit map, mapping, start, mapping.span.end)
}

fn add_part(edit map: MemoryMap, mapping: Mapping, start: Int, end: Int) {
  if start < end and not map.push(Mapping { ..mapping, span: Span { start, end } }) {
    panic("the parts come in order")
  }
}

fn overlapping(sorted: [Span], span: Span) -> [Span] {
  first = sorted.partition_point(other => other.end <= span.start)
  end = sorted.partition_point(other => other.start < span.end)
  sorted[first..end]
}
