// Says which mappings a command treats as fixed or movable, going by its options and its sample.
import ./maps { Mapping }
import ./marks { MarkArgument, Marks }
import ./options { Options }
import ./snapshots { Snapshot }

spec fn is_marked_by(arguments: [MarkArgument], mapping: Mapping) -> Bool {
  any argument in arguments {
    match argument.mark {
      :name(text) => mapping.name.contains(text)
      :addresses(span) => span.overlaps(mapping.span)
      :larger_than(size) => mapping.span.end - mapping.span.start > size
    }
  }
}

// Says which mappings are fixed, as README.md and NOTES.md have it.
pub spec fn must_stay(mapping: Mapping, given: Options, snapshot: Snapshot) -> Bool {
  is_marked_by(given.fixed, mapping)
    or (given.fixed_over is some(limit) and mapping.span.end - mapping.span.start > limit.bytes)
    or (mapping.name.starts_with("[") and not mapping.name.starts_with("[anon"))
    or marks.is_programs(mapping.span, snapshot.map, snapshot.code_address)
    or marks.is_near_stack(mapping.span, snapshot.map)
}

// Says that --movable marks a mapping, or wasn't given.
pub spec fn can_move(mapping: Mapping, given: Options) -> Bool {
  given.movable.size == 0 or is_marked_by(given.movable, mapping)
}

pub fn all_marks(given: Options, snapshot: Snapshot) -> Marks {
  claim every mapping: Mapping {
    marks.is_fixed(mapping, result.fixed) == must_stay(mapping, given, snapshot)
  }

  claim every mapping: Mapping { result.is_movable(mapping) == can_move(mapping, given) }

  Marks {
    fixed: given.fixed_marks() + marks.built_in(snapshot.map, snapshot.code_address),
    movable: given.movable.map(movable => movable.mark),
  }
}
