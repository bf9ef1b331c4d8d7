// What has changed from one sample to the next, and how to get the next one back from that.
part proofs/entries

import json { Json }
import ./maps { Mapping, MemoryMap }
import ./process { Sample }
import ./spans { Address, Span }

pub data Entry { at: Moment, code_address: Address, removed: List<Span>, added: List<Mapping> }

pub Entry is Json { is_saved = true }

// Says that an entry has a sample's time and code address, and just what's changed in its map.
pub spec fn describes(entry: Entry, before: MemoryMap, sample: Sample) -> Bool {
  entry.at == sample.at
    and entry.code_address == sample.code_address
    and is_change(entry.removed, entry.added, before.mappings, sample.map.mappings)
}

spec fn is_change(removed: [Span], added: [Mapping], before: [Mapping], after: [Mapping]) -> Bool {
  removed == lacking(before, after).map(mapping => mapping.span) and added == lacking(after, before)
}

spec fn lacking(mappings: [Mapping], others: [Mapping]) -> [Mapping] {
  mappings.filter(mapping => not others.has(mapping))
}

pub fn Entry.between(before: MemoryMap, sample: Sample) -> Entry {
  claim describes(result, before, sample)

  Entry {
    at: sample.at,
    code_address: sample.code_address,
    removed: only_in(before, sample.map).map(mapping => mapping.span),
    added: only_in(sample.map, before),
  }
}

fn only_in(map: MemoryMap, other: MemoryMap) -> List<Mapping> {
  claim result == lacking(map.mappings, other.mappings)

  map.mappings.filter(mapping => not is_in(mapping, other))
}

fn is_in(mapping: Mapping, map: MemoryMap) -> Bool {
  claim result == map.mappings.has(mapping)

  index = map.mappings.partition_point(each => each.span.start < mapping.span.start)
  map.mappings.get(index) is some(found) and found == mapping
}

pub fn Entry.changes_nothing(self) -> Bool {
  claim every before: MemoryMap {
    every sample: Sample {
      if result and describes(self, before, sample) { sample.map == before }
    }
  } by {
    no_change_is_the_same(before.mappings, sample.map.mappings)
  }

  @removed.is_empty() and @added.is_empty()
}

// Returns none if the entry can't have followed that map. No running process has an empty one.
pub fn Entry.apply(self, take before: MemoryMap) -> Sample? {
  // It gives back the sample just as it was taken.
  claim every sample: Sample {
    if describes(self, old before, sample) and sample.map.mappings.size > 0 { result == sample }
  }

  claim if result is some(sample) { maps.has_gained(sample.map, old before, @added) }

  if not (@removed.is_sorted_by(span => span.start) and @added.is_sorted_by(m => m.span.start)) {
    return none
  }

  // A change in place shifts the mappings above it, which takes a tenth as long as a merge.
  is_small = @removed.size + @added.size <= 10
  map = try if is_small { @change_in_place(before) } else { @merge_into(before) }
  if map.mappings.is_empty() { return none }
  Sample { at: @at, map, code_address: @code_address }
}

spec fn Entry.gives(self, after: MemoryMap?, before: MemoryMap) -> Bool {
  (if after is some(map) { maps.has_gained(map, before, @added) }) and every sample: Sample {
    if describes(self, before, sample) { after == sample.map }
  }
}

fn Entry.change_in_place(self, take before: MemoryMap) -> MemoryMap? {
  claim @gives(result, old before)

  prove every sample: Sample {
    if describes(self, before, sample) { is_clean_change(self, before, sample.map) }
  } by {
    described_change_is_clean(self, before, sample)
  }

  var map = before
  for index, span in @removed {
    invariant is_part_way(map, old before, @removed[..index], [])

    if not map.remove(span) { return none }
  }

  for index, mapping in @added {
    invariant is_part_way(map, old before, @removed, @added[..index])

    if not map.insert(mapping) { return none }
  }

  prove every sample: Sample {
    if describes(self, old before, sample) { map == sample.map }
  } by {
    no_change_is_the_same(map.mappings, sample.map.mappings)
  }

  map
}

fn Entry.merge_into(self, take before: MemoryMap) -> MemoryMap? {
  claim @gives(result, old before)

  spec whole = before
  var map = MemoryMap(), to_remove = @removed[..], to_add = @added[..]
  for index, mapping in take before.into_mappings() {
    invariant is_on_course(map, to_remove, to_add, index, self, whole)

    if to_remove.first() == mapping.span {
      to_remove = to_remove[1..]
      continue
    }

    while to_add.first() is some(added) and added.span.start < mapping.span.start {
      invariant is_on_course(map, to_remove, to_add, index, self, whole)
      invariant has_added(map, whole, @added, to_add)

      proof next_step(map, to_remove, to_add, index, self, whole)
      if not map.push(added) { return none }
      to_add = to_add[1..]
    }

    proof next_step(map, to_remove, to_add, index, self, whole)
    if not map.push(mapping) { return none }
  }

  for index, added in to_add {
    invariant every sample: Sample {
      if describes(self, whole, sample) { sample.map.mappings == map.mappings + to_add[index..] }
    }

    if not map.push(added) { return none }
  }

  if to_remove.is_empty() { map } else { none }
}
