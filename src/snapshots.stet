// What's known of a process at one moment: its map, and when the addresses in it came into use.
import ./ages { Ages, Seen }
import ./entries { Entry }
import ./maps { MemoryMap }
import ./process { Sample }
import ./recording
import ./spans { Address }

// A map, and as much else as its source knows.
pub type Snapshot {
  pub readonly map: MemoryMap = MemoryMap(),
  pub readonly code_address: Address? = none,
  pub readonly ages: Ages = Ages(),
  pub readonly is_repeat: Bool = false,  // The sample before had the same map and code address.
}
  // The dates, if there are any, are for this map.
  claim @ages.latest is none or ages.latest_map(@ages.seen) == @map
  claim if @is_repeat {
    @ages.seen.size >= 2 and @ages.seen[@ages.seen.size - 2].map == @map
  }

pub fn Snapshot.new() -> Snapshot { Snapshot {} }

// Returns a snapshot of a map that's read by itself, and not as one of a run of samples.
pub fn Snapshot.undated(take map: MemoryMap, code_address: Address?) -> Snapshot {
  Snapshot { map, code_address }
}

// Moves on to the next sample.
pub fn Snapshot.advance(edit self, take sample: Sample) {
  claim @map == (old sample).map and @code_address == (old sample).code_address
  claim @ages.seen == old @ages.seen + [Seen { at: (old sample).at, map: (old sample).map }]

  if @ages.latest is not none and sample.map == @map and sample.code_address == @code_address {
    @repeat(sample.at)
    return
  }

  @ages.observe(sample.at, proof_only(sample.map), ages.new_spans(@map, sample.map.mappings))
  @code_address = sample.code_address
  @map = take sample.map
  @is_repeat = false
}

// Like `advance`, but it only dates what the entry adds, and copies nothing else. Returns none if
// the entry can't have followed this sample.
pub fn Snapshot.after(take self, entry: Entry) -> Snapshot? {
  new = ages.new_spans(@map, entry.added)
  var known = take @ages
  sample = try entry.apply(take @map)
  known.observe(sample.at, proof_only(sample.map), new)
  Snapshot { map: sample.map, code_address: sample.code_address, ages: known }
}

pub fn Snapshot.repeat(edit self, at: Moment) {
  require @ages.latest is not none

  @ages.tick(at)
  @is_repeat = true
}

// Says that a snapshot is at the last of these samples, and has its dates from them all.
pub spec fn has_seen(snapshot: Snapshot, samples: [Sample]) -> Bool {
  snapshot.map == recording.map_before(samples.size, samples)
    and snapshot.code_address == samples.last()?.code_address
    and snapshot.ages.seen.size == samples.size
    and every i, sample in samples {
      snapshot.ages.seen[i] == Seen { at: sample.at, map: sample.map }
    }
}
