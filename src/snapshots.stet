// What's known of a process at one moment: its map, and when the addresses in it came into use.
import ./ages { Ages, Seen }
import ./entries { Entry }
import ./maps { MemoryMap }
import ./process { Sample }
import ./recording
import ./spans { Address }

// A map, and as much else as its source knows.
pub type Snapshot {
  pub readonly map: MemoryMap = MemoryMap(),
  pub readonly code_address: Address? = none,
  pub readonly ages: Ages = Ages(),
  pub readonly is_repeat: Bool = false,  // The sample before had the same map and code address.
}
  // The dates, if there are any, are for this map.
  claim @ages.latest is none or ages.latest_map(@ages.seen) == @map
  claim if @is_repeat {
    @ages.seen.size >= 2 and @ages.seen[@ages.seen.size - 2].map == @map
  }

pub fn Snapshot.new() -> Snapshot { Snapshot {} }

// Returns a snapshot of a map that's read by itself, and not as one of a run of samples.
pub fn Snapshot.undated(take map: MemoryMap, code_address: Address?) -> Snapshot {
  Snapshot { map, code_address }
}

// A watch has each sample whole, and a recording has just what changed. Turning either into the
// other would cost a copy of the map.
pub type Next = whole(Sample) | change(read Entry)

spec fn Next.leads_to(self, sample: Sample, before: MemoryMap) -> Bool {
  match self {
    :whole(taken) => taken == sample
    :change(entry) => entries.describes(entry, before, sample) and sample.map.mappings.size > 0
  }
}

// Moves on to the next sample. Returns none if it's given as a change that can't have followed.
pub fn Snapshot.after(take self, take next: Next) -> Snapshot? {
  claim every sample: Sample {
    if (old next).leads_to(sample, (old self).map) {
      result is some(moved)
        and moved.map == sample.map
        and moved.code_address == sample.code_address
        and moved.ages.seen == (old self).ages.seen + [Seen { at: sample.at, map: sample.map }]
    }
  }

  var known = take @ages
  (at, code_address, is_same_map) = match next {
    :whole(sample) => (sample.at, sample.code_address, sample.map == @map)
    :change(entry) => (entry.at, entry.code_address, entry.changes_nothing())
  }

  // Most samples are repeats, and have nothing new to date.
  if known.latest is not none and is_same_map and code_address == @code_address {
    known.count_repeat(at)
    return Snapshot { map: take @map, code_address, ages: known, is_repeat: true }
  }

  (new, map) = match take next {
    :whole(sample) => (ages.new_spans(@map, sample.map.mappings), sample.map)
    :change(entry) => (ages.new_spans(@map, entry.added), (try entry.apply(take @map)).map)
  }

  known.observe(at, proof_only(map), new)
  Snapshot { map, code_address, ages: known }
}

// Says that a snapshot is at the last of these samples, and has its dates from them all.
pub spec fn has_seen(snapshot: Snapshot, samples: [Sample]) -> Bool {
  snapshot.map == recording.map_before(samples.size, samples)
    and snapshot.code_address == samples.last()?.code_address
    and snapshot.ages.seen.size == samples.size
    and every i, sample in samples {
      snapshot.ages.seen[i] == Seen { at: sample.at, map: sample.map }
    }
}
