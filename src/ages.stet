// Remembers when each mapped address came into use.
//
// It follows addresses and not mappings, because Linux merges and splits those. A small mapping
// that was made next to an image, and merged with it, keeps its own date when the image has gone.
part proofs/ages

import ./maps { FileId, Mapping, MemoryMap }
import ./spans { Span }

// When a sample was taken. Whatever is new in it appeared after the one before it.
pub data Tick { number: Int, at: Moment, previous_at: Moment? }

// Addresses that have had the same file, or anonymous memory, in every sample since that one.
data Stay { span: Span, file: FileId?, deleted_name: Text?, since: Tick }

// A deleted file can't be renamed, so another path is another file, even if it has the same inode.
fn Stay.goes_on_in(self, mapping: Mapping) -> Bool {
  @file == mapping.file and (@deleted_name is none or @deleted_name == mapping.name)
}

// When the oldest and the newest parts of a mapping appeared.
pub data Age { oldest: Tick, newest: Tick }

// A sample, as the claims remember it.
pub data Seen { at: Moment, map: MemoryMap }

pub type Ages {
  stays: List<Stay> = [],
  pub readonly latest: Tick? = none,
  pub readonly seen: ProofOnly<List<Seen>> = proof_only([]),  // This has every sample so far.
}
  claim @seen.size == (@latest?.number else 0)
  claim if @latest is some(tick) { is_tick_of(tick, @seen) }
  // The stays date every address that's in the latest sample, and date it rightly.
  claim is_in_order(@stays)
  claim every stay in @stays { is_dated(stay, @seen) }
  claim every mapping in latest_map(@seen).mappings {
    covers(@stays, mapping.span.start, mapping.span.end)
  }

pub spec fn latest_map(seen: [Seen]) -> MemoryMap { seen.last()?.map else MemoryMap() }

// Says that a tick has its sample's time, and the time of the one before, if there was one.
spec fn is_tick_of(tick: Tick, seen: [Seen]) -> Bool {
  1 <= tick.number <= seen.size
    and tick.at == seen[tick.number - 1].at
    and tick.previous_at == seen.get(tick.number - 2)?.at
}

spec fn holds(map: MemoryMap, address: Int, file: FileId?) -> Bool {
  any mapping in map.mappings { mapping.span.has(address) and mapping.file == file }
}

// Says that a deleted file had this address, and that another path has it in the next map.
spec fn is_replaced(address: Int, before: MemoryMap, after: MemoryMap) -> Bool {
  any deleted in before.mappings {
    deleted.span.has(address)
      and deleted.file is not none
      and deleted.name.ends_with(" (deleted)")
      and any other in after.mappings { other.span.has(address) and other.name != deleted.name }
  }
}

// Says that every sample from this one on had that same file there, and the one before it didn't.
spec fn has_held_since(tick: Tick, address: Int, file: FileId?, seen: [Seen]) -> Bool {
  is_tick_of(tick, seen)
    and (every i in tick.number - 1..seen.size { holds(seen[i].map, address, file) })
    and (every i in tick.number..seen.size {
      not is_replaced(address, seen[i - 1].map, seen[i].map)
    })
    and (tick.number == 1
      or not holds(seen[tick.number - 2].map, address, file)
      or is_replaced(address, seen[tick.number - 2].map, seen[tick.number - 1].map))
}

// Says that whatever is now at this address appeared in that sample.
spec fn appeared_in(tick: Tick, address: Int, seen: [Seen]) -> Bool {
  any mapping in latest_map(seen).mappings {
    mapping.span.has(address) and has_held_since(tick, address, mapping.file, seen)
  }
}

pub fn Ages.new() -> Ages { Ages {} }

// Counts a sample whose map is the same as the last one's.
pub fn Ages.tick(edit self, at: Moment) {
  claim @seen == old @seen + [Seen { at, map: latest_map(old @seen) }]

  spec sample = Seen { at, map: latest_map(@seen) }
  @latest = tick_after(@latest, at)
  @seen = proof_only(@seen + [sample])
}

fn tick_after(latest: Tick?, at: Moment) -> Tick {
  Tick { number: (latest?.number else 0) + 1, at, previous_at: latest?.at }
}

// Counts a sample, and dates whatever is new in its map.
pub fn Ages.observe(edit self, at: Moment, map: MemoryMap) {
  claim @seen == old @seen + [Seen { at, map }]

  now = tick_after(@latest, at)
  spec sample = Seen { at, map }
  var stays = List<Stay>()
  for mapping in map.mappings {
    date_mapping(edit stays, mapping, self, now, proof_only(sample))
  }

  @stays = stays
  @latest = now
  @seen = proof_only(@seen + [sample])
}

// Adds stays for one of a new sample's mappings. Its parts that `before` had keep their dates.
fn date_mapping(
  edit stays: List<Stay>,
  mapping: Mapping,
  before: Ages,
  now: Tick,
  sample: ProofOnly<Seen>,
) {
  proved require sample.map.mappings.has(mapping)
  proved require now.number == before.seen.size + 1 and is_tick_of(now, before.seen + [sample])
  proved require is_in_order(stays) and every stay in stays { stay.span.end <= mapping.span.start }
  claim is_extended(stays, old stays, mapping.span.start, mapping.span.end, before.seen + [sample])

  spec seen = before.seen + [sample]
  earlier = overlapping(before.stays, mapping.span)
  var dated_end = mapping.span.start
  for index, stay in earlier {
    // The mapping is dated up to dated_end, which is past each earlier stay of the same file.
    invariant mapping.span.start <= dated_end <= mapping.span.end
    invariant is_extended(stays, old stays, mapping.span.start, dated_end, seen)
    invariant dated_end == mapping.span.start
      or (index > 0 and dated_end <= earlier[index - 1].span.end)
    invariant every i in 0..index {
      if earlier[i].goes_on_in(mapping) { min(earlier[i].span.end, mapping.span.end) <= dated_end }
    }

    if not stay.goes_on_in(mapping) { continue }
    start = max(stay.span.start, mapping.span.start)
    end = min(stay.span.end, mapping.span.end)
    proof part_is_new(dated_end, start, mapping, before, now, sample)
    add_stay(edit stays, dated_end, start, mapping, now)
    add_stay(edit stays, start, end, mapping, stay.since)
    dated_end = end
  }

  proof part_is_new(dated_end, mapping.span.end, mapping, before, now, sample)
  add_stay(edit stays, dated_end, mapping.span.end, mapping, now)
}

fn add_stay(edit stays: List<Stay>, start: Int, end: Int, mapping: Mapping, since: Tick) {
  if start >= end { return }
  deleted_name: Text? = if mapping.is_of_deleted_file() { mapping.name } else { none }
  stays.push(Stay { span: Span { start, end }, file: mapping.file, deleted_name, since })
}

fn overlapping(stays: [Stay], span: Span) -> [Stay] {
  proved require is_in_order(stays)
  claim is_in_order(result)
  claim every stay in result { stays.has(stay) and stay.span.overlaps(span) }
  claim every stay in stays {
    if stay.span.overlaps(span) { result.has(stay) }
  }

  first = stays.partition_point(stay => stay.span.end <= span.start)
  end = stays.partition_point(stay => stay.span.start < span.end)
  stays[first..end]
}

// Returns none if the latest sample had nothing at these addresses, or there has been no sample.
pub fn Ages.of(self, span: Span) -> Age? {
  claim (result is not none)
    == any mapping in latest_map(@seen).mappings { mapping.span.overlaps(span) }

  // A part appeared in the oldest sample that's named, a part in the newest, and the rest between.
  claim if result is some(age) {
    (any address in span.start..span.end { appeared_in(age.oldest, address, @seen) })
      and any address in span.start..span.end { appeared_in(age.newest, address, @seen) }
  }

  claim every address in span.start..span.end {
    every tick: Tick {
      if appeared_in(tick, address, @seen) {
        result is some(age) and age.oldest.number <= tick.number <= age.newest.number
      }
    }
  }

  // What has taken a deleted file's place under another path is never dated from before it did.
  claim every i in 1..@seen.size {
    if every address in span.start..span.end {
      is_replaced(address, @seen[i - 1].map, @seen[i].map)
    } {
      result is none or (result is some(age) and age.oldest.number > i)
    }
  }

  proof stays_date_the_span(self, span)

  // Samples are compared by number, since the clock may have been set back between them.
  ticks = overlapping(@stays, span).map(stay => stay.since)
  Age {
    oldest: try ticks.min_by(tick => tick.number),
    newest: try ticks.max_by(tick => tick.number),
  }
}

// Says that what's at this address came after the first sample, and less than this long ago.
pub spec fn is_young(address: Int, duration: Duration, seen: [Seen]) -> Bool {
  any tick: Tick {
    appeared_in(tick, address, seen)
      and tick.number > 1
      and seen[seen.size - 1].at - tick.at < duration
  }
}

// Returns the addresses that appeared less than this long before the latest sample, in order. Those
// that were in the first sample are left out, since nobody knows how old they are.
pub fn Ages.younger_than(self, duration: Duration) -> List<Span> {
  claim spans.is_in_order(result)
  claim every address: Int {
    spans.is_among(address, result) == is_young(address, duration, @seen)
  }

  now = @latest else return []
  @stays.filter_map(stay => {
    if stay.since.number > 1 and now.at - stay.since.at < duration { some(stay.span) } else { none }
  })
}
