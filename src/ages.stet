// Remembers when each mapped address came into use.
//
// It follows addresses and not mappings, because Linux merges and splits those. A small mapping
// that was made next to an image, and merged with it, keeps its own date when the image has gone.
part proofs/ages

import ./dates { Dates, Date }
import ./maps { FileId, Mapping, MemoryMap, is_mapped }
import ./spans { Span, is_among }

// When the oldest and the newest parts of a mapping appeared.
pub data Arrival { oldest: Date, newest: Date }

// A sample, as the claims remember it.
pub data Seen { at: Moment, map: MemoryMap }

pub type Ages {
  dates: Dates? = none,  // The dates of addresses that aren't mapped mean nothing.
  pub readonly latest: Date? = none,
  pub readonly seen: ProofOnly<List<Seen>> = proof_only([]),  // This has every sample so far.
}
  claim @seen.size == (@latest?.number else 0)
  claim if @latest is some(date) { is_date_of(date, @seen) }
  claim (@dates is none) == (@latest is none)
  // Every address that's in the latest sample is dated rightly.
  claim if @dates is some(known) { is_dated(known, @seen) }

spec fn is_dated(dates: Dates, seen: [Seen]) -> Bool {
  every mapping in latest_map(seen).mappings {
    every address in mapping.span.start..mapping.span.end {
      has_held_since(dates.at(address), address, mapping.file, seen)
    }
  }
}

pub spec fn latest_map(seen: [Seen]) -> MemoryMap { seen.last()?.map else MemoryMap() }

// Says that a date has its sample's time, and the time of the one before, if there was one.
spec fn is_date_of(date: Date, seen: [Seen]) -> Bool {
  1 <= date.number <= seen.size
    and date.at == seen[date.number - 1].at
    and date.previous_at == seen.get(date.number - 2)?.at
}

spec fn holds(map: MemoryMap, address: Int, file: FileId?) -> Bool {
  any mapping in map.mappings { mapping.span.has(address) and mapping.file == file }
}

// Says that a deleted file had this address, and that another path has it in the next map.
spec fn is_replaced(address: Int, before: MemoryMap, after: MemoryMap) -> Bool {
  any deleted in before.mappings {
    deleted.span.has(address)
      and deleted.file is not none
      and deleted.name.ends_with(" (deleted)")
      and any other in after.mappings { other.span.has(address) and other.name != deleted.name }
  }
}

// Says that every sample from this one on had that same file there, and the one before it didn't.
spec fn has_held_since(date: Date, address: Int, file: FileId?, seen: [Seen]) -> Bool {
  is_date_of(date, seen)
    and (every i in date.number - 1..seen.size { holds(seen[i].map, address, file) })
    and (every i in date.number..seen.size {
      not is_replaced(address, seen[i - 1].map, seen[i].map)
    })
    and (date.number == 1
      or not holds(seen[date.number - 2].map, address, file)
      or is_replaced(address, seen[date.number - 2].map, seen[date.number - 1].map))
}

// Says that whatever is now at this address appeared in that sample.
spec fn appeared_in(date: Date, address: Int, seen: [Seen]) -> Bool {
  any mapping in latest_map(seen).mappings {
    mapping.span.has(address) and has_held_since(date, address, mapping.file, seen)
  }
}

pub fn Ages.new() -> Ages { Ages {} }

// Counts a sample whose map is the same as the last one's.
pub fn Ages.count_repeat(edit self, at: Moment) {
  require @latest is not none
  claim @seen == old @seen + [Seen { at, map: latest_map(old @seen) }]

  spec sample = Seen { at, map: latest_map(@seen) }
  @latest = date_after(@latest, at)
  @seen = proof_only(@seen + [sample])
}

fn date_after(latest: Date?, at: Moment) -> Date {
  Date { number: (latest?.number else 0) + 1, at, previous_at: latest?.at }
}

// Says that these spans have each address that's new in `after`, and none that it has kept.
pub spec fn are_new(spans: [Span], before: MemoryMap, after: MemoryMap) -> Bool {
  every mapping in after.mappings {
    every address in mapping.span.start..mapping.span.end {
      is_among(address, spans)
        == (not holds(before, address, mapping.file) or is_replaced(address, before, after))
    }
  }
}

// Returns the addresses at which these mappings are new. It takes in the gap below each, so that
// many mappings which come at once make one span.
pub fn new_spans(before: MemoryMap, added: [Mapping]) -> List<Span> {
  claim every after: MemoryMap {
    if maps.has_gained(after, before, added) { are_new(result, before, after) }
  }

  var new = List<Span>()
  for index, mapping in added {
    invariant every address: Int {
      if is_among(address, new) {
        any done in added[..index] { may_date(address, before, done) }
      }
    }

    invariant every done in added[..index] { is_dealt_with(done, before, new) }

    add_new(edit new, before, mapping)
  }

  new
}

fn add_new(edit new: List<Span>, before: MemoryMap, mapping: Mapping) {
  claim is_dealt_with(mapping, before, new)
  claim every address: Int {
    (if is_among(address, old new) { is_among(address, new) })
      and if is_among(address, new) {
        is_among(address, old new) or may_date(address, before, mapping)
      }
  }

  (first, end) = before.indexes_overlapping(mapping.span)
  earlier = before.mappings[first..end]
  var start = if earlier.first() is some(lowest) and lowest.span.start <= mapping.span.start {
    mapping.span.start
  } else {
    before.mappings.get(first - 1)?.span.end else 0
  }

  for index, kept in earlier {
    invariant every address in mapping.span.start..start {
      is_among(address, new) or is_kept(address, before, mapping)
    }

    invariant every address in start..mapping.span.start { not is_mapped(address, before) }
    invariant every i in 0..index {
      if earlier[i].goes_on_as(mapping) { earlier[i].span.end <= start }
    }

    if not kept.goes_on_as(mapping) { continue }
    spans.add(edit new, start, kept.span.start)
    start = kept.span.end
  }

  spans.add(edit new, start, mapping.span.end)
}

// Counts a sample, and dates the addresses that are new in its map.
pub fn Ages.observe(edit self, at: Moment, map: ProofOnly<MemoryMap>, new: [Span]) {
  proved require @latest is none or are_new(new, latest_map(@seen), map)
  claim @seen == old @seen + [Seen { at, map }]

  now = date_after(@latest, at)
  if edit @dates is some(known) { known.set(new, now) } else { @dates = Dates(now) }

  @latest = now
  @seen = proof_only(@seen + [Seen { at, map }])
}

// Takes the latest sample's map. Returns none if that has nothing at these addresses, or there has
// been no sample.
pub fn Ages.arrival_of(self, span: Span, map: MemoryMap) -> Arrival? {
  proved require @latest is none or map == latest_map(@seen)
  claim (result is not none)
    == any mapping in latest_map(@seen).mappings { mapping.span.overlaps(span) }

  // A part appeared in the oldest sample that's named, a part in the newest, and the rest between.
  claim if result is some(arrival) {
    (any address in span.start..span.end { appeared_in(arrival.oldest, address, @seen) })
      and any address in span.start..span.end { appeared_in(arrival.newest, address, @seen) }
  }

  claim every address in span.start..span.end {
    every date: Date {
      if appeared_in(date, address, @seen) {
        result is some(arrival) and arrival.oldest.number <= date.number <= arrival.newest.number
      }
    }
  }

  // What has taken a deleted file's place under another path is never dated from before it did.
  claim every i in 1..@seen.size {
    if every address in span.start..span.end {
      is_replaced(address, @seen[i - 1].map, @seen[i].map)
    } {
      result is none or (result is some(arrival) and arrival.oldest.number > i)
    }
  }

  known = try @dates
  found = map.mapped_parts_of(span).flat_map(part => known.within(part))
  prove every address in span.start..span.end {
    every date: Date {
      if appeared_in(date, address, @seen) {
        date.number == known.at(address).number and found.has(known.at(address))
      }
    }
  }

  // Samples are compared by number, since the clock may have been set back between them.
  Arrival {
    oldest: try found.min_by(date => date.number),
    newest: try found.max_by(date => date.number),
  }
}

// Says that what's at this address came after the first sample, and less than this long ago.
pub spec fn is_young(address: Int, duration: Duration, seen: [Seen]) -> Bool {
  any date: Date {
    appeared_in(date, address, seen)
      and date.number > 1
      and seen[seen.size - 1].at - date.at < duration
  }
}

// Returns the addresses that appeared less than this long before the latest sample, in order, and
// perhaps some that aren't mapped. Those that were in the first sample are left out.
pub fn Ages.younger_than(self, duration: Duration) -> List<Span> {
  claim spans.are_apart(result)
  claim every mapping in latest_map(@seen).mappings {
    every address in mapping.span.start..mapping.span.end {
      is_among(address, result) == is_young(address, duration, @seen)
    }
  }

  now = @latest else return []
  (@dates else panic("a sample has dates")).young(now.at, duration)
}

// Returns a time before which nothing that's younger than this comes of age, if anything is.
pub fn Ages.next_coming_of_age(self, duration: Duration) -> Moment? {
  now = try @latest
  (try @dates?.oldest_young(now.at, duration)).at + duration
}
