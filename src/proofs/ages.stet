// Shows that the stays hold all that the dates need from the earlier samples.
part of ages

spec fn is_in_order(stays: [Stay]) -> Bool {
  every j in 0..stays.size {
    every i in 0..j { stays[i].span.end <= stays[j].span.start }
  }
}

spec fn is_dated(stay: Stay, seen: [Seen]) -> Bool {
  every address in stay.span.start..stay.span.end {
    has_held_since(stay.since, address, stay.file, seen)
  }
}

spec fn is_covered(address: Int, stays: [Stay]) -> Bool {
  any stay in stays { stay.span.has(address) }
}

spec fn covers(stays: [Stay], start: Int, end: Int) -> Bool {
  every address in start..end { is_covered(address, stays) }
}

// Says that `stays` is `before`, and then the right stays for the addresses from `start` to `end`.
spec fn is_extended(stays: [Stay], before: [Stay], start: Int, end: Int, seen: [Seen]) -> Bool {
  stays.size >= before.size
    and (every i in 0..before.size { stays[i] == before[i] })
    and (every i in before.size..stays.size { is_dated(stays[i], seen) })
    and is_in_order(stays)
    and (every stay in stays { stay.span.end <= end })
    and covers(stays, start, end)
}

// Addresses that no stay has for this file weren't that file's in the last sample.
proof fn part_is_new(
  start: Int,
  end: Int,
  mapping: Mapping,
  before: Ages,
  now: Tick,
  sample: Seen,
) {
  require sample.map.mappings.has(mapping), mapping.span.start <= start <= end <= mapping.span.end
  require now.number == before.seen.size + 1, is_tick_of(now, before.seen + [sample])
  require every stay in before.stays {
    if stay.goes_on_in(mapping) {
      start == end or stay.span.end <= start or end <= stay.span.start
    }
  }

  claim every address in start..end {
    has_held_since(now, address, mapping.file, before.seen + [sample])
  }
}

proof fn stays_date_the_span(ages: Ages, span: Span) {
  claim every stay in ages.stays {
    if stay.span.overlaps(span) {
      appeared_in(stay.since, max(stay.span.start, span.start), ages.seen)
    }
  } by {
    prove has_held_since(stay.since, max(stay.span.start, span.start), stay.file, ages.seen)
  }

  claim every mapping in latest_map(ages.seen).mappings {
    if mapping.span.overlaps(span) { is_covered(max(mapping.span.start, span.start), ages.stays) }
  }

  claim every address in span.start..span.end {
    every tick: Tick {
      if appeared_in(tick, address, ages.seen) {
        any stay in ages.stays { stay.span.has(address) and stay.since.number == tick.number }
      }
    }
  }
}
