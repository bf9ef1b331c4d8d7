// Remembers when each mapped address came into use.
//
// It follows addresses and not mappings, because Linux merges and splits those. A small mapping
// that was made next to an image, and merged with it, keeps its own date when the image has gone.
import ./maps { FileId, MemoryMap }
import ./spans { Span }

// When a sample was taken. Whatever is new in it appeared after the one before it.
pub data Tick { number: Int, at: Moment, previous_at: Moment? }

// Addresses that have had the same file, or anonymous memory, in every sample since that one.
data Stay { span: Span, file: FileId?, since: Tick }

// When the oldest and the newest parts of a mapping appeared.
pub data Age { oldest: Tick, newest: Tick }

pub type Ages { stays: List<Stay> = [], pub readonly latest: Tick? = none }

pub fn Ages.new() -> Ages { Ages {} }

// Counts a sample whose map is the same as the last one's.
pub fn Ages.tick(edit self, at: Moment) {
  @latest = Tick { number: (@latest?.number else 0) + 1, at, previous_at: @latest?.at }
}

// Counts a sample, and dates whatever is new in its map.
pub fn Ages.observe(edit self, at: Moment, map: MemoryMap) {
  @tick(at)
  now = @latest else panic("a sample was just counted")

  var stays = List<Stay>()
  for mapping in map.mappings {
    var dated_end = mapping.span.start
    for stay in overlapping(@stays, mapping.span) {
      if stay.file != mapping.file { continue }
      start = max(stay.span.start, mapping.span.start)
      end = min(stay.span.end, mapping.span.end)
      add_stay(edit stays, dated_end, start, mapping.file, now)
      add_stay(edit stays, start, end, mapping.file, stay.since)
      dated_end = end
    }

    add_stay(edit stays, dated_end, mapping.span.end, mapping.file, now)
  }

  @stays = stays
}

fn add_stay(edit stays: List<Stay>, start: Int, end: Int, file: FileId?, since: Tick) {
  if start < end { stays.push(Stay { span: Span { start, end }, file, since }) }
}

fn overlapping(stays: [Stay], span: Span) -> [Stay] {
  first = stays.partition_point(stay => stay.span.end <= span.start)
  end = stays.partition_point(stay => stay.span.start < span.end)
  stays[first..end]
}

// Returns none if the latest sample had nothing at these addresses, or there has been no sample.
pub fn Ages.of(self, span: Span) -> Age? {
  // Samples are compared by number, since the clock may have been set back between them.
  ticks = overlapping(@stays, span).map(stay => stay.since)
  Age {
    oldest: try ticks.min_by(tick => tick.number),
    newest: try ticks.max_by(tick => tick.number),
  }
}
