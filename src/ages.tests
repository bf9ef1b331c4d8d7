import ./fixtures {
  Few, Piece, generated_map, map_of, mapping_of, page, pages, sample_at, scratch_file,
  snapshot_after, time_at,
}
import ./maps { Mapping }
import ./model
import ./snapshots { Snapshot }

fn date_of(number: Int) -> Date {
  Date {
    number,
    at: time_at(number),
    previous_at: if number > 1 { time_at(number - 1) } else { none },
  }
}

// Takes sample 1 at second 1, and so on.
fn snapshot_of(samples: [MemoryMap]) -> Snapshot {
  snapshot_after(List.filled_by(samples.size, i => sample_at(i + 1, samples[i])))
}

fn arrival_in(snapshot: Snapshot, span: Span) -> Arrival? {
  snapshot.ages.arrival_of(span, snapshot.map)
}

test "agrees with looking back at each page" (pieces: List<List<Piece>>) {
  samples = pieces.map(sample => generated_map(sample.first_items(8)))
  snapshot = snapshot_of(samples)
  last = samples.last() else return
  for mapping in last.mappings {
    var numbers = List<Int>()
    for address in mapping.span.start..mapping.span.end by page {
      numbers.push(model.first_sample_with(samples, address))
    }

    numbers.sort()
    expect arrival_in(snapshot, mapping.span)
      == Arrival { oldest: date_of(numbers[0]), newest: date_of(numbers[numbers.size - 1]) }
  }
}

test "a file keeps its date under any new name, unless its old one was a deleted file's" (
  steps: List<(Few, Bool)>,
) {
  names = ["/a", "/b", "/a (deleted)", "/b (deleted)", "/a (deleted)/a", "/a(deleted)", "/c"]
  samples = steps.map(((name, is_wide)) => {
    map_of([scratch_file(pages(1, if is_wide { 3 } else { 2 }), names[name])])
  })

  for count in 1..=samples.size {
    expect arrival_in(snapshot_of(samples[..count]), pages(1, 2))?.oldest
      == date_of(model.first_sample_with(samples[..count], page))
  }
}

test "a small mapping keeps its own date after it has been merged with an image" {
  snapshot = snapshot_of([
    map_of([Mapping { span: pages(10, 900) }]),
    map_of([Mapping { span: pages(9, 900) }]),
    map_of([Mapping { span: pages(9, 10) }]),
  ])

  expect arrival_in(snapshot, pages(9, 10)) == Arrival { oldest: date_of(2), newest: date_of(2) }
  expect arrival_in(snapshot, pages(10, 900)) is none
}

test "a file keeps its date when it's deleted or its access changes, but not if it's mapped again" {
  plugin = mapping_of(pages(1, 2), :plugin)
  changed = Mapping { ..plugin, access: "r--p", name: "/opt/lens.so (deleted)" }
  expect arrival_in(snapshot_of([map_of([plugin]), map_of([changed])]), plugin.span)?.oldest
    == date_of(1)
  expect arrival_in(
    snapshot_of([map_of([plugin]), map_of([]), map_of([plugin])]),
    plugin.span,
  )?.oldest == date_of(3)
}

test "a sample with no change narrows a date, and the clock may go back" {
  small = map_of([Mapping { span: pages(1, 2) }])
  grown = map_of([Mapping { span: pages(1, 3) }])
  snapshot = snapshot_after([sample_at(1, small), sample_at(9, small), sample_at(0, grown)])
  expect arrival_in(snapshot, pages(1, 3)) == Arrival {
    oldest: date_of(1),
    newest: Date { number: 3, at: time_at(0), previous_at: time_at(9) },
  }
}
