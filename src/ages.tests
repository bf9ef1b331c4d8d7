import ./fixtures { Few, Piece, generated_map, map_of, mapping_of, page, pages, scratch_file }
import ./maps { Mapping }
import ./model
import ./process { Sample }
import ./sources { Snapshot }

fn second(number: Int) -> Moment { Moment.from_seconds(number) }

fn tick_of(number: Int) -> Tick {
  Tick {
    number,
    at: second(number),
    previous_at: if number > 1 { second(number - 1) } else { none },
  }
}

fn snapshot_after(samples: [MemoryMap]) -> Snapshot {
  var snapshot = Snapshot()
  for index, map in samples { snapshot.advance(sample_of(map, second(index + 1))) }
  snapshot
}

fn sample_of(take map: MemoryMap, at: Moment) -> Sample { Sample { at, map, code_address: 0 } }

fn age_in(snapshot: Snapshot, span: Span) -> Age? { snapshot.ages.of(span, snapshot.map) }

test "agrees with looking back at each page" (pieces: List<List<Piece>>) {
  samples = pieces.map(sample => generated_map(sample.first_items(8)))
  snapshot = snapshot_after(samples)
  last = samples.last() else return
  for mapping in last.mappings {
    var numbers = List<Int>()
    for address in mapping.span.start..mapping.span.end by page {
      numbers.push(model.first_sample_with(samples, address))
    }

    numbers.sort()
    expect age_in(snapshot, mapping.span)
      == Age { oldest: tick_of(numbers[0]), newest: tick_of(numbers[numbers.size - 1]) }
  }
}

test "a file keeps its date under any new name, unless its old one was a deleted file's" (
  steps: List<(Few, Bool)>,
) {
  names = ["/a", "/b", "/a (deleted)", "/b (deleted)", "/a (deleted)/a", "/a(deleted)", "/c"]
  samples = steps.map(((name, is_wide)) => {
    map_of([scratch_file(pages(1, if is_wide { 3 } else { 2 }), names[name])])
  })

  for count in 1..=samples.size {
    expect age_in(snapshot_after(samples[..count]), pages(1, 2))?.oldest
      == tick_of(model.first_sample_with(samples[..count], page))
  }
}

test "a small mapping keeps its own date after it has been merged with an image" {
  snapshot = snapshot_after([
    map_of([Mapping { span: pages(10, 900) }]),
    map_of([Mapping { span: pages(9, 900) }]),
    map_of([Mapping { span: pages(9, 10) }]),
  ])

  expect age_in(snapshot, pages(9, 10)) == Age { oldest: tick_of(2), newest: tick_of(2) }
  expect age_in(snapshot, pages(10, 900)) is none
}

test "a file keeps its date when it's deleted or its access changes, but not if it's mapped again" {
  plugin = mapping_of(pages(1, 2), :plugin)
  changed = Mapping { ..plugin, access: "r--p", name: "/opt/lens.so (deleted)" }
  expect age_in(snapshot_after([map_of([plugin]), map_of([changed])]), plugin.span)?.oldest
    == tick_of(1)
  expect age_in(
    snapshot_after([map_of([plugin]), map_of([]), map_of([plugin])]),
    plugin.span,
  )?.oldest == tick_of(3)
}

test "a sample with no change narrows a date, and the clock may go back" {
  var snapshot = snapshot_after([map_of([Mapping { span: pages(1, 2) }])])
  snapshot.advance(sample_of(snapshot.map, second(9)))
  snapshot.advance(sample_of(map_of([Mapping { span: pages(1, 3) }]), second(0)))
  expect age_in(snapshot, pages(1, 3))
    == Age { oldest: tick_of(1), newest: Tick { number: 3, at: second(0), previous_at: second(9) } }
}
