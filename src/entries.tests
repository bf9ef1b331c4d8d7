import ./fixtures { Few, Piece, generated_map, map_of, page, pages, sample_at, time_at }

test "an entry that doesn't follow from the map before it is refused" {
  before = map_of([Mapping { span: pages(2, 4) }])
  same = Entry.between(before, sample_at(5, before))
  expect Entry { ..same, removed: [pages(2, 3)] }.apply(before) is none
  expect Entry { ..same, added: [Mapping { span: each(pages(1, 3), pages(3, 5)) }] }.apply(before)
    is none
}

test "a change in place and a merge agree, even on an entry that's damaged" (
  pieces: List<Piece>,
  is_removed: List<Bool>,
  lost: Few?,
  gap: Few,
  added: List<Piece>,
) {
  before = generated_map(pieces)
  var removed = List<Span>()
  for i, mapping in before.mappings {
    if is_removed.get(i) != false { removed.push(mapping.span) }
  }

  if lost is some(start) { removed.push(pages(start, start + 1)) }
  removed.sort_by(span => span.start)
  entry = Entry {
    at: time_at(5),
    code_address: 0,
    removed,
    added: generated_map(added).mappings.filter(mapping => mapping.span.start >= gap * page),
  }

  expect entry.change_in_place(before) == entry.merge_into(before)
}

test "an entry that's out of order is refused" {
  two = map_of([Mapping { span: pages(1, 2) }, Mapping { span: pages(3, 4) }])
  entry = Entry.between(two, sample_at(5, map_of([
    Mapping { span: pages(5, 6) },
    Mapping { span: pages(7, 8) },
  ])))
  expect Entry { ..entry, removed: entry.removed.reversed() }.apply(two) is none
  expect Entry { ..entry, added: entry.added.reversed() }.apply(two) is none
}
