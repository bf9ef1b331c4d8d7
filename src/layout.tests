import ./fixtures { Few, Piece, generated_map, map_of, page, pages }
import ./gaps { Gaps }

test "every page of the range is in one region, which says what's there" (
  pieces: List<Piece>,
  first_page: Few,
  extra_pages: u8,
) {
  map = generated_map(pieces)
  range = pages(first_page, first_page + 1 + Int(extra_pages))
  layout = Layout.of(map, range)
  expect layout.regions.sum(region => region.span.size()) == range.size()

  for address in range.start..range.end by page {
    index = map.mappings.find_where(mapping => mapping.span.has(address))
    expected: Use = if index is some(found) { :mapping(found) } else { :gap }
    here = layout.regions.filter(region => region.span.has(address))
    expect here.map(region => region.use) == [expected]
  }
}

test "an empty map is one gap, and a full one has none" {
  expect Gaps.of(map_of([]), pages(1, 9)).spans == [pages(1, 9)]

  full = Layout.of(map_of([Mapping { span: pages(0, 20) }]), pages(1, 9))
  expect full.regions == [Region { span: pages(1, 9), use: :mapping(0) }]
  expect Gaps.in_layout(full).free_size() == 0 and Gaps.in_layout(full).largest() is none
}

test "the megabyte below the stack isn't a gap" {
  stack = Mapping { span: pages(1000, 1010), name: "[stack]" }
  expect Layout.of(map_of([stack]), pages(0, 1010)).regions == [
    Region { span: pages(0, 744), use: :gap },
    Region { span: pages(744, 1000), use: :stack_guard },
    Region { span: pages(1000, 1010), use: :mapping(0) },
  ]

  // That holds even if the stack itself is outside the range.
  expect Gaps.of(map_of([stack]), pages(0, 800)).spans == [pages(0, 744)]

  // The guard only reaches down to the next mapping.
  crowded = map_of([Mapping { span: pages(900, 901) }, stack])
  expect Gaps.of(crowded, pages(0, 1010)).spans == [pages(0, 900)]
}

test "the default range ends with the highest mapping of the process's own" {
  stack = Mapping { span: pages(1000, 1010), name: "[stack]" }
  vectors = Mapping { span: pages(5000, 5001), name: "[vectors]" }
  expect default_range(map_of([stack, vectors])) == pages(16, 1010)
  expect default_range(map_of([])) is none
  expect default_range(map_of([Mapping { span: pages(1, 16) }])) is none
}

test "the default range doesn't reach across the kernel's space to an old x86 vdso" {
  map = maps.parse("""
    08048000-08148000 r-xp 00000000 08:01 10   /opt/convert
    bf7e2000-bf803000 rw-p 00000000 00:00 0    [stack]
    ffffe000-fffff000 r-xp 00000000 00:00 0    [vdso]
    """)
  expect default_range(map) == Span { start: 0x10000, end: 0xbf803000 }
}
