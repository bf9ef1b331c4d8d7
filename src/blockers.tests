import ./fixtures { Few, Piece, generated_map, map_of, mapping_of, page, pages }

// The model numbers the things that could be removed, and writes on each page which one is there.
type Page = free | fixed | removable(Int)

fn model_pages(pieces: [Piece], is_library_fixed: Bool) -> List<Page> {
  var cells = List<Page>(), number = 0
  for i, piece in pieces {
    is_file = piece.kind is :library | :plugin | :scratch_a | :scratch_b
    if not (is_file and i > 0 and piece.gap == 0 and pieces[i - 1].kind == piece.kind) {
      number += 1
    }

    stays = piece.kind is :heap or (piece.kind is :library and is_library_fixed)
    cells.grow_by(piece.gap, :free)
    cells.grow_by(1 + piece.extra_pages, if stays { :fixed } else { :removable(number) })
  }

  cells
}

// Leaves a thing removable only if it has one of these pages.
fn with_only_movable(cells: [Page], movable: [Int]) -> List<Page> {
  cells.map(cell => if cell is :free or movable.any(i => cells[i] == cell) { cell } else { :fixed })
}

// Tries every stretch of pages, and returns the size of the largest that can be cleared.
fn model_largest(cells: [Page], max_removals: Int) -> Int {
  var largest = 0
  for start in 0..cells.size {
    var in_the_way = List<Int>()
    for end in start..cells.size {
      if cells[end] is :removable(number) { in_the_way.push_unique(number) }
      if cells[end] is :fixed or in_the_way.size > max_removals { break }
      largest = max(largest, (end + 1 - start) * page)
    }
  }

  largest
}

test "agrees with trying every stretch" (
  all_pieces: List<Piece>,
  first_page: Few,
  extra_pages: u8,
  is_library_fixed: Bool,
  movable_pages: List<u8>,
  max_removals: Few,
) {
  pieces = all_pieces.first_items(20)
  end_page = first_page + 1 + Int(extra_pages)
  var cells = model_pages(pieces, is_library_fixed)
  movable = movable_pages.map(number => Int(number) % (cells.size + 1))
  cells.grow_to(max(end_page, cells.size + 1), :free)
  if not movable.is_empty() { cells = with_only_movable(cells, movable) }
  sizes = List.filled_by(max_removals + 1, n => model_largest(cells[first_page..end_page], n))

  chosen = Marks {
    fixed: if is_library_fixed { [:name("libc")] } else { [] },
    movable: movable.map(i => :addresses(pages(i, i + 1))),
  }

  advice = advise(generated_map(pieces), pages(first_page, end_page), chosen, max_removals)

  var expected = List<(Int, Int)>()
  for n in 1..=max_removals {
    if sizes[n] > sizes[n - 1] { expected.push((n, sizes[n])) }
  }

  expect advice.openings.map(opening => (opening.removals, opening.stretch.size())) == expected
  expect advice.blockers.size == (expected.last()?.0 else 0)
}

test "the best two needn't include the best one" {
  map = map_of([
    mapping_of(pages(5, 6), :anonymous),
    mapping_of(pages(10, 11), :heap),
    mapping_of(pages(15, 16), :anonymous),
    mapping_of(pages(20, 21), :plugin),
    mapping_of(pages(21, 22), :plugin),
  ])

  expect advise(map, pages(0, 25), Marks {}, 3) == Advice {
    openings: [
      Opening { removals: 1, stretch: pages(0, 10) },
      Opening { removals: 2, stretch: pages(11, 25) },
    ],
    blockers: [mapping_of(pages(15, 16), :anonymous), mapping_of(pages(20, 22), :plugin)],
  }
}

test "a file stays whole if a part of it is fixed, even a part outside the range" {
  map = map_of([mapping_of(pages(5, 6), :plugin), mapping_of(pages(6, 7), :plugin)])
  expect advise(map, pages(0, each(6, 9)), Marks { fixed: [:addresses(pages(6, 7))] }, 3)
    == Advice { openings: [], blockers: [] }
}

test "all of a file is movable if a part of it is, even a part outside the range" {
  map = map_of([mapping_of(pages(5, 6), :plugin), mapping_of(pages(6, 7), :plugin)])
  expect advise(map, pages(0, 6), Marks { movable: [:addresses(pages(6, 7))] }, 3) == Advice {
    openings: [Opening { removals: 1, stretch: pages(0, 6) }],
    blockers: [mapping_of(pages(5, 7), :plugin)],
  }
}

test "the anonymous mapping after a movable file needs its own mark" {
  map = map_of([mapping_of(pages(5, 6), :plugin), mapping_of(pages(6, 7), :anonymous)])
  expect advise(map, pages(0, 9), Marks { movable: [:name("lens")] }, 3).openings
    == [Opening { removals: 1, stretch: pages(0, 6) }]
  expect advise(
    map,
    pages(0, 9),
    Marks { movable: [:name("lens"), :addresses(pages(6, 7))] },
    3,
  ).blockers == map.mappings
}

test "a stretch stops at the stack's guard" {
  map = map_of([
    Mapping { span: pages(5, 6) },
    Mapping { span: pages(1000, 1010), name: "[stack]" },
  ])
  expect advise(map, pages(0, 1010), Marks {}, 3).openings
    == [Opening { removals: 1, stretch: pages(0, 744) }]
}

test "a stretch may end in the megabyte below the stack, at a mapping that stays there" {
  map = map_of([
    Mapping { span: pages(5, 6) },
    Mapping { span: pages(900, 901) },
    Mapping { span: pages(1000, 1010), name: "[stack]" },
  ])

  expect advise(map, pages(0, 1010), Marks { fixed: marks.built_in(map, none) }, 3) == Advice {
    openings: [Opening { removals: 1, stretch: pages(0, 900) }],
    blockers: [Mapping { span: pages(5, 6) }],
  }
}

test "of two equal stretches, the lower is chosen" {
  map = map_of([
    mapping_of(pages(5, 6), :anonymous),
    mapping_of(pages(10, 11), :heap),
    mapping_of(pages(15, 16), :anonymous),
  ])

  expect advise(map, pages(0, 21), Marks {}, 3).openings
    == [Opening { removals: 1, stretch: pages(0, 10) }]
}
