import ./fixtures { map_of, page, pages }

// The gaps are pages 1 to 7 and 9 to 13.
fn verdict(sizes: List<ByteCount>, alignment: Alignment = page) -> Verdict {
  decide(Gaps.of(map_of([Mapping { span: pages(7, 9) }]), pages(1, 13)), Request {
    sizes,
    alignment,
  })
}

test "each buffer gets whole pages, in the order that they were given" {
  expect verdict([1, 6 * page, 2 * page + 1]) == :fits([pages(12, 13), pages(1, 7), pages(9, 12)])
  expect verdict([]) == :fits([])
}

test "a buffer starts at an aligned address, but needn't end at one" {
  expect verdict([3 * page, page], alignment: 4 * page) == :fits([pages(4, 7), pages(12, 13)])
  expect verdict([4 * page], alignment: 4 * page) == :no_room(:no_gap_for(4 * page))
}

test "says why buffers don't fit" {
  expect verdict([6 * page, 4 * page + 1]) == :no_room(:too_little_free)
  expect verdict([page, 6 * page + 1]) == :no_room(:no_gap_for(7 * page))
  expect verdict([5 * page, 5 * page]) == :no_room(:no_arrangement)
}

test "a buffer stays out of the stack's guard, which ends at the next mapping down" {
  stack = Mapping { span: pages(1000, 1010), name: "[stack]" }
  (map, free_pages) =
    each((map_of([stack]), 744), (map_of([Mapping { span: pages(900, 901) }, stack]), 900))

  expect decide(Gaps.of(map, pages(0, 1010)), Request { sizes: [free_pages * page] })
    == :fits([pages(0, free_pages)])
  expect decide(Gaps.of(map, pages(0, 1010)), Request { sizes: [free_pages * page, 1] })
    == :no_room(:too_little_free)
}

test "the largest sizes don't overflow" {
  expect verdict(List.filled(100, 1 << 57), alignment: 1 << 57) == :no_room(:too_little_free)
  expect verdict([1], alignment: 1 << 57) == :no_room(:no_gap_for(page))
}

test "the check refuses each kind of wrong placement" {
  request = Request { sizes: [2 * page, page], alignment: 2 * page }
  free = Gaps.of(map_of([Mapping { span: pages(5, 6) }]), pages(0, 9)).spans
  expect is_valid([pages(0, 2), pages(4, 5)], request, free)
  expect not is_valid([pages(0, 2)], request, free)
  expect not is_valid([pages(0, 1), pages(4, 5)], request, free)
  expect not is_valid([pages(0, 2), pages(3, 4)], request, free)
  expect not is_valid([pages(4, 6), pages(0, 1)], request, free)
  expect not is_valid([pages(0, 2), pages(0, 1)], request, free)
}
