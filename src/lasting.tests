import ./fixtures {
  Few, Piece, generated_map, map_of, mapping_of, page, pages, sample_at, snapshot_after,
}
import ./model

const code_address = 3 * page

// Returns what lasts of a map, if all of it has only just appeared.
fn left_of(mappings: [Mapping], fixed_marks: [Mark]) -> List<Mapping> {
  snapshot =
    snapshot_after([sample_at(0, map_of([])), sample_at(1, map_of(mappings), code_address)])
  Rule { duration: 1m, fixed_marks }.lasting_map(snapshot).mappings
}

test "agrees with looking back at each page, even if the clock goes back" (
  steps: List<(Few, List<Piece>)>,
  extra_seconds: Few,
  fixed_page: u8,
  extra_fixed_pages: Few,
) {
  samples = steps.first_items(6).map(((second, pieces)) => {
    sample_at(second, generated_map(pieces.first_items(8)), code_address)
  })

  if samples.is_empty() { return }
  rule = Rule {
    duration: Duration.from_seconds(1 + extra_seconds),
    fixed_marks: [
      :addresses(pages(fixed_page % 64, fixed_page % 64 + 1)),
      :larger_than((4 + extra_fixed_pages) * page),
    ],
  }

  snapshot = snapshot_after(samples)
  left = model.lasting_map(samples, rule.duration, rule.fixed_marks)
  expect rule.lasting_map(snapshot) == left

  for range in [pages(0, 100), pages(fixed_page % 16, 17)] {
    outline = Outline.of(snapshot, rule, range)
    expect outline.gaps.spans == Gaps.of(left, range).spans
    expect outline.mapping_count == left.mappings.size
  }
}

test "a mapping that's partly passing leaves each unbroken lasting part" {
  merged = map_of([Mapping { span: pages(10, 90) }])
  snapshot = snapshot_after([
    sample_at(0, map_of([Mapping { span: pages(20, 21) }])),
    sample_at(10, map_of([Mapping { span: pages(20, 22) }, Mapping { span: pages(50, 51) }])),
    sample_at(11, merged),
    sample_at(70, merged),
  ])

  spans_after = [61s, 60s, 59s].map(duration => {
    Rule { duration, fixed_marks: [] }.lasting_map(snapshot).mappings.map(mapping => mapping.span)
  })

  expect spans_after == [[pages(20, 21)], [pages(20, 22), pages(50, 51)], [pages(10, 90)]]
}

test "a file's neighboring mappings all last if one is fixed, or they're too large together" {
  parts = [mapping_of(pages(10, 12), :plugin), mapping_of(pages(12, 14), :plugin)]
  expect left_of(parts, [:larger_than(4 * page)]).is_empty()
  expect left_of(parts, [:larger_than(3 * page)]) == parts
  expect left_of(parts, [:addresses(pages(13, 14))]) == parts
}

test "the program, the heap and what's in the stack's guard last, however new they are" {
  fixed = [
    mapping_of(pages(3, 4), :library),
    mapping_of(pages(6, 7), :library),
    mapping_of(pages(7, 9), :heap),
    Mapping { span: pages(700, 745) },
    Mapping { span: pages(1000, 1010), name: "[stack]" },
  ]

  expect left_of(fixed, []) == fixed
}

test "the outline keeps the stack's guard clear when the mapping below it is passing" {
  stack = Mapping { span: pages(1000, 1010), name: "[stack]" }
  snapshot = snapshot_after([
    sample_at(0, map_of([stack])),
    sample_at(1, map_of([Mapping { span: pages(700, each(743, 744)) }, stack])),
  ])

  expect Outline.of(snapshot, Rule { duration: 1m, fixed_marks: [] }, pages(0, 1010)).gaps.spans
    == [pages(0, 744)]
}
