type Length = Int where 1 <= it <= 9
type Alignment = Int where 1 <= it <= 4

fn gaps_of(lengths: [Int]) -> List<Span> {
  var gaps = List<Span>(), start = 1
  for length in lengths {
    gaps.push(Span { start, end: start + length })
    start += length + 1
  }

  gaps
}

fn free_cells(gaps: [Span]) -> List<Bool> {
  List.filled_by(gaps.last()?.end else 0, at => gaps.any(gap => gap.start <= at < gap.end))
}

// Marks the cells as taken, or returns false if any of them isn't free.
fn occupy(edit is_free: List<Bool>, at: Int, size: Int) -> Bool {
  if at + size > is_free.size or is_free[at..at + size].has(false) { return false }
  for cell in at..at + size { is_free[cell] = false }
  true
}

// The model tries every aligned address for every buffer.
fn can_be_placed(is_free: List<Bool>, sizes: [Int], alignment: Int) -> Bool {
  size = sizes.first() else return true
  for at in 0..is_free.size by alignment {
    var rest = copy is_free
    if occupy(edit rest, at, size) and can_be_placed(rest, sizes[1..], alignment) { return true }
  }

  false
}

fn check_against_model(lengths: [Int], sizes: [Int], alignment: Int) {
  gaps = gaps_of(lengths)
  var is_free = free_cells(gaps)
  match pack(gaps, sizes, alignment, max_steps: 1_000_000) {
    :packed(addresses) => for i, size in sizes {
      expect addresses[i] % alignment == 0 and occupy(edit is_free, addresses[i], size)
    }
    outcome => expect outcome == :impossible and not can_be_placed(is_free, sizes, alignment)
  }
}

test "agrees with trying every address" (
  lengths: List<Length>,
  sizes: List<Length>,
  alignment: Alignment,
) {
  check_against_model(
    lengths.first_items(4).map(n => n + 2),
    sizes.first_items(5).map(n => Int(n)),
    alignment,
  )
}

test "agrees with trying every address, for all small cases" {
  alignment = each(1, 2, 3)
  for first in 1..=7 {
    for second in 1..=7 {
      for n in 0..256 {
        sizes: List<Int> = [1 + n % 4, 1 + n / 4 % 4, 1 + n / 16 % 4, 1 + n / 64]
        check_against_model([first, second], sizes, alignment)
      }
    }
  }
}

test "buffers that were cut from the gaps go back into them" (
  cuts: List<(Length, Length, Length)>,
) {
  var lengths = List<Int>(), sizes = List<Int>()
  for (a, b, c) in cuts.first_items(5) {
    lengths.push(a + b + c)
    sizes.extend([a, b, c])
  }

  expect pack(gaps_of(lengths), sizes, 1, max_steps: 100_000_000) is :packed(_)
}

test "finds a packing that taking the largest first misses, unless it's out of steps" {
  gaps = gaps_of([10, 10])
  expect pack(gaps, [5, 4, 4, 3, 2, 2], 1, max_steps: 1000) is :packed(_)
  expect pack(gaps, [5, 4, 4, 3, 2, 2], 1, max_steps: 0) == :out_of_steps
}

test "many equal buffers are settled without a search" {
  gaps = gaps_of(List.filled_by(50, i => 200 + i))
  expect pack(gaps, List.filled(100, 100), 1, max_steps: 0) is :packed(_)
  expect pack(gaps, List.filled(101, 100), 1, max_steps: 0) == :impossible
}
