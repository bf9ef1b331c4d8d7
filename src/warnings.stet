// Warns of a range or a mark that may not do what the user meant.
import io
import ./layout
import ./maps { MemoryMap }
import ./marks { MarkArgument }
import ./options { Options }
import ./process
import ./snapshots { Snapshot }
import ./spans { Span }

// What the user has been warned of in this run, so that nothing is said twice.
pub type Warned {
  pub readonly of_start: Bool = false,
  pub readonly of_end: Bool = false,
  of_fixed_marks: Bool = false,
}

pub fn Warned.new() -> Warned { Warned {} }

pub data NoRange {}

pub NoRange is Shown {
  fn text(self) -> Text { "nothing is mapped above 00010000, so give --range" }
}

spec fn starts_too_low(range: Span?) -> Bool { range is some(stated) and stated.start < 0x10000 }

spec fn ends_too_high(range: Span?, map: MemoryMap) -> Bool {
  range is some(stated) and layout.default_range(map) is some(usual) and stated.end > usual.end
}

// Returns the range to use with this map, after warning of each end that goes past its default one.
pub fn checked_range(given: Options, map: MemoryMap, edit warned: Warned) -> Span {
  claim if succeeds { result == (given.range else layout.default_range(map)) }

  // A warning is given just when an end is first found to be too far out.
  claim warned.of_start == (old warned.of_start or starts_too_low(given.range))
  claim warned.of_end == (old warned.of_end or ends_too_high(given.range, map))
  claim warn_of_start.calls.size == if warned.of_start == old warned.of_start { 0 } else { 1 }
  claim warn_of_end.calls.size == if warned.of_end == old warned.of_end { 0 } else { 1 }

  usual = layout.default_range(map)
  stated = given.range else { return usual else fail NoRange {} }
  if stated.start < layout.lowest_usable_address and not warned.of_start {
    warn_of_start()
    warned.of_start = true
  }

  if usual is some(range) and stated.end > range.end and not warned.of_end {
    warn_of_end(range.end)
    warned.of_end = true
  }

  stated
}

const doubt = "Linux may not give out those addresses"

fn warn_of_start() {
  io.print_error("room: --range starts below {layout.lowest_usable_address.hex(8)}, and {doubt}")
}

fn warn_of_end(usual_end: Int) {
  io.print_error("room: --range ends above {usual_end.hex(8)}, and {doubt}")
}

// A mistyped mark, or a hidden program, would silently leave a mapping that isn't fixed. Each step
// that relies on what's fixed calls this, and only the first call in a run says anything.
pub fn check_fixed_marks(given: Options, snapshot: Snapshot, edit warned: Warned) {
  if warned.of_fixed_marks { return }
  warned.of_fixed_marks = true

  for fixed in given.fixed { warn_if_unmatched("--fixed", fixed, snapshot) }
  if snapshot.code_address == process.hidden_code_address {
    io.print_error("room: Linux hid which file is the program, so mark it with --fixed")
  }
}

// Only the advice relies on what's movable, and a run gives advice once at most.
pub fn check_movable_marks(given: Options, snapshot: Snapshot) {
  for movable in Set.of(given.movable) { warn_if_unmatched("--movable", movable, snapshot) }
}

fn warn_if_unmatched(option: Str, argument: MarkArgument, snapshot: Snapshot) {
  if not snapshot.map.mappings.any(mapping => argument.mark.covers(mapping)) {
    io.print_error("room: {option} {argument} matches no mapping")
  }
}
