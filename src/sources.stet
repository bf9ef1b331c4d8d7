// Gets a map from wherever the user says that it is.
import cli
import io
import ./maps { MemoryMap }
import ./process { Pid, Process, Sample }
import ./recording { Damaged }
import ./snapshots { Snapshot, has_seen }
import ./steady

pub data Unusable { source: Text, problem: Text }

pub Unusable is Shown {
  fn text(self) -> Text { "{@source}: {@problem}" }
}

pub data NoDates {}

pub NoDates is Shown {
  fn text(self) -> Text { "--lasting needs a recording or a watch" }
}

fn pid_in(source: cli.File) -> Pid? { Pid.of(try source.text().parse_digits(10)) }

type Source = process(Pid) | map_file(List<u8>) | recording(List<u8>)

// Finds what kind of source this is, given the process that it names, if any. Only a recording has
// dates.
fn identify(source: cli.File, pid: Pid?, needs_dates: Bool) -> Source {
  found: Source = if pid is some(id) {
    :process(id)
  } else {
    contents = io.read(source.path())
    if recording.is_recording(contents) { :recording(contents) } else { :map_file(contents) }
  }

  if needs_dates and found is not :recording(_) { fail NoDates {} }
  found
}

// A number is a process's id, and anything else is a file's name. From a recording, this returns
// the sample with the wanted number, or else the last.
pub fn load(source: cli.File, wanted: Int?, needs_dates: Bool = false) -> Snapshot {
  found = identify(source, pid_in(source), needs_dates)
  if wanted is not none and found is not :recording(_) { fail not_a_recording(source) }
  match found {
    :process(pid) => {
      sample = Process.find(pid).sample()
      Snapshot.undated(sample.map, sample.code_address)
    }
    :map_file(contents) => Snapshot.undated(read_map(source, contents), code_address: none)
    :recording(contents) => replay(source, contents, wanted, _ => {})
  }
}

fn read_map(source: cli.File, contents: [u8]) -> MemoryMap {
  // The file may be /proc/PID/maps itself, under any name.
  map = (if can_be_read_again(source) {
    read_steady_map(source)
  } else {
    maps.parse(contents)
  }) catch maps.ParseError(e) {
    fail unusable(source, "{e}")
  }

  // That's what a failed copy leaves, and it would look like room for anything.
  if map.mappings.is_empty() { fail unusable(source, "it has no mappings") }

  // The stack is at or near the end of a whole map. One that was written by hand may have none.
  if not map.mappings.any(mapping => mapping.is_stack()) {
    io.print_error(
      "room: {source}: it has no [stack], so it may be cut short, and the answer wrong"
    )
  }

  map
}

// A pipe gives its contents only once.
pub fn can_be_read_again(source: cli.File) -> Bool { io.stat(source.path())?.kind is :file | none }

fn read_steady_map(source: cli.File) -> MemoryMap {
  // The map is parsed from a text that two reads in a row agreed on.
  claim if succeeds {
    last steady.read_twice(_) returned agreed
      and agreed is some((_, text))
      and last maps.parse(parsed) returned map
      and parsed == text
      and map == result
  }

  var torn: List<u8>? = none
  for _ in 0..steady.max_attempts {
    if steady.read_twice(source.path()) is some((_, text)) {
      // Two reads could be torn in the same way. If the next two are as well, it was saved that
      // way.
      map = some(maps.parse(text)) catch e {
        if e.problem is not :out_of_order or torn == text { fail e }
        torn = text
        none
      }

      if take map is some(whole) { return whole }
    }

    steady.pause()
  }

  fail unusable(source, "it changed every time that it was read")
}

// Like `load`, but only for a recording. It passes on each sample.
pub fn load_history<E>(
  source: cli.File,
  wanted: Int?,
  needs_dates: Bool,
  on_sample: fn(Snapshot) fails E,
) -> Snapshot {
  // Here a number is a file's name. But with --lasting, one that names no file was likely meant as
  // a process's id, so it gets the error that the other commands give for that.
  is_meant_as_id = needs_dates and pid_in(source) is not none and not io.exists(source.path())
  found = identify(source, if is_meant_as_id { pid_in(source) } else { none }, needs_dates)
  :recording(contents) = found else fail not_a_recording(source)
  replay(source, contents, wanted, on_sample)
}

fn replay<E>(
  source: cli.File,
  contents: [u8],
  wanted: Int?,
  on_sample: fn(Snapshot) fails E,
) -> Snapshot {
  // A recording gives back each sample as it was taken, and is never taken for a damaged one.
  claim every samples: List<Sample> {
    if recording.is_record_of(contents, samples)
        and 1 <= (wanted else samples.size) <= samples.size
        and every sample in samples { sample.map.mappings.size > 0 } {
      unusable never called
        and if succeeds { has_seen(result, samples[..(wanted else samples.size)]) }
    }
  }

  // If the first sample has no stack, that's been said once.
  claim if succeeds and result.ages.seen.size > 0 {
    warn_of_lost_start.calls.size == if has_stack(result.ages.seen[0].map) { 0 } else { 1 }
  }

  (entries, has_incomplete_line) = recording.decode(contents) catch e {
    fail unusable(source, "{e}")
  }

  // Only the first line has a whole map, but the later ones may make sense without it.
  if entries.first() is some(first) and not first.added.any(mapping => mapping.is_stack()) {
    warn_of_lost_start(source)
  }

  if has_incomplete_line {
    io.print_error("room: {source}: left out its last line, which is incomplete")
  }

  count = wanted else entries.size
  if count > entries.size {
    fail unusable(source, "its last sample is number {entries.size}")
  }

  var snapshot = Snapshot()
  for index, entry in entries[..count] {
    invariant unusable never called
    invariant snapshot.ages.seen.size == index
      and if index == 0 {
        snapshot.map.mappings.size == 0
      } else {
        has_stack(snapshot.ages.seen[0].map) == entries[0].added.any(mapping => mapping.is_stack())
      }

    invariant every samples: List<Sample> {
      if recording.is_record_of(contents, samples)
          and samples.size > 0
          and every sample in samples { sample.map.mappings.size > 0 } {
        has_seen(snapshot, samples[..index])
      }
    }

    snapshot = snapshot.after(:change(entry))
      else fail unusable(source, "{Damaged { line_number: index + 1 }}")
    on_sample(snapshot)
  }

  snapshot
}

spec fn has_stack(map: MemoryMap) -> Bool {
  any mapping in map.mappings { mapping.name == "[stack]" }
}

fn warn_of_lost_start(source: cli.File) {
  io.print_error(
    "room: {source}: its first sample has no [stack], so its start may be lost, and the answer wrong"
  )
}

fn unusable(source: cli.File, problem: Str) -> Unusable {
  Unusable { source: source.text(), problem }
}

fn not_a_recording(source: cli.File) -> Unusable {
  unusable(source, "it isn't a recording, which `room watch --out` makes")
}
