// The file that a watch saves. It has a line of JSON for each sample, with what has changed.
import io
import json { Json }
import ./maps { Mapping, MemoryMap }
import ./process { Sample }
import ./spans { Address, Span }

pub data Entry { at: Moment, code_address: Address, removed: List<Span>, added: List<Mapping> }

pub Entry is Json { is_saved = true }

pub fn Entry.between(before: MemoryMap, sample: Sample) -> Entry {
  Entry {
    at: sample.at,
    code_address: sample.code_address,
    removed: only_in(before, sample.map).map(mapping => mapping.span),
    added: only_in(sample.map, before),
  }
}

fn only_in(map: MemoryMap, other: MemoryMap) -> List<Mapping> {
  map.mappings.filter(mapping => {
    index = other.mappings.partition_point(each => each.span.start < mapping.span.start)
    not (other.mappings.get(index) is some(found) and found == mapping)
  })
}

pub fn Entry.changes_nothing(self) -> Bool { @removed.is_empty() and @added.is_empty() }

// Returns none if the entry can't have followed that map. No running process has an empty one.
pub fn Entry.apply(self, before: MemoryMap) -> Sample? {
  var map = MemoryMap(), to_remove = @removed[..], to_add = @added[..]
  for mapping in before.mappings {
    if to_remove.first() == mapping.span {
      to_remove = to_remove[1..]
      continue
    }

    while to_add.first() is some(added) and added.span.start < mapping.span.start {
      if not map.push(added) { return none }
      to_add = to_add[1..]
    }

    if not map.push(mapping) { return none }
  }

  for added in to_add {
    if not map.push(added) { return none }
  }

  if not to_remove.is_empty() or map.mappings.is_empty() { return none }
  Sample { at: @at, map, code_address: @code_address }
}

pub type Recorder { path: Path, file: io.File? = none }

pub fn Recorder.new(take path: Path) -> Recorder { Recorder { path } }

// Each line is synced before the next is written, so a crash can only spoil the last one.
pub fn Recorder.add(edit self, entry: Entry) {
  line = json.encode(entry) + "\n"
  if @file is some(file) {
    file.add(line)
    file.sync()
    return
  }

  // The file is made this late so that a watch that can't start leaves none behind. It's private
  // because Linux hides a process's addresses from other users.
  io.save_new_private(@path, line)
  @file = io.open_to_write(@path, create: false)
}

pub fn is_recording(contents: [u8]) -> Bool { contents.starts_with("\{") }

pub data Damaged { line_number: Int }

pub Damaged is Shown {
  fn text(self) -> Text { "line {@line_number} of the recording is damaged" }
}

// Returns the entries, and whether a last line that was cut short has been left out.
pub fn decode(contents: [u8]) -> (List<Entry>, Bool) {
  lines = (contents.strip_suffix("\n") else contents).split('\n').list()
  var entries = List<Entry>()
  for index, line in lines {
    entry = json.decode_saved<Entry>(line) catch _ {
      if index > 0 and index == lines.size - 1 { return (entries, true) }
      fail Damaged { line_number: index + 1 }
    }

    entries.push(entry)
  }

  (entries, false)
}
