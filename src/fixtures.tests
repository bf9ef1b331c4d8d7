// Small maps and other inputs for the tests of other modules.
import system { FakeDisk }
import ./maps { FileId, Mapping, MemoryMap }
import ./process { Sample }
import ./snapshots { Snapshot }
import ./spans { Address, Span }

pub const page = 4096

pub type Few = Int where 0 <= it <= 6

// A generated mapping, and the gap before it, both in pages.
pub data Piece { gap: Few, extra_pages: Few, kind: Kind }

// The two scratch files have been deleted, and have the same inode.
pub type Kind = anonymous | library | plugin | heap | scratch_a | scratch_b

pub fn pages(start: Int, end: Int) -> Span { Span { start: start * page, end: end * page } }

pub fn map_of(mappings: [Mapping]) -> MemoryMap {
  var map = MemoryMap()
  for mapping in mappings { expect map.push(mapping) }
  map
}

pub fn mapping_of(span: Span, kind: Kind) -> Mapping {
  match kind {
    :anonymous => Mapping { span }
    :library => Mapping { span, file: FileId { device: "08:01", inode: 1 }, name: "/lib/libc.so" }
    :plugin => Mapping { span, file: FileId { device: "08:01", inode: 2 }, name: "/opt/lens.so" }
    :heap => Mapping { span, name: "[heap]" }
    :scratch_a => scratch_file(span, "/tmp/a (deleted)")
    :scratch_b => scratch_file(span, "/tmp/b (deleted)")
  }
}

pub fn scratch_file(span: Span, name: Str) -> Mapping {
  Mapping { span, file: FileId { device: "08:01", inode: 3 }, name }
}

// Lays the pieces out from address 0 upward.
pub fn generated_map(pieces: [Piece]) -> MemoryMap {
  var map = MemoryMap(), end = 0
  for piece in pieces {
    start = end + piece.gap
    end = start + 1 + piece.extra_pages
    expect map.push(mapping_of(pages(start, end), piece.kind))
  }

  map
}

// Returns the time that's this many seconds after 2027-01-07T10:00:00Z.
pub fn time_at(second: Int) -> Moment { Moment.from_seconds(1_799_316_000 + second) }

// This is where the program's code is, unless a test says otherwise.
const code_start = 0x08048000

pub fn sample_at(second: Int, take map: MemoryMap, code_address: Address = code_start) -> Sample {
  Sample { at: time_at(second), map, code_address }
}

pub fn snapshot_after(samples: [Sample]) -> Snapshot {
  var snapshot = Snapshot()
  for sample in samples {
    snapshot = snapshot.after(:whole(sample)) else panic("a whole sample can follow any other")
  }

  snapshot
}

// Returns the text of /proc/PID/stat.
pub fn stat_text(start_time: Int, code_address: Int = code_start) -> Text {
  "42 (a) b (c) S 1 42 42 0 -1 4194304 57 0 0 0 0 0 0 0 20 0 1 0 {start_time} 180224 0 "
    + "18446744073709551615 {code_address} 134516743 4286581600 0 0 0 0 6 0 1 0 0 17 1 0 0 0 0 0\n"
}

// Two maps, as /proc/PID/maps would give them.
pub const one = "10000-11000 rw-p 0 00:00 0\n"
pub const other = "20000-21000 rw-p 0 00:00 0\n"

// Returns a disk with process 42, whose map is `one`.
pub fn machine() -> FakeDisk {
  var disk = FakeDisk.new()
  disk.files["/proc/42/stat"] = stat_text(start_time: 500).into_bytes()
  disk.files["/proc/42/maps"] = copy one.bytes
  disk
}
