import system { FakeDisk }
import ./fixtures { stat_text }

const one = "10000-11000 rw-p 0 00:00 0\n"
const other = "20000-21000 rw-p 0 00:00 0\n"

fn machine() -> FakeDisk {
  var disk = FakeDisk.new()
  disk.files["/proc/42/stat"] = stat_text(start_time: 500).into_bytes()
  disk.files["/proc/42/maps"] = copy one.bytes
  disk
}

with Fs, Disk, FileInfo, FileControl = machine()

// Sets what the next reads give. Later ones give what's on the disk.
fn queue_reads(texts: [Str]) {
  for text in texts { Fs.read.answer_next(:ok(copy text.bytes)) }
}

test "a sample has the map, the address of the code, and a time between the two reads" {
  process = Process.find(42)
  at = Clock.now() + 2ms  // A read of the fake disk takes that long.
  expect process.sample() == Sample { at, map: maps.parse(one), code_address: 0x08048000 }
}

test "a map that's caught changing is read again" {
  process = Process.find(42)
  queue_reads([other, one + other, other, ""])
  expect process.sample().map == maps.parse(one)
}

test "a map that's torn in the same way twice is read again" {
  process = Process.find(42)
  queue_reads([other + other, other + other, stat_text(start_time: 500)])
  expect process.sample().map == maps.parse(one)
}

test "a process that's between two programs is read again" {
  process = Process.find(42)
  queue_reads([other, other, stat_text(start_time: 500).replace("134512640", "0")])
  expect process.sample().map == maps.parse(one)
}

test "a map that never holds still isn't used" {
  process = Process.find(42)
  for _ in 0..max_attempts { queue_reads([one, other]) }
  expect process.sample() fails Error { reason: :kept_changing, .. }
  expect process.sample().map == maps.parse(one)
}

test "a process that has ended is gone, even if its id is in use again" {
  process = Process.find(42)
  match each(0..3) {
    0 => Fs.files["/proc/42/maps"] = []  // Its parent hasn't waited for it yet.
    1 => Fs.files["/proc/42/stat"] = stat_text(start_time: 501).into_bytes()
    else => Fs.files.clear()
  }

  expect process.sample() fails Error { reason: :gone, .. }
}

test "a process is gone if its id has passed to one that may not be read" {
  process = Process.find(42)
  Fs.files["/proc/42/stat"] = stat_text(start_time: 501).into_bytes()
  Fs.denied = ["/proc/42/maps"]
  expect process.sample() fails Error { reason: :gone, .. }
}

test "a process that ends in the middle of a read is gone" {
  process = Process.find(42)
  Fs.files.clear()
  Fs.read.answer_next(:failed(:other))
  expect process.sample() fails Error { reason: :gone, .. }
}

test "a process that may not be read isn't taken for gone" {
  Fs.denied = ["/proc/42/maps"]
  expect Process.find(42).sample() fails io.Error { reason: :denied, .. }
}

test "a stat file that's cut short is refused" {
  Fs.files["/proc/42/stat"] = copy "42 (convert) S 1".bytes
  expect Process.find(42) fails Error { reason: :odd_status, .. }
}
