import tasks
import ./fixtures { Few, machine, one, other, stat_text }

const status = stat_text(start_time: 500)

with Fs, Disk, FileInfo, FileControl = machine()

// Sets what the next attempt reads. Later ones read what's on the disk.
fn queue_attempt(first: Str, second: Str, stat: Str = status) {
  for text in [stat, first, second, stat, stat] { Fs.read.answer_next(:ok(copy text.bytes)) }
}

test "a sample has the map, the address of the code, and a time between the two reads" {
  process = Process.find(42)
  at = Clock.now() + 4ms  // The stat file and the map take 2 ms each to read from the fake disk.
  expect process.sample() == Sample { at, map: maps.parse(one), code_address: 0x08048000 }
}

test "a map that's caught changing is read again" {
  process = Process.find(42)
  queue_attempt(other, one + other)
  queue_attempt(other, "")
  expect process.sample().map == maps.parse(one)
}

test "a map that's torn in the same way twice is read again" {
  process = Process.find(42)
  queue_attempt(other + other, other + other)
  expect process.sample().map == maps.parse(one)
}

test "a process that's between two programs is read again" {
  process = Process.find(42)
  queue_attempt(other, other, stat_text(start_time: 500, code_address: 0))
  expect process.sample().map == maps.parse(one)
}

test "a map isn't given the code address of the program that replaced it" {
  process = Process.find(42)
  delay = 1ms * each(0..10)
  (sample, _) = tasks.all(
    () => process.sample(),
    () => {
      _ = tasks.sleep(delay)
      Fs.files["/proc/42/maps"] = copy other.bytes
      Fs.files["/proc/42/stat"] = stat_text(start_time: 500, code_address: 0x20000).into_bytes()
    },
  )

  expect sample.map == maps.parse(if sample.code_address == 0x20000 { other } else { one })
}

test "a map that never holds still isn't used" {
  process = Process.find(42)
  for _ in 0..max_attempts { queue_attempt(one, other) }
  expect process.sample() fails Error { reason: :kept_changing, .. }
  expect process.sample().map == maps.parse(one)
}

test "a process that has ended is gone, even if its id is in use again" {
  process = Process.find(42)
  match each(0..3) {
    0 => Fs.files["/proc/42/maps"] = []  // Its parent hasn't waited for it yet.
    1 => Fs.files["/proc/42/stat"] = stat_text(start_time: 501).into_bytes()
    else => Fs.files.clear()
  }

  expect process.sample() fails Error { reason: :gone, .. }
}

test "a process is gone if its id has passed to one that may not be read" {
  process = Process.find(42)
  Fs.files["/proc/42/stat"] = stat_text(start_time: 501).into_bytes()
  Fs.denied = ["/proc/42/maps"]
  expect process.sample() fails Error { reason: :gone, .. }
}

test "a process that ends in the middle of a read is gone" {
  process = Process.find(42)
  Fs.files.clear()
  for _ in 0..each(0..3) { Fs.read.answer_next(:ok(copy status.bytes)) }
  Fs.read.answer_next(:failed(:other))
  expect process.sample() fails Error { reason: :gone, .. }
}

test "a process that may not be read isn't taken for gone" {
  Fs.denied = ["/proc/42/maps"]
  expect Process.find(42).sample() fails io.Error { reason: :denied, .. }
}

test "a stat file that's cut short is refused" {
  Fs.files["/proc/42/stat"] = copy "42 (convert) S 1".bytes
  expect Process.find(42) fails Error { reason: :odd_status, .. }
}

// What /proc shows of process 42. Its first thread has the process's own id, and stays listed with
// an empty map once it has ended.
data Model {
  threads: List<Int> = [42],
  next_id: Int = 43,
  code_address: Int = 0x08048000,
  is_loading: Bool = false,  // The program isn't all mapped yet, and has no code address.
}

// Each program is at an address of its own, so a sample shows which one it's of.
fn program_at(address: Int) -> Text {
  "{address.hex(8)}-{(address + 0x1000).hex(8)} r-xp 0 08:01 7 /opt/convert\n"
}

type Event = thread_starts | oldest_thread_ends | newest_thread_ends | another_program_starts
type Ending = not_waited_for | waited_for | id_is_reused | id_goes_to_a_stranger

fn Model.apply(edit self, event: Event) {
  @is_loading = event is :another_program_starts
  match event {
    :thread_starts => {
      @threads.push(@next_id)
      @next_id += 1
    }
    :oldest_thread_ends => if @threads.size > 1 { _ = @threads.remove(0) }
    :newest_thread_ends => if @threads.size > 1 { _ = @threads.pop() }
    :another_program_starts => {
      @threads = [42]
      @code_address += 0x1000
    }
  }
}

fn Model.show(self, start_time: Int = 500) {
  Fs.files.clear()
  @show_thread("/proc/42", 42, start_time)
  for id in @threads + [42] { @show_thread("/proc/42/task/{id}", id, start_time + id - 42) }
}

fn Model.show_thread(self, folder: Str, id: Int, start_time: Int) {
  (map, code_address): (Text, Int) = if not @threads.has(id) {
    ("", 0)
  } else if @is_loading {
    (other, 0)
  } else {
    (program_at(@code_address), @code_address)
  }

  Fs.files["{folder}/maps"] = copy map.bytes
  Fs.files["{folder}/stat"] = stat_text(start_time, code_address).into_bytes()
}

// Lets each event happen after its number of milliseconds, which may be in the middle of a sample.
fn live_through(events: [(Few, Event)]) {
  var model = Model {}
  for (delay, event) in events {
    _ = tasks.sleep(1ms * delay)
    model.apply(event)
    model.show()
  }

  Model { ..model, is_loading: false }.show()
}

fn end_as(ending: Ending) {
  match ending {
    :not_waited_for => Model { threads: [] }.show()
    :waited_for => Fs.files.clear()
    :id_is_reused | :id_goes_to_a_stranger => Model {}.show(start_time: 900)
  }

  if ending is :id_goes_to_a_stranger { Fs.denied = ["/proc/42/maps", "/proc/42/task/42/maps"] }
}

test "a process gives true samples for as long as it has a thread, and then is gone" (
  events: List<(Few, Event)>,
  ending: Ending,
) {
  Model {}.show()
  process = Process.find(42)
  _ = tasks.all(
    () => for _ in 0..=events.size {
      sample = process.sample()
      expect sample.map == maps.parse(program_at(sample.code_address))
    },
    () => live_through(events.first_items(30)),
  )

  end_as(ending)
  expect process.sample() fails Error { reason: :gone, .. }
}
