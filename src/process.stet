// Takes samples of a running process's memory map, through /proc.
import io
import ./maps { MemoryMap }
import ./spans { Address }
import ./steady { max_attempts }

pub type Pid = Int where it > 0

pub data Sample {
  at: Moment,
  map: MemoryMap,
  code_address: Address,  // This is in the program's own code, so it tells which file that is.
}

// Linux gives this as the code address to a user who may read the map, but not trace the process.
pub const hidden_code_address = 1

// An id can be reused, so it takes the start time too to name one process.
pub type Process { pub readonly pid: Pid, start_time: u64 }

pub data Error { pid: Pid, reason: Reason }

pub table Reason | message: Str {
  gone           | "isn't running, or has no memory of its own"
  kept_changing  | "changed its map every time that it was read"
  odd_status     | "has a stat file that can't be understood"
}

pub Error is Shown {
  fn text(self) -> Text { "process {@pid} {@reason.message}" }
}

pub fn Process.find(pid: Pid) -> Process {
  status = read_status(pid, "/proc/{pid}") else fail Error { pid, reason: :gone }
  Process { pid, start_time: status.start_time }
}

type Attempt = taken(Sample) | changing | no_memory

pub fn Process.sample(self) -> Sample {
  // The sample's map is parsed from a text that two reads in a row agreed on.
  claim if succeeds {
    last steady.read_twice(_) returned agreed
      and agreed is some((_, text))
      and last maps.parse(parsed) returned map
      and parsed == text
      and map == result.map
  }

  var reason = Reason.gone
  for _ in 0..max_attempts {
    attempt = @try_each_thread() catch e {
      @check_is_same()  // The failure may be about another process, which has taken the id.
      fail e
    }

    // This comes after the map, to show that the process lasted until the map was read.
    @check_is_same()
    reason = match take attempt {
      :taken(sample) => return sample
      :changing => :kept_changing
      :no_memory => :gone  // Unless it lasts, this may only be one thread handing over to another.
    }

    steady.pause()
  }

  fail Error { pid: @pid, reason }
}

fn Process.check_is_same(self) {
  if Process.find(@pid) != self { fail Error { pid: @pid, reason: :gone } }
}

// /proc/PID shows the map as the first thread has it, so it's empty once that thread has ended.
fn Process.try_each_thread(self) -> Attempt {
  first = @try_thread("/proc/{@pid}")
  if first is not :no_memory { return first }

  threads = io.list_names("/proc/{@pid}/task") catch e {
    if has_ended("/proc/{@pid}", e) { return :no_memory }
    fail e
  }

  for thread in threads {
    attempt = @try_thread("/proc/{@pid}/task/{thread}")
    if attempt is not :no_memory { return attempt }
  }

  :no_memory
}

fn Process.try_thread(self, folder: Path) -> Attempt {
  before = read_status(@pid, folder) else return :no_memory
  reading = steady.read_twice("{folder}/maps") catch e {
    if has_ended(folder, e) { return :no_memory }
    fail e
  }

  status = read_status(@pid, folder) else return :no_memory
  (at, text) = reading else return :changing
  if text.is_empty() { return :no_memory }

  // The code address has to be this map's, so no other program may have started meanwhile. There's
  // no address at all while one is starting, or while the process is ending.
  if status != before or status.code_address == 0 { return :changing }

  // Two reads could be torn in the same way, and then mappings may overlap.
  map = maps.parse(text) catch maps.ParseError { problem: :out_of_order, .. } { return :changing }
  :taken(Sample { at, map, code_address: status.code_address })
}

data Status { start_time: u64, code_address: Address }

// Returns none if the thread that has this folder has ended.
fn read_status(pid: Pid, folder: Path) -> Status? {
  text = io.read("{folder}/stat") catch e {
    if has_ended(folder, e) { return none }
    fail e
  }

  parse_status(text) else fail Error { pid, reason: :odd_status }
}

// A thread that ends between the open and the read gives an error other than "missing".
fn has_ended(folder: Path, error: io.Error) -> Bool {
  error.reason is :missing or not io.exists("{folder}/stat")
}

// Reads fields 22 and 26 of /proc/PID/stat. Field 2 is a name in parentheses, which may hold spaces
// and parentheses itself.
fn parse_status(text: [u8]) -> Status? {
  (_, after_name) = text.cut_last(')')
  from_third = (try after_name).words().list()
  start_time = try (try from_third.get(22 - 3)).to_u64()
  code_address = try Address.of(try (try from_third.get(26 - 3)).to_int())
  Status { start_time, code_address }
}
