// Takes samples of a running process's memory map, through /proc.
import io
import ./maps { MemoryMap }
import ./spans { Address }
import ./steady { max_attempts }

pub type Pid = Int where it > 0

pub data Sample {
  at: Moment,
  map: MemoryMap,
  code_address: Address,  // This is in the program's own code, so it tells which file that is.
}

// An id can be reused, so it takes the start time too to name one process.
pub type Process { pub readonly pid: Pid, start_time: u64 }

pub data Error { pid: Pid, reason: Reason }

pub table Reason | message: Str {
  gone           | "isn't running, or has no memory of its own"
  kept_changing  | "changed its map every time that it was read"
  odd_status     | "has a stat file that can't be understood"
}

pub Error is Shown {
  fn text(self) -> Text { "process {@pid} {@reason.message}" }
}

pub fn Process.find(pid: Pid) -> Process {
  Process { pid, start_time: read_status(pid).start_time }
}

pub fn Process.sample(self) -> Sample {
  // The sample's map is parsed from a text that two reads in a row agreed on.
  claim if succeeds {
    last steady.read_twice(_) returned agreed
      and agreed is some((_, text))
      and last maps.parse(parsed) returned map
      and parsed == text
      and map == result.map
  }

  for _ in 0..max_attempts {
    reading = steady.read_twice("/proc/{@pid}/maps") catch e { fail_read(@pid, e) }
    if reading is some((at, text)) {
      // This comes after the map, to show that the process lasted until the map was read.
      Status { start_time, code_address } = read_status(@pid)
      if start_time != @start_time or text.is_empty() { fail Error { pid: @pid, reason: :gone } }

      // Two reads could be torn in the same way, and then mappings may overlap.
      map = some(maps.parse(text)) catch maps.ParseError { problem: :out_of_order, .. } { none }

      // A process has no code address while it's ending, or starting another program.
      if map is some(whole) and code_address != 0 { return Sample { at, map: whole, code_address } }
    }

    steady.pause()
  }

  fail Error { pid: @pid, reason: :kept_changing }
}

data Status { start_time: u64, code_address: Address }

fn read_status(pid: Pid) -> Status {
  text = io.read("/proc/{pid}/stat") catch e { fail_read(pid, e) }
  parse_status(text) else fail Error { pid, reason: :odd_status }
}

// A process that ends between the open and the read gives an error other than "missing".
fn fail_read(pid: Pid, error: io.Error) -> never {
  if error.reason is :missing or not io.exists("/proc/{pid}/stat") {
    fail Error { pid, reason: :gone }
  }

  fail error
}

// Reads fields 22 and 26 of /proc/PID/stat. Field 2 is a name in parentheses, which may hold spaces
// and parentheses itself.
fn parse_status(text: [u8]) -> Status? {
  (_, after_name) = text.cut_last(')')
  from_third = (try after_name).words().list()
  start_time = try (try from_third.get(22 - 3)).to_u64()
  code_address = try Address.of(try (try from_third.get(26 - 3)).to_int())
  Status { start_time, code_address }
}
