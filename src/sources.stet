// Gets a map from wherever the user says that it is.
import cli
import io
import ./maps { MemoryMap }
import ./process { Pid, Process }
import ./spans { Address }

// A map, and as much else as its source knows.
pub data Snapshot { map: MemoryMap, code_address: Address? = none }

// A number is a process's id, and anything else is a file's name.
pub fn load(source: cli.File) -> Snapshot {
  if source.text().parse_digits(10) is some(number) and Pid.of(number) is some(pid) {
    sample = Process.find(pid).sample()
    return Snapshot { map: sample.map, code_address: sample.code_address }
  }

  Snapshot { map: maps.parse(io.read(source.path())) }
}
