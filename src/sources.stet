// Gets a map from wherever the user says that it is.
import cli
import io
import ./ages { Ages }
import ./maps { MemoryMap }
import ./process { Pid, Process, Sample }
import ./spans { Address }

// A map, and as much else as its source knows.
pub data Snapshot {
  map: MemoryMap = MemoryMap(),
  code_address: Address? = none,
  ages: Ages = Ages(),
}

// Moves on to the next sample, and returns whether its map is different.
pub fn Snapshot.advance(edit self, take sample: Sample) -> Bool {
  @code_address = sample.code_address
  if sample.map == @map {
    @ages.tick(sample.at)
    return false
  }

  @map = take sample.map
  @ages.observe(sample.at, @map)
  true
}

// A number is a process's id, and anything else is a file's name.
pub fn load(source: cli.File) -> Snapshot {
  if source.text().parse_digits(10) is some(number) and Pid.of(number) is some(pid) {
    sample = Process.find(pid).sample()
    return Snapshot { map: sample.map, code_address: sample.code_address }
  }

  Snapshot { map: maps.parse(io.read(source.path())) }
}
