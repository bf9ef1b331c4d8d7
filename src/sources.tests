import system { FakeEnv }
import ./fixtures { machine, one, other }

with Fs, Disk, FileInfo, FileControl = machine()

data Operand { source: cli.File }

Operand is cli.Cli { source as "SOURCE" }

// Loads the live file, whose first reads give these texts. Later ones give what's on the disk.
fn load_after(texts: [Str]) -> MemoryMap {
  for text in texts { Fs.read.answer_next(:ok(copy text.bytes)) }
  with Env = FakeEnv { arguments: ["/proc/42/maps"], trusts_arguments: true } {
    load(cli.given<Operand>().source, none).map
  }
}

test "a file that's caught changing is read again" {
  expect load_after([other, other, one + other, other, ""]) == maps.parse(one)
}

test "a file that's torn in the same way twice is read again" {
  expect load_after([other + one, other + one, other + one]) == maps.parse(one)
}

test "a file that was saved torn is refused" {
  Fs.files["/proc/42/maps"] = (other + one).into_bytes()
  expect load_after([]) fails Unusable {
    problem: "line 2: this mapping isn't above the last, so the map was changing as it was read",
    ..,
  }
}

test "a file that never holds still isn't used" {
  expect load_after(
    List.filled_by(1 + 2 * steady.max_attempts, i => [one, other][i % 2])
  ) fails Unusable { problem: "it changed every time that it was read", .. }
}
