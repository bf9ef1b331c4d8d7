// The command line, and the exit codes.
import cli
import io
import system
import ./layout { Layout }
import ./report
import ./sources
import ./spans { Span }

// Explains why a large allocation may fail in a process that has plenty of memory free.
//
// A SOURCE is a process's id, or a file that holds a copy of /proc/PID/maps.
data Room {
  range: Span?,  // the addresses to look at, in hexadecimal
  command: Command,
}

type Command =
  | map(source: cli.File)  // list the mappings and the gaps

Room is cli.Cli { range as "--range START-END", command as "COMMAND" }

data NoRange {}

NoRange is Shown {
  fn text(self) -> Text {
    "the map has no mappings to take a range from, so give --range"
  }
}

fn run(room: Room) -> u8 {
  match room.command {
    :map(source) => {
      map = sources.load(source).map
      range = room.range else layout.default_range(map) else fail NoRange {}
      io.write_stdout(report.regions(map, Layout.of(map, range)))
      0
    }
  }
}

fn main() -> u8 {
  room = cli.read<Room>("room") catch e { return cli.report(e) }
  run(room) catch e { io.report(2, "room: {system.unquoted_line("{e}")}") }
}
