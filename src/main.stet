// The command line, and the exit codes.
import cli
import io
import system
import ./fit { Alignment, Request }
import ./layout { Layout }
import ./maps { MemoryMap }
import ./report
import ./sizes { SizeArgument, page_size }
import ./sources
import ./spans { Span }

// Explains why a large allocation may fail in a process that has plenty of memory free.
//
// A SOURCE is a process's id, or a file that holds a copy of /proc/PID/maps.
data Room {
  range: Span?,                   // the addresses to look at, in hexadecimal
  align: SizeArgument?,           // start each buffer at a multiple of this (default: 4K)
  steps: Size = fit.usual_steps,  // how long to search for a way to fit the buffers
  command: Command,
}
  where Alignment.of(align?.bytes else page_size) is not none,
    "--align must be a power of two, and at least 4K"

type Command =
  | map(source: cli.File)                  // list the mappings and the gaps
  | fit(source: cli.File, sizes: Buffers)  // test whether buffers of these sizes would all fit

type Buffers = List<SizeArgument> where it.size > 0

Room is cli.Cli {
  range as "--range START-END"
  align as "--align SIZE"
  command as "COMMAND"
}

fn Room.request(self, buffers: [SizeArgument]) -> Request {
  Request {
    sizes: buffers.map(buffer => buffer.bytes),
    alignment: @align?.bytes else page_size,
    max_steps: @steps,
  }
}

data NoRange {}

NoRange is Shown {
  fn text(self) -> Text {
    "the map has no mappings to take a range from, so give --range"
  }
}

fn Room.range_for(self, map: MemoryMap) -> Span {
  @range else layout.default_range(map) else fail NoRange {}
}

fn show_map(room: Room, map: MemoryMap) -> u8 {
  io.write_stdout(report.regions(map, Layout.of(map, room.range_for(map))))
  0
}

fn show_fit(room: Room, map: MemoryMap, request: Request) -> u8 {
  range = room.range_for(map)
  verdict = fit.decide(map, range, request)
  io.write_stdout(report.verdict(verdict, request, Layout.of(map, range)))
  match verdict {
    :fits(_) => 0
    :no_room(_) => 1
    :undecided => 3
  }
}

fn run(room: Room) -> u8 {
  match room.command {
    :map(source) => show_map(room, sources.load(source).map)
    :fit(source, buffers) => show_fit(room, sources.load(source).map, room.request(buffers))
  }
}

fn main() -> u8 {
  room = cli.read<Room>("room") catch e { return cli.report(e) }
  run(room) catch e { io.report(2, "room: {system.unquoted_line("{e}")}") }
}
