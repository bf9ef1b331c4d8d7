import cli
import io
import ./maps

// Lists the mappings in a copy of /proc/PID/maps.
data Options { file: cli.File }

Options is cli.Cli { file as "--file FILE" }

fn main() -> u8 {
  options = cli.read<Options>("room") catch e { return cli.report(e) }
  map = maps.parse(io.read(options.file.path())) catch e { return io.report(2, "room: {e}") }
  for mapping in map.mappings { Console.print("{mapping.span}") }
  0
}
