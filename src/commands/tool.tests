// What the tests in this folder share. They run the real main on a simulated machine.
import server/scenarios { CommandResult, HostProcess, start_command, wait, write_file }
import ../fixtures { Few, stat_text }
import ../main
import ../maps { MemoryMap }
import ../spans { Span }

// A 32-bit converter with nearly 4 GiB free, which a tile and a plugin cut into three.
pub const converter = """
  08048000-08148000 r-xp 00000000 08:01 10   /opt/convert
  08148000-08200000 rw-p 00100000 08:01 10   /opt/convert
  08200000-10000000 rw-p 00000000 00:00 0    [heap]
  60000000-60010000 rw-p 00000000 00:00 0
  a0000000-a0008000 r-xp 00000000 08:01 11   /opt/lens.so
  a0008000-a0010000 rw-p 00008000 08:01 11   /opt/lens.so
  f7ffa000-f7ffd000 r-xp 00000000 00:00 0    [vdso]
  ff7e2000-ff803000 rw-p 00000000 00:00 0    [stack]

  """

pub const converter_totals = """
  Range:        3.99 GiB at 00010000-ff803000
  Free:         3.86 GiB in 5 gaps
  Largest gap:  1.37 GiB at a0010000-f7ffa000


  """

// Two images come and go, and leave a tile and a plugin. A third is merged with the tile.
pub const busy_session: Str = embed "../../examples/converter.session"

pub fn with_tool(scene: fn()) {
  scenarios.run(
    main.main,
    autostart: false,
    files: [
      ("saved", converter),
      ("/proc/42/maps", converter),
      ("/proc/42/stat", stat_text(start_time: 500)),
    ],
    scene,
  )
}

pub fn refusal(message: Str) -> CommandResult {
  CommandResult { exit_code: 2, stderr: "room: {message}\n" }
}

pub fn high_warning(end: Int) -> Text {
  "room: --range ends above {end.hex(8)}, and Linux may not give out those addresses\n"
}

pub fn no_stack_warning(file: Str) -> Text {
  "room: {file}: it has no [stack], so it may be cut short, and the answer wrong\n"
}

pub fn lost_start_warning(file: Str) -> Text {
  "room: {file}: its first sample has no [stack], so its start may be lost, and the answer wrong\n"
}

pub const hidden_program_warning =
  "room: Linux hid which file is the program, so mark it with --fixed\n"

pub const tile_line = "60000000-60010000 rw-p 00000000 00:00 0\n"

// Starts a watch that samples each minute, and adds the tile between the second and third samples.
pub fn start_watch(arguments: Str) -> HostProcess {
  write_file("/proc/42/maps", converter.replace(tile_line, ""))
  watcher = start_command("watch 42 --every 1m {arguments}")
  wait(90s)
  write_file("/proc/42/maps", converter)
  wait(2m)
  watcher
}

// Blanks out fractions of a second, which depend on how long the simulated machine takes.
pub fn to_seconds(text: Str) -> Text {
  var bytes = copy text.bytes
  for at in 4..bytes.size {
    if bytes[at] == 'Z' and bytes[at - 4] == '.' {
      for digit in at - 3..at { bytes[digit] = '_' }
    }
  }

  bytes.into_text() else panic("only digits were changed")
}

pub const watch_report = """
  sample  time                      mappings         free  largest gap  buffers
       1  2027-03-01T09:00:00.___Z         7     3.86 GiB     2.25 GiB  fit at 10000000-70000000
       3  2027-03-01T09:02:00.___Z         8     3.86 GiB     1.37 GiB  don't fit

  Sample:       4, at 2027-03-01T09:03:00.___Z

  """
  + converter_totals
  + """
    Removing 1 mapping would open 2.37 GiB at 60010000-f7ffa000.
    Removing 2 mappings would open 3.62 GiB at 10000000-f7ffa000.

    In the way of 3.62 GiB:

    """
  + "  60000000-60010000  64 KiB  (anonymous)   appeared between 2027-03-01T09:01:00.___Z and "
  + "2027-03-01T09:02:00.___Z (sample 3)\n"
  + "  a0000000-a0010000  64 KiB  /opt/lens.so  already there at 2027-03-01T09:00:00.___Z "
  + "(sample 1)\n"

pub type Ending = enough_samples | interrupted | process_ends | id_is_reused

// Each sample has the converter's map, with the tile at one of a few places.
pub fn map_with_tile(place: Few) -> Text {
  start = 0x20000000 + place * 0x10000000
  converter.replace("60000000-60010000", "{Span { start, end: start + 0x10000 }}")
}

// Gives each of these maps to one sample of a watch that takes one a minute.
pub fn pass_samples(tiles: [Few]) {
  for tile in tiles {
    write_file("/proc/42/maps", map_with_tile(tile))
    wait(1m)
  }
}

// Returns a map file, with a stack far above so that it's never empty.
pub fn text_of(map: MemoryMap) -> Text {
  lines = map.mappings.map(m => {
    "{m.span} {m.access} 0 {m.file?.device else "00:00"} {m.file?.inode else 0} {m.name}\n"
  })

  lines.join("") + "bffdf000-c0000000 rw-p 0 00:00 0 [stack]\n"
}

pub fn usual_range(map: MemoryMap) -> Span {
  Span { start: 0x10000, end: map.mappings[map.mappings.size - 1].span.end }
}

// Leaves out the lines and the dates that only a recording can give, or only a map file.
pub fn undated(output: Str) -> List<Text> {
  output.lines()
    .filter(line => not ["Sample:", "Passing:", "One map"].any(start => line.starts_with(start)))
    .map(line => "{line.cut_text("  appeared").0.cut_text("  already").0.trim_end()}")
}
