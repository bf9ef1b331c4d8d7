// These tests run the real main on a simulated machine.
import server/scenarios { CommandResult, run_command, write_file }
import ./fixtures { stat_text }

// A 32-bit converter with nearly 4 GiB free, which a tile and a plugin cut into three.
const converter = """
  08048000-08148000 r-xp 00000000 08:01 10   /opt/convert
  08148000-08200000 rw-p 00100000 08:01 10   /opt/convert
  08200000-10000000 rw-p 00000000 00:00 0    [heap]
  60000000-60010000 rw-p 00000000 00:00 0
  a0000000-a0008000 r-xp 00000000 08:01 11   /opt/lens.so
  a0008000-a0010000 rw-p 00008000 08:01 11   /opt/lens.so
  f7ffa000-f7ffd000 r-xp 00000000 00:00 0    [vdso]
  ff7e2000-ff803000 rw-p 00000000 00:00 0    [stack]

  """

fn with_tool(scene: fn()) {
  scenarios.run(
    main,
    autostart: false,
    files: [
      ("saved", converter),
      ("/proc/42/maps", converter),
      ("/proc/42/stat", stat_text(start_time: 500)),
    ],
    scene,
  )
}

fn refusal(message: Str) -> CommandResult {
  CommandResult { exit_code: 2, stderr: "room: {message}\n" }
}

test "map lists the mappings and the gaps" with scenarios {
  with_tool(() => {
    expect run_command("map saved") == CommandResult {
      stdout: """
        00010000-08048000   128.21 MiB  gap
        08048000-08148000        1 MiB  r-xp  /opt/convert
        08148000-08200000      736 KiB  rw-p  /opt/convert
        08200000-10000000      126 MiB  rw-p  [heap]
        10000000-60000000     1.25 GiB  gap
        60000000-60010000       64 KiB  rw-p  (anonymous)
        60010000-a0000000  1023.93 MiB  gap
        a0000000-a0008000       32 KiB  r-xp  /opt/lens.so
        a0008000-a0010000       32 KiB  rw-p  /opt/lens.so
        a0010000-f7ffa000     1.37 GiB  gap
        f7ffa000-f7ffd000       12 KiB  r-xp  [vdso]
        f7ffd000-ff6e2000   118.89 MiB  gap
        ff6e2000-ff7e2000        1 MiB  ----  (kept clear for the stack)
        ff7e2000-ff803000      132 KiB  rw-p  [stack]

        Range:        3.99 GiB at 00010000-ff803000
        Free:         3.86 GiB in 5 gaps
        Largest gap:  1.37 GiB at a0010000-f7ffa000

        """,
    }
  })
}

test "map keeps to the stated range" with scenarios {
  with_tool(() => {
    expect run_command("map saved --range 60008000-70000000") == CommandResult {
      stdout: """
        60008000-60010000      32 KiB  rw-p  (anonymous)
        60010000-70000000  255.93 MiB  gap

        Range:        255.96 MiB at 60008000-70000000
        Free:         255.93 MiB in 1 gap
        Largest gap:  255.93 MiB at 60010000-70000000

        """,
    }
  })
}

test "a number is a running process" with scenarios {
  with_tool(() => {
    expect run_command("map 42") == run_command("map saved")
    expect run_command("map 43") == refusal("process 43 isn't running, or has no memory of its own")
  })
}

test "a source or a range that can't be used is refused" with scenarios {
  with_tool(() => {
    write_file("empty", "")
    write_file("letter", "Dear Ann,\n")
    expect run_command("map lost") == refusal(`"lost": no such file or folder`)
    expect run_command("map letter") == refusal("line 1: expected a line of /proc/PID/maps")
    expect run_command("map empty")
      == refusal("the map has no mappings to take a range from, so give --range")
    expect run_command("map saved --range 9-1").exit_code == 2
  })
}

test "a name can't send escapes to the terminal" with scenarios {
  with_tool(() => {
    write_file("odd", "10000-20000 r--p 0 08:01 5 /tmp/\u{1b}[2J\n")
    expect run_command("map odd").stdout.contains("/tmp/\u{fffd}[2J")
  })
}
