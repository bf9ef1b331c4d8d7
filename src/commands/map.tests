// `room map`, and what holds of any command's output.
import server/scenarios { CommandResult, run_command, start_command, write_file }
import ./tool { with_tool }

test "map lists the mappings and the gaps" with scenarios {
  with_tool(() => {
    expect run_command("map saved") == CommandResult {
      stdout: """
        00010000-08048000   128.21 MiB  gap
        08048000-08148000        1 MiB  r-xp  /opt/convert
        08148000-08200000      736 KiB  rw-p  /opt/convert
        08200000-10000000      126 MiB  rw-p  [heap]
        10000000-60000000     1.25 GiB  gap
        60000000-60010000       64 KiB  rw-p  (anonymous)
        60010000-a0000000  1023.93 MiB  gap
        a0000000-a0008000       32 KiB  r-xp  /opt/lens.so
        a0008000-a0010000       32 KiB  rw-p  /opt/lens.so
        a0010000-f7ffa000     1.37 GiB  gap
        f7ffa000-f7ffd000       12 KiB  r-xp  [vdso]
        f7ffd000-ff6e2000   118.89 MiB  gap
        ff6e2000-ff7e2000        1 MiB  ----  (kept clear for the stack)
        ff7e2000-ff803000      132 KiB  rw-p  [stack]

        Range:        3.99 GiB at 00010000-ff803000
        Free:         3.86 GiB in 5 gaps
        Largest gap:  1.37 GiB at a0010000-f7ffa000

        """,
    }
  })
}

test "map keeps to the stated range" with scenarios {
  with_tool(() => {
    expect run_command("map saved --range 60008000-70000000") == CommandResult {
      stdout: """
        60008000-60010000      32 KiB  rw-p  (anonymous)
        60010000-70000000  255.93 MiB  gap

        Range:        255.96 MiB at 60008000-70000000
        Free:         255.93 MiB in 1 gap
        Largest gap:  255.93 MiB at 60010000-70000000

        """,
    }
  })
}

test "the stack's guard stops at a mapping that's in it" with scenarios {
  with_tool(() => {
    write_file(
      "m",
      """
        08048000-08148000 r-xp 00000000 08:01 10   /opt/convert
        08148000-10000000 rw-p 00000000 00:00 0   [heap]
        bff00000-bff10000 rw-p 00000000 00:00 0
        bffdf000-c0000000 rw-p 00000000 00:00 0   [stack]

        """,
    )

    expect run_command("map m --range bfe00000-c0000000") == CommandResult {
      stdout: """
        bfe00000-bff00000    1 MiB  gap
        bff00000-bff10000   64 KiB  rw-p  (anonymous)
        bff10000-bffdf000  828 KiB  ----  (kept clear for the stack)
        bffdf000-c0000000  132 KiB  rw-p  [stack]

        Range:        2 MiB at bfe00000-c0000000
        Free:         1 MiB in 1 gap
        Largest gap:  1 MiB at bfe00000-bff00000

        """,
    }
  })
}

test "a name can't send escapes to the terminal" with scenarios {
  with_tool(() => {
    write_file("odd", "10000-20000 r--p 0 08:01 5 /tmp/\u{1b}[2J\n")
    expect run_command("map odd").stdout.contains("/tmp/\u{fffd}[2J")
  })
}

test "a reader that goes away ends the program quietly" with scenarios {
  with_tool(() => {
    mapper = start_command("map saved")
    mapper.close_output()
    expect mapper.wait_for_exit(1m) == 141 and mapper.stderr() == ""
  })
}
