// `room blockers`, and the mappings that are fixed.
import server/scenarios { CommandResult, run_command, write_file }
import ../fixtures { stat_text }
import ./tool { converter_totals, hidden_program_warning, with_tool }

test "blockers names the mappings that cut the space up" with scenarios {
  with_tool(() => {
    expect run_command("blockers 42") == CommandResult {
      stdout: converter_totals + """
        Removing 1 mapping would open 2.37 GiB at 60010000-f7ffa000.
        Removing 2 mappings would open 3.62 GiB at 10000000-f7ffa000.

        In the way of 3.62 GiB:
          60000000-60010000  64 KiB  (anonymous)
          a0000000-a0010000  64 KiB  /opt/lens.so
        One map can't say when they appeared, but `room watch` can.

        """,
    }

    expect run_command("fit 42 1.5G -n 1").stdout.ends_with("""
      short.

      Removing 1 mapping would open 2.37 GiB at 60010000-f7ffa000.

      In the way of 2.37 GiB:
        a0000000-a0010000  64 KiB  /opt/lens.so
      One map can't say when they appeared, but `room watch` can.

      """)
  })
}

test "blockers leaves out a mapping that's marked as fixed" with scenarios {
  with_tool(() => {
    for mark in ["lens", "0xa0009000", "a0000000-a0010000"] {
      expect run_command("blockers 42 --fixed {mark}") == CommandResult {
        stdout: converter_totals + """
          Removing 1 mapping would open 2.25 GiB at 10000000-a0000000.

          In the way of 2.25 GiB:
            60000000-60010000  64 KiB  (anonymous)
          One map can't say when they appeared, but `room watch` can.

          """,
      }
    }

    expect run_command("blockers 42 --fixed-over 60K").stdout
      == converter_totals
        + "Removing up to 3 mappings would open no larger stretch, unless fixed ones went too.\n"
  })
}

test "a running program's own file is fixed, but a copy of a map can't say which that is"
    with scenarios {
  with_tool(() => {
    expect not run_command("blockers 42 --range 10000-10000000").stdout.contains("/opt/convert")
    expect run_command("blockers saved --range 10000-10000000").stdout.contains("/opt/convert")
  })
}

test "a mark that matches nothing gets a warning" with scenarios {
  with_tool(() => {
    run = run_command("blockers 42 --fixed lense")
    expect run.exit_code == 0 and run.stderr == "room: --fixed lense matches no mapping\n"
  })
}

test "a program whose code address is hidden isn't suggested without a warning" with scenarios {
  with_tool(() => {
    write_file("/proc/42/stat", stat_text(start_time: 500, code_address: 1))
    expect run_command("blockers 42 --range 10000-10000000").stderr == hidden_program_warning
  })
}

test "no command suggests a running program's file without a warning" with scenarios {
  is_hidden = each(false, true)
  with_tool(() => {
    code_address = if is_hidden { 1 } else { 0x08048000 }
    write_file("/proc/42/stat", stat_text(start_time: 500, code_address))
    for command in [
      "watch 42 --samples 2 -o session",
      "history session",
      "blockers session",
      "blockers 42",
      "fit 42 128M --align 16M",
    ] {
      run = run_command("{command} --range 10000-10000000")
      expect run.stdout.contains("/opt/convert") == is_hidden
      expect run.stderr == if is_hidden { hidden_program_warning } else { "" }
    }
  })
}
