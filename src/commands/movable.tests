// --movable, in each command.
import server/scenarios { CommandResult, read_file, run_command, start_command, wait, write_file }
import ../fixtures { Few, Piece, page }
import ../model
import ../samples { Step, anonymous, converter_at, of_file, recording_of, samples_of }
import ./tool { busy_session, pass_samples, text_of, to_seconds, undated, usual_range, with_tool }

// A converter with two plug-ins, a tile and a system library.
const with_plugins = """
  08048000-08148000 r-xp 00000000 08:01 10   /opt/convert
  08200000-10000000 rw-p 00000000 00:00 0   [heap]
  40000000-40008000 r-xp 00000000 08:01 12   /opt/plugins/raw.so
  40008000-40010000 rw-p 00000000 08:01 12   /opt/plugins/raw.so
  60000000-60010000 rw-p 00000000 00:00 0
  a0000000-a0008000 r-xp 00000000 08:01 11   /opt/plugins/lens.so
  a0008000-a0010000 rw-p 00000000 08:01 11   /opt/plugins/lens.so
  c0000000-c0200000 r-xp 00000000 08:01 13   /lib/libc.so.6
  f7ffa000-f7ffd000 r-xp 00000000 00:00 0   [vdso]
  ff7e2000-ff803000 rw-p 00000000 00:00 0   [stack]

  """

const plugins_totals = """
  Range:        3.99 GiB at 00010000-ff803000
  Free:         3.86 GiB in 8 gaps
  Largest gap:  1023.93 MiB at 60010000-a0000000


  """

test "with --movable, the advice chooses among the mappings that are marked" with scenarios {
  with_tool(() => {
    write_file("m", with_plugins)
    expect run_command("blockers m --movable plugins") == CommandResult {
      stdout: plugins_totals + """
        Removing 1 mapping would open 1.49 GiB at 60010000-c0000000.

        In the way of 1.49 GiB:
          a0000000-a0010000  64 KiB  /opt/plugins/lens.so
        One map can't say when they appeared, but `room watch` can.

        """,
    }

    expect run_command("fit m 2G --movable plugins --movable 0x60000000") == CommandResult {
      exit_code: 1,
      stdout: plugins_totals + """
        The buffers don't fit.
        3.86 GiB is free, but one needs 2 GiB in one piece, and the largest gap is 1 GiB short.

        Removing 1 mapping would open 1.49 GiB at 40010000-a0000000.
        Removing 2 mappings would open 2.25 GiB at 10000000-a0000000.
        Removing 3 mappings would open 2.75 GiB at 10000000-c0000000.

        In the way of 2.75 GiB:
          40000000-40010000  64 KiB  /opt/plugins/raw.so
          60000000-60010000  64 KiB  (anonymous)
          a0000000-a0010000  64 KiB  /opt/plugins/lens.so
        One map can't say when they appeared, but `room watch` can.

        """,
    }
  })
}

test "a --movable mark that matches part of a mapping or a file marks all of it" with scenarios {
  with_tool(() => {
    write_file("m", with_plugins)
    expect run_command("blockers m --movable 0x40009000") == CommandResult {
      stdout: plugins_totals + """
        Removing 1 mapping would open 1.25 GiB at 10000000-60000000.

        In the way of 1.25 GiB:
          40000000-40010000  64 KiB  /opt/plugins/raw.so
        One map can't say when they appeared, but `room watch` can.

        """,
    }

    expect run_command("blockers m -n 2 --movable 50000000-a0001000") == CommandResult {
      stdout: plugins_totals + """
        Removing 1 mapping would open 1.49 GiB at 40010000-a0000000.
        Removing 2 mappings would open 1.99 GiB at 40010000-c0000000.

        In the way of 1.99 GiB:
          60000000-60010000  64 KiB  (anonymous)
          a0000000-a0010000  64 KiB  /opt/plugins/lens.so
        One map can't say when they appeared, but `room watch` can.

        """,
    }
  })
}

test "buffers that fit get the same addresses with --movable" with scenarios {
  with_tool(() => {
    write_file("m", with_plugins)
    expect run_command("fit m 1000M --movable plugins") == CommandResult {
      stdout: plugins_totals + """
        The buffers fit.
          buffer 1  60010000-9e810000  1000 MiB

        """,
    }
  })
}

test "a fixed mapping isn't suggested, even if --movable marks it" with scenarios {
  with_tool(() => {
    write_file("m", with_plugins)
    expect run_command("blockers m --movable plugins --fixed lens")
      == run_command("blockers m --movable raw.so")

    // The program's file, the kernel's mappings and what's in the stack's guard need no --fixed.
    near_stack = "ff700000-ff701000 rw-p 0 00:00 0\n"
    write_file("/proc/42/maps", with_plugins.replace("ff7e2000-", near_stack + "ff7e2000-"))
    for range in ["10000-40010000", "c0000000-ff803000"] {
      run = run_command("blockers 42 --range {range} --movable 0x0-0xffffffff")
      expect run == run_command("blockers 42 --range {range}")
      expect run.stdout.contains("Removing 1 ") and not run.stdout.contains("Removing 2 ")
    }
  })
}

// A tile and a plug-in come to stay, and then an image passes through.
fn plugin_session() -> Text {
  heap = "08200000-10000000"
  staying = [
    anonymous("30000000-30010000"),
    of_file("70000000-70010000", 11, "/opt/plugins/lens.so"),
  ]
  recording_of([
    converter_at(0, [], heap),
    converter_at(30, staying, heap),
    converter_at(90, staying, heap),
    converter_at(120, staying + [anonymous("80000000-b0000000")], heap),
  ])
}

test "history with --lasting advises on just the movable mappings" with scenarios {
  with_tool(() => {
    write_file("rec", plugin_session())
    expect run_command("history rec 2G --lasting 1m --movable lens.so") == CommandResult {
      stdout: """
        sample  time                      mappings         free  largest gap  buffers
             1  2027-01-07T10:00:00.000Z         3     2.87 GiB     2.74 GiB  would fit at 10000000-90000000
             3  2027-01-07T10:01:30.000Z         5     2.87 GiB     1.24 GiB  don't fit

        Sample:       4, at 2027-01-07T10:02:00.000Z
        Range:        2.99 GiB at 00010000-c0000000
        Free:         2.87 GiB in 5 gaps
        Passing:      768 MiB, counted as free
        Largest gap:  1.24 GiB at 70010000-bfedf000

        The buffers last fitted in sample 1, at 2027-01-07T10:00:00.000Z.
          buffer 1  10000000-90000000  2 GiB

        Removing 1 mapping would open 2.24 GiB at 30010000-bfedf000.

        In the way of 2.24 GiB:
          70000000-70010000  64 KiB  /opt/plugins/lens.so  appeared between 2027-01-07T10:00:00.000Z and 2027-01-07T10:00:30.000Z (sample 2)

        """,
    }
  })
}

test "with --lasting, --movable goes by each lasting part's own addresses" with scenarios {
  with_tool(() => {
    // The tile at 6fff0000 is merged with a passing image, which starts at 30000000.
    write_file("rec", busy_session)
    command = "blockers rec --lasting 1m --movable lens"
    expect run_command("{command} --movable 0x6fff0000") == run_command("blockers rec --lasting 1m")
    expect run_command("{command} --movable 0x30000000") == run_command(command)
    expect not run_command(command).stdout.contains("(anonymous)")
  })
}

test "with --movable, the advice says if no movable mapping would help" with scenarios {
  with_tool(() => {
    write_file("m", with_plugins)
    expect run_command("fit m 1G -n 1 --range 50000000-f0000000 --movable raw.so")
      == CommandResult {
        exit_code: 1,
        stdout: """
          Range:        2.50 GiB at 50000000-f0000000
          Free:         2.49 GiB in 4 gaps
          Largest gap:  1023.93 MiB at 60010000-a0000000

          The buffers don't fit.
          2.49 GiB is free, but one needs 1 GiB in one piece, and the largest gap is 64 KiB short.

          Removing up to 1 movable mapping would open no larger stretch.

          """,
      }

    expect run_command("blockers m --movable lens --fixed lens").stdout
      == plugins_totals + "Removing up to 3 movable mappings would open no larger stretch.\n"
  })
}

test "a --movable mark that matches nothing gets a warning" with scenarios {
  with_tool(() => {
    write_file("m", with_plugins)
    expect run_command("blockers m --movable lenz.so") == CommandResult {
      stdout: plugins_totals + """
        Removing up to 3 movable mappings would open no larger stretch.

        """,
      stderr: "room: --movable lenz.so matches no mapping\n",
    }
  })
}

const lenz_warning = "room: --movable lenz.so matches no mapping\n"

test "a --movable mark is warned of once, and only when advice is worked out" with scenarios {
  lasting = each("", " --lasting 1m")
  with_tool(() => {
    options = "--movable lenz.so --movable lens.so --movable lenz.so{lasting}"
    for command in [
      "watch 42 --samples 2 -o session",
      "history session",
      "blockers session",
      "fit session 1.5G",
    ] {
      expect run_command("{command} {options}").stderr == lenz_warning
    }

    for command in ["map session", "fit session 1G", "fit session 2G 2G"] {
      expect run_command("{command} {options}").stderr == ""
    }
  })
}

test "a --movable mark is looked for in all of the sample that's advised on" with scenarios {
  with_tool(() => {
    // The plug-in appears in sample 2, when it's still passing.
    write_file("rec", plugin_session())
    command = "history rec --movable lens.so --lasting 1m --range 10000000-20000000"
    expect run_command("{command} --sample 2").stderr == ""
    expect run_command("{command} --sample 1").stderr
      == "room: --movable lens.so matches no mapping\n"
  })
}

fn before_advice(output: Str) -> Text { copy output.cut_text("Removing").0 }

fn advice_in(output: Str) -> List<Text> { undated(output.cut_text("Removing").1 else "") }

test "--movable changes only the advice, which is as if the model's unmarked mappings were fixed" (
  first: Piece,
  steps: List<Step>,
  lasting_seconds: Few,
  is_plugin_marked: Bool,
  first_page: u8,
  more_pages: List<u8>,
  extra_fixed_pages: Few,
  extra_pages: Few,
) with scenarios {
  samples = samples_of(first, steps)
  whole = samples[samples.size - 1].map
  range = usual_range(whole)
  limit = (4 + extra_fixed_pages) * page
  duration = Duration.from_seconds(lasting_seconds)
  (left, lasting) = if lasting_seconds == 0 {
    (whole, "")
  } else {
    (model.lasting_map(samples, duration, [:larger_than(limit)]), " --lasting {duration}")
  }

  names: List<Text> = if is_plugin_marked { ["lens"] } else { [] }
  addresses =
    ([first_page] + more_pages.first_items(5)).map(n => range.start + Int(n) * page % range.size())
  movable = (names + addresses.map(at => "0x{at.hex(8)}")).map(mark => " --movable {mark}").join("")
  fixed = model.unmarked(left, names, addresses).map(m => " --fixed {m.span}").join("")
  with_tool(() => {
    write_file("rec", recording_of(samples))
    write_file("left", text_of(left))
    expected = run_command("blockers left --fixed-over {limit} --range {range}{fixed}").stdout
      .replace("3 mappings would open no", "3 movable mappings would open no")
      .replace(", unless fixed ones went too", "")

    buffers = "{4 + 4 * extra_pages}K 8K"
    for command in ["map rec", "blockers rec", "fit rec {buffers}", "history rec {buffers}"] {
      plain = run_command("{command} --fixed-over {limit}{lasting}")
      run = run_command("{command} --fixed-over {limit}{lasting}{movable}")
      expect run.exit_code == plain.exit_code
      expect before_advice(run.stdout) == before_advice(plain.stdout)
      expect advice_in(run.stdout)
        == advice_in(if plain.stdout.contains("Removing") { expected } else { "" })
    }
  })
}

// Returns a recording's lines without their first field, which is the time.
fn untimed_lines(file: Str) -> List<Text> {
  recorded = read_file(file) else panic("a watch made it")
  recorded.lines().map(line => "{line.cut(',').1 else panic("a line has several fields")}")
}

test "a watch with --movable has the timeline and the recording of one without" with scenarios {
  lasting = each("", " --lasting 90s")
  with_tool(() => {
    command = "watch 42 1.5G --every 1m --samples 5{lasting}"
    plain = start_command("{command} -o plain")
    watcher = start_command("{command} -o session --movable lens")
    wait(30s)
    pass_samples([1, 2, 2, 2])
    expect plain.wait_for_exit(1m) == 0 and watcher.wait_for_exit(1m) == 0
    expect before_advice(to_seconds(watcher.stdout())) == before_advice(to_seconds(plain.stdout()))
    expect plain.stdout().contains("(anonymous)")
    expect advice_in(watcher.stdout())
      == advice_in(run_command("blockers 42 --fixed 0x40000000").stdout)
    expect untimed_lines("session") == untimed_lines("plain")
  })
}
