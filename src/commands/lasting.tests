// --lasting, in each command.
import time
import server/scenarios { CommandResult, run_command, write_file }
import ../fit { Request }
import ../fixtures { Few, Piece, page, pages, stat_text }
import ../gaps { Gaps }
import ../model
import ../samples { Step, anonymous, converter_at, recording_of, samples_of }
import ../sizes
import ./tool {
  busy_session, hidden_program_warning, high_warning, refusal, start_watch, text_of, to_seconds,
  undated, usual_range, watch_report, with_tool,
}

test "map with --lasting lists only the lasting part of a mapping" with scenarios {
  with_tool(() => {
    write_file("rec", busy_session)
    expect run_command("map rec --lasting 1m --sample 6") == CommandResult {
      stdout: """
        00010000-08048000  128.21 MiB  gap
        08048000-08148000       1 MiB  r-xp  /opt/convert
        08148000-10000000  126.71 MiB  rw-p  [heap]
        10000000-6fff0000    1.49 GiB  gap
        6fff0000-70000000      64 KiB  rw-p  (anonymous)
        70000000-bfedf000    1.24 GiB  gap
        bfedf000-bffdf000       1 MiB  ----  (kept clear for the stack)
        bffdf000-c0000000     132 KiB  rw-p  [stack]

        Sample:       6, at 2027-01-07T10:02:30.000Z
        Range:        2.99 GiB at 00010000-c0000000
        Free:         2.87 GiB in 3 gaps
        Passing:      1 GiB, counted as free
        Largest gap:  1.49 GiB at 10000000-6fff0000

        """,
    }
  })
}

test "blockers with --lasting names the tile, and not the image that it's merged with"
    with scenarios {
  with_tool(() => {
    write_file("rec", busy_session)
    expect run_command("blockers rec --lasting 1m") == CommandResult {
      stdout: """
        Sample:       7, at 2027-01-07T10:03:00.000Z
        Range:        2.99 GiB at 00010000-c0000000
        Free:         2.87 GiB in 4 gaps
        Passing:      1023.93 MiB, counted as free
        Largest gap:  1.49 GiB at 10000000-6fff0000

        Removing 1 mapping would open 2.25 GiB at 10000000-a0000000.
        Removing 2 mappings would open 2.74 GiB at 10000000-bfedf000.

        In the way of 2.74 GiB:
          6fff0000-70000000  64 KiB  (anonymous)   appeared between 2027-01-07T10:01:00.000Z and 2027-01-07T10:01:30.000Z (sample 4)
          a0000000-a0010000  64 KiB  /opt/lens.so  appeared between 2027-01-07T10:01:30.000Z and 2027-01-07T10:02:00.000Z (sample 5)

        """,
    }
  })
}

test "fit with --lasting says that the buffers would fit, unless the image is fixed"
    with scenarios {
  with_tool(() => {
    write_file("rec", busy_session)
    expect run_command("fit rec 1G --lasting 1m") == CommandResult {
      stdout: """
        Sample:       7, at 2027-01-07T10:03:00.000Z
        Range:        2.99 GiB at 00010000-c0000000
        Free:         2.87 GiB in 4 gaps
        Passing:      1023.93 MiB, counted as free
        Largest gap:  1.49 GiB at 10000000-6fff0000

        The buffers would fit once the passing mappings are gone.
          buffer 1  10000000-50000000  1 GiB

        """,
    }

    expect run_command("fit rec 1G --lasting 1m --fixed-over 16M") == CommandResult {
      exit_code: 1,
      stdout: """
        Sample:       7, at 2027-01-07T10:03:00.000Z
        Range:        2.99 GiB at 00010000-c0000000
        Free:         1.87 GiB in 4 gaps
        Passing:      0 B, counted as free
        Largest gap:  768 MiB at 70000000-a0000000

        The buffers don't fit.
        1.87 GiB is free, but one needs 1 GiB in one piece, and the largest gap is 256 MiB short.

        Removing 1 mapping would open 1.24 GiB at 70000000-bfedf000.

        In the way of 1.24 GiB:
          a0000000-a0010000  64 KiB  /opt/lens.so  appeared between 2027-01-07T10:01:30.000Z and 2027-01-07T10:02:00.000Z (sample 5)

        """,
    }
  })
}

test "--lasting is refused without dates, or without a duration" with scenarios {
  with_tool(() => {
    for source in ["saved", "42", "43"] {
      for command in ["map {source}", "fit {source} 1G", "blockers {source}", "history {source}"] {
        expect run_command("{command} --lasting 1m")
          == refusal("--lasting needs a recording or a watch")
      }
    }

    write_file("rec", busy_session)
    for duration in ["0s", "-1s", "5", "soon"] {
      run = run_command("map rec --lasting {duration}")
      expect run.exit_code == 2 and run.stdout == ""
    }
  })
}

test "with --lasting, a line is printed only when the largest gap or the verdict changes"
    with scenarios {
  with_tool(() => {
    // The tile comes of age in sample 6. The plugin does in sample 7, but leaves the largest gap.
    write_file("rec", busy_session)
    expect run_command("history rec --lasting 1m").stdout.starts_with("""
      sample  time                      mappings         free  largest gap
           1  2027-01-07T10:00:00.000Z         3     2.87 GiB     2.74 GiB
           6  2027-01-07T10:02:30.000Z         4     2.87 GiB     1.49 GiB

      Sample:
      """)

    expect run_command("history rec 1.25G 1G --lasting 1m").stdout.starts_with("""
      sample  time                      mappings         free  largest gap  buffers
           1  2027-01-07T10:00:00.000Z         3     2.87 GiB     2.74 GiB  would fit at 10000000-60000000, 60000000-a0000000
           6  2027-01-07T10:02:30.000Z         4     2.87 GiB     1.49 GiB  would fit at 10000000-60000000, 70000000-b0000000
           7  2027-01-07T10:03:00.000Z         5     2.87 GiB     1.49 GiB  don't fit

      Sample:
      """)
  })
}

test "a watch prints a line as a mapping comes of age, and records the whole of each sample"
    with scenarios {
  with_tool(() => {
    watcher = start_watch("1.5G --lasting 90s --samples 6 -o session")
    expect watcher.wait_for_exit(5m) == 0
    expect to_seconds(watcher.stdout()).starts_with("""
      sample  time                      mappings         free  largest gap  buffers
           1  2027-03-01T09:00:00.___Z         7     3.86 GiB     2.25 GiB  would fit at 10000000-70000000
           5  2027-03-01T09:04:00.___Z         8     3.86 GiB     1.37 GiB  don't fit

      Sample:
      """)

    expect run_command("history session 1.5G --lasting 90s").stdout == watcher.stdout()
    expect to_seconds(run_command("history session 1.5G --sample 4").stdout) == watch_report
  })
}

test "history with --lasting shows when the room was lost" with scenarios {
  with_tool(() => {
    write_file("rec", busy_session)
    expect run_command("history rec 1.5G --lasting 90s") == CommandResult {
      stdout: """
        sample  time                      mappings         free  largest gap  buffers
             1  2027-01-07T10:00:00.000Z         3     2.87 GiB     2.74 GiB  would fit at 10000000-70000000
             7  2027-01-07T10:03:00.000Z         4     2.87 GiB     1.49 GiB  don't fit

        Sample:       7, at 2027-01-07T10:03:00.000Z
        Range:        2.99 GiB at 00010000-c0000000
        Free:         2.87 GiB in 3 gaps
        Passing:      1 GiB, counted as free
        Largest gap:  1.49 GiB at 10000000-6fff0000

        The buffers last fitted in sample 3, at 2027-01-07T10:01:00.000Z.
          buffer 1  10000000-70000000  1.50 GiB

        Removing 1 mapping would open 2.74 GiB at 10000000-bfedf000.

        In the way of 2.74 GiB:
          6fff0000-70000000  64 KiB  (anonymous)  appeared between 2027-01-07T10:01:00.000Z and 2027-01-07T10:01:30.000Z (sample 4)

        """,
    }
  })
}

test "setting the clock back makes a lasting mapping passing again" with scenarios {
  with_tool(() => {
    tile = [anonymous("60000000-60010000")]
    later = [30, 120, 60, 150, 180].map(second => converter_at(second, tile))
    whole = recording_of([converter_at(0)] + later)
    write_file("rec", whole[..whole.size - 42])
    expect run_command("history rec 2G --lasting 1m") == CommandResult {
      stdout: """
        sample  time                      mappings         free  largest gap  buffers
             1  2027-01-07T10:00:00.000Z         3     2.87 GiB     2.74 GiB  would fit at 10000000-90000000
             3  2027-01-07T10:02:00.000Z         4     2.87 GiB     1.49 GiB  don't fit
             4  2027-01-07T10:01:00.000Z         3     2.87 GiB     2.74 GiB  would fit at 10000000-90000000
             5  2027-01-07T10:02:30.000Z         4     2.87 GiB     1.49 GiB  don't fit

        Sample:       5, at 2027-01-07T10:02:30.000Z
        Range:        2.99 GiB at 00010000-c0000000
        Free:         2.87 GiB in 3 gaps
        Passing:      0 B, counted as free
        Largest gap:  1.49 GiB at 60010000-bfedf000

        The buffers last fitted in sample 1, at 2027-01-07T10:00:00.000Z.
          buffer 1  10000000-90000000  2 GiB

        Removing 1 mapping would open 2.74 GiB at 10000000-bfedf000.

        In the way of 2.74 GiB:
          60000000-60010000  64 KiB  (anonymous)  appeared between 2027-01-07T10:00:00.000Z and 2027-01-07T10:00:30.000Z (sample 2)

        """,
      stderr: "room: rec: left out its last line, which is incomplete\n",
    }
  })
}

test "with --lasting, every command warns once if what should be fixed may not be" with scenarios {
  with_tool(() => {
    write_file("/proc/42/stat", stat_text(start_time: 500, code_address: 1))
    for command in [
      "watch 42 --samples 2 -o session",
      "history session",
      "blockers session",
      "map session",
      "fit session 1G",
      "fit session 1.5G",
    ] {
      expect run_command("{command} --lasting 1m --fixed lense").stderr
        == "room: --fixed lense matches no mapping\n" + hidden_program_warning
    }
  })
}

test "a --fixed mark is warned of before the range with --lasting, and otherwise after it"
    with scenarios {
  with_tool(() => {
    write_file("rec", busy_session)
    command = "blockers rec --fixed lense --movable lenz --range 10000-d0000000"
    fixed = "room: --fixed lense matches no mapping\n"
    movable = "room: --movable lenz matches no mapping\n"
    expect run_command("{command} --lasting 1m").stderr
      == fixed + high_warning(0xc0000000) + movable
    expect run_command(command).stderr == high_warning(0xc0000000) + fixed + movable
  })
}

test "with --lasting, map, fit and blockers answer as they would for the model's lasting map" (
  first: Piece,
  steps: List<Step>,
  extra_seconds: Few,
  extra_pages: Few,
  extra_fixed_pages: Few,
  stated_start: Few?,
) with scenarios {
  samples = samples_of(first, steps)
  whole = samples[samples.size - 1].map
  duration = Duration.from_seconds(1 + extra_seconds)
  limit = (4 + extra_fixed_pages) * page
  left = model.lasting_map(samples, duration, [:larger_than(limit)])
  stated = stated_start.map(start => pages(16 + start, 36))
  range = stated else usual_range(whole)
  passing_pages = List.filled_by(range.size() / page, i => range.start + i * page).count(at => {
    whole.mappings.any(m => m.span.has(at)) and not left.mappings.any(m => m.span.has(at))
  })

  with_tool(() => {
    write_file("rec", recording_of(samples))
    write_file("left", text_of(left))
    options = "--lasting {duration}" + if stated is some(span) { " --range {span}" } else { "" }
    for (command, buffers) in [
      ("map", ""),
      ("blockers", ""),
      ("fit", " {4 + 4 * extra_pages}K 8K"),
    ] {
      run = run_command("{command} rec{buffers} --fixed-over {limit} {options}")
      plain = run_command("{command} left{buffers} --fixed-over {limit} --range {range}")
      would = plain.stdout.replace(
        "buffers fit.",
        "buffers would fit once the passing mappings are gone.",
      )
      expect run.exit_code == plain.exit_code and undated(run.stdout) == undated(would)
      expect run.stdout.contains("Passing:      {sizes.describe(passing_pages * page)}, counted")
    }
  })
}

test "with --lasting, history agrees with asking the model about each sample" (
  first: Piece,
  steps: List<Step>,
  extra_seconds: Few,
  extra_pages: Few,
) with scenarios {
  samples = samples_of(first, steps)
  duration = Duration.from_seconds(1 + extra_seconds)
  request = Request { sizes: [(1 + extra_pages) * page, page] }
  var rows = List<Text>(), last_news = "", paragraph = "The buffers were never seen to fit."
  for index, sample in samples {
    range = usual_range(sample.map)
    left = model.lasting_map(samples[..index + 1], duration, [])
    gap_sizes = Gaps.of(left, range).spans.map(gap => gap.size())
    largest = sizes.describe(gap_sizes.max() else 0)
    (verdict, addresses) = if fit.decide(Gaps.of(left, range), request) is :fits(places) {
      ("would fit", " at {places[0]}, {places[1]}")
    } else {
      ("don't fit", "")
    }

    if "{largest} {verdict}" != last_news {
      last_news = "{largest} {verdict}"
      totals = "{left.mappings.size} {sizes.describe(gap_sizes.sum())}"
      rows.push("{index + 1} {time.format_ms(sample.at)} {totals} {last_news}{addresses}")
    }

    if fit.decide(Gaps.of(sample.map, range), request) is :fits(places) {
      paragraph = "The buffers last fitted in sample {index + 1}, at {time.format_ms(sample.at)}. "
        + "buffer 1 {places[0]} {4 + 4 * extra_pages} KiB buffer 2 {places[1]} 4 KiB"
    }
  }

  with_tool(() => {
    write_file("rec", recording_of(samples))
    output = run_command("history rec {4 + 4 * extra_pages}K 4K --lasting {duration}").stdout
    paragraphs = output.split_text("\n\n").list()
    expect paragraphs[0].lines()[1..].map(line => line.words().list().join(" ")) == rows
    expect paragraphs[2].words().list().join(" ") == paragraph
  })
}
