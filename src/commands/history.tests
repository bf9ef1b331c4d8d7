// `room history`, and recordings as sources, whole or damaged.
import server/scenarios { CommandResult, read_file, run_command, start_command, write_file }
import ../fixtures { Few, Piece, map_of, sample_at }
import ../process { Sample }
import ../samples { Step, anonymous, converter_at, recording_of, samples_of, stack }
import ./tool {
  busy_session, lost_start_warning, refusal, start_watch, to_seconds, watch_report, with_tool,
}

test "history shows what the watch did, and any sample can be a source" with scenarios {
  with_tool(() => {
    watcher = start_watch("1.5G --samples 4 -o session")
    expect watcher.wait_for_exit(1m) == 0
    expect run_command("history session 1.5G") == CommandResult { stdout: watcher.stdout() }
    expect watcher.stdout().ends_with(run_command("blockers session").stdout)

    early = run_command("history session --sample 2").stdout
    expect early.ends_with(run_command("blockers session --sample 2").stdout)

    expect run_command("fit session 1.5G").exit_code == 1
    expect run_command("fit session 1.5G --sample 2").exit_code == 0
    expect run_command("map session --sample 5") == refusal("session: its last sample is number 4")

    why = "it isn't a recording, which `room watch --out` makes"
    expect run_command("history saved") == refusal("saved: {why}")
    expect run_command("map saved --sample 1") == refusal("saved: {why}")
    expect run_command("map 42 --sample 1") == refusal("42: {why}")
  })
}

test "history without --lasting still shows every change" with scenarios {
  with_tool(() => {
    write_file("rec", busy_session)
    expect run_command("history rec 1.5G") == CommandResult {
      stdout: """
        sample  time                      mappings         free  largest gap  buffers
             1  2027-01-07T10:00:00.000Z         3     2.87 GiB     2.74 GiB  fit at 10000000-70000000
             2  2027-01-07T10:00:30.000Z         4     1.62 GiB     1.25 GiB  don't fit
             3  2027-01-07T10:01:00.000Z         3     2.87 GiB     2.74 GiB  fit at 10000000-70000000
             4  2027-01-07T10:01:30.000Z         4     1.87 GiB     1.49 GiB  don't fit
             5  2027-01-07T10:02:00.000Z         5     2.87 GiB     1.49 GiB  don't fit
             6  2027-01-07T10:02:30.000Z         5     1.87 GiB      768 MiB  don't fit

        Sample:       7, at 2027-01-07T10:03:00.000Z
        Range:        2.99 GiB at 00010000-c0000000
        Free:         1.87 GiB in 4 gaps
        Largest gap:  768 MiB at 70000000-a0000000

        Removing 1 mapping would open 2.25 GiB at 10000000-a0000000.
        Removing 2 mappings would open 2.74 GiB at 10000000-bfedf000.

        In the way of 2.74 GiB:
          30000000-70000000   1 GiB  (anonymous)   appeared between 2027-01-07T10:01:00.000Z and 2027-01-07T10:01:30.000Z (sample 4), last grew in sample 6
          a0000000-a0010000  64 KiB  /opt/lens.so  appeared between 2027-01-07T10:01:30.000Z and 2027-01-07T10:02:00.000Z (sample 5)

        """,
    }
  })
}

test "a recording can be read while it's made, and after a kill or a power cut" with scenarios {
  has_power = each(true, false)
  with_tool(() => {
    watcher = start_watch("1.5G -o session")
    meanwhile = run_command("history session 1.5G")
    expect to_seconds(meanwhile.stdout) == watch_report

    if has_power { watcher.signal(:kill) } else { scenarios.power_loss() }
    expect run_command("history session 1.5G") == meanwhile
  })
}

test "a damaged recording is reported" with scenarios {
  with_tool(() => {
    expect start_watch("--samples 4 -o session").wait_for_exit(1m) == 0
    whole = read_file("session") else panic("the watch made it")

    write_file("cut", whole[..whole.size - 10])
    expect run_command("blockers cut") == CommandResult {
      stdout: run_command("blockers session --sample 3").stdout,
      stderr: "room: cut: left out its last line, which is incomplete\n",
    }

    write_file("twice", whole + whole)
    expect run_command("blockers twice") == refusal("twice: line 5 of the recording is damaged")
  })
}

test "a line that removes what isn't there is damaged" with scenarios {
  with_tool(() => {
    with_tile = converter_at(30, [anonymous("60000000-60010000")])
    lines = recording_of([converter_at(0), with_tile, converter_at(60), converter_at(90)])
    write_file("rec", [0, 2, 3].map(index => lines.lines()[index] + "\n").join(""))
    expect run_command("blockers rec") == refusal("rec: line 2 of the recording is damaged")
  })
}

test "a line that leaves nothing mapped is damaged" with scenarios {
  with_tool(() => {
    nothing = sample_at(30, map_of([]))
    write_file("rec", recording_of([converter_at(0), nothing]))
    expect run_command("blockers rec") == refusal("rec: line 2 of the recording is damaged")

    write_file("rec", recording_of([nothing]))
    expect run_command("blockers rec").stderr
      == lost_start_warning("rec") + "room: rec: line 1 of the recording is damaged\n"
  })
}

test "history takes a number for a file's name" with scenarios {
  with_tool(() => {
    expect run_command("history 42") == refusal(`"42": no such file or folder`)

    write_file("42", busy_session)
    write_file("rec", busy_session)
    for options in ["", " --lasting 1m"] {
      expect run_command("history 42{options}") == run_command("history rec{options}")
    }
  })
}

test "a recording that has lost its start gets a warning, and then its answer" with scenarios {
  with_tool(() => {
    image = anonymous("a0000000-a1000000")
    first = sample_at(0, map_of([image]))
    write_file("rec", recording_of([first, sample_at(1, first.map)]))
    expect run_command("fit rec 2G") == CommandResult {
      stdout: """
        Sample:       2, at 2027-01-07T10:00:01.000Z
        Range:        2.51 GiB at 00010000-a1000000
        Free:         2.49 GiB in 1 gap
        Largest gap:  2.49 GiB at 00010000-a0000000

        The buffers fit.
          buffer 1  00010000-80010000  2 GiB

        """,
      stderr: lost_start_warning("rec"),
    }

    tile = anonymous("80000000-80010000")
    write_file("rec", recording_of([first, sample_at(1, map_of([tile, image]))]))
    expect run_command("history rec 2G") == CommandResult {
      stdout: """
        sample  time                      mappings         free  largest gap  buffers
             1  2027-01-07T10:00:00.000Z         1     2.49 GiB     2.49 GiB  fit at 00010000-80010000
             2  2027-01-07T10:00:01.000Z         2     2.49 GiB     1.99 GiB  don't fit

        Sample:       2, at 2027-01-07T10:00:01.000Z
        Range:        2.51 GiB at 00010000-a1000000
        Free:         2.49 GiB in 2 gaps
        Largest gap:  1.99 GiB at 00010000-80000000

        Removing 1 mapping would open 2.49 GiB at 00010000-a0000000.
        Removing 2 mappings would open 2.51 GiB at 00010000-a1000000.

        In the way of 2.51 GiB:
          80000000-80010000  64 KiB  (anonymous)  appeared between 2027-01-07T10:00:00.000Z and 2027-01-07T10:00:01.000Z (sample 2)
          a0000000-a1000000  16 MiB  (anonymous)  already there at 2027-01-07T10:00:00.000Z (sample 1)

        """,
      stderr: lost_start_warning("rec"),
    }
  })
}

fn with_stack(sample: Sample) -> Sample {
  Sample { ..sample, map: map_of(sample.map.mappings + [stack]) }
}

test "every command warns first, and once, just if a recording's first sample has no stack" (
  first: Piece,
  steps: List<Step>,
  lost_lines: Few,
  has_late_stack: Bool,
  options_index: Few,
) with scenarios {
  var samples = samples_of(first, steps)
  for index, edit sample in samples {
    if index > 0 or not has_late_stack { sample = with_stack(sample) }
  }

  lines = recording_of(samples).lines()[lost_lines % samples.size..].join("\n") + "\n"
  warnings = if lines.lines()[0].contains("[stack]") { 0 } else { 1 }
  warning = lost_start_warning("rec")
  options = ["", " --sample 1", " --sample 2", " --lasting 2s"][options_index % 4]
  with_tool(() => {
    write_file("rec", lines)
    for command in ["map rec", "fit rec 8K", "blockers rec", "history rec 8K"] {
      stderr = run_command(command + options).stderr
      expect stderr.count(warning) == warnings and stderr.starts_with(warning.repeat(warnings))

      // This run ends at its first output.
      unread = start_command(command + options)
      unread.close_output()
      _ = unread.wait_for_exit(1m)
      expect unread.stderr().count(warning) == warnings
    }
  })
}
