// The sample in which the buffers last really fitted, which a report with --lasting names.
import server/scenarios { CommandResult, run_command, start_command, wait, write_file }
import ../samples { anonymous, converter_at, of_file, recording_of }
import ./tool { busy_session, with_tool }

test "history with --lasting says if the buffers never fitted" with scenarios {
  with_tool(() => {
    // The tile was there from the start, and an image has been merged with it.
    merged = anonymous("60000000-90000000")
    samples = [
      converter_at(0, [anonymous("60000000-70000000")]),
      converter_at(30, [merged]),
      converter_at(60, [merged, of_file("a0000000-a0010000", 11, "/opt/lens.so")]),
    ]

    write_file("rec", recording_of(samples))
    expect run_command("history rec 1.5G --lasting 1h --range 10000000-80000000") == CommandResult {
      stdout: """
        sample  time                      mappings         free  largest gap  buffers
             1  2027-01-07T10:00:00.000Z         4     1.50 GiB     1.25 GiB  don't fit

        Sample:       3, at 2027-01-07T10:01:00.000Z
        Range:        1.75 GiB at 10000000-80000000
        Free:         1.50 GiB in 2 gaps
        Passing:      256 MiB, counted as free
        Largest gap:  1.25 GiB at 10000000-60000000

        The buffers were never seen to fit.

        Removing 1 mapping would open 1.75 GiB at 10000000-80000000.

        In the way of 1.75 GiB:
          60000000-70000000  256 MiB  (anonymous)  already there at 2027-01-07T10:00:00.000Z (sample 1)

        """,
    }
  })
}

// Returns the paragraph that comes after the totals.
fn after_totals(command: Str) -> Text {
  copy run_command(command).stdout.split_text("\n\n").list()[2]
}

test "the last fit may be in a sample that got no line, and is never after the one reported on"
    with scenarios {
  with_tool(() => {
    write_file("rec", busy_session)
    expect after_totals("history rec 700M --lasting 1m") == """
      The buffers last fitted in sample 7, at 2027-01-07T10:03:00.000Z.
        buffer 1  70000000-9bc00000  700 MiB
      """

    expect after_totals("history rec 1.5G --lasting 1m --sample 2") == """
      The buffers last fitted in sample 1, at 2027-01-07T10:00:00.000Z.
        buffer 1  10000000-70000000  1.50 GiB
      """

    expect after_totals("history rec --lasting 1m").starts_with("Removing")
  })
}

test "a sample that was undecided is named, unless the buffers fitted after it" with scenarios {
  with_tool(() => {
    top = "30000-31000 rw-p 0 00:00 0\n"
    halves = "1a000-1b000 rw-p 0 00:00 0\n25000-31000 rw-p 0 00:00 0\n"
    full = "10000-31000 rw-p 0 00:00 0\n"
    write_file("/proc/42/maps", halves)
    watcher = start_command("watch 42 --every 1m --samples 7 -o session")
    wait(30s)
    for map in [full, top, halves, halves, full, top] {
      write_file("/proc/42/maps", map)
      wait(1m)
    }

    expect watcher.wait_for_exit(1m) == 0
    command = "history session 20K 16K 16K 12K 8K 8K --steps 0 --lasting 1h --sample"
    expect after_totals("{command} 2")
      == "The buffers were never seen to fit.\nThey may have fitted as late as sample 1."

    paragraph = after_totals("{command} 6")
    expect paragraph.starts_with("The buffers last fitted in sample 3, ")
    expect paragraph.lines()[7..] == ["They may have fitted as late as sample 5."]
    for number in [3, 7] { expect after_totals("{command} {number}").lines().size == 7 }
  })
}
