// When the blockers are said to have appeared.
import server/scenarios { CommandResult, run_command, write_file }
import ../maps { Mapping }
import ../process { Sample }
import ../samples { anonymous, converter_at, of_file, recording_of }
import ./tool { with_tool }

// Each scratch file gets the addresses and the inode of the one before.
fn scratch(letter: Str) -> Mapping {
  of_file("60000000-60010000", 7, "/tmp/tile{letter} (deleted)", access: "rw-s")
}

test "a new scratch file doesn't get the date of the deleted one whose inode it has"
    with scenarios {
  with_tool(() => {
    samples = [converter_at(0, [scratch("A")]), converter_at(3600, [scratch("B")])]
    write_file("rec", recording_of(samples))
    expect run_command("blockers rec") == CommandResult {
      stdout: """
        Sample:       2, at 2027-01-07T11:00:00.000Z
        Range:        2.99 GiB at 00010000-c0000000
        Free:         2.87 GiB in 3 gaps
        Largest gap:  1.49 GiB at 60010000-bfedf000

        Removing 1 mapping would open 2.74 GiB at 10000000-bfedf000.

        In the way of 2.74 GiB:
          60000000-60010000  64 KiB  /tmp/tileB (deleted)  appeared between 2027-01-07T10:00:00.000Z and 2027-01-07T11:00:00.000Z (sample 2)

        """,
    }

    expect run_command("fit rec 2G --lasting 90s") == CommandResult {
      stdout: """
        Sample:       2, at 2027-01-07T11:00:00.000Z
        Range:        2.99 GiB at 00010000-c0000000
        Free:         2.87 GiB in 2 gaps
        Passing:      64 KiB, counted as free
        Largest gap:  2.74 GiB at 10000000-bfedf000

        The buffers would fit once the passing mappings are gone.
          buffer 1  10000000-90000000  2 GiB

        """,
    }
  })
}

test "scratch files that follow one another are passing, until one of them stays" with scenarios {
  with_tool(() => {
    var samples: List<Sample> = [converter_at(0)]
    for index, letter in ["A", "B", "C", "D", "D", "D"] {
      samples.push(converter_at(30 * (index + 1), [scratch(letter)]))
    }

    write_file("rec", recording_of(samples))
    expect run_command("history rec 2G --lasting 1m") == CommandResult {
      stdout: """
        sample  time                      mappings         free  largest gap  buffers
             1  2027-01-07T10:00:00.000Z         3     2.87 GiB     2.74 GiB  would fit at 10000000-90000000
             7  2027-01-07T10:03:00.000Z         4     2.87 GiB     1.49 GiB  don't fit

        Sample:       7, at 2027-01-07T10:03:00.000Z
        Range:        2.99 GiB at 00010000-c0000000
        Free:         2.87 GiB in 3 gaps
        Passing:      0 B, counted as free
        Largest gap:  1.49 GiB at 60010000-bfedf000

        The buffers last fitted in sample 1, at 2027-01-07T10:00:00.000Z.
          buffer 1  10000000-90000000  2 GiB

        Removing 1 mapping would open 2.74 GiB at 10000000-bfedf000.

        In the way of 2.74 GiB:
          60000000-60010000  64 KiB  /tmp/tileD (deleted)  appeared between 2027-01-07T10:01:30.000Z and 2027-01-07T10:02:00.000Z (sample 5)

        """,
    }
  })
}

test "a file that's renamed and deleted keeps its date, but one that's made again doesn't"
    with scenarios {
  lens = "a0000000-a0010000"
  with_tool(() => {
    made_again = of_file("60000000-60020000", 7, "/tmp/tileA", access: "rw-s")
    protected = of_file(lens, 11, "/opt/lens.old (deleted)", access: "r--p")
    samples = [
      converter_at(0, [scratch("A")]),
      converter_at(30, [scratch("A"), of_file(lens, 11, "/opt/lens.so")]),
      converter_at(60, [scratch("A"), of_file(lens, 11, "/opt/lens.old")]),
      converter_at(90, [scratch("A"), of_file(lens, 11, "/opt/lens.old (deleted)")]),
      converter_at(120, [made_again, protected]),
    ]

    write_file("rec", recording_of(samples))
    expect run_command("blockers rec") == CommandResult {
      stdout: """
        Sample:       5, at 2027-01-07T10:02:00.000Z
        Range:        2.99 GiB at 00010000-c0000000
        Free:         2.87 GiB in 4 gaps
        Largest gap:  1.25 GiB at 10000000-60000000

        Removing 1 mapping would open 2.25 GiB at 10000000-a0000000.
        Removing 2 mappings would open 2.74 GiB at 10000000-bfedf000.

        In the way of 2.74 GiB:
          60000000-60020000  128 KiB  /tmp/tileA               appeared between 2027-01-07T10:01:30.000Z and 2027-01-07T10:02:00.000Z (sample 5)
          a0000000-a0010000   64 KiB  /opt/lens.old (deleted)  appeared between 2027-01-07T10:00:00.000Z and 2027-01-07T10:00:30.000Z (sample 2)

        """,
    }
  })
}

// Returns a recording in which the tile comes, grows four times, and then has these addresses.
fn leak_recording(last: Str) -> Text {
  spans = List.filled_by(5, i => "60000000-{(0x60010000 + i * 0x4000).hex(8)}") + ["{last}"]
  later = List.filled_by(spans.size, i => converter_at(30 * (i + 1), [anonymous(spans[i])]))
  recording_of([converter_at(0)] + later)
}

test "each part of a leak keeps its own date" with scenarios {
  with_tool(() => {
    write_file("rec", leak_recording(last: "60000000-60024000"))
    expect run_command("blockers rec --lasting 1m") == CommandResult {
      stdout: """
        Sample:       7, at 2027-01-07T10:03:00.000Z
        Range:        2.99 GiB at 00010000-c0000000
        Free:         2.87 GiB in 3 gaps
        Passing:      32 KiB, counted as free
        Largest gap:  1.49 GiB at 6001c000-bfedf000

        Removing 1 mapping would open 2.74 GiB at 10000000-bfedf000.

        In the way of 2.74 GiB:
          60000000-6001c000  112 KiB  (anonymous)  appeared between 2027-01-07T10:00:00.000Z and 2027-01-07T10:00:30.000Z (sample 2), last grew in sample 5

        """,
    }

    write_file("rec", leak_recording(last: "60010000-60018000"))
    expect run_command("blockers rec") == CommandResult {
      stdout: """
        Sample:       7, at 2027-01-07T10:03:00.000Z
        Range:        2.99 GiB at 00010000-c0000000
        Free:         2.87 GiB in 3 gaps
        Largest gap:  1.49 GiB at 60018000-bfedf000

        Removing 1 mapping would open 2.74 GiB at 10000000-bfedf000.

        In the way of 2.74 GiB:
          60010000-60018000  32 KiB  (anonymous)  appeared between 2027-01-07T10:00:30.000Z and 2027-01-07T10:01:00.000Z (sample 3), last grew in sample 4

        """,
    }
  })
}

test "what stays through a sample with many changes keeps its date" with scenarios {
  with_tool(() => {
    starts = List.filled_by(12, i => 0x20000000 + i * 0x0c000000)
    tiles = starts.map(start => anonymous("{start.hex(8)}-{(start + 0x10000).hex(8)}"))
    left = [
      anonymous("50000000-50020000"),
      of_file("70000000-70010000", 11, "/opt/lens.so"),
      anonymous("98000000-98010000"),
    ]

    write_file("rec", recording_of([
      converter_at(0),
      converter_at(30, tiles),
      converter_at(60, left),
    ]))
    expect run_command("history rec 512M") == CommandResult {
      stdout: """
        sample  time                      mappings         free  largest gap  buffers
             1  2027-01-07T10:00:00.000Z         3     2.87 GiB     2.74 GiB  fit at 10000000-30000000
             2  2027-01-07T10:00:30.000Z        15     2.87 GiB   446.80 MiB  don't fit
             3  2027-01-07T10:01:00.000Z         6     2.87 GiB        1 GiB  fit at 10000000-30000000

        Sample:       3, at 2027-01-07T10:01:00.000Z
        Range:        2.99 GiB at 00010000-c0000000
        Free:         2.87 GiB in 5 gaps
        Largest gap:  1 GiB at 10000000-50000000

        Removing 1 mapping would open 1.50 GiB at 10000000-70000000.
        Removing 2 mappings would open 2.12 GiB at 10000000-98000000.
        Removing 3 mappings would open 2.74 GiB at 10000000-bfedf000.

        In the way of 2.74 GiB:
          50000000-50020000  128 KiB  (anonymous)   appeared between 2027-01-07T10:00:00.000Z and 2027-01-07T10:00:30.000Z (sample 2), last grew in sample 3
          70000000-70010000   64 KiB  /opt/lens.so  appeared between 2027-01-07T10:00:30.000Z and 2027-01-07T10:01:00.000Z (sample 3)
          98000000-98010000   64 KiB  (anonymous)   appeared between 2027-01-07T10:00:00.000Z and 2027-01-07T10:00:30.000Z (sample 2)

        """,
    }
  })
}
