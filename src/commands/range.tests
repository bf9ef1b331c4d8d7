// A --range that's wider than the default.
import server/scenarios { CommandResult, run_command, start_command, wait, write_file }
import ../fixtures { Few, page, pages }
import ../samples { anonymous, converter_at, of_file, recording_of }
import ../spans { Span }
import ./tool { high_warning, lost_start_warning, with_tool }

// A converter on a kernel that keeps the top gigabyte for itself.
const three_gigabytes = """
  08048000-08148000 r-xp 00000000 08:01 10   /opt/convert
  08148000-10000000 rw-p 00000000 00:00 0   [heap]
  40000000-40010000 rw-p 00000000 00:00 0
  70000000-70010000 rw-p 00000000 00:00 0
  a0000000-a0010000 r-xp 00000000 08:01 11   /opt/lens.so
  bffdf000-c0000000 rw-p 00000000 00:00 0   [stack]

  """

const low_warning =
  "room: --range starts below 00010000, and Linux may not give out those addresses\n"

test "fit uses a range that's wider than the default, but warns of each end" with scenarios {
  with_tool(() => {
    write_file("m", three_gigabytes)
    expect run_command("fit m 900M --range 0-ffffffff") == CommandResult {
      stdout: """
        Range:        3.99 GiB at 00000000-ffffffff
        Free:         3.87 GiB in 6 gaps
        Largest gap:  1023.99 MiB at c0000000-ffffffff

        The buffers fit.
          buffer 1  c0000000-f8400000  900 MiB

        """,
      stderr: low_warning + high_warning(0xc0000000),
    }

    expect run_command("fit m 64M --range 0-08048000") == CommandResult {
      stdout: """
        Range:        128.28 MiB at 00000000-08048000
        Free:         128.28 MiB in 1 gap
        Largest gap:  128.28 MiB at 00000000-08048000

        The buffers fit.
          buffer 1  00000000-04000000  64 MiB

        """,
      stderr: low_warning,
    }

    write_file("m", three_gigabytes + "ffffe000-fffff000 r-xp 00000000 00:00 0   [vdso]\n")
    expect run_command("fit m 1G --range c0000000-fffff000") == CommandResult {
      exit_code: 1,
      stdout: """
        Range:        1023.99 MiB at c0000000-fffff000
        Free:         1023.99 MiB in 1 gap
        Largest gap:  1023.99 MiB at c0000000-ffffe000

        The buffers don't fit.
        They need more than the 1023.99 MiB that's free.

        """,
      stderr: high_warning(0xc0000000),
    }
  })
}

test "map and blockers warn of a range that's a page too wide" with scenarios {
  with_tool(() => {
    write_file("m", three_gigabytes)
    expect run_command("map m --range bffdf000-c0001000") == CommandResult {
      stdout: """
        bffdf000-c0000000  132 KiB  rw-p  [stack]
        c0000000-c0001000    4 KiB  gap

        Range:        136 KiB at bffdf000-c0001000
        Free:         4 KiB in 1 gap
        Largest gap:  4 KiB at c0000000-c0001000

        """,
      stderr: high_warning(0xc0000000),
    }

    expect run_command("blockers m -n 1 --range 0000f000-50000000") == CommandResult {
      stdout: """
        Range:        1.24 GiB at 0000f000-50000000
        Free:         1.12 GiB in 3 gaps
        Largest gap:  768 MiB at 10000000-40000000

        Removing 1 mapping would open 1 GiB at 10000000-50000000.

        In the way of 1 GiB:
          40000000-40010000  64 KiB  (anonymous)
        One map can't say when they appeared, but `room watch` can.

        """,
      stderr: low_warning,
    }
  })
}

test "history warns of a wide range just once" with scenarios {
  with_tool(() => {
    tiles = [anonymous("40000000-40010000"), anonymous("70000000-70010000")]
    plugin = of_file("a0000000-a0010000", 11, "/opt/lens.so")
    write_file("rec", recording_of([converter_at(0), converter_at(1, tiles + [plugin])]))
    expect run_command("history rec --range a0000000-d0000000") == CommandResult {
      stdout: """
        sample  time                      mappings         free  largest gap
             1  2027-01-07T10:00:00.000Z         3   766.87 MiB   510.87 MiB
             2  2027-01-07T10:00:01.000Z         6   766.80 MiB   510.80 MiB

        Sample:       2, at 2027-01-07T10:00:01.000Z
        Range:        768 MiB at a0000000-d0000000
        Free:         766.80 MiB in 2 gaps
        Largest gap:  510.80 MiB at a0010000-bfedf000

        Removing 1 mapping would open 510.87 MiB at a0000000-bfedf000.

        In the way of 510.87 MiB:
          a0000000-a0010000  64 KiB  /opt/lens.so  appeared between 2027-01-07T10:00:00.000Z and 2027-01-07T10:00:01.000Z (sample 2)

        """,
      stderr: high_warning(0xc0000000),
    }
  })
}

// Where a process's memory ends. Up to 00010000, it has no default range.
fn top_of_memory(top: Few) -> Int { (14 + top) * page }

fn map_up_to(top: Few) -> Text {
  end = top_of_memory(top)
  "{Span { start: end - page, end }} rw-p 0 00:00 0\n"
}

// Returns the warnings that a run owes once it has used maps with these tops, in order.
fn owed_warnings(range: Span, tops: [Few]) -> Text {
  passed = tops.map(top_of_memory).first_where(end => 0x10000 < end < range.end)
  (if range.start < 0x10000 { low_warning } else { "" })
    + (if passed is some(end) { high_warning(end) } else { "" })
}

test "every command warns once of each end that's past the default range of a map that it uses" (
  first_top: Few,
  later_tops: List<Few>,
  first_page: Few,
  extra_pages: Few,
  is_a_byte_wider: Bool,
) with scenarios {
  tops = [first_top] + later_tops.first_items(3)
  whole = pages(13 + first_page, 14 + first_page + extra_pages)
  range = if is_a_byte_wider { Span { start: whole.start - 1, end: whole.end + 1 } } else { whole }
  with_tool(() => {
    write_file("/proc/42/maps", map_up_to(first_top))
    watcher = start_command("watch 42 4K --every 1m -o session --range {range}")
    for index, top in tops {
      write_file("/proc/42/maps", map_up_to(top))
      wait(if index == 0 { 30s } else { 1m })
      expect watcher.stderr() == owed_warnings(range, tops[..index + 1])
    }

    watcher.signal(:int)
    expect watcher.wait_for_exit(1m) == 0 and watcher.stderr() == owed_warnings(range, tops)

    no_stack = lost_start_warning("session")
    for index, top in tops {
      options = "--sample {index + 1} --range {range}"
      expect run_command("history session {options}").stderr
        == no_stack + owed_warnings(range, tops[..index + 1])
      for command in ["map session", "fit session 8K", "blockers session"] {
        expect run_command("{command} {options}").stderr == no_stack + owed_warnings(range, [top])
      }
    }
  })
}
