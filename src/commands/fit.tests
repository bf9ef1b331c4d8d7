// `room fit`, and the addresses that any command gives buffers.
import server/scenarios { CommandResult, read_file, run_command, write_file }
import ../fixtures { Few, Piece, generated_map, page, pages }
import ../spans { Span }
import ./tool { converter_totals, no_stack_warning, with_tool }

test "fit gives an address for each buffer" with scenarios {
  with_tool(() => {
    expect run_command("fit saved 1000M 1.25G 1.25G --align 1M") == CommandResult {
      stdout: converter_totals + """
        The buffers fit.
          buffer 1  60100000-9e900000  1000 MiB
          buffer 2  10000000-60000000  1.25 GiB
          buffer 3  a0100000-f0100000  1.25 GiB

        """,
    }
  })
}

// Returns the line in which `fit` says why it refuses.
fn reason(arguments: Str) -> Text {
  run = run_command("fit saved {arguments}")
  expect run.exit_code == 1 and run.stdout.lines()[4] == "The buffers don't fit."
  copy run.stdout.lines()[5]
}

test "fit says why buffers don't fit" with scenarios {
  with_tool(() => {
    expect reason("2G 2G") == "They need more than the 3.86 GiB that's free."
    expect reason("1.5G")
      == "3.86 GiB is free, but one needs 1.50 GiB in one piece, "
        + "and the largest gap is 128.08 MiB short."
    expect reason("1G --align 1G")
      == "3.86 GiB is free, but one needs 1 GiB in one piece, "
        + "and no gap has that much from a multiple of 1 GiB."
    expect reason("1G 1G 1G")
      == "3.86 GiB is free, and each would fit alone, but the gaps can't hold them all."
  })
}

test "a search that ran out of steps isn't taken for a no" with scenarios {
  with_tool(() => {
    write_file("halves", "1a000-1b000 rw-p 0 00:00 0\n25000-26000 rw-p 0 00:00 0\n")
    command = "fit halves 20K 16K 16K 12K 8K 8K"
    expect run_command(command).exit_code == 0

    run = run_command("{command} --steps 0")
    expect run.exit_code == 3 and run.stdout.contains("Undecided")

    write_file("/proc/42/maps", read_file("halves") else panic("it was just written"))
    watched = run_command("watch 42 20K 16K 16K 12K 8K 8K --steps 0 --samples 1")
    expect watched.stdout.lines()[1].ends_with("  undecided")
  })
}

// Between the heap and the plugin, a tile leaves two gaps of about 768 MiB.
const two_gaps = """
  08048000-08148000 r-xp 00000000 08:01 10   /opt/convert
  08148000-10000000 rw-p 00000000 00:00 0   [heap]
  40000000-40010000 rw-p 00000000 00:00 0
  70000000-70010000 r-xp 00000000 08:01 11   /opt/lens.so
  bffdf000-c0000000 rw-p 00000000 00:00 0   [stack]

  """

test "aligned buffers get whichever gaps can hold them" with scenarios {
  with_tool(() => {
    write_file("m", two_gaps)
    expect run_command("fit m 512M 768M --align 256M --range 10000000-70000000") == CommandResult {
      stdout: """
        Range:        1.50 GiB at 10000000-70000000
        Free:         1.49 GiB in 2 gaps
        Largest gap:  768 MiB at 10000000-40000000

        The buffers fit.
          buffer 1  50000000-70000000  512 MiB
          buffer 2  10000000-40000000  768 MiB

        """,
    }
  })
}

test "buffers that only fit one at a time get advice, with its warnings" with scenarios {
  with_tool(() => {
    write_file("m", two_gaps)
    expect run_command("fit m 500M 500M 500M --range 10000000-70000000 --fixed lenz")
      == CommandResult {
        exit_code: 1,
        stdout: """
          Range:        1.50 GiB at 10000000-70000000
          Free:         1.49 GiB in 2 gaps
          Largest gap:  768 MiB at 10000000-40000000

          The buffers don't fit.
          1.49 GiB is free, and each would fit alone, but the gaps can't hold them all.

          Removing 1 mapping would open 1.50 GiB at 10000000-70000000.

          In the way of 1.50 GiB:
            40000000-40010000  64 KiB  (anonymous)
          One map can't say when they appeared, but `room watch` can.

          """,
        stderr: "room: --fixed lenz matches no mapping\n",
      }
  })
}

test "fit blames the alignment if a gap is large enough without it" with scenarios {
  with_tool(() => {
    write_file("m", two_gaps.lines()[..4].join("\n") + "\n")
    expect run_command("fit m 600M --align 512M --range 10000000-70000000") == CommandResult {
      exit_code: 1,
      stdout: """
        Range:        1.50 GiB at 10000000-70000000
        Free:         1.49 GiB in 2 gaps
        Largest gap:  768 MiB at 10000000-40000000

        The buffers don't fit.
        1.49 GiB is free, but one needs 600 MiB in one piece, and no gap has that much from a multiple of 512 MiB.

        Removing 1 mapping would open 1.50 GiB at 10000000-70000000.

        In the way of 1.50 GiB:
          40000000-40010000  64 KiB  (anonymous)
        One map can't say when they appeared, but `room watch` can.

        """,
      stderr: no_stack_warning("m"),
    }
  })
}

test "an undecided fit gets the totals, and no advice" with scenarios {
  with_tool(() => {
    write_file("m", two_gaps)
    expect run_command("fit m 200M 160M 160M 120M 80M 80M --steps 0 --range 27000000-59010000")
      == CommandResult {
        exit_code: 3,
        stdout: """
          Range:        800.06 MiB at 27000000-59010000
          Free:         800 MiB in 2 gaps
          Largest gap:  400 MiB at 27000000-40000000

          Undecided: the search ran out of steps. Try again with more --steps.

          """,
      }
  })
}

test "fit refuses sizes and alignments that make no sense" with scenarios {
  with_tool(() => {
    for arguments in ["", "0", "-1", "big", "129P", "1M --align 12K", "1M --align 2K"] {
      run = run_command("fit saved {arguments}")
      expect run.exit_code == 2 and run.stdout == ""
    }
  })
}

// Returns the addresses that come after the word "fit" in the output.
fn places_in(output: Str) -> List<Span> {
  (_, after) = output.cut_text(" fit")
  (verdict, _) = (after else "").cut_text("\n\n")
  verdict.words().filter_map(word => spans.parse_span(word.trim_suffix(",")))
}

test "each command that says the buffers fit gives them free, aligned places of their own" (
  first: Piece,
  rest: List<Piece>,
  first_page: Few,
  extra_pages: Few,
  more_extra_pages: List<Few>,
  is_doubly_aligned: Bool,
) with scenarios {
  map = generated_map([first] + rest.first_items(5))
  range = pages(first_page, 40)
  sizes = ([extra_pages] + more_extra_pages.first_items(4)).map(extra => extra * page + 1)
  alignment = if is_doubly_aligned { 2 * page } else { page }
  asked = "{sizes.map(size => "{size}").join(" ")} --range {range} --align {alignment}"
  with_tool(() => {
    write_file("/proc/42/maps", map.mappings.map(m => "{m.span} rw-p 0 00:00 0\n").join(""))
    fits = run_command("fit 42 {asked}").exit_code == 0
    for command in ["fit 42", "watch 42 --samples 1 -o session", "history session"] {
      output = run_command("{command} {asked}").stdout
      expect output.contains("don't fit") == not fits
      if not fits { continue }

      places = places_in(output)
      expect places.size == sizes.size
      for i, place in places {
        expect place.size() >= sizes[i] and place.start % alignment == 0 and place.is_inside(range)
        expect not map.mappings.any(mapping => mapping.span.overlaps(place))
        expect not places[..i].any(earlier => earlier.overlaps(place))
      }
    }
  })
}
