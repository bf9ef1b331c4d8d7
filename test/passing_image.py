#!/usr/bin/env python3
"""Watches a real process with --lasting, as Linux merges an image with a tile that stays."""
import re
import signal

from support import MIB, PAGE, Converter, finish_watch, room, span, start_watch

START, TILE, END = 0x40000000, 0x70000000, 0xA0000000
WITHIN = f"--range={START:x}-{END:x}"

with Converter() as converter:
    lasting = start_watch(converter.pid, WITHIN, "--every=20ms", "1G", "--lasting=200ms", "-o", "session")
    assert lasting.stdout.readline().endswith("  would fit at 40000000-80000000\n")

    # The line comes when the tile is of age, though the map hasn't changed since it was made.
    assert converter.map(16 * PAGE, TILE) == TILE
    assert lasting.stdout.readline().endswith("  don't fit\n")
    lasting.send_signal(signal.SIGINT)
    report, _ = finish_watch(lasting)

    # They really fitted just until the tile appeared.
    fitted = int(re.search(r"last fitted in sample (\d+),", report)[1])
    assert report.endswith(f" (sample {fitted + 1})\n"), report
    assert "The buffers fit." in room("fit", "session", "1G", WITHIN, "--sample", fitted)

    # The tile is there from the start of this watch, and the kernel joins an image to it.
    plain = start_watch(converter.pid, WITHIN, "--every=20ms", "-o", "merged")
    plain.stdout.readline()
    assert converter.map(TILE - START, START) == START
    plain.stdout.readline()
    plain.send_signal(signal.SIGINT)
    report, _ = finish_watch(plain)
    assert "\n  40000000-70010000  " in report, report

    lines = room("blockers", "merged", "--lasting=1h", WITHIN)
    assert "Passing:      768 MiB, counted as free" in lines, lines
    assert lines[-1].startswith("  70000000-70010000  64 KiB  (anonymous)  already there"), lines

    # The kernel only gives out the addresses that would fit once the image has gone.
    start, end = span(room("fit", "merged", "768M", "--lasting=1h", WITHIN)[-1].split()[2])
    assert end - start == 768 * MIB and converter.map(end - start, start) is None
    converter.unmap(START, TILE - START)
    assert converter.map(end - start, start) == start
