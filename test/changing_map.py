#!/usr/bin/env python3
"""Checks that a sample costs only a few passes over a large map, whatever changes in it."""
import random

from support import ABOVE, BELOW, HOUR, PAGE, many_pages, mapping, room_within, span, write_recording

rng = random.Random(1)
pages = many_pages()
starts = [span(page["span"])[0] for page in pages]
files = [mapping(start, start + PAGE, f"/opt/tile{start:x}", inode=start) for start in starts]
for name, staying, changing in [
    ("both-ends", pages, lambda i: [[ABOVE], [BELOW]][i % 2]),
    ("scattered", pages, lambda i: [
        mapping(start + 2 * PAGE, start + 3 * PAGE) for start in rng.sample(starts, 8)
    ]),
    ("leaking", pages, lambda i: [mapping(0xE0000000, 0xE0010000 + i * PAGE)] + [BELOW] * (i % 2)),
    ("heap", pages, lambda i: [mapping(0x08148000, 0x08150000 + i * PAGE, "[heap]")]),
    ("staying", pages, lambda i: [ABOVE] * (i // 2 % 2)),
    ("files", files, lambda i: [BELOW] * (i % 2)),
]:
    # Each limit is about three times what the slowest of these takes on a slow machine.
    write_recording(name, HOUR // 6, changing, staying)
    room_within(3, "blockers", name)
    room_within(5, "history", name)
    room_within(5, "history", name, "100M")
    room_within(10, "history", name, "100M", "1G", "--lasting=1s")
    room_within(10, "history", name, "100M", "--lasting=90s")
