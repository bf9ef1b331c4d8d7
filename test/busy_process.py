#!/usr/bin/env python3
"""Checks that an hour's recording of a large, busy process is read in seconds."""
import json
import random

from support import PAGE, mapping, room_within, write_recording

HOUR, FIRST, STRIDE = 3600, 0x20000000, 6 * PAGE
ABOVE, BELOW = mapping(0xE0000000, 0xE8000000), mapping(0x10000000, 0x18000000)
starts = range(FIRST, FIRST + 65_000 * STRIDE, STRIDE)
pages = [mapping(start, start + PAGE) for start in starts]

for name, image, largest in [
    ("above", ABOVE, "1.51 GiB at 7f36b000-e0000000"),
    ("below", BELOW, "2 GiB at 7f36b000-ff6e2000"),
]:
    write_recording(name, HOUR, lambda i: [image] * (i % 2), pages)
    lines, _ = room_within(10, "blockers", name)
    assert f"Largest gap:  {largest}" in lines, lines
    lines, _ = room_within(10, "history", name, "100M", "--lasting=90s")
    assert lines.index("") == 2 and "Passing:      128 MiB, counted as free" in lines, lines
    assert "The buffers last fitted in sample 3600, at 2027-01-07T10:59:59.000Z." in lines, lines

# Wherever the changes are, and whether or not they last, a sample may only cost a few passes over
# the map. These are a sixth as long, and get 3 s.
rng = random.Random(1)
files = [mapping(start, start + PAGE, f"/opt/tile{start:x}", inode=start) for start in starts]
for name, staying, changing in [
    ("both-ends", pages, lambda i: [[ABOVE], [BELOW]][i % 2]),
    ("scattered", pages, lambda i: [
        mapping(start + 2 * PAGE, start + 3 * PAGE) for start in rng.sample(starts, 8)
    ]),
    ("leaking", pages, lambda i: [mapping(0xE0000000, 0xE0010000 + i * PAGE)] + [BELOW] * (i % 2)),
    ("heap", pages, lambda i: [mapping(0x08148000, 0x08150000 + i * PAGE, "[heap]")]),
    ("staying", pages, lambda i: [ABOVE] * (i // 2 % 2)),
    ("files", files, lambda i: [BELOW] * (i % 2)),
]:
    write_recording(name, HOUR // 6, changing, staying)
    room_within(3, "blockers", name)
    for options in [[], ["100M"], ["100M", "1G", "--lasting=1s"], ["100M", "--lasting=90s"]]:
        room_within(3, "history", name, *options)

# A map that stands still costs nothing, even if its young mappings lie between its old ones.
write_recording("still", 2, lambda i: pages[1::2] * i, pages[::2])
with open("still", "a") as still:
    for second in range(2, HOUR):
        at = f"2027-01-07T10:{second // 60:02}:{second % 60:02}Z"
        print(json.dumps({"at": at, "code_address": 0x08048000, "removed": [], "added": []}), file=still)
room_within(2, "history", "still", "100M", "--lasting=2h")
