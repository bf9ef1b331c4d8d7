#!/usr/bin/env python3
"""Checks that an hour's recording of a large, busy process is read in seconds."""
from support import PAGE, mapping, room_within, write_recording

HOUR, FIRST, STRIDE = 3600, 0x20000000, 6 * PAGE
ABOVE, BELOW = mapping(0xE0000000, 0xE8000000), mapping(0x10000000, 0x18000000)
starts = range(FIRST, FIRST + 65_000 * STRIDE, STRIDE)
pages = [mapping(start, start + PAGE) for start in starts]

for name, image, largest in [
    ("above", ABOVE, "1.51 GiB at 7f36b000-e0000000"),
    ("below", BELOW, "2 GiB at 7f36b000-ff6e2000"),
]:
    write_recording(name, HOUR, lambda i: [image] * (i % 2), pages)
    lines, _ = room_within(10, "blockers", name)
    assert f"Largest gap:  {largest}" in lines, lines
    lines, _ = room_within(10, "history", name, "100M", "--lasting=90s")
    assert lines.index("") == 2 and "Passing:      128 MiB, counted as free" in lines, lines
    assert "The buffers last fitted in sample 3600, at 2027-01-07T10:59:59.000Z." in lines, lines
