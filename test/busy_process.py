#!/usr/bin/env python3
"""Checks that an hour's recording of a large, busy process is read in seconds."""
from support import ABOVE, BELOW, HOUR, many_pages, room_within, write_recording

pages = many_pages()

# On a slow machine, `blockers` takes about 1 s, and `history` 11 to 15 s. A build that copied and
# dated the whole map for each sample took 47 s and 123 s there.
for name, image, largest in [
    ("above", ABOVE, "1.51 GiB at 7f36b000-e0000000"),
    ("below", BELOW, "2 GiB at 7f36b000-ff6e2000"),
]:
    write_recording(name, HOUR, lambda i: [image] * (i % 2), pages)
    lines, _ = room_within(10, "blockers", name)
    assert f"Largest gap:  {largest}" in lines, lines
    lines, _ = room_within(40, "history", name, "100M", "--lasting=90s")
    assert lines.index("") == 2 and "Passing:      128 MiB, counted as free" in lines, lines
    assert "The buffers last fitted in sample 3600, at 2027-01-07T10:59:59.000Z." in lines, lines

# A map that stands still costs nothing, even if its young mappings lie between its old ones.
write_recording("still", HOUR, lambda i: [], staying=pages[::2], arriving=pages[1::2])
room_within(2, "history", "still", "100M", "--lasting=2h")
