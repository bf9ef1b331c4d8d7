#!/usr/bin/env python3
"""Runs each command on about as many mappings as Linux allows a process, which is 65,530."""
from support import HOUR, PAGE, Converter, mapping, room_within, write_recording

# The gaps between these are 11 pages each.
COUNT, FIRST, STRIDE = 65_000, 0x10000000, 12 * PAGE
starts = range(FIRST, FIRST + COUNT * STRIDE, STRIDE)
within = f"--range={starts.start:x}-{starts.stop:x}"

# The first 500 mappings are movable, with a mark each.
movable = [f"--movable={start:#x}" for start in starts[:500]]

# On a slow machine, none of these commands takes much over a second.
LIMIT = 10

with Converter() as converter:
    for start in starts:
        assert converter.map(PAGE, start)
    pid = converter.pid

    lines, _ = room_within(LIMIT, "map", pid, within)
    assert len(lines) == 2 * COUNT + 4
    lines, _ = room_within(LIMIT, "blockers", pid, within, "-n1000")
    assert lines[1003] == "Removing 1,000 mappings would open 46.91 MiB at 10001000-12eec000."
    lines, _ = room_within(LIMIT, "blockers", pid, within, "-n1000", *movable)
    assert lines[503:505] == ["Removing 500 mappings would open 23.43 MiB at 10000000-11770000.", ""]
    lines, _ = room_within(LIMIT, "fit", pid, within, *["20K", "24K"] * 5000)
    assert len(lines) == 10_005
    room_within(LIMIT, "fit", pid, within, "45K", code=1)

    watch = ["watch", pid, within, "44K", "--every=1ms", "--samples=10"]
    room_within(LIMIT, *watch, "--lasting=1s")
    room_within(LIMIT, *watch, *movable)
    watched, _ = room_within(LIMIT, *watch, "-o", "session")
    lines, _ = room_within(LIMIT, "history", "session", within, "44K")
    assert lines == watched, (lines, watched)


def every_other_minute(second):
    return [mapping(0x100000, 0x101000)] * (second // 60 % 2)


# An hour's recording, in which a mapping comes or goes once a minute.
pages = [mapping(start, start + PAGE) for start in starts]
write_recording("hour", HOUR, every_other_minute, staying=pages)
lines, _ = room_within(LIMIT, "history", "hour", "44K")
assert lines.index("") == 1 + 60

# Here nearly all the mappings appear in sample 2, and come of age half an hour later.
write_recording("aging", HOUR, every_other_minute, arriving=pages)
lines, _ = room_within(LIMIT, "history", "aging", "48K", "--lasting=30m", within)
assert [line.split()[0] for line in lines[1 : lines.index("")]] == ["1", "1802"], lines
assert "The buffers last fitted in sample 1, at 2027-01-07T10:00:00.000Z." in lines
lines, _ = room_within(LIMIT, "history", "aging", "48K", "--lasting=30m", within, *movable)
assert "Removing 3 mappings would open 188 KiB at 10001000-10030000." in lines, lines
lines, _ = room_within(LIMIT, "map", "aging", "--lasting=30m", within)
assert len(lines) == 2 * COUNT + 6
lines, _ = room_within(LIMIT, "blockers", "aging", "--lasting=1h", within)
assert "Passing:      253.90 MiB, counted as free" in lines, lines
room_within(LIMIT, "fit", "aging", "48K", "--lasting=1h", within)
