#!/usr/bin/env python3
"""Runs each command on about as many mappings as Linux allows a process, which is 65,530."""
import json
import time

from support import PAGE, Converter, room

COUNT = 65_000


def timed(*arguments, code=0):
    began = time.monotonic()
    lines = room(*arguments, code=code)
    print(f"{time.monotonic() - began:5.2f} s  {' '.join(map(str, arguments[:5]))}")
    return lines


with Converter() as converter:
    # The gaps between these are 11 pages each.
    first = 0x10000000
    for index in range(COUNT):
        assert converter.map(PAGE, first + 12 * index * PAGE)
    within = f"--range={first:x}-{first + 12 * COUNT * PAGE:x}"
    pid = converter.pid

    assert len(timed("map", pid, within)) == 2 * COUNT + 4
    advice = timed("blockers", pid, within, "-n1000")
    assert advice[1003] == "Removing 1,000 mappings would open 46.91 MiB at 10001000-12eec000."
    # The first 500 mappings are movable, with a mark each.
    movable = [f"--movable={first + 12 * index * PAGE:#x}" for index in range(500)]
    advice = timed("blockers", pid, within, "-n1000", *movable)
    assert advice[503:505] == ["Removing 500 mappings would open 23.43 MiB at 10000000-11770000.", ""]
    assert len(timed("fit", pid, within, *["20K", "24K"] * 5000)) == 10_005
    timed("fit", pid, within, "45K", code=1)
    timed("watch", pid, within, "44K", "--every=1ms", "--samples=10", "-o", "session")
    timed("watch", pid, within, "44K", "--lasting=1s", "--every=1ms", "--samples=10")
    timed("watch", pid, within, "44K", "--every=1ms", "--samples=10", *movable)

# An hour's recording, at a sample a second, in which a mapping comes or goes once a minute.
with open("session") as session:
    start = session.readline()
unchanged = {**json.loads(start), "added": []}
with open("hour", "w") as hour:
    hour.write(start)
    for second in range(1, 3600):
        entry = dict(unchanged)
        if second % 120 == 60:
            entry["added"] = [{"span": "00100000-00101000"}]
        elif second % 120 == 0:
            entry["removed"] = ["00100000-00101000"]
        hour.write(json.dumps(entry) + "\n")

assert timed("history", "hour", "44K").index("") == 1 + 60

# Here nearly all the mappings appear in sample 2, and come of age half an hour later.
whole = json.loads(start)
stack = [mapping for mapping in whole["added"] if mapping.get("name") == "[stack]"]
others = [mapping for mapping in whole["added"] if mapping not in stack]
with open("hour") as hour, open("aging", "w") as aging:
    for second, line in enumerate(hour):
        entry = json.loads(line)
        entry["at"] = f"2027-01-07T10:{second // 60:02}:{second % 60:02}Z"
        if second < 2:
            entry["added"] = [stack, others][second]
        aging.write(json.dumps(entry) + "\n")

lines = timed("history", "aging", "48K", "--lasting=30m", within)
assert [line.split()[0] for line in lines[1 : lines.index("")]] == ["1", "1802"], lines
assert "The buffers last fitted in sample 1, at 2027-01-07T10:00:00.000Z." in lines
lines = timed("history", "aging", "48K", "--lasting=30m", within, *movable)
assert "Removing 3 mappings would open 188 KiB at 10001000-10030000." in lines, lines
assert len(timed("map", "aging", "--lasting=30m", within)) == 2 * COUNT + 6
lines = timed("blockers", "aging", "--lasting=1h", within)
assert "Passing:      253.90 MiB, counted as free" in lines, lines
timed("fit", "aging", "48K", "--lasting=1h", within)
