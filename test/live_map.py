#!/usr/bin/env python3
"""Checks `room map` against the kernel, on a real 32-bit process."""
import os
import subprocess

from support import PAGE, PROGRAM, Converter, room, span


def regions(source):
    lines = room("map", source)
    return [(span(line.split()[0]), line.split()[3]) for line in lines[: lines.index("")]]


# The mappings are the kernel's, and with the gaps they leave no hole.
with Converter() as converter:
    for at in (0x30000000, 0x60000000, 0x90000000):
        assert converter.map(PAGE, at) == at

    shown = regions(converter.pid)
    with open(f"/proc/{converter.pid}/maps") as lines:
        real = [(span(line.split()[0]), line.split()[1]) for line in lines]
    assert [region for region in shown if region[1] not in ("gap", "----")] == real
    assert all(below[0][1] == above[0][0] for below, above in zip(shown, shown[1:]))

    # A pipe can only be read once, and a file on standard input is read again from its start.
    with open(f"/proc/{converter.pid}/maps") as live:
        for stdin in ({"stdin": live}, {"input": open(live.name).read()}):
            command = [PROGRAM, "map", "/dev/stdin"]
            printed = subprocess.run(command, capture_output=True, text=True, **stdin)
            assert printed.stdout.splitlines() == room("map", converter.pid), printed

    # The kernel gives out each gap whole, but nothing much larger, and then no gap is left.
    gaps = sorted((end - start for (start, end), use in shown if use == "gap"), reverse=True)
    assert converter.map(gaps[0] + 0x10000) is None
    for size in gaps:
        assert converter.map(size) is not None, size
    assert not any(use == "gap" for _, use in regions(converter.pid))

# Near the stack, the gaps are just the pages that the kernel gives out, whether the megabyte below
# it is empty, or has a mapping across its edge, or one or two inside it.
for intruders in ([], [(258, 4)], [(100, 1)], [(200, 1), (1, 1)]):
    with Converter() as converter:
        [stack] = [end for (_, end), use in regions(converter.pid) if use == "----"]
        for pages_below, count in intruders:
            assert converter.map(count * PAGE, stack - pages_below * PAGE)

        gaps = [where for where, use in regions(converter.pid) if use == "gap"]
        for at in range(stack - 300 * PAGE, stack, PAGE):
            is_in_gap = any(start <= at < end for start, end in gaps)
            assert converter.would_give(at) == is_in_gap, (intruders, (stack - at) // PAGE)

# Two pages move in step at the two ends of a long map, so a torn read shows them far apart.
with Converter() as converter:
    low, high, places = 0x10000000, 0x80000000, 65536
    for index in range(3000):
        converter.map(PAGE, 0x40000000 + 2 * index * PAGE)
    converter.map(PAGE, low)
    converter.map(PAGE, high)
    converter.send(0, low, high)

    # The live file is as safe a source as the id, even under another name.
    os.symlink(f"/proc/{converter.pid}/maps", "link")
    for source in [converter.pid, f"/proc/{converter.pid}/maps", "link"] * 40:
        starts = [start for (start, _), use in regions(source) if use != "gap"]
        [low_at] = [at - low for at in starts if low <= at < low + places * PAGE]
        [high_at] = [at - high for at in starts if high <= at < high + places * PAGE]
        assert (low_at - high_at) // PAGE % places in (0, 1), (source, low_at, high_at)
