#!/usr/bin/env python3
"""Plays out the spec's story on a real 32-bit process, and has the kernel confirm each answer."""
import os
import re
import signal
import time
from datetime import datetime

from support import MIB, PAGE, Converter, finish_watch, room, span, start_watch

PANORAMA = 1536 * MIB


def seconds(text):
    return datetime.fromisoformat(text.replace("Z", "+00:00")).timestamp()


with Converter() as converter:
    watch = start_watch(converter.pid, "1.5G", "--every", "20ms", "-o", "session")
    printed = [watch.headings, watch.stdout.readline()]
    start, end = span(printed[1].partition("  fit at ")[2])
    assert end - start == PANORAMA, printed

    # Three small mappings that outlive the images around them. Each gives the watch a new line.
    made = {}
    for at in (0x40000000, 0x80000000, 0xC0000000):
        before = time.time()
        assert converter.map(16 * PAGE, at) == at
        made[at] = (before, time.time())
        printed.append(watch.stdout.readline())

    assert printed[-1].endswith("  don't fit\n"), printed
    assert converter.map(PANORAMA) is None
    assert "The buffers don't fit." in room("fit", converter.pid, "1.5G", code=1)

    watch.send_signal(signal.SIGINT)
    report, _ = finish_watch(watch)
    lines = ("".join(printed) + report).splitlines()
    assert room("history", "session", "1.5G") == lines
    assert os.stat("session").st_mode & 0o777 == 0o600

    # Each is named, with times on either side of when it was made. Times are cut to milliseconds.
    dated = re.findall(r"(\S+) +64 KiB .* between (\S+) and (\S+) ", "\n".join(lines))
    assert [span(where)[0] for where, _, _ in dated] == list(made), lines
    for where, after, by in dated:
        began, finished = made[span(where)[0]]
        assert seconds(after) <= finished and began <= seconds(by) + 0.001, (after, by)

    # The kernel accepts every address of a fit.
    lines = room("fit", converter.pid, "1000M", "600M", "400M", "880M", "100M", "--align", "2M")
    places = [span(line.split()[2]) for line in lines if line.startswith("  buffer")]
    assert len(places) == 5
    for start, end in places:
        assert start % (2 * MIB) == 0 and converter.map(end - start, start) == start
    for start, end in places:
        converter.unmap(start, end - start)

    # With the middle one fixed, removing what's named opens just what's promised.
    text = "\n".join(room("blockers", converter.pid, "--fixed", "0x80000000"))
    start, end = span(re.findall(r"would open .* at (\S+)\.", text)[-1])
    [(blocker_start, blocker_end)] = map(span, re.findall(r"^  (\S+) ", text, re.MULTILINE))
    assert blocker_start != 0x80000000
    converter.unmap(blocker_start, blocker_end - blocker_start)
    assert converter.map(end - start + PAGE) is None
    assert converter.map(end - start) == start

    # A watch ends by itself when the process does, even before its parent has waited for it.
    watch = start_watch(converter.pid, "--every", "1ms")
    converter.process.kill()
    finish_watch(watch)
