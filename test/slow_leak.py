#!/usr/bin/env python3
"""Checks that a day's recording of a slow leak is read in seconds."""
import random

from support import MIB, PAGE, mapping, room_within, write_recording

DAY, START, END, STEP = 86_400, 0x60000000, 0x60010000, 16 << 10
FIRST = "already there at 2027-01-07T10:00:00.000Z (sample 1)"

write_recording("up", DAY, lambda i: [mapping(START, END + i * STEP)])
write_recording("down", DAY, lambda i: [mapping(START - i * STEP, END)])
for name, whole, lasting in [
    ("up", "60000000-b460c000", "60000000-b44a4000"),
    ("down", "0ba04000-60010000", "0bb6c000-60010000"),
]:
    lines, _ = room_within(5, "blockers", name)
    assert lines[-1] == f"  {whole}  1.31 GiB  (anonymous)  {FIRST}, last grew in sample 86400"
    lines, _ = room_within(5, "history", name, "1G", "--lasting=90s")
    assert lines[-1] == f"  {lasting}  1.31 GiB  (anonymous)  {FIRST}, last grew in sample 86310"
    assert "Passing:      1.40 MiB, counted as free" in lines

# However a few mappings change, the time has to go with the number of samples.
rng = random.Random(1)
OTHER = 0xA0000000
shapes = {
    "both-ends": lambda i: [mapping(START - i * PAGE, END + i * PAGE)],
    "two-leaks": lambda i: [mapping(START - i * PAGE, END), mapping(OTHER, OTHER + (1 + i) * PAGE)],
    "sliding": lambda i: [mapping(START + i * PAGE, END + 2 * i * PAGE)],
    "with-images": lambda i: [mapping(START, END + i * STEP + i % 2 * 64 * MIB)],
    "file": lambda i: [mapping(START, END + i * PAGE, "/tmp/log (deleted)", inode=7)],
    "jittering": lambda i: [
        mapping(START - (i + rng.randrange(9)) * PAGE, END + (i + rng.randrange(9)) * PAGE)
    ],
    "split-anywhere": lambda i: [
        mapping(START, middle := START + rng.randrange(1, 16 + i) * PAGE, "[anon:used]"),
        mapping(middle, END + i * PAGE),
    ],
}
for name, shape in shapes.items():
    write_recording(name, DAY // 2, shape)
    write_recording("short", DAY // 8, shape)
    for command, *options in [
        ["blockers"],
        ["history", "1G"],
        ["history", "1G", "--lasting=90s"],
        ["history", "1G", "--lasting=6h"],
    ]:
        _, short = room_within(5, command, "short", *options)
        _, long = room_within(5, command, name, *options)
        assert long < 8 * short + 0.5, (name, command, options)
