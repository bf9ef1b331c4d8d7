#!/usr/bin/env python3
"""Checks that a day's recording of a slow leak is read in seconds."""
from support import mapping, room_within, write_recording

DAY, START, END, STEP = 86_400, 0x60000000, 0x60010000, 16 << 10
FIRST = "already there at 2027-01-07T10:00:00.000Z (sample 1)"

write_recording("up", DAY, lambda i: [mapping(START, END + i * STEP)])
write_recording("down", DAY, lambda i: [mapping(START - i * STEP, END)])
for name, whole, lasting in [
    ("up", "60000000-b460c000", "60000000-b44a4000"),
    ("down", "0ba04000-60010000", "0bb6c000-60010000"),
]:
    lines, _ = room_within(5, "blockers", name)
    assert lines[-1] == f"  {whole}  1.31 GiB  (anonymous)  {FIRST}, last grew in sample 86400"
    lines, _ = room_within(5, "history", name, "1G", "--lasting=90s")
    assert lines[-1] == f"  {lasting}  1.31 GiB  (anonymous)  {FIRST}, last grew in sample 86310"
    assert "Passing:      1.40 MiB, counted as free" in lines
