#!/usr/bin/env python3
"""Checks that a watch of a real process still gives its report when the recording fails."""
import resource
import subprocess

from support import PROGRAM, room


def limit_files():
    resource.setrlimit(resource.RLIMIT_FSIZE, (32 << 10, 32 << 10))


# The kernel cuts a line of the recording short, and sends SIGXFSZ.
with subprocess.Popen(["cat"], stdin=subprocess.PIPE) as idle:
    command = [PROGRAM, "watch", str(idle.pid), "--every=1ms", "--samples=500", "-o", "session"]
    watch = subprocess.run(command, capture_output=True, text=True, preexec_fn=limit_files)

with open("session") as session:
    saved = session.read().count("\n")

assert watch.returncode == 2 and "\nSample:       500, " in watch.stdout, watch
assert watch.stderr == (
    'room: "session": it\'s too large, so the recording is incomplete, '
    f"and the last sample saved is {saved}\n"
), watch
assert room("blockers", "session", "--sample", saved)[0].startswith(f"Sample:       {saved}, ")
