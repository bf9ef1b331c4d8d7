#!/usr/bin/env python3
"""Empties a real watch's recording while it writes nonstop, so at any point of a write."""
import os
import subprocess
import time

from support import finish_watch, start_watch

with subprocess.Popen(["cat"], stdin=subprocess.PIPE) as idle:
    for attempt in range(100):
        name = f"session{attempt}"
        watch = start_watch(idle.pid, "--every=1us", "-o", name)
        time.sleep(attempt * 0.00005)
        os.truncate(name, 0)
        time.sleep(attempt % 2 * 0.01)
        watch.terminate()

        _, errors = finish_watch(watch, code=2)
        assert errors == (
            f"room: {name}: it was cut short during the watch, so the recording is incomplete\n"
        ), errors

    # An editor or `sed -i` puts another file in its place, here after the last sample.
    watch = start_watch(idle.pid, "--every=1h", "-o", "session")
    open("empty", "w").close()
    os.replace("empty", "session")
    watch.terminate()
    _, errors = finish_watch(watch, code=2)
    assert "so the recording is incomplete" in errors, errors
