#!/usr/bin/env python3
"""Empties a real watch's recording while it writes nonstop, so at any point of a write."""
import os
import subprocess
import time

from support import PROGRAM

with subprocess.Popen(["cat"], stdin=subprocess.PIPE) as idle:
    for attempt in range(100):
        name = f"session{attempt}"
        command = [PROGRAM, "watch", str(idle.pid), "--every=1us", "-o", name]
        watch = subprocess.Popen(command, stdout=subprocess.PIPE, stderr=subprocess.PIPE, text=True)
        watch.stdout.readline()
        time.sleep(attempt * 0.00005)
        os.truncate(name, 0)
        time.sleep(attempt % 2 * 0.01)
        watch.terminate()

        output, errors = watch.communicate()
        assert watch.returncode == 2 and "Largest gap:" in output, (watch.returncode, errors)
        assert errors == (
            f"room: {name}: it was cut short during the watch, so the recording is incomplete\n"
        ), errors

    # An editor or `sed -i` puts another file in its place, here after the last sample.
    command = [PROGRAM, "watch", str(idle.pid), "--every=1h", "-o", "session"]
    watch = subprocess.Popen(command, stdout=subprocess.PIPE, stderr=subprocess.PIPE, text=True)
    watch.stdout.readline()
    open("empty", "w").close()
    os.replace("empty", "session")
    watch.terminate()
    output, errors = watch.communicate()
    assert watch.returncode == 2 and "Largest gap:" in output, (watch.returncode, errors)
    assert "so the recording is incomplete" in errors, errors
