#!/usr/bin/env python3
"""Watches a real process whose first thread ends long before it does."""
import subprocess
import sys
import time

from support import finish_watch, room, start_watch

# The first thread ends at a line of input, and the process when its input does.
CHILD = """
import ctypes, os, sys, threading

def work():
    sys.stdin.read()
    os._exit(0)

sys.stdin.readline()
threading.Thread(target=work).start()
ctypes.CDLL(None).pthread_exit(None)
"""


def state(pid):
    with open(f"/proc/{pid}/stat") as stat:
        return stat.read().rpartition(")")[2].split()[0]


with subprocess.Popen([sys.executable, "-c", CHILD], stdin=subprocess.PIPE, bufsize=0) as child:
    watch = start_watch(child.pid, "--every", "10ms")

    child.stdin.write(b"\n")
    while state(child.pid) != "Z":
        time.sleep(0.01)
    time.sleep(1)

    assert watch.poll() is None, "the watch ended before the process did"
    assert any(line.endswith("[stack]") for line in room("map", child.pid))

    child.stdin.close()
    finish_watch(watch)
