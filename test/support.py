"""What the scripts share: the built program, and a 32-bit process that does as it's told."""
import datetime
import json
import os
import resource
import struct
import subprocess
import sys

PROGRAM = os.environ["PROGRAM"]
PAGE, MIB = 1 << 12, 1 << 20
HOUR = 3600

MUNMAP, MMAP = 91, 192
PRIVATE_ANONYMOUS, NO_RESERVE, FIXED_NO_REPLACE = 0x22, 0x4000, 0x100000


def room(*arguments, code=0):
    """Runs the program, checks its exit code, and returns its lines."""
    done = subprocess.run([PROGRAM, *map(str, arguments)], capture_output=True, text=True)
    assert done.returncode == code, (done.returncode, done.stdout[-2000:], done.stderr)
    return done.stdout.splitlines()


def room_within(seconds, *arguments, code=0):
    """Like `room`, with a limit on CPU time, which other scripts don't use up. Returns that too."""
    before = sum(resource.getrusage(resource.RUSAGE_CHILDREN)[:2])
    done = subprocess.run(
        [PROGRAM, *map(str, arguments)],
        capture_output=True,
        text=True,
        preexec_fn=lambda: resource.setrlimit(resource.RLIMIT_CPU, (seconds, seconds)),
    )
    used = sum(resource.getrusage(resource.RUSAGE_CHILDREN)[:2]) - before
    command = " ".join(map(str, arguments[:5]))
    print(f"{used:5.2f} s  {command}")
    assert done.returncode == code and not done.stderr, (command, used, done.returncode, done.stderr)
    return done.stdout.splitlines(), used


def start_watch(pid, *options):
    """Starts a watch in the background, and returns it once it has printed its headings."""
    watch = subprocess.Popen(
        [PROGRAM, "watch", str(pid), *options],
        stdout=subprocess.PIPE,
        stderr=subprocess.PIPE,
        text=True,
    )
    watch.headings = watch.stdout.readline()
    assert watch.headings, (watch.wait(), watch.stderr.read())
    return watch


def finish_watch(watch, code=0):
    """Waits for a watch to end, and checks its exit code. Returns its unread output and errors."""
    output, errors = watch.stdout.read(), watch.stderr.read()
    assert watch.wait() == code and "Largest gap:" in output, (watch.returncode, output, errors)
    return output, errors


def span(text):
    start, end = text.split("-")
    return int(start, 16), int(end, 16)


def mapping(start, end, name="", inode=None):
    file = {"file": {"device": "08:01", "inode": inode}} if inode else {}
    return {"span": f"{start:08x}-{end:08x}", "access": "rw-p", **file, "name": name}


def many_pages():
    """Returns about as many mappings as Linux allows a process."""
    starts = range(0x20000000, 0x20000000 + 65_000 * 6 * PAGE, 6 * PAGE)
    return [mapping(start, start + PAGE) for start in starts]


# An image on each side of those pages.
ABOVE, BELOW = mapping(0xE0000000, 0xE8000000), mapping(0x10000000, 0x18000000)


def write_recording(name, count, changing, staying=(), arriving=()):
    """Writes samples a second apart. Each has the program, the stack and `changing(index)`.

    The `staying` mappings are in every sample, and the `arriving` ones in all but the first.
    """
    code = mapping(0x08048000, 0x08148000, "/opt/convert", inode=10)
    first = [code, *staying, mapping(0xFF7E2000, 0xFF803000, "[stack]")]
    newcomers = {0: first, 1: list(arriving)}
    before = []
    with open(name, "w") as file:
        for index in range(count):
            now = sorted(changing(index), key=lambda each: each["span"])
            added = [each for each in now if each not in before] + newcomers.get(index, [])
            at = datetime.datetime(2027, 1, 7, 10) + datetime.timedelta(seconds=index)
            entry = {
                "at": at.isoformat() + "Z",
                "code_address": 0x08048000,
                "removed": [each["span"] for each in before if each not in now],
                "added": sorted(added, key=lambda each: each["span"]),
            }
            print(json.dumps(entry), file=file)
            before = now


class Converter:
    def __enter__(self):
        source = os.path.join(os.path.dirname(os.path.abspath(__file__)), "converter.c")
        flags = "-m32 -O1 -static -nostdlib -ffreestanding -fno-pie -fno-stack-protector".split()
        try:
            subprocess.run(["gcc", *flags, source, "-o", "converter"], check=True)
            self.process = subprocess.Popen(
                ["./converter"], stdin=subprocess.PIPE, stdout=subprocess.PIPE, bufsize=0
            )
        except (OSError, subprocess.CalledProcessError) as error:
            with open(os.environ["SKIP_FILE"], "w") as reason:
                reason.write(f"this machine can't build and run 32-bit x86 programs: {error}")
            sys.exit(0)

        self.pid = self.process.pid
        self.unmap(0x10000, PAGE)  # Once it answers, it has finished starting.
        return self

    def __exit__(self, *_):
        self.process.kill()
        self.process.wait()

    def send(self, *words):
        self.process.stdin.write(struct.pack("6I", *words, *[0] * (6 - len(words))))

    def call(self, *words):
        self.send(*words)
        (result,) = struct.unpack("I", self.process.stdout.read(4))
        return None if result > 0xFFFFF000 else result

    def map(self, size, at=None, access=3):
        """Returns the new mapping's address, or None if the kernel has no room for it."""
        flags = PRIVATE_ANONYMOUS | NO_RESERVE | (FIXED_NO_REPLACE if at else 0)
        return self.call(MMAP, at or 0, size, access, flags, 0xFFFFFFFF)

    def would_give(self, at):
        """Says whether the kernel gives out this page when it's asked to, but not forced to."""
        given = self.call(MMAP, at, PAGE, 3, PRIVATE_ANONYMOUS, 0xFFFFFFFF)
        self.unmap(given, PAGE)
        return given == at

    def unmap(self, at, size):
        assert self.call(MUNMAP, at, size) == 0
