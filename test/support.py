"""What the scripts share: the built program, and a 32-bit process that does as it's told."""
import os
import struct
import subprocess
import sys

PROGRAM = os.environ["PROGRAM"]
PAGE, MIB = 1 << 12, 1 << 20

MUNMAP, MMAP = 91, 192
PRIVATE_ANONYMOUS, NO_RESERVE, FIXED_NO_REPLACE = 0x22, 0x4000, 0x100000


def room(*arguments, code=0):
    """Runs the program, checks its exit code, and returns its lines."""
    done = subprocess.run([PROGRAM, *map(str, arguments)], capture_output=True, text=True)
    assert done.returncode == code, (done.returncode, done.stdout[-2000:], done.stderr)
    return done.stdout.splitlines()


def span(text):
    start, end = text.split("-")
    return int(start, 16), int(end, 16)


class Converter:
    def __enter__(self):
        source = os.path.join(os.path.dirname(os.path.abspath(__file__)), "converter.c")
        flags = "-m32 -O1 -static -nostdlib -ffreestanding -fno-pie -fno-stack-protector".split()
        try:
            subprocess.run(["gcc", *flags, source, "-o", "converter"], check=True)
            self.process = subprocess.Popen(
                ["./converter"], stdin=subprocess.PIPE, stdout=subprocess.PIPE, bufsize=0
            )
        except (OSError, subprocess.CalledProcessError) as error:
            with open(os.environ["SKIP_FILE"], "w") as reason:
                reason.write(f"this machine can't build and run 32-bit x86 programs: {error}")
            sys.exit(0)

        self.pid = self.process.pid
        self.unmap(0x10000, PAGE)  # Once it answers, it has finished starting.
        return self

    def __exit__(self, *_):
        self.process.kill()
        self.process.wait()

    def send(self, *words):
        self.process.stdin.write(struct.pack("6I", *words, *[0] * (6 - len(words))))

    def call(self, *words):
        self.send(*words)
        (result,) = struct.unpack("I", self.process.stdout.read(4))
        return None if result > 0xFFFFF000 else result

    def map(self, size, at=None, access=3):
        """Returns the new mapping's address, or None if the kernel has no room for it."""
        flags = PRIVATE_ANONYMOUS | NO_RESERVE | (FIXED_NO_REPLACE if at else 0)
        return self.call(MMAP, at or 0, size, access, flags, 0xFFFFFFFF)

    def would_give(self, at):
        """Says whether the kernel gives out this page when it's asked to, but not forced to."""
        given = self.call(MMAP, at, PAGE, 3, PRIVATE_ANONYMOUS, 0xFFFFFFFF)
        self.unmap(given, PAGE)
        return given == at

    def unmap(self, at, size):
        assert self.call(MUNMAP, at, size) == 0
