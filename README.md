# room

Tracks the gaps in a Linux process's address space, and explains why a large allocation may fail
while plenty of memory is free. It only reads /proc, and never stops or changes the process.

Build it with `stet build -o tmp/room`, and try it on the saved map of a 32-bit photo converter:

    $ tmp/room fit examples/converter.maps 1.5G
    Range:        3.99 GiB at 00010000-ff803000
    Free:         3.86 GiB in 5 gaps
    Largest gap:  1.37 GiB at a0010000-f7ffa000

    The buffers don't fit.
    3.86 GiB is free, but one needs 1.50 GiB in one piece, and the largest gap is 128.08 MiB short.

    Removing 1 mapping would open 2.37 GiB at 60010000-f7ffa000.
    Removing 2 mappings would open 3.62 GiB at 10000000-f7ffa000.

    In the way of 3.62 GiB:
      60000000-60010000  64 KiB  (anonymous)
      a0000000-a0010000  64 KiB  /opt/lens.so
    One map can't say when they appeared, but `room watch` can.

To learn when they appeared, watch the process as it works. This watches your shell:

    tmp/room watch $$ 1.5G --samples 3 -o tmp/session    # or leave out --samples, and use Ctrl-C
    tmp/room history tmp/session 1G 1G                   # when would these have fitted?
    tmp/room blockers tmp/session --sample 2 --fixed libc --fixed-over 16M

## Commands
A SOURCE is a process's id, a recording, or a copy of /proc/PID/maps.

| Command | What it does |
|-|-|
| `map SOURCE` | Lists the mappings and the gaps. |
| `fit SOURCE SIZE...` | Gives each buffer an address, or says why they don't all fit. |
| `blockers SOURCE` | Names the few mappings whose removal would open the largest stretch. |
| `watch PID [SIZE...]` | Takes a sample each second (`--every`), and prints a line when the figures change. When it or the process ends, it names the blockers and when each appeared. `-o FILE` records the samples. |
| `history FILE [SIZE...]` | Does the same from a recording. |

| Option | What it does |
|-|-|
| `--range START-END` | States the addresses to look at. By default they run from 00010000 to the end of the highest mapping. |
| `--align SIZE` | Starts each buffer at a multiple of this power of two. The default is 4K. |
| `--fixed MARK` | Never suggests a mapping with this text in its name, or at this address or START-END. It can be repeated. |
| `--fixed-over SIZE` | Never suggests a larger mapping, such as the image that's being worked on. |
| `-n N` | Suggests at most this many mappings. The default is 3. |
| `--sample N` | Uses this sample of a recording, and not the last. |
| `--steps N` | Sets how long `fit` searches. Dozens of buffers that nearly fill the gaps can leave it undecided. |

It exits with 0, or with 2 for an error. `fit` exits with 1 if the buffers don't fit, and with 3 if
it's undecided.

## What it can't see
- A change that's undone between two samples, or between the two reads of one sample. So anonymous
  memory that's freed and mapped again in that time keeps its old date.
- Other reasons for an allocation to fail, such as `ulimit -v`, or too many mappings.
- Whether the kernel would give out all of a `--range` that's wider than the default.

## How sure it is
**Proved,** for every map:
- The gaps and mappings cover the range exactly, without overlap, and nothing is mapped in a gap.
- A mapping that's fixed is never suggested for removal, even as a part of a file. Which mappings
  count as fixed is only tested.
- Once the named mappings are removed, nothing is mapped in the stretch that they were in the way of.
- The search for a stretch finds the largest that a number of removals can clear. That the advice
  then lists each better choice, with that many mappings, is only tested.
- A process's map is only used if two reads in a row gave the same text.

**Checked on every call:** each buffer of a fit is aligned, large enough and in the range, and
overlaps no mapping and no other buffer. It's proved that no fit is returned without that.

**Only tested:** that "don't fit" is said only when there's no way, and the dates, both against slow
models. So are parsing, recordings and all that's printed. The scripts in test/ have the kernel
confirm the answers on a real 32-bit process, for which they need Python and gcc. With 65,000
mappings, a command takes about 0.2 s.

## The code
| In src/ | What it has |
|-|-|
| spans, sizes, maps | Addresses, sizes and memory maps, and how they're read |
| layout | The gaps and mappings of a range |
| fit, packing | Whether buffers fit, and the search for a way |
| marks, blockers | Which mappings are fixed, and which to suggest |
| process, watch | Samples of a running process |
| ages, recording, sources | When addresses came into use, and saving and replaying samples |
| options, main, report, timeline | The command line and the output |
