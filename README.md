# room

`room` explains why a large allocation fails in a Linux process that has plenty of memory free. A
large buffer needs one unbroken stretch of addresses, and in a 32-bit process, a few small mappings
that stay for a long time can cut every such stretch in two. `room` watches the process, and tells
you which mappings took the room and when they appeared. It only reads /proc, and never stops or
changes the process.

## Watching a process
Build the program, and give `watch` a process's id and the size of the buffer that it needs. This
watches your shell for three samples, a second apart, and records them in a new file:

    stet build -o tmp/room
    tmp/room watch $$ 1.5G --samples 3 -o tmp/session
    tmp/room history tmp/session 1.5G

For a real job, leave out `--samples`. The watch then goes on until the process ends or you press
Ctrl-C. It prints a line whenever the figures change, and it ends with a report. `history` prints
the same from the recording.

Your shell has room to spare, so here are the first five samples from a 32-bit photo converter:

    $ tmp/room history examples/converter.session 1.5G --sample 5
    sample  time                      mappings         free  largest gap  buffers
         1  2027-01-07T10:00:00.000Z         3     2.87 GiB     2.74 GiB  fit at 10000000-70000000
         2  2027-01-07T10:00:30.000Z         4     1.62 GiB     1.25 GiB  don't fit
         3  2027-01-07T10:01:00.000Z         3     2.87 GiB     2.74 GiB  fit at 10000000-70000000
         4  2027-01-07T10:01:30.000Z         4     1.87 GiB     1.49 GiB  don't fit
         5  2027-01-07T10:02:00.000Z         5     2.87 GiB     1.49 GiB  don't fit

    Sample:       5, at 2027-01-07T10:02:00.000Z
    Range:        2.99 GiB at 00010000-c0000000
    Free:         2.87 GiB in 4 gaps
    Largest gap:  1.49 GiB at 10000000-6fff0000

    Removing 1 mapping would open 2.25 GiB at 10000000-a0000000.
    Removing 2 mappings would open 2.74 GiB at 10000000-bfedf000.

    In the way of 2.74 GiB:
      6fff0000-70000000  64 KiB  (anonymous)   appeared between 2027-01-07T10:01:00.000Z and 2027-01-07T10:01:30.000Z (sample 4)
      a0000000-a0010000  64 KiB  /opt/lens.so  appeared between 2027-01-07T10:01:30.000Z and 2027-01-07T10:02:00.000Z (sample 5)

In sample 2 an image took the room, and in sample 3 it gave it back. From sample 4 on, the buffer
doesn't fit, even though 2.87 GiB is free again in sample 5. The report names the two mappings that
are in the way, which are only 64 KiB each, and says when each appeared. Removing just the first
would make room for the buffer.

You can also ask about a single map, either of a running process or in a saved copy:

    $ tmp/room fit examples/converter.maps 1.5G
    Range:        3.99 GiB at 00010000-ff803000
    Free:         3.86 GiB in 5 gaps
    Largest gap:  1.37 GiB at a0010000-f7ffa000

    The buffers don't fit.
    3.86 GiB is free, but one needs 1.50 GiB in one piece, and the largest gap is 128.08 MiB short.

    Removing 1 mapping would open 2.37 GiB at 60010000-f7ffa000.
    Removing 2 mappings would open 3.62 GiB at 10000000-f7ffa000.

    In the way of 3.62 GiB:
      60000000-60010000  64 KiB  (anonymous)
      a0000000-a0010000  64 KiB  /opt/lens.so
    One map can't say when they appeared, but `room watch` can.

## Commands
A SOURCE is a process's id, a recording, or /proc/PID/maps or a copy of it.

| Command | What it does |
|-|-|
| `map SOURCE` | Lists the mappings and the gaps. |
| `fit SOURCE SIZE...` | Gives each buffer an address, or says why they don't all fit. |
| `blockers SOURCE` | Names the few mappings whose removal would open the largest stretch. |
| `watch PID [SIZE...]` | Takes a sample each second (`--every`), and prints a line when the figures change, with the buffers' addresses if they fit. When it or the process ends, it names the blockers and when each appeared. `-o FILE` records the samples. |
| `history FILE [SIZE...]` | Does the same from a recording. |

| Option | What it does |
|-|-|
| `--range START-END` | States the addresses to look at. By default they run from 00010000 to the end of the highest mapping, leaving out any that the kernel only lends the process, such as [vdso]. |
| `--align SIZE` | Starts each buffer at a multiple of this power of two. The default is 4K. |
| `--fixed MARK` | Never suggests a mapping with this text in its name, or at this address or START-END. It can be repeated. |
| `--fixed-over SIZE` | Never suggests a larger mapping, such as the image that's being worked on. |
| `--movable MARK` | Only suggests mappings with this text in their name, or at this address or START-END. It can be repeated. |
| `--lasting DURATION` | Counts addresses as free until they have been mapped for this long, such as `90s` or `5m`. |
| `-n N` | Suggests at most this many mappings. The default is 3. |
| `--sample N` | Uses this sample of a recording, and not the last. |
| `--steps N` | Sets how long it searches for a way to fit several buffers, before it says that it's undecided. |

Every command exits with 0, or with 2 for an error, except that `fit` exits with 1 if the buffers
don't fit, and with 3 if it's undecided.

## Fixed mappings
A fixed mapping is one that can't be moved, so it's never suggested for removal.

- **You mark what's fixed,** by name, address or size. Whatever the kernel labels, and the program's
  own file, are always fixed. But a map file doesn't say which that is, and Linux hides it if you
  may read the map but not trace the process, which gets a warning. It then takes `--fixed`.
- **The anonymous mapping just after a fixed file isn't fixed.** It may be that file's zeroed data
  (.bss), so `--fixed libc` can still suggest a part of libc. If it is, mark it by its address, as
  in `--fixed 0xf7f20000`.
- **A mark is an address** if it starts with 0x or has eight or more hexadecimal digits. So a folder
  with such a name needs its slashes, as in `--fixed /20270107/`. A mark that matches no mapping
  gets a warning.
- **A file that's loaded through a link has its target's name,** so that's the name to mark.

## Movable mappings
If you can only move a few things, such as your plug-ins, say which with `--movable`. The advice
then chooses among those. The rest stay where they are, and a stretch ends at them:

    $ tmp/room blockers examples/converter.maps --movable lens.so
    Range:        3.99 GiB at 00010000-ff803000
    Free:         3.86 GiB in 5 gaps
    Largest gap:  1.37 GiB at a0010000-f7ffa000

    Removing 1 mapping would open 2.37 GiB at 60010000-f7ffa000.

    In the way of 2.37 GiB:
      a0000000-a0010000  64 KiB  /opt/lens.so
    One map can't say when they appeared, but `room watch` can.

- **A mark** is written as for `--fixed`, so `--movable /opt/plugins/` covers whatever was loaded
  from there. If it matches part of a mapping, it marks all of it, and a file's neighboring mappings
  are all marked if one is. With `--lasting`, each lasting part is matched by its own addresses.
- **The anonymous mapping just after a marked file needs its own mark,** as in
  `--movable 0xa0010000`, even if it's that file's zeroed data (.bss).
- **A fixed mapping stays fixed,** so `--movable /opt/plugins/ --fixed raw.so` leaves one out.
- **Only the advice changes.** Whenever it's worked out, a mark that matches nothing in that
  sample's whole map gets a warning on standard error.

## Lasting and passing mappings
A busy converter's images come and go, so its timeline flips between "fit" and "don't fit", and the
advice names the image that's being worked on. `--lasting` looks past them. In this recording, a
64 KiB tile outlives the image that it was made with, and is now merged with a new one:

    $ tmp/room history examples/converter.session 1.5G --lasting 90s
    sample  time                      mappings         free  largest gap  buffers
         1  2027-01-07T10:00:00.000Z         3     2.87 GiB     2.74 GiB  would fit at 10000000-70000000
         7  2027-01-07T10:03:00.000Z         4     2.87 GiB     1.49 GiB  don't fit

    Sample:       7, at 2027-01-07T10:03:00.000Z
    Range:        2.99 GiB at 00010000-c0000000
    Free:         2.87 GiB in 3 gaps
    Passing:      1 GiB, counted as free
    Largest gap:  1.49 GiB at 10000000-6fff0000

    The buffers last fitted in sample 3, at 2027-01-07T10:01:00.000Z.
      buffer 1  10000000-70000000  1.50 GiB

    Removing 1 mapping would open 2.74 GiB at 10000000-bfedf000.

    In the way of 2.74 GiB:
      6fff0000-70000000  64 KiB  (anonymous)  appeared between 2027-01-07T10:01:00.000Z and 2027-01-07T10:01:30.000Z (sample 4)

- **A mapped address is passing** in a sample that's less than DURATION after the one in which it
  appeared. Otherwise it's lasting, as is whatever has been there since sample 1, and all of a fixed
  mapping. Each unbroken lasting part of a mapping counts as a mapping.
- **Every command answers as though the passing addresses were free,** so buffers only "would fit".
  What's fixed, the default range and its warnings still go by the whole map, and a recording still
  holds all of it. It needs dates, so a map file, or a process outside `watch`, is an error.
- **The timeline** only gets a line when the largest gap's printed size or the verdict changes. That
  can happen while the map stands still, as a mapping comes of age.
- **The report** of `watch` and `history` names the last sample in which the buffers really fitted,
  with the passing mappings in place, or says that they never did. If the search was undecided after
  that, it adds `They may have fitted as late as sample N.`

It has limits:
- Addresses that images fill in every sample look lasting, even if it's a new image each time. So
  does an image that was there in sample 1, for as long as it stays.
- A new leak looks passing until DURATION is up.
- `--fixed-over` makes large images lasting, since whatever is fixed is lasting.
- Ages go by the samples' times, even if the clock was changed. Setting it forward makes mappings
  look older, and setting it back can make a lasting one passing again.

## Warnings and errors
- **A `--range` that's wider than the default** is still used, but gets a warning on standard error
  for each end that goes past it. Each comes once in a run at most. `watch` and `history` give it at
  the first sample that calls for it, and the other commands go by the map that they answer for. A
  map with nothing of its own above 00010000 has no default range, so only a low start is warned of.
- **If a recording can't be written,** as on a full disk, `watch` says so once, with the reason and
  the last sample that was saved. It writes no more to the file, but goes on to its report, and then
  exits with 2. `history` gives back what was saved. If even the first sample can't be saved, the
  watch fails at once. It also fails if it can't print, so don't send its output to the same disk.
- **If a recording is emptied or shortened,** as by log rotation, `watch` says so once, at its next
  sample or at its end. It too writes no more to the file, goes on to its report, and exits with 2.
- **If the process may no longer be read,** `watch` prints the report for its samples so far, gives
  the error, and exits with 2.
- **A map file with no [stack]** is used, with a warning, since it may have been cut short. So is a
  recording whose first sample has none, since its start may be lost.

## Limits
These are limits of the answers:
- "Fit" means that the addresses exist. An allocator that places one buffer at a time may still
  choose badly, and an allocation can fail for other reasons, such as `ulimit -v` or too many
  mappings.
- As few as 14 buffers can be undecided, though that's rare. A watch doesn't stop during a search,
  even at Ctrl-C, so a large `--steps` can hold it up for a long time.
- It can't tell whether the kernel would give out all of a `--range` that's wider than the default.
- It only knows Linux's usual stack guard, which is the megabyte below [stack]. It misses one of
  another size, or one below a MAP_GROWSDOWN mapping or the lower part of a stack that has been
  split. It doesn't read /proc/PID/smaps, which marks those, so such a gap can be a megabyte too
  large.

These are limits of a watch:
- It can't see a change that's undone between two samples. So anonymous memory that's freed and
  mapped again in that time keeps its old date, and a mapping that takes a freed image's addresses
  gets the image's.
- It can miss a new file that gets a deleted one's addresses and inode. If a file's name ends with
  ` (deleted)` in one sample, another path at those addresses in the next is a new file. Any other
  renaming, a deletion or a change of access keeps the date. So a new file is still missed if it
  shows the same name, or if the old one wasn't seen deleted. And renaming a deleted file's folder
  restarts its date.
- A watch goes on across an exec. So if it starts on a launcher script, the script's samples count,
  even for the last fit.
- A thread's id is taken for a process's, and the watch then ends with that thread.

These are limits of what it reads:
- It can't tell if both reads of a sample were torn in the same way, since it never pauses the
  process. A mapping that's moved back and forth nonstop is often missing from the map, or in it
  twice. `kill -STOP` the process to be sure.
- It can't tell that a copy, or a map that comes through a pipe, was changing as it was made, unless
  its lines are out of order.
- It can't tell that a line has been taken out of a copy or a recording, if the rest still makes
  sense.
- Recordings that are joined by `cat` can be read as one, if their addresses don't overlap.

## What's proved, and what's only tested
The compiler proves the rules below about the gaps, the verdicts, the advice, the dates and the
replay of a recording. Parsing a map or the command line, talking to Linux and printing are only
tested. `stet prove` checks the proofs, and `stet test --scripts` runs the tests.

Here, addresses are *free* if nothing is mapped there and they aren't in the stack's guard. That's
the megabyte below the stack, or just the part of it above the next mapping down. With
`--lasting`, passing addresses count as free too, except in the sample where buffers "last fitted".

**These rules are proved** for every map, apart from the parts that are said to be only tested:
- **Gaps.** The gaps, the mappings and the guard cover the range exactly, without overlap. The gaps
  are just the addresses that are free. Every command uses the range that's stated. The default
  one ends with the highest mapping that's the stack, the heap, or without a kernel's label.
- **Wide ranges.** No command looks for room outside a map's default range without first warning of
  that end, and an end that's within the default isn't warned of. That each warning reaches
  standard error just once in a run is only tested.
- **"Don't fit"** is only said if there's no way to give the buffers whole, aligned, free pages in
  the range. Unless there's an error, `fit` exits with 0 just when it has placed the buffers on its
  command line, and with 1 just when it finds that they don't fit. One buffer is never undecided.
  That several usually aren't is only tested.
- **Fixed mappings.** No command suggests any part of a mapping that `--fixed` or `--fixed-over`
  marks, that the kernel labels, that's of the program's file, or that reaches into the megabyte
  below the stack. Finding the program's file is only tested. It's the one that Linux started, so
  after `ld-linux.so ./convert`, it's the loader.
- **Advice.** A promised stretch is free once the mappings in it are removed, and it takes just as
  many removals as it says. The mappings that are named are those in the last stretch. Among the
  mappings that may be removed, no other choice of that many opens more, and fewer open less. Up to
  `-n`, every number of removals that opens more than fewer do is listed.
- **Movable mappings.** The advice chooses among all the mappings that aren't fixed, or with
  `--movable`, just those of them that it marks. No command suggests any part of another. That
  `--movable` changes nothing but the advice is only tested, and so is its warning.
- **Changing maps.** A map is only parsed once two reads in a row have given the same text, whether
  it's a process's or a file's. A pipe is read once, and telling one from a file is only tested.
- **Dates.** An address dates from the first of the unbroken run of samples in which it has held
  the same file, or anonymous memory. A mapping gets its oldest address's date, with the times of
  that sample and the one before. Files are told apart by device and inode, but one that takes a
  deleted file's addresses under another path never gets its date. That a sample's time is between
  its two reads is only tested.
- **Lasting mappings.** With `--lasting`, verdicts and advice are for just the lasting parts of the
  map, going by those dates. So no lasting or fixed address is counted as free, and no passing one
  is named for removal. Without it, they're for the whole map. A fit that counts on passing
  addresses is never treated as a real one. The list, the totals, the passing size and which samples
  get a line are only tested.
- **The last fit.** The sample that's named really had those addresses free. No later one had room,
  except perhaps up to the one in "They may have fitted as late as sample N". That sample N really
  was undecided is only tested.
- **Recordings.** A file that holds just the lines that a watch wrote gives back those samples as
  they were taken, and so the same dates, as long as no map was empty. That a watch writes a line
  for every sample, that the lines reach the disk, and what happens to a damaged file, are only
  tested. No answer comes from a recording whose first sample has no [stack] without one warning.
  That it comes before any output is only tested.
- **Failed writes.** Once the first sample is saved, a failed write to the recording doesn't keep a
  sample from being counted. A message is printed, and nothing more is recorded. That the watch goes
  on to its report, and then exits with 2, is only tested. So is the report of a process that may no
  longer be read. A watch checks its recording before each write, and after its last sample. That
  the check finds every cut is only tested.

Those rules rely on three jobs that are only tested:
- Giving each command the right map from its SOURCE and `--sample`.
- Passing on every sample in `watch` and `history`, and giving their timeline and last fit the
  buffers and options that are on the command line.
- Finding all of a file's neighboring mappings, which count as one removal, and are marked together.

**One rule is checked on every call.** Each buffer of a fit is aligned, large enough, in the range
and free, and overlaps no other buffer. It's proved that no fit is returned without that, but not
that the search always passes the check.

**The rest is only tested.** That includes parsing a map, the command line and its marks, where the
default range starts, telling when a process has ended, and all that's printed, such as which date
goes beside which mapping. It's also only tested that Linux draws the guard as above. The scripts in
test/ have the kernel confirm that and the other answers on a real 32-bit process, for which they
need Python and gcc.

## Speed
Times vary by machine. Unless they say otherwise, these are from a quick one.

With 65,000 mappings, a command takes about 0.2 s, and 0.4 s more for each thousand of `-n`. A
recording takes time in proportion to its length. These have a sample a second:

| Recording | `blockers` | `history --lasting 90s` |
|-|-|-|
| A day of a slow leak, which grows up or down | 0.1 s | 0.2 s |
| An hour of 65,000 mappings that seldom change | 0.1 s | 0.2 s |
| The same, with an image that comes or goes in each sample | 0.3 s | 3 to 4 s, or 11 to 15 s on a slower machine |
| The same, with 20 small mappings that move in each sample | 2.5 s | 10 s |

A busy map of that size takes twice as long with a buffer that's small enough for most of its gaps,
and five times as long while most of its mappings are passing.

## The code
| In src/ | What it has |
|-|-|
| spans, sizes, maps | Addresses, sizes and memory maps, and how they're read |
| layout, gaps | The gaps and mappings of a range, and the gaps' totals |
| fit, packing | Whether buffers fit, and the search for a way |
| marks, policy, blockers | What a mark covers, which mappings a command treats as fixed or movable, and which to suggest |
| steady, process, watch | Reading a map that may be changing, and samples of a running process |
| dates, ages, snapshots | When addresses came into use, and a map with its dates |
| entries, recording, recorder | The change from one sample to the next, the file of those and its reader, and its writer |
| sources | Loading a snapshot from a process, a map file or a recording |
| lasting, sightings | Which addresses are only passing, and when buffers last really fitted |
| options, main, survey | The command line, the commands, and the steps that each answer starts with |
| report, timeline, warnings | The output, and the warnings about a range or a mark |
| proofs/ | The lemmas behind the claims of ages, blockers, entries, gaps, lasting, packing and recording |
| commands/ | Tests of the whole program on a simulated machine, by subject, and their helpers in tool.tests |
| fixtures.tests, samples.tests, model.tests | The maps, samples and recordings that tests share, and slow models to compare with |

A module's own tests are beside it, in a .tests file of the same name. The scripts in test/ run the
built program on real processes and on the largest inputs, and they share test/support.py.
