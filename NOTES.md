# Notes

## Open questions about the spec
- **Who marks a mapping as fixed?** The spec doesn't say. The user does, by name, address or size,
  and whatever the kernel labels and the program's own file are always fixed.
- **Does "would fit" mean that the allocator would find the room?** It's taken to mean that
  addresses exist. An allocator that places one buffer at a time may still choose badly.
- **How many mappings are "the few"?** Three, unless the user asks for another number.
- **May the process be paused for a sample?** It never is. So if it keeps moving a mapping back and
  forth, two reads can be torn alike, and the map then lacks that mapping or has it twice. Asking
  for more reads to agree would make that rarer, but leave a busy process with few samples.
- **When did a mapping appear, if it took a freed image's addresses between two samples?** It gets
  the image's date, since it looks just like a piece of the image that was kept. The report could
  also say when it last shrank. Only tracing the process's calls would tell the two apart.
- **Is the anonymous mapping just after a fixed file fixed too?** It isn't, so `--fixed libc` can
  suggest libc's zeroed data (.bss). Fixing it would hide any real blocker that lies there.
- **Is a stated range to be trusted?** It is, so `--range 0-ffffffff` can put a buffer at address 0,
  or above the process's space. It could be refused, or get a warning, beyond the default range.
- **Should a map file with no [stack] be refused?** It may be cut short, or written by hand. It's
  used, with a warning.
- **Should guards be read from /proc/PID/smaps?** Only the map is read, so a gap can be a megabyte
  too large below a MAP_GROWSDOWN mapping, or a stack that mprotect has split. smaps marks those,
  but it's much slower to read, and a copy of the map wouldn't have it.
- **Should a watch go on if its recording can't be written?** It stops with an error and no report,
  as it does if it may no longer read the process. It could warn, and carry on without recording.

## Rules that must always hold
1. The gaps and mappings that I'm shown cover the stated range exactly, and none overlaps another.
2. When I'm told that my buffers fit, each gets an aligned address in the range, where it overlaps
   no mapping, no other buffer, and nothing that Linux keeps clear for the stack.
3. I'm only told that my buffers don't fit if there's no way to place them.
4. A mapping that's marked as fixed is never suggested for removal.
5. Removing the mappings that are named opens the stretch that's promised, and no other choice of
   that many opens a larger one.
6. A map that was caught changing is read again, and never used.
7. A mapping is dated between the last sample that lacked it and the first that had it.
8. A recording gives back each sample as it was taken.

## Other rules
- The megabyte below the stack isn't free, since Linux keeps it clear, and `map` shows it apart from
  the gaps. But if a mapping lies within it, Linux only keeps clear the part above that mapping, so
  the part below is a gap. A mapping that's even partly within the megabyte is fixed.
- A mapping that the kernel labels, such as [heap], [stack] or [vdso], is fixed. One that the
  program has labeled, as [anon:NAME], isn't.
- /proc/PID/maps doesn't say which file is the program, so with that or a copy it takes `--fixed`.
- A mark is an address if it starts with 0x or has at least eight hexadecimal digits. A mark that
  matches no mapping gets a warning.
- Neighboring mappings of one file count as one removal, and all are fixed if one is.
  `--fixed-over` goes by their size together.
- More removals are only suggested if they open more than fewer would. Of equal stretches, the
  lowest is chosen.
- Size units are powers of 1,024. A buffer is rounded up to pages of 4 KiB, so a machine with larger
  pages needs `--align`. Printed sizes are rounded down.
- A map gets 100 attempts, 2 ms apart, to read the same twice. After that a watch warns and skips
  the sample, and any other command fails.
- A map in a file is read twice too, since the file may be /proc/PID/maps itself. One that comes
  through a pipe can only be read once, so it's trusted as a copy is.
- A watch's line gives the buffers' addresses in that sample. New addresses alone don't get a line.
- A watch ends when its process does, even if another process has taken the id. A process lasts
  until its last thread ends, though /proc/PID/maps is empty once its first has.
- A mapping is dated by its oldest part. If a part came later, the last such sample is named too.
  Times are in UTC.
- A recording never replaces a file, and only its owner can read it. If its last line can't be
  read, as after a crash, that's left out with a warning. Any other line that can't be used is an
  error.
- A SOURCE that's a number above 0 is a process's id, so write ./123 for a file. An empty map is
  refused.
