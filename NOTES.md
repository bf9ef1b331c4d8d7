# Notes

## Rules that must always hold
1. The gaps and mappings that I'm shown cover the stated range exactly, and none overlaps another.
2. When I'm told that my buffers fit, each gets an aligned address in the range, where it overlaps
   no mapping, no other buffer, and nothing that Linux keeps clear for the stack. Unless I'm only
   told that they "would" fit, those addresses were really free in that sample.
3. I'm only told that my buffers don't fit if there's no way to place them.
4. A fixed mapping is never suggested for removal. If `--movable` marks it too, it stays fixed,
   without a warning.
5. `--movable` changes nothing but the advice, which never names a mapping that it doesn't mark.
6. Removing the mappings that are named opens the stretch that's promised, and no other choice of
   that many opens a larger one. With `--lasting`, that's once the passing addresses are free.
   With `--movable`, the choice is among the mappings that it marks.
7. With `--lasting`, no lasting or fixed address is ever counted as free, and no passing one is
   ever named for removal.
8. A map that was caught changing is read again, and never used.
9. A mapping is dated between the last sample that lacked it and the first that had it. So a file
   that takes a deleted one's place under another path never gets its date.
10. A recording gives back each sample as it was taken.
11. A recording that can't be written, or that's emptied or shortened, never costs me a later sample
    or the report. I'm always told that it's incomplete, and the watch never exits with 0.
12. I'm never answered from a recording whose first sample has no [stack] without a warning.
13. I'm never given an address outside the default range without a warning, if the map has such a
    range.

## Other rules

### Sources and sizes
- A SOURCE that's a number above 0 is a process's id, so write ./123 for a file. An empty map is
  refused.
- A map gets 100 attempts, 2 ms apart, to read the same twice. After that a watch warns and skips
  the sample, and any other command fails.
- Size units are powers of 1,024. A buffer is rounded up to pages of 4 KiB, so a machine with larger
  pages needs `--align`. Printed sizes are rounded down.
- `map` shows the stack's guard apart from the gaps.

### Marks and advice
- A mapping that the program has labeled, as [anon:NAME], doesn't count as labeled by the kernel.
- If one of a file's neighboring mappings is fixed, all are fixed, and so all are lasting.
  `--fixed-over` goes by their size together.
- A blocker is named by all of its addresses, even if some are outside the range. They aren't on
  offer, so that alone gets no warning.
- Of equal stretches, the lowest is chosen.
- If a part of a blocker came later than the rest, the last such sample is named too. Times are in
  UTC.
- A `--movable` mark that matches nothing is only warned of when advice is worked out, even with
  `--lasting`, and just once if it's repeated. One that matches only what's fixed, passing or
  outside the range gets no warning.

### Watches and recordings
- New addresses for the buffers don't get a line in the timeline by themselves.
- A watch ends when its process does, even if another process has taken the id. A process lasts
  until its last thread ends, though /proc/PID/maps is empty once its first has.
- Any other error in reading the process ends a watch as a denial does: with the report first, if
  there has been a sample.
- A recording never replaces a file, and only its owner can read it. If its last line can't be
  read, as after a crash, that's left out with a warning. Any other line that can't be used is an
  error.
- The warning of a recording's lost start comes before any other message. A recording that's refused
  for a line that can't be parsed gets just that error.
- A sample counts as saved once its line is synced. If the write or the sync failed at the very end,
  `history` may also give back the sample after the last that the watch called saved.
- A recording that has been removed or replaced counts as one that can't be written, even after the
  last sample. One that has only been renamed goes on under its new name. Only a recording's first
  trouble gets a message.

### With `--lasting`
- What's fixed is judged afresh in each sample.
- Marks decide what's counted as free. So `map`, and a `fit` that gives no advice, also warn of a
  `--fixed` mark that matches nothing, and of a program whose file is hidden.
- A fit is a "would fit" even if nothing is passing.
- The error that `--lasting` needs dates comes before any other about the map or the process.
  `history` gives it too, for a map file, or for a process's id that isn't also a file's name.
- The last sample in which the buffers fitted may be one that got no line. Each sample is judged in
  its own default range. "They may have fitted…" has a line to itself.
- A `--movable` address that's passing marks nothing, even if the rest of its mapping or its file is
  lasting.
