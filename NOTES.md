# Notes

## Rules that must always hold
1. The gaps and mappings that I'm shown cover the stated range exactly, and none overlaps another.
2. When I'm told that my buffers fit, each gets an aligned address in the range, where it overlaps
   no mapping, no other buffer, and nothing that Linux keeps clear for the stack.
3. I'm only told that my buffers don't fit if there's no way to place them.
4. A mapping that's marked as fixed is never suggested for removal, even if `--movable` marks it.
5. Removing the mappings that are named opens the stretch that's promised, and no other choice of
   that many opens a larger one. With `--lasting`, that's once the passing addresses are free.
   With `--movable`, the choice is among the mappings that it marks.
6. A map that was caught changing is read again, and never used.
7. A mapping is dated between the last sample that lacked it and the first that had it.
8. A recording gives back each sample as it was taken.
9. A recording that can't be written never costs me a later sample or the report, and I'm always
   told that it's incomplete.
10. I'm never given an address outside the default range without a warning, if the map has such a
    range.
11. With `--lasting`, no lasting or fixed address is ever counted as free, and no passing one is
    ever named for removal.
12. If I'm told that buffers fit or fitted, without "would", their addresses were really free in
    that sample.
13. Without `--lasting`, a mapping's age changes no answer: nothing that's mapped counts as free.
14. With `--movable`, a mapping that it doesn't mark is never named for removal.
15. `--movable` changes only the advice. The list, the totals, the verdicts, the timeline and the
    recording are as they'd be without it.
16. Without `--movable`, any mapping that isn't fixed may be suggested.
17. I'm never answered from a recording whose first sample has no [stack] without a warning.
18. A watch whose recording was emptied or shortened never exits with 0.
19. A file that takes a deleted one's place under another path never gets its date.

## Other rules
- The megabyte below the stack isn't free, since Linux keeps it clear, and `map` shows it apart from
  the gaps. But if a mapping lies within it, Linux only keeps clear the part above that mapping, so
  the part below is a gap. A mapping that's even partly within the megabyte is fixed.
- A mapping that the kernel labels, such as [heap], [stack] or [vdso], is fixed. One that the
  program has labeled, as [anon:NAME], isn't.
- A mapping that's both fixed and movable stays fixed, without a warning.
- A mark is an address if it starts with 0x or has at least eight hexadecimal digits. A mark that
  matches no mapping gets a warning.
- Neighboring mappings of one file count as one removal, and all are fixed if one is.
  `--fixed-over` goes by their size together.
- A blocker is named by all of its addresses, even if some are outside the range. They aren't on
  offer, so that alone gets no warning.
- More removals are only suggested if they open more than fewer would. Of equal stretches, the
  lowest is chosen.
- Size units are powers of 1,024. A buffer is rounded up to pages of 4 KiB, so a machine with larger
  pages needs `--align`. Printed sizes are rounded down.
- A map gets 100 attempts, 2 ms apart, to read the same twice. After that a watch warns and skips
  the sample, and any other command fails.
- A map in a file is read twice too, since the file may be /proc/PID/maps itself. One that comes
  through a pipe can only be read once, so it's trusted as a copy is.
- A watch's line gives the buffers' addresses in that sample. New addresses alone don't get a line.
- A watch ends when its process does, even if another process has taken the id. A process lasts
  until its last thread ends, though /proc/PID/maps is empty once its first has.
- Any other error in reading the process ends a watch as a denial does: with the report first, if
  there has been a sample.
- A mapping is dated by its oldest part. If a part came later, the last such sample is named too.
  Times are in UTC.
- A recording never replaces a file, and only its owner can read it. If its last line can't be
  read, as after a crash, that's left out with a warning. Any other line that can't be used is an
  error.
- The warning of a recording's lost start comes before any other message. A recording that's refused
  for a line that can't be parsed gets just that error.
- A sample counts as saved once its line is synced. If the write or the sync failed at the very end,
  `history` may also give back the sample after the last that the watch called saved.
- A watch last looks at its recording just before its report. One that has been removed or replaced
  counts as one that can't be written, and one that has only been renamed goes on under its new name.
  Only a recording's first trouble gets a message.
- A SOURCE that's a number above 0 is a process's id, so write ./123 for a file. An empty map is
  refused.
- With `--lasting`, neighboring mappings of one file are all lasting if one is fixed. What's fixed
  is judged afresh in each sample.
- With `--lasting`, marks decide what's counted as free. So `map`, and a `fit` that gives no advice,
  also warn of a mark that matches nothing, and of a program whose file is hidden.
- With `--lasting`, a fit is always a "would fit", even if nothing is passing.
- The error that `--lasting` needs dates comes before any other about the map or the process.
  `history` gives it too, for a map file, or for a process's id that isn't also a file's name.
- The last sample in which the buffers fitted may be one that got no line. Each sample is judged in
  its own default range. "They may have fitted…" has a line to itself.
- A `--movable` mark that matches nothing is only warned of when advice is worked out, even with
  `--lasting`, and just once if it's repeated. One that matches only what's fixed, passing or outside
  the range gets no warning.
- With `--lasting`, a `--movable` address that's passing marks nothing, even if the rest of its
  mapping or its file is lasting.
