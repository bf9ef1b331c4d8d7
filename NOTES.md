# Notes

## Open questions about the spec
- **Who marks a mapping as fixed?** The spec doesn't say. The user does, by name, address or size,
  and whatever the kernel set up and the program's own file are always fixed.
- **Does "would fit" mean that the allocator would find the room?** It's taken to mean that
  addresses exist. An allocator that places one buffer at a time may still choose badly.
- **How many mappings are "the few"?** Three, unless the user asks for another number.

## Rules that must always hold
1. The gaps and mappings that I'm shown cover the stated range exactly, and none overlaps another.
2. When I'm told that my buffers fit, each gets an aligned address in the range, where it overlaps
   no mapping and no other buffer.
3. I'm only told that my buffers don't fit if there's no way to place them.
4. A mapping that's marked as fixed is never suggested for removal.
5. Removing the mappings that are named opens the stretch that's promised, and no other choice of
   that many opens a larger one.
6. A map that was caught changing is read again, and never used.
7. A mapping is dated between the last sample that lacked it and the first that had it.
