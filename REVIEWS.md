# Reviews

## 2027-01-07, at fcddd92

### Bugs

**1. A new temporary file gets the date of an earlier, different file, with no warning.**

- Input: a process that makes a 64 KiB scratch file for each image, with `mkstemp`, `unlink` and
  `mmap`, and unmaps the one before. On ext4 each got the same inode, and Linux chose the same
  address. I saw it in a live `watch`. This recording has the same case, for `room blockers FILE`:

      {"at":"2027-01-07T10:00:00Z","code_address":4096,"removed":[],"added":[{"span":"60000000-60010000","file":{"device":"08:01","inode":7},"name":"/tmp/tileA (deleted)"},{"span":"ff7e2000-ff803000","name":"[stack]"}]}
      {"at":"2027-01-07T11:00:00Z","code_address":4096,"removed":["60000000-60010000"],"added":[{"span":"60000000-60010000","file":{"device":"08:01","inode":7},"name":"/tmp/tileB (deleted)"}]}

- Right answer: tileB appeared between 10:00 and 11:00 (sample 2), by rule 7 of NOTES.md, and with
  `--lasting 90s` it's passing, and isn't named (rule 11). That's what's said if its inode is 8.
  README.md excuses a change that's undone between two samples, but the samples show this one, and
  it can't be a rename, since tileA was deleted.
- What it did: with or without `--lasting 90s`, it named
  `/tmp/tileB (deleted)  already there at 2027-01-07T10:00:00.000Z (sample 1)`. So a file that has
  just come looks like the long-lived mapping that the user is hunting for.

**2. An hour's recording of a large, busy process takes up to two minutes to read.**

- Input: a recording of 4.4 MB, with 3,600 samples a second apart. Sample 1 has a stack and 65,000
  one-page mappings, as in test/largest.py. In each later sample, just one image, at
  e0000000-e8000000, comes or goes. (In that script, something changes only once a minute.)
- Right answer: seconds. README.md says that with 65,000 mappings a command takes about 0.2 s, and
  `history --lasting` about 2 s for an hour of samples. A converter's images come and go all the time.
- What it did: `blockers FILE` took 39 s, `fit FILE 100M` 38 s, `history FILE 100M` 66 s, and
  `history FILE 100M --lasting 90s` 117 s. With `--sample 1`, `blockers` took 0.06 s. With 2,000
  mappings, `history --lasting` took 2 s.

### For the owner to decide
Each of these could hurt a user, but is either documented or could fairly be wanted.

- **A mark of eight digits is an address, even if it's in a name.** `--fixed 20270107` still suggests
  /opt/plugins/20270107/lens.so, with no warning if anything is mapped at 0x20270107. `--movable`
  misses it in the same way. Only NOTES.md gives the rule.
- **A program that's started through its loader isn't fixed.** After `ld-linux.so ./convert`, the
  loader counts as the program, and the converter's own file is suggested, with no warning.
- **A recording that's emptied during a watch is lost, and the watch exits with 0.** `history` then
  calls line 1 damaged. One that's replaced is noticed.
- **Two recordings joined by `cat` are read as one** if their addresses don't overlap, as with two
  runs of a 64-bit program. The map then has both processes in it, with two stacks, and no warning.
- **`--fixed-over` undoes `--lasting` for images,** since what's fixed is lasting. In README.md's
  example, adding `--fixed-over 16M` hides the tile, and says that no removal would help.
- **`--movable heap` says that nothing would help,** and not that [heap] is fixed. That's the open
  question in NOTES.md.
- **Gaps that README.md names, which I saw too:** a fit just below a MAP_GROWSDOWN mapping, at an
  address that the kernel wouldn't give; `--fixed libc` suggesting the anonymous mapping after libc;
  a false fit from a copy with a line taken out; and `--lasting` naming the image in hand once the
  clock is set forward.

### What I tried, and found right
- `history` on 3,000 random recordings, against a brute-force model of my own, with `--fixed`,
  `--fixed-over`, `--movable`, `--lasting`, `--range` and `-n` mixed. The verdicts, the advice, the
  dates, the last fit and the `--movable` warnings all agreed.
- Both example files cut at every byte, doubled, piped and reached by a link, and `map` piped into
  itself. File names with escapes, newlines, "[stack]" and bytes that aren't UTF-8, live and recorded.
- A watch under nohup, stopped and continued, across an exec, at a file size limit, and with `-o` on
  a dangling link.
- The edges of sizes, durations, ranges, `--align` and `-n`. Up to 20,000 buffers in 60,000 gaps took
  5 s at most. The few undecided searches whose fill I checked were at 97% or more of what's free.

### What's called proved
In a scratch copy, each of these slips left all 158 claims proved, so README.md now says that these
jobs are only tested: a watch that always exits with 0; one that silently stops recording; ignoring
`--sample`; and not joining a file's neighboring parts when their access differs.
