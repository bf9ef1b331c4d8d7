# Reviews

## 2027-01-07, at fcddd92

### Bugs

**1. A new temporary file gets the date of an earlier, different file, with no warning.**

- Input: a process that makes a 64 KiB scratch file for each image, with `mkstemp`, `unlink` and
  `mmap`, and unmaps the one before. On ext4 each got the same inode, and Linux chose the same
  address. I saw it in a live `watch`. This recording has the same case, for `room blockers FILE`:

      {"at":"2027-01-07T10:00:00Z","code_address":4096,"removed":[],"added":[{"span":"60000000-60010000","file":{"device":"08:01","inode":7},"name":"/tmp/tileA (deleted)"},{"span":"ff7e2000-ff803000","name":"[stack]"}]}
      {"at":"2027-01-07T11:00:00Z","code_address":4096,"removed":["60000000-60010000"],"added":[{"span":"60000000-60010000","file":{"device":"08:01","inode":7},"name":"/tmp/tileB (deleted)"}]}

- Right answer: tileB appeared between 10:00 and 11:00 (sample 2), by rule 7 of NOTES.md, and with
  `--lasting 90s` it's passing, and isn't named (rule 11). That's what's said if its inode is 8.
  README.md excuses a change that's undone between two samples, but the samples show this one, and
  it can't be a rename, since tileA was deleted.
- What it did: with or without `--lasting 90s`, it named
  `/tmp/tileB (deleted)  already there at 2027-01-07T10:00:00.000Z (sample 1)`. So a file that has
  just come looks like the long-lived mapping that the user is hunting for.

**2. An hour's recording of a large, busy process takes up to two minutes to read.**

- Input: a recording of 4.4 MB, with 3,600 samples a second apart. Sample 1 has a stack and 65,000
  one-page mappings, as in test/largest.py. In each later sample, just one image, at
  e0000000-e8000000, comes or goes. (In that script, something changes only once a minute.)
- Right answer: seconds. README.md says that with 65,000 mappings a command takes about 0.2 s, and
  `history --lasting` about 2 s for an hour of samples. A converter's images come and go all the time.
- What it did: `blockers FILE` took 39 s, `fit FILE 100M` 38 s, `history FILE 100M` 66 s, and
  `history FILE 100M --lasting 90s` 117 s. With `--sample 1`, `blockers` took 0.06 s. With 2,000
  mappings, `history --lasting` took 2 s.

### For the owner to decide
Each of these could hurt a user, but is either documented or could fairly be wanted.

- **A mark of eight digits is an address, even if it's in a name.** `--fixed 20270107` still suggests
  /opt/plugins/20270107/lens.so, with no warning if anything is mapped at 0x20270107. `--movable`
  misses it in the same way. Only NOTES.md gives the rule.
- **A program that's started through its loader isn't fixed.** After `ld-linux.so ./convert`, the
  loader counts as the program, and the converter's own file is suggested, with no warning.
- **A recording that's emptied during a watch is lost, and the watch exits with 0.** `history` then
  calls line 1 damaged. One that's replaced is noticed.
- **Two recordings joined by `cat` are read as one** if their addresses don't overlap, as with two
  runs of a 64-bit program. The map then has both processes in it, with two stacks, and no warning.
- **`--fixed-over` undoes `--lasting` for images,** since what's fixed is lasting. In README.md's
  example, adding `--fixed-over 16M` hides the tile, and says that no removal would help.
- **`--movable heap` says that nothing would help,** and not that [heap] is fixed. That's the open
  question in NOTES.md.
- **Gaps that README.md names, which I saw too:** a fit just below a MAP_GROWSDOWN mapping, at an
  address that the kernel wouldn't give; `--fixed libc` suggesting the anonymous mapping after libc;
  a false fit from a copy with a line taken out; and `--lasting` naming the image in hand once the
  clock is set forward.

### What I tried, and found right
- `history` on 3,000 random recordings, against a brute-force model of my own, with `--fixed`,
  `--fixed-over`, `--movable`, `--lasting`, `--range` and `-n` mixed. The verdicts, the advice, the
  dates, the last fit and the `--movable` warnings all agreed.
- Both example files cut at every byte, doubled, piped and reached by a link, and `map` piped into
  itself. File names with escapes, newlines, "[stack]" and bytes that aren't UTF-8, live and recorded.
- A watch under nohup, stopped and continued, across an exec, at a file size limit, and with `-o` on
  a dangling link.
- The edges of sizes, durations, ranges, `--align` and `-n`. Up to 20,000 buffers in 60,000 gaps took
  5 s at most. The few undecided searches whose fill I checked were at 97% or more of what's free.

### What's called proved
In a scratch copy, each of these slips left all 158 claims proved, so README.md now says that these
jobs are only tested: a watch that always exits with 0; one that silently stops recording; ignoring
`--sample`; and not joining a file's neighboring parts when their access differs.

## 2027-01-07, a second review, at 3b5dab8
The code is the same as in the review above, so its two bugs are still open.

### Bug

**3. A long recording of a slow leak takes minutes to read, even with three mappings.**

- Input: a day's recording, with 86,400 samples a second apart (12 MB). It has the program, the
  stack, and one anonymous mapping that grows by 16 KiB in each sample, to 1.31 GiB. This writes it:

      import datetime, json
      start, old = datetime.datetime(2027, 1, 7, 10), []
      rest = [{"span": "ff7e2000-ff803000", "name": "[stack]"}]
      code = [{"span": "08048000-08148000", "file": {"device": "08:01", "inode": 10}, "name": "/opt/convert"}]
      for i in range(86400):
          at = (start + datetime.timedelta(seconds=i)).isoformat() + "Z"
          span = f"60000000-{0x60010000 + i * 0x4000:08x}"
          added = code + [{"span": span}] + rest
          print(json.dumps({"at": at, "code_address": 0x8048000, "removed": old, "added": added}))
          old, code, rest = [span], [], []

- Right answer: well under a second. A recording of the same length and size, in which the mapping
  grows and shrinks by turns, takes 0.07 s. A slow leak is just what a user would leave a watch
  running for. This isn't bug 2, which takes tens of thousands of mappings.
- What it did: `blockers FILE` took 53 s, and `history FILE 1G --lasting 90s` 103 s. The answers
  were right. The time goes with the square of the length: `blockers` took 0.06 s for an hour, and
  5 s for eight hours. It also took 47 s on a real `watch -o` of a 32-bit process that leaked 16 KiB
  at a time, with 111,632 samples.

### For the owner to decide
Each of these could hurt a user, but is either documented or could fairly be wanted.

- **A recording that has lost its start can give a false fit, with no warning.** The first review
  saw an emptied one refused, but it's accepted if the lines that are left only remove what they
  added. I emptied one during a live watch, as log rotation does, and the process then mapped an
  image. `fit FILE 3G` exited with 0, with addresses on top of the program's code and a 1 GiB
  mapping, while `fit PID 3G` exited with 1. `tail -n +2 examples/converter.session` is accepted too.
  README.md names the gap. But these have no [stack], for which a map file gets a warning.
- **A watch that starts on a launcher script counts the shell's samples.** Watching
  `sh -c 'sleep 0.3; exec ./converter'` with `5G --lasting 200ms` reported "The buffers last fitted
  in sample 2", at 00010000-140010000, for a 32-bit program. Nothing says that the program changed.
- **A plug-in that's loaded through a link isn't marked by its folder.** With plugins/lens.so as a
  link to real/lens.so, `--fixed /plugins/` still suggests it, and `--movable /plugins/` says that
  nothing would help. There's no warning if any other plug-in matches. Linux names the link's target.
- **Fourteen buffers that fill 71% of what's free can be undecided,** though README.md speaks of
  dozens that nearly fill it. Take 12 gaps of 300, 301, … 311 MiB, and buffers of 200M, 201M, … 210M,
  115M, 116M and 117M. They plainly don't fit, as no gap holds a large one and a small one. With more
  `--steps`, `fit` took 54 s to answer. With the default, `history` took 60 s for 120 samples in which
  one page came and went. It's rare: none of 1,500 random cases of up to 16 buffers was undecided.
- **A watch doesn't stop during a search.** With such buffers and `--steps 100000000000`, it was
  still running a minute after Ctrl-C and SIGTERM, and `kill -KILL` gives no report.
- **A thread's id is taken for a process's,** as `top -H` would show it. The watch then ends with
  that thread, and exits with 0, while the process goes on.

### What I tried, and found right
- Live processes with 50 to 20,000 long-lived pages, whose threads mapped, merged, split and unmapped
  beside them nonstop. In 5,600 recorded samples, no such page was missing, and no sample was
  skipped. `fit` and `watch` also answered for 60,000 pages and four busy threads.
- 400 lists of buffers that were built to fit, some with `--align`. None was refused, and four were
  undecided, each with 24 or more buffers at 97% or more of what's free.
- A recording that's read as it's written, renamed or deleted during a watch, or has a name that's
  251 bytes long or isn't UTF-8. A watch with standard output or error closed, one that's stopped for
  most of a minute while sampling nonstop, and one whose process becomes a zombie.
- A map through /dev/stdin, `<(…)`, /proc/self/maps, and a pipe that's silent for 70 s. Marks that
  aren't UTF-8, or are on both sides of the command. Odd sizes, such as `1,5G`, `1e9` and `.5G`.

I didn't check what README.md calls proved, which the issue left out.
