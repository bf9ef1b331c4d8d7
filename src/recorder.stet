// Writes a watch's recording, and notices if anything becomes of it meanwhile.
import io
import json
import ./entries { Entry }
import ./maps { MemoryMap }
import ./process { Sample }
import ./recording { is_record_of, map_before }

pub type Recorder {
  path: Path,
  file: io.File? = none,
  last_line: Text = "",
  last_line_start: Int = 0,
  pub readonly samples: ProofOnly<List<Sample>> = proof_only([]),
  written: ProofOnly<List<u8>> = proof_only([]),
}
  claim is_record_of(@written, @samples)

pub fn Recorder.new(take path: Path) -> Recorder { Recorder { path } }

// Records a sample, as a change from the map of the one before it.
pub fn Recorder.add(edit self, before: MemoryMap, sample: Sample) {
  proved require before == map_before(@samples.size, @samples)
  claim write_line.calls.size == 1 or (write_line never called and fails)
  claim before write_line(_, _, _) { last Recorder.check_is_whole(_) returned _ }
  claim if fails { @samples == old @samples }
  claim if succeeds {
    @samples == old @samples + [sample]
      and last write_line(_, _, line) returned _
      and @written == old @written + line.bytes
  }

  text = json.encode(Entry.between(before, sample))
  @check_is_whole()
  start = @file?.size() else 0
  write_line(edit @file, @path, text + "\n")
  @check_is_whole()  // A cut during the write takes the line before, and may leave the new one.

  @last_line = text + "\n"
  @last_line_start = start
  proof recording.one_more_line(@written, @samples, text.bytes, sample)
  @samples = proof_only(@samples + [sample])
  @written = proof_only(@written + text.bytes + ['\n'])
}

// Fails if anything has become of the recording since the last sample was added.
pub fn Recorder.finish(self) {
  claim if succeeds { last Recorder.check_is_whole(_) returned _ }

  @check_is_whole()
  if @file is some(file) { file.sync() }  // This fails if the file was removed or replaced.
}

pub data Shortened { name: Text }

pub Shortened is Shown {
  fn text(self) -> Text { "{@name}: it was cut short during the watch" }
}

// Any cut takes the end of the last line. The size can't show that, since the file may grow again.
fn Recorder.check_is_whole(self) {
  file = @file else return
  if file.read_exact(@last_line_start, @last_line.size) != @last_line.bytes {
    fail Shortened { name: file.name }
  }
}

// Each line is synced before the next is written, so a crash can only spoil the last one.
fn write_line(edit opened: io.File?, path: Path, line: Str) {
  claim if succeeds {
    (last io.File.add(_, added) returned _ and added == line.bytes and io.File.sync returned _)
      or (last io.save_new_private(_, saved) returned _ and saved == line.bytes)
  }

  if opened is some(file) {
    file.add(line)
    file.sync()
    return
  }

  // The file is made this late so that a watch that can't start leaves none behind. It's private
  // because Linux hides a process's addresses from other users.
  io.save_new_private(path, line)
  opened = io.open_to_write(path, create: false)
}
