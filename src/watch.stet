// Samples a process again and again.
import io
import sockets
import ./ages { Seen }
import ./process { Process, Sample }
import ./recorder { Shortened, Recorder }
import ./snapshots { Snapshot }

// What a watch has learned so far, and its recording, if it's making one.
pub type Session {
  pub readonly snapshot: Snapshot,
  recorder: Recorder?,
  pub readonly is_recording_incomplete: Bool = false,
}
  // The recording and the dates are of the same samples.
  claim if @recorder is some(open) { snapshots.has_seen(@snapshot, open.samples) }
  // Nothing is written after a failure, so an incomplete line stays the last.
  claim if @is_recording_incomplete { @recorder is none }

pub fn Session.new(take out: Path?) -> Session {
  Session { snapshot: Snapshot(), recorder: out.map(path => Recorder(path)) }
}

pub fn Session.add(edit self, take sample: Sample) {
  // Whatever becomes of the recording, every sample after the first is counted.
  claim if (old @snapshot).ages.latest is not none { succeeds }
  claim if succeeds {
    @snapshot.ages.seen
      == old @snapshot.ages.seen + [Seen { at: (old sample).at, map: (old sample).map }]
  }

  // A sample that isn't saved is never passed over in silence.
  claim if succeeds {
    @is_recording_incomplete == (old @is_recording_incomplete or Recorder.add failed _)
      and (io.print_error called) == (Recorder.add failed _)
  }

  if edit @recorder is some(open) {
    open.add(@snapshot.map, sample) catch e {
      if @snapshot.ages.latest is none { fail e }
      @stop_recording("{e}", was_shortened: e is Shortened(_))
    }
  }

  @snapshot = @snapshot.after(:whole(sample)) else panic("a whole sample can follow any other")
}

// Looks at the recording once more, after the last sample.
pub fn Session.finish(edit self) {
  claim if old @recorder is not none { Recorder.finish called }
  claim @is_recording_incomplete == (old @is_recording_incomplete or Recorder.finish failed _)
  claim (io.print_error called) == (Recorder.finish failed _)

  if @recorder is some(open) {
    open.finish() catch e { @stop_recording("{e}", was_shortened: e is Shortened(_)) }
  }
}

fn Session.stop_recording(edit self, reason: Str, was_shortened: Bool) {
  last = @snapshot.ages.latest else panic("a recording starts with a sample")
  saved = if was_shortened { "" } else { ", and the last sample saved is {last.number}" }
  io.print_error("room: {reason}, so the recording is incomplete{saved}")
  @recorder = none
  @is_recording_incomplete = true
}

// Passes on each sample, until the process ends, the user interrupts or there have been enough.
// If the process can't be read after the first sample, it stops and returns the error's message.
pub fn each_sample<E>(
  target: Process,
  pause: Duration,
  max_samples: Int?,
  handle: fn(take Sample) fails E,
) -> Text? {
  // Signals wait in a queue, so that one never cuts a sample short.
  sockets.receive_signals([:int, :term, :hup], signals => {
    var count = 0
    loop {
      sample = some(target.sample()) catch e {
        reason = if e is process.Error(error) { some(error.reason) } else { none }
        if reason != :kept_changing {
          if count == 0 { fail e }
          return if reason == :gone { none } else { "{e}" }
        }

        io.print_error("room: skipped a sample, since {e}")
        none
      }

      if take sample is some(taken) {
        handle(taken)
        count += 1
      }

      if count == max_samples or signals.next(wait: pause) is not none { return none }
    }
  })
}
