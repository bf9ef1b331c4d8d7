// Samples a process again and again.
import io
import sockets
import ./ages { Seen }
import ./process { Process, Sample }
import ./recording { Recorder }
import ./sources { Snapshot }

// What a watch has learned so far, and its recording, if it's making one.
pub type Session { pub readonly snapshot: Snapshot, recorder: Recorder? }
  // The recording and the dates are of the same samples.
  claim if @recorder is some(open) { sources.has_seen(@snapshot, open.samples) }

pub fn Session.new(take out: Path?) -> Session {
  Session { snapshot: Snapshot(), recorder: out.map(path => Recorder(path)) }
}

// Returns whether the sample's map is different from the last one's.
pub fn Session.add(edit self, take sample: Sample) -> Bool {
  // Whatever becomes of the recording, every sample after the first is counted.
  claim if (old @snapshot).ages.latest is not none { succeeds }
  claim if succeeds {
    @snapshot.ages.seen
      == old @snapshot.ages.seen + [Seen { at: (old sample).at, map: (old sample).map }]
  }

  if edit @recorder is some(open) { open.add(@snapshot.map, sample) }
  @snapshot.advance(sample)
}

// Passes on each sample, until the process ends, the user interrupts or there have been enough.
pub fn each_sample<E>(
  target: Process,
  pause: Duration,
  max_samples: Int?,
  handle: fn(take Sample) fails E,
) {
  // Signals wait in a queue, so that one never cuts a sample short.
  sockets.receive_signals([:int, :term, :hup], signals => {
    var count = 0
    loop {
      sample = some(target.sample()) catch process.Error(e) {
        if e.reason is :gone and count > 0 { return }
        if e.reason is not :kept_changing { fail e }
        io.print_error("room: skipped a sample, since {e}")
        none
      }

      if take sample is some(taken) {
        handle(taken)
        count += 1
      }

      if count == max_samples or signals.next(wait: pause) is not none { return }
    }
  })
}
