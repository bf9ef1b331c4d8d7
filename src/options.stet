// The command line.
import cli
import ./fit { Alignment, Request }
import ./lasting { Rule }
import ./marks { Mark, MarkArgument }
import ./process { Pid }
import ./sizes { SizeArgument, page_size }
import ./spans { Span }

// Explains why a large allocation may fail in a process that has plenty of memory free.
//
// A SOURCE is a process's id, a recording from watch, or /proc/PID/maps or a copy of it.
pub data Options {
  range: Span?,  // the addresses to look at, in hexadecimal
  align: SizeArgument?,  // start each buffer at a multiple of this (default: 4K)
  steps: Size = fit.usual_steps,  // how long to search for a way to fit the buffers
  fixed: List<MarkArgument>,  // never suggest a mapping with this in its name, or at this address
  fixed_over: SizeArgument?,  // never suggest a mapping that's larger than this
  movable: List<MarkArgument>,  // only suggest mappings with this in their name, or at this address
  lasting: Period?,  // count addresses as free until they have been mapped for this long
  removals: Count = 3,  // suggest removing at most this many mappings
  sample: Count?,  // use this sample of a recording (default: the last)
  command: Command,
}
  where Alignment.of(align?.bytes else page_size) is not none,
    "--align must be a power of two, and at least 4K",
    sample is none or command is not :watch(_, _, _), "watch takes --samples, and not --sample"

pub type Command =
  | map(source: cli.File)  // list the mappings and the gaps
  | fit(source: cli.File, sizes: Buffers)  // test whether buffers of these sizes would all fit
  | blockers(source: cli.File)  // name the mappings whose removal would open the most
  | watch(pid: Pid, sizes: List<SizeArgument>, Watch)  // track a process's gaps until it ends
  | history(recording: cli.File, sizes: List<SizeArgument>)  // replay a watch from its recording

pub data Watch {
  out: cli.File?,      // record the samples in this new file
  every: Period = 1s,  // how long to wait between samples
  samples: Count?,     // stop after this many
}

pub Watch is cli.Cli { out as "-o --out FILE", every as "--every DURATION" }

pub type Period = Duration where it > 0s
pub type Buffers = List<SizeArgument> where it.size > 0
pub type Count = Int where it >= 1

pub Options is cli.Cli {
  range as "--range START-END"
  align as "--align SIZE"
  fixed as "--fixed MARK"
  fixed_over as "--fixed-over SIZE"
  movable as "--movable MARK"
  lasting as "--lasting DURATION"
  removals as "-n --removals"
  command as "COMMAND"
}

pub fn Options.request(self, buffers: [SizeArgument]) -> Request {
  claim result.sizes.size == buffers.size
  claim every i, buffer in buffers { result.sizes[i] == buffer.bytes }
  claim result.alignment == (@align?.bytes else 4096)

  Request {
    sizes: buffers.map(buffer => buffer.bytes),
    alignment: @align?.bytes else page_size,
    max_steps: @steps,
  }
}

pub fn Options.fixed_marks(self) -> List<Mark> {
  claim every given in @fixed { result.has(given.mark) }
  claim if @fixed_over is some(limit) { result.has(:larger_than(limit.bytes)) }
  claim every mark in result {
    (any given in @fixed { given.mark == mark })
      or (@fixed_over is some(limit) and mark == :larger_than(limit.bytes))
  }

  var chosen = @fixed.map(given => given.mark)
  if @fixed_over is some(limit) { chosen.push(:larger_than(limit.bytes)) }
  chosen
}

pub fn Options.lasting_rule(self) -> Rule? {
  claim result?.duration == @lasting
  claim if result is some(rule) { rule.fixed_marks == @fixed_marks() }

  Rule { duration: try @lasting, fixed_marks: @fixed_marks() }
}
