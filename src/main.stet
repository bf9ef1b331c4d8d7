// Runs the commands, and chooses the exit code.
import cli
import io
import system
import ./blockers
import ./fit { Request }
import ./lasting { View }
import ./layout { Layout }
import ./maps { Mapping, MemoryMap }
import ./marks
import ./options { Options, Watch }
import ./policy { can_move, must_stay }
import ./process { Process }
import ./recorder { Recorder }
import ./report
import ./sightings { Sightings }
import ./snapshots { Snapshot }
import ./sources
import ./spans { Span }
import ./steady
import ./survey { Survey }
import ./timeline { Timeline }
import ./warnings { Warned }
import ./watch { Session }

// Whatever the command, a map is only parsed once two reads in a row have agreed on its text,
// unless it came through a pipe.
claim before maps.parse(text) {
  (last steady.read_twice(_) returned agreed and agreed is some((_, read)) and read == text)
    or last sources.can_be_read_again(_) returned false
}

// All advice comes from show_advice, which is given the options just as they were read.
claim never uses report.advice except [show_advice]

claim before show_advice(given, _) {
  any cli.read<Options>(_, _, _, _, _) returned read { identical(given, read) }
}

fn show_map(given: Options, snapshot: Snapshot, edit warned: Warned) -> u8 {
  survey = Survey.of(given, snapshot, edit warned)
  io.write_stdout(report.regions(survey.view.map(), survey.space) + "\n" + survey.totals)
  0
}

fn show_fit(given: Options, snapshot: Snapshot, request: Request, edit warned: Warned) -> u8 {
  // The verdict is on this map, or what lasts of it, and these buffers, and both the report and the
  // exit code follow it.
  claim before fit.decide(gaps, asked) {
    (any map: MemoryMap {
      lasting.is_view(map, snapshot, given.lasting_rule()) and gaps.are_of(map)
    })
      and (given.range is none or given.range == gaps.range)
      and asked == request
  }

  // A fit is only worded as a real one if it's for the whole map.
  claim before report.verdict(shown, _, _, is_lasting) {
    last fit.decide(open, _) returned found
      and found == shown
      and (is_lasting or open.are_of(snapshot.map))
  }

  claim if succeeds {
    last fit.decide(_, _) returned found
      and (result == 0) == (found is :fits(_))
      and (result == 1) == (found is :no_room(_))
  }

  survey = Survey.of(given, snapshot, edit warned)
  verdict = fit.decide(survey.gaps, request)
  io.write_stdout(
    survey.totals + "\n" + report.verdict(verdict, request, survey.gaps, given.lasting is not none)
  )
  match verdict {
    :fits(_) => 0
    :no_room(:too_little_free) => 1
    :no_room(:no_gap_for(_) | :no_arrangement) => {
      show_advice(given, snapshot, survey.view, survey.gaps.range, edit warned)
      1
    }
    :undecided => 3
  }
}

fn show_blockers(
  given: Options,
  snapshot: Snapshot,
  sightings: Sightings?,
  edit warned: Warned,
) -> u8 {
  survey = Survey.of(given, snapshot, edit warned)
  io.write_stdout(survey.totals)
  if sightings is some(known) { io.write_stdout("\n" + report.last_fit(known)) }
  show_advice(given, snapshot, survey.view, survey.gaps.range, edit warned)
  0
}

fn show_advice(given: Options, snapshot: Snapshot, view: View, range: Span, edit warned: Warned) {
  proved require lasting.is_view(view.map(), snapshot, given.lasting_rule())
  proved require given.range is none or given.range == range

  // The advice is for this map, or what lasts of it, with just those mappings fixed or movable, and
  // it's shown as it was found.
  claim before blockers.advise(map, within, chosen, max_removals) {
    lasting.is_view(map, snapshot, given.lasting_rule())
      and (given.range is none or given.range == within)
      and max_removals == given.removals
      and every mapping: Mapping {
        marks.is_fixed(mapping, chosen.fixed) == must_stay(mapping, given, snapshot)
          and chosen.is_movable(mapping) == can_move(mapping, given)
      }
  }

  claim before report.advice(shown, _, _, _) {
    last blockers.advise(_, _, _, _) returned found and found == shown
  }

  // So no part of a mapping that has to stay is ever named for removal.
  claim before report.advice(shown, _, _, _) {
    every mapping in snapshot.map.mappings {
      if must_stay(mapping, given, snapshot) {
        every blocker in shown.blockers { not blocker.span.overlaps(mapping.span) }
      }
    }
  }

  // Nor is any address that's passing.
  claim before report.advice(shown, _, _, _) {
    if given.lasting_rule() is some(rule) {
      every blocker in shown.blockers {
        every address in blocker.span.start..blocker.span.end {
          not lasting.is_passing(address, snapshot, rule)
        }
      }
    }
  }

  // Nor is any part of a mapping that --movable doesn't mark, taking a file's neighbors as one.
  claim before report.advice(shown, _, _, _) {
    every mapping in view.map().with_files_joined().mappings {
      if not can_move(mapping, given) {
        every blocker in shown.blockers { not blocker.span.overlaps(mapping.span) }
      }
    }
  }

  // An anonymous mapping is never named on the strength of a neighbor's mark.
  claim before report.advice(shown, _, _, _) {
    every mapping in view.map().mappings {
      if mapping.file is none and not can_move(mapping, given) {
        every blocker in shown.blockers { not blocker.span.overlaps(mapping.span) }
      }
    }
  }

  proof if given.lasting_rule() is some(rule) {
    lasting.fixed_mappings_are_kept(view.map(), snapshot, rule)
    lasting.nothing_passing_is_joined(view.map(), snapshot, rule)
  }

  warnings.check_fixed_marks(given, snapshot, edit warned)
  warnings.check_movable_marks(given, snapshot)
  advice = blockers.advise(view.map(), range, policy.all_marks(given, snapshot), given.removals)
  is_movable_only = not given.movable.is_empty()
  io.write_stdout("\n" + report.advice(advice, given.removals, is_movable_only, snapshot))
}

fn run_watch(
  given: Options,
  target: Process,
  request: Request,
  how: Watch,
  edit warned: Warned,
) -> u8 {
  // A recording that's incomplete is never passed off as a success.
  claim if succeeds and (Recorder.add failed _ or Recorder.finish failed _) { result == 2 }

  // The recording is looked at after the last sample.
  claim if succeeds { Session.finish called }
  claim before Session.add(_, _) { Session.finish never called }

  var session = Session(how.out.map(file => file.path()))
  var lines = Timeline(request, given.lasting_rule())
  read_error = watch.each_sample(target, how.every, how.samples, sample => {
    session.add(sample)
    lines.show(session.snapshot, warnings.checked_range(given, session.snapshot.map, edit warned))
  })

  session.finish()
  snapshot = session.snapshot
  if snapshot.ages.latest is none { return io.report(2, "room: stopped before the first sample") }
  io.write_stdout("\n")
  code = show_blockers(given, snapshot, lines.sightings, edit warned)
  if read_error is some(message) { return report_error(message) }
  if session.is_recording_incomplete { 2 } else { code }
}

fn show_history(given: Options, file: cli.File, request: Request, edit warned: Warned) -> u8 {
  var lines = Timeline(request, given.lasting_rule())
  last = sources.load_history(
    file,
    given.sample,
    given.lasting is not none,
    snapshot => lines.show(snapshot, warnings.checked_range(given, snapshot.map, edit warned)),
  )
  io.write_stdout("\n")
  show_blockers(given, last, lines.sightings, edit warned)
}

fn load(given: Options, source: cli.File) -> Snapshot {
  sources.load(source, given.sample, needs_dates: given.lasting is not none)
}

// Says that a request is for the buffers and the alignment that are on the command line.
spec fn is_asked_for(request: Request, given: Options) -> Bool {
  given.command is :fit(_, buffers)
    and request.sizes.size == buffers.size
    and (every i, buffer in buffers { request.sizes[i] == buffer.bytes })
    and request.alignment == (given.align?.bytes else 4096)
}

fn run(given: Options) -> u8 {
  // Every command keeps to the range that's stated.
  claim before Layout.of(_, range) { given.range is none or given.range == range }

  // No address outside a map's default range is looked at, let alone offered, without a warning.
  claim before Layout.of(map, range) {
    last warnings.checked_range(_, source, marked) returned chosen
      and chosen == range
      and (map == source
        or map == source.with_files_joined()
        or (last lasting.Rule.lasting_map(_, whole) returned left
          and whole.map == source
          and (map == left or map == left.with_files_joined())))
      and if layout.default_range(source) is some(usual) {
        (usual.start <= range.start or marked.of_start)
          and (range.end <= usual.end or marked.of_end)
      }
  }

  // Every verdict is for a range that those two claims cover.
  claim before fit.decide(gaps, _) { last Layout.of(_, range) returned _ and range == gaps.range }

  // The warnings that have been given are never forgotten by starting afresh.
  claim Warned.new.calls.size == 1

  // `fit` is about the buffers that were asked for, and its exit code is passed on.
  claim before show_fit(_, _, request) { is_asked_for(request, given) }
  claim if succeeds and given.command is :fit(_, _) {
    last show_fit(_, _, _) returned code and code == result
  }

  var warned = Warned()
  match given.command {
    :map(source) => show_map(given, load(given, source), edit warned)
    :fit(source, buffers) =>
      show_fit(given, load(given, source), given.request(buffers), edit warned)
    :blockers(source) => show_blockers(given, load(given, source), none, edit warned)
    :watch(pid, buffers, how) =>
      run_watch(given, Process.find(pid), given.request(buffers), how, edit warned)
    :history(file, buffers) => show_history(given, file, given.request(buffers), edit warned)
  }
}

fn report_error(message: Str) -> u8 { io.report(2, "room: {system.unquoted_line(message)}") }

fn main() -> u8 {
  // The exit code is the command's own, or else an error's, which can't be taken for a verdict.
  claim (last run(_) returned code and code == result) or result is 2 | 141 or run never called

  given = cli.read<Options>("room") catch e { return cli.report(e) }
  run(given) catch e {
    // The reader has gone, as after `| head`.
    if e is io.Error(failure) and failure.reason is :closed { return 141 }
    report_error("{e}")
  }
}
