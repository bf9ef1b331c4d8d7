// Takes the steps that every answer starts with, from a snapshot to the gaps in the range.
import ./gaps { Gaps }
import ./lasting { View }
import ./layout { Layout }
import ./options { Options }
import ./policy { must_stay }
import ./report
import ./snapshots { Snapshot }
import ./warnings { Warned }

// The mappings that a command answers for, how they lie in its range, and the totals to print.
pub data Survey { view: View, space: Layout, gaps: Gaps, totals: Text }

pub fn Survey.of(given: Options, snapshot: Snapshot, edit warned: Warned) -> Survey {
  from snapshot
  claim if succeeds {
    lasting.is_view(result.view.map(), snapshot, given.lasting_rule())
      and result.gaps.are_of(result.view.map())
      and (given.range is none or given.range == result.gaps.range)
  }

  view = view_for(given, snapshot, edit warned)
  range = warnings.checked_range(given, snapshot.map, edit warned)
  space = Layout.of(view.map(), range)
  free = Gaps.in_layout(space)
  totals = report.totals(free, snapshot.ages, view.passing_size(range))
  Survey { view, space, gaps: free, totals }
}

fn view_for(given: Options, snapshot: Snapshot, edit warned: Warned) -> View {
  from snapshot
  claim lasting.is_view(result.map(), snapshot, given.lasting_rule())

  // However new it is, no part of a mapping that has to stay is counted as free.
  claim every mapping in snapshot.map.mappings {
    if must_stay(mapping, given, snapshot) { result.map().mappings.has(mapping) }
  }

  // With --lasting, the marks bear on every answer, and not just on the advice.
  if given.lasting is not none { warnings.check_fixed_marks(given, snapshot, edit warned) }
  view = View.of(snapshot, given.lasting_rule())
  proof if given.lasting_rule() is some(rule) {
    lasting.fixed_mappings_are_kept(view.map(), snapshot, rule)
  }

  view
}
