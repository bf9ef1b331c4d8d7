// Words the results for the user.
import time
import unicode
import ./ages { Arrival, Ages }
import ./blockers { Advice }
import ./fit { Request, Shortage, Verdict }
import ./gaps { Gaps }
import ./layout { Layout }
import ./maps { Mapping, MemoryMap }
import ./sightings { Sightings }
import ./sizes
import ./snapshots { Snapshot }
import ./spans { Span }

// Returns a line for each mapping and gap.
pub fn regions(map: MemoryMap, layout: Layout) -> Text {
  rows = layout.regions.map(region => {
    var row: List<Text> = ["{region.span}", sizes.describe(region.span.size())]
    match region.use {
      :gap => row.push("gap")
      :stack_guard => row.extend(["----", "(kept clear for the stack)"])
      :mapping(index) => row.extend([map.mappings[index].access, label(map.mappings[index])])
    }

    row
  })

  unicode.format_table(rows, [:left, :right])
}

fn label(mapping: Mapping) -> Text {
  if mapping.name == "" { "(anonymous)" } else { mapping.name }
}

pub fn totals(gaps: Gaps, ages: Ages, passing_size: Int?) -> Text {
  var text = ""
  if ages.latest is some(date) {
    text.add("Sample:       {date.number}, at {time.format_ms(date.at)}\n")
  }

  text.add("Range:        {sizes.describe(gaps.range.size())} at {gaps.range}\n")
  count = gaps.spans.size.with_noun("gap", "gaps")
  text.add("Free:         {sizes.describe(gaps.free_size())} in {count}\n")
  if passing_size is some(size) {
    text.add("Passing:      {sizes.describe(size)}, counted as free\n")
  }

  if gaps.largest() is some(gap) {
    text.add("Largest gap:  {sizes.describe(gap.size())} at {gap}\n")
  }

  text
}

pub fn verdict(found: Verdict, request: Request, gaps: Gaps, is_lasting: Bool) -> Text {
  match found {
    :fits(places) if is_lasting =>
      "The buffers would fit once the passing mappings are gone.\n" + placements(places)
    :fits(places) => "The buffers fit.\n" + placements(places)
    :no_room(shortage) => "The buffers don't fit.\n{explanation(shortage, request, gaps)}\n"
    :undecided => "Undecided: the search ran out of steps. Try again with more --steps.\n"
  }
}

pub fn last_fit(sightings: Sightings) -> Text {
  var text = if sightings.last_fit is some(found) {
    "The buffers last fitted in sample {found.date.number}, at {time.format_ms(found.date.at)}.\n"
      + placements(found.places)
  } else {
    "The buffers were never seen to fit.\n"
  }

  if sightings.last_undecided is some(number) {
    text.add("They may have fitted as late as sample {number}.\n")
  }

  text
}

fn placements(places: [Span]) -> Text {
  var rows = List<List<Text>>()
  for index, place in places {
    rows.push(["  buffer {index + 1}", "{place}", sizes.describe(place.size())])
  }

  unicode.format_table(rows, [:left, :left, :right])
}

fn explanation(shortage: Shortage, request: Request, gaps: Gaps) -> Text {
  free = sizes.describe(gaps.free_size())
  match shortage {
    :too_little_free => "They need more than the {free} that's free."
    :no_gap_for(size) => {
      largest = gaps.largest_size()
      cause = if size > largest {
        "the largest gap is {sizes.describe(size - largest)} short"
      } else {
        "no gap has that much from a multiple of {sizes.describe(request.alignment)}"
      }

      "{free} is free, but one needs {sizes.describe(size)} in one piece, and {cause}."
    }
    :no_arrangement => "{free} is free, and each would fit alone, but the gaps can't hold them all."
  }
}

pub fn advice(found: Advice, max_removals: Int, is_movable_only: Bool, snapshot: Snapshot) -> Text {
  best = found.openings.last() else {
    if is_movable_only {
      few = max_removals.with_noun("movable mapping", "movable mappings")
      return "Removing up to {few} would open no larger stretch.\n"
    }

    few = max_removals.with_noun("mapping", "mappings")
    return "Removing up to {few} would open no larger stretch, unless fixed ones went too.\n"
  }

  var text = ""
  for opening in found.openings {
    few = opening.removals.with_noun("mapping", "mappings")
    size = sizes.describe(opening.stretch.size())
    text.add("Removing {few} would open {size} at {opening.stretch}.\n")
  }

  text.add("\nIn the way of {sizes.describe(best.stretch.size())}:\n")
  rows = found.blockers.map(mapping => {
    var row: List<Text> = ["  {mapping.span}", sizes.describe(mapping.span.size()), label(mapping)]
    if snapshot.ages.arrival_of(mapping.span, snapshot.map) is some(arrival) {
      row.push(describe_arrival(arrival))
    }

    row
  })

  text.add(unicode.format_table(rows, [:left, :right]))
  if snapshot.ages.latest is none {
    text.add("One map can't say when they appeared, but `room watch` can.\n")
  }

  text
}

fn describe_arrival(arrival: Arrival) -> Text {
  Arrival { oldest, newest } = arrival
  first = if oldest.previous_at is some(before) {
    "appeared between {time.format_ms(before)} and {time.format_ms(oldest.at)} (sample {oldest.number})"
  } else {
    "already there at {time.format_ms(oldest.at)} (sample 1)"
  }

  if newest == oldest { first } else { "{first}, last grew in sample {newest.number}" }
}
