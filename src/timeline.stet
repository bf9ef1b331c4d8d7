// Prints how the gaps change from one sample to the next.
import io
import time
import ./fit { Request, Verdict }
import ./layout { Layout }
import ./sizes
import ./sources { Snapshot }
import ./spans { Span }

pub type Timeline { request: Request, last_figures: Text? = none }

// If the request has any buffers, each line says whether they'd fit, and where.
pub fn Timeline.new(take request: Request) -> Timeline { Timeline { request } }

// Prints a line for the sample, unless it would repeat the figures of the last one.
pub fn Timeline.show(edit self, snapshot: Snapshot, range: Span) {
  map = snapshot.map
  tick = snapshot.ages.latest else panic("a timeline only shows samples")
  space = Layout.of(map, range)
  has_buffers = not @request.sizes.is_empty()
  verdict = fit.decide(map, range, @request)
  figures = columns(
    "{map.mappings.size}",
    sizes.describe(space.free_size()),
    sizes.describe(space.largest_gap()?.size() else 0),
    if has_buffers { summary(verdict) } else { "" },
  )

  if @last_figures is none {
    headings = columns("mappings", "free", "largest gap", if has_buffers { "buffers" } else { "" })
    io.write_stdout(line("sample", "time", headings))
  }

  if figures != @last_figures {
    io.write_stdout(line("{tick.number}", time.format_ms(tick.at), figures + addresses(verdict)))
    @last_figures = figures
  }
}

// The columns have fixed widths, since a line is printed before the later ones are known.
fn line(number: Str, time: Str, figures: Str) -> Text {
  "{number.pad_start(6)}  {time.pad_end(24)}  {figures.trim_end()}\n"
}

fn columns(mappings: Str, free: Str, largest: Str, buffers: Str) -> Text {
  "{mappings.pad_start(8)}  {free.pad_start(11)}  {largest.pad_start(11)}  {buffers}"
}

table summary(verdict: Verdict) -> Str {
  :fits(_)    => "fit"
  :no_room(_) => "don't fit"
  :undecided  => "undecided"
}

// A search that gave up is never shown as a yes or a no.
claim every verdict: Verdict {
  (summary(verdict) == "fit") == (verdict is :fits(_))
    and (summary(verdict) == "don't fit") == (verdict is :no_room(_))
}

fn addresses(verdict: Verdict) -> Text {
  :fits(places) = verdict else return ""
  if places.is_empty() { "" } else { " at " + places.map(place => "{place}").join(", ") }
}
