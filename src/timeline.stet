// Prints how the gaps change from one sample to the next.
import io
import time
import ./fit { Request, Verdict }
import ./lasting { Outline, Rule }
import ./sightings { Sightings }
import ./sizes
import ./snapshots { Snapshot }
import ./spans { Span }

pub type Timeline {
  request: Request,
  rule: Rule?,
  pub readonly sightings: Sightings?,  // This takes both a rule and buffers.
  next_coming_of_age: Moment? = none,
  last_news: Text? = none,  // This has the figures that get a line when they change.
}

// If the request has any buffers, each line says whether they'd fit, and where. If there's a rule,
// the lines are about the lasting mappings.
pub fn Timeline.new(take request: Request, take rule: Rule?) -> Timeline {
  has_sightings = rule is not none and not request.sizes.is_empty()
  Timeline { request, rule, sightings: if has_sightings { Sightings(request) } else { none } }
}

// Takes each sample in turn, and prints a line for it if it has any news.
pub fn Timeline.show(edit self, snapshot: Snapshot, range: Span) {
  // A verdict is on this sample, and is only worded as a real fit if it's for the whole map.
  claim before summary(shown, is_lasting) {
    last fit.decide(open, _) returned found
      and found == shown
      and lasting.are_gaps_of_view(open, snapshot, old @rule)
      and (is_lasting or open.are_of(snapshot.map))
  }

  if edit @sightings is some(sightings) { sightings.add(snapshot, range) }

  // While the map stands still, the figures only change as addresses come of age, or are made young
  // again by the clock going back.
  date = snapshot.ages.latest else panic("a timeline only shows samples")
  has_aged = (@next_coming_of_age is some(due) and due <= date.at)
    or (date.previous_at is some(before) and date.at < before)
  if snapshot.is_repeat and not has_aged { return }
  if @rule is some(rule) {
    @next_coming_of_age = snapshot.ages.next_coming_of_age(rule.duration)
  }

  Outline { gaps, mapping_count } = Outline.of(snapshot, @rule, range)
  has_buffers = not @request.sizes.is_empty()
  is_lasting = @rule is not none
  verdict = fit.decide(gaps, @request)
  largest = sizes.describe(gaps.largest_size())
  buffers = if has_buffers { summary(verdict, is_lasting) } else { "" }
  figures = columns("{mapping_count}", sizes.describe(gaps.free_size()), largest, buffers)

  if @last_news is none {
    headings = columns("mappings", "free", "largest gap", if has_buffers { "buffers" } else { "" })
    io.write_stdout(line("sample", "time", headings))
  }

  news = if is_lasting { "{largest} {buffers}" } else { figures }
  if news != @last_news {
    io.write_stdout(line("{date.number}", time.format_ms(date.at), figures + addresses(verdict)))
    @last_news = news
  }
}

// The columns have fixed widths, since a line is printed before the later ones are known.
fn line(number: Str, time: Str, figures: Str) -> Text {
  "{number.pad_start(6)}  {time.pad_end(24)}  {figures.trim_end()}\n"
}

fn columns(mappings: Str, free: Str, largest: Str, buffers: Str) -> Text {
  "{mappings.pad_start(8)}  {free.pad_start(11)}  {largest.pad_start(11)}  {buffers}"
}

table summary(verdict: Verdict, is_lasting: Bool) -> Str {
  :fits(_)    | false => "fit"
  :fits(_)    | true  => "would fit"
  :no_room(_) | _     => "don't fit"
  :undecided  | _     => "undecided"
}

// A search that gave up is never shown as a yes or a no, and a fit that counts on passing addresses
// is never shown as a real one.
claim every verdict: Verdict {
  every is_lasting: Bool {
    words = summary(verdict, is_lasting)
    (words == "fit") == (verdict is :fits(_) and not is_lasting)
      and (words == "would fit") == (verdict is :fits(_) and is_lasting)
      and (words == "don't fit") == (verdict is :no_room(_))
  }
}

fn addresses(verdict: Verdict) -> Text {
  :fits(places) = verdict else return ""
  if places.is_empty() { "" } else { " at " + places.map(place => "{place}").join(", ") }
}
