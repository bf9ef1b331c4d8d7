// Gives every address a date, in a tree that halves the addresses until each part has just one.
//
// A mapping that grows for a day has as many dates as there were samples. The tree lets a sample
// cost the same however many there are.
import ./spans { Span, address_limit, is_among }

// A sample, as the date of whatever is new in it. That appeared between `previous_at` and `at`.
pub data Date { number: Int, at: Moment, previous_at: Moment? }

// Nobody knows how old anything in the first sample is, so that's never young.
pub fn Date.is_young(self, now: Moment, duration: Duration) -> Bool {
  @number > 1 and now - @at < duration
}

// This goes by the times, since the clock may have been set back.
fn Date.is_older_than(self, other: Date) -> Bool {
  other.number > 1 and (@number <= 1 or @at < other.at)
}

type Node = whole(Date) | halved(Halves)

data Halves { low: Node, high: Node, oldest: Date, newest: Date }

pub type Dates { root: Node }
  claim is_summed_up(@root)

pub spec fn Dates.at(self, address: Int) -> Date { date_in(@root, 0, address_limit, address) }

// Returns an address's date, in a node for the addresses from `start` to `end`.
spec fn date_in(node: Node, start: Int, end: Int, address: Int) -> Date {
  middle = (start + end) / 2
  match node {
    :whole(date) => date
    :halved(halves) => if address < middle {
      date_in(halves.low, start, middle, address)
    } else {
      date_in(halves.high, middle, end, address)
    }
  }
}

// Says that no date in a node is older than its oldest, or newer than its newest.
spec fn is_summed_up(node: Node) -> Bool {
  :halved(halves) = node else return true
  is_summed_up(halves.low)
    and is_summed_up(halves.high)
    and not halves.low.oldest().is_older_than(halves.oldest)
    and not halves.high.oldest().is_older_than(halves.oldest)
    and not halves.newest.is_older_than(halves.low.newest())
    and not halves.newest.is_older_than(halves.high.newest())
}

fn Node.oldest(self) -> Date {
  match self {
    :whole(date) => date
    :halved(halves) => halves.oldest
  }
}

fn Node.newest(self) -> Date {
  match self {
    :whole(date) => date
    :halved(halves) => halves.newest
  }
}

pub fn Dates.new(date: Date) -> Dates {
  claim every address: Int { result.at(address) == date }

  Dates { root: :whole(date) }
}

pub fn Dates.set(edit self, changed: [Span], date: Date) {
  claim every address in 0..address_limit {
    @at(address) == if is_among(address, changed) { date } else { (old self).at(address) }
  }

  for span in changed { @root.set(0, address_limit, span, date) }
}

fn Node.set(edit self, start: Int, end: Int, span: Span, date: Date) {
  claim if is_summed_up(old self) { is_summed_up(self) }
  claim every address in start..end {
    date_in(self, start, end, address)
      == if span.has(address) { date } else { date_in(old self, start, end, address) }
  }

  if span.end <= start or end <= span.start { return }
  if span.start <= start and end <= span.end {
    self = :whole(date)
    return
  }

  if self is :whole(earlier) {
    self = :halved(Halves {
      low: :whole(earlier),
      high: :whole(earlier),
      oldest: earlier,
      newest: earlier,
    })
  }

  :halved(halves) = edit self else panic("it has just been halved")
  middle = (start + end) / 2
  halves.low.set(start, middle, span, date)
  halves.high.set(middle, end, span, date)
  halves.oldest = older(halves.low.oldest(), halves.high.oldest())
  halves.newest = newer(halves.low.newest(), halves.high.newest())
}

fn older(a: Date, b: Date) -> Date {
  if a.is_older_than(b) { a } else { b }
}

fn newer(a: Date, b: Date) -> Date {
  if a.is_older_than(b) { b } else { a }
}

// Returns each date that any of these addresses has.
pub fn Dates.within(self, span: Span) -> List<Date> {
  claim every address in span.start..span.end { result.has(@at(address)) }
  claim every date in result {
    any address in span.start..span.end { @at(address) == date }
  }

  @root.within(0, address_limit, span)
}

fn Node.within(self, start: Int, end: Int, span: Span) -> List<Date> {
  claim every address in max(start, span.start)..min(end, span.end) {
    result.has(date_in(self, start, end, address))
  }

  claim every date in result {
    any address in max(start, span.start)..min(end, span.end) {
      date_in(self, start, end, address) == date
    }
  }

  if max(start, span.start) >= min(end, span.end) { return [] }
  middle = (start + end) / 2
  match self {
    :whole(date) => [date]
    :halved(halves) =>
      halves.low.within(start, middle, span) + halves.high.within(middle, end, span)
  }
}

// Returns the addresses whose dates are young.
pub fn Dates.young(self, now: Moment, duration: Duration) -> List<Span> {
  claim spans.are_apart(result)
  claim every address in 0..address_limit {
    is_among(address, result) == @at(address).is_young(now, duration)
  }

  var young = List<Span>()
  @root.add_young(edit young, 0, address_limit, now, duration)
  young
}

fn Node.add_young(
  self,
  edit young: List<Span>,
  start: Int,
  end: Int,
  now: Moment,
  duration: Duration,
) {
  proved require is_summed_up(self) and 0 <= start <= end
  proved require spans.are_apart(young) and every span in young { span.start <= start }
  claim spans.are_apart(young) and every span in young { span.start <= end }
  claim every address: Int {
    is_among(address, young)
      == (is_among(address, old young)
        or (start <= address < end and date_in(self, start, end, address).is_young(now, duration)))
  }

  proof dates_are_between(self, start, end)
  if @oldest().is_young(now, duration) {
    spans.add(edit young, start, end)
  } else if @newest().is_young(now, duration) and self is :halved(halves) {
    middle = (start + end) / 2
    halves.low.add_young(edit young, start, middle, now, duration)
    halves.high.add_young(edit young, middle, end, now, duration)
  }
}

// Returns the young date that will be the first to come of age.
pub fn Dates.oldest_young(self, now: Moment, duration: Duration) -> Date? {
  @root.oldest_young(now, duration)
}

fn Node.oldest_young(self, now: Moment, duration: Duration) -> Date? {
  if @oldest().is_young(now, duration) { return @oldest() }
  if not @newest().is_young(now, duration) { return none }
  :halved(halves) = self else panic("it has more than one date")
  match (halves.low.oldest_young(now, duration), halves.high.oldest_young(now, duration)) {
    (some(low), some(high)) => older(low, high)
    (low, high) => low else high
  }
}

proof fn dates_are_between(node: Node, start: Int, end: Int) {
  require is_summed_up(node)
  claim every address: Int {
    date = date_in(node, start, end, address)
    not date.is_older_than(node.oldest()) and not node.newest().is_older_than(date)
  }

  if node is :halved(halves) {
    dates_are_between(halves.low, start, (start + end) / 2)
    dates_are_between(halves.high, (start + end) / 2, end)
  }
}
