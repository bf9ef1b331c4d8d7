// Addresses, and unbroken stretches of them.

// No Linux gives a process more than 57 bits of addresses.
pub const address_limit = 1 << 57

pub type Address = Int where 0 <= it <= address_limit

// The addresses from `start` up to `end`, which is left out.
pub data Span { start: Address, end: Address } where start < end

pub fn Span.size(self) -> Int { @end - @start }

pub fn Span.has(self, address: Int) -> Bool { @start <= address < @end }

// The other modules' claims are worded with these two, so they have claims of their own.
pub fn Span.is_inside(self, outer: Span) -> Bool {
  claim result == every address in @start..@end { outer.has(address) }

  outer.start <= @start and @end <= outer.end
}

pub fn Span.overlaps(self, other: Span) -> Bool {
  claim result == any address in @start..@end { other.has(address) }

  @start < other.end and other.start < @end
}

pub fn Span.shared_with(self, other: Span) -> Span {
  require @overlaps(other)

  Span { start: max(@start, other.start), end: min(@end, other.end) }
}

pub spec fn is_in_order(spans: [Span]) -> Bool {
  every j in 0..spans.size {
    every i in 0..j { spans[i].end <= spans[j].start }
  }
}

pub spec fn is_among(address: Int, spans: [Span]) -> Bool {
  any span in spans { span.has(address) }
}

// Says that spans are in order, and that none touches the next.
pub spec fn are_apart(spans: [Span]) -> Bool {
  every j in 0..spans.size {
    every i in 0..j { spans[i].end < spans[j].start }
  }
}

// Adds the addresses from `start` to `end`, if there are any, as part of the last span if they can
// be.
pub fn add(edit spans: List<Span>, start: Int, end: Int) {
  claim every address: Int {
    is_among(address, spans) == (is_among(address, old spans) or start <= address < end)
  }

  claim if are_apart(old spans) and (every span in old spans { span.start <= start }) {
    are_apart(spans) and every span in spans { span.start <= start }
  }

  if start >= end { return }
  if edit spans.last() is some(last) and last.start <= start <= last.end {
    last = Span { start: last.start, end: max(last.end, end) }
  } else {
    spans.push(Span { start, end })
  }
}

// A span is written as in /proc/PID/maps, so that the user can search for it there.
pub Span is Shown {
  fn text(self) -> Text {
    claim parse_span(result) == self

    // Each half reads back, and has no dash of its own.
    proof hex_reads_back(@start)
    proof hex_reads_back(@end)
    "{@start.hex(8)}-{@end.hex(8)}"
  }
}

// Reads a hexadecimal address, with or without 0x.
pub fn parse_address(text: Str) -> Address? {
  Address.of(try text.trim_prefix("0x").parse_digits(16))
}

// Reads START-END.
pub fn parse_span(text: Str) -> Span? {
  (first, second) = text.cut('-')
  start = try parse_address(first)
  end = try parse_address(try second)
  if start < end { Span { start, end } } else { none }
}

pub Span is FromText {
  misfit = "must be START-END in hexadecimal, with START below END"
  fn read(text: Str) -> Span? { parse_span(text) }
}

proof fn hex_reads_back(address: Address) {
  claim parse_address(address.hex(8)) == address and not address.hex(8).has('-')

  prove address.hex(8).parse_digits(16) == address
}
