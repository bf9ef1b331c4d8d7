test "a span reads back as it's written" (span: Span) { expect parse_span("{span}") == span }

test "a span is two hexadecimal addresses in order" {
  expect parse_span("0x10000-0xC0000000") == Span { start: 0x10000, end: 0xc0000000 }
  expect parse_span(each("", "1000", "1000-", "2000-1000", "1000-1000", "-1-5", "0-g")) is none
  expect parse_span("0-200000000000001") is none
}

test "spans that only touch don't overlap" {
  span = Span { start: 10, end: 20 }
  expect not span.overlaps(Span { start: 20, end: 30 })
  expect not span.overlaps(Span { start: 0, end: 10 })
  expect span.overlaps(Span { start: 19, end: 30 }) and span.overlaps(Span { start: 0, end: 11 })
  expect span.has(10) and not span.has(20)
}
