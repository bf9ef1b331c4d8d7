import ./fixtures { Few }

fn date_of(number: Int, second: Int) -> Date {
  Date { number, at: Moment.from_seconds(second), previous_at: none }
}

test "agrees with a list that has each address's date" (steps: List<(u8, u8, Few)>, now: Few) {
  lowest = each(0, address_limit - 512)
  var dates = Dates(date_of(1, 6)), plain = List.filled(512, date_of(1, 6))
  for index, (start, extra, second) in steps {
    end = Int(start) + 1 + extra
    dates.set([Span { start: lowest + start, end: lowest + end }], date_of(index + 2, second))
    plain[start..end].fill(date_of(index + 2, second))
  }

  young = dates.young(Moment.from_seconds(now), 2s)
  expect dates.oldest_young(Moment.from_seconds(now), 2s)?.at
    == plain.filter(date => date.is_young(Moment.from_seconds(now), 2s)).map(date => date.at).min()

  for i, date in plain {
    expect dates.within(Span { start: lowest + i, end: lowest + i + 1 }) == [date]
    expect young.any(span => span.has(lowest + i))
      == (date.number > 1 and date.at > Moment.from_seconds(now - 2))
  }
}
