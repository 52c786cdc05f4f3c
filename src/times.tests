import ./samples { authorized, day }

// Gives each span as the days on which it starts and expires.
fn spans_of(dates: [(Int, Int)]) -> List<(Int, Int)> {
  registry = dates.map(((starts, expires)) => authorized("10.0.0.0/8", 8, 1, starts, expires))
  in_force(registry).spans
    .map(span => ((span.starts - day(0)) / 24h, (span.expires - day(0)) / 24h))
}

test "renewals make one span, in whatever order they're listed, and a lapse makes two" {
  expect spans_of([(5, 9), (1, 3), (6, 7), (3, 6)]) == [(1, 9)]
  expect spans_of([(4, 9), (1, 3)]) == [(1, 3), (4, 9)]
}
