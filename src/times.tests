import ./samples { authorized, day }

// Gives each span as the days on which it starts and expires.
fn spans_of(dates: [(Int, Int)]) -> List<(Int, Int)> {
  registry = dates.map(((starts, expires)) => authorized("10.0.0.0/8", 8, 1, starts, expires))
  in_force(registry).spans
    .map(span => ((span.starts - day(0)) / 24h, (span.expires - day(0)) / 24h))
}

test "renewals make one span, in whatever order they're listed, and a lapse makes two" {
  expect spans_of([(5, 9), (1, 3), (6, 7), (3, 6)]) == [(1, 9)]
  expect spans_of([(4, 9), (1, 3)]) == [(1, 3), (4, 9)]
}

test "an authorization that's never in force makes no span" {
  expect spans_of([(1, 3), (4, 4), (7, 5)]) == [(1, 3)]
}

// The generated times lie within a few microseconds, so that they often touch and overlap.
type Tick = Int where 0 <= it < 10

fn tick(number: Int) -> Moment { day(0) + 1us * number }

fn times_of(ticks: [Tick]) -> Times {
  Times.of(ticks.map(number => Span { starts: tick(number), expires: tick(number + 1) }))
}

test "times combine as sets of moments do" (left: List<Tick>, right: List<Tick>) {
  (first, second) = (times_of(left), times_of(right))
  for number in 0..10 { expect first.has(tick(number)) == left.has(number) }

  expect first.union(second) == times_of(left + right)
  expect first.without(second) == times_of(left.filter(number => not right.has(number)))
  expect first.intersection(second) == times_of(left.filter(number => right.has(number)))
  for span in second.spans {
    expect first.overlaps(span) == left.any(number => span.has(tick(number)))
    expect first.gaps(span) == Times.of([span]).without(first).spans
  }
}
