// Sets of moments, such as the times at which any of some authorizations is in force.
import ./routes { Authorization }

pub data Span { starts: Moment, expires: Moment } where starts < expires

pub fn Span.between(starts: Moment, expires: Moment) -> Span? {
  if starts < expires { Span { starts, expires } } else { none }
}

pub fn Span.has(self, at: Moment) -> Bool { @starts <= at < @expires }

// The spans are in order. Those that overlap or follow straight on make one, so renewals add none.
pub type Times { pub readonly spans: List<Span> }

pub fn Times.new() -> Times { Times { spans: [] } }

pub fn Times.has(self, at: Moment) -> Bool { @spans.any(span => span.has(at)) }

pub fn in_force(authorizations: [Authorization]) -> Times {
  claim every at: Moment {
    result.has(at) == any each in authorizations { each.starts <= at < each.expires }
  }

  Times.of(authorizations.filter_map(each => Span.between(each.starts, each.expires)))
}

pub fn Times.of(take spans: List<Span>) -> Times {
  claim every at: Moment {
    result.has(at) == any span in old spans { span.has(at) }
  }

  spans.sort_by(span => span.starts)
  var times = Times()
  times.spans.reserve_exact(spans.size)  // Millions of these are kept, and most have one span.
  for done, span in spans {
    invariant every at: Moment {
      times.has(at) == any earlier in spans[..done] { earlier.has(at) }
    }

    times.add(span)
  }

  times
}

fn Times.add(edit self, span: Span) {
  claim every at: Moment { @has(at) == ((old self).has(at) or span.has(at)) }

  if @spans.last() is some(last) and last.starts <= span.starts <= last.expires {
    @spans[@spans.size - 1].expires = max(last.expires, span.expires)
  } else {
    @spans.push(span)
  }
}

// Returns the spans that share a moment with `wanted`.
fn Times.during(self, wanted: Span) -> [Span] {
  later = @spans[@spans.partition_point(span => span.expires <= wanted.starts)..]
  later[..later.partition_point(span => span.starts < wanted.expires)]
}

pub fn Times.overlaps(self, span: Span) -> Bool { not @during(span).is_empty() }

// Returns the unbroken stretches of `whole` that these times leave out.
pub fn Times.gaps(self, whole: Span) -> List<Span> {
  var found = List<Span>(), from = whole.starts
  for span in @during(whole) {
    if Span.between(from, span.starts) is some(gap) { found.push(gap) }
    from = span.expires
  }

  if Span.between(from, whole.expires) is some(gap) { found.push(gap) }
  found
}

pub fn Times.union(take self, other: Times) -> Times { Times.of(@spans + other.spans) }

pub fn Times.without(self, other: Times) -> Times {
  Times.of(@spans.flat_map(span => other.gaps(span)))
}

pub fn Times.intersection(self, other: Times) -> Times { @without(@without(other)) }

// Adds each moment at which these times begin or end.
pub fn Times.add_edges(self, edit moments: Set<Moment>) {
  claim every at in old moments { moments.has(at) }
  claim every at: Moment { moments.has(at) or @has(at) == @has(at - 1us) }

  for span in @spans {
    moments.add(span.starts)
    moments.add(span.expires)
  }
}
