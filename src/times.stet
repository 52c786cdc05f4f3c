// Sets of moments, such as the times at which any of some authorizations is in force.
import ./routes { Authorization }

pub data Span { starts: Moment, expires: Moment } where starts < expires

pub fn Span.between(starts: Moment, expires: Moment) -> Span? {
  if starts < expires { Span { starts, expires } } else { none }
}

pub fn Span.has(self, at: Moment) -> Bool { @starts <= at < @expires }

// The spans are in order. Those that overlap or follow straight on make one, so renewals add none.
pub type Times { pub readonly spans: List<Span> }
  claim every i in 0..@spans.size {
    every j in 0..i { @spans[j].expires < @spans[i].starts }
  }

pub fn Times.new() -> Times { Times { spans: [] } }

pub fn Times.has(self, at: Moment) -> Bool { @spans.any(span => span.has(at)) }

pub fn in_force(authorizations: [Authorization]) -> Times {
  claim every at: Moment {
    result.has(at) == any each in authorizations { each.starts <= at < each.expires }
  }

  Times.of(authorizations.filter_map(each => Span.between(each.starts, each.expires)))
}

pub fn Times.of(take spans: List<Span>) -> Times {
  claim every at: Moment {
    result.has(at) == any span in old spans { span.has(at) }
  }

  spans.sort_by(span => span.starts)
  var times = Times()
  times.spans.reserve_exact(spans.size)  // Millions of these are kept, and most have one span.
  for done, span in spans {
    invariant every at: Moment {
      times.has(at) == any earlier in spans[..done] { earlier.has(at) }
    }

    times.add(span)
  }

  times
}

fn Times.add(edit self, span: Span) {
  proved require every kept in @spans { kept.starts <= span.starts }
  claim every kept in @spans { kept.starts <= span.starts }
  claim every at: Moment { @has(at) == ((old self).has(at) or span.has(at)) }

  if @spans.last() is some(last) and span.starts <= last.expires {
    @spans[@spans.size - 1].expires = max(last.expires, span.expires)
  } else {
    @spans.push(span)
  }
}

// Returns the spans that share a moment with `wanted`.
fn Times.during(self, wanted: Span) -> [Span] {
  claim every span: Span {
    result.has(span)
      == (@spans.has(span) and wanted.starts < span.expires and span.starts < wanted.expires)
  }

  claim every i in 0..result.size {
    every j in 0..i { result[j].expires < result[i].starts }
  }

  later = @spans[@spans.partition_point(span => span.expires <= wanted.starts)..]
  later[..later.partition_point(span => span.starts < wanted.expires)]
}

pub fn Times.overlaps(self, span: Span) -> Bool {
  claim every at: Moment {
    if @has(at) and span.has(at) { result }
  }

  not @during(span).is_empty()
}

// Returns the unbroken stretches of `whole` that these times leave out.
pub fn Times.gaps(self, whole: Span) -> List<Span> {
  claim every at: Moment {
    (any gap in result { gap.has(at) }) == (whole.has(at) and not @has(at))
  }

  var found = List<Span>(), from = whole.starts
  inside = @during(whole)
  for done, span in inside {
    invariant from == if done == 0 { whole.starts } else { inside[done - 1].expires }
    invariant every at: Moment {
      (any gap in found { gap.has(at) })
        == (at < from and whole.has(at) and not any each in inside { each.has(at) })
    }

    if Span.between(from, span.starts) is some(gap) { found.push(gap) }
    from = span.expires
  }

  if Span.between(from, whole.expires) is some(gap) { found.push(gap) }
  found
}

pub fn Times.union(take self, other: Times) -> Times {
  claim every at: Moment { result.has(at) == (@has(at) or other.has(at)) }

  Times.of(@spans + other.spans)
}

pub fn Times.without(self, other: Times) -> Times {
  claim every at: Moment { result.has(at) == (@has(at) and not other.has(at)) }

  Times.of(@spans.flat_map(span => other.gaps(span)))
}

pub fn Times.intersection(self, other: Times) -> Times {
  claim every at: Moment { result.has(at) == (@has(at) and other.has(at)) }

  @without(@without(other))
}

// Adds each moment at which these times begin or end.
pub fn Times.add_edges(self, edit moments: Set<Moment>) {
  claim every at in old moments { moments.has(at) }
  claim every at: Moment { moments.has(at) or @has(at) == @has(at - 1us) }

  for span in @spans {
    moments.add(span.starts)
    moments.add(span.expires)
  }
}
