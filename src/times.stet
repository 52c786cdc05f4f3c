// The times at which any of some authorizations is in force.
import ./routes { Authorization }

data Span { starts: Moment, expires: Moment }

fn Span.has(self, at: Moment) -> Bool { @starts <= at < @expires }

// Authorizations that overlap or follow straight on make one span, so renewals add none.
pub type Times { spans: List<Span> }

pub fn Times.has(self, at: Moment) -> Bool { @spans.any(span => span.has(at)) }

pub fn in_force(take authorizations: List<Authorization>) -> Times {
  claim every at: Moment {
    result.has(at) == any each in old authorizations { each.starts <= at < each.expires }
  }

  authorizations.sort_by(each => each.starts)
  var times = Times { spans: [] }
  for done, each in authorizations {
    invariant every at: Moment {
      times.has(at)
        == any earlier in authorizations[..done] { earlier.starts <= at < earlier.expires }
    }

    times.add(Span { starts: each.starts, expires: each.expires })
  }

  times
}

fn Times.add(edit self, span: Span) {
  claim every at: Moment { @has(at) == ((old self).has(at) or span.has(at)) }

  if @spans.last() is some(last) and last.starts <= span.starts <= last.expires {
    @spans[@spans.size - 1].expires = max(last.expires, span.expires)
  } else {
    @spans.push(span)
  }
}

// Adds each moment at which these times begin or end.
pub fn Times.add_edges(self, edit moments: Set<Moment>) {
  claim every at in old moments { moments.has(at) }
  claim every at: Moment { moments.has(at) or @has(at) == @has(at - 1us) }

  for span in @spans {
    moments.add(span.starts)
    moments.add(span.expires)
  }
}
