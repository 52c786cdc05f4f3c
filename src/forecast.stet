// How an announcement's standing will change as authorizations start and expire, if the same routes
// stay announced.
import ./outlook { Outlook }
import ./routes { Announcement, Authorization, status }
import ./standing { Standing, standing }
import ./times { Span }

pub data Period { now: Moment, until: Moment }

// What happens at `now` is part of the present, and isn't upcoming.
pub fn Period.has(self, at: Moment) -> Bool { @now < at <= @until }

// Whether the moment is the present, or in the period.
pub spec fn Period.includes(self, at: Moment) -> Bool { @now <= at < @until + 1us }

// Returns the present and the period together.
pub fn Period.span(self) -> Span { Span { starts: @now, expires: @until + 1us } }

pub data Change { at: Moment, before: Standing, after: Standing }

// Returns the changes, earliest first. A renewal that leaves no gap isn't one.
pub fn changes(
  route: Announcement,
  announced: [Announcement],
  authorizations: [Authorization],
  period: Period,
) -> List<Change> {
  // Each change really happens.
  claim every change in result {
    period.has(change.at)
      and change.before == standing(route, announced, authorizations, change.at - 1us)
      and change.after == standing(route, announced, authorizations, change.at)
      and change.after != change.before
  }

  // None is left out.
  claim every at: Moment {
    if period.has(at)
        and standing(route, announced, authorizations, at)
          != standing(route, announced, authorizations, at - 1us) {
      any change in result { change.at == at }
    }
  }

  claim every i in 1..result.size { result[i - 1].at <= result[i].at }

  var found = List<Change>()
  outlook = Outlook.new(route, announced, authorizations)
  moments = outlook.edges()
  for at in moments {
    invariant every done in moments {
      if not _rest.has(done)
          and period.has(done)
          and outlook.standing(done) != outlook.standing(done - 1us) {
        any change in found { change.at == done }
      }
    }

    if not period.has(at) { continue }

    // A Moment counts microseconds, so this is the last one before `at`.
    before = outlook.standing(at - 1us)
    after = outlook.standing(at)
    if after != before { found.push(Change { at, before, after }) }
  }

  found.sort_by(change => change.at)
  found
}

// A route that's valid now is never anything else in the period without a warning by then.
pub proof fn no_loss_without_warning(
  route: Announcement,
  announced: [Announcement],
  authorizations: [Authorization],
  period: Period,
  at: Moment,
) {
  require status(route, authorizations, period.now) is :valid
  require period.has(at), status(route, authorizations, at) is not :valid
  decreases (at - period.now).micros()

  claim any change in changes(route, announced, authorizations, period) {
    change.at <= at and change.after.status is not :valid
  }

  if status(route, authorizations, at - 1us) is not :valid {
    no_loss_without_warning(route, announced, authorizations, period, at - 1us)
  }
}
