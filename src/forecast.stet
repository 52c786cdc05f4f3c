// How an announcement's standing will change as authorizations start and expire, if the same routes
// stay announced.
import ./routes { Announcement, Authorization, status }
import ./standing { Standing, standing }

pub data Period { now: Moment, until: Moment }

// What happens at `now` is part of the present, and isn't upcoming.
pub fn Period.has(self, at: Moment) -> Bool { @now < at <= @until }

pub data Change { at: Moment, before: Standing, after: Standing }

// The only moments at which anything can change.
fn starts_and_expiries(authorizations: [Authorization], period: Period) -> Set<Moment> {
  claim every at in result { period.has(at) }
  claim every each in authorizations {
    (result.has(each.starts) or not period.has(each.starts))
      and (result.has(each.expires) or not period.has(each.expires))
  }

  var moments = Set<Moment>()
  for each in authorizations {
    if period.has(each.starts) { moments.add(each.starts) }
    if period.has(each.expires) { moments.add(each.expires) }
  }

  moments
}

// Returns the changes, earliest first. A renewal that leaves no gap isn't one.
pub fn changes(
  route: Announcement,
  announced: [Announcement],
  authorizations: [Authorization],
  period: Period,
) -> List<Change> {
  // Each change really happens.
  claim every change in result {
    period.has(change.at)
      and change.before == standing(route, announced, authorizations, change.at - 1us)
      and change.after == standing(route, announced, authorizations, change.at)
      and change.after != change.before
  }

  // None is left out.
  claim every at: Moment {
    if period.has(at)
        and standing(route, announced, authorizations, at)
          != standing(route, announced, authorizations, at - 1us) {
      any change in result { change.at == at }
    }
  }

  claim every i in 1..result.size { result[i - 1].at <= result[i].at }

  var found = List<Change>()
  moments = starts_and_expiries(authorizations, period)
  for at in moments {
    invariant every done in moments {
      if not _rest.has(done)
          and standing(route, announced, authorizations, done)
            != standing(route, announced, authorizations, done - 1us) {
        any change in found { change.at == done }
      }
    }

    // A Moment counts microseconds, so this is the last one before `at`.
    before = standing(route, announced, authorizations, at - 1us)
    after = standing(route, announced, authorizations, at)
    if after != before { found.push(Change { at, before, after }) }
  }

  prove every at: Moment {
    if period.has(at)
        and standing(route, announced, authorizations, at)
          != standing(route, announced, authorizations, at - 1us) {
      any change in found { change.at == at }
    }
  } by {
    steady_between_events(route, announced, authorizations, at)
    prove moments.has(at)
  }

  found.sort_by(change => change.at)
  found
}

proof fn steady_between_events(
  route: Announcement,
  announced: [Announcement],
  authorizations: [Authorization],
  at: Moment,
) {
  claim if every each in authorizations { each.starts != at and each.expires != at } {
    standing(route, announced, authorizations, at)
      == standing(route, announced, authorizations, at - 1us)
  }

  if every each in authorizations { each.starts != at and each.expires != at } {
    prove every other: Announcement {
      status(other, authorizations, at) == status(other, authorizations, at - 1us)
    }
  }
}

// A route that's valid now is never anything else in the period without a warning by then.
pub proof fn no_loss_without_warning(
  route: Announcement,
  announced: [Announcement],
  authorizations: [Authorization],
  period: Period,
  at: Moment,
) {
  require status(route, authorizations, period.now) is :valid
  require period.has(at), status(route, authorizations, at) is not :valid
  decreases (at - period.now).micros()

  claim any change in changes(route, announced, authorizations, period) {
    change.at <= at and change.after.status is not :valid
  }

  if status(route, authorizations, at - 1us) is not :valid {
    no_loss_without_warning(route, announced, authorizations, period, at - 1us)
  }
}
