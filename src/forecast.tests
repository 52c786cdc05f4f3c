import ./routes { Status }
import ./samples { announced, authorized, day }

fn changes_of(others: [Announcement], registry: [Authorization]) -> List<Change> {
  changes(announced("10.1.2.0/24", 5), others, registry, Period { now: day(0), until: day(30) })
}

// Gives each change as its day and the new status.
fn statuses(registry: [Authorization]) -> List<(Int, Status)> {
  changes_of([], registry).map(change => ((change.at - day(0)) / 24h, change.after.status))
}

fn own(starts: Int, expires: Int) -> Authorization {
  authorized("10.1.2.0/24", 24, 5, starts, expires)
}

test "an expiry leaves a route uncovered, or conflicting while another authorization lasts" {
  expect statuses([own(-1, 10)]) == [(10, :uncovered)]
  expect statuses([authorized("10.0.0.0/8", 8, 7, expires: 20), own(-1, 10)])
    == [(10, :wrong_origin), (20, :uncovered)]
}

test "a renewal with no gap changes nothing, and a late one leaves a lapse" {
  expect statuses([own(-1, 10), own(each(9, 10), 99)]).is_empty()
  expect statuses([own(11, 99), own(-1, 10)]) == [(10, :uncovered), (11, :valid)]
}

test "a lapse of one microsecond is found" {
  renewal = Authorization { ..own(10, 99), starts: day(10) + 1us }
  expect changes_of([], [own(-1, 10), renewal]).map(change => change.at) == [day(10), day(10) + 1us]
}

test "someone else's new authorization puts an uncovered route in conflict" {
  expect statuses([authorized("10.0.0.0/8", 8, 7, starts: 3)]) == [(3, :wrong_origin)]
}

test "the period includes its end and not its start" {
  expect statuses([own(-1, 30)]) == [(30, :uncovered)]
  expect statuses([own(-1, each(0, 31, 2_000_000))]).is_empty()
}

test "an authorization that expires before it starts is never in force" {
  expect statuses([own(10, each(5, 10))]).is_empty()
}

test "losing the fallback is a change, though the status stays the same" {
  broader = announced("10.1.0.0/16", 5)
  registry: List<Authorization> = [
    own(-1, 10),
    authorized("10.1.0.0/16", 16, 5, expires: 20),
    authorized("10.0.0.0/8", 8, 5),
  ]
  expect changes_of([broader], registry).map(change => (change.at, change.after)) == [
    (day(10), Standing { status: :too_specific, fallback: broader }),
    (day(20), Standing { status: :too_specific, fallback: none }),
  ]
}

test "a broader route that expires at the same moment is no fallback" {
  registry = [own(-1, 10), authorized("10.1.0.0/16", 16, 5, expires: 10)]
  expect changes_of([announced("10.1.0.0/16", 5)], registry).map(change => change.after)
    == [Standing { status: :uncovered, fallback: none }]
}
