// What each member has to do, and which addresses it will lose otherwise.
import ./backing { Backing, permits_of }
import ./blocks { Block, sort_key }
import ./forecast { Period }
import ./members { Member }
import ./outages { Case, Loss, Trouble, is_lost, losses, suffers }
import ./registry { Registry }
import ./routes { Announcement, Asn, Authorization }
import ./routing { Routing }
import ./survey { Survey }

pub type Notice =
  | renew(origin: Asn, max_length: u8)
  | authorize_or_withdraw(origin: Asn)
  | outage(trouble: Trouble, until: Moment?)

// What's already so is at the period's `now`.
pub data Line { at: Moment, block: Block, notice: Notice }

// Whether the line says that the address has this trouble at this moment.
spec fn Line.lists(self, case: Case) -> Bool {
  @notice is :outage(trouble, until)
    and trouble == case.trouble
    and @block.contains(case.address)
    and @at <= case.at
    and not (until is some(end) and end <= case.at)
}

// Now and throughout the period, the lines list an address just when it's in trouble.
spec fn are_exact(lines: [Line], survey: Survey, networks: Set<Asn>) -> Bool {
  every case: Case {
    if survey.period.includes(case.at) {
      (any line in lines { line.lists(case) }) == suffers(survey, networks, case)
    }
  }
}

pub data Advice { name: Text, has_routes: Bool, lines: List<Line> }

pub fn Advice.is_ok(self) -> Bool { @has_routes and @lines.is_empty() }

// Returns a line for each authorization whose expiry in the period ends the route's validity.
fn renewals(permits: [Authorization], backing: Backing, period: Period) -> List<Line> {
  permits
    .filter(
      each => each.starts < each.expires
        and period.has(each.expires)
        and not backing.valid.has(each.expires)
    )
    .map(each => Line {
      at: each.expires,
      block: each.block,
      notice: :renew(each.origin, each.max_length),
    })
}

// Returns the first moment at which the route is covered, if it conflicts then.
fn unbacked_conflict(backing: Backing, period: Period) -> Moment? {
  first = try backing.covered.spans.first_where(span => span.expires > period.now)
  at = max(first.starts, period.now)
  if at <= period.until and not backing.valid.has(at) { at } else { none }
}

// Returns what has to be done about one route.
fn actions(route: Announcement, registry: Registry, period: Period) -> List<Line> {
  claim every line in result { line.notice is not :outage(_, _) }

  covering = registry.covering(route.block)
  backing = Backing(route, covering, registry.all)
  var lines = renewals(permits_of(route, covering), backing, period)
  if unbacked_conflict(backing, period) is some(at) {
    lines.push(Line { at, block: route.block, notice: :authorize_or_withdraw(route.origin) })
  }

  lines
}

fn loss_line(loss: Loss, period: Period) -> Line {
  span = loss.outage.span
  until = if span.expires <= period.until { span.expires } else { none }
  Line { at: span.starts, block: loss.block, notice: :outage(loss.outage.trouble, until) }
}

fn loss_lines(lost: [Loss], period: Period) -> List<Line> {
  claim every case: Case {
    if case.at <= period.until {
      (any line in result { line.lists(case) }) == is_lost(lost, case)
    }
  }

  lost.map(loss => loss_line(loss, period))
}

// Outages need no network to break a tie, since an address has only one at a time.
fn line_order(line: Line) -> (Moment, Int, (Int, u64, u64, Int), Asn, u8) {
  match line.notice {
    :renew(origin, max_length) => (line.at, 1, sort_key(line.block), origin, max_length)
    :authorize_or_withdraw(origin) => (line.at, 2, sort_key(line.block), origin, 0)
    :outage(_, _) => (line.at, 3, sort_key(line.block), 0, 0)
  }
}

fn in_order(take lines: List<Line>) -> List<Line> {
  claim every line: Line { result.has(line) == (old lines).has(line) }

  lines.sort_by(line => line_order(line))
  lines.dedup()
  lines
}

// A survey, arranged for advising. It's made without the members, so none can affect another.
type Adviser { routes_by_origin: Map<Asn, List<Announcement>>, routing: Routing }
  claim every origin, routes in @routes_by_origin {
    every route in routes {
      route.origin == origin and @routing.survey.announced.has(route)
    }
  }
  claim every route in @routing.survey.announced {
    @routes_by_origin.get(route.origin) is some(routes) and routes.has(route)
  }

fn Adviser.new(survey: Survey) -> Adviser {
  claim result.routing.survey == survey

  routing = Routing(survey)
  Adviser { routes_by_origin: routing.survey.announced.group_by(route => route.origin), routing }
}

fn Adviser.routes_of(self, networks: Set<Asn>) -> List<Announcement> {
  claim every route: Announcement {
    result.has(route) == (@routing.survey.announced.has(route) and networks.has(route.origin))
  }

  var own = List<Announcement>()
  for network in networks {
    invariant every route: Announcement {
      own.has(route)
        == (@routing.survey.announced.has(route)
          and networks.has(route.origin)
          and not _rest.has(route.origin))
    }

    if @routes_by_origin.get(network) is some(routes) { own.extend(routes) }
  }

  own
}

fn Adviser.advise(self, member: Member) -> Advice {
  claim are_exact(result.lines, @routing.survey, member.networks)

  period = @routing.survey.period
  own = @routes_of(member.networks)
  lost = losses(own.map(route => route.block), member.networks, @routing)
  to_do = own.flat_map(route => actions(route, @routing.registry, period))
  prove every line in to_do { line.notice is not :outage(_, _) }
  lines = in_order(to_do + loss_lines(lost, period))
  Advice { name: member.name, has_routes: not own.is_empty(), lines }
}

// Returns the advice for each member in turn.
pub fn advise(members: [Member], survey: Survey) -> List<Advice> {
  claim result.size == members.size
  claim every i in 0..members.size { are_exact(result[i].lines, survey, members[i].networks) }

  adviser = Adviser(survey)
  members.map(member => adviser.advise(member))
}
