// Writes the findings for people to read.
import time
import unicode
import ./audit { Finding }
import ./forecast { Change }
import ./routes { Announcement, Status }
import ./standing { Standing }
import ./totals { Addresses, Tally, Totals, totals }

table describe(status: Status) -> Str {
  :valid        => "valid"
  :too_specific => "conflicting (too specific)"
  :wrong_origin => "conflicting (wrong origin)"
  :uncovered    => "uncovered"
}

// Says where the route's traffic goes, if routers accept only valid routes.
fn describe_fallback(route: Announcement, standing: Standing) -> Text {
  if standing.status is :valid { return "" }

  other = standing.fallback else return "no broader valid route"
  warning = if other.origin == route.origin { "" } else { ", another network" }
  "carried by {other.block} AS{other.origin}{warning}"
}

pub fn timestamp(at: Moment) -> Text { time.format(at).replace(".000Z", "Z") }

fn section(title: Str, rows: [List<Text>]) -> Text {
  if rows.is_empty() { return "{title}: none\n" }

  var text = "{title}:\n"
  for line in unicode.format_table(rows, []).lines() { text.add("  {line.trim_end()}\n") }
  text
}

fn routes_section(title: Str, findings: [Finding], is_listed: fn(Status) -> Bool) -> Text {
  var rows = List<List<Text>>()
  for finding in findings {
    if not is_listed(finding.now.status) { continue }

    route = finding.route
    rows.push([
      "{route.block}",
      "AS{route.origin}",
      describe(finding.now.status),
      describe_fallback(route, finding.now),
    ])
  }

  section(title, rows)
}

fn change_row(route: Announcement, change: Change) -> List<Text> {
  before = describe(change.before.status)
  after = describe(change.after.status)
  [
    timestamp(change.at),
    "{route.block}",
    "AS{route.origin}",
    if before == after { "still {after}" } else { "{before} -> {after}" },
    describe_fallback(route, change.after),
  ]
}

fn changes_section(title: Str, findings: [Finding]) -> Text {
  var upcoming = findings.flat_map(each => each.changes.map(change => (each.route, change)))
  upcoming.sort_by(((_, change)) => change.at)
  section(title, upcoming.map(((route, change)) => change_row(route, change)))
}

fn addresses_row(title: Str, addresses: Addresses, routes: Str = "") -> List<Text> {
  [title, routes, addresses.v4.decimal().with_commas(), addresses.v6.decimal().with_commas()]
}

fn tally_row(title: Str, tally: Tally) -> List<Text> {
  addresses_row(title, tally.addresses, tally.routes.with_commas())
}

fn totals_section(sums: Totals, period: Str) -> Text {
  rows: List<List<Text>> = [
    ["Totals", "Routes", "IPv4 addresses", "IPv6 addresses"],
    tally_row("Announced", sums.announced),
    tally_row("Valid", sums.valid),
    tally_row("Conflicting", sums.conflicting),
    tally_row("Uncovered", sums.uncovered),
    addresses_row("With no valid route now", sums.without_valid_route),
    addresses_row("Losing every valid route {period}", sums.losing_valid_route),
  ]
  unicode.format_table(rows, [:left, :right, :right, :right])
}

// `days` is the length of the period that the findings look ahead.
pub fn report(findings: [Finding], days: Int) -> Text {
  period = "within {days.with_noun("day", "days")}"
  sections: List<Text> = [
    routes_section("Conflicting", findings, status => status.is_conflicting()),
    routes_section("Uncovered", findings, status => status is :uncovered),
    routes_section("Valid", findings, status => status is :valid),
    changes_section("Changes {period}", findings),
    totals_section(totals(findings), period),
  ]
  sections.join("\n")
}
