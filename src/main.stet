// routewatch --collector URL --registry URL [--days N] [--timeout TIME]
//            [--members FILE | --only BLOCK...]
//
// Compares the routes that a collector sees announced with a registry's authorizations.
import cli
import io
import settings
import web
import ./advice { advise }
import ./audit { audit, inside }
import ./blocks { Block, address_spaces, any_contains }
import ./forecast { Period }
import ./listing { Serial }
import ./member_report { member_report }
import ./members { Member, parse_members }
import ./report { report, timestamp }
import ./source { Source }
import ./survey { Survey }

// No server can fill the memory with a reply, since every call refuses one of more than 1 GiB.
claim before web.Client.request(_, _, call) { call.max_body <= 1 << 30 }
claim never uses web.Http except [web.Client.request]

// The collector has been read to its end before the registry is asked anything.
claim before Source.authorizations(_) { Source.announcements returned _ }

// A report is of just the findings or the advice that were worked out.
claim before report(reported, _) { last audit(_, _) returned findings and reported == findings }

claim before member_report(reported, _) {
  last advise(_, _) returned everyone and reported == everyone
}

// Reports which announced routes are valid, conflicting or uncovered, and which will lose their
// backing as authorizations expire. Exits with 1 if any route needs attention, or with --members,
// if any member isn't ok. With --only, it also exits with 1 if no route is inside the blocks.
data Options {
  collector: cli.Setting,  // the server that lists the announcements
  registry: cli.Setting,   // the server that lists the authorizations
  days: Days = 30,         // how many days to look ahead
  timeout: Timeout = 60s,  // how long one call to a server may take
  members: cli.File?,      // report by member, from lines such as "AS64501 North University"
  only: List<Block>,       // report just the routes inside this block, or any of several
}

Options is cli.Cli {
  collector as "--collector URL",
  registry as "--registry URL",
  members as "--members FILE",
  only as "--only BLOCK"
}

type Days = Int where it >= 0, "can't be negative"
type Timeout = Duration where it > 0s, "has to be more than 0s"

// The ways that a run can fail. Each one holds the message for the user.
type Failure = bad_option(LogLine) | no_listing(LogLine) | output_lost(LogLine)

// What a report comes to. `nothing_inside` means that the blocks given with --only were mistyped,
// or that their routes have gone.
type Verdict = all_clear | needs_attention | nothing_inside

// ## Checking the options

fn source_at(name: LogLine, address: cli.Setting, timeout: Duration) -> Source {
  url = settings.parse_url(address.setting())
    else fail Failure.bad_option("--{name} has to be an http:// or https:// URL")
  Source.new(name, url, timeout) catch e { fail Failure.bad_option("--{name}: {e}") }
}

// Returns the collector and the registry.
fn Options.sources(self) -> (Source, Source) {
  collector = source_at("collector", @collector, @timeout)
  registry = source_at("registry", @registry, @timeout)
  if @collector.text().trim_end_chars("/") == @registry.text().trim_end_chars("/") {
    fail Failure.bad_option("--collector and --registry are the same URL")
  }

  (collector, registry)
}

fn read_members(file: cli.File) -> List<Member> {
  parse_members(io.read_text(file.path())) catch e { fail Failure.bad_option("--members: {e}") }
}

// Returns the members to report on, or none if the report is to be on routes.
fn Options.listed_members(self) -> List<Member>? {
  file = try @members
  if not @only.is_empty() {
    fail Failure.bad_option("--only can't be used with --members")
  }

  read_members(file)
}

// ## Reading the servers

// A survey, and the serial that each of its listings was read to.
data Reading { survey: Survey, collector_serial: Serial, registry_serial: Serial }

fn read_servers(collector: Source, registry: Source, days: Days) -> Reading {
  // The registry is read second. Operators authorize a route before they announce it, so an older
  // copy of the registry could make a new route look invalid.
  announced = collector.announcements() catch e { fail Failure.no_listing(e.message) }
  authorized = registry.authorizations() catch e { fail Failure.no_listing(e.message) }

  now = Clock.now()
  period = Period { now, until: now + 24h * days }
  Reading {
    collector_serial: announced.serial,
    registry_serial: authorized.serial,
    survey: Survey { announced: announced.entries, authorizations: authorized.entries, period },
  }
}

// The survey has the whole of both listings, and neither is empty, which would look like an
// all-clear. Its period starts by the clock as it was once they'd been read.
spec fn is_as_read(survey: Survey, days: Days) -> Bool {
  last Source.announcements(_) returned announced
    and survey.announced == announced.entries
    and last Source.authorizations(_) returned authorized
    and survey.authorizations == authorized.entries
    and survey.announced.size > 0
    and survey.authorizations.size > 0
    and survey.period.until == survey.period.now + 24h * days
    and after Source.authorizations(_) returned _ { Clock.now returned survey.period.now }
}

// ## Reporting

fn Reading.heading(self) -> Text {
  serials = "collector serial {@collector_serial}, registry serial {@registry_serial}"
  "As of {timestamp(Moment.from_seconds(@survey.period.now.seconds()))} ({serials})"
}

// So that nobody takes the report for the whole one, its heading names any blocks that were given.
fn with_blocks(heading: Str, only: [Block]) -> Text {
  if only.is_empty() { return heading }

  "{heading}\nOnly {Set.of(only).map(block => "{block}").join(", ")}"
}

fn print_report(heading: Str, body: Str) {
  io.write_stdout("{heading}\n\n{body}") catch e {
    fail Failure.output_lost("the report is incomplete: {e}")
  }
}

fn report_on_routes(reading: Reading, only: [Block], days: Days) -> Verdict {
  claim if succeeds {
    last audit(_, _) returned findings
      and (result is :nothing_inside) == findings.is_empty()
      and (result is :needs_attention) == any finding in findings { finding.needs_attention() }
  }

  claim if succeeds and only.is_empty() and not reading.survey.announced.is_empty() {
    result is not :nothing_inside
  }

  blocks: [Block] = if only.is_empty() { address_spaces() } else { only }
  findings = audit(reading.survey, blocks)
  prove if only.is_empty() and reading.survey.announced.first() is some(route) {
    inside(reading.survey.announced, blocks).has(route)
  }

  print_report(with_blocks(reading.heading(), only), report(findings, days))

  // A full report always has findings, since `Source.read` refuses an empty listing.
  if findings.is_empty() { return :nothing_inside }
  if findings.any(finding => finding.needs_attention()) { :needs_attention } else { :all_clear }
}

fn report_on_members(reading: Reading, members: [Member]) -> Verdict {
  claim if succeeds {
    last advise(_, _) returned everyone
      and (result is :all_clear) == every each in everyone { each.is_ok() }
  }

  everyone = advise(members, reading.survey)
  print_report(reading.heading(), member_report(everyone, reading.survey.period.now))
  if everyone.all(each => each.is_ok()) { :all_clear } else { :needs_attention }
}

// ## The whole run

fn run(options: Options) -> Verdict {
  // A bad members file costs the servers nothing, and nor does --only with --members.
  claim before Source.announcements(_) {
    options.members is none or (options.only.is_empty() and read_members returned _)
  }

  // Either report goes by just what was read.
  claim before audit(survey, _) { is_as_read(survey, options.days) }
  claim before advise(_, survey) { is_as_read(survey, options.days) }

  // A route is left out only if --only is given, and it's inside none of those blocks.
  claim before audit(_, chosen) {
    every block: Block {
      any_contains(chosen, block) == (options.only.is_empty() or any_contains(options.only, block))
    }
  }

  // Nothing is printed until the report that was asked for is ready, and the verdict is that one's.
  claim before io.write_stdout(_) {
    if options.members is none { audit returned _ } else { advise returned _ }
  }

  claim if succeeds and options.members is none { last report_on_routes returned result }
  claim if succeeds and options.members is not none { last report_on_members returned result }

  // Only a report with --only can have nothing inside.
  claim if succeeds and result is :nothing_inside { not options.only.is_empty() }

  (collector, registry) = options.sources()
  members = options.listed_members()
  reading = read_servers(collector, registry, options.days)
  match members {
    some(listed) => report_on_members(reading, listed)
    none => report_on_routes(reading, options.only, options.days)
  }
}

fn main() -> u8 {
  // A run exits with 0 exactly when its report was written, and came to an all-clear.
  claim if run called { (result == 0) == run returned :all_clear }

  options = cli.read<Options>("routewatch", reject_repeats: true) catch e { return cli.report(e) }
  verdict = run(options) catch failure {
    return match failure {
      :bad_option(message) => io.report(2, "routewatch: {message}")
      :no_listing(message) => io.report(3, "routewatch: {message}")
      :output_lost(message) => io.report(4, "routewatch: {message}")
    }
  }

  match verdict {
    :all_clear => 0
    :needs_attention | :nothing_inside => 1
  }
}
