// routewatch --collector URL --registry URL [--days N] [--timeout TIME]
//            [--members FILE | --only BLOCK...]
//
// Compares the routes that a collector sees announced with a registry's authorizations.
import cli
import io
import settings
import web
import ./advice { advise }
import ./audit { audit }
import ./blocks { Block, address_spaces, any_contains }
import ./forecast { Period }
import ./member_report { member_report }
import ./members { Member, parse_members }
import ./report { report, timestamp }
import ./source { Source }
import ./survey { Survey }

// No server can fill the memory with a reply, since every call refuses one of more than 1 GiB.
claim before web.Client.request(_, _, call) { call.max_body <= 1 << 30 }
claim never uses web.Http except [web.Client.request]

// Reports which announced routes are valid, conflicting or uncovered, and which will lose their
// backing as authorizations expire. Exits with 1 if any route needs attention, or with --members,
// if any member isn't ok. With --only, it also exits with 1 if no route is inside the blocks.
data Options {
  collector: cli.Setting,  // the server that lists the announcements
  registry: cli.Setting,   // the server that lists the authorizations
  days: Days = 30,         // how many days to look ahead
  timeout: Timeout = 60s,  // how long one call to a server may take
  members: cli.File?,      // report by member, from lines such as "AS64501 North University"
  only: List<Block>,       // report just the routes inside this block, or any of several
}

Options is cli.Cli {
  collector as "--collector URL",
  registry as "--registry URL",
  members as "--members FILE",
  only as "--only BLOCK"
}

type Days = Int where it >= 0, "can't be negative"
type Timeout = Duration where it > 0s, "has to be more than 0s"

// The ways that a run can fail. Each one holds the message for the user.
type Failure = bad_option(LogLine) | no_listing(LogLine) | output_lost(LogLine)

fn source_at(name: LogLine, address: cli.Setting, timeout: Duration) -> Source {
  url = settings.parse_url(address.setting())
    else fail Failure.bad_option("--{name} has to be an http:// or https:// URL")
  Source.new(name, url, timeout) catch e { fail Failure.bad_option("--{name}: {e}") }
}

fn read_members(file: cli.File) -> List<Member> {
  parse_members(io.read_text(file.path())) catch e { fail Failure.bad_option("--members: {e}") }
}

// So that nobody takes the report for the whole one, its heading names any blocks that were given.
fn with_blocks(heading: Str, only: [Block]) -> Text {
  if only.is_empty() { return heading }

  "{heading}\nOnly {Set.of(only).map(block => "{block}").join(", ")}"
}

fn print_report(heading: Str, body: Str) {
  io.write_stdout("{heading}\n\n{body}") catch e {
    fail Failure.output_lost("the report is incomplete: {e}")
  }
}

// Prints the report, and returns whether anything in it needs attention, or it has no routes.
fn run(options: Options) -> Bool {
  // The collector has been read to its end before the registry is asked anything.
  claim before Source.authorizations(_) { Source.announcements returned _ }

  // Routes are judged by the whole of both listings, and by the clock as it was once they'd been
  // read.
  claim before audit(survey, _) {
    last Source.announcements(_) returned announced
      and survey.announced == announced.entries
      and last Source.authorizations(_) returned authorized
      and survey.authorizations == authorized.entries
      and after Source.authorizations(_) returned _ { Clock.now returned survey.period.now }
  }

  // An empty listing would look like an all-clear.
  claim before audit(survey, _) { survey.announced.size > 0 and survey.authorizations.size > 0 }

  claim before audit(survey, _) {
    survey.period.until == survey.period.now + 24h * options.days
  }

  // A route is left out only if --only is given, and it's inside none of those blocks.
  claim before audit(_, chosen) {
    every block: Block {
      any_contains(chosen, block) == (options.only.is_empty() or any_contains(options.only, block))
    }
  }

  // Members are advised from the same listings and period.
  claim before advise(_, survey) {
    last Source.announcements(_) returned announced
      and survey.announced == announced.entries
      and last Source.authorizations(_) returned authorized
      and survey.authorizations == authorized.entries
      and after Source.authorizations(_) returned _ { Clock.now returned survey.period.now }
  }

  claim before advise(_, survey) { survey.announced.size > 0 and survey.authorizations.size > 0 }
  claim before advise(_, survey) {
    survey.period.until == survey.period.now + 24h * options.days
  }

  // A bad members file costs the servers nothing.
  claim before Source.announcements(_) { options.members is none or read_members returned _ }

  // Nor does --only with --members.
  claim before Source.announcements(_) { options.members is none or options.only.is_empty() }

  // Nothing is printed until then, and the answer is that of the findings that were reported.
  claim before io.write_stdout(_) {
    if options.members is none { audit returned _ } else { advise returned _ }
  }

  claim before report(reported, _) { last audit(_, _) returned findings and reported == findings }

  claim before member_report(reported, _) {
    last advise(_, _) returned everyone and reported == everyone
  }

  claim if succeeds and options.members is not none {
    last advise(_, _) returned everyone and result == any each in everyone { not each.is_ok() }
  }

  claim if succeeds and options.members is none {
    last audit(_, _) returned findings
      and result
        == ((not options.only.is_empty() and findings.is_empty())
          or any finding in findings { finding.needs_attention() })
  }

  collector = source_at("collector", options.collector, options.timeout)
  registry = source_at("registry", options.registry, options.timeout)
  if options.collector.text().trim_end_chars("/") == options.registry.text().trim_end_chars("/") {
    fail Failure.bad_option("--collector and --registry are the same URL")
  }

  if options.members is not none and not options.only.is_empty() {
    fail Failure.bad_option("--only can't be used with --members")
  }

  members = if options.members is some(file) { read_members(file) } else { none }

  // The registry is read second. Operators authorize a route before they announce it, so an older
  // copy of the registry could make a new route look invalid.
  announced = collector.announcements() catch e { fail Failure.no_listing(e.message) }
  authorized = registry.authorizations() catch e { fail Failure.no_listing(e.message) }

  now = Clock.now()
  period = Period { now, until: now + 24h * options.days }
  serials = "collector serial {announced.serial}, registry serial {authorized.serial}"
  heading = "As of {timestamp(Moment.from_seconds(now.seconds()))} ({serials})"
  survey = Survey { announced: announced.entries, authorizations: authorized.entries, period }

  if members is some(listed) {
    everyone = advise(listed, survey)
    print_report(heading, member_report(everyone, now))
    return everyone.any(each => not each.is_ok())
  }

  blocks: [Block] = if options.only.is_empty() { address_spaces() } else { options.only }
  findings = audit(survey, blocks)
  print_report(with_blocks(heading, options.only), report(findings, options.days))

  // With nothing inside, the blocks were mistyped or their routes have gone.
  findings.is_empty() or findings.any(finding => finding.needs_attention())
}

fn main() -> u8 {
  // A report exits with 0 exactly when it has routes and nothing in it needs attention.
  claim if run called { (result == 0) == run returned false }

  options = cli.read<Options>("routewatch", reject_repeats: true) catch e { return cli.report(e) }
  needs_attention = run(options) catch failure {
    return match failure {
      :bad_option(message) => io.report(2, "routewatch: {message}")
      :no_listing(message) => io.report(3, "routewatch: {message}")
      :output_lost(message) => io.report(4, "routewatch: {message}")
    }
  }

  if needs_attention { 1 } else { 0 }
}
