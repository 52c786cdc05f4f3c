// Writes the members' advice for people to read. No column is padded, since its width would depend
// on other lines.
import ./advice { Advice, Line }
import ./blocks { Block }
import ./outages { Trouble }
import ./report { timestamp }
import ./totals { count_addresses }

fn describe(line: Line) -> Text {
  match line.notice {
    :renew(origin, max_length) => "renew {line.block} max {max_length} AS{origin}"
    :authorize_or_withdraw(origin) => "authorize or withdraw {line.block} AS{origin}"
    :outage(:unreachable, until) => "{line.block} unreachable{ending(until)}"
    :outage(:diverted(origin), until) => "{line.block} diverted to AS{origin}{ending(until)}"
  }
}

fn ending(until: Moment?) -> Text {
  if until is some(at) { " until {timestamp(at)}" } else { "" }
}

fn section(advice: Advice, now: Moment) -> Text {
  if advice.is_ok() { return "{advice.name}: ok\n" }
  if not advice.has_routes { return "{advice.name}: no routes\n" }

  var text = "{advice.name}:\n"
  for line in advice.lines {
    text.add("  {if line.at == now { "now" } else { timestamp(line.at) }} {describe(line)}\n")
  }

  text
}

fn total(title: Str, everyone: [Advice], is_counted: fn(Trouble) -> Bool) -> Text {
  var blocks = List<Block>()
  for advice in everyone {
    for line in advice.lines {
      if line.notice is :outage(trouble, _) and is_counted(trouble) { blocks.push(line.block) }
    }
  }

  sum = count_addresses(blocks)
  "{title} at some time: {sum.v4.decimal().with_commas()} IPv4, {sum.v6.decimal().with_commas()} IPv6\n"
}

pub fn member_report(everyone: [Advice], now: Moment) -> Text {
  sections = everyone.map(advice => section(advice, now)).join("")
  unreachable = total("Unreachable", everyone, trouble => trouble is :unreachable)
  diverted = total("Diverted", everyone, trouble => trouble is :diverted(_))
  "{sections}\n{unreachable}{diverted}"
}
