// The file that says which networks belong to which member.
import unicode
import ./routes { Asn }

pub data Member { name: Text, networks: Set<Asn> }

// Each number is that of the line at fault.
pub type BadMembers =
  | malformed(Int)
  | has_control(Int)
  | network_in_name(Int)
  | out_of_range(Int)
  | repeated(Int)
  | nobody

pub BadMembers is Shown {
  fn text(self) -> LogLine {
    match self {
      :malformed(line) => "line {line} has to be a network and a name, as in AS64501 North"
      :has_control(line) =>
        "line {line} has a control character or line separator, such as a lone CR"
      :network_in_name(line) => "line {line} has AS and a digit in its name, like another network"
      :out_of_range(line) => "line {line} has a number outside 1 to 4294967295"
      :repeated(line) => "line {line} gives a network that's already been given"
      :nobody => "the file lists no member"
    }
  }
}

const blanks = ascii_set(" \t")

// A terminal or an editor could show what follows one of these as a line of its own, or hide it.
fn is_control(character: Char) -> Bool {
  character != '\t' and Int(character) is 0..=0x1f | 0x7f..=0x9f | 0x2028 | 0x2029
}

// Whether `AS` and a digit are written here.
spec fn starts_network(text: [u8], at: Int) -> Bool {
  0 <= at
    and at + 2 < text.size
    and text[at] == 'A'
    and text[at + 1] == 'S'
    and text[at + 2].is_digit()
}

// Whether `AS` and the whole of this number are written here.
spec fn gives_network(text: [u8], at: Int, network: Asn) -> Bool {
  starts_network(text, at) and any end in at + 3..text.size {
    not text[end].is_digit()
      and text[at + 2..end].parse_digits(10) is some(number)
      and number == network
  }
}

fn has_network(text: [u8]) -> Bool {
  claim result == any at in 0..text.size { starts_network(text, at) }

  for at in 2..text.size {
    if text[at - 2] == 'A' and text[at - 1] == 'S' and text[at].is_digit() { return true }
  }

  false
}

fn parse_line(line: Str, line_number: Int) -> (Asn, Str) {
  claim if succeeds { gives_network(line, 0, result.0) }
  claim if succeeds {
    every at in 1..line.size { not starts_network(line, at) }
  }

  gap = line.find_in(blanks) else fail BadMembers.malformed(line_number)
  digits = line[..gap].strip_prefix("AS") else fail BadMembers.malformed(line_number)
  if digits.is_empty() or not digits.bytes.all(byte => byte.is_digit()) {
    fail BadMembers.malformed(line_number)
  }

  if digits.parse_digits(10) is some(number) and 1 <= number <= Asn.max_value() {
    if has_network(line[gap..]) { fail BadMembers.network_in_name(line_number) }
    return (Asn(number), line[gap..].trim_chars(blanks))
  }

  fail BadMembers.out_of_range(line_number)
}

// Returns the members in the order that they're first named.
pub fn parse_members(text: Str) -> List<Member> {
  // Every network that's written outside a comment, wherever it is on its line, is some member's.
  claim if succeeds {
    every untrimmed in text.lines() {
      line = unicode.trim(untrimmed)
      every at in 0..line.size {
        if starts_network(line, at) and not line.starts_with("#") {
          any member in result {
            any network in member.networks { gives_network(line, at, network) }
          }
        }
      }
    }
  }

  var by_name = Map<Text, Member>(), given = Set<Asn>()
  for index, untrimmed in text.lines() {
    invariant every network in given {
      any _, member in by_name { member.networks.has(network) }
    }

    invariant every earlier in text.lines()[..index] {
      done = unicode.trim(earlier)
      done.is_empty()
        or done.starts_with("#")
        or ((every at in 1..done.size { not starts_network(done, at) })
          and any network in given { gives_network(done, 0, network) })
    }

    line = unicode.trim(untrimmed)
    if line.chars.any(is_control) { fail BadMembers.has_control(index + 1) }
    if line.is_empty() or line.starts_with("#") { continue }

    (network, name) = parse_line(line, index + 1)
    if not given.add(network) { fail BadMembers.repeated(index + 1) }
    by_name.get_or_insert(name, Member { name, networks: Set() }).networks.add(network)
  }

  if by_name.is_empty() { fail BadMembers.nobody }
  by_name.values()
}
