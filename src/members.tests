import ./samples { member }

test "networks with the same name are one member, in the order first named" {
  text = "  # members\r\nAS1 North University\r\n\r\n  AS64502\tUniversité du Sud  \r\n"
  expect parse_members(text + "AS4294967295   North University")
    == [member("North University", [1, 4294967295]), member("Université du Sud", [64502])]
}

test "a name is the rest of its line, exactly as it's written" {
  expect parse_members("AS1 A b\nAS2 a b\nAS3 A  b\nAS4 A b # c").map(each => copy each.name)
    == ["A b", "a b", "A  b", "A b # c"]
}

test "a byte-order mark and any white space at a line's ends are dropped" {
  expect parse_members("\u{feff}AS1 North\u{a0}\n\u{3000}\n\u{c}AS2 \t North\t")
    == [member("North", [1, 2])]
}

test "a malformed line is named, counting those that are skipped" {
  line = each("AS1", "AS1 \t", "1 A", "as1 A", "AS 1 A", "AS+1 A", "AS-1 A", "AS1.5 A", "AS1A b")
  expect parse_members("# members\n\n{line}\nAS2 South") fails :malformed(3)
}

test "a name can't have AS straight before a digit, wherever that is" {
  name = each("AS0", "AS9 North", "North\tAS2", "TEXAS2", "ASAS2x", "North # was AS2", "éAS2")
  expect parse_members("# AS2\nAS1 {name}\nAS3 So\ruth") fails :network_in_name(2)
}

test "a name may come close to that" {
  name = each("AS", "AS 2", "as2", "As2", "aS2", "S2", "ASN2", "AS-2", "AS/", "AS:", "AS٢", "2AS")
  expect parse_members("AS1 {name}") == [member(name, [1])]
}

test "a number has to be from 1 to 4294967295" {
  number = each("0", "4294967296", "99999999999999999999999")
  expect parse_members("AS4294967295 North\nAS{number} South") fails :out_of_range(2)
}

test "a number can't be given again, however it's written and whoever has it" {
  expect parse_members(
    "AS7 North\nAS8 South\n\nAS{each("7", "007")} {each("North", "West")}"
  ) fails :repeated(4)
}

test "there has to be a member" {
  expect parse_members(each("", "# nobody yet\n\n   \n")) fails :nobody
}

// What follows an entry of the file, and whether an editor or a terminal may start a new line
// there.
table Joint | written: Str | breaks: Bool {
  lf        | "\n"         | true
  cr_lf     | "\r\n"       | true
  cr        | "\r"         | true
  vertical  | "\u{b}"      | true
  form_feed | "\u{c}"      | true
  record    | "\u{1e}"     | true
  next_line | "\u{85}"     | true
  line      | "\u{2028}"   | true
  paragraph | "\u{2029}"   | true
  space     | " "          | false
  tab       | "\t"         | false
  comma     | ","          | false
  joined    | ""           | false
  marked    | "\u{feff}"   | false
}

// An entry ends with LF unless it has a joint, so that many files are accepted.
data Entry { has_hash: Bool, has_name: Bool, joint: Joint? }

type Entries = List<Entry> where it.size <= 4

test "a file is refused, or its reader sees just the networks that are watched" (entries: Entries) {
  var text = "AS1 First\n", seen: List<Asn> = [1], starts_line = true, is_comment = false
  for at, entry in entries {
    if starts_line { is_comment = entry.has_hash }
    if not is_comment { seen.push(Asn(at + 2)) }

    joint = entry.joint else :lf
    text.add(if entry.has_hash { "# AS{at + 2}" } else { "AS{at + 2}" })
    text.add(if entry.has_name { " North{joint.written}" } else { joint.written })
    starts_line = joint.breaks
  }

  members = parse_members(text) catch _ {
    expect entries.any(entry => not entry.has_name or (entry.joint else :lf) is not :lf | :cr_lf)
    return
  }

  expect members.flat_map(each => each.networks.keys()).sorted() == seen
}

test "just the controls and line separators are refused within a name or a comment" {
  start = each("AS2 So", "# So")
  for code in 0..0x2100 {
    character = Char.of(u32(code)) else panic("not a character")
    text = "AS1 North\n{start}{character}uth"
    if code is 0..=8 | 0xb..=0x1f | 0x7f..=0x9f | 0x2028 | 0x2029 {
      expect parse_members(text) fails :has_control(2)
    } else if character != '\n' {
      expect parse_members(text).map(each => copy each.name)
        == if start == "# So" { ["North"] } else { ["North", "So{character}uth"] }
    }
  }
}
