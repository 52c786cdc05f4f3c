import ./samples { member }

test "networks with the same name are one member, in the order first named" {
  text = "  # members\r\nAS1 North University\r\n\r\n  AS64502\tUniversité du Sud  \r\n"
  expect parse_members(text + "AS4294967295   North University")
    == [member("North University", [1, 4294967295]), member("Université du Sud", [64502])]
}

test "a name is the rest of its line, exactly as it's written" {
  expect parse_members("AS1 A b\nAS2 a b\nAS3 A  b\nAS4 A b # c").map(each => copy each.name)
    == ["A b", "a b", "A  b", "A b # c"]
}

test "a byte-order mark and any white space at a line's ends are dropped" {
  expect parse_members("\u{feff}AS1 North\u{a0}\n\u{3000}\n\u{c}AS2 \t North\t")
    == [member("North", [1, 2])]
}

test "a malformed line is named, counting those that are skipped" {
  line = each("AS1", "AS1 \t", "1 A", "as1 A", "AS 1 A", "AS+1 A", "AS-1 A", "AS1.5 A", "AS1A b")
  expect parse_members("# members\n\n{line}\nAS2 South") fails :malformed(3)
}

test "a number has to be from 1 to 4294967295" {
  number = each("0", "4294967296", "99999999999999999999999")
  expect parse_members("AS4294967295 North\nAS{number} South") fails :out_of_range(2)
}

test "a number can't be given again, however it's written and whoever has it" {
  expect parse_members(
    "AS7 North\nAS8 South\n\nAS{each("7", "007")} {each("North", "West")}"
  ) fails :repeated(4)
}

test "there has to be a member" {
  expect parse_members(each("", "# nobody yet\n\n   \n")) fails :nobody
}
