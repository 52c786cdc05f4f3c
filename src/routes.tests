import ./samples { announced, authorized, day }

test "an authorization covers its block and its subdivisions, down to the stated size" {
  registry = [authorized("10.1.0.0/16", 20, 1)]
  expect status(announced("10.1.0.0/16", 1), registry, day(0)) == :valid
  expect status(announced("10.1.240.0/20", 1), registry, day(0)) == :valid
  expect status(announced("10.1.240.0/21", 1), registry, day(0)) == :too_specific
  expect status(announced("10.1.0.0/16", 2), registry, day(0)) == :wrong_origin
  expect status(announced("10.1.240.0/21", 2), registry, day(0)) == :wrong_origin
  expect status(announced("10.0.0.0/15", 1), registry, day(0)) == :uncovered
  expect status(announced("10.2.0.0/16", 1), registry, day(0)) == :uncovered
}

test "one match is enough, wherever it's listed" {
  var registry: List<Authorization> = [
    authorized("10.0.0.0/8", 24, 2),
    authorized("10.1.0.0/16", 16, 1),
    authorized("10.1.2.0/24", 24, 0),
  ]
  route = announced("10.1.2.0/24", 1)
  expect status(route, registry, day(0)) == :too_specific

  registry.insert(each(0..=3), authorized("10.1.0.0/20", 24, 1))
  expect status(route, registry, day(0)) == :valid
}

test "the origin of one authorization and the size of another don't make a match" {
  registry = [authorized("10.1.0.0/16", 16, 1), authorized("10.1.0.0/16", 24, 2)]
  expect status(announced("10.1.2.0/24", 1), registry, day(0)) == :too_specific
}

test "an authorization is in force from the moment it starts, and not at the moment it expires" {
  registry = [authorized("10.1.0.0/16", 16, 1, starts: 1, expires: 2)]
  route = announced("10.1.0.0/16", 1)
  expect status(route, registry, day(1) - 1us) == :uncovered
  expect status(route, registry, day(1)) == :valid
  expect status(route, registry, day(2) - 1us) == :valid
  expect status(route, registry, day(2)) == :uncovered
}

test "AS 0 authorizes nobody" {
  registry = [authorized("10.1.0.0/16", 24, 0)]
  expect status(announced("10.1.0.0/16", u32(each(0, 1))), registry, day(0)) == :wrong_origin
}

test "IPv4 and IPv6 have no say about each other" {
  v6 = [authorized("::/0", 128, 1), authorized("::ffff:0:0/96", 128, 1)]
  expect status(announced("2001:db8::/32", 1), v6, day(0)) == :valid
  expect status(announced("10.1.0.0/16", 1), v6, day(0)) == :uncovered

  v4 = [authorized("0.0.0.0/0", 32, 1)]
  expect status(announced("::ffff:10.1.0.0/112", 1), v4, day(0)) == :uncovered
}
