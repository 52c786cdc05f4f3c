import ./samples { announced, authorized, day }

fn fallback_among(others: [Announcement], registry: [Authorization]) -> Announcement? {
  standing(announced("10.1.2.0/24", 5), others, registry, day(0)).fallback
}

test "the most specific valid route carries the traffic" {
  others = [announced("10.0.0.0/8", 5), announced("10.1.0.0/16", 7), announced("10.1.0.0/20", 9)]
  registry = [authorized("10.0.0.0/8", 8, 5), authorized("10.1.0.0/16", 16, 7)]
  expect fallback_among(others, registry) == announced("10.1.0.0/16", 7)
}

test "a broader block that's authorized but isn't announced carries nothing" {
  expect fallback_among([], [authorized("10.1.0.0/16", 16, 5)]) is none
}

test "a route for part of the block, or for a block beside it, is no fallback" {
  others = [announced("10.1.2.0/25", 7), announced("10.1.3.0/24", 7)]
  expect fallback_among(others, [authorized("10.1.0.0/16", 25, 7)]) is none
}

test "a broader route whose authorization has expired is no fallback" {
  registry = [authorized("10.1.0.0/16", 16, 5, expires: 0), authorized("10.0.0.0/8", 8, 7)]
  expect fallback_among([announced("10.1.0.0/16", 5)], registry) is none
}

test "the same block from another network is a fallback" {
  others = [announced("10.1.2.0/24", 5), announced("10.1.2.0/24", 7)]
  expect fallback_among(others, [authorized("10.1.2.0/24", 24, 7)]) == others[1]
}

test "a tie goes to the same network, and then to the lowest number" {
  others = [announced("10.1.0.0/16", 7), announced("10.1.0.0/16", 3), announced("10.1.0.0/16", 5)]
  registry = others.map(other => authorized("10.1.0.0/16", 16, other.origin))
  expect fallback_among(others, registry) == others[2]
  expect fallback_among(others[..2], registry) == others[1]
}

test "a valid route needs no fallback" {
  expect fallback_among([announced("10.1.0.0/16", 5)], [authorized("10.1.0.0/16", 24, 5)]) is none
}
