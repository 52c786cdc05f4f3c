import ./advice { advise }
import ./routes { Announcement, Authorization }
import ./samples { announced, authorized, day, member, surveyed }

// D2 stands for the time on day 2, and so on.
fn report_of(routes: [Announcement], permits: [Authorization]) -> Text {
  members = [member("North", [64501, 64511]), member("South", [64502])]
  var text = member_report(advise(members, surveyed(routes, permits)), day(0))
  for number in 0..=30 { text = text.replace(timestamp(day(number)), "D{number}") }
  text
}

test "under the backbone's aggregate" {
  routes = [
    announced("10.0.0.0/12", 64496),
    announced("10.1.0.0/16", 64501),
    announced("10.1.8.0/24", 64501),
    announced("10.2.0.0/16", 64502),
    announced("10.2.0.0/17", 64502),
    announced("10.2.128.0/17", 64502),
  ]
  permits = [
    authorized("10.0.0.0/12", 12, 64496),
    authorized("10.1.0.0/16", 24, 64501, expires: 10),
    authorized("10.2.0.0/16", 16, 64502, expires: 4),
    authorized("10.2.0.0/17", 17, 64502),
    authorized("10.2.128.0/17", 17, 64502),
  ]
  expect report_of(routes, permits) == """
    North:
      D10 renew 10.1.0.0/16 max 24 AS64501
      D10 10.1.0.0/16 diverted to AS64496
    South:
      D4 renew 10.2.0.0/16 max 16 AS64502

    Unreachable at some time: 0 IPv4, 0 IPv6
    Diverted at some time: 65,536 IPv4, 0 IPv6

    """
}

test "a late renewal, and part of a block" {
  routes = [announced("10.1.0.0/16", 64501), announced("10.1.64.0/18", 64511)]
  permits = [
    authorized("10.0.0.0/8", 8, 0),
    authorized("10.1.64.0/18", 18, 64511),
    authorized("10.1.0.0/16", 16, 64501, expires: 2),
    authorized("10.1.0.0/16", 16, 64501, starts: 3),
  ]
  expect report_of(routes, permits) == """
    North:
      D2 renew 10.1.0.0/16 max 16 AS64501
      D2 10.1.0.0/18 unreachable until D3
      D2 10.1.128.0/17 unreachable until D3
    South: no routes

    Unreachable at some time: 49,152 IPv4, 0 IPv6
    Diverted at some time: 0 IPv4, 0 IPv6

    """
}

test "a renewal that's just in time" {
  routes = [announced("10.1.0.0/16", 64501), announced("10.1.64.0/18", 64511)]
  permits = [
    authorized("10.0.0.0/8", 8, 0),
    authorized("10.1.64.0/18", 18, 64511),
    authorized("10.1.0.0/16", 16, 64501, expires: 2),
    authorized("10.1.0.0/16", 16, 64501, starts: 2),
  ]
  expect report_of(routes, permits) == """
    North: ok
    South: no routes

    Unreachable at some time: 0 IPv4, 0 IPv6
    Diverted at some time: 0 IPv4, 0 IPv6

    """
}

test "uncovered routes carry traffic" {
  routes = [
    announced("172.20.0.0/14", 64511),
    announced("172.20.9.0/24", 64501),
    announced("192.0.2.0/24", 64502),
    announced("2001:db8::/64", 64502),
  ]
  permits = [
    authorized("172.20.9.0/24", 24, 64777),
    authorized("192.0.2.0/24", 24, 64502, expires: 5),
    authorized("2001:db8::/32", 32, 64496, starts: 7),
  ]
  expect report_of(routes, permits) == """
    North:
      now authorize or withdraw 172.20.9.0/24 AS64501
    South:
      D5 renew 192.0.2.0/24 max 24 AS64502
      D7 authorize or withdraw 2001:db8::/64 AS64502
      D7 2001:db8::/64 unreachable

    Unreachable at some time: 0 IPv4, 18,446,744,073,709,551,616 IPv6
    Diverted at some time: 0 IPv4, 0 IPv6

    """
}

test "a stranger's trouble, and a block that's handed on" {
  routes = [
    announced("10.1.0.0/16", 64501),
    announced("10.1.3.0/24", 64502),
    announced("10.1.2.0/24", 64999),
  ]
  permits = [authorized("10.1.0.0/16", 16, 64501), authorized("10.1.3.0/24", 24, 64502)]
  expect report_of(routes, permits) == """
    North: ok
    South: ok

    Unreachable at some time: 0 IPv4, 0 IPv6
    Diverted at some time: 0 IPv4, 0 IPv6

    """
}

test "two members lose the same addresses" {
  routes = [
    announced("10.0.0.0/8", 64496),
    announced("10.1.0.0/16", 64501),
    announced("10.1.0.0/17", 64502),
  ]
  permits = [authorized("10.0.0.0/8", 8, 0), authorized("10.0.0.0/8", 8, 64496, expires: 6)]
  expect report_of(routes, permits) == """
    North:
      now authorize or withdraw 10.1.0.0/16 AS64501
      now 10.1.0.0/16 diverted to AS64496 until D6
      D6 10.1.0.0/16 unreachable
    South:
      now authorize or withdraw 10.1.0.0/17 AS64502
      now 10.1.0.0/17 diverted to AS64496 until D6
      D6 10.1.0.0/17 unreachable

    Unreachable at some time: 65,536 IPv4, 0 IPv6
    Diverted at some time: 65,536 IPv4, 0 IPv6

    """
}

test "another member's route lies between" {
  routes = [
    announced("10.0.0.0/8", 64501),
    announced("10.1.2.0/24", 64501),
    announced("10.1.3.0/24", 64511),
    announced("10.1.0.0/16", 64502),
  ]
  permits = [authorized("10.0.0.0/8", 8, 64501), authorized("10.1.0.0/16", 16, 64502)]
  expect report_of(routes, permits) == """
    North:
      now authorize or withdraw 10.1.2.0/24 AS64501
      now authorize or withdraw 10.1.3.0/24 AS64511
      now 10.1.2.0/23 diverted to AS64502
    South: ok

    Unreachable at some time: 0 IPv4, 0 IPv6
    Diverted at some time: 512 IPv4, 0 IPv6

    """
}
