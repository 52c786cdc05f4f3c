import ./audit { audit }
import ./routes { Authorization }
import ./samples { announced, authorized, day, surveyed }

fn report_of(routes: [Announcement], registry: [Authorization], days: Int) -> Text {
  report(audit(surveyed(routes, registry, days)), days)
}

test "a report with every kind of line" {
  routes: List<Announcement> = [
    announced("2001:db8::/32", 3),
    announced("192.0.2.0/24", 4),
    announced("10.1.3.0/24", 9),
    announced("10.1.2.0/24", 1),
    announced("10.1.0.0/16", 1),
  ]
  registry: List<Authorization> = [
    authorized("10.0.0.0/8", 8, 7),
    authorized("10.1.0.0/16", 16, 1, expires: 20),
    authorized("10.1.2.0/24", 24, 1, expires: 10),
    authorized("192.0.2.0/24", 24, 4, starts: 25),
    authorized("2001:db8::/32", 48, 3, expires: 5),
  ]
  expect report_of(routes, registry, 30) == """
    Conflicting:
      10.1.3.0/24  AS9  conflicting (wrong origin)  carried by 10.1.0.0/16 AS1, another network

    Uncovered:
      192.0.2.0/24  AS4  uncovered  no broader valid route

    Valid:
      10.1.0.0/16    AS1  valid
      10.1.2.0/24    AS1  valid
      2001:db8::/32  AS3  valid

    Changes within 30 days:
      2027-03-06T09:00:00Z  2001:db8::/32  AS3  valid -> uncovered                                        no broader valid route
      2027-03-11T09:00:00Z  10.1.2.0/24    AS1  valid -> conflicting (too specific)                       carried by 10.1.0.0/16 AS1
      2027-03-21T09:00:00Z  10.1.0.0/16    AS1  valid -> conflicting (wrong origin)                       no broader valid route
      2027-03-21T09:00:00Z  10.1.2.0/24    AS1  conflicting (too specific) -> conflicting (wrong origin)  no broader valid route
      2027-03-21T09:00:00Z  10.1.3.0/24    AS9  still conflicting (wrong origin)                          no broader valid route
      2027-03-26T09:00:00Z  192.0.2.0/24   AS4  uncovered -> valid

    Totals                                   Routes  IPv4 addresses                          IPv6 addresses
    Announced                                     5          65,792  79,228,162,514,264,337,593,543,950,336
    Valid                                         3          65,536  79,228,162,514,264,337,593,543,950,336
    Conflicting                                   1             256                                       0
    Uncovered                                     1             256                                       0
    With no valid route now                                     256                                       0
    Losing every valid route within 30 days                  65,536  79,228,162,514,264,337,593,543,950,336

    """
}

test "each total is in its own row" {
  routes: List<Announcement> = [
    announced("10.0.0.0/24", 1),
    announced("10.0.1.0/25", 1),
    announced("10.0.0.0/26", 2),
    announced("10.0.2.0/27", 2),
    announced("192.0.2.0/28", 3),
  ]
  registry: List<Authorization> = [
    authorized("10.0.0.0/16", 24, 1),
    authorized("10.0.1.0/25", 25, 1, expires: 5),
  ]
  expect report_of(routes, registry, 9).ends_with("""
    Totals                                  Routes  IPv4 addresses  IPv6 addresses
    Announced                                    5             432               0
    Valid                                        2             384               0
    Conflicting                                  2              96               0
    Uncovered                                    1              16               0
    With no valid route now                                     48               0
    Losing every valid route within 9 days                     128               0

    """)
}

test "an empty section says so" {
  expect report_of([], [], 1).starts_with(
    "Conflicting: none\n\nUncovered: none\n\nValid: none\n\nChanges within 1 day: none\n\nTotals"
  )
}

test "a time keeps its fraction of a second, if it has one" {
  expect timestamp(day(0) + 1us) == "2027-03-01T09:00:00.000001Z"
}
