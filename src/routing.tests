import ./model { Subnet, World, last_day }
import ./samples { announced, block, day, surveyed }

fn check_summaries(world: World, parts: [Branch], number: Int) {
  for part in parts {
    routes = world.routes.filter(
      route => part.block.contains(route.real().block) and world.accepts(route, number)
    )
    addresses = List.filled_by(8, i => i).filter(i => part.block.contains(block("10.0.0.{i}/32")))
    carried = addresses.count(address => routes.any(route => route.subnet.addresses().has(address)))
    expect part.everywhere.has(day(number)) == (carried == addresses.size)
    expect part.somewhere.has(day(number)) == (carried > 0)
    check_summaries(world, part.parts, number)
  }
}

test "each branch knows when all or some of its addresses are carried" (world: World) {
  survey = world.real()
  routing = Routing(survey)
  for number in 0..=last_day { check_summaries(world, routing.families, number) }
}

test "the routes that hold a block are accepted when the model says" (
  world: World,
  subnet: Subnet,
) {
  found = Routing(world.real()).holding(subnet.real())
  expected = world.routes.filter(route => route.subnet.holds(subnet))
  expect found.size == expected.size

  for route in expected {
    holder = found.first_where(each => each.route == route.real()) else panic("it's left out")
    for number in 0..=last_day {
      expect holder.times.has(day(number)) == world.accepts(route, number)
    }
  }
}

test "IPv4 and IPv6 never hold each other" {
  survey = surveyed([announced("::/0", 6), announced("0.0.0.0/0", 4)], [])
  routing = Routing(survey)
  expect routing.holding(block("10.0.0.1/32")).map(each => each.route.origin) == [4]
  expect routing.holding(block("::ffff:10.0.0.1/128")).map(each => each.route.origin) == [6]
}
