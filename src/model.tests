// A slow model of the spec, in a world of eight addresses and a few days. It treats a block as the
// set of its addresses, and shares no logic with the program.
import ./blocks { Block }
import ./outages { Trouble }
import ./routes { Announcement, Authorization, Status }
import ./samples { announced, authorized, block, surveyed }
import ./survey { Survey }

pub const last_day = 4

type Depth = Int where 0 <= it <= 3
type Address = Int where 0 <= it < 8
pub type Origin = u32 where it <= 2
type Day = Int where -1 <= it <= last_day + 1

// The block of `8 >> depth` addresses that has `around` in it.
pub data Subnet { around: Address, depth: Depth }
pub data Route { subnet: Subnet, origin: Origin }

pub data Permit { subnet: Subnet, max_depth: Depth, origin: Origin, starts: Day, expires: Day }
  where max_depth >= subnet.depth

pub data World { routes: List<Route>, permits: List<Permit> }

pub fn Subnet.addresses(self) -> List<Int> {
  size = 8 >> @depth
  List.filled_by(size, i => @around / size * size + i)
}

pub fn Subnet.holds(self, other: Subnet) -> Bool {
  other.addresses().all(each => @addresses().has(each))
}

pub fn Subnet.text(self) -> Text { "10.0.0.{@addresses()[0]}/{29 + @depth}" }

pub fn Subnet.real(self) -> Block { block(@text()) }

pub fn Route.real(self) -> Announcement { announced(@subnet.text(), @origin) }

pub fn Permit.real(self) -> Authorization {
  authorized(@subnet.text(), u8(29 + @max_depth), @origin, @starts, @expires)
}

pub fn World.real(self) -> Survey {
  surveyed(@routes.map(route => route.real()), @permits.map(permit => permit.real()), last_day)
}

// The routes that a report on just these blocks is about.
pub fn World.inside(self, blocks: [Subnet]) -> List<Route> {
  @routes.filter(route => blocks.any(each => each.holds(route.subnet)))
}

pub fn World.status(self, route: Route, day: Int) -> Status {
  covering =
    @permits.filter(each => each.starts <= day < each.expires and each.subnet.holds(route.subnet))
  own = covering.filter(each => each.origin == route.origin and each.origin > 0)
  if covering.is_empty() { return :uncovered }
  if own.is_empty() { return :wrong_origin }
  if own.all(each => each.max_depth < route.subnet.depth) { :too_specific } else { :valid }
}

pub fn World.fallback(self, route: Route, day: Int) -> Announcement? {
  if @status(route, day) is :valid { return none }

  for depth in reverse 0..=route.subnet.depth {
    for origin in [route.origin, 1, 2] {
      other = Route { subnet: Subnet { around: route.subnet.around, depth }, origin }
      is_announced = @routes.any(each => each.real() == other.real())
      if is_announced and @status(other, day) is :valid { return other.real() }
    }
  }

  none
}

pub fn World.accepts(self, route: Route, day: Int) -> Bool {
  @status(route, day) is :valid | :uncovered
}

// What's wrong with an address on this day, for the member that has these networks.
pub fn World.trouble(self, networks: [u32], address: Int, day: Int) -> Trouble? {
  holding = @routes.filter(route => route.subnet.addresses().has(address))
  own = holding.filter(route => networks.has(route.origin))
  if own.is_empty() { return none }

  accepted = holding.filter(route => @accepts(route, day))
  depth = accepted.map(route => route.subnet.depth).max() else return Trouble.unreachable
  origins = accepted.filter(route => route.subnet.depth == depth).map(route => route.origin)
  if origins.any(origin => networks.has(origin)) { return none }
  if own.all(route => route.subnet.depth < depth) { return none }

  Trouble.diverted(origins.sorted()[0])
}
