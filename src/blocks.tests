import ./model { Subnet }
import ./samples { block }

fn halves_of(text: Str) -> Text? { block(text).halves().map(both => "{both[0]} {both[1]}") }

test "a block has two halves, unless it's one address" {
  expect halves_of("0.0.0.0/0") == "0.0.0.0/1 128.0.0.0/1"
  expect halves_of("255.255.255.254/31") == "255.255.255.254/32 255.255.255.255/32"
  expect halves_of("2001:db8::/63") == "2001:db8::/64 2001:db8:0:1::/64"
  expect halves_of("2001:db8::/64") == "2001:db8::/65 2001:db8:0:0:8000::/65"
  expect halves_of(each("10.0.0.1/32", "::1/128")) is none
}

fn fewest_of(texts: [Str]) -> Text {
  fewest(texts.map(text => block(text))).map(each => "{each}").join(" ")
}

test "neighbors are joined only if they're the halves of one block" {
  expect fewest_of([]) == ""
  expect fewest_of(["10.0.3.0/24", "10.0.0.0/23", "10.0.2.0/24"]) == "10.0.0.0/22"
  expect fewest_of(["10.0.1.0/24", "10.0.2.0/24"]) == "10.0.1.0/24 10.0.2.0/24"
  expect fewest_of(["::/1", "0.0.0.0/1", "8000::/1", "128.0.0.0/1"]) == "0.0.0.0/0 ::/0"
}

test "any set of eight addresses becomes the largest blocks that lie within it" {
  for set in 0..256 {
    all = List.filled_by(8, i => block("10.0.0.{i}/32"))
    chosen = List.filled_by(8, i => i).filter(i => (set >> i) & 1 == 1).map(i => all[i])
    largest = chosen.filter_map(address => holders(address)[29..].first_where(holder => {
      all.all(other => chosen.has(other) or not holder.contains(other))
    }))

    expect fewest(chosen.reversed()) == Set.of(largest).keys()
  }
}

test "a region has its blocks and their subdivisions, and nothing broader or beside them" {
  texts = ["2001:db8::/32", "10.1.8.0/24", "10.1.0.0/17", "10.1.128.0/17", "10.1.0.0/17"]
  region = Region(texts.map(text => block(text)))
  expect region.contains(
    block(each("10.1.0.0/17", "10.1.9.0/24", "10.1.255.255/32", "2001:db8::1/128"))
  )

  // The first of these is made up of two of the blocks, but it's a subdivision of neither.
  expect not region.contains(
    block(each("10.1.0.0/16", "10.0.255.255/32", "10.2.0.0/24", "::ffff:10.1.0.0/120", "::/0"))
  )
}

test "a region is the same as asking each of its blocks" (blocks: List<Subnet>, inner: Subnet) {
  expect Region(blocks.map(subnet => subnet.real())).contains(inner.real())
    == blocks.any(subnet => subnet.holds(inner))
}
