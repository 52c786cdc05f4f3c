// Why the first carrier that's valid is the fallback.
part of outlook

// The routes that hold this one's block, the best first, each with the times when it's valid.
spec fn are_the_carriers(
  found: [Carrier],
  route: Announcement,
  announced: [Announcement],
  authorizations: [Authorization],
) -> Bool {
  every carrier in found {
    announced.has(carrier.route)
      and carrier.route.block.contains(route.block)
      and every at: Moment {
        carrier.valid.has(at) == (status(carrier.route, authorizations, at) is :valid)
      }
  }
    and every other in announced {
      if other.block.contains(route.block) {
        any carrier in found { carrier.route == other }
      }
    }
    and every i in 0..found.size {
      every j in 0..i {
        preference(found[j].route, route) <= preference(found[i].route, route)
      }
    }
}

proof fn first_is_the_fallback(
  found: [Carrier],
  route: Announcement,
  announced: [Announcement],
  authorizations: [Authorization],
  at: Moment,
) {
  require are_the_carriers(found, route, announced, authorizations)

  claim if status(route, authorizations, at) is not :valid {
    first_valid(found, at) == standing(route, announced, authorizations, at).fallback
  }

  if first_valid(found, at) is some(first)
      and standing(route, announced, authorizations, at).fallback is some(best) {
    prove preference(first, route) <= preference(best, route)
    prove preference(best, route) <= preference(first, route)
    one_holder_of_each_length(first.block, best.block, route.block)
  }
}
