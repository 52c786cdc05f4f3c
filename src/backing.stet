// When a route is valid, and when it's covered. Both reports go by this.
import ./registry { are_covering }
import ./routes { Announcement, Authorization, status }
import ./times { Times, in_force }

// Returns the authorizations that make the route valid while they're in force.
pub fn permits_of(route: Announcement, authorizations: [Authorization]) -> List<Authorization> {
  claim every each: Authorization {
    result.has(each) == (authorizations.has(each) and each.permits(route))
  }

  authorizations.filter(each => each.permits(route))
}

pub fn when_valid(route: Announcement, authorizations: [Authorization]) -> Times {
  claim every at: Moment {
    result.has(at) == (status(route, authorizations, at) is :valid)
  }

  in_force(permits_of(route, authorizations))
}

pub data Backing { valid: Times, covered: Times }

// It looks at just the authorizations that hold the route's block, and is right about `_all`.
pub fn Backing.new(
  route: Announcement,
  covering: [Authorization],
  _all: [Authorization],
) -> Backing {
  proved require are_covering(covering, _all, route.block)
  claim every at: Moment { result.valid.has(at) == (status(route, _all, at) is :valid) }
  claim every at: Moment {
    result.covered.has(at) == (status(route, _all, at) is not :uncovered)
  }

  (valid, covered) = (when_valid(route, covering), in_force(covering))
  prove every at: Moment {
    valid.has(at) == any each in _all { each.matches(route, at) }
  }

  prove every at: Moment {
    covered.has(at) == any each in _all { each.covers(route.block, at) }
  }

  Backing { valid, covered }
}

pub fn Backing.conflicts(self) -> Times { @covered.without(@valid) }
