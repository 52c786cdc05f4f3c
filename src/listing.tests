// Returns the entries after a copy of [1, 2] at serial 7, in which 2 is doubled, has followed one
// page.
fn after_page(latest: Serial, changes: [Delta<Int>], session: Str = "a") -> List<Int> {
  var listing = Listing.new(Snapshot<Int> { session: "a", serial: 7, entries: [2, 1, 2] })
  listing.follow(Page { session, latest, changes })
  listing.entries.keys().sorted()
}

fn delta(serial: Serial, removed: [Int] = [], added: [Int] = []) -> Delta<Int> {
  Delta { serial, removed, added }
}

test "changes are applied in order" {
  expect after_page(7, []) == [1, 2]
  expect after_page(9, [delta(8, added: [3, 4]), delta(9, removed: [1, 3])]) == [2, 4]
}

test "a change removes before it adds, and a listing has each entry once" {
  expect after_page(8, [delta(8, removed: [1], added: [1, 2])]) == [1, 2]
}

test "removing an entry twice in one change is a gap, even to add it back" {
  expect after_page(8, [delta(8, removed: [1, 1])]) fails Gap.removes_unknown(8)
  expect after_page(8, [delta(8, removed: [1, 1], added: [1, 2])]) fails Gap.removes_unknown(8)
}

test "removing a doubled entry is a gap, even to renew it" {
  expect after_page(8, [delta(8, removed: [2])]) fails Gap.removes_doubled(8)
  expect after_page(8, [delta(8, removed: [2, 2])]) fails Gap.removes_doubled(8)
  expect after_page(8, [delta(8, removed: [2], added: [2])]) fails Gap.removes_doubled(8)
}

test "an unknown entry is blamed before a doubled one, and that before one that's removed twice" {
  expect after_page(8, [delta(8, removed: each([2, 3], [3, 2]))]) fails Gap.removes_unknown(8)
  expect after_page(8, [delta(8, removed: [1, 1, 2])]) fails Gap.removes_doubled(8)
}

test "a change doubles an entry that's there already, or that it adds twice" {
  expect after_page(9, [delta(8, added: [1]), delta(9, removed: [1])]) fails Gap.removes_doubled(9)
  expect after_page(9, [delta(8, added: [3, 3]), delta(9, removed: [3])]) fails Gap.removes_doubled(
    9
  )
}

test "a renewal doubles nothing" {
  expect after_page(9, [delta(8, removed: [1], added: [1]), delta(9, removed: [1])]) == [2]
}

type Entry = Int where 0 <= it < 3
type Step = remove(Entry) | add(Entry) | end_change

test "there's a gap exactly when a removal finds no copy or several, however changes are cut" (
  steps: List<Step>,
) {
  var changes: List<Delta<Int>> = [delta(8)]
  for step in steps {
    last = changes.size - 1
    match step {
      :remove(entry) => changes[last].removed.push(entry)
      :add(entry) => changes[last].added.push(entry)
      :end_change => changes.push(delta(8 + changes.size))
    }
  }

  var copies = [0, 1, 2]
  for change in changes {
    for entry in change.removed {
      if copies[entry] != 1 {
        expect after_page(7 + changes.size, changes) fails Gap
        return
      }

      copies[entry] -= 1
    }

    for entry in change.added { copies[entry] += 1 }
  }

  expect after_page(7 + changes.size, changes) == [0, 1, 2].filter(entry => copies[entry] > 0)
}

test "a serial that's skipped, repeated or out of order is a gap" {
  expect after_page(9, [delta(9)]) fails Gap.missing(7)
  expect after_page(10, [delta(8), delta(10)]) fails Gap.missing(8)
  expect after_page(9, [delta(8), delta(8), delta(9)]) fails Gap.missing(8)
  expect after_page(9, [delta(9), delta(8)]) fails Gap.missing(7)
}

test "a feed that holds back its newest changes has a gap" {
  expect after_page(8, []) fails Gap.missing(7)
}

test "a feed from another history is a gap, even if its serials fit" {
  expect after_page(8, [delta(8)], session: "b") fails Gap.new_session
  expect after_page(6, []) fails Gap.went_back(7, 6)
  expect after_page(8, [delta(8, removed: [3])]) fails Gap.removes_unknown(8)
}

test "nothing follows the largest serial" {
  var listing = Listing.new(Snapshot<Int> { session: "a", serial: Int.max_value(), entries: [] })
  page = Page { session: "a", latest: Int.max_value(), changes: [delta(0)] }
  expect listing.follow(page) fails Gap.missing(_)
}
