// A copy of a server's listing, and the rules for bringing it up to date from the change feed.
import json { Json }

pub type Serial = Int where it >= 0

// Serials can only be compared within a session, which a server replaces if it loses its history.
pub data Snapshot<T> { session: Text, serial: Serial, entries: List<T> }

pub Snapshot<T: Json> is Json

// One step from a state of the listing to the next. A renewal removes and adds in the same step.
pub data Delta<T> { serial: Serial, removed: List<T>, added: List<T> }

pub Delta<T: Json> is Json

// Some of the feed. `latest` is the newest serial that the server has, on this page or not.
pub data Page<T> { session: Text, latest: Serial, changes: List<Delta<T>> }

pub Page<T: Json> is Json

// The signs that the feed can't bring a copy up to date.
pub type Gap =
  | new_session
  | old_session
  | went_back(have: Serial, latest: Serial)
  | missing(after: Serial)
  | removes_unknown(serial: Serial)
  | removes_doubled(serial: Serial)

Gap is Shown {
  fn text(self) -> LogLine {
    match self {
      :new_session => "the feed is from another session"
      :old_session => "the snapshot is from a session that has been replaced"
      :went_back(have, latest) => "the feed ends at serial {latest}, before {have}"
      :missing(after) => "the change after serial {after} is missing"
      :removes_unknown(serial) => "change {serial} removes an entry that isn't listed"
      :removes_doubled(serial) => "change {serial} removes an entry that's listed more than once"
    }
  }
}

pub type Listing<T: Key> {
  pub readonly session: Text,
  pub readonly serial: Serial,
  pub readonly entries: Set<T>,
  // The entries that the server has listed more than once. Those may be copies that differ in a
  // field that we ignore, or mere repeats, so a removal doesn't say whether one is left.
  doubled: Set<T> = Set(),
}

// Whether this is right about a server that has so many copies of the entry.
spec fn Listing.agrees<T: Key>(self, entry: T, copies: Int) -> Bool {
  @entries.has(entry) == (copies > 0) and @doubled.has(entry) == (copies > 1)
}

spec fn copies_in<T: Key>(entries: [T], entry: T) -> Int { entries.count(each => each == entry) }

pub fn Listing.new<T: Key + Copy + Owned>(snapshot: Snapshot<T>) -> Listing<T> {
  claim result.session == snapshot.session, result.serial == snapshot.serial
  claim every entry: T { result.entries.has(entry) == snapshot.entries.has(entry) }
  claim every entry: T { result.agrees(entry, copies_in(snapshot.entries, entry)) }

  var listing = Listing<T> { session: snapshot.session, serial: snapshot.serial, entries: Set() }
  listing.entries.reserve(snapshot.entries.size)
  listing.add(snapshot.entries)
  listing
}

fn Listing.add<T: Key + Copy + Owned>(edit self, added: [T]) {
  claim @session == old @session, @serial == old @serial
  claim every entry: T {
    @entries.has(entry) == ((old @entries).has(entry) or added.has(entry))
  }

  claim every entry: T {
    copies = copies_in(added, entry) + if (old @entries).has(entry) { 1 } else { 0 }
    @doubled.has(entry) == ((old @doubled).has(entry) or copies > 1)
  }

  for entry in added {
    if not @entries.add(entry) { @doubled.add(entry) }
  }
}

fn Listing.apply<T: Key + Copy + Owned>(edit self, delta: Delta<T>) {
  // Only the very next change is taken, and only if it fits what's listed.
  claim succeeds
    == (delta.serial == old @serial + 1 and every gone in delta.removed {
      (old self).agrees(gone, 1) and copies_in(delta.removed, gone) == 1
    })

  claim @session == old @session
  claim if succeeds { @serial == delta.serial }
  claim if succeeds {
    every entry: T {
      @entries.has(entry)
        == (delta.added.has(entry) or ((old @entries).has(entry) and not delta.removed.has(entry)))
    }
  }

  // If the server counts its copies, no more are removed than it had listed, and an entry is listed
  // here for as long as one of them is left.
  claim if succeeds {
    every entry: T, copies: Int {
      left = copies - copies_in(delta.removed, entry)
      if copies >= 0 and (old self).agrees(entry, copies) {
        left >= 0 and @agrees(entry, left + copies_in(delta.added, entry))
      }
    }
  }

  if delta.serial - 1 != @serial { fail Gap.missing(@serial) }

  // The loop would find an unknown entry too. It's looked for first so that it's the reason that's
  // given, even if the change also removes a doubled one.
  if not delta.removed.all(gone => @entries.has(gone)) { fail Gap.removes_unknown(delta.serial) }
  if delta.removed.any(gone => @doubled.has(gone)) { fail Gap.removes_doubled(delta.serial) }

  spec before = @entries
  for at, gone in delta.removed {
    invariant every entry: T {
      @entries.has(entry) == (before.has(entry) and not delta.removed[..at].has(entry))
    }

    invariant every entry: T { copies_in(delta.removed[..at], entry) <= 1 }

    // If it's been removed already, the server had a copy that we never heard of.
    if not @entries.swap_remove(gone) { fail Gap.removes_unknown(delta.serial) }
  }

  @add(delta.added)
  @serial = delta.serial
}

// Applies the page that follows this copy's serial. After a failure, the copy has to be dropped.
pub fn Listing.follow<T: Key + Copy + Owned>(edit self, page: Page<T>) {
  // The page belongs to this copy's history, and skips no serial.
  claim if succeeds { page.session == old @session and page.latest >= old @serial }
  claim if succeeds {
    every i, delta in page.changes { delta.serial == old @serial + i + 1 }
  }

  claim if succeeds { @serial == old @serial + page.changes.size }

  // A feed can't say that there's more, and then give none of it.
  claim if succeeds { @serial > old @serial or @serial == page.latest }

  if page.session != @session { fail Gap.new_session }
  if page.latest < @serial { fail Gap.went_back(@serial, page.latest) }
  if page.changes.is_empty() and page.latest > @serial { fail Gap.missing(@serial) }

  for delta in page.changes { @apply(delta) }
}
