// What a server's replies have shown about how far its listing has got. This outlasts a reload, so
// that a copy of the server that lags behind can't hide changes that we know of.
import ./listing { Gap, Page, Serial }

pub type Newest {
  by_session: Map<Text, Serial> = Map(),  // the highest serial that's known to exist
  // Sessions have no order of their own, so each new one is taken to replace those before it.
  live_session: Text = "",
}

// Whether the session is known to have reached this serial.
pub spec fn Newest.knows(self, session: Str, serial: Int) -> Bool {
  @by_session.get(session) is some(known) and known >= serial
}

pub spec fn Newest.knows_page<T>(self, page: Page<T>) -> Bool {
  @knows(page.session, page.latest)
    and every change in page.changes { @knows(page.session, change.serial) }
}

pub spec fn Newest.is_live(self, session: Str) -> Bool { session == @live_session }

// Whether a copy that has got this far is known to have missed something.
pub spec fn Newest.is_ahead_of(self, session: Str, serial: Int) -> Bool {
  @by_session.get(session) is some(known) and (serial < known or session != @live_session)
}

// Whether nothing has been forgotten since `earlier`, and no session has come back.
pub spec fn Newest.remembers(self, earlier: Newest) -> Bool {
  every session, known in earlier.by_session {
    @by_session.get(session) is some(now)
      and now >= known
      and (session != @live_session or session == earlier.live_session)
  }
}

pub fn Newest.new() -> Newest { Newest {} }

pub fn Newest.note(edit self, session: Str, serial: Serial) {
  claim @knows(session, serial), @remembers(old self)
  claim if not (old self).knows(session, 0) { @is_live(session) }

  if not @by_session.has(session) { @live_session = session }

  edit known = @by_session.get_or_insert(session, serial)
  known = max(known, serial)
}

// A change on the page exists, even if the page's `latest` says that it doesn't.
pub fn Newest.note_page<T>(edit self, page: Page<T>) {
  claim @knows_page(page), @remembers(old self)
  claim if not (old self).knows(page.session, 0) { @is_live(page.session) }

  @note(page.session, page.latest)
  for change in page.changes { @note(page.session, change.serial) }
}

// Returns the serial that a copy from this session has to reach.
pub fn Newest.goal(self, session: Str) -> Serial {
  if session != @live_session { fail Gap.old_session }

  @by_session[session]
}
