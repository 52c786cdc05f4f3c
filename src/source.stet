// Reads a server's listing and catches it up with its change feed. Both servers speak the same
// protocol, and differ only in their entries.
import error
import json { Json }
import system
import tasks
import web
import ./listing { Gap, Listing, Page, Serial, Snapshot }
import ./routes { Announcement, Authorization }

const max_reloads = 3

pub type Source { name: LogLine, api: web.Client }

// A listing that has caught up with its feed. Only `Source.read` makes one.
pub type Current<T> { pub readonly serial: Serial, pub readonly entries: List<T> }

pub type Unavailable { pub readonly message: LogLine }

pub fn Source.new(name: LogLine, url: Url, timeout: Duration) -> Source {
  // Every call only reads, so it's safe to make again.
  retry = web.Retry { max_attempts: 3, statuses: [429, 500, 502, 503, 504] }
  Source { name, api: web.Client { site: web.site(url), timeout, retry } }
}

fn Source.get<R: Json + Owned>(self, path: Url) -> R {
  call = web.Request {
    headers: [("cache-control", "no-cache")],  // A cached snapshot would undo a reload.
    max_body: system.no_limit,
    decompress: true,
    allow_close_delimited: true,  // An object that was cut short doesn't parse.
  }

  @api.request(path, call).parse_json<R>()
}

// A feed answers 410 once it has dropped the changes that were asked for.
fn Source.page_after<T: Json + Owned>(self, serial: Serial) -> Page<T> {
  @get<Page<T>>("/changes?after={serial}") catch e {
    if e.source is :peer and e.code == "410" { fail Gap.missing(serial) }

    fail e
  }
}

// The highest serial that the server has mentioned in each session. It outlasts a reload, so that a
// copy of the server that lags behind can't hide changes that we know of.
type Newest { by_session: Map<Text, Serial> = Map() }

fn Newest.note(edit self, session: Str, serial: Serial) {
  edit known = @by_session.get_or_insert(session, serial)
  known = max(known, serial)
}

// Loads the snapshot and follows the feed, or fails at the first gap.
fn Source.load<T: Json + Key + Copy + Owned>(self, edit newest: Newest) -> Listing<T> {
  // The copy isn't behind any serial that came up in an earlier load.
  claim if succeeds and (old newest).by_session.get(result.session) is some(known) {
    result.serial >= known
  }

  var loaded = Listing.new(@get<Snapshot<T>>("/snapshot"))
  newest.note(loaded.session, loaded.serial)
  var page = @page_after<T>(loaded.serial)
  newest.note(page.session, page.latest)

  // The goal is fixed here, or a busy feed could keep us reading forever.
  goal = newest.by_session[loaded.session]
  loop {
    loaded.follow(page)
    if loaded.serial >= goal { return loaded }
    if page.latest < goal { fail Gap.went_back(goal, page.latest) }

    page = @page_after<T>(loaded.serial)
    newest.note(page.session, page.latest)
  }
}

// Returns the server's entries, reloading them whenever the feed has a gap.
fn Source.read<T: Json + Key + Copy + Owned>(self) -> Current<T> fails Unavailable {
  var newest = Newest {}, reloads = 0
  loop {
    loaded = @load<T>(edit newest) catch failure {
      gap = match failure {
        Gap(found) => found
        error.Error(e) => fail Unavailable { message: "can't read the {@name}: {e}" }
      }

      if reloads == max_reloads {
        fail Unavailable { message: "the {@name} still has a gap after {reloads} reloads: {gap}" }
      }

      Log.line("reloading the {@name}, since {gap}")

      // If one reload wasn't enough, the server needs time to publish a newer snapshot.
      if tasks.sleep(2s * reloads) is not :woke {
        fail Unavailable { message: "stopped while waiting to reload the {@name}" }
      }

      reloads += 1
      continue
    }

    return Current { serial: loaded.serial, entries: loaded.entries.keys() }
  }
}

pub fn Source.announcements(self) -> Current<Announcement> { @read<Announcement>() }

pub fn Source.authorizations(self) -> Current<Authorization> {
  // The entries are those of the last load, which ran to its end.
  claim if succeeds {
    last Source.load<Authorization>(_, _) returned whole and result.entries == whole.entries.keys()
  }

  // If a page didn't fit, a new snapshot has been loaded since.
  claim if succeeds {
    after Listing.follow failed Gap { Listing.new called }
  }

  @read<Authorization>()
}
