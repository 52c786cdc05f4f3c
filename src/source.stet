// Reads a server's listing and catches it up with its change feed. Both servers speak the same
// protocol, and differ only in their entries.
import error
import json { Json }
import tasks
import web
import ./listing { Gap, Listing, Page, Serial, Snapshot }
import ./newest { Newest }
import ./routes { Announcement, Authorization }
import ./unzipping { Unzipping }

const max_reloads = 3
const max_extra_rounds = 10  // how often one load may set out again for a higher `latest`

pub type Source { name: LogLine, api: web.Client }

// A listing that has caught up with its feed, or that the user has been told is still behind it.
// Only `Source.read` makes one.
pub type Current<T> { pub readonly serial: Serial, pub readonly entries: List<T> }
  claim @entries.size > 0

pub type Unavailable { pub readonly message: LogLine }

pub fn Source.new(name: LogLine, url: Url, timeout: Duration) -> Source {
  // Every call only reads, so it's safe to make again. The calls are made one at a time, and
  // losing one loses the run, so there's no budget that they all share.
  retry = web.Retry { max_attempts: 3, statuses: [429, 500, 502, 503, 504], budget: false }

  // Without this, a TLS handshake would get 10 s at most. With it, the client allows up to 25 s.
  network = web.Network { connect_timeout: timeout }
  Source { name, api: web.Client { site: web.site(url), timeout, retry, network } }
}

fn Source.get<R: Json + Owned>(self, path: Url) -> R {
  call = web.Request {
    headers: [
      ("cache-control", "no-cache"),  // A cached snapshot would undo a reload.
      ("accept-encoding", "gzip"),
    ],
    max_body: json.max_size,      // A larger one couldn't be parsed.
    allow_close_delimited: true,  // An object that was cut short doesn't parse.
  }

  with web.Http = Unzipping {} { @api.request(path, call).parse_json<R>() }
}

fn Source.snapshot<T: Json + Key + Copy + Owned>(self, edit newest: Newest) -> Listing<T> {
  // A session that hasn't come up before replaces the others.
  claim if succeeds and not (old newest).knows(result.session, 0) { newest.is_live(result.session) }

  loaded = Listing.new(@get<Snapshot<T>>("/snapshot"))
  newest.note(loaded.session, loaded.serial)
  loaded
}

fn Source.next_page<T: Json + Key + Owned>(
  self,
  loaded: Listing<T>,
  edit newest: Newest,
) -> Page<T> {
  claim if succeeds and not (old newest).knows(result.session, 0) { newest.is_live(result.session) }

  // A 410 is never taken for a page, and shows that there's been another change.
  claim every Source.get<Page<T>>(_, _) failed e {
    fails
      and if e.source is :peer and e.code == "410" and loaded.serial < Int.max_value() {
        fails Gap and newest.knows(loaded.session, loaded.serial + 1)
      }
  }

  page = @get<Page<T>>("/changes?after={loaded.serial}") catch e {
    if not (e.source is :peer and e.code == "410") { fail e }

    // The feed has dropped the changes that were asked for, so there was at least one.
    dropped = loaded.serial.checked_add(1) else fail e
    newest.note(loaded.session, dropped)
    fail Gap.missing(loaded.serial)
  }

  newest.note_page(page)
  page
}

// Loads the snapshot and follows the feed, or fails at the first gap.
fn Source.load<T: Json + Key + Copy + Owned>(self, edit newest: Newest) -> Listing<T> {
  // The copy isn't behind anything that came up in an earlier load.
  claim if succeeds { not (old newest).is_ahead_of(result.session, result.serial) }

  // It has reached the end of the feed, as some page of this load gave it.
  claim if succeeds {
    any Source.get<Page<T>>(_, _) returned page {
      page.session == result.session and page.latest <= result.serial
    }
  }

  // If any page went further than that, the user has been told.
  claim if succeeds {
    Log.line called
      or every Source.get<Page<T>>(_, _) returned page { page.latest <= result.serial }
  }

  // No failed call, no page and no gap is passed over.
  claim if succeeds { Source.get never failed and Listing.follow never failed }
  claim if succeeds {
    after Source.get<Page<T>>(_, _) returned page { Listing<T>.follow(_, page) called }
  }

  // Whether or not it meets a gap, the next load will know all that this one was told.
  claim newest.remembers(old newest)
  claim every Source.get<Snapshot<T>>(_, _) returned snapshot {
    newest.knows(snapshot.session, snapshot.serial)
  }

  claim every Source.get<Page<T>>(_, _) returned page { newest.knows_page(page) }

  var loaded = @snapshot<T>(edit newest)
  var page = @next_page(loaded, edit newest)
  loaded.follow(page)

  // A round's goal is fixed and the rounds are few, or a busy feed could keep us reading forever.
  var goal = newest.goal(loaded.session), extra_rounds = 0
  loop {
    invariant not (old newest).is_ahead_of(loaded.session, goal)
    invariant every Source.get<Page<T>>(_, _) returned seen {
      seen.session == loaded.session and newest.knows_page(seen)
    }

    invariant any Source.get<Page<T>>(_, _) returned seen {
      seen.session == loaded.session and seen.latest <= goal
    }

    if loaded.serial >= goal {
      goal = newest.goal(loaded.session)
      if loaded.serial >= goal { return loaded }
      if extra_rounds == max_extra_rounds {
        Log.line("the {@name} was read to serial {loaded.serial}, but its feed has reached {goal}")
        return loaded
      }

      extra_rounds += 1
    } else if page.latest < goal {
      fail Gap.went_back(goal, page.latest)
    }

    page = @next_page(loaded, edit newest)
    loaded.follow(page)
  }
}

// Returns the server's entries, reloading them whenever the feed has a gap.
fn Source.read<T: Json + Key + Copy + Owned>(self) -> Current<T> fails Unavailable {
  // The entries are those of the last load, which ran to its end.
  claim if succeeds {
    last Source.load<T>(_, _) returned whole
      and result.entries == whole.entries.keys()
      and result.serial == whole.serial
  }

  // If a page didn't fit, a new snapshot has been loaded since.
  claim if succeeds {
    after Listing.follow failed Gap { Listing.new called }
  }

  // Each load is given all that the server said in the loads before it.
  claim before Source.load<T>(_, newest) {
    every Source.load<T>(_, earlier) failed _ { newest.remembers(earlier) }
  }

  var newest = Newest.new(), reloads = 0
  loop {
    loaded = @load<T>(edit newest) catch failure {
      gap = match failure {
        Gap(found) => found
        error.Error(e) => fail Unavailable { message: "can't read the {@name}: {e}" }
      }

      if reloads == max_reloads {
        fail Unavailable { message: "the {@name} still has a gap after {reloads} reloads: {gap}" }
      }

      Log.line("reloading the {@name}, since {gap}")

      // If one reload wasn't enough, the server needs time to publish a newer snapshot.
      if tasks.sleep(2s * reloads) is not :woke {
        fail Unavailable { message: "stopped while waiting to reload the {@name}" }
      }

      reloads += 1
      continue
    }

    // The server may have lost its data, and a report would find nothing wrong.
    if loaded.entries.is_empty() {
      fail Unavailable { message: "the {@name}'s listing is empty" }
    }

    return Current { serial: loaded.serial, entries: loaded.entries.keys() }
  }
}

pub fn Source.announcements(self) -> Current<Announcement> {
  claim if succeeds {
    last Source.read<Announcement>(_) returned current and result == current
  }

  @read<Announcement>()
}

pub fn Source.authorizations(self) -> Current<Authorization> {
  claim if succeeds {
    last Source.read<Authorization>(_) returned current and result == current
  }

  @read<Authorization>()
}
