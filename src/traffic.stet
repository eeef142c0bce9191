// Decides when a server may be sent a request, so that all of its requests keep the waits that it
// asks for.
//
// A request that's refused goes before any new one, and has the server to itself until it's
// answered or given up. Whether it's given up is decided in retries.stet.
import tasks

const changed = tasks.Notify.new()

pub shared port Traffic = Lanes { start, keep_quiet, finish, withdraw }

default Traffic = Lanes {}

// By the server's URL.
type Lanes { by_server: Map<Text, Lane> = Map() }

type Lane {
  quiet_until: MonotonicTime? = none,
  under_way: Int = 0,
  refused: List<Text> = [],  // The requests that are to be sent again, oldest first.
}

pub type Turn = now | after(Duration) | after_others

// If it's this request's turn, it counts as under way until `finish`.
fn Lanes.start(edit self, server: Str, request: Str, now: MonotonicTime) -> Turn {
  edit lane = @by_server.get_or_insert(server, Lane {})
  if lane.quiet_until is some(end) and now < end { return :after(end - now) }
  if lane.refused.first() is some(first) and (first != request or lane.under_way > 0) {
    return :after_others
  }

  lane.under_way += 1
  :now
}

// A wait that ends sooner doesn't cut an earlier one short.
fn Lanes.keep_quiet(edit self, server: Str, until: MonotonicTime) {
  edit lane = @by_server[server]
  lane.quiet_until = max(until, lane.quiet_until else until)
}

// Ends a request's turn. If it keeps its place, it goes again before any new one.
fn Lanes.finish(edit self, server: Str, request: Str, keeps_place: Bool) {
  edit lane = @by_server[server]
  lane.under_way -= 1
  if keeps_place { lane.refused.push_unique(request) } else { @withdraw(server, request) }
  changed.wake_all()
}

fn Lanes.withdraw(edit self, server: Str, request: Str) {
  @by_server[server].refused.retain(other => other != request)
  changed.wake_all()
}

// Waits until this request may be sent. Returns false if time runs out first.
pub fn take_turn(server: Str, request: Str) -> Bool {
  loop {
    woken = match Traffic.start(server, request, Clock.monotonic()) {
      :now => return true
      :after(wait) => tasks.sleep(wait)
      :after_others => changed.wait()
    }

    if woken is not :woke {
      Traffic.withdraw(server, request)
      return false
    }
  }
}
