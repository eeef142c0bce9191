// Decides when a server may be sent a request, so that all of its requests keep the waits that it
// asks for.
//
// A request that's refused goes before any new one, and has the server to itself until it's
// answered or given up. Its second try can still find a rate used up by the requests before it. But
// nothing is sent between its second and its third, so no rate limit has a reason to refuse that.
import tasks

const max_tries = 3

const changed = tasks.Notify.new()

pub shared port Traffic = Lanes { start, finish, withdraw }

default Traffic = Lanes {}

// By the server's URL.
type Lanes { by_server: Map<Text, Lane> = Map() }

type Lane {
  quiet_until: MonotonicTime? = none,
  under_way: Int = 0,
  refusals: Map<Text, Int> = Map(),  // Of each request that's to be sent again, oldest first.
  failing_wait: Duration? = none,  // What it has asked for each time since a request was given up.
}

pub type Turn = now | after(Duration) | after_others

pub type Next = done | send_again

// If it's this request's turn, it counts as under way until `finish`.
fn Lanes.start(edit self, server: Str, request: Str, now: MonotonicTime) -> Turn {
  edit lane = @by_server.get_or_insert(server, Lane {})
  if lane.quiet_until is some(end) and now < end { return :after(end - now) }
  if lane.refusals.keys().first() is some(first) and (first != request or lane.under_way > 0) {
    return :after_others
  }

  lane.under_way += 1
  :now
}

// `wait` is the one that the request was refused with, if that's to be kept.
fn Lanes.finish(edit self, server: Str, request: Str, wait: Duration?, now: MonotonicTime) -> Next {
  edit lane = @by_server[server]
  lane.under_way -= 1
  changed.wake_all()
  if lane.failing_wait != wait { lane.failing_wait = none }

  if wait is some(asked) {
    lane.quiet_until = max(now + asked, lane.quiet_until else now)
    lane.refusals.increment(request)

    // If the request before this one failed at the same wait, that wait was kept before this one's
    // second try. So a server that refuses everything needn't cost two waits for each request.
    tries = if lane.failing_wait is none { max_tries } else { max_tries - 1 }
    if lane.refusals[request] < tries { return :send_again }
    lane.failing_wait = asked
  }

  @withdraw(server, request)
  :done
}

fn Lanes.withdraw(edit self, server: Str, request: Str) {
  @by_server[server].refusals.retain((other, _) => other != request)
  changed.wake_all()
}

// Waits until this request may be sent. Returns false if time runs out first.
pub fn take_turn(server: Str, request: Str) -> Bool {
  loop {
    woken = match Traffic.start(server, request, Clock.monotonic()) {
      :now => return true
      :after(wait) => tasks.sleep(wait)
      :after_others => changed.wait()
    }

    if woken is not :woke {
      Traffic.withdraw(server, request)
      return false
    }
  }
}
