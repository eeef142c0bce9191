// Decides when a server may be sent a request, so that all of its requests keep the waits that it
// asks for.
import tasks

pub shared port Traffic = Lanes { lane, queue, start, finish }

default Traffic = Lanes {}

const changed = tasks.Notify.new()

// By the server's URL.
type Lanes { by_server: Map<Text, Lane> = Map() }

pub type Lane {
  quiet_until: MonotonicTime? = none,
  under_way: Int = 0,
  resends_waiting: Int = 0,
  is_resending: Bool = false,
  pub readonly answers: Int = 0,   // How many requests have ended without a wait.
  pub readonly refusals: Int = 0,  // How many have ended with one, since the last of those.
}

// A request that was refused goes before any new one, and goes alone. So a rate limit has no reason
// to keep refusing it, and it isn't crowded out.
fn Lane.has_room(self, is_resend: Bool) -> Bool {
  if is_resend { @under_way == 0 } else { @resends_waiting == 0 and not @is_resending }
}

fn Lanes.lane(self, server: Str) -> Lane { @by_server.get(server) else Lane {} }

fn Lanes.queue(edit self, server: Str, change: Int) {
  @by_server.get_or_insert(server, Lane {}).resends_waiting += change
}

fn Lanes.start(edit self, server: Str, is_resend: Bool) {
  edit lane = @by_server.get_or_insert(server, Lane {})
  lane.under_way += 1
  lane.is_resending = is_resend
}

// `quiet_until` is when the wait that this request was answered with ends.
fn Lanes.finish(edit self, server: Str, quiet_until: MonotonicTime?) {
  edit lane = @by_server.get_or_insert(server, Lane {})
  lane.under_way -= 1
  lane.is_resending = false
  if quiet_until is some(end) {
    lane.quiet_until = max(end, lane.quiet_until else end)
    lane.refusals += 1
  } else {
    lane.answers += 1
    lane.refusals = 0
  }

  changed.wake_all()
}

// Waits until a request may be sent, and counts it as under way until `Traffic.finish`. Returns
// false if time runs out first.
pub fn take_turn(server: Str, is_resend: Bool) -> Bool {
  if is_resend { Traffic.queue(server, 1) }
  has_turn = wait_for_room(server, is_resend)
  if is_resend { Traffic.queue(server, -1) }
  if has_turn { Traffic.start(server, is_resend) }
  has_turn
}

fn wait_for_room(server: Str, is_resend: Bool) -> Bool {
  loop {
    (lane, now) = (Traffic.lane(server), Clock.monotonic())
    woken = if lane.quiet_until is some(end) and now < end {
      tasks.sleep(end - now)
    } else if lane.has_room(is_resend) {
      return true
    } else {
      changed.wait()
    }

    if woken is not :woke { return false }
  }
}
