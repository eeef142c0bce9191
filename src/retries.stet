// Decides whether a request is sent again. traffic.stet only says when it's that request's turn.
import backoff
import tasks
import web
import ./traffic { Traffic }

// Without `truncate_body`, a refusal whose body broke off would lose its Retry-After.
pub const call = web.Request { decompress: true, truncate_body: true }

// A request that's refused has the server to itself. Its second try can still find a rate used up
// by the requests before it. But nothing is sent between its second and its third, so no rate limit
// has a reason to refuse that.
const max_refusals = 3

const max_glitches = 2

// How one try ended.
type Outcome =
  | settled                  // It was answered, or another try wouldn't help.
  | glitch                   // It failed with no wait, and another try may help.
  | refused(wait: Duration)  // The server asked for a wait that ends within the time limit.

// One request's failed tries.
data Tries { glitches: Int = 0, refusals_in_a_row: Int = 0 }

type Next = stop | again_after_pause | again_after_wait

// By the server's URL. A wait is futile once a request has been given up at it, and stays so for as
// long as that server refuses every try with the same wait.
type FutileWaits { by_server: Map<Text, Duration> = Map() }

shared port Retries = FutileWaits { decide }

default Retries = FutileWaits {}

// Returns what the last try got.
pub fn send(api: web.Client, server: Str, path: Url) -> web.SendResult {
  claim if result is :response(_) {
    last web.Client.send returned sent and identical(sent, result)
  }

  var tries = Tries {}, pause = backoff.Backoff.new()
  while traffic.take_turn(server, Str(path)) {
    sent = api.send(path, call)
    outcome = outcome_of(sent)
    if outcome is :refused(wait) { Traffic.keep_quiet(server, Clock.monotonic() + wait) }

    tries.count(outcome)
    next = Retries.decide(server, outcome, tries)
    Traffic.finish(server, Str(path), keeps_place: next is :again_after_wait)
    match next {
      :stop => return sent
      :again_after_pause => if not pause.wait() { return sent }
      :again_after_wait => {}
    }
  }

  :timed_out
}

fn outcome_of(sent: web.SendResult) -> Outcome {
  if asked_wait(sent) is some(wait) {
    return if wait < tasks.deadline_left() { :refused(wait) } else { :settled }
  }

  // 200 is here for an answer whose body broke off. The verdict on a whole one is that it's done.
  may_pass = sent.status() is none | some(200 | 429 | 500 | 502..=504)
  if may_pass and web.verdict(call, sent) is :retry(_) | :busy(_) { :glitch } else { :settled }
}

fn asked_wait(sent: web.SendResult) -> Duration? {
  :response(response) = sent else return none
  wait = try response.retry_after(Clock.now(), limit: forever)
  if response.status >= 400 and wait > 0s { wait } else { none }
}

fn Tries.count(edit self, outcome: Outcome) {
  if outcome is :glitch { @glitches += 1 }
  @refusals_in_a_row = if outcome is :refused(_) { @refusals_in_a_row + 1 } else { 0 }
}

fn FutileWaits.decide(edit self, server: Str, outcome: Outcome, tries: Tries) -> Next {
  futile_wait = @by_server.swap_remove(server)
  next = what_next(outcome, tries, futile_wait)
  if outcome is :refused(wait) and (next is :stop or wait == futile_wait) {
    @by_server[server] = wait
  }

  next
}

// `tries` includes the one that had this outcome.
fn what_next(outcome: Outcome, tries: Tries, futile_wait: Duration?) -> Next {
  match outcome {
    :settled => :stop
    :glitch => if tries.glitches < max_glitches { :again_after_pause } else { :stop }
    :refused(wait) => {
      // The futile wait was kept for the request before, and so before this one's second try. That
      // saves a server that refuses everything from costing two waits for each request.
      limit = if wait == futile_wait { max_refusals - 1 } else { max_refusals }
      if tries.refusals_in_a_row < limit { :again_after_wait } else { :stop }
    }
  }
}
