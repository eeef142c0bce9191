// How both servers are called.
import json { Json }
import tasks
import web
import ./retries

// How many requests a server gets at a time.
const max_requests = 4

pub type Server { url: Text, api: web.Client }

// The reason is worded for the report.
pub data RequestFailed { reason: Text }

pub type Answer<T> = answered(T) | failed(reason: Text)

pub fn server(url: Url) -> Server {
  // The client has no `retry`, as its second try wouldn't keep the waits of other requests.
  Server { url: Str(url), api: web.Client { site: web.site(url), timeout: 5s } }
}

pub fn Server.get<T: Json + Owned>(self, path: Url) -> T {
  claim if succeeds {
    last web.Client.send returned :response(answer) and answer.status == 200
  }

  match retries.send(@api, @url, path) {
    :response(response) => {
      if response.status != 200 {
        fail RequestFailed { reason: "the server answered {response.status}" }
      }

      if response.truncated { fail bad_answer("it's too large") }
      json.decode<T>(response.body) catch e { fail bad_answer("{e}") }
    }
    :timed_out | :canceled(_) => fail RequestFailed { reason: "no answer in time" }
    other => fail RequestFailed { reason: other.describe() }
  }
}

pub fn bad_answer(problem: Str) -> RequestFailed {
  RequestFailed { reason: "bad answer: {problem}" }
}

// Asks about each manhole, a few at a time. One request that fails doesn't stop the others.
pub fn ask_each<T: Owned>(
  ids: [Text],
  ask: concurrent fn(Str) -> T fails RequestFailed,
) -> List<(Text, Answer<T>)> {
  claim result.map(entry => entry.0) == ids

  // No request's outcome is lost, or put down to another manhole.
  claim every request<T>(id, _) failed _ {
    any (asked, answer) in result { asked == id and answer is :failed(_) }
  }

  claim every request<T>(id, _) returned sent {
    any (asked, answer) in result {
      asked == id and answer is :answered(kept) and identical(kept, sent)
    }
  }

  claim every (_, answer) in result {
    if answer is :answered(kept) {
      any request<T>(_, _) returned sent { identical(kept, sent) }
    }
  }

  tasks.map(ids, max_tasks: max_requests, id => {
    answer = request(id, ask) catch e { return (copy id, Answer<T>.failed(e.reason)) }
    (copy id, Answer<T>.answered(answer))
  })
}

// Claims can't name the calls of a function parameter, so every request is made through this.
fn request<T: Owned>(id: Str, ask: concurrent fn(Str) -> T fails RequestFailed) -> T { ask(id) }
