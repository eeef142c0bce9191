import web

fn refusal(seconds: Int) -> web.SendResult {
  :response(web.Response { status: 429, headers: web.Headers.of([("retry-after", "{seconds}")]) })
}

fn fetched(url: Url = "https://map.example") -> Int? {
  server(url).get<Int>("/") catch RequestFailed(_) { return none }
}

test "a request that's told to wait has three tries, however long the waits are" {
  (seconds, refusals) = (each(1, 100_000), each(1..=3))
  var http = web.FakeHttp {
    replies: List.filled(refusals, refusal(seconds)) + [web.reply(200, "7")],
  }

  start = Clock.now()
  with Http = edit http {
    expect fetched() == if refusals < 3 { 7 } else { none }
  }

  expect http.sent.size == min(refusals + 1, 3)
  expect (Clock.now() - start).seconds() == seconds * (http.sent.size - 1)
}

test "the last wait of a request that failed holds back the next one, at that server alone" {
  (url, held): (Url, Int) = each(("https://map.example", 5), ("https://sensors.example", 0))
  with Http = web.FakeHttp { replies: List.filled(3, refusal(5)) + [web.reply(200, "7")] } {
    expect fetched() is none

    start = Clock.now()
    expect fetched(url) == 7 and (Clock.now() - start).seconds() == held
  }
}

test "a wait that would end after the time limit fails its request, and holds back no other" {
  with Http = web.FakeHttp { replies: [refusal(30), web.reply(200, "7")] } {
    start = Clock.now()
    tasks.limit_waits(30s, () => { expect fetched() is none and fetched() == 7 })
    expect Clock.now() - start < 1s
  }
}

test "a request that got no answer, or no wait to keep, has a second try" {
  failed: web.SendResult =
    each(:timed_out, :lost(:no_response), :truncated(200, :ended_early), refusal(0))
  failures = each(1, 2)
  with Http = web.FakeHttp { replies: List.filled(failures, failed) + [web.reply(200, "7")] } {
    expect fetched() == if failures == 1 { 7 } else { none }
  }
}

test "a refusal's wait is kept even if its body can't be read, but an answer has to be whole" {
  body: List<u8> = ['7'] + List.filled(call.max_body, u8(' '))
  :response(refused) = refusal(5) else panic("a refusal is a response")
  replies: List<web.SendResult> = [
    :response(web.Response { ..refused, body }),
    :response(web.Response { status: 200, body }),
  ]

  start = Clock.now()
  with Http = web.FakeHttp { replies } {
    expect server("https://map.example").get<Int>("/") fails RequestFailed {
      reason: "bad answer: it's too large",
    }
  }

  expect (Clock.now() - start).seconds() == 5
}
