import web

fn refusal(seconds: Int) -> web.SendResult {
  :response(web.Response { status: 429, headers: web.Headers.of([("retry-after", "{seconds}")]) })
}

fn fetched(url: Url = "https://map.example") -> Int? {
  server(url).get<Int>("/") catch RequestFailed(_) { return none }
}

test "a request that's told to wait has three tries, however long the waits are" {
  (seconds, refusals) = (each(1, 100_000), each(1..=3))
  var http = web.FakeHttp {
    replies: List.filled(refusals, refusal(seconds)) + [web.reply(200, "7")],
  }

  start = Clock.now()
  with Http = edit http {
    expect fetched() == if refusals < 3 { 7 } else { none }
  }

  expect http.sent.size == min(refusals + 1, 3)
  expect (Clock.now() - start).seconds() == seconds * (http.sent.size - 1)
}

test "the last wait of a request that failed holds back the next one, at that server alone" {
  (url, held): (Url, Int) = each(("https://map.example", 5), ("https://sensors.example", 0))
  with Http = web.FakeHttp { replies: List.filled(3, refusal(5)) + [web.reply(200, "7")] } {
    expect fetched() is none

    start = Clock.now()
    expect fetched(url) == 7 and (Clock.now() - start).seconds() == held
  }
}

test "a wait that would end after the time limit fails its request, and holds back no other" {
  with Http = web.FakeHttp { replies: [refusal(30), web.reply(200, "7")] } {
    start = Clock.now()
    tasks.limit_waits(30s, () => { expect fetched() is none and fetched() == 7 })
    expect Clock.now() - start < 1s
  }
}

test "a request that got no answer, or no wait to keep, has a second try" {
  failed: web.SendResult =
    each(:timed_out, :lost(:no_response), :truncated(200, :ended_early), refusal(0))
  failures = each(1, 2)
  with Http = web.FakeHttp { replies: List.filled(failures, failed) + [web.reply(200, "7")] } {
    expect fetched() == if failures == 1 { 7 } else { none }
  }
}

test "a refusal's wait is kept even if its body can't be read, but an answer has to be whole" {
  body: List<u8> = ['7'] + List.filled(retries.call.max_body, u8(' '))
  :response(refused) = refusal(5) else panic("a refusal is a response")
  replies: List<web.SendResult> = [
    :response(web.Response { ..refused, body }),
    :response(web.Response { status: 200, body }),
  ]

  start = Clock.now()
  with Http = web.FakeHttp { replies } {
    expect server("https://map.example").get<Int>("/") fails RequestFailed {
      reason: "bad answer: it's too large",
    }
  }

  expect (Clock.now() - start).seconds() == 5
}

// How many tries each request has, if they're made in turn until these replies are used up. A reply
// is a status, or a refusal with a wait such as "1s".
fn tries_each(sketch: Str) -> List<Int> {
  replies = sketch.words().map(word => {
    number = word.trim_suffix("s").to_int() else panic("a reply is a status or a wait")
    if word.ends_with("s") { refusal(number) } else { web.reply(u16(number), "7") }
  })

  var http = web.FakeHttp { replies }, tries = List<Int>()
  while http.sent.size < replies.size {
    with Http = edit http { _ = fetched() }
    tries.push(http.sent.size - tries.sum())
  }

  tries
}

test tries_each {
  "404 408 501 200"           => [1, 1, 1, 1]
  "500 503 200"               => [2, 1]
  "500 1s 500 200"            => [3, 1]
  "1s 1s 500 1s 1s 1s 200"    => [6, 1]
  "1s 2s 3s 3s 3s 3s 3s 200"  => [3, 2, 2, 1]
  "1s 1s 1s 2s 2s 2s 200"     => [3, 3, 1]
  "1s 1s 1s 1s 2s 1s 200"     => [3, 3, 1]
  "1s 1s 1s 200 1s 1s 1s 200" => [3, 1, 3, 1]
  "1s 1s 1s 500 1s 1s 1s 200" => [3, 4, 1]
  "1s 1s 1s 1s 200 1s 1s 200" => [3, 2, 3]
}
