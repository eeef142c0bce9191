import web

fn gathered(body: Str) -> Gathered {
  server = remote.server("https://sensors.example")
  manholes: List<Text> = ["A"]
  with Http = web.FakeHttp { replies: [web.reply(200, body)] } { gather(server, manholes) }
}

fn status_of(entry: Str) -> Status {
  gathered(`{"manhole": "A", "sensors": {"s": ` + entry + "}}").sensors[0].status
}

const sample = `
  {"status": "ok", "time": "1970-01-01T01:00:00+01:00", "value": 250, "unit": "mm",
  "measured": "below_cover"}
  `

test "every unit is converted to metres" {
  (unit, metres) = each(("mm", "0.250"), ("cm", "2.500"), ("m", "250.000"), ("ft", "76.200"))
  expect status_of(sample.replace("mm", unit)) is :working(reading)
    and reading.distance.text() == metres
    and reading.taken == Moment.epoch()
    and reading.reference == :below_cover
}

test "any status but ok is a fault" {
  expect status_of(sample.replace("ok", "fouled")) == :faulty("fouled")
  expect status_of(`{"status": "flat battery"}`) == :faulty("flat battery")
}

test "a reading that can't be understood is a fault" {
  entry = each(
    copy "null",
    `{"status": "ok"}`,
    sample.replace("status", "state"),
    sample.replace("250", each("null", "1e300", `"NaN"`)),
    sample.replace("mm", "fathoms"),
    sample.replace("below_cover", "sideways"),
    sample.replace("+01:00", ""),
  )
  expect status_of(entry) is :faulty(_)
}

test "one garbled sensor doesn't hide another" {
  sensors = gathered(`{"manhole": "A", "sensors": {"s": 7, "t": ` + sample + "}}").sensors
  expect sensors.map(sensor => sensor.status is :working(_)) == [false, true]
}

test "an answer about another manhole, or with a sensor twice, is a failed request" {
  result = gathered(
    each(
      `{"manhole": "B", "sensors": {"s": ` + sample + "}}",
      `{"manhole": "A", "sensors": {"s": {"status": "fouled"}, "s": ` + sample + "}}",
    )
  )
  expect result.sensors.is_empty() and result.failures.has("A")
}
