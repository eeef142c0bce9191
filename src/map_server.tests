import web
import ./remote { RequestFailed }

fn fetched(body: Str, status: u16 = 200) -> (Manhole, List<Pipe>) {
  map = remote.server("https://map.example")
  with Http = web.FakeHttp { replies: [web.reply(status, body)] } { fetch_manhole(map, "A") }
}

const sample = `
  {"id": "A", "location": "Quay Street", "cover_m": 12.3400001, "invert_m": -1,
  "access": "accessible", "owner": "ignored", "pipes": [
  {"id": "P", "from": "A", "to": "B", "kind": "gravity", "length_m": 42.5, "diameter_mm": 225}]}
  `

test "a manhole comes with its pipes, to the nearest millimetre" {
  (manhole, pipes) = fetched(sample)
  expect manhole
    == Manhole { id: "A", location: "Quay Street", cover: 12.34, invert: -1, access: :accessible }
  expect pipes
    == [Pipe { id: "P", from: "A", to: "B", is_pumped: false, length: 42.5, diameter: 0.225 }]
}

test "a manhole is only accessible if the map says so" {
  expect fetched(`{"id": "A", "pipes": []}`).0.access == :barred("access unknown")
  expect fetched(sample.replace("accessible", "buried")).0.access == :barred("buried")
}

test "a manhole whose `outfall` is null is an ordinary one" {
  expect not fetched(`{"id": "A", "outfall": null, "pipes": []}`).0.is_outfall
}

test "each field that isn't needed can be given, null or left out" (given: [Bool?; 6]) {
  fields = [
    ("location", `"Dock Road"`),
    ("access", `"accessible"`),
    ("cover_m", "12"),
    ("invert_m", "7"),
    ("high_water_m", "8.5"),
    ("outfall", "true"),
  ]

  var body = `{"id": "A", "pipes": []`
  for i, (name, value) in fields {
    if given[i] is some(has_value) {
      body.add(", \"{name}\": {if has_value { value } else { "null" }}")
    }
  }

  expect fetched(body + "}").0 == Manhole {
    id: "A",
    location: if given[0] == true { "Dock Road" } else { none },
    access: if given[1] == true { :accessible } else { :barred("access unknown") },
    cover: if given[2] == true { 12 } else { none },
    invert: if given[3] == true { 7 } else { none },
    high_water: if given[4] == true { 8.5 } else { none },
    is_outfall: given[5] == true,
  }
}

test "measurements that can't be right count as unknown" {
  manhole = fetched(sample.replace("12.3400001", each("-1", "-9999"))).0
  expect manhole.cover is none and manhole.invert is none
  expect fetched(sample.replace("225", each("0", "null"))).1[0].diameter is none
}

test "an answer that isn't the whole of this manhole is a failed request" {
  body = each(
    copy "<html>",
    `{"id": "A"}`,
    `{"id": "A", "pipes": null}`,
    `{"id": "B", "pipes": []}`,
    sample.first_bytes(sample.size - 2),
    sample.replace(`"from": "A"`, `"from": "C"`),
    sample.replace(`"to": "B"`, `"to": ""`),
    sample.replace("gravity", "vacuum"),
    sample.replace("42.5", "-1"),
    sample.replace("12.3400001", "1e300"),
  )
  expect fetched(body) fails RequestFailed { .. }
}

test "any status but 200 is a failed request" {
  status: u16 = each(204, 206, 301, 404)
  expect fetched(sample, status) fails RequestFailed { .. }
}
