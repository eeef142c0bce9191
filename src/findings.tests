import ./samples { freshness, names }

fn suspected(found: Findings) -> Text {
  found.stretches.map(stretch => names(stretch.pipes)).join(", ")
}

test "the blockage lies between the last backed-up sensor and the first normal one" {
  found = diagnose(samples.survey("F>A A>B B>C C>D"), samples.sensors("A=12 C=9.1"), freshness)
  expect suspected(found) == "AB BC"
  expect names(found.pipes) == "FA AB BC"
  expect found.unexplored.is_empty() and found.dead_ends.is_empty()
}

test "a stale or faulty sensor rules out nothing, whatever it reads" {
  sensor = each(
    samples.sensor("A", each(9.1, 12), age: each(16m, 0s - 1h)),
    samples.sensor("A", each(2, 30)),
    Sensor { id: "s", manhole: "A", status: :faulty("flat battery") },
  )
  expect suspected(diagnose(samples.survey("F>A A>B"), [sensor], freshness)) == "FA AB"
}

test "a failed request is an unexplored branch, and a manhole with no outlet is a dead end" {
  survey = samples.survey("U>F F>A F>B F>C", failed: ["U", "A"], unfetched: ["B"])
  found = diagnose(survey, [], freshness)
  expect found.unexplored == [
    Branch { manhole: "U", obstacle: :request_failed("no answer"), may_hide_blockage: false },
    Branch { manhole: "A", obstacle: :request_failed("no answer"), may_hide_blockage: true },
    Branch { manhole: "B", obstacle: :out_of_reach, may_hide_blockage: true },
  ]
  expect found.dead_ends == ["C"]
}

test "the flooded manhole itself can be unexplored" {
  found = diagnose(samples.survey("F>A", failed: ["F"], unfetched: ["A"]), [], freshness)
  expect found.unexplored.map(branch => branch.manhole) == ["F"]
  expect found.stretches.is_empty() and found.dead_ends.is_empty()
}
