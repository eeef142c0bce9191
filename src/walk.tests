import ./findings
import ./floods { Layout }
import ./samples

// The manholes that were fetched, and then those that failed. Requests for X always fail.
fn walked(sketch: Str, downstream: Size, up_branches: Size) -> Text {
  map = samples.survey(sketch)
  survey = explore("F", Reach { downstream, up_branches }, id => {
    if id == "X" { fail RequestFailed { reason: "no answer" } }
    (samples.manhole(id), map.inlets(id) + map.outlets(id))
  })

  (survey.manholes.keys() + survey.failures.map((id, _) => "!{id}")).join(" ")
}

test walked {
  "U>F F>A S>A A>B", 9, 9     => "F A B U S"
  "F>A A>B B>C", 2, 9         => "F A B"
  "F>A T>S S>A", 9, 1         => "F A S"
  "U>F F>A", 0, 0             => "F"
  "P^F F>W W^A A>B", 9, 9     => "F W"
  "F>A F>B A>J B>J J>F", 9, 9 => "F A B J"
  "F>X X>Y F>A A>B", 9, 9     => "F A B !X"
}

test "however far it walks, the blocked pipe is never dropped" (seed: u64) {
  flood = floods.generate(seed, each(Layout.all))
  map = flood.survey
  survey = explore(map.flooded, Reach { downstream: each(0, 2, 30), up_branches: 3 }, id => {
    manhole = map.manholes.get(id) else fail RequestFailed { reason: "no answer" }
    (copy manhole, map.inlets(id) + map.outlets(id))
  })

  sensors = (flood.honest + flood.broken).filter(sensor => survey.manholes.has(sensor.manhole))
  expect flood.is_covered_by(findings.diagnose(survey, sensors, samples.freshness))
}
