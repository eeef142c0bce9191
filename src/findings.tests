import ./floods
import ./samples { freshness, names }

fn suspected(found: Findings) -> Text {
  found.stretches.map(stretch => names(stretch.pipes)).join(", ")
}

test "the blockage lies between the last backed-up sensor and the first normal one" {
  found = diagnose(samples.survey("F>A A>B B>C C>D"), samples.sensors("A=12 C=9.1"), freshness)
  expect suspected(found) == "AB BC"
  expect names(found.pipes) == "FA AB BC"
  expect found.unexplored.is_empty() and found.dead_ends.is_empty()
}

test "a stale or faulty sensor rules out nothing, whatever it reads" {
  sensor = each(
    samples.sensor("A", each(9.1, 12), age: each(16m, 0s - 1h)),
    samples.sensor("A", each(2, 30)),
    Sensor { id: "s", manhole: "A", status: :faulty("flat battery") },
  )
  expect suspected(diagnose(samples.survey("F>A A>B"), [sensor], freshness)) == "FA AB"
}

test "a failed request is an unexplored branch, and a manhole with no outlet is a dead end" {
  survey = samples.survey("U>F F>A F>B F>C", failed: ["U", "A"], unfetched: ["B"])
  found = diagnose(survey, [], freshness)
  expect found.unexplored == [
    Branch { manhole: "U", obstacle: :request_failed("no answer"), may_hide_blockage: false },
    Branch { manhole: "A", obstacle: :request_failed("no answer"), may_hide_blockage: true },
    Branch { manhole: "B", obstacle: :out_of_reach, may_hide_blockage: true },
  ]
  expect found.dead_ends == ["C"]
}

test "the flooded manhole itself can be unexplored" {
  found = diagnose(samples.survey("F>A", failed: ["F"], unfetched: ["A"]), [], freshness)
  expect found.unexplored.map(branch => branch.manhole) == ["F"]
  expect found.stretches.is_empty() and found.dead_ends.is_empty()
}

test "a pump isn't ruled out because its wet well took it for a gravity pipe" {
  found = diagnose(samples.survey("F>W W>A W^A A>B"), samples.sensors("A=12"), freshness)
  expect found.stretches.any(stretch => stretch.is_pump())
  expect names(found.pipes).ends_with("AB")
}

// ## Made-up floods

test "the blocked pipe is suspected, or lies beyond an unexplored branch" (seed: u64) {
  flood = floods.generate(seed)
  found = diagnose(flood.survey, flood.honest + flood.broken, freshness)
  blocked = flood.path[flood.path.size - 1]
  if found.stretches.first_where(stretch => stretch.pipes.has(blocked)) is some(stretch) {
    expect stretch.likelihood != :unlikely
    expect found.stretches.all(other => other == stretch or other.likelihood != :likely)
  } else {
    expect found.unexplored.any(branch => {
      branch.may_hide_blockage and flood.path.any(pipe => pipe.from == branch.manhole)
    })
  }
}

test "stale and faulty sensors change nothing but the list of sensors" (seed: u64) {
  flood = floods.generate(seed)
  without = diagnose(flood.survey, flood.honest, freshness)
  found = diagnose(flood.survey, flood.broken + flood.honest, freshness)
  expect Findings { ..found, sensors: without.sensors } == without
}

// ## Tangled maps, with forks and loops

type Spot = f | a | b | c | d
data Link { from: Spot, to: Spot, is_pumped: Bool }

fn id_of(spot: Spot) -> Text { spot.name.upper_ascii() }

// Where the flood gets to by gravity without one pipe, stopping at normal flow.
fn wetted(pipes: [Pipe], water: Levels, without: Pipe?) -> List<Text> {
  var ids: List<Text> = ["F"]
  for _ in Spot.all {
    for pipe in pipes {
      if pipe.is_pumped or pipe == without or has_water(water, pipe.from, :normal) { continue }
      if ids.has(pipe.from) { ids.push_unique(pipe.to) }
    }
  }

  ids
}

test "a pipe is only ruled out if the flood can't reach its witness without it" (
  links: List<Link>,
  gauges: List<(Spot, Bool)>,
) {
  sketch =
    links.map(link => "{id_of(link.from)}{if link.is_pumped { "^" } else { ">" }}{id_of(link.to)}")
  survey = samples.survey("F>A {sketch.join(" ")}")
  sensors = gauges
    .map(((spot, is_full)) => samples.sensor(id_of(spot), if is_full { 12 } else { 9.1 }))
    .filter(sensor => survey.manholes.has(sensor.manhole))
  found = diagnose(survey, sensors, freshness)

  pipes = survey.manholes.keys().flat_map(id => survey.outlets(id))
  wet = wetted(pipes, found.levels, none)
  for pipe in pipes {
    is_on_route = wet.has(pipe.from) and not has_water(found.levels, pipe.from, :normal)
    expect found.pipes.has(pipe) == is_on_route
  }

  for pipe, witness in found.ruled_out {
    expect wet.has(witness) and not wetted(pipes, found.levels, pipe).has(witness)
  }
}
