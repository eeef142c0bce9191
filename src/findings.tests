import graph
import ./crew { Sight }
import ./floods { Layout }
import ./lone_sensors
import ./readings { Reading, Reference }
import ./samples { freshness, names }
import ./sewer { Manhole }
import ./streets { chamber }
import ./tangles { Dispute, Spot, Tangle, both_ways, drains_to, visits_of }

fn suspected(found: Findings) -> Text {
  found.stretches.map(stretch => names(stretch.pipes)).join(", ")
}

test "the blockage lies between the last backed-up sensor and the first normal one" {
  found = diagnose(samples.survey("F>A A>B B>C C>D"), samples.sensors("A=12 C=9.1"), freshness)
  expect suspected(found) == "AB BC"
  expect names(found.pipes) == "FA AB BC"
  expect found.unexplored.is_empty() and found.dead_ends.is_empty()
}

test "a stale or faulty sensor rules out nothing, whatever it reads" {
  sensor = each(
    samples.sensor("A", each(9.1, 12), age: each(16m, 0s - 1h)),
    samples.sensor("A", each(2, 30)),
    Sensor { id: "s", manhole: "A", status: :faulty("flat battery") },
  )
  expect suspected(diagnose(samples.survey("F>A A>B"), [sensor], freshness)) == "FA AB"
}

// Loggers often send -1 for "no reading". A millimetre under the channel would pass for normal
// flow, and a millimetre over the cover for water that's level with the flood.
test "a sensor that reads -1 mm rules out nothing" {
  reference: Reference = each(:above_invert, :below_cover)
  reading = Reading { taken: freshness.now, distance: -0.001, reference }
  sensor = Sensor { id: "s", manhole: "A", status: :working(reading) }
  expect suspected(diagnose(samples.survey("F>A A>B"), [sensor], freshness)) == "FA AB"
}

// BC is blocked, and the flood stands 0.2 m deep in the street. A's sensor is stuck.
test "a sensor that's stuck low isn't believed because the water below it is over the flood" {
  var survey = samples.survey("F>A A>B B>C")
  samples.change(edit survey, "B", (edit manhole) => manhole.cover = 13)
  found = diagnose(survey, samples.sensors("A=9.1 B=12.2 C=9.1"), freshness)
  expect suspected(found) == "FA AB BC"
}

// JB is blocked, and the water has backed up the side branch to S. A's sensor is stuck.
test "a sensor that's stuck low isn't believed if the flood has filled a side branch beyond it" {
  survey = samples.survey("F>A A>J J>B S>J")
  expect suspected(diagnose(survey, samples.sensors("A=9.1 S=12 B=9.1"), freshness)) == "FA AJ JB"
}

test "a pump isn't ruled out because its wet well took it for a gravity pipe" {
  found = diagnose(samples.survey("F>W W>A W^A A>B"), samples.sensors("A=12"), freshness)
  expect found.stretches.any(stretch => stretch.is_pump())
  expect names(found.pipes).ends_with("AB")
}

test "water beyond what may be a pump rules out nothing before it" {
  found = diagnose(samples.survey("F>W W>A W^A A>B"), samples.sensors("A=12"), freshness)
  expect found.ruled_out.is_empty()
}

// V's overflow into the tank D is dry. The tank has filled by another way, and so says nothing of
// FV.
test "water that could have got to a sensor against the flow doesn't rule a pipe out" {
  other_way = each("F>T D>T", "S>F S>D")
  found = diagnose(samples.survey("F>V V>N V>D {other_way}"), samples.sensors("D=12"), freshness)
  expect found.ruled_out.is_empty()
}

// The same sewer, but the pipe between T and X is unknown, as the requests for both failed.
test "a failed request isn't taken for a dead end in ruling a pipe out" {
  survey = samples.survey("F>V V>N V>D F>T T>X D>X", failed: ["T", "X"])
  expect diagnose(survey, samples.sensors("D=12"), freshness).ruled_out.is_empty()
}

// F is a shallow chamber. A has 3 cm of water, and its sensor is out by 0.15 m.
test "water that may be flowing freely doesn't rule a pipe out" {
  var survey = Survey.new("F")
  pipes = ["F>A", "A>B"].map(sketch => Pipe { ..samples.pipe(sketch), diameter: 0.15 })
  samples.add(edit survey, chamber("F", 12, 11.7), pipes)
  survey.add_manhole(chamber("A", 12, 11.68))
  expect diagnose(survey, samples.sensors("A=11.86"), freshness).ruled_out.is_empty()
}

// A side branch climbs through the flood's height. S has 5 cm of water, in a pipe of unknown size.
test "a trickle at the flood's height doesn't send the crew past the blockage" {
  var survey = samples.survey("F>J J>N")
  side = Pipe { ..samples.pipe("S>J"), diameter: none }
  samples.add(edit survey, chamber("S", 14, 11.9), [side])
  expect suspected(diagnose(survey, samples.sensors("S=11.95 N=9.1"), freshness)) == "FJ JN"
}

// AB is blocked. The flood stands at 12 m in it, which is under the top of so big a pipe.
test "a sensor rules out nothing if the flood's height is unknown" {
  var survey = Survey.new("F")
  trunk = Pipe { ..samples.pipe("A>B"), diameter: 1.2 }
  samples.add(edit survey, Manhole { ..samples.manhole("F"), cover: none, invert: 11.4 }, [
    samples.pipe("F>A"),
  ])
  samples.add(edit survey, chamber("A", 14, 11), [trunk])
  expect suspected(diagnose(survey, samples.sensors("A=12"), freshness)) == "FA, AB"
}

// ## Made-up floods

test "the blocked pipe is suspected, or lies beyond an unexplored branch" (seed: u64) {
  flood = floods.generate(seed, each(Layout.all))
  expect flood.is_covered_by(diagnose(flood.survey, flood.honest + flood.broken, freshness))
}

test "true looks never rule out the blocked pipe" (seed: u64, crew_seed: u64) {
  flood = floods.generate(seed, each(Layout.all))
  sensors = each(flood.honest + flood.broken, [])
  expect flood.is_covered_by(diagnose(flood.survey, sensors, freshness, flood.visit(crew_seed)))
}

test "a sensor makes no difference in a manhole whose look is used" (seed: u64, crew_seed: u64) {
  flood = floods.generate(seed, each(Layout.all))
  (survey, visits) = (flood.survey, flood.visit(crew_seed))
  without = diagnose(survey, flood.honest, freshness, visits)
  stuck = without.looks.filter_map((id, look) => {
    if look is :unused(_) { return none }
    lie = if flood.full.has(id) { survey.manholes[id].invert } else { survey.flood_height() }
    samples.sensor(id, try lie)
  })

  found = diagnose(survey, stuck + flood.honest, freshness, visits)
  expect Findings { ..found, sensors: without.sensors } == without
}

test "floods that once lost the blocked pipe to backflow" {
  flood = floods.generate(each(361_458, 584_416), :forked)
  expect flood.is_covered_by(diagnose(flood.survey, flood.honest, freshness))
}

test "where nothing forks, no stretch is likelier than the blocked one" (seed: u64) {
  flood = floods.generate(seed, each(:tree, :uneven))
  found = diagnose(flood.survey, flood.honest + flood.broken, freshness)

  // Without the flood's height, nothing tells its water in a big pipe from free flow.
  if flood.full.any(id => has_water(found.levels, id, :seemingly_normal)) {
    expect flood.survey.flood_height() is none and flood.is_covered_by(found)
    return
  }

  if found.stretches.first_where(stretch => stretch.pipes.has(flood.blocked)) is some(stretch) {
    expect stretch.likelihood != :unlikely
    expect found.stretches.all(other => other == stretch or other.likelihood != :likely)
  }
}

test "a manhole that isn't full is never said to be backed up" (seed: u64) {
  flood = floods.generate(seed, :uneven)
  for id, level in diagnose(flood.survey, flood.honest, freshness).levels {
    if level.water is :backed_up | :at_flood_height { expect flood.full.has(id) }
  }
}

// Where water could get to from the flood, with or against the flow, without passing `avoided`.
fn joined_to_flood(survey: Survey, avoided: Str?) -> Set<Text> {
  starts: List<Text> = [survey.flooded]
  graph.reachable(starts, id => {
    (survey.next_below(id) + survey.next_above(id)).filter(other => other != avoided)
  })
}

test "a stuck sensor drops no blocked pipe if another sees the flood beyond it" (seed: u64) {
  flood = floods.generate(seed, each(:tree, :uneven))
  survey = flood.survey
  joined = joined_to_flood(survey, none)
  honest = diagnose(survey, flood.honest, freshness).levels
  for stuck in flood.way {
    invert = survey.manholes.get(stuck)?.invert else continue
    before = joined_to_flood(survey, stuck)
    is_exposed = honest.any((id, level) => {
      joined.has(id) and not before.has(id) and level.water is :at_flood_height
    })

    sensors = flood.honest + [samples.sensor(stuck, invert)]
    if is_exposed {
      expect flood.is_covered_by(diagnose(survey, sensors, freshness))
    }
  }
}

test "stale and faulty sensors change nothing but the list of sensors" (seed: u64) {
  flood = floods.generate(seed, each(Layout.all))
  without = diagnose(flood.survey, flood.honest, freshness)
  found = diagnose(flood.survey, flood.broken + flood.honest, freshness)
  expect Findings { ..found, sensors: without.sensors } == without
}

// ## Tangled maps, with forks, loops and parallel pipes

// Where the flood gets to by gravity, stopping at normal flow.
fn wetted(pipes: [Pipe], water: Levels) -> List<Text> {
  var ids: List<Text> = ["F"]
  for _ in Spot.all {
    for pipe in pipes {
      if pipe.is_pumped or has_water(water, pipe.from, :normal) { continue }
      if ids.has(pipe.from) { ids.push_unique(pipe.to) }
    }
  }

  ids
}

test "a pipe is ruled out if it's the flood's only way to level water" (tangle: Tangle) {
  // Many sensors tend to discredit each other, so each manhole is also tried as the only witness,
  // and with just one more.
  sensors = each(tangle.sensors(), samples.sensors("{each(Spot.all).id()}=12 {each("", "A=12")}"))
  found = diagnose(tangle.survey(), sensors, freshness)
  pipes = tangle.pipes()
  wet = wetted(pipes, found.levels)
  for pipe in pipes {
    is_on_route = wet.has(pipe.from) and not has_water(found.levels, pipe.from, :normal)
    expect found.pipes.has(pipe) == is_on_route
  }

  level = wet.filter(id => has_water(found.levels, id, :at_flood_height))
  for pipe in pipes {
    without = wetted(both_ways(pipes.filter(other => other != pipe)), found.levels)
    witnesses = level.filter(id => not without.has(id))
    if found.ruled_out.get(pipe) is some(named) {
      expect witnesses.has(named.nearest)
      others = witnesses.filter(id => id != named.nearest)
      expect if named.second is some(second) { others.has(second) } else { others.is_empty() }
    } else if found.pipes.count(other => other.to == pipe.to and not other.is_pumped) <= 1 {
      expect witnesses.is_empty()
    }
  }
}

test "used looks rule out and rank just as sensors in their manholes would" (
  tangle: Tangle,
  seen: List<(Spot, Sight)>,
) {
  survey = tangle.survey()
  visits = visits_of(seen)
  found = diagnose(survey, [], freshness, visits)
  sensors = found.looks.filter_map((id, look) => match look {
    :full => samples.sensor(id, 12)
    :firm_low => samples.sensor(id, 9.1)
    :weak_low | :unused(_) => none
  })

  // A low sensor in a loop back to the flood is discredited, where a look isn't.
  sensed = diagnose(survey, sensors, freshness)
  if sensed.sensors.any(checked => checked.verdict is :set_aside(_)) { return }

  expect (found.pipes, found.ruled_out) == (sensed.pipes, sensed.ruled_out)
  expect (found.unexplored, found.dead_ends) == (sensed.unexplored, sensed.dead_ends)
  expect found.stretches == sensed.stretches or found.looks.values().has(:weak_low)
  expect lone_sensors.find(survey, found).is_empty()
}

// Whether level water in `witness` can only have come through this pipe, in a sewer of these pipes.
fn is_needed(pipe: Pipe, witness: Str, pipes: [Pipe]) -> Bool {
  wetted(both_ways(pipes), Map()).has(witness)
    and not wetted(both_ways(pipes.filter(other => other != pipe)), Map()).has(witness)
}

test "whatever a failed request hid, a pipe that's ruled out is the only way" (tangle: Tangle) {
  (failed, unfetched): (Spot, Spot) = each((:c, :d), (:d, :c))
  hidden = tangle.with_links([(:c, :d)])
  sensors = samples.sensors(each("A=12", "B=12"))
  for pipe, witnesses in diagnose(hidden.survey(failed, unfetched), sensors, freshness).ruled_out {
    expect is_needed(pipe, witnesses.nearest, hidden.pipes())
  }
}

test "whichever end is right about a pump, a pipe that's ruled out is the only way" (
  tangle: Tangle,
) {
  Dispute { survey, gravity, .. } = tangle.each_dispute()
  for pipe, witnesses in diagnose(survey, samples.sensors("B=12"), freshness).ruled_out {
    expect is_needed(pipe, witnesses.nearest, tangle.pipes())
    expect is_needed(pipe, witnesses.nearest, gravity)
  }
}

test "level water only rules pipes out if the flood surely drains to it" (tangle: Tangle) {
  // C drains to both A and B, so that B's sensor is trusted even if AB may be pumped.
  joined = tangle.with_links([(:a, :b), (:c, :a), (:c, :b)])
  Dispute { survey, gravity, .. } = joined.dispute(1, each(false, true))
  found = diagnose(survey, samples.sensors("B=12"), freshness)
  expect has_water(found.levels, "B", :at_flood_height)
  expect found.ruled_out.is_empty() or drains_to(gravity, "F", "B")
}

test "level water rules out neither of two parallel pipes" {
  var survey = samples.survey("F>A A>B B>C")
  survey.add_pipes([Pipe { ..samples.pipe("A>B"), id: "twin" }])
  expect suspected(diagnose(survey, samples.sensors("C=12"), freshness)) == "AB, twin"
}

test "a stretch runs end to end, and each pipe that isn't ruled out is in one" (tangle: Tangle) {
  found = diagnose(tangle.survey(), tangle.sensors(), freshness)
  for stretch in found.stretches {
    for i in 1..stretch.pipes.size {
      (upper, lower) = (stretch.pipes[i - 1], stretch.pipes[i])
      expect upper.to == lower.from and not upper.is_pumped and not lower.is_pumped
    }
  }

  in_stretches = found.stretches.flat_map(stretch => stretch.pipes)
  for pipe in found.pipes {
    expect in_stretches.count(other => other == pipe)
      == if found.ruled_out.has(pipe) { 0 } else { 1 }
  }
}

test "sensors that only a pump joins to the flood change no stretch" (tangle: Tangle) {
  var joined: List<Text> = ["F"]
  for _ in Spot.all {
    for pipe in tangle.pipes() {
      if not pipe.is_pumped and (joined.has(pipe.from) or joined.has(pipe.to)) {
        joined.push_unique(pipe.from)
        joined.push_unique(pipe.to)
      }
    }
  }

  near = tangle.sensors().filter(sensor => joined.has(sensor.manhole))
  expect diagnose(tangle.survey(), tangle.sensors(), freshness).stretches
    == diagnose(tangle.survey(), near, freshness).stretches
}

test "sensors beyond what may be a pump change nothing but the list of sensors" (tangle: Tangle) {
  Dispute { survey, gravity, .. } = tangle.each_dispute()
  near = tangle.sensors().filter(sensor => drains_to(both_ways(gravity), "F", sensor.manhole))
  without = diagnose(survey, near, freshness)
  found = diagnose(survey, tangle.sensors(), freshness)
  expect Findings { ..found, sensors: without.sensors } == without
}

test "no end calls a pipe pumped between two levels that rank a stretch" (tangle: Tangle) {
  Dispute { survey, gravity, .. } = tangle.each_dispute()
  sensors = each(tangle.sensors(), [samples.sensor(each("A", "B"), each(9.1, 12))])
  for stretch in diagnose(survey, sensors, freshness).stretches {
    for clue in [stretch.above, stretch.below else stretch.above] {
      side = clue.inferred_from else continue
      expect drains_to(gravity, "F", clue.manhole) and drains_to(gravity, side, clue.manhole)
    }

    // These ranks go by the water above the stretch alone.
    if stretch.is_pump() or stretch.likelihood is :possible or stretch.above.sign is :normal {
      continue
    }

    below = stretch.below else panic("any other rank takes two signs")
    ids = stretch.manholes()
    expect drains_to(gravity, stretch.above.manhole, ids[0])
    expect stretch.pipes.all(pipe => gravity.has(pipe))
    expect drains_to(gravity, ids[ids.size - 1], below.manhole)
  }
}
