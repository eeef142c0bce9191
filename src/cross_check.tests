import ./samples
import ./sewer { Pipe }
import ./tangles { Spot, Tangle }

// The manholes of the sensors that are still trusted. The flood at F stands at 12 m.
fn trusted(pipes: Str, heights: Str) -> Text {
  all = check(samples.survey(pipes), samples.sensors(heights), samples.freshness)
  marks(all).map(mark => mark.manhole).join(" ")
}

test "heights that fall or stay level along the flow are all trusted" {
  expect trusted("U>F F>A A>B B>C", "U=12 A=11.9 B=12.05 C=9.1") == "U A B C"
}

test "a sensor that's stuck low above backed-up water goes, along with its accuser" {
  expect trusted("F>A A>B B>C C>D", "A=9.1 C=12 D=9.1") == "D"
  expect trusted("F>A A>B B>C", "A=9.1 B=9.1 C=12") == ""
}

test "a side branch that's level with the flood conflicts with lower water above its junction" {
  town = "F>A A>J J>B T>S S>J"
  expect trusted(town, "A=9.1 T=12 B=9.1") == "B"
  expect trusted(town, "A=12 T=12 B=9.1") == "A T B"
  expect trusted(town, "A=9.1 T=11") == "A T"
  expect trusted(town + " S>Z", "A=9.1 T=12") == "A T"
}

test "a sensor that denies the overflow goes, and takes no other with it" {
  expect trusted("U>F F>A", each("F=9.1 A=12", "U=9.1 A=12")) == "A"
}

test "two sensors in one manhole have to agree" {
  expect trusted("F>A", "A=9.1 A=9.25") == "A A"
  expect trusted("F>A", "A=9.1 A=9.251") == ""
}

test "a dispute over one sensor takes the others in its manhole" {
  expect trusted("F>A A>B", "A=9.15 B=9.25 B=9.35") == ""
}

test "heights aren't compared across a pump" {
  expect trusted("P^F F>A A^B", "P=9.1 A=9.1 B=12") == "P A B"
}

// X is at the top of the rising main, and drains back to the flood.
test "nor across what may be a pump, if its far end is joined to the flood in another way" {
  expect trusted("F>A A>W W>X W^X X>F", "A=9.1 X=12") == "A X"
}

test "a loop in the map doesn't keep the check going" {
  expect trusted("F>A A>B B>A", "A=12 B=12") == "A B"
}

test "a stale sensor discredits no other" {
  sensors = [samples.sensor("A", 9.1, age: 1h), samples.sensor("B", 12)]
  all = check(samples.survey("F>A A>B"), sensors, samples.freshness)
  expect all.map(checked => checked.verdict) == [:set_aside(:stale(1h)), :trusted(12)]
}

// ## A slow model, which compares every pair

fn drains_to(pipes: [Pipe], upper: Str, lower: Str) -> Bool {
  var below: List<Text> = [upper]
  for _ in Spot.all {
    for pipe in pipes {
      if not pipe.is_pumped and below.has(pipe.from) { below.push_unique(pipe.to) }
    }
  }

  below.has(lower)
}

fn runs_uphill(pipes: [Pipe], upper: WaterMark, lower: WaterMark) -> Bool {
  lower.height > upper.height + 0.15 and drains_to(pipes, upper.place(), lower.place())
}

fn undisputed(pipes: [Pipe], all: [WaterMark], witnesses: [WaterMark]) -> List<WaterMark> {
  disputed = all.filter(mark => {
    witnesses.any(other => runs_uphill(pipes, mark, other) or runs_uphill(pipes, other, mark))
  })

  all.filter(mark => disputed.all(other => other.manhole != mark.manhole))
}

// Where this manhole's only way down meets the flood's.
fn junction_of(pipes: [Pipe], id: Str) -> Text? {
  var at = copy id
  for _ in Spot.all {
    [outlet] = pipes.filter(pipe => pipe.from == at) else return none
    if outlet.is_pumped or drains_to(pipes, "F", at) { return none }
    at = outlet.to
    if drains_to(pipes, "F", at) { return at }
  }

  none
}

// Every reading counts against the others, unless it says that the flood isn't happening.
test "just the sensors that conflict with the flood or another are set aside" (tangle: Tangle) {
  flood = WaterMark { manhole: "F", height: 12 }
  all = tangle.gauges
    .map(((spot, depth)) => WaterMark { manhole: spot.id(), height: depth.height })
    .filter(mark => mark.manhole != "F" or mark.height <= 12.15)
  witnesses = all.filter(mark => not runs_uphill(tangle.pipes(), mark, flood)) + [flood]
  believable = undisputed(tangle.pipes(), all, [flood])
  implied = believable.filter(mark => 11.85 <= mark.height <= 12.15).filter_map(mark => WaterMark {
    ..mark,
    junction: try junction_of(tangle.pipes(), mark.manhole),
  })

  expect marks(check(tangle.survey(), tangle.sensors(), samples.freshness))
    == undisputed(tangle.pipes(), all + implied, witnesses + implied).filter(mark => all.has(mark))
}
