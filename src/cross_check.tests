import ./crew { Sight }
import ./samples
import ./sewer { Manhole, Pipe }
import ./tangles { Dispute, Spot, Tangle, both_ways, drains_to, visits_of }

// The manholes of the sensors that are still trusted. The flood at F stands at 12 m.
fn trusted(pipes: Str, heights: Str) -> Text {
  all = check(samples.survey(pipes), samples.sensors(heights), samples.freshness)
  marks(all).map(mark => mark.manhole).join(" ")
}

test "heights that fall or stay level along the flow are all trusted" {
  expect trusted("U>F F>A A>B B>C", "U=12 A=11.9 B=12.05 C=9.1") == "U A B C"
}

test "a sensor that's stuck low above backed-up water goes, along with its accuser" {
  expect trusted("F>A A>B B>C C>D", "A=9.1 C=12 D=9.1") == "D"
  expect trusted("F>A A>B B>C", "A=9.1 B=9.1 C=12") == ""
}

test "a side branch that's level with the flood conflicts with lower water above its junction" {
  town = "F>A A>J J>B T>S S>J"
  expect trusted(town, "A=9.1 T=12 B=9.1") == "B"
  expect trusted(town, "A=12 T=12 B=9.1") == "A T B"
  expect trusted(town, "A=9.1 T=11") == "A T"
  expect trusted(town + " S>Z", "A=9.1 T=12") == "A T"
}

test "a sensor that denies the overflow goes, and takes no other with it" {
  expect trusted("U>F F>A", each("F=9.1 A=12", "U=9.1 A=12")) == "A"
}

test "two sensors in one manhole have to agree" {
  expect trusted("F>A", "A=9.1 A=9.25") == "A A"
  expect trusted("F>A", "A=9.1 A=9.251") == ""
}

test "a dispute over one sensor takes the others in its manhole" {
  expect trusted("F>A A>B", "A=9.15 B=9.25 B=9.35") == ""
}

test "heights aren't compared across a pump" {
  sensors = samples.sensors("P=9.1 A=9.1 B=12") + [samples.sensor("B", 12, age: 1h)]
  all = check(samples.survey("P^F F>A A^B {each("", "P>F A>B")}"), sensors, samples.freshness)
  expect all.map(checked => checked.verdict)
    == [:set_aside(:across_pump), :trusted(9.1), :set_aside(:across_pump), :set_aside(:stale(1h))]
}

// X is at the top of the rising main, and drains back to the flood.
test "nor across what may be a pump, if its far end is joined to the flood in another way" {
  expect trusted("F>A A>W W>X W^X X>F", "A=9.1 X=12") == "A X"
}

test "a loop in the map doesn't keep the check going" {
  expect trusted("F>A A>B B>A", "A=12 B=12") == "A B"
}

test "a stale sensor discredits no other" {
  sensors = [samples.sensor("A", 9.1, age: 1h), samples.sensor("B", 12)]
  all = check(samples.survey("F>A A>B"), sensors, samples.freshness)
  expect all.map(checked => checked.verdict) == [:set_aside(:stale(1h)), :trusted(12)]
}

// ## The crew's looks

fn checked_after(survey: Survey, sensors: [Sensor], visits: Str) -> List<Checked> {
  check(survey, sensors, samples.freshness, samples.visits(visits).weigh(survey))
}

fn trusted_after(pipes: Str, heights: Str, visits: Str) -> Text {
  all = checked_after(samples.survey(pipes), samples.sensors(heights), visits)
  marks(all).map(mark => mark.manhole).join(" ")
}

test trusted_after {
  "F>A A>B", "A=12 A=11 A=9.1", "A=full"      => ""
  "F>A A>B B>C", "A=9.1 A=12 C=9.1", "B=full" => "A C"
  "F>A A>B S>A", "A=11 S=9.1", "B=full"       => "A"
  "F>A A>B B>C", "A=12 C=12 C=9.1", "B=low"   => "A C"
  "F>A A>B S>A", "B=11 S=12", "A=low"         => "B S"
  "F>W W>X W^X F>X", "W=12 X=12", "W=low"     => "X"
  "F>A S>A", "S=9.1", "S=full"                => "S"
}

test "if the flood's height is unknown, any free flow above a full manhole gives way" {
  var survey = samples.survey("F>A A>B")
  samples.change(edit survey, "F", (edit manhole) => manhole.cover = none)
  expect checked_after(survey, samples.sensors("A=9.1"), "B=full")[0].verdict
    == :set_aside(:overruled_by_look)
}

test "a sensor that's stale, faulty or lacks heights keeps that reason" {
  var survey = samples.survey("F>A A>B")
  samples.change(edit survey, "B", (edit manhole) => manhole.invert = none)
  sensors = [samples.sensor("A", 9.1, age: 1h)] + samples.sensors("A=30 B=9.1")
  expect checked_after(survey, sensors, "A=full B=low") == checked_after(survey, sensors, "")
}

// ## A slow model, which compares every pair

fn runs_uphill(pipes: [Pipe], upper: WaterMark, lower: WaterMark) -> Bool {
  lower.height > upper.height + 0.15 and drains_to(pipes, upper.place(), lower.place())
}

fn undisputed(pipes: [Pipe], all: [WaterMark], accusers: [WaterMark]) -> List<WaterMark> {
  disputed = all.filter(mark => {
    accusers.any(other => runs_uphill(pipes, mark, other) or runs_uphill(pipes, other, mark))
  })

  all.filter(mark => disputed.all(other => other.manhole != mark.manhole))
}

// Where this manhole's only way down meets one that the flood may take.
fn junction_of(listed: [Pipe], gravity: [Pipe], id: Str) -> Text? {
  var at = copy id
  for _ in Spot.all {
    [outlet] = listed.filter(pipe => pipe.from == at) else return none
    if not gravity.has(outlet) or drains_to(listed, "F", at) { return none }
    at = outlet.to
    if drains_to(listed, "F", at) { return at }
  }

  none
}

// Every reading counts against the others, unless it says that the flood isn't happening, or only
// a pump joins it to the flood.
fn believed(tangle: Tangle, listed: [Pipe], gravity: [Pipe]) -> List<WaterMark> {
  flood = WaterMark { manhole: "F", height: 12 }
  all = tangle.gauges
    .map(((spot, depth)) => WaterMark { manhole: spot.id(), height: depth.height })
    .filter(mark => mark.manhole != "F" or mark.height <= 12.15)
    .filter(mark => drains_to(both_ways(gravity), "F", mark.manhole))
  accusers = all.filter(mark => not runs_uphill(gravity, mark, flood)) + [flood]
  believable = undisputed(gravity, all, [flood])
  implied = believable.filter(mark => 11.85 <= mark.height <= 12.15).filter_map(mark => WaterMark {
    ..mark,
    junction: try junction_of(listed, gravity, mark.manhole),
  })

  undisputed(gravity, all + implied, accusers + implied).filter(mark => all.has(mark))
}

test "just the sensors that conflict, or are across a pump, are set aside" (tangle: Tangle) {
  pipes = tangle.pipes()
  expect marks(check(tangle.survey(), tangle.sensors(), samples.freshness))
    == believed(tangle, pipes, pipes.filter(pipe => not pipe.is_pumped))
}

test "that holds too where only one end of a pipe calls it pumped" (tangle: Tangle) {
  Dispute { survey, listed, gravity } = tangle.each_dispute()
  expect marks(check(survey, tangle.sensors(), samples.freshness))
    == believed(tangle, listed, gravity)
}

fn gives_way(survey: Survey, gravity: [Pipe], looks: Looks, id: Str, height: Height) -> Bool {
  water = levels.water_in(survey, id, height)
  looks.any((seen, look) => match look {
    :full => seen == id or (water is :normal and drains_to(gravity, id, seen))
    :firm_low | :weak_low =>
      seen == id or (water is :at_flood_height and drains_to(gravity, seen, id))
    :unused(_) => false
  })
}

test "the sensors that give way to a look might as well not be there" (
  tangle: Tangle,
  seen: List<(Spot, Sight)>,
) {
  Dispute { survey, listed, gravity } = tangle.each_dispute()
  looks = visits_of(seen).weigh(survey)
  gauges = tangle.gauges.filter(
    ((spot, depth)) => not gives_way(survey, gravity, looks, spot.id(), depth.height)
  )
  expect marks(check(survey, tangle.sensors(), samples.freshness, looks))
    == believed(Tangle { ..tangle, gauges }, listed, gravity)
}
