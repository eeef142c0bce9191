import ./floods
import ./printed { lines_under, reported, rows_under, starting_with }
import ./readings { Sensor }
import ./samples { diagnosed }
import ./sewer { Height, Manhole }
import ./streets {
  chamber, gauge, named, street, street_with_disputed_pump, street_with_m3_at, street_with_overflow,
  street_with_pump,
}
import ./tangles { Depth, Spot, Tangle }

test "a failed pump" {
  expect reported(samples.survey("F>W W^A"), samples.sensors("W=12")) == """
    Flood at F.
    The water stands at its cover, at a height of 12.000 m.

    WHERE TO LOOK
    Stretch A, likely: the pump at W, or its rising main WA
       Above: W is backed up level with the flood.
    Only sensor sW says that W is level with the flood. If W is low, look upstream of it.

    ORDER FOR OPENING MANHOLES
    1. Stretch A: check that the pump is running and delivering.

    PIPES FROM THE FLOOD
    FW  F to W  gravity  50 m  ruled out: W is level with the flood
    WA  W to A  pumped   50 m  stretch A

    SENSORS
    sW  in W  12.000 m, backed up level with the flood

    """
}

test "each way that a route can stop has its own words" {
  var survey = samples.survey("F>A F>B F>C F>D", failed: ["A"], unfetched: ["B"])
  samples.change(edit survey, "D", (edit manhole) => manhole.is_outfall = true)
  expect reported(survey).contains("""
    UNEXPLORED BRANCHES
    A, by FA: unexplored, as the map request failed (no answer). The blockage may be beyond it.
    B, by FB: unexplored, as the walk stopped here (see --reach). The blockage may be beyond it.

    WHERE THE MAP ENDS
    C: a dead end. The blockage may be in a pipe that isn't mapped.
    D: an outfall. It may be blocked, or held shut by high water outside.
    """)
}

test "the crew is told of a fork that may be spilling into the flood" {
  expect reported(samples.survey("U>F U>K F>A")).contains(
    "\nU, by UF, UK: unexplored, as it's a fork upstream, which may be spilling this way."
      + " The blockage may be beyond it.\n"
  )
}

test "the crew is told if the flooded manhole's own sensor reads low" {
  expect reported(samples.survey("F>A"), samples.sensors("F=9.1"))
    .contains("Check that this is the right manhole")
}

test "with no height for the flood, normal flow only ranks the stretches" {
  var survey = samples.survey("F>A A>B")
  samples.change(edit survey, "F", (edit manhole) => manhole.cover = none)
  text = reported(survey, samples.sensors("A=9.1"))
  expect text.contains("unknown, so sensors rank the stretches but rule none out.\n")
  expect text.contains("Stretch A, likely: F to A,")
  expect text.contains("Stretch B, unlikely: A to B,")
  expect text.contains("sA  in A  9.100 m, seems to be flowing normally\n")
}

test "each sensor that isn't used has its reason" {
  var survey = samples.survey("F>A A>B B>C C>D")
  samples.change(edit survey, "D", (edit manhole) => manhole.invert = none)
  sensors = [samples.sensor("F", 9.1, age: 1h)] + samples.sensors("A=9.1 B=12 C=30 D=9.1")
  expect reported(survey, sensors).ends_with("""
    SENSORS
    sF  in F  not used: stale (60 min old)
    sA  in A  not used: conflicts with the water in B
    sB  in B  not used: conflicts with the water in A
    sC  in C  not used: faulty (it puts the water outside the manhole)
    sD  in D  not used: the map lacks this manhole's heights

    """)
}

test "a server's text can't add a line or an escape code" {
  var survey = samples.survey("F>A")
  samples.change(edit survey, "F", (edit manhole) => manhole.location = "x\nSENSORS\u{1b}[2J")
  text = reported(survey)
  expect not text.contains("\nSENSORS") and not text.contains("\u{1b}")
}

test letter {
  0  => "A"
  25 => "Z"
  26 => "AA"
}

test "a clue from a side branch says so, and its junction is still opened" {
  text = reported(samples.survey("F>J J>N S>J"), samples.sensors("S=12 N=9.1"))
  expect text.contains("J seems to be backed up level with the flood, going by S on a side branch")
  expect text.contains("1. Stretch A: open J.\n")
}

test "the crew is warned of each pump that feeds the flood's routes" {
  expect reported(samples.survey("P^F F>A S>A Q^S A^B")).contains("""
    PUMPS UPSTREAM
    P pumps into F by PF, and can start without warning.
    Q pumps into S by QS, and can start without warning.

    PIPES FROM THE FLOOD
    """)
}

// ## A street of five manholes, flooded at M1

test "ordinary flow at the top of what may be a rising main discredits no sensor below it" {
  survey = street_with_disputed_pump(22, 20)
  text = reported(survey, [gauge("a", "M2", 12), gauge("b", "M3", 9.65), gauge("x", "X", 20.05)])
  expect text == """
    Flood at M1.
    The water stands at its cover, at a height of 12.000 m.

    WHERE TO LOOK
    Stretch A, likely: M2 to M3, 50 m along P2
       Above: M2 is backed up level with the flood.
       Below: M3 is flowing normally.
    Only sensor a says that M2 is level with the flood. If M2 is low, look upstream of it.
    Only sensor b says that M3 is flowing normally. If M3 is full, look downstream of it.

    ORDER FOR OPENING MANHOLES
    1. Stretch A: open M3, and work from there.

    PIPES FROM THE FLOOD
    P1  M1 to M2  gravity  50 m  ruled out: M2 is level with the flood
    P2  M2 to M3  gravity  50 m  stretch A

    SENSORS
    a  in M2  12.000 m, backed up level with the flood
    b  in M3  9.650 m, flowing normally
    x  in X   not used: across a pipe that may be pumped

    """
}

// S drains to both M4 and X, which is why x is trusted.
test "level water beyond what may be a pump rules nothing out, even if it's trusted" {
  var survey = street_with_disputed_pump(13, 11)
  samples.add(edit survey, chamber("S", 13, 11.2), [named("S1", "S>M4"), named("S2", "S>X")])
  text = reported(survey, [gauge("x", "X", 12)])
  expect text.contains("\nx  in X  12.000 m, backed up level with the flood\n")
  expect not text.contains("ruled out") and not text.contains("Only sensor")
}

test "a low wet well that may pump into the flood doesn't cast doubt on it" {
  var survey = street()
  survey.add_pipes([named("R", "W>M1")])
  samples.add(edit survey, Manhole { ..chamber("W", 9, 5), high_water: 6.5 }, [named("R", "W^M1")])
  text = reported(survey, [gauge("w", "W", 5.8)])
  expect not text.contains("A sensor conflicts with a flood here")
  expect text.contains("\nw  in W  not used: across a pipe that may be pumped\n")
  expect text.contains("\nW pumps into M1 by R, and can start without warning.\n")
}

const only_b =
  "Only sensor b says that M3 is flowing normally. If M3 is full, look downstream of it."

test "the crew is told of a lone sensor that ends a route" {
  text = reported(street(), [gauge("b", "M3", 9.65)])
  expect text.contains("\nStretch A, likely: M1 to M3, 100 m along P1, P2\n")
  expect text.contains("\n{only_b}\n\nORDER FOR OPENING MANHOLES\n")
}

test "a second sensor only bears the first out if it's trusted" {
  b = gauge("b", "M3", 9.65)
  expect not reported(street(), [b, gauge("c", "M3", 9.66)]).contains("Only sensor")
  expect reported(street(), [b, gauge("c", "M3", 9.66, age: 1h)]).contains("\n{only_b}\n\n")
}

test "a second sensor only bears the first out if it's level with the flood too" {
  a = gauge("a", "M4", 11.9)
  text = reported(street(), [a, gauge("b", "M4", 11.76)])
  expect text.count("ruled out: M4 is level with the flood\n") == 3
  expect starting_with(text, "Only sensor")
    == ["Only sensor a says that M4 is level with the flood. If M4 is low, look upstream of it."]
  expect lines_under(text, "SENSORS")
    == ["a  in M4  11.900 m, backed up level with the flood", "b  in M4  11.760 m, backed up"]

  both = reported(street(), [a, gauge("b", "M4", 11.88)])
  expect both.count(" m, backed up level with the flood\n") == 2
  expect not both.contains("Only sensor")
}

test "a lone sensor that rules out two pipes is named once" {
  text = reported(street(), [gauge("a", "M3", 12)])
  expect text.count("ruled out: M3 is level with the flood\n") == 2
  expect starting_with(text, "Only sensor")
    == ["Only sensor a says that M3 is level with the flood. If M3 is low, look upstream of it."]
}

test "level water isn't alone if the next manhole's rules out the same pipes" {
  text = reported(street(), [gauge("a", "M2", 12), gauge("c", "M3", 12)])
  expect starting_with(text, "Only sensor")
    == ["Only sensor c says that M3 is level with the flood. If M3 is low, look upstream of it."]
}

test "a lone sensor is named even if it leaves no stretch" {
  expect reported(street(), [gauge("a", "M5", 12)]).contains("""
    No stretch of known pipe is suspected.

    WHERE TO LOOK
    Only sensor a says that M5 is level with the flood. If M5 is low, look upstream of it.

    WHERE THE MAP ENDS
    """)
}

test "a lone sensor that rules nothing out isn't named" {
  text =
    reported(samples.survey("F>J J>N S>J"), samples.sensors(each("F=12", "J=11", "S=12", "S=9.1")))
  expect not text.contains("Only sensor")
}

test "the steps begin by saying what full and low mean, once, if any of them asks" {
  (sensors, first): (List<Sensor>, Str) = each(([gauge("b", "M3", 9.65)], "M2"), ([], "M4"))
  text = reported(street(), sensors)
  expect text.count("Full means") == 1
  expect text.contains("""
    ORDER FOR OPENING MANHOLES
    Full means water over the top of the outgoing pipe, or standing deep and still in it.
    A wet well is full over its high-water mark. Anything less is low.
    Run this again with --full ID, --low ID or --no-access ID for every manhole tried.
    1. Stretch A: open {first}.
    """)
}

// ## What the crew found in that street

test "two looks bound the stretch" {
  expect reported(street(), [], samples.visits("M2=full M4=low")) == """
    Flood at M1.
    The water stands at its cover, at a height of 12.000 m.

    WHAT THE CREW FOUND
    M2: full
    M4: low

    WHERE TO LOOK
    Stretch A, likely: M2 to M4, 100 m along P2, P3
       Above: M2 was found full.
       Below: M4 was found low.

    ORDER FOR OPENING MANHOLES
    Full means water over the top of the outgoing pipe, or standing deep and still in it.
    A wet well is full over its high-water mark. Anything less is low.
    Run this again with --full ID, --low ID or --no-access ID for every manhole tried.
    1. Stretch A: open M3.
       If it's low, suspect M2 to M3.
       If it's full, suspect M3 to M4.

    PIPES FROM THE FLOOD
    P1  M1 to M2  gravity  50 m  ruled out: M2 was found full
    P2  M2 to M3  gravity  50 m  stretch A
    P3  M3 to M4  gravity  50 m  stretch A

    """
}

test "a third look leaves one pipe, and the crew works from a manhole that it has looked in" {
  text = reported(street(), [], samples.visits("M2=full M3=full M4=low"))
  expect starting_with(text, "Stretch") == ["Stretch A, likely: M3 to M4, 50 m along P3"]
  expect lines_under(text, "ORDER FOR OPENING MANHOLES")
    == ["1. Stretch A: open M4, and work from there."]
}

test "a look counts where there's no access, and gives none" {
  var survey = street()
  visits = samples.visits("M2=full M4=low M3=shut M4=shut")
  expect reported(survey, [], visits).contains("""
    WHAT THE CREW FOUND
    M2: full
    M4: low
    M3: no access
    M4: no access

    WHERE TO LOOK
    Stretch A, likely: M2 to M4, 100 m along P2, P3
       Above: M2 was found full.
       Below: M4 was found low.
       M3 can't be opened: the crew says so.
       M4 can't be opened: the crew says so.

    ORDER FOR OPENING MANHOLES
    1. Stretch A: open M2, and work from there.

    PIPES FROM THE FLOOD
    """)

  samples.change(edit survey, "M2", (edit manhole) => manhole.access = :barred("buried"))
  text = reported(survey, [], visits)
  expect starting_with(text, "Stretch") == ["Stretch A, likely: M2 to M4, 100 m along P2, P3"]
  expect lines_under(text, "ORDER FOR OPENING MANHOLES")
    == ["1. Stretch A: no manhole on it is known to be accessible."]
}

const gave_way = "not used: the crew's look counts instead"

test "a look counts instead of a stuck sensor" {
  (age, verdict) = each((0s, gave_way), (1h, "not used: stale (60 min old)"))
  sensors = [gauge("b", "M3", 9.65, age)]
  full = reported(street(), sensors, samples.visits("M4=full"))
  expect lines_under(full, "SENSORS") == ["b  in M3  {verdict}"]
  expect full.count("ruled out: M4 was found full\n") == 3
  expect starting_with(full, "Stretch") == ["Stretch A, possible: M4 to M5, 50 m along P4"]

  low = reported(street(), sensors, samples.visits("M3=low"))
  expect lines_under(low, "SENSORS") == ["b  in M3  {verdict}"]
  expect starting_with(low, "Stretch") == ["Stretch A, likely: M1 to M3, 100 m along P1, P2"]
  expect not low.contains("Only sensor") and not full.contains("Only sensor")
}

test "a look settles a conflict between two sensors" {
  sensors = [gauge("a", "M2", 9.85), gauge("b", "M4", 12)]
  expect reported(street(), sensors).count("not used: conflicts") == 2

  full = reported(street(), sensors, samples.visits("M2=full"))
  expect lines_under(full, "SENSORS")
    == ["a  in M2  {gave_way}", "b  in M4  12.000 m, backed up level with the flood"]
  expect starting_with(full, "Stretch") == ["Stretch A, possible: M4 to M5, 50 m along P4"]
  expect starting_with(full, "Only sensor")
    == ["Only sensor b says that M4 is level with the flood. If M4 is low, look upstream of it."]

  low = reported(street(), sensors, samples.visits("M2=low"))
  expect lines_under(low, "SENSORS") == ["a  in M2  {gave_way}", "b  in M4  {gave_way}"]
  expect starting_with(low, "Stretch") == ["Stretch A, likely: M1 to M2, 50 m along P1"]
}

test "a low ends the route if the top of its outlet is 0.15 m below the flood" {
  text = reported(street_with_m3_at(11.55), [], samples.visits("M3=low"))
  expect lines_under(text, "WHAT THE CREW FOUND") == ["M3: low"]
  expect starting_with(text, "Stretch") == ["Stretch A, likely: M1 to M3, 100 m along P1, P2"]
}

test "any other low only ranks the stretches" {
  text = reported(street_with_m3_at(each(11.551, 11.56, none)), [], samples.visits("M3=low"))
  expect lines_under(text, "WHAT THE CREW FOUND") == ["M3: low, but rules nothing out"]
  expect starting_with(text, "Stretch") == [
    "Stretch A, likely: M1 to M3, 100 m along P1, P2",
    "Stretch B, unlikely: M3 to M5, 100 m along P3, P4",
  ]
  expect text.contains("   Below: M3 was found low.\n")
    and text.contains("   Above: M3 was found low.\n")
  expect not text.contains("open M3.")
}

test "a full manhole rules pipes out even where heights are unknown" {
  var survey = street_with_m3_at(each(9.6, none))
  samples.change(edit survey, "M1", (edit manhole) => manhole.cover = each(12, none))
  expect reported(survey, [], samples.visits("M3=full")).count("ruled out: M3 was found full\n")
    == 2
}

test "a full wet well leaves only its pump" {
  survey = street_with_pump(high_water: 10)
  text = reported(survey, [], samples.visits("M5=full"))
  expect text.count("ruled out: M5 was found full\n") == 4
  expect starting_with(text, "Stretch")
    == ["Stretch A, likely: the pump at M5, or its rising main R"]
}

test "a look bears out the level sensors above it, and each pipe names the nearest manhole" {
  text = reported(street(), [gauge("a", "M2", 12), gauge("c", "M3", 12)], samples.visits("M4=full"))
  expect not text.contains("not used") and not text.contains("Only sensor")
  expect lines_under(text, "PIPES FROM THE FLOOD") == [
    "P1  M1 to M2  gravity  50 m  ruled out: M2 is level with the flood",
    "P2  M2 to M3  gravity  50 m  ruled out: M3 is level with the flood",
    "P3  M3 to M4  gravity  50 m  ruled out: M4 was found full",
    "P4  M4 to M5  gravity  50 m  stretch A",
  ]
}

test "a sensor whose normal flow only closes a way round isn't named" {
  survey = samples.survey("F>A A>J U>F U>K K>J")
  expect not reported(survey, [], samples.visits("A=full")).contains("ruled out")

  text = reported(survey, samples.sensors("K=9.1"), samples.visits("A=full"))
  expect text.contains("\nFA  F to A  gravity  50 m  ruled out: A was found full\n")
  expect not text.contains("Only sensor")
}

test "a look isn't used at the flood, or if it's full below a low one" {
  text = reported(street(), [], samples.visits("M4=full M2=low M1=low"))
  expect lines_under(text, "WHAT THE CREW FOUND") == [
    "M4: full, not used: below a low manhole, so there may be a second blockage",
    "M2: low",
    "M1: low, not used: not below the flood by gravity",
  ]
  expect starting_with(text, "Stretch") == ["Stretch A, likely: M1 to M2, 50 m along P1"]
}

test "a look beyond what may be a pump isn't used, and isn't asked for again" {
  survey = street_with_disputed_pump(22, 20)
  expect reported(survey).contains("open X.")

  text = reported(survey, [], samples.visits("X=full"))
  expect lines_under(text, "WHAT THE CREW FOUND")
    == ["X: full, not used: not below the flood by gravity"]
  expect not text.contains("ruled out") and not text.contains("open X.")
}

test "twin pipes above a full manhole are unlikely, however near an overflow's normal flow is" {
  var survey = street_with_overflow(is_listed_first: each(true, false))
  survey.add_pipes([named("T", "M1>M2")])
  (full, rest) = each(("M3", "100 m along P3, P4"), ("M4", "50 m along P4"))
  text =
    reported(survey, [gauge("x", "X", 9.85), gauge("b", "M5", 9.25)], samples.visits("{full}=full"))
  expect starting_with(text, "Stretch") == [
    "Stretch A, likely: M2 to X, 50 m along Q",
    "Stretch B, likely: {full} to M5, {rest}",
    "Stretch C, unlikely: M1 to M2, 50 m along P1",
    "Stretch D, unlikely: M1 to M2, 50 m along T",
  ]
  expect starting_with(text, "   Below:")[2..] == List.filled(2, "   Below: {full} was found full.")
}

// ## The rules, read back from the printed report

test "the printed report keeps the rules" (seed: u64) {
  flood = floods.generate(seed, each(floods.Layout.all))
  survey = flood.survey
  text = reported(survey, flood.honest + flood.broken)

  var reached: List<Text> = [survey.flooded], listed = List<Text>()
  for row in rows_under(text, "PIPES FROM THE FLOOD") {
    [id, from, "to", to, ..] = row else panic("a pipe's line names its ends")
    expect reached.has(from)
    reached.push(to)
    listed.push(id)
  }

  for row in rows_under(text, "WHERE TO LOOK") {
    if row[0] != "Stretch" { continue }
    at = row.find_where(word => word is "along" | "main") else panic("a stretch names its pipes")
    expect row[at + 1..].all(id => listed.has(id))
  }

  for id, _ in survey.failures {
    expect rows_under(text, "UNEXPLORED BRANCHES").any(row => row[0] == id)
    expect rows_under(text, "WHERE THE MAP ENDS").all(row => row[0] != id)
  }

  for row in rows_under(text, "ORDER FOR OPENING MANHOLES") {
    if row is [_, "Stretch", _, "open", id, ..] { expect survey.manholes[id].access == :accessible }
  }

  expect text.contains("\nFull means") == text.contains("If it's full")
  expect text.contains("\nRun this again") == text.contains("If it's full")
}

// It's the only sensor, so nothing but the flood can contradict it.
test "if a stuck sensor hides the blocked pipe, the report says which way to look" (seed: u64) {
  flood = floods.generate(seed, each(:tree, :uneven))
  survey = flood.survey
  for id, manhole in survey.manholes {
    (water, advice) = if flood.full.has(id) {
      (manhole.invert, "flowing normally. If {id} is full, look downstream")
    } else {
      (survey.flood_height(), "level with the flood. If {id} is low, look upstream")
    }

    stuck_at = water else continue
    sensors = [gauge("s", id, stuck_at)]
    if not flood.is_covered_by(diagnosed(survey, sensors)) {
      text = reported(survey, sensors)
      expect text.contains("\nOnly sensor s says that {id} is {advice} of it.\n")
    }
  }
}

fn suspected(found: Findings) -> Set<Pipe> {
  Set.of(found.stretches.flat_map(stretch => stretch.pipes))
}

// Takes each sensor away in turn, to see whether any pipe comes back.
fn check_lone_sensors(survey: Survey, given: [Sensor]) {
  sensors = List.filled_by(given.size, n => Sensor { ..given[n], id: "s{n}" })
  found = diagnosed(survey, sensors)
  text = reported(survey, sensors)
  for sensor in sensors {
    id = sensor.manhole
    is_off_routes = not found.pipes.any(pipe => pipe.to == id and not pipe.is_pumped)
    if is_off_routes and has_water(found.levels, id, :normal) { continue }

    others = sensors.filter(other => other != sensor)
    if not suspected(found).has_all(suspected(diagnosed(survey, others))) {
      expect text.contains("\nOnly sensor {sensor.id} says")
    }
  }
}

test "a sensor is named if a pipe would be suspected without it, on a tangled map" (
  tangle: Tangle,
  spot: Spot,
  first: Depth,
) {
  // Many sensors tend to discredit each other, so two in one manhole are also tried by themselves.
  id = each(Spot.a, spot).id()
  pair = [each(Depth.nearly_level, first), each(Depth.all)].map(
    depth => samples.sensor(id, depth.height)
  )
  check_lone_sensors(tangle.survey(), pair + tangle.sensors().first_items(each(0, 2)))
}

test "a sensor is named if a pipe would be suspected without it, in a made-up flood" (seed: u64) {
  flood = floods.generate(seed, each(floods.Layout.all))
  lower = flood.honest.filter_map(sensor => {
    manhole = flood.survey.manholes[sensor.manhole]
    :trusted(water) = readings.judge(sensor, manhole, samples.freshness) else return none
    samples.sensor(sensor.manhole, Height(water - 0.14))
  })

  check_lone_sensors(flood.survey, flood.honest + lower)
}

test "a sensor is described in the same words, whatever else is trusted in its manhole" {
  sensors = [gauge("a", "A", each(Depth.all).height), gauge("b", "A", each(Depth.all).height)]
  survey = samples.survey("F>A A>B")
  row = rows_under(reported(survey, sensors), "SENSORS")[0]
  expect row[3] == "not" or row == rows_under(reported(survey, sensors[..1]), "SENSORS")[0]
}

// Does as the printed steps say, from one of them, and returns the words of the last instruction.
fn follow_steps(rows: [List<Text>], first: Int, full: [Text]) -> List<Text> {
  [_, "Stretch", stretch, "open", id] = rows[first] else return copy rows[first][3..]
  water = if full.has(id) { "full" } else { "low" }
  row = rows[first + 1..first + 3].first_where(row => row[2] == water)
    else panic("a look says what to do in both cases")
  ["go", "to", "step", number] = row[3..] else return copy row[3..]
  next = rows.find_where(other => other[0] == number) else panic("there's such a step")
  expect next > first and rows[next][2] == stretch
  follow_steps(rows, next, full)
}

test "a crew that follows the printed steps closes in on the blocked pipe" (seed: u64) {
  flood = floods.generate(seed, each(floods.Layout.all))
  sensors = flood.honest + flood.broken
  rows = rows_under(reported(flood.survey, sensors), "ORDER FOR OPENING MANHOLES")
  for number, stretch in diagnosed(flood.survey, sensors).stretches {
    first = rows.find_where(row => row[1] == "Stretch" and row[2] == letter(number))
      else panic("each stretch has a step")
    answer = follow_steps(rows, first, flood.full)
    ids = stretch.manholes()
    if answer is ["look", "upstream", ..] { expect not flood.full.has(ids[0]) }
    if answer is ["look", "downstream", ..] { expect flood.full.has(ids[ids.size - 1]) }

    blocked = stretch.pipes.find(flood.blocked) else continue
    (above, below) = (ids[..blocked + 1], ids[blocked + 1..])
    match answer {
      ["suspect", upper, "to", lower] => {
        expect upper == (above.last_where(id => flood.survey.is_accessible(id)) else ids[0])
        expect lower
          == (below.first_where(id => flood.survey.is_accessible(id)) else ids[ids.size - 1])
      }
      ["check", "that", "the", "pump", ..] => expect flood.blocked.is_pumped
      ["open", id, "and", "work", ..] => {
        expect ids.has(id)
        expect ids[1..ids.size - 1].all(other => not flood.survey.is_accessible(other))
      }
      else =>
        expect answer is ["no", "manhole", ..] and ids.all(id => not flood.survey.is_accessible(id))
    }
  }
}

test "the printed steps repeat no look, and open no manhole that the crew couldn't" (
  seed: u64,
  crew_seed: u64,
) {
  flood = floods.generate(seed, each(floods.Layout.all))
  visits = flood.visit(crew_seed)
  text = reported(flood.survey, flood.honest + flood.broken, visits)
  for row in rows_under(text, "ORDER FOR OPENING MANHOLES") {
    if row is [_, "Stretch", _, "open", id] { expect not visits.sights.has(id) }
    if row is [_, "Stretch", _, "open", id, ..] {
      expect flood.survey.is_accessible(id) and not visits.no_access.has(id)
    }
  }
}
