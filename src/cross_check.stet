// Catches sensors that are wrong but don't say so. Water runs downhill, so without a pump it can't
// stand higher in one manhole than in another that drains into it.
part proofs/cross_check

import graph
import ./crew { Looks, Seen }
import ./levels { is_level_with_flood, is_normal }
import ./readings { Checked, Freshness, Sensor, Verdict, is_sound, reads, tolerance }
import ./sewer { Height, Pipe, Survey }

// `manhole` is where the height was read. With a `junction`, it's taken to be the height there.
data WaterMark { manhole: Text, height: Height, junction: Text? = none }

fn WaterMark.place(self) -> Text { @junction else @manhole }

// Whether each trusted sensor is neither stale nor faulty, and has the height that it read.
pub spec fn trusts_only_sound(all: [Checked], survey: Survey, freshness: Freshness) -> Bool {
  every checked in all {
    if checked.verdict is :trusted(height) {
      is_sound(checked.sensor, freshness)
        and survey.manholes.get(checked.sensor.manhole) is some(manhole)
        and reads(checked.sensor, manhole, height)
    }
  }
}

// Whether these manholes leave out the flooded one, and some end calls each pipe that enters or
// leaves them pumped.
spec fn is_beyond_pumps(district: [Text], survey: Survey) -> Bool {
  not district.has(survey.flooded) and every id: Text {
    district.has(id)
      or (every pipe in survey.outlets(id) {
        not district.has(pipe.to) or survey.is_called_pumped(pipe)
      }
        and every pipe in survey.inlets(id) {
          not district.has(pipe.from) or survey.is_called_pumped(pipe)
        })
  }
}

pub spec fn trusts_none_beyond_pumps(all: [Checked], survey: Survey) -> Bool {
  every district: List<Text> {
    if is_beyond_pumps(district, survey) {
      every checked in all {
        if checked.verdict is :trusted(_) { not district.has(checked.sensor.manhole) }
      }
    }
  }
}

// Whether this reading shares its manhole with no used look, and is neither normal flow above a
// full one nor level water below a low one.
spec fn leaves_looks_alone(id: Str, height: Height, survey: Survey, looks: Looks) -> Bool {
  looks.get(id) is none | some(:unused(_))
    and every way: List<Pipe>, lower: Text {
      if survey.drains_along(way, id, lower) and looks.get(lower) == :full {
        not is_normal(survey, id, height)
      }
    }
    and every way: List<Pipe>, upper: Text {
      if survey.drains_along(way, upper, id) and looks.get(upper) is some(:firm_low | :weak_low) {
        not is_level_with_flood(survey, id, height)
      }
    }
}

pub spec fn trusts_none_over_looks(all: [Checked], survey: Survey, looks: Looks) -> Bool {
  every checked in all {
    if checked.verdict is :trusted(height) {
      leaves_looks_alone(checked.sensor.manhole, height, survey, looks)
    }
  }
}

// Gives each sensor its verdict. Their manholes have to be in the survey.
pub fn check(
  survey: Survey,
  sensors: [Sensor],
  freshness: Freshness,
  looks: Looks = Map(),
) -> List<Checked> {
  claim result.size == sensors.size
  claim every i, checked in result { checked.sensor == sensors[i] }
  claim trusts_only_sound(result, survey, freshness)
  claim trusts_none_beyond_pumps(result, survey)
  claim trusts_none_over_looks(result, survey, looks)

  seen = Seen(survey, looks)
  joined = joined_by_gravity(survey)
  var all = List<Checked>()
  for sensor in sensors {
    var verdict = readings.judge(sensor, survey.manholes[sensor.manhole], freshness)
    if verdict is :trusted(height)
        and seen.overrules(sensor.manhole, levels.water_in(survey, sensor.manhole, height)) {
      verdict = :set_aside(:overruled_by_look)
    } else if verdict is :trusted(_) and not joined.has(sensor.manhole) {
      verdict = :set_aside(:across_pump)
    }

    all.push(Checked { sensor, verdict })
  }

  // These marks can discredit others, even once their own sensors have been set aside.
  var accusers = marks(all)
  if survey.flood_height() is some(height) {
    flood = WaterMark { manhole: survey.flooded, height }
    set_aside(edit all, disputes(survey, accusers, [flood]))

    // The overflow is certain, so a sensor that denies it discredits no other. One that reads too
    // high still does, since the flood may stand deep over its cover.
    starts: List<Text> = [survey.flooded]
    upstream = survey.upstream(starts)
    accusers.retain(mark => not upstream.has(mark.manhole) or height - mark.height <= tolerance)
  }

  implied = at_junctions(survey, marks(all))
  set_aside(edit all, disputes(survey, marks(all) + implied, accusers + implied))
  all
}

// The manholes that are joined to the flood, with or against the flow, and surely with no pump.
fn joined_by_gravity(survey: Survey) -> Set<Text> {
  claim every district: List<Text> {
    if is_beyond_pumps(district, survey) {
      every id in result { not district.has(id) }
    }
  } by {
    stays_out(result.keys(), result.size, district, survey)
  }

  starts: List<Text> = [survey.flooded]
  graph.reachable(starts, id => survey.surely_below(id) + survey.surely_above(id))
}

// If the flood has filled a side branch, it stands as high where that branch joins its way down.
fn at_junctions(survey: Survey, read: [WaterMark]) -> List<WaterMark> {
  starts: List<Text> = [survey.flooded]
  downstream = graph.reachable(starts, id => survey.next_below(id))
  var junctions = Map<Text, Text>()
  for junction in downstream {
    for id in survey.side_branches(downstream, junction) { junctions[id] = junction }
  }

  read.filter_map(mark => {
    if levels.water_in(survey, mark.manhole, mark.height) is not :at_flood_height { return none }
    WaterMark { ..mark, junction: try junctions.get(mark.manhole) }
  })
}

fn marks(all: [Checked]) -> List<WaterMark> {
  all.filter_map(checked => {
    :trusted(height) = checked.verdict else return none
    WaterMark { manhole: checked.sensor.manhole, height }
  })
}

// All of a manhole's sensors go together, so that a dispute can't change which of them is believed.
fn set_aside(edit all: List<Checked>, disputed: Map<Text, Text>) {
  for edit checked in all {
    if checked.verdict is :trusted(_) and disputed.get(checked.sensor.manhole) is some(other) {
      checked.verdict = :set_aside(:contradicted(other))
    }
  }
}

// Maps the manhole of each mark that an accuser contradicts to that accuser's manhole.
fn disputes(survey: Survey, questioned: [WaterMark], accusers: [WaterMark]) -> Map<Text, Text> {
  rising = accusers.sorted_by(mark => mark.height)
  lowest_above = spread(rising, id => survey.surely_below(id))
  highest_below = spread(rising.reversed(), id => survey.surely_above(id))

  var disputed = Map<Text, Text>()
  for mark in questioned {
    if highest_below.get(mark.place()) is some(high) and high.height - mark.height > tolerance {
      disputed[mark.manhole] = high.manhole
    } else if lowest_above.get(mark.place()) is some(low) and mark.height - low.height > tolerance {
      disputed[mark.manhole] = low.manhole
    }
  }

  disputed
}

// Gives each manhole the first of the marks that reaches it, counting its own.
fn spread(sources: [WaterMark], neighbours: fn(Str) -> List<Text>) -> Map<Text, WaterMark> {
  var reached = Map<Text, WaterMark>()
  for mark in sources {
    var waiting: List<Text> = [mark.place()]
    while waiting.pop() is some(id) {
      if reached.has(id) { continue }
      reached[id] = mark
      waiting.append(neighbours(id))
    }
  }

  reached
}
