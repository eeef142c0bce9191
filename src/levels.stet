// What the trusted heights say about the water in each manhole.
import ./readings { Checked, tolerance }
import ./sewer { Height, Metres, Survey }

// Water has to be this deep to count as level with the flood. A sewer whose channel lies near the
// flood's height has its ordinary flow there too, and the map may not say how big that sewer is.
const min_flood_depth: Metres = 0.6

pub type Water =
  | normal            // It flows freely, lower than the flood.
  | seemingly_normal  // It isn't full, but the flood isn't known to be high enough to fill it.
  | at_flood_height   // It's backed up, and level with the flood.
  | backed_up         // It's backed up, but isn't known to be level with the flood.
  | inconclusive

pub type Source = sensor(Height) | look

pub data Level { source: Source, water: Water }

// By the manhole's id. A manhole with no trusted sensor and no used look has no entry.
pub type Levels = Map<Text, Level>

pub fn has_water(levels: Levels, id: Str, water: Water) -> Bool {
  levels.get(id) is some(level) and level.water == water
}

pub fn is_from_look(levels: Levels, id: Str) -> Bool { levels.get(id)?.source == :look }

// Whether water at this height is under a wet well's high-water mark, or else under the top of each
// of the manhole's outlets. With no outlet, it goes by the inlets.
spec fn flows_freely(survey: Survey, id: Str, height: Metres) -> Bool {
  manhole = survey.manholes.get(id) else return false
  if any pipe in survey.outlets(id) { pipe.is_pumped } {
    return manhole.high_water is some(mark) and height < mark
  }

  pipes = if survey.outlets(id).is_empty() { survey.inlets(id) } else { survey.outlets(id) }
  not pipes.is_empty() and manhole.invert is some(invert) and every pipe in pipes {
    pipe.diameter is some(diameter) and height < invert + diameter
  }
}

spec fn flooded_cover(survey: Survey) -> Height? { survey.manholes.get(survey.flooded)?.cover }

pub spec fn is_normal(survey: Survey, id: Str, height: Height) -> Bool {
  flows_freely(survey, id, height)
    and flooded_cover(survey) is some(flood)
    and height < flood - 0.15
}

pub spec fn is_level_with_flood(survey: Survey, id: Str, height: Height) -> Bool {
  not flows_freely(survey, id, height - 0.15)
    and survey.manholes.get(id)?.invert is some(invert)
    and height - invert >= 0.6
    and flooded_cover(survey) is some(flood)
    and flood - 0.15 <= height <= flood + 0.15
}

// Whether the map says where this manhole stops flowing freely, and that's 0.15 m under the flood.
pub spec fn lies_under_flood(survey: Survey, id: Str) -> Bool {
  any height: Metres { flows_freely(survey, id, height) }
    and flooded_cover(survey) is some(flood)
    and not flows_freely(survey, id, flood - 0.15)
}

// Whether a trusted sensor in this manhole reads this height, and none reads higher.
pub spec fn is_highest(sensors: [Checked], id: Str, height: Height) -> Bool {
  any checked in sensors {
    checked.sensor.manhole == id and checked.verdict == :trusted(height)
  }
    and every checked in sensors {
      if checked.sensor.manhole == id and checked.verdict is :trusted(other) { other <= height }
    }
}

spec fn is_labelled_rightly(survey: Survey, id: Str, height: Height, water: Water) -> Bool {
  (water is :normal) == is_normal(survey, id, height)
    and (water is :at_flood_height) == is_level_with_flood(survey, id, height)
}

// Where a manhole has several trusted sensors, the highest counts.
pub fn measure(survey: Survey, sensors: [Checked]) -> Levels {
  claim every id, level in result {
    level.source is :sensor(height)
      and is_highest(sensors, id, height)
      and is_labelled_rightly(survey, id, height, level.water)
  }

  claim every checked in sensors {
    if checked.verdict is :trusted(_) { result.has(checked.sensor.manhole) }
  }

  var levels = Map<Text, Level>()
  for checked in sensors {
    :trusted(height) = checked.verdict else continue
    id = checked.sensor.manhole
    if levels.get(id)?.source is some(:sensor(highest)) and highest >= height { continue }
    levels[id] = Level { source: :sensor(height), water: water_in(survey, id, height) }
  }

  levels
}

pub fn water_in(survey: Survey, id: Str, height: Height) -> Water {
  claim is_labelled_rightly(survey, id, height, result)

  invert = survey.manholes[id].invert
  is_deep = invert is some(bottom) and height - bottom >= min_flood_depth
  classify(height, is_deep, normal_limit(survey, id), survey.flood_height())
}

// Whether the map shows that this manhole would be full if the flood stood in it.
pub fn flood_would_fill(survey: Survey, id: Str) -> Bool {
  claim result == lies_under_flood(survey, id)

  normal_limit(survey, id) is some(top)
    and survey.flood_height() is some(flood)
    and top <= flood - tolerance
}

// The height at which a manhole stops flowing freely.
fn normal_limit(survey: Survey, id: Str) -> Metres? {
  claim every height: Metres {
    (result is some(top) and height < top) == flows_freely(survey, id, height)
  }

  manhole = survey.manholes[id]
  outlets = survey.outlets(id)
  if outlets.any(pipe => pipe.is_pumped) { return try manhole.high_water }

  pipes = if outlets.is_empty() { survey.inlets(id) } else { outlets }
  if pipes.any(pipe => pipe.diameter is none) { return none }
  (try manhole.invert) + (try pipes.filter_map(pipe => pipe.diameter).min())
}

fn classify(height: Height, is_deep: Bool, limit: Metres?, flood_height: Height?) -> Water {
  claim if result is :normal { limit is some(top) and height < top }
  claim if result is :at_flood_height {
    flood_height is some(flood) and flood - 0.15 <= height <= flood + 0.15
  }

  if limit is some(top) and height < top {
    flood = flood_height else return :seemingly_normal

    // The flood can't rise into a pipe that lies higher, so that would be low whatever is blocked.
    return if height >= flood - tolerance { :inconclusive } else { :normal }
  }

  // The sensor may be reading high, so this could still be free flow.
  if limit is some(top) and height - tolerance < top { return :inconclusive }

  is_level = flood_height is some(flood) and (height - flood).abs() <= tolerance
  if is_level and is_deep { return :at_flood_height }
  if limit is none { :inconclusive } else { :backed_up }
}
