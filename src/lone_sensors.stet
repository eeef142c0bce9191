// The sensors that rule pipes out with nothing else to bear them out. One that's stuck can't be
// told from a good one, so the report names each of these.
import ./findings { Findings }
import ./levels { has_water, is_level_with_flood, is_normal }
import ./readings { Checked }
import ./sewer { Survey }

// Whether normal flow in this manhole ends a listed route, or its level water is all that rules
// some pipe out.
spec fn rest_on(found: Findings, id: Str) -> Bool {
  (has_water(found.levels, id, :normal)
      and any pipe in found.pipes { not pipe.is_pumped and pipe.to == id })
    or any _, witnesses in found.ruled_out { witnesses.nearest == id and witnesses.second is none }
}

// Whether this sensor is trusted, and its own reading shows the normal flow or the level water that
// counts for its manhole.
spec fn could_rest_on(survey: Survey, found: Findings, checked: Checked) -> Bool {
  id = checked.sensor.manhole
  checked.verdict is :trusted(height)
    and ((has_water(found.levels, id, :normal) and is_normal(survey, id, height))
      or (has_water(found.levels, id, :at_flood_height)
        and is_level_with_flood(survey, id, height)))
}

spec fn telling_sensors_in(survey: Survey, found: Findings, id: Str) -> Int {
  found.sensors.count(
    checked => checked.sensor.manhole == id and could_rest_on(survey, found, checked)
  )
}

// They're in the findings' order.
pub fn find(survey: Survey, found: Findings) -> List<Checked> {
  // **Another sensor only bears one out if it would rule out the same pipes by itself.**
  claim every checked: Checked {
    result.has(checked)
      == (found.sensors.has(checked)
        and rest_on(found, checked.sensor.manhole)
        and could_rest_on(survey, found, checked)
        and telling_sensors_in(survey, found, checked.sensor.manhole) == 1)
  }

  deciding = deciding_manholes(found)
  counts = count_telling_sensors(survey, found)
  found.sensors.filter(checked => {
    id = checked.sensor.manhole
    is_telling(survey, found, checked) and deciding.has(id) and counts.get(id) == 1
  })
}

// A telling sensor shows, by its own reading, water that can rule pipes out and that counts for its
// manhole.
fn is_telling(survey: Survey, found: Findings, checked: Checked) -> Bool {
  claim result == could_rest_on(survey, found, checked)

  :trusted(height) = checked.verdict else return false
  water = levels.water_in(survey, checked.sensor.manhole, height)
  water is :normal | :at_flood_height and has_water(found.levels, checked.sensor.manhole, water)
}

fn deciding_manholes(found: Findings) -> Set<Text> {
  claim every id: Text { result.has(id) == rest_on(found, id) }

  var ids = Set<Text>()
  for _, witnesses in found.ruled_out {
    if witnesses.second is none { ids.add(witnesses.nearest) }
  }

  for pipe in found.pipes {
    if not pipe.is_pumped and has_water(found.levels, pipe.to, :normal) { ids.add(pipe.to) }
  }

  ids
}

fn count_telling_sensors(survey: Survey, found: Findings) -> Map<Text, Int> {
  claim every id: Text {
    (result.get(id) else 0) == telling_sensors_in(survey, found, id)
  }

  var counts = Map<Text, Int>()
  for checked in found.sensors {
    if is_telling(survey, found, checked) { counts.increment(checked.sensor.manhole) }
  }

  counts
}
