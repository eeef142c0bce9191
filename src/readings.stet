// Turns one sensor's reading into a height above the map's datum, or says why it can't be used.
import ./sewer { Height, Manhole, Metres }

// Two heights that are this close count as level. It allows for the errors of sensors and surveys.
pub const tolerance: Metres = 0.15

// How far a sensor's clock may run ahead of ours.
const clock_allowance = 2m

// What a sensor measures its distance to the water from.
pub type Reference = above_invert | below_cover | above_datum

pub data Reading { taken: Moment, distance: Height, reference: Reference }

pub type Status = working(Reading) | faulty(reason: Text)

pub data Sensor { id: Text, manhole: Text, status: Status }

pub data Freshness { now: Moment, max_age: Duration }

pub type Distrust =
  | faulty(reason: Text)
  | stale(age: Duration)
  | unsurveyed
  | overruled_by_look
  | across_pump
  | contradicted(manhole: Text)

pub type Verdict = trusted(Height) | set_aside(Distrust)

pub data Checked { sensor: Sensor, verdict: Verdict }

// Whether the sensor is neither stale nor faulty, going by what its server says. A height can be
// below the datum, but no depth or drop is less than nothing.
pub spec fn is_sound(sensor: Sensor, freshness: Freshness) -> Bool {
  sensor.status is :working(reading)
    and (reading.distance >= 0 or reading.reference is :above_datum)
    and freshness.now - reading.taken <= freshness.max_age
    and reading.taken - freshness.now <= 2m
}

// Whether the sensor puts the water at this height, and that's inside its manhole.
pub spec fn reads(sensor: Sensor, manhole: Manhole, height: Height) -> Bool {
  sensor.status is :working(reading)
    and manhole.invert is some(invert)
    and manhole.cover is some(cover)
    and invert - 0.15 <= height <= cover + 0.15
    and match reading.reference {
      :above_invert => reading.distance == height - invert
      :below_cover => reading.distance == cover - height
      :above_datum => reading.distance == height
    }
}

pub fn judge(sensor: Sensor, manhole: Manhole, freshness: Freshness) -> Verdict {
  claim every height: Height {
    (result == :trusted(height)) == (is_sound(sensor, freshness) and reads(sensor, manhole, height))
  }

  reading = match sensor.status {
    :working(reading) => reading
    :faulty(reason) => return :set_aside(:faulty(reason))
  }

  age = freshness.now - reading.taken
  if age > freshness.max_age { return :set_aside(:stale(age)) }
  if reading.taken - freshness.now > clock_allowance {
    return :set_aside(:faulty("its reading is dated in the future"))
  }

  if reading.distance < 0 and reading.reference is not :above_datum {
    return :set_aside(:faulty("it reads less than nothing"))
  }

  convert(reading, manhole)
}

fn convert(reading: Reading, manhole: Manhole) -> Verdict {
  (some(invert), some(cover)) = (manhole.invert, manhole.cover) else return :set_aside(:unsurveyed)
  metres: Metres = match reading.reference {
    :above_invert => invert + reading.distance
    :below_cover => cover - reading.distance
    :above_datum => reading.distance
  }

  if Height.of(metres) is some(height) and invert - tolerance <= height <= cover + tolerance {
    :trusted(height)
  } else {
    :set_aside(:faulty("it puts the water outside the manhole"))
  }
}
