// A street of manholes that's flooded at M1, for the tests of the report and of the whole command.
import ./readings { Sensor }
import ./samples
import ./sewer { Height, Manhole, Metres, Pipe, Survey }

pub fn chamber(id: Str, cover: Height, invert: Height) -> Manhole {
  Manhole { ..samples.manhole(id), cover, invert }
}

pub fn outfall(id: Str, cover: Height, invert: Height) -> Manhole {
  Manhole { ..chamber(id, cover, invert), is_outfall: true }
}

pub fn named(id: Str, sketch: Str) -> Pipe { Pipe { ..samples.pipe(sketch), id } }

pub fn gauge(id: Str, at: Str, water: Height, age: Duration = 0s) -> Sensor {
  Sensor { ..samples.sensor(at, water, age), id }
}

// P1 joins M1 to M2, and so on. M1's channel is at 10 m, and each one after is 0.2 m lower.
pub fn street(size: Int = 5, listed_first: [Pipe] = []) -> Survey {
  var survey = Survey.new("M1")
  samples.add(edit survey, chamber("M1", 12, 10), listed_first)
  for n in 1..size {
    invert = Height(Metres.units(10_000 - 200 * n))
    samples.add(edit survey, chamber("M{n + 1}", 12.5, invert), [named("P{n}", "M{n}>M{n + 1}")])
  }

  survey
}

// Q runs from M2 to the outfall X.
pub fn street_with_overflow(is_listed_first: Bool = false) -> Survey {
  overflow = named("Q", "M2>X")
  var survey = if is_listed_first { street(listed_first: [overflow]) } else { street() }
  samples.add(edit survey, outfall("X", 12.5, 9.8), [overflow])
  survey
}

// M5 calls R gravity, and X calls it pumped. The outfall Y lies 0.2 m under X.
pub fn street_with_disputed_pump(cover: Height, invert: Height) -> Survey {
  var survey = street()
  samples.add(edit survey, Manhole { ..survey.manholes["M5"], high_water: 10 }, [
    named("R", "M5>X"),
  ])
  samples.add(edit survey, chamber("X", cover, invert), [named("R", "M5^X")])
  samples.add(edit survey, outfall("Y", cover, Height(invert - 0.2)), [named("Q", "X>Y")])
  survey
}

pub fn street_with_m3_at(invert: Height?) -> Survey {
  var survey = street()
  samples.change(edit survey, "M3", (edit manhole) => manhole.invert = invert)
  survey
}

// M5 is a wet well, and its pump R leads to X, which isn't on the map.
pub fn street_with_pump(high_water: Height) -> Survey {
  var survey = street()
  samples.add(edit survey, Manhole { ..survey.manholes["M5"], high_water }, [named("R", "M5^X")])
  survey
}
