import ./cross_check
import ./samples
import ./sewer { Manhole, Pipe }

test classify {
  9.299, false, 9.3, 12 => :normal
  9.3, false, 9.3, 12   => :inconclusive
  9.449, false, 9.3, 12 => :inconclusive
  9.45, false, 9.3, 12  => :backed_up
  11.849, true, 9.3, 12 => :backed_up
  11.85, true, 9.3, 12  => :at_flood_height
  12.15, true, 9.3, 12  => :at_flood_height
  12.151, true, 9.3, 12 => :backed_up
  12, false, 11.7, 12   => :backed_up
  12, true, 12.2, 12    => :inconclusive
  14, false, 14.2, 12   => :inconclusive
  9.1, false, none, 12  => :inconclusive
  12, true, none, 12    => :at_flood_height
  12, false, none, 12   => :inconclusive
  9.1, false, 9.3, none => :seemingly_normal
  12, true, 9.3, none   => :backed_up
}

test "water has to be 0.6 m deep to be level with the flood" {
  (invert, water): (Height, Water) = each((11.4, :at_flood_height), (11.401, :backed_up))
  var survey = samples.survey("F>A")
  samples.change(edit survey, "A", (edit manhole) => manhole.invert = invert)
  expect water_in(survey, "A", 12) == water
}

test "a manhole is backed up from the top of its smallest outlet" {
  var survey = samples.survey("F>A A>B")
  expect normal_limit(survey, each("A", "B")) == 9.3

  samples.add(edit survey, samples.manhole("C"), [Pipe { ..samples.pipe("A>C"), diameter: 0.15 }])
  expect normal_limit(survey, "A") == 9.15

  samples.add(edit survey, samples.manhole("D"), [Pipe { ..samples.pipe("A>D"), diameter: none }])
  expect normal_limit(survey, "A") is none
}

test "a wet well goes by its high-water mark, and not by its pipes" {
  var survey = samples.survey("F>W W^A")
  expect normal_limit(survey, "W") is none

  samples.change(edit survey, "W", (edit manhole) => manhole.high_water = 10.5)
  expect normal_limit(survey, "W") == 10.5
}

test "a manhole's level is that of its highest trusted sensor" {
  survey = samples.survey("F>A A>B")
  sensors = samples.sensors(each("A=9.35 A=9.45", "A=9.45 A=9.35"))
    + [samples.sensor("A", 12, age: 1h), samples.sensor("B", 9.1, age: 1h)]
  expect measure(survey, cross_check.check(survey, sensors, samples.freshness))
    == Map.of_pairs([("A", Level { source: :sensor(9.45), water: :backed_up })])
}
