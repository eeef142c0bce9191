import ./samples
import ./sewer { Manhole, Pipe }

test classify {
  9.299, 9.3, 12  => :normal
  9.3, 9.3, 12    => :backed_up
  11.849, 9.3, 12 => :backed_up
  11.85, 9.3, 12  => :at_flood_height
  12.15, 9.3, 12  => :at_flood_height
  12.151, 9.3, 12 => :backed_up
  12, 12.2, 12    => :inconclusive
  14, 14.2, 12    => :inconclusive
  9.1, none, 12   => :inconclusive
  12, none, 12    => :at_flood_height
  9.1, 9.3, none  => :normal
  12, 9.3, none   => :backed_up
}

test "a manhole is backed up from the top of its smallest outlet" {
  var survey = samples.survey("F>A A>B")
  expect normal_limit(survey, each("A", "B")) == 9.3

  survey.add(samples.manhole("C"), [Pipe { ..samples.pipe("A>C"), diameter: 0.15 }])
  expect normal_limit(survey, "A") == 9.15

  survey.add(samples.manhole("D"), [Pipe { ..samples.pipe("A>D"), diameter: none }])
  expect normal_limit(survey, "A") is none
}

test "a wet well goes by its high-water mark, and not by its pipes" {
  var survey = samples.survey("F>W W^A")
  expect normal_limit(survey, "W") is none

  survey.add(Manhole { ..samples.manhole("W"), high_water: 10.5 }, [])
  expect normal_limit(survey, "W") == 10.5
}

test "a manhole's level is that of its highest trusted sensor" {
  survey = samples.survey("F>A A>B")
  sensors = samples.sensors(each("A=9.25 A=9.35", "A=9.35 A=9.25"))
    + [samples.sensor("A", 12, age: 1h), samples.sensor("B", 9.1, age: 1h)]
  expect measure(survey, cross_check.check(survey, sensors, samples.freshness))
    == Map.of_pairs([("A", Level { height: 9.35, water: :backed_up })])
}
