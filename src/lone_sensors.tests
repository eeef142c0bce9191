import ./samples

// The manholes of the lone sensors.
fn lone_in(pipes: Str, heights: Str) -> Text {
  survey = samples.survey(pipes)
  found = samples.diagnosed(survey, samples.sensors(heights))
  find(survey, found).map(checked => checked.sensor.manhole).join(" ")
}

test lone_in {
  "F>A A>B B>C", "A=12 B=12 C=12"    => "C"
  "F>A A>B B>C", "A=12 B=12 B=12"    => ""
  "F>A A>B B>C", "A=12 B=11"         => "A"
  "F>A A>B A>C", "A=12 B=12 C=12"    => "B C"
  "F>A F>B", "A=12 B=12"             => "A B"
  "F>A S>A", "A=12 S=12"             => "A"
  "F>A A>B A>C B>J C>J", "B=12"      => "B"
  "F>A A>B A>C B>J C>J", "B=12 C=12" => ""
  "F>A A>B", "A=9.1 B=9.1"           => "A"
}
