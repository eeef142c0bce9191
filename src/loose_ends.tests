import ./samples { diagnosed }

test "a failed request is an unexplored branch, and a manhole with no outlet is a dead end" {
  survey = samples.survey("U>F F>A F>B F>C", failed: ["U", "A"], unfetched: ["B"])
  found = diagnosed(survey)
  expect found.unexplored == [
    Branch { manhole: "U", obstacle: :request_failed("no answer"), may_hide_blockage: false },
    Branch { manhole: "A", obstacle: :request_failed("no answer"), may_hide_blockage: true },
    Branch { manhole: "B", obstacle: :out_of_reach, may_hide_blockage: true },
  ]
  expect found.dead_ends == ["C"]
}

test "the flooded manhole itself can be unexplored" {
  found = diagnosed(samples.survey("F>A", failed: ["F"], unfetched: ["A"]))
  expect found.unexplored.map(branch => branch.manhole) == ["F"]
  expect found.stretches.is_empty() and found.dead_ends.is_empty()
}

fn unexplored(pipes: Str, heights: Str) -> Text {
  found = diagnosed(samples.survey(pipes), samples.sensors(heights))
  found.unexplored
    .filter(branch => branch.may_hide_blockage)
    .map(branch => branch.manhole)
    .join(" ")
}

// If UK is blocked or its pump has failed, what it used to carry comes down to the flood.
test unexplored {
  "U>F U>K F>A", ""              => "U"
  "U>S U^K S>A F>A", "U=9.1"     => "U"
  "U>F U>A F>A", ""              => "U"
  "F>A F>B A>U U>B U>K", "U=9.1" => "U"
  "U>A U>K F>A", "A=9.1"         => ""
  "U^F U>K F>A", ""              => ""
  "U>F F>A F>B", ""              => ""
}

test "parallel pipes upstream aren't a fork, as they spill nowhere new" {
  var survey = samples.survey("U>F F>A")
  survey.add_pipes([Pipe { ..samples.pipe("U>F"), id: "twin" }])
  expect diagnosed(survey).unexplored.is_empty()
}
