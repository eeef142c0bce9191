import ./samples { names }

fn followed(pipes: Str, heights: Str) -> Text {
  survey = samples.survey(pipes)
  names(follow(survey, samples.measured(survey, heights)).pipes)
}

test followed {
  "U>F F>A S>A A>B", ""          => "FA AB"
  "F>A A>B B>C", "B=9.1"         => "FA AB"
  "F>A A>B B>C", "B=10"          => "FA AB BC"
  "F>W W^A A>B", ""              => "FW WA"
  "F>A F>B A>J B>J J>K", "A=9.1" => "FA FB BJ JK"
  "F>A A>B B>F", ""              => "FA AB BF"
}

fn joined(sketch: Str, wanted: Str) -> Text {
  pipes = follow(samples.survey(sketch), Map()).pipes
  kept = with_ways_to([samples.pipe(wanted)], pipes, "F")
  names(pipes.filter(pipe => kept.has(pipe)))
}

test joined {
  "F>A F>B A>C", "F>A"             => "FA"
  "F>A F>B A>C C>D D>E", "C>D"     => "FA AC CD"
  "F>A A>B B>J F>C C>J J>K", "J>K" => "FC CJ JK"
  "F>A F>B A>J B>J J>K", "J>K"     => "FA AJ JK"
  "F^J F>A A>J J^K", "J^K"         => "FA AJ JK"
  "F>A A>B B>A B>F", "B>A"         => "FA AB BA"
  "F>A A>F F>B", "F>B"             => "FB"
}

fn passed(pipes: Str, heights: Str) -> Text {
  survey = samples.survey(pipes)
  water = samples.measured(survey, heights)
  ruled_out = follow(survey, water).passed_through(survey, water)
  ruled_out.map((pipe, witnesses) => "{pipe.id} by {witnesses.nearest}").sorted().join(", ")
}

test passed {
  "F>A A>B B>C", "B=12"             => "AB by B, FA by B"
  "F>A A>B B>C", "A=12 B=12"        => "AB by B, FA by A"
  "F>A A>B B>C", "B=11"             => ""
  "F>W W^A A>B", "A=12 B=12"        => ""
  "F>A A>B A>C B>J C>J J>K", "K=12" => "FA by K, JK by K"
  "F>A A>B B>F", "F=12 A=12"        => ""
  "F>A A>B B>C C>A", "A=12"         => ""
  "F>A A>J F>O O>J", "A=12"         => ""
  "F>A A>J F>O O>J", "A=12 J=9.1"   => "FA by A"
  "F>F", "F=12"                     => ""
}
