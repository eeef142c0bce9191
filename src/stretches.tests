import ./routes
import ./samples { names }
import ./sewer { Manhole }

// Ranks all of the routes' pipes, with none ruled out.
fn ranked(pipes: Str, heights: Str) -> Text {
  survey = samples.survey(pipes)
  levels = samples.measured(survey, heights)
  followed = routes.follow(survey, levels)
  rank(survey, followed.pipes, followed.pipes, signs.find(survey, levels, followed))
    .map(stretch => "{stretch.likelihood.name} {names(stretch.pipes)}")
    .join(", ")
}

test "backed-up water above normal flow comes first" {
  expect ranked("F>A A>B B>C C>D", "C=9.1") == "likely FA AB BC"
  expect ranked("F>A A>B B>C C>D", "A=11 C=9.1") == "likely AB BC, possible FA"
}

test "with no sensor below it, a stretch is only possible" {
  expect ranked("F>A A>B", "") == "possible FA AB"
}

test "a stretch ends where routes part or meet" {
  expect ranked("F>A A>B A>C C>D", "D=9.1") == "likely FA, likely AC CD, possible AB"
  expect ranked("F>A F>B A>J B>J J>K K>L", "K=12")
    == "possible KL, unlikely FA AJ, unlikely FB BJ, unlikely JK"
}

test "a pump is a stretch of its own, and the water beyond it says nothing" {
  expect ranked("F>W W^A A>B", each("", "A=9.1", "A=12")) == "possible FW, possible WA"
  expect ranked("F>W W^A", "W=12") == "likely WA, unlikely FW"
  expect ranked("F^A", "") == "likely FA"
}

// X's sensor is trusted, as X and the flood both drain to Y.
test "no stretch is ranked by the water on both sides of what may be a pump" {
  expect ranked("F>W W>X W^X X>Y F>Y", each("X=9.1", "X=12"))
    .starts_with("possible FW, possible FY, possible WX, possible WX")
}

test "a loop in the map is cut where it closes" {
  expect ranked("F>A A>B B>C C>A", "") == "possible FA, possible AB BC CA"
}

test "a side branch shows which side of its junction is likelier" {
  town = "F>A A>J J>B B>N S>J T>S"
  expect ranked(town, "N=9.1 T=12") == "likely JB BN, unlikely FA AJ"
  expect ranked(town, "N=9.1 T=9.1") == "likely FA AJ, unlikely JB BN"
}

test "a side branch says nothing if it's pumped, or has another way to drain" {
  heights = "N=9.1 S={each("9.1", "12")}"
  expect ranked("F>J J>N {each("S^J", "S>J S>Z")}", heights) == "likely FJ JN"
}

test "a side branch says nothing if it lies higher than the backed-up water" {
  var survey = samples.survey("F>A A>J J>N S>J")
  survey.add(Manhole { ..samples.manhole("S"), invert: 11 }, [])
  (heights, is_telling) = each(("A=12 S=11.1", true), ("A=10.5 S=11.1", false))
  levels = samples.measured(survey, heights)
  expect signs.find(survey, levels, routes.follow(survey, levels)).has("J") == is_telling
}

test "a side branch isn't compared with water that's backed up beyond what may be a pump" {
  var survey = samples.survey("F>J J>W W>X W^X X>Y F>Y S>J")
  survey.add(Manhole { ..samples.manhole("S"), invert: 11 }, [])
  levels = samples.measured(survey, "X=10.5 S=11.1")
  expect signs.find(survey, levels, routes.follow(survey, levels))["J"].sign == :normal
}
