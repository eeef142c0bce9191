import ./routes
import ./samples { names }
import ./sewer { Manhole }
import ./tangles { Spot, Tangle, backwards }

// Ranks all of the routes' pipes, with none ruled out.
fn ranked(pipes: Str, heights: Str) -> Text {
  survey = samples.survey(pipes)
  levels = samples.measured(survey, heights)
  followed = routes.follow(survey, levels)
  rank(survey, followed.pipes, followed.pipes, signs.find(survey, levels, followed))
    .map(stretch => "{stretch.likelihood.name} {names(stretch.pipes)}")
    .join(", ")
}

test "backed-up water above normal flow comes first" {
  expect ranked("F>A A>B B>C C>D", "C=9.1") == "likely FA AB BC"
  expect ranked("F>A A>B B>C C>D", "A=11 C=9.1") == "likely AB BC, possible FA"
}

test "with no sensor below it, a stretch is only possible" {
  expect ranked("F>A A>B", "") == "possible FA AB"
}

test "a stretch ends where routes part or meet" {
  expect ranked("F>A A>B A>C C>D", "D=9.1") == "likely FA, likely AC CD, possible AB"
  expect ranked("F>A F>B A>J B>J J>K K>L", "K=12")
    == "possible KL, unlikely FA AJ, unlikely FB BJ, unlikely JK"
}

test "a pump is a stretch of its own, and the water beyond it says nothing" {
  expect ranked("F>W W^A A>B", each("", "A=9.1", "A=12")) == "possible FW, possible WA"
  expect ranked("F>W W^A", "W=12") == "likely WA, unlikely FW"
  expect ranked("F^A", "") == "likely FA"
}

// X's sensor is trusted, as X and the flood both drain to Y.
test "no stretch is ranked by the water on both sides of what may be a pump" {
  expect ranked("F>W W>X W^X X>Y F>Y", each("X=9.1", "X=12"))
    .starts_with("possible FW, possible FY, possible WX, possible WX")
}

test "a loop in the map is cut where it closes" {
  expect ranked("F>A A>B B>C C>A", "") == "possible FA, possible AB BC CA"
}

test "a side branch shows which side of its junction is likelier" {
  town = "F>A A>J J>B B>N S>J T>S"
  expect ranked(town, "N=9.1 T=12") == "likely JB BN, unlikely FA AJ"
  expect ranked(town, "N=9.1 T=9.1") == "likely FA AJ, unlikely JB BN"
}

test "a side branch says nothing if it's pumped, or has another way to drain" {
  heights = "N=9.1 S={each("9.1", "12")}"
  expect ranked("F>J J>N {each("S^J", "S>J S>Z")}", heights) == "likely FJ JN"
}

test "a side branch says nothing if it lies higher than the backed-up water" {
  var survey = samples.survey("F>A A>J J>N S>J")
  samples.change(edit survey, "S", (edit manhole) => manhole.invert = 11)
  (heights, is_telling) = each(("A=12 S=11.1", true), ("A=10.5 S=11.1", false))
  levels = samples.measured(survey, heights)
  expect signs.find(survey, levels, routes.follow(survey, levels)).has("J") == is_telling
}

test "of two side branches that disagree, the nearer counts, or else the level one" {
  (branches, sign): (Str, Sign) =
    each((each("S>J T>J", "T>J S>J"), :at_flood_height), ("S>U U>J T>J", :normal))
  var survey = samples.survey("F>J J>N {branches}")
  samples.change(edit survey, "T", (edit manhole) => manhole.invert = 11.7)
  levels = samples.measured(survey, "S=11.9 T=11.8")
  expect signs.find(survey, levels, routes.follow(survey, levels))["J"].sign == sign
}

test "a side branch isn't compared with water that's backed up beyond what may be a pump" {
  var survey = samples.survey("F>J J>W W>X W^X X>Y F>Y S>J")
  samples.change(edit survey, "S", (edit manhole) => manhole.invert = 11)
  levels = samples.measured(survey, "X=10.5 S=11.1")
  expect signs.find(survey, levels, routes.follow(survey, levels))["J"].sign == :normal
}

// ## A slow model of the ranks, which tries every way up and down

// The first sign on each way that goes on from this one, and how many pipes lead to it.
fn first_signs(way: [Text], pipes: [Pipe], clues: Signs) -> List<(Int, Clue)> {
  id = way[way.size - 1]
  if clues.get(id) is some(clue) { return [(way.size - 1, copy clue)] }

  pipes
    .filter(pipe => pipe.from == id and not pipe.is_pumped and not way.has(pipe.to))
    .flat_map(pipe => first_signs(way + [copy pipe.to], pipes, clues))
}

fn closest(found: [(Int, Clue)]) -> List<Clue> {
  found.filter(each => found.all(other => each.0 <= other.0)).map(each => each.1)
}

test "a stretch is unlikely above any level water, and else has the best of its nearest signs" (
  tangle: Tangle,
  seen: [Sign?; 4],
) {
  var clues: Signs = Map.of_pairs([("F", Clue { manhole: "F", sign: :overflowing })])
  for at, spot in Spot.all[1..] {
    if seen[at] is some(sign) and sign is not :overflowing {
      clues[spot.id()] = Clue { manhole: spot.id(), sign }
    }
  }

  // A forks and D joins, so that signs are often equally near.
  diamond: List<(Spot, Spot)> = [(:a, :b), (:a, :c), (:b, :d), (:c, :d)]
  survey = tangle.with_links(diamond[..each(0, 2, 4)]).survey()
  pipes = routes.follow(survey, Map()).pipes
  for stretch in rank(survey, pipes, pipes, clues) {
    ids = stretch.manholes()
    uphill = pipes.map(backwards)
    above = closest(first_signs(ids[..1], uphill, clues))
    is_below_normal = above.all(clue => clue.sign is :normal)
    expect above.has(stretch.above) and (stretch.above.sign is :normal) == is_below_normal
    if stretch.is_pump() {
      expect (stretch.likelihood is :unlikely) == is_below_normal
      continue
    }

    firsts = first_signs(ids.last_items(1), pipes, clues)
    level = firsts.filter(((_, clue)) => clue.sign is :at_flood_height | :overflowing)
    below = closest(if level.is_empty() { firsts } else { level })
    expect if stretch.below is some(clue) { below.has(clue) } else { below.is_empty() }
    if is_below_normal or not level.is_empty() {
      expect stretch.likelihood == :unlikely
    } else if below.any(clue => clue.sign is :normal) {
      expect stretch.likelihood == :likely and stretch.below?.sign == :normal
    } else {
      expect stretch.likelihood == :possible
    }
  }
}
