import random
import ./crew { Visits }
import ./floods { Layout }
import ./readings { Sensor }
import ./samples { diagnosed }
import ./sewer { Length }
import ./stretches { Likelihood }
import ./tangles { Spot, Tangle, backwards }

// What the map answers for each manhole. A request for any other fails.
type Answers = Map<Text, Fetched>

fn answers_of(map: Survey) -> Answers {
  Map.of(map.manholes.values(), manhole => {
    (copy manhole.id, (copy manhole, map.inlets(manhole.id) + map.outlets(manhole.id)))
  })
}

fn surveyed(flooded: Str, answers: Answers, reach: Reach) -> Survey {
  explore(flooded, reach, id => answers.get(id) else fail RequestFailed { reason: "no answer" })
}

// The manholes that were fetched, and then those that failed. Requests for X always fail.
fn walked(sketch: Str, downstream: Size, up_branches: Size) -> Text {
  answers = answers_of(samples.survey(sketch, failed: ["X"]))
  survey = surveyed("F", answers, Reach { downstream, up_branches })
  (survey.manholes.keys() + survey.failures.map((id, _) => "!{id}")).join(" ")
}

test walked {
  "U>F F>A S>A A>B", 9, 9     => "F A B U S"
  "F>A A>B B>C", 2, 9         => "F A B"
  "F>A T>S S>A", 9, 1         => "F A S"
  "U>F F>A", 0, 0             => "F"
  "P^F F>W W^A A>B", 9, 9     => "F W"
  "F>A F>B A>J B>J J>F", 9, 9 => "F A B J"
  "F>X X>Y F>A A>B", 9, 9     => "F A B !X"
}

test "however far it walks, the blocked pipe is never dropped" (seed: u64) {
  flood = floods.generate(seed, each(Layout.all))
  reach = Reach { downstream: each(0, 2, 30), up_branches: 3 }
  survey = surveyed(flood.survey.flooded, answers_of(flood.survey), reach)
  sensors = (flood.honest + flood.broken).filter(sensor => survey.manholes.has(sensor.manhole))
  expect flood.is_covered_by(diagnosed(survey, sensors))
}

// ## The order in which the map lists pipes

// Each stretch's likelihood, by its pipes.
fn ranks(survey: Survey, sensors: [Sensor], visits: Visits) -> Map<List<Text>, Likelihood> {
  read = sensors.filter(sensor => survey.manholes.has(sensor.manhole))
  found = diagnosed(survey, read, visits)
  Map.of(found.stretches, stretch => (stretch.pipes.map(pipe => pipe.id), stretch.likelihood))
}

fn check_any_order(flooded: Str, take answers: Answers, sensors: [Sensor], visits: Visits) {
  reach = Reach { downstream: 30, up_branches: 3 }
  as_listed = ranks(surveyed(flooded, answers, reach), sensors, visits)
  for _, edit fetched in answers { fetched.1.reverse() }
  expect ranks(surveyed(flooded, answers, reach), sensors, visits) == as_listed

  var rng = random.new(1)
  for _, edit fetched in answers { rng.shuffle(edit fetched.1) }
  expect ranks(surveyed(flooded, answers, reach), sensors, visits) == as_listed
}

test "the order of pipes changes no likelihood in a forked sewer" (seed: u64, crew_seed: u64?) {
  flood = floods.generate(seed, :forked)
  visits = crew_seed.map(drawn => flood.visit(drawn)) else Visits {}
  check_any_order(flood.survey.flooded, answers_of(flood.survey), flood.honest, visits)
}

test "the order of pipes changes no likelihood where side branches disagree" (tangle: Tangle) {
  // B and C both drain to A. Their water is nearly level, but C lies so high that it flows freely.
  links = Tangle { ..tangle, links: tangle.links.first_items(each(0, 2)) }
  var answers = answers_of(links.with_links([(:b, :a), (:c, :a), (:a, :d)]).survey())
  answers["C"].0.invert = 11.7
  check_any_order("F", answers, samples.sensors("B=11.9 C=11.8"), Visits {})
}

test "the order of pipes changes no likelihood where two ends disagree on a size" (tangle: Tangle) {
  var answers = answers_of(tangle.with_links([(:f, :b), (:a, :b)]).survey())
  diameter: Length? = each(1.2, none)
  for edit pipe in answers[each("A", "B")].1 { pipe.diameter = diameter }
  check_any_order("F", answers, samples.sensors(each("A=9.1", "A=9.8")), Visits {})
}

test "a pipe keeps the diameter that was sent first, or the smaller of two that came together" {
  var answers = answers_of(samples.survey("F>A F>B A>B"))
  for edit pipe in answers["A"].1 { pipe.diameter = 1.2 }
  for edit pipe in answers["B"].1 { pipe.diameter = 0.15 }
  survey = surveyed("F", answers, Reach { downstream: 1, up_branches: 0 })
  expect survey.inlets("B").map(pipe => (pipe.id[..], pipe.diameter)) == [("FB", 0.3), ("AB", 0.15)]
}

// ## How far the walk goes

type Slip = omitted | reversed | pumped | request_fails

// One manhole's answer gets one of its pipes wrong, or never comes.
fn add_slip(edit answers: Answers, id: Str, number: u8, slip: Slip) {
  edit fetched = answers.get(id) else return
  if fetched.1.is_empty() { return }

  at = Int(number) % fetched.1.size
  pipe = fetched.1[at]
  match slip {
    :omitted => _ = fetched.1.remove(at)
    :reversed => fetched.1[at] = backwards(pipe)
    :pumped => fetched.1[at].is_pumped = true
    :request_fails => _ = answers.swap_remove(id)
  }
}

// These manholes, and those that at most `limit` gravity pipes lead to.
fn within(limit: Int, starts: [Text], pipes: [Pipe]) -> List<Text> {
  if limit == 0 { return copy starts }

  next = pipes.filter(pipe => not pipe.is_pumped and starts.has(pipe.from)).map(pipe => pipe.to)
  within(limit - 1, starts + next, pipes)
}

test "it asks for just what the answers put within reach, and blames --reach for no more" (
  tangle: Tangle,
  slips: List<(Spot, u8, Slip)>,
) {
  line: List<(Spot, Spot)> = [(:a, :b), (:b, :c), (:c, :d)]
  var answers = answers_of(tangle.with_links(line[..each(0, 3)]).survey())
  for (spot, number, slip) in slips { add_slip(edit answers, spot.id(), number, slip) }
  reach = Reach { downstream: each(1..=4), up_branches: each(1, 2) }
  survey = surveyed("F", answers, reach)

  sent = survey.manholes.keys().flat_map(id => answers[id].1)
  below = within(reach.downstream, ["F"], sent)
  uphill = sent.map(backwards)
  expect Set.of(survey.manholes.keys() + survey.failures.keys())
    == Set.of(within(reach.up_branches, below, uphill))
  for branch in diagnosed(survey).unexplored {
    if branch.obstacle is :out_of_reach { expect not below.has(branch.manhole) }
  }
}
