import ./samples { names }

test "a pipe that both of its manholes list is kept once" {
  survey = samples.survey("F>A A>B S>A")
  expect names(survey.outlets("A")) == "AB"
  expect names(survey.inlets("A")) == "FA SA"
}

test "a pipe that only its lower manhole lists is still an outlet of the upper one" {
  var survey = samples.survey("F>A")
  survey.add_pipes([samples.pipe("F>B")])
  expect names(survey.outlets("F")) == "FA FB"
}

test "pipes that share only an id, or only their ends, are all kept" {
  first = samples.pipe("F>A")
  second =
    each(Pipe { ..first, id: "twin" }, Pipe { ..first, to: "B" }, Pipe { ..first, from: "B" })
  var survey = samples.survey("F>A")
  survey.add_pipes([second])
  expect survey.outlets(second.from).has(second) and survey.inlets(second.to).has(second)
  expect survey.outlets("F").has(first) and survey.inlets("A").has(first)
}

test "a pipe that one end calls pumped and the other doesn't is kept as both" {
  (earlier, later) = each(("F>A", "F^A"), ("F^A", "F>A"))
  var survey = samples.survey(earlier)
  survey.add_pipes([samples.pipe(later)])
  expect survey.outlets("F") == [samples.pipe(earlier), samples.pipe(later)]
}

test "a pipe whose ends disagree on its size is kept once, as it was first described" {
  first = samples.pipe("F>A")
  var survey = samples.survey("F>A")
  survey.add_pipes([Pipe { ..first, length: 51, diameter: none }])
  expect survey.outlets("F") == [first] and survey.inlets("A") == [first]
}

test "of pipes that are fetched together, the first length counts and the smallest diameter" {
  first = samples.pipe("F>A")
  (earlier, later): (Length?, Length?) = each((0.15, 1.2), (1.2, 0.15), (none, 0.15), (0.15, none))
  var survey = Survey.new("F")
  survey.add_pipes([
    Pipe { ..first, diameter: earlier },
    Pipe { ..first, length: 49, diameter: later },
  ])
  kept = Pipe { ..first, diameter: 0.15 }
  expect survey.outlets("F") == [kept] and survey.inlets("A") == [kept]
}

test "a pump parts a manhole from its neighbours" {
  survey = samples.survey("F>A P^A A>B A^C")
  expect survey.next_above("A") == ["F"]
  expect survey.next_below("A") == ["B"]
}

test "the flood stands at its manhole's cover, if that's known" {
  expect samples.survey("F>A").flood_height() == 12
  expect samples.survey("F>A", failed: ["F"]).flood_height() is none
}
