import ./samples { names }

test "a pipe that both of its manholes list is kept once" {
  survey = samples.survey("F>A A>B S>A")
  expect names(survey.outlets("A")) == "AB"
  expect names(survey.inlets("A")) == "FA SA"
}

test "a pipe that only its lower manhole lists is still an outlet of the upper one" {
  var survey = samples.survey("F>A")
  survey.add(samples.manhole("B"), [samples.pipe("F>B")])
  expect names(survey.outlets("F")) == "FA FB"
}

test "a pump parts a manhole from its neighbours" {
  survey = samples.survey("F>A P^A A>B A^C")
  expect survey.next_above("A") == ["F"]
  expect survey.next_below("A") == ["B"]
}

test "the flood stands at its manhole's cover, if that's known" {
  expect samples.survey("F>A").flood_height() == 12
  expect samples.survey("F>A", failed: ["F"]).flood_height() is none
}
