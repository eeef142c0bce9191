import ./samples

fn planned(pipes: Str, heights: Str, buried: Str = "") -> List<Task> {
  var survey = samples.survey(pipes)
  for id in buried.words() {
    samples.change(edit survey, id, (edit manhole) => manhole.access = :barred("buried"))
  }

  found = samples.diagnosed(survey, samples.sensors(heights))
  plan(survey, found.stretches, found.visits).map(step => step.task)
}

test "the middle manhole is opened first" {
  expect planned("F>A A>B B>C C>D", "D=9.1") == [
    :look("B", :go_to(1), :go_to(2)),
    :look("A", :suspect("F", "A"), :suspect("A", "B")),
    :look("C", :suspect("B", "C"), :suspect("C", "D")),
  ]
}

test "a stretch that can't be narrowed down is cleared from as low as possible" {
  expect planned("F>A A>B", "B=9.1", buried: "A") == [:clear_from("B")]
  expect planned("F>A A>B", "B=9.1", buried: "A B") == [:clear_from("F")]
  expect planned("F>A A>B", "B=9.1", buried: "F A B") == [:get_access]
}

test "a look at the end of a stretch can send the crew past it" {
  expect planned("F>A A>B A>C", "B=9.1 C=9.1") == [
    :look("A", :suspect("F", "A"), :look_below_stretch),
    :look("A", :look_above_stretch, :suspect("A", "B")),
    :look("A", :look_above_stretch, :suspect("A", "C")),
  ]
}

test "nothing is opened to check a pump" { expect planned("F>W W^A", "W=12") == [:check_pump] }

test "following the steps leads to the blocked pipe, in as few looks as halving takes" {
  ids = "F A B C D E G H N".words().list()
  for count in 2..ids.size {
    pipes = List.filled_by(count, i => "{ids[i]}>{ids[i + 1]}").join(" ")
    tasks = planned(pipes, "{ids[count]}=9.1")
    for blocked in 0..count {
      var next: Next = :go_to(0), looks = 0
      while next is :go_to(step) {
        :look(id, if_low, if_full) = tasks[step] else panic("every manhole is accessible")
        next = if ids[..blocked + 1].has(id) { if_full } else { if_low }
        looks += 1
      }

      expect next == :suspect(ids[blocked], ids[blocked + 1])
      expect (1 << (looks - 1)) < count
    }
  }
}

test "whichever manholes are buried, the steps close in on the blockage as far as they can" {
  ids = "F A B C D N".words().list()
  for pattern in 0..1 << ids.size {
    buried = ids.filter(id => ((pattern >> (ids.find(id) else 0)) & 1) == 1)
    tasks = planned("F>A A>B B>C C>D D>N", "N=9.1", buried: buried.join(" "))
    if ids[1..5].all(id => buried.has(id)) {
      expect tasks is [:clear_from(_) | :get_access]
      continue
    }

    for blocked in 0..5 {
      (full, low) = (ids[..blocked + 1], ids[blocked + 1..])
      var next: Next = :go_to(0)
      while next is :go_to(step) {
        :look(id, if_low, if_full) = tasks[step] else panic("a look only leads to looks")
        next = if full.has(id) { if_full } else { if_low }
      }

      upper = full.last_where(id => not buried.has(id)) else "F"
      lower = low.first_where(id => not buried.has(id)) else "N"
      expect next == :suspect(upper, lower)
    }
  }
}
