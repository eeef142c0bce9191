// Lemmas about `outcome`, which show that joining lists of tasks doesn't change where each leads.
part of openings

proof fn outcome_of_both(a: [Task], b: [Task], first_step: Int, start: Next, full: [Text]) {
  claim outcome(a + b, first_step, start, full)
    == outcome(b, first_step + a.size, outcome(a, first_step, start, full), full)
}

// Tasks have no effect on a crew that has its answer, or has been sent to some other step.
proof fn passes_by(tasks: [Task], first_step: Int, start: Next, full: [Text]) {
  about outcome
  claim (start is :go_to(step) and first_step <= step < first_step + tasks.size)
    or outcome(tasks, first_step, start, full) == start
}

proof fn one_look_then_halves(look: Task, above: [Task], below: [Task], first_step: Int) {
  claim every full: List<Text> {
    after_look = outcome([look], first_step, :go_to(first_step), full)
    after_above = outcome(above, first_step + 1, after_look, full)
    outcome([look] + above + below, first_step, :go_to(first_step), full)
      == outcome(below, first_step + 1 + above.size, after_above, full)
  } by {
    outcome_of_both([look], above, first_step, :go_to(first_step), full)

    // The crew goes through the upper half's tasks, and then the lower half's.
    outcome_of_both([look] + above, below, first_step, :go_to(first_step), full)
  }
}

proof fn survives_more(a: [Task], b: [Task], start: Int, stretch: Stretch) {
  require leads_to_answer(a, 0, start, stretch)
  claim leads_to_answer(a + b, 0, start, stretch)
}

proof fn survives_earlier(a: [Task], b: [Task], start: Int, stretch: Stretch) {
  require start == a.size, leads_to_answer(b, start, start, stretch)
  claim leads_to_answer(a + b, 0, start, stretch)

  prove every full: List<Text> {
    outcome(a + b, 0, :go_to(start), full) == outcome(b, start, :go_to(start), full)
  } by {
    outcome_of_both(a, b, 0, :go_to(start), full)

    // The crew starts after the earlier tasks, so they make no difference.
    passes_by(a, 0, :go_to(start), full)
  }
}

proof fn all_start_well(steps: [Step], added: [Step], number: Int, stretches: [Stretch]) {
  require 0 <= number < stretches.size, added.size > 0
  require every at in 0..steps.size { starts_well(steps, at, stretches) }
  require every step in added { step.stretch == number }
  require if added[0].task is :look(_, _, _) {
    leads_to_answer(added.map(each => each.task), steps.size, steps.size, stretches[number])
  }

  claim every at in 0..steps.size + added.size { starts_well(steps + added, at, stretches) }

  a = steps.map(each => each.task)
  b = added.map(each => each.task)
  prove every at in 0..steps.size { starts_well(steps + added, at, stretches) } by {
    stretch = stretches[steps[at].stretch]
    if leads_to_answer(a, 0, at, stretch) { survives_more(a, b, at, stretch) }
  }

  if added[0].task is :look(_, _, _) { survives_earlier(a, b, steps.size, stretches[number]) }
}
