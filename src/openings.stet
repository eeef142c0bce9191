// The order for opening manholes. Each look halves what's left of a stretch: a full manhole is
// above the blockage, and a low one is below it.
part proofs/openings

import ./crew { Visits }
import ./sewer { Survey }
import ./stretches { Stretch }

// What to do after a look.
pub type Next =
  | go_to(step: Int)  // Counted from 0.
  | suspect(upper: Text, lower: Text)
  | look_above_stretch
  | look_below_stretch

pub type Task =
  | look(manhole: Text, if_low: Next, if_full: Next)
  | clear_from(manhole: Text)  // No look would narrow the stretch down.
  | check_pump
  | get_access

pub data Step { stretch: Int, task: Task }

spec fn opens_only_accessible(steps: [Step], survey: Survey) -> Bool {
  every step in steps {
    if step.task is :look(id, _, _) | :clear_from(id) {
      survey.manholes.get(id) is some(manhole) and manhole.access is :accessible
    }
  }
}

spec fn repeats_no_visit(task: Task, visits: Visits) -> Bool {
  match task {
    :look(id, _, _) => not visits.sights.has(id) and not visits.no_access.has(id)
    :clear_from(id) => not visits.no_access.has(id)
    :check_pump | :get_access => true
  }
}

// Where a crew ends up that's told `start`, and does as the tasks say. Those are numbered from
// `first_step`, and `full` is the manholes that it would find full.
spec fn outcome(tasks: [Task], first_step: Int, start: Next, full: [Text]) -> Next {
  task = tasks.last() else return start
  next = outcome(tasks[..tasks.size - 1], first_step, start, full)
  if next is :go_to(step)
      and step == first_step + tasks.size - 1
      and task is :look(id, if_low, if_full) {
    if full.has(id) { if_full } else { if_low }
  } else {
    next
  }
}

// Whether this is a final answer that agrees with the water, for a run from `upper` to `lower`.
spec fn is_borne_out(answer: Next, ids: [Text], upper: Str, lower: Str, full: [Text]) -> Bool {
  match answer {
    :go_to(_) => false
    :suspect(top, bottom) => (top == upper or (ids.has(top) and full.has(top)))
      and (bottom == lower or (ids.has(bottom) and not full.has(bottom)))
    :look_above_stretch => not full.has(upper)
    :look_below_stretch => full.has(lower)
  }
}

spec fn leads_to_answer(tasks: [Task], first_step: Int, start: Int, stretch: Stretch) -> Bool {
  stretch.pipes.first() is some(top)
    and stretch.pipes.last() is some(bottom)
    and every full: List<Text> {
      answer = outcome(tasks, first_step, :go_to(start), full)
      is_borne_out(
        answer,
        [top.from] + stretch.pipes.map(pipe => pipe.to),
        top.from,
        bottom.to,
        full,
      )
    }
}

// If this is a stretch's first step, and it's a look, it has to lead to an answer for that stretch.
spec fn starts_well(steps: [Step], at: Int, stretches: [Stretch]) -> Bool {
  steps.get(at) is some(step)
    and stretches.get(step.stretch) is some(stretch)
    and if step.task is :look(_, _, _) and steps.get(at - 1)?.stretch != step.stretch {
      leads_to_answer(steps.map(each => each.task), 0, at, stretch)
    }
}

// Takes the stretches in their order.
pub fn plan(survey: Survey, stretches: [Stretch], visits: Visits) -> List<Step> {
  claim opens_only_accessible(result, survey)
  claim every number in 0..stretches.size {
    any step in result { step.stretch == number }
  }

  // **The crew is never asked for a look again, or sent to a manhole that it couldn't open.**
  claim every step in result { repeats_no_visit(step.task, visits) }

  // Whatever the crew finds, each stretch's looks end in an answer that agrees with the water.
  claim every at in 0..result.size { starts_well(result, at, stretches) }

  var steps = List<Step>()
  for number, stretch in stretches {
    invariant every step in steps { step.stretch < number }

    tasks = tasks_for(survey, stretch, visits, steps.size)
    added = tasks.map(task => Step { stretch: number, task })
    proof all_start_well(steps, added, number, stretches)
    steps.append(added)
  }

  steps
}

fn tasks_for(survey: Survey, stretch: Stretch, visits: Visits, first_step: Int) -> List<Task> {
  claim result.size > 0
  claim every task in result { repeats_no_visit(task, visits) }
  claim every task in result {
    if task is :look(id, _, _) | :clear_from(id) { survey.is_accessible(id) }
  }

  claim if result[0] is :look(_, _, _) { leads_to_answer(result, first_step, first_step, stretch) }

  ids = stretch.manholes()
  accessible = ids.filter(id => visits.access(survey, id) == :accessible)
  worth_a_look =
    accessible.filter(id => not stretch.knows_water_in(id) and not visits.sights.has(id))
  if stretch.is_pump() { return [:check_pump] }
  if not worth_a_look.is_empty() {
    return halve(worth_a_look, ids[0], ids[ids.size - 1], first_step)
  }

  // A blockage is jetted from below where that's possible.
  if accessible.last() is some(lowest) { [:clear_from(lowest)] } else { [:get_access] }
}

// Returns a look for each of the candidates, which lie in order from `upper` to `lower`: the middle
// one, then those above it, and then those below it.
fn halve(candidates: [Text], upper: Str, lower: Str, first_step: Int) -> List<Task> {
  claim every task in result { task is :look(id, _, _) and candidates.has(id) }
  claim result.size == candidates.size
  claim every full: List<Text> {
    candidates.is_empty()
      or is_borne_out(
        outcome(result, first_step, :go_to(first_step), full),
        candidates,
        upper,
        lower,
        full,
      )
  }

  if candidates.is_empty() { return [] }

  middle = candidates.size / 2
  (above, manhole, below) = (candidates[..middle], candidates[middle], candidates[middle + 1..])
  (first_above, first_below) = (first_step + 1, first_step + 1 + above.size)
  if_low: Next = if not above.is_empty() {
    :go_to(first_above)
  } else if manhole == upper {
    :look_above_stretch
  } else {
    :suspect(upper, manhole)
  }

  if_full: Next = if not below.is_empty() {
    :go_to(first_below)
  } else if manhole == lower {
    :look_below_stretch
  } else {
    :suspect(manhole, lower)
  }

  look: Task = :look(manhole, if_low, if_full)
  tasks_above = halve(above, upper, manhole, first_above)
  tasks_below = halve(below, manhole, lower, first_below)
  proof one_look_then_halves(look, tasks_above, tasks_below, first_step)
  [look] + tasks_above + tasks_below
}
