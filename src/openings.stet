// The order for opening manholes. Each look halves what's left of a stretch: a full manhole is
// above the blockage, and a low one is below it.
import ./sewer { Survey }
import ./stretches { Stretch }

// What to do after a look.
pub type Next =
  | go_to(step: Int)  // Counted from 0.
  | suspect(upper: Text, lower: Text)
  | look_above_stretch
  | look_below_stretch

pub type Task =
  | look(manhole: Text, if_low: Next, if_full: Next)
  | clear_from(manhole: Text)  // No look would narrow the stretch down.
  | check_pump
  | get_access

pub data Step { stretch: Int, task: Task }

spec fn opens_only_accessible(steps: [Step], survey: Survey) -> Bool {
  every step in steps {
    if step.task is :look(id, _, _) | :clear_from(id) {
      survey.manholes.get(id) is some(manhole) and manhole.access is :accessible
    }
  }
}

// Takes the stretches in their order.
pub fn plan(survey: Survey, stretches: [Stretch]) -> List<Step> {
  claim opens_only_accessible(result, survey)

  var steps = List<Step>()
  for number, stretch in stretches {
    ids = stretch.manholes()
    accessible = ids.filter(id => survey.is_accessible(id))
    worth_a_look = accessible.filter(id => not stretch.knows_water_in(id))
    if stretch.is_pump() {
      steps.push(Step { stretch: number, task: :check_pump })
    } else if not worth_a_look.is_empty() {
      for task in halve(worth_a_look, ids[0], ids[ids.size - 1], steps.size) {
        steps.push(Step { stretch: number, task })
      }
    } else if accessible.last() is some(lowest) {
      // A blockage is jetted from below where that's possible.
      steps.push(Step { stretch: number, task: :clear_from(lowest) })
    } else {
      steps.push(Step { stretch: number, task: :get_access })
    }
  }

  steps
}

// Returns a look for each of the candidates, which lie in order from `upper` to `lower`: the middle
// one, then those above it, and then those below it.
fn halve(candidates: [Text], upper: Str, lower: Str, first_step: Int) -> List<Task> {
  claim every task in result { task is :look(id, _, _) and candidates.has(id) }

  if candidates.is_empty() { return [] }

  middle = candidates.size / 2
  (above, manhole, below) = (candidates[..middle], candidates[middle], candidates[middle + 1..])
  (first_above, first_below) = (first_step + 1, first_step + 1 + above.size)
  if_low: Next = if not above.is_empty() {
    :go_to(first_above)
  } else if manhole == upper {
    :look_above_stretch
  } else {
    :suspect(upper, manhole)
  }

  if_full: Next = if not below.is_empty() {
    :go_to(first_below)
  } else if manhole == lower {
    :look_below_stretch
  } else {
    :suspect(manhole, lower)
  }

  var tasks: List<Task> = [:look(manhole, if_low, if_full)]
  tasks.append(halve(above, upper, manhole, first_above))
  tasks.append(halve(below, manhole, lower, first_below))
  tasks
}
