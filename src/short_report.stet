// What --short keeps of the sections that it cuts down: Stretch A, step 1, the pipes that those
// need, and no sensors. The rest of a short report is the same as a full one.
part of report

fn Details.short(survey: Survey, found: Findings, steps: [Step]) -> Details {
  shown = found.stretches.first_items(1)
  left_out = found.stretches.size - shown.size
  Details {
    stretches: stretch_lines(survey, found, shown) + left_out_lines(left_out),
    order: first_step_lines(survey, steps, left_out),
    pipes: pipe_lines(found, pipes_for_first_stretch(survey, found)),
    sensors: [],
  }
}

fn left_out_lines(left_out: Int) -> List<Text> {
  match left_out {
    0 => []
    1 => ["1 more stretch isn't shown, and the blockage may be in it."]
    else => ["{left_out} more stretches aren't shown, and the blockage may be in one of them."]
  }
}

fn first_step_lines(survey: Survey, steps: [Step], left_out: Int) -> List<Text> {
  step = steps.first() else return []
  line = step_line(survey, 0, step)
  if step.task is :look(_, _, _) { return how_to_look + [line] }
  if left_out == 0 { return [line] }

  // Only a look gives the crew something to report, so after any other step a rerun says the same.
  [line, "If that doesn't find the blockage, run this again without --short."]
}

// The routes' pipes without those of the other stretches, unless they join the first to the flood.
fn pipes_for_first_stretch(survey: Survey, found: Findings) -> List<Pipe> {
  claim every pipe in result { found.pipes.has(pipe) }
  claim every pipe in found.pipes {
    if found.ruled_out.has(pipe) { result.has(pipe) }
  }

  // **Stretch A is still connected to the flooded manhole by listed pipes.**
  claim if lead_from(found.pipes, survey.flooded) and found.stretches.first() is some(shown) {
    any way: Set<Pipe> {
      kept_lead_from(way, found.pipes, survey.flooded)
        and every pipe in shown.pipes { way.has(pipe) }
        and every pipe in found.pipes { not way.has(pipe) or result.has(pipe) }
    }
  }

  first = found.stretches.first() else return found.pipes
  needed = routes.with_ways_to(first.pipes, found.pipes, survey.flooded)
  found.pipes.filter(pipe => needed.has(pipe) or found.ruled_out.has(pipe))
}
