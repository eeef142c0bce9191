// Joins the map to the sensors and the crew's looks, and says where the blockage can be.
import ./crew { Looks, Visits }
import ./cross_check { trusts_none_beyond_pumps, trusts_none_over_looks, trusts_only_sound }
import ./levels { Levels, has_water, is_highest, is_level_with_flood, is_normal, lies_under_flood }
import ./loose_ends { Branch }
import ./readings { Checked, Freshness, Sensor }
import ./routes { Witnesses, is_only_way_in, lead_from }
import ./sewer { Pipe, Survey }
import ./signs
import ./stretches { Stretch }

pub data Findings {
  visits: Visits,
  looks: Looks,
  sensors: List<Checked>,
  levels: Levels,
  pipes: List<Pipe>,  // Every pipe on the flood's routes, nearest first.
  ruled_out: Map<Pipe, Witnesses>,
  stretches: List<Stretch>,
  unexplored: List<Branch>,
  dead_ends: List<Text>,
  feeding_pumps: List<Pipe>,
}

// Whether the highest trusted sensor in this manhole reads a height at which it flows normally, or
// the crew found it low though it lies well under the flood.
spec fn Findings.show_normal_flow(self, survey: Survey, id: Str) -> Bool {
  @levels.get(id) is some(level) and level.water is :normal and match level.source {
    :sensor(height) => is_highest(@sensors, id, height) and is_normal(survey, id, height)
    :look => @visits.sights.get(id) == :low and lies_under_flood(survey, id)
  }
}

// Whether it reads a height at which the manhole is backed up, level with the flood, or the crew
// found it full.
spec fn Findings.show_level_water(self, survey: Survey, id: Str) -> Bool {
  @levels.get(id) is some(level) and level.water is :at_flood_height and match level.source {
    :sensor(height) => is_highest(@sensors, id, height) and is_level_with_flood(survey, id, height)
    :look => @visits.sights.get(id) == :full
  }
}

// Whether the flood gets to this manhole by the listed pipes, without a pump.
spec fn Findings.reach(self, survey: Survey, id: Str) -> Bool {
  id == survey.flooded or any pipe in @pipes { not pipe.is_pumped and pipe.to == id }
}

pub fn diagnose(
  survey: Survey,
  sensors: [Sensor],
  freshness: Freshness,
  visits: Visits = Visits {},
) -> Findings {
  claim identical(result.visits, visits)

  // **A stale or faulty sensor never rules out a pipe,** either by ending a route or by keeping one
  // of the route's pipes out of the stretches.
  claim result.sensors.size == sensors.size
  claim every i, entry in result.sensors { entry.sensor == sensors[i] }
  claim trusts_only_sound(result.sensors, survey, freshness)

  claim every id: Text {
    if result.reach(survey, id) and not result.show_normal_flow(survey, id) {
      every pipe in survey.outlets(id) { result.pipes.has(pipe) }
    }
  }

  claim every pipe in result.pipes {
    result.ruled_out.has(pipe) or any stretch in result.stretches { stretch.pipes.has(pipe) }
  }

  claim every pipe, witnesses in result.ruled_out {
    not pipe.is_pumped
      and result.show_level_water(survey, witnesses.nearest)
      and result.reach(survey, witnesses.nearest)
  }

  claim every _, witnesses in result.ruled_out {
    if witnesses.second is some(id) {
      id != witnesses.nearest and result.show_level_water(survey, id) and result.reach(survey, id)
    }
  }

  claim every pipe, _ in result.ruled_out { is_only_way_in(pipe, result.pipes) }

  // **No sensor is trusted across a pipe that either end calls pumped.**
  claim trusts_none_beyond_pumps(result.sensors, survey)

  // **No sensor outweighs a look that's used.**
  claim trusts_none_over_looks(result.sensors, survey, result.looks)
  claim every id, look in result.looks {
    match look {
      :full => result.show_level_water(survey, id)
      :firm_low => result.show_normal_flow(survey, id)
      :weak_low => has_water(result.levels, id, :seemingly_normal)
      :unused(_) => true
    }
  }

  // **Every stretch is connected to the flooded manhole by listed pipes.**
  claim every stretch in result.stretches {
    every pipe in stretch.pipes { result.pipes.has(pipe) }
  }

  claim lead_from(result.pipes, survey.flooded)
  claim every pipe in result.pipes { survey.outlets(pipe.from).has(pipe) }

  // **A failed request is an unexplored branch, and never a dead end.**
  claim every id, _ in survey.failures {
    any branch in result.unexplored { branch.manhole == id }
  }

  claim every id in result.dead_ends {
    not survey.failures.has(id) and survey.manholes.has(id) and survey.outlets(id).is_empty()
  }

  // **No route stops unannounced** at a manhole that wasn't fetched.
  claim every id: Text {
    if result.reach(survey, id) and not survey.manholes.has(id) {
      any branch in result.unexplored { branch.manhole == id and branch.may_hide_blockage }
    }
  }

  looks = visits.weigh(survey)
  checked = cross_check.check(survey, sensors, freshness, looks)
  var water = levels.measure(survey, checked)
  crew.add_looks(edit water, looks)
  followed = routes.follow(survey, water)
  ruled_out = followed.passed_through(survey, water)
  suspects = followed.pipes.filter(pipe => not ruled_out.has(pipe))
  clues = signs.find(survey, water, followed)
  Findings {
    stretches: stretches.rank(survey, suspects, followed.pipes, clues),
    unexplored: loose_ends.unexplored_branches(survey, followed)
      + loose_ends.forks_upstream(survey, water, followed),
    dead_ends: loose_ends.dead_ends(survey, water, followed),
    feeding_pumps: loose_ends.feeding_pumps(survey, followed),
    visits,
    looks,
    sensors: checked,
    levels: water,
    pipes: followed.pipes,
    ruled_out,
  }
}
