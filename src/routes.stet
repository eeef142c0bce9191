// The pipes that the flood would drain through, which is where its cause has to be. A route ends
// at normal flow or at a pump, since water doesn't back up through either.
import graph
import ./levels { Levels, has_water }
import ./sewer { Pipe, Survey }

pub data Routes {
  manholes: Set<Text>,  // Those that the flood reaches by gravity, nearest first.
  pipes: List<Pipe>,    // Nearest first.
}

// Each pipe starts at the flooded manhole, or where an earlier gravity pipe ends.
pub spec fn lead_from(pipes: [Pipe], flooded: Str) -> Bool {
  every i in 0..pipes.size {
    pipes[i].from == flooded
      or any j in 0..i { not pipes[j].is_pumped and pipes[j].to == pipes[i].from }
  }
}

// The manholes are the flooded one and the ends of the gravity pipes, which all lead from it.
spec fn Routes.start_at(self, flooded: Str) -> Bool {
  lead_from(@pipes, flooded)
    and @manholes.has(flooded)
    and every pipe in @pipes { pipe.is_pumped or @manholes.has(pipe.to) }
    and every id in @manholes {
      id == flooded or any pipe in @pipes { not pipe.is_pumped and pipe.to == id }
    }
}

spec fn goes_on(survey: Survey, levels: Levels, pipes: [Pipe], id: Str) -> Bool {
  has_water(levels, id, :normal) or every pipe in survey.outlets(id) { pipes.has(pipe) }
}

// Whether no other gravity pipe runs into this one's lower manhole, as a parallel one would.
pub spec fn is_only_way_in(pipe: Pipe, pipes: [Pipe]) -> Bool {
  pipes.has(pipe)
    and every other in pipes { other == pipe or other.is_pumped or other.to != pipe.to }
}

pub fn follow(survey: Survey, levels: Levels) -> Routes {
  claim result.start_at(survey.flooded)
  claim every pipe in result.pipes { survey.outlets(pipe.from).has(pipe) }

  // Only a pump or normal flow ends a route.
  claim every id in result.manholes { goes_on(survey, levels, result.pipes, id) }

  var routes = Routes { manholes: Set(), pipes: [] }, done = 0
  routes.manholes.add(survey.flooded)
  while done < routes.manholes.size {
    // All that's been found leads from the flood, and the first `done` manholes have been followed.
    invariant routes.start_at(survey.flooded)
    invariant every pipe in routes.pipes { survey.outlets(pipe.from).has(pipe) }
    invariant every k in 0..done {
      goes_on(survey, levels, routes.pipes, routes.manholes.key_at(k))
    }

    id = copy routes.manholes.key_at(done)
    if not has_water(levels, id, :normal) { routes.extend(survey, id) }
    done += 1
  }

  routes
}

fn Routes.extend(edit self, survey: Survey, id: Str) {
  proved require @start_at(survey.flooded), @manholes.has(id)

  claim @start_at(survey.flooded)
  claim @pipes == old @pipes + survey.outlets(id)
  claim @manholes.size >= (old @manholes).size
  claim every k in 0..(old @manholes).size { @manholes.key_at(k) == (old @manholes).key_at(k) }

  for pipe in survey.outlets(id) {
    @pipes.push(pipe)
    if not pipe.is_pumped { @manholes.add(pipe.to) }
  }
}

// Each pipe that's kept starts at the flooded manhole, or where an earlier one that's kept ends,
// which is a gravity pipe.
pub spec fn kept_lead_from(kept: Set<Pipe>, pipes: [Pipe], flooded: Str) -> Bool {
  every i in 0..pipes.size {
    not kept.has(pipes[i]) or pipes[i].from == flooded or any j in 0..i {
      kept.has(pipes[j]) and not pipes[j].is_pumped and pipes[j].to == pipes[i].from
    }
  }
}

// The `wanted` pipes, and those on the shortest way to each from the flood. `pipes` are the
// routes', nearest first.
pub fn with_ways_to(wanted: [Pipe], pipes: [Pipe], flooded: Str) -> Set<Pipe> {
  claim every pipe in wanted { result.has(pipe) }
  claim if lead_from(pipes, flooded) { kept_lead_from(result, pipes, flooded) }

  inlets = first_inlets(pipes)
  var kept = Set.of(wanted)
  for at, pipe in reverse pipes {
    // Each pipe that's kept has its way in kept too, or is still to come.
    invariant if lead_from(pipes, flooded) {
      every other in pipes {
        not kept.has(other)
          or other.from == flooded
          or (inlets.get(other.from) is some(inlet) and kept.has(pipes[inlet]))
          or pipes[..at].has(other)
      }
    }

    if kept.has(pipe) and pipe.from != flooded { kept.add(pipes[inlets[pipe.from]]) }
  }

  kept
}

// Maps each manhole to the position of the first gravity pipe that runs into it.
fn first_inlets(pipes: [Pipe]) -> Map<Text, Int> {
  claim every id, at in result {
    0 <= at < pipes.size and not pipes[at].is_pumped and pipes[at].to == id
  }

  claim every at, pipe in pipes {
    pipe.is_pumped or (result.get(pipe.to) is some(first) and first <= at)
  }

  var inlets = Map<Text, Int>()
  for at, pipe in pipes {
    if not pipe.is_pumped and not inlets.has(pipe.to) { inlets[pipe.to] = at }
  }

  inlets
}

// A pipe's witness is a manhole whose water rules it out. These are the nearest two, which is
// enough to tell whether the first is alone.
pub data Witnesses { nearest: Text, second: Text? = none }

spec fn Routes.reach_level_water(self, levels: Levels, id: Str) -> Bool {
  @manholes.has(id) and has_water(levels, id, :at_flood_height)
}

// Maps each pipe that the flood has plainly passed through to the manholes that show it: those
// whose water is level with the flood, and which the flood has no other way to reach. Water backs
// up pipes too, so a way against the flow counts.
pub fn Routes.passed_through(self, survey: Survey, levels: Levels) -> Map<Pipe, Witnesses> {
  claim every pipe, witnesses in result {
    not pipe.is_pumped and @reach_level_water(levels, witnesses.nearest)
  }

  claim every _, witnesses in result {
    if witnesses.second is some(id) { id != witnesses.nearest and @reach_level_water(levels, id) }
  }

  claim every pipe, _ in result { is_only_way_in(pipe, @pipes) }

  inlets = @pipes.group_by(pipe => pipe.to)
  unpumped = @surely_unpumped(survey)
  basin = Basin.around_flood(survey, levels)
  dominators = basin.ways.dominators(0)

  // Each witness is traced back to the flood, through the manholes that every way to it passes.
  // Once two have been traced through a manhole, the pipes from there back have all the witnesses
  // that are kept. So a third stops there, or a long flooded street would take quadratic time.
  var passed = Map<Pipe, Witnesses>(), witnesses_traced = Map<Int, Int>()
  for witness in @manholes {
    if not has_water(levels, witness, :at_flood_height) or not unpumped.has(witness) { continue }

    var at = number(basin.manholes, witness)
    while at != 0 and witnesses_traced.get(at) != 2 {
      witnesses_traced.increment(at)

      // Water can't first arrive from a neighbour that it only reaches through this manhole.
      entrances = basin.ways.successors(at).count(other => not dominators.dominates(at, other))
      ways_in = inlets[basin.manholes.key_at(at)].filter(pipe => not pipe.is_pumped)
      if entrances == 1 and ways_in is [only] {
        edit witnesses = passed.get_or_insert(only, Witnesses { nearest: witness })
        if witnesses.nearest != witness { witnesses.second = witness }
      }

      at = dominators.immediate_dominator(at) else panic("the flood reaches each of these manholes")
    }
  }

  passed
}

// The manholes that the flood reaches without a pipe that either of its ends calls pumped.
pub fn Routes.surely_unpumped(self, survey: Survey) -> Set<Text> {
  outlets = @pipes.filter(pipe => not survey.may_be_pumped(pipe)).group_by(pipe => pipe.from)
  starts: List<Text> = [survey.flooded]
  graph.reachable(starts, id => {
    pipes = outlets.get(id) else return []
    pipes.map(pipe => pipe.to)
  })
}

// All that the flood could fill, going either way along gravity pipes as far as normal flow. The
// flooded manhole is number 0, and `ways` has an edge in each direction for each pipe.
type Basin { manholes: Set<Text>, ways: graph.Graph }

fn Basin.around_flood(survey: Survey, levels: Levels) -> Basin {
  starts: List<Text> = [survey.flooded]
  manholes = graph.reachable(starts, id => neighbours(survey, levels, id))
  var ways =
    manholes.map(id => neighbours(survey, levels, id).map(other => number(manholes, other)))

  // A failed request may hide a way to any other manhole that wasn't fetched. One more node, which
  // is joined to them all, stands for those ways.
  if manholes.any(id => survey.failures.has(id)) {
    unknown =
      manholes.keys().filter(id => not survey.manholes.has(id)).map(id => number(manholes, id))
    for at in unknown { ways[at].push(manholes.size) }
    ways.push(unknown)
  }

  Basin { manholes, ways: graph.Graph.of_lists(ways) }
}

fn neighbours(survey: Survey, levels: Levels, id: Str) -> List<Text> {
  (survey.next_below(id) + survey.next_above(id)).filter(other => {
    not has_water(levels, other, :normal)
  })
}

fn number(manholes: Set<Text>, id: Str) -> Int {
  manholes.position(id) else panic("the flood can fill this manhole")
}
