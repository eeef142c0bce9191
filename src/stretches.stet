// Joins the pipes that are still suspected into stretches, and ranks those.
import graph
import ./sewer { Pipe, Survey }
import ./signs { Clue, Sign, Signs }

pub type Likelihood = likely | possible | unlikely

// One pump, or gravity pipes that run end to end with no fork and no sign between them.
pub data Stretch {
  pipes: List<Pipe>,
  above: Clue,   // The nearest sign at or above its upper end.
  below: Clue?,  // The nearest at or below its lower end, but level water comes before any other.
  likelihood: Likelihood,
}

pub fn Stretch.is_pump(self) -> Bool { @pipes[0].is_pumped }

// From its upper end to its lower.
pub fn Stretch.manholes(self) -> List<Text> {
  claim @pipes.first() is some(top) and result == [top.from] + @pipes.map(pipe => pipe.to)

  var ids: List<Text> = [@pipes[0].from]
  for pipe in @pipes { ids.push(pipe.to) }
  ids
}

// Whether opening this manhole would show nothing new.
pub fn Stretch.knows_water_in(self, id: Str) -> Bool {
  @above.was_seen_in(id) or (@below is some(clue) and clue.was_seen_in(id))
}

// Returns the likeliest first, and among equals the nearest to the flood. `suspects` are some of
// `route_pipes`, in the same order.
pub fn rank(survey: Survey, suspects: [Pipe], route_pipes: [Pipe], signs: Signs) -> List<Stretch> {
  claim every pipe in suspects {
    any stretch in result { stretch.pipes.has(pipe) }
  }

  claim every stretch in result {
    every pipe in stretch.pipes { suspects.has(pipe) }
  }

  links = Links.of(route_pipes)
  unpumped = Links.of(route_pipes.filter(pipe => not survey.may_be_pumped(pipe)))
  outlook = Outlook.of(links, unpumped, signs)
  join(suspects, links, signs)
    .map(pipes => assess(survey, pipes, outlook))
    .sorted_by(stretch => Int(stretch.likelihood))
}

// The routes' pipes, by manhole. A pump ends its route, so it's no manhole's inlet.
type Links { inlets: Map<Text, List<Pipe>>, outlets: Map<Text, List<Pipe>> }

fn Links.of(pipes: [Pipe]) -> Links {
  Links {
    inlets: pipes.filter(pipe => not pipe.is_pumped).group_by(pipe => pipe.to),
    outlets: pipes.group_by(pipe => pipe.from),
  }
}

type Direction = up | down

fn Direction.opposite(self) -> Direction {
  if self is :up { :down } else { :up }
}

fn Links.next(self, id: Str, direction: Direction) -> List<Text> {
  match direction {
    :up => @above(id)
    :down => @below(id)
  }
}

fn Links.above(self, id: Str) -> List<Text> {
  pipes = @inlets.get(id) else return []
  pipes.map(pipe => pipe.from)
}

fn Links.below(self, id: Str) -> List<Text> {
  pipes = @outlets.get(id) else return []
  pipes.filter(pipe => not pipe.is_pumped).map(pipe => pipe.to)
}

fn Links.runs_through(self, id: Str) -> Bool {
  @inlets.get(id) is some([_]) and @outlets.get(id) is some([outlet]) and not outlet.is_pumped
}

fn join(suspects: [Pipe], links: Links, signs: Signs) -> List<List<Pipe>> {
  claim every pipe in suspects {
    any run in result { run.has(pipe) }
  }

  claim every run in result {
    every pipe in run { suspects.has(pipe) }
  }

  var runs = List<List<Pipe>>(), run_ending_at = Map<Text, Int>()
  for pipe in suspects {
    number = run_ending_at.get(pipe.from) else runs.size
    if number == runs.size { runs.push([pipe]) } else { runs[number].push(pipe) }
    if not pipe.is_pumped and links.runs_through(pipe.to) and not signs.has(pipe.to) {
      run_ending_at[pipe.to] = number
    }
  }

  runs
}

// The signs that each manhole has above and below it. Only `any_above` looks across a pipe that may
// be pumped.
type Outlook { above: Nearest, any_above: Nearest, below: Nearest, level_below: Nearest }

// By the manhole's id.
type Nearest = Map<Text, Sighting>

data Sighting { clue: Clue, pipes_away: Int }

// `unpumped` leaves out the links that may be pumped.
fn Outlook.of(links: Links, unpumped: Links, signs: Signs) -> Outlook {
  all = signs.keys()
  level = all.filter(id => signs[id].sign is :overflowing | :at_flood_height)
  Outlook {
    above: nearest(signs, all, unpumped, :up),
    any_above: nearest(signs, all, links, :up),
    below: nearest(signs, all, unpumped, :down),
    level_below: nearest(signs, level, unpumped, :down),
  }
}

// Gives each manhole the nearest of the `wanted` manholes' signs that it gets to in this direction,
// without passing another sign. Of those that are equally near, it's the one that ranks highest.
fn nearest(signs: Signs, wanted: [Text], links: Links, direction: Direction) -> Nearest {
  var found = Map<Text, Sighting>()
  in_sight = graph.reachable(wanted, id => {
    links.next(id, direction.opposite()).filter(other => not signs.has(other))
  })

  // These come nearest first, so each manhole's nearer neighbours are done before it.
  for id in in_sight {
    if signs.get(id) is some(clue) {
      found[id] = Sighting { clue, pipes_away: 0 }
      continue
    }

    best = links.next(id, direction)
        .filter_map(other => copy found.get(other))
        .min_by(sighting => (sighting.pipes_away, Int(best_rank(sighting.clue.sign, direction))))
      else panic("a nearer neighbour led here")
    found[id] = Sighting { ..best, pipes_away: best.pipes_away + 1 }
  }

  found
}

// The best that a stretch can rank with this sign above or below it.
fn best_rank(sign: Sign, direction: Direction) -> Likelihood {
  match direction {
    :up => gravity_likelihood(sign, :normal)
    :down => gravity_likelihood(:overflowing, sign)
  }
}

fn assess(survey: Survey, pipes: [Pipe], outlook: Outlook) -> Stretch {
  claim result.pipes == pipes

  first = pipes[0]
  joined_above = outlook.above.get(first.from)
  above =
    (joined_above else outlook.any_above.get(first.from) else panic("the flood is a sign")).clue
  if first.is_pumped {
    likelihood = pump_likelihood(above.sign, above.manhole == first.from)
    return Stretch { pipes, above, below: none, likelihood }
  }

  // If there may be a pump between the two signs, they aren't compared.
  bottom = pipes[pipes.size - 1].to
  if joined_above is none or pipes.any(pipe => survey.may_be_pumped(pipe)) {
    likelihood = gravity_likelihood(above.sign, none)
    return Stretch { pipes, above, below: outlook.below.get(bottom)?.clue, likelihood }
  }

  below = (outlook.level_below.get(bottom) else outlook.below.get(bottom))?.clue
  Stretch { pipes, above, below, likelihood: gravity_likelihood(above.sign, below?.sign) }
}

table gravity_likelihood(above: Sign, below: Sign?) -> Likelihood {
  :normal | _                        => :unlikely
  _       | some(:overflowing) or some(:at_flood_height) => :unlikely
  _       | some(:normal)            => :likely
  _       | some(:backed_up) or none => :possible
}

table pump_likelihood(above: Sign, is_in_wet_well: Bool) -> Likelihood {
  :normal | _     => :unlikely
  _       | true  => :likely
  _       | false => :possible
}
