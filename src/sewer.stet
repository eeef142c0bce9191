// The part of the utility's map that has been fetched so far.
part proofs/sewer

import graph

pub type Metres = Decimal(3)

// Metres above the map's datum. The range takes in all the land on Earth.
pub type Height = Metres where -10_000 <= it <= 10_000

// The range is far more than any pipe measures, and keeps a sum of lengths from overflowing.
pub type Length = Metres where 0 <= it <= 1_000_000

pub fn height_of(metres: F64) -> Height? { Height.of(try Metres.from_float(metres, :half_even)) }

pub fn length_of(metres: F64) -> Length? { Length.of(try Metres.from_float(metres, :half_even)) }

// Any place where pipes meet or end, including a pump's wet well and an outfall.
pub data Manhole {
  id: Text,
  location: Text? = none,
  cover: Height? = none,
  invert: Height? = none,      // The bottom of the channel.
  high_water: Height? = none,  // In a wet well, the height that working pumps keep the water under.
  access: Access,
  is_outfall: Bool = false,
}

pub type Access = accessible | barred(reason: Text)

// Sewage runs from `from` to `to`. A pumped pipe stands for both a pump and its rising main.
pub data Pipe { id: Text, from: Text, to: Text, is_pumped: Bool, length: Length, diameter: Length? }

pub type Survey {
  pub readonly flooded: Text,
  pub readonly manholes: Map<Text, Manhole> = Map(),
  pub readonly failures: Map<Text, Text> = Map(),  // Why each of these couldn't be fetched.
  pipes_at: Map<Text, List<Pipe>> = Map(),
}

pub fn Survey.new(flooded: Str) -> Survey { Survey { flooded } }

// This is written apart from `Pipe.key`, which it checks.
spec fn includes(pipes: [Pipe], sent: Pipe) -> Bool {
  any pipe in pipes {
    (pipe.id, pipe.from, pipe.to, pipe.is_pumped) == (sent.id, sent.from, sent.to, sent.is_pumped)
  }
}

// Whether this pipe is an outlet of its upper manhole, and an inlet of its lower one.
pub spec fn Survey.knows(self, pipe: Pipe) -> Bool {
  includes(@outlets(pipe.from), pipe) and includes(@inlets(pipe.to), pipe)
}

pub fn Survey.add_manhole(edit self, take manhole: Manhole) {
  claim @manholes.get(manhole.id) == manhole
  claim every id: Text {
    id == manhole.id or @manholes.get(id) == (old @manholes).get(id)
  }

  claim @flooded == old @flooded and identical(@failures, old @failures)
  claim identical(@pipes_at, old @pipes_at)

  @manholes.put(manhole.id, manhole)
}

// Adds pipes that were fetched together. Each counts at both of its ends, even if the map only
// lists it at one.
//
// Two ends can disagree on a pipe's size. One that's already known stays as it is. A new one has
// the first length that these give it, but the smallest diameter, since their order comes from the
// map's order of pipes, which mustn't change how likely a stretch is.
pub fn Survey.add_pipes(edit self, pipes: [Pipe]) {
  claim @flooded == old @flooded and identical(@failures, old @failures)
  claim identical(@manholes, old @manholes)

  // No pipe is lost, and none is made up.
  claim every pipe in pipes { @knows(pipe) }
  claim every pipe: Pipe {
    if (old self).knows(pipe) { @knows(pipe) }
  }

  claim every pipe: Pipe {
    if @outlets(pipe.from).has(pipe) {
      (old self).outlets(pipe.from).has(pipe) or is_drawn_from(pipe, pipes)
    }
  }

  diameters = smallest_diameters(pipes)
  for at, pipe in pipes {
    invariant every sent in pipes[..at] {
      includes(@kept_at(sent.from), sent) and includes(@kept_at(sent.to), sent)
    }

    invariant every id: Text {
      every kept in (old self).kept_at(id) { @kept_at(id).has(kept) }
    }

    invariant every id: Text {
      every kept in @kept_at(id) {
        (old self).kept_at(id).has(kept) or is_drawn_from(kept, pipes)
      }
    }

    sized = Pipe { ..pipe, diameter: diameters.get(pipe.key()) }
    prove is_drawn_from(sized, pipes)
    @add_if_new(pipe.from, sized)
    @add_if_new(pipe.to, sized)
  }
}

// Whether this is one of the pipes that were sent, with a diameter that was sent for that pipe.
spec fn is_drawn_from(pipe: Pipe, sent: [Pipe]) -> Bool {
  any other in sent { Pipe { ..other, diameter: pipe.diameter } == pipe }
    and any other in sent { Pipe { ..other, length: pipe.length } == pipe }
}

fn smallest_diameters(pipes: [Pipe]) -> Map<PipeKey, Length> {
  claim every pipe in pipes {
    any other in pipes {
      other.key() == pipe.key() and other.diameter == result.get(pipe.key())
    }
  }

  var diameters = Map<PipeKey, Length>()
  for at, pipe in pipes {
    invariant every key, least in diameters {
      any other in pipes { other.key() == key and other.diameter == least }
    }

    invariant every other in pipes[..at] { other.diameter is none or diameters.has(other.key()) }

    diameter = pipe.diameter else continue
    edit least = diameters.get_or_insert(pipe.key(), diameter)
    if diameter < least { least = diameter }
  }

  diameters
}

fn Survey.add_if_new(edit self, end: Str, pipe: Pipe) {
  claim includes(@kept_at(end), pipe)
  claim @kept_at(end) == (old self).kept_at(end)
    or @kept_at(end) == (old self).kept_at(end) + [pipe]
  claim every id: Text { id == end or @kept_at(id) == (old self).kept_at(id) }

  edit known = @pipes_at.get_or_insert(end, [])
  if not known.any(other => other.key() == pipe.key()) { known.push(pipe) }
}

spec fn Survey.kept_at(self, id: Str) -> [Pipe] { @pipes_at.get(id) else [] }

type PipeKey = (Str, Str, Str, Bool)

// What a pipe is known by. If its two ends disagree on whether it's pumped, it's kept as both
// kinds. Believing just one could hide either a pump or the pipes beyond it.
fn Pipe.key(self) -> PipeKey { (@id, @from, @to, @is_pumped) }

pub fn Survey.add_failure(edit self, id: Str, reason: Str) { @failures[id] = reason }

pub fn Survey.has_asked_for(self, id: Str) -> Bool { @manholes.has(id) or @failures.has(id) }

pub fn Survey.asked_count(self) -> Int { @manholes.size + @failures.size }

pub fn Survey.is_accessible(self, id: Str) -> Bool {
  @manholes.get(id) is some(manhole) and manhole.access is :accessible
}

pub fn Survey.outlets(self, id: Str) -> List<Pipe> {
  claim every pipe in result { pipe.from == id }

  pipes = @pipes_at.get(id) else return []
  pipes.filter(pipe => pipe.from == id)
}

pub fn Survey.inlets(self, id: Str) -> List<Pipe> {
  claim every pipe in result { pipe.to == id }

  pipes = @pipes_at.get(id) else return []
  pipes.filter(pipe => pipe.to == id)
}

// The manholes that this one may drain straight into, as some end of the pipe calls it gravity.
pub fn Survey.next_below(self, id: Str) -> List<Text> {
  claim every below: Text {
    result.has(below) == any pipe in @outlets(id) { pipe.to == below and not pipe.is_pumped }
  }

  @outlets(id).filter(pipe => not pipe.is_pumped).map(pipe => pipe.to)
}

// The manholes that may drain straight into this one.
pub fn Survey.next_above(self, id: Str) -> List<Text> {
  claim every above: Text {
    result.has(above) == any pipe in @inlets(id) { pipe.from == above and not pipe.is_pumped }
  }

  @inlets(id).filter(pipe => not pipe.is_pumped).map(pipe => pipe.from)
}

// This is written apart from `Survey.may_be_pumped`, which it checks.
pub spec fn Survey.is_called_pumped(self, pipe: Pipe) -> Bool {
  any other in @outlets(pipe.from) {
    other.is_pumped and other.id == pipe.id and other.to == pipe.to
  }
}

// Whether either of its ends calls this pipe pumped, whichever way that end says that it runs.
pub fn Survey.may_be_pumped(self, pipe: Pipe) -> Bool {
  claim if @is_called_pumped(pipe) { result }

  pipes = @pipes_at.get(pipe.from) else return false
  pipes.any(other => {
    other.is_pumped and other.id == pipe.id and (other.to == pipe.to or other.from == pipe.to)
  })
}

// Like `next_below`, but with no doubt about a pump, so that their levels can be compared.
pub fn Survey.surely_below(self, id: Str) -> List<Text> {
  claim every below in result {
    any pipe in @outlets(id) { pipe.to == below and not @is_called_pumped(pipe) }
  }

  @outlets(id).filter(pipe => not @may_be_pumped(pipe)).map(pipe => pipe.to)
}

pub fn Survey.surely_above(self, id: Str) -> List<Text> {
  claim every above in result {
    any pipe in @inlets(id) { pipe.from == above and not @is_called_pumped(pipe) }
  }

  @inlets(id).filter(pipe => not @may_be_pumped(pipe)).map(pipe => pipe.from)
}

// Whether these known pipes run end to end from `upper` to `lower`, and none may be pumped.
pub spec fn Survey.drains_along(self, way: [Pipe], upper: Str, lower: Str) -> Bool {
  last = way.last() else return upper == lower
  last.to == lower
    and @outlets(last.from).has(last)
    and @inlets(last.to).has(last)
    and not @may_be_pumped(last)
    and @drains_along(way[..way.size - 1], upper, last.from)
}

// These manholes, and all that they drain to by pipes that neither end calls pumped.
pub fn Survey.downstream(self, starts: [Text]) -> Set<Text> {
  claim every way: List<Pipe>, upper: Text, lower: Text {
    if starts.has(upper) and @drains_along(way, upper, lower) { result.has(lower) }
  } by {
    takes_in_lower(result, self, way, upper, lower)
  }

  graph.reachable(starts, id => @surely_below(id))
}

// These manholes, and all that drain to them by such pipes.
pub fn Survey.upstream(self, starts: [Text]) -> Set<Text> {
  claim every way: List<Pipe>, upper: Text, lower: Text {
    if starts.has(lower) and @drains_along(way, upper, lower) { result.has(upper) }
  } by {
    takes_in_upper(result, self, way, upper, lower)
  }

  graph.reachable(starts, id => @surely_above(id))
}

// The manholes off `main` that have no way to drain but by gravity to this junction, nearest first.
pub fn Survey.side_branches(self, main: Set<Text>, junction: Str) -> Set<Text> {
  graph.reachable(@feeders(main, junction), id => @feeders(main, id))
}

// The manholes off `main` whose only outlet runs by gravity into this one.
pub fn Survey.feeders(self, main: Set<Text>, id: Str) -> List<Text> {
  @surely_above(id).filter(above => not main.has(above) and @outlets(above).size == 1)
}

// The flooded manhole is overflowing, so its water stands at its cover.
pub fn Survey.flood_height(self) -> Height? { (try @manholes.get(@flooded)).cover }
