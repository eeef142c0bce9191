// Makes up a sewer, blocks one pipe and works out where the water goes, with none of the program's
// own reasoning. Manhole 0 is the outfall, and every pipe runs to a manhole with a lower number.
import random
import ./crew { Visits }
import ./findings { Findings }
import ./readings { Reading, Reference, Sensor }
import ./samples
import ./sewer { Height, Length, Manhole, Metres, Pipe, Survey }

pub type Layout =
  | tree    // Each manhole has one outlet.
  | uneven  // Like a tree, but with shallow manholes, other sizes of pipe and gaps in the map.
  | forked  // Some have a second: a fork, a parallel pipe or an overflow.

pub data Flood {
  survey: Survey,
  honest: List<Sensor>,  // In some floods these are exact, and in others out by up to 0.15 m.
  broken: List<Sensor>,  // Stale or faulty, and reading anything.
  blocked: Pipe,
  way: List<Text>,  // The manholes between the flooded one and the blocked pipe.
  full: List<Text>,  // The manholes that a crew would find full.
  spilling: Text?,  // If the flood is of water that escaped from behind the blockage, where it did.
}

// Heights are in millimetres.
data Node { invert: Int, cover: Int, has_mapped_cover: Bool = true }

// An overflow is a small pipe that leaves high in its manhole. A dry one is never reached.
type Kind = gravity | pumped | overflow | dry_overflow

// The map has no diameter for a pipe that isn't measured.
data Link { number: Int, from: Int, to: Int, kind: Kind, diameter: Int, is_measured: Bool = true }

data Town { nodes: List<Node>, links: List<Link> }

// `heights` has the water in each manhole.
data Water { flooded: Int, heights: List<Int>, spill: Link? = none }

const flowing_depth = 50
const max_sensor_error = 150

// A manhole that's this deep in water is full, by more than a sensor's error.
const full_depth = 650

pub fn generate(seed: u64, layout: Layout) -> Flood {
  var rng = random.new(seed)
  var town = lay_out(edit rng, layout)
  if layout is :uneven { town.roughen(edit rng) }
  blocked = town.links[rng.below(town.links.size)]
  open = town.links.filter(link => link != blocked and link.kind is :gravity | :overflow)
  water = back_up(edit rng, town, blocked, open)

  way = if water.spill is some(spill) {
    between(open, water.flooded, spill.to) + between(open, spill.from, blocked.from)
  } else {
    between(open, water.flooded, blocked.from)
  }

  var flood = Flood {
    survey: Survey.new(name(water.flooded)),
    honest: [],
    broken: [],
    blocked: blocked.pipe(),
    way: way.map(n => name(n)),
    full: [],
    spilling: water.spill.map(spill => name(spill.from)),
  }

  failing_percent = [0, 10, 50][rng.below(3)]
  error = [0, max_sensor_error][rng.below(2)]
  for n, node in town.nodes {
    if water.heights[n] >= town.full_from(n) { flood.full.push(name(n)) }
    if rng.below(100) < failing_percent {
      flood.survey.add_failure(name(n), "no answer")
      continue
    }

    add_manhole(edit flood.survey, town, n, is_buried: rng.below(4) == 0)
    if rng.below(2) == 0 {
      misread = [-error, error, rng.below(2 * error + 1) - error][rng.below(3)]
      flood.honest.push(sensor(edit rng, n, node, water.heights[n] + misread, 1m))
    }

    if rng.below(2) == 0 {
      flowing = node.invert + flowing_depth
      lie = if water.heights[n] == flowing { town.nodes[water.flooded].cover } else { flowing }
      flood.broken.push(match rng.below(4) {
        0 => sensor(edit rng, n, node, lie, 16m)
        1 => sensor(edit rng, n, node, lie, 0s - 3m)
        2 => sensor(edit rng, n, node, node.invert - 500, 1m)
        else => Sensor { id: "L{n}", manhole: name(n), status: :faulty("fouled") }
      })
    }
  }

  flood
}

// Rule 4: the blocked pipe is in a stretch, or beyond an unexplored branch.
pub fn Flood.is_covered_by(self, found: Findings) -> Bool {
  found.stretches.any(stretch => stretch.pipes.has(@blocked)) or found.unexplored.any(branch => {
    branch.manhole == @spilling or (branch.may_hide_blockage and @way.has(branch.manhole))
  })
}

// A truthful crew tries some manholes anywhere in the town, and may fail to open one again.
pub fn Flood.visit(self, seed: u64) -> Visits {
  var rng = random.new(seed), visits = Visits {}
  looking_percent = [10, 30, 100][rng.below(3)]
  for id in @survey.manholes.keys() + @survey.failures.keys() {
    if rng.below(100) < looking_percent {
      visits.sights[id] = if @full.has(id) { :full } else { :low }
    }

    if rng.below(5) == 0 { visits.no_access.add(id) }
  }

  visits
}

// ## The sewer

fn lay_out(edit rng: random.Rng, layout: Layout) -> Town {
  var town = Town { nodes: [Node { invert: 0, cover: 9000 }], links: [] }
  for n in 1..2 + rng.below(18) {
    to = if rng.below(4) == 0 { rng.below(n) } else { n - 1 }
    is_pumped = rng.below(10) == 0
    invert = town.nodes[to].invert + if is_pumped { -3000 } else { 50 + rng.below(400) }
    town.nodes.push(Node { invert, cover: max(invert + 600, 2000 + rng.below(4000)) })
    town.add_link(n, to, if is_pumped { :pumped } else { :gravity })

    if layout is :forked and rng.below(2) == 0 {
      other = if rng.below(4) == 0 { to } else { rng.below(n) }
      kind = [Kind.gravity, :overflow, :dry_overflow][rng.below(3)]
      town.add_link(n, other, if town.nodes[other].invert <= invert - 50 { kind } else { :pumped })
    }
  }

  town
}

fn Town.add_link(edit self, from: Int, to: Int, kind: Kind) {
  diameter = if kind is :overflow | :dry_overflow { 150 } else { 300 }
  @links.push(Link { number: @links.size, from, to, kind, diameter })
}

fn Town.roughen(edit self, edit rng: random.Rng) {
  for edit link in @links {
    link.diameter = [100, 150, 300, 1200][rng.below(4)]
    link.is_measured = rng.below(4) > 0

    edit node = @nodes[link.from]
    shallowest = node.invert + link.diameter + 200
    node.cover = if rng.below(3) == 0 { shallowest } else { max(node.cover, shallowest) }
    node.has_mapped_cover = rng.below(5) > 0
  }
}

// A manhole's first link is its main outlet, and the outfall goes by its inlet. A flood may not
// fill a big pipe, but a crew can see that the water is standing in it.
fn Town.full_from(self, n: Int) -> Int {
  link = @links.first_where(link => link.from == n) else @links[0]
  @nodes[n].invert + min(link.diameter, 300)
}

// Both of these count the start, and rely on the links being in order of their upper manholes.
fn upstream(links: [Link], start: Int) -> List<Int> {
  var found: List<Int> = [start]
  for link in links {
    if found.has(link.to) { found.push_unique(link.from) }
  }

  found
}

fn downstream(links: [Link], start: Int) -> List<Int> {
  var found: List<Int> = [start]
  for link in reverse links {
    if found.has(link.from) { found.push_unique(link.to) }
  }

  found
}

fn between(links: [Link], upper: Int, lower: Int) -> List<Int> {
  below = downstream(links, upper)
  upstream(links, lower).filter(n => below.has(n))
}

// ## The water

// The water rises behind the blockage until it finds the lowest cover. `open` is the links that it
// can run along. Some of it may escape by other pipes, but they can't take it all.
fn back_up(edit rng: random.Rng, town: Town, blocked: Link, open: [Link]) -> Water {
  behind = upstream(open, blocked.from)
  var water = Water {
    flooded: town.lowest_cover(behind),
    heights: town.nodes.map(node => node.invert + flowing_depth),
  }

  // Water that's escaping isn't level, but slopes a share of the way that the channel does.
  top = town.nodes[water.flooded]
  exits = open.filter(link => behind.has(link.from) and not behind.has(link.to))
  slope_percent = if exits.is_empty() { 0 } else { [0, 10, 50][rng.below(3)] }
  for n in behind {
    invert = town.nodes[n].invert
    sloped = top.cover - max(top.invert - invert, 0) * slope_percent / 100
    water.raise(n, max(sloped, min(invert + full_depth, top.cover)))
  }

  // What escapes can overload a manhole that the blocked pipe didn't feed, which backs up in turn.
  relieved = downstream(open, blocked.to)
  spills = exits.filter(link => {
    water.heights[link.from] >= town.nodes[link.from].invert + 600 and not relieved.has(link.to)
  })

  if rng.below(4) > 0 and rng.choice(spills) is some(spill) {
    pool = upstream(open, spill.to).filter(n => not behind.has(n))
    lowest = town.lowest_cover(pool)
    height = min(water.heights[spill.from] - [0, 100, 500][rng.below(3)], town.nodes[lowest].cover)
    for n in pool { water.raise(n, height) }
    if height == town.nodes[lowest].cover {
      water.flooded = lowest
      water.spill = spill
    }
  }

  water
}

fn Town.lowest_cover(self, among: [Int]) -> Int {
  among.min_by(n => @nodes[n].cover) else panic("water stands in some manhole")
}

fn Water.raise(edit self, n: Int, to: Int) { @heights[n] = max(@heights[n], to) }

// ## What the servers say

fn name(n: Int) -> Text { "M{n}" }

fn height(millimetres: Int) -> Height { Height(Metres.units(millimetres)) }

fn Link.pipe(self) -> Pipe {
  Pipe {
    id: "P{@number}",
    from: name(@from),
    to: name(@to),
    is_pumped: @kind is :pumped,
    length: 50,
    diameter: if @is_measured { Length(Metres.units(@diameter)) } else { none },
  }
}

fn add_manhole(edit survey: Survey, town: Town, n: Int, is_buried: Bool) {
  manhole = Manhole {
    id: name(n),
    cover: if town.nodes[n].has_mapped_cover { height(town.nodes[n].cover) } else { none },
    invert: height(town.nodes[n].invert),
    high_water: height(town.nodes[n].invert + 500),
    access: if is_buried { :barred("buried") } else { :accessible },
  }

  links = town.links.filter(link => link.from == n or link.to == n)
  samples.add(edit survey, manhole, links.map(link => link.pipe()))
}

fn sensor(edit rng: random.Rng, n: Int, node: Node, water: Int, age: Duration) -> Sensor {
  reference = Reference.all[rng.below(3)]
  distance = match reference {
    :above_invert => water - node.invert
    :below_cover => node.cover - water
    :above_datum => water
  }

  reading = Reading { taken: samples.freshness.now - age, distance: height(distance), reference }
  Sensor { id: "L{n}", manhole: name(n), status: :working(reading) }
}
