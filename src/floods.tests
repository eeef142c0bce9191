// Makes up a sewer, blocks one pipe and works out where the water goes, with none of the program's
// own reasoning. Manhole 0 is the outfall, and every other drains into one with a lower number.
import random
import ./readings { Reading, Reference, Sensor }
import ./samples
import ./sewer { Height, Manhole, Metres, Pipe, Survey }

pub data Flood {
  survey: Survey,
  honest: List<Sensor>,
  broken: List<Sensor>,  // Stale or faulty, and reading anything.
  path: List<Pipe>,      // From the flooded manhole down to the blocked pipe, which is last.
}

// Heights are in millimetres.
data Node { drains_to: Int, is_pumped: Bool, invert: Int, cover: Int }

pub fn generate(seed: u64) -> Flood {
  var rng = random.new(seed)
  nodes = lay_out(edit rng)
  blocked = 1 + rng.below(nodes.size - 1)

  // The water rises behind the blockage until it finds the lowest cover.
  var behind: List<Int> = [blocked]
  for n in blocked + 1..nodes.size {
    if not nodes[n].is_pumped and behind.has(nodes[n].drains_to) { behind.push(n) }
  }

  flooded = behind.min_by(n => nodes[n].cover) else panic("the blocked pipe has a manhole")
  var flood = Flood { survey: Survey.new("M{flooded}"), honest: [], broken: [], path: [] }
  failing_percent = [0, 10, 50][rng.below(3)]
  for n, node in nodes {
    if rng.below(100) < failing_percent {
      flood.survey.add_failure("M{n}", "no answer")
      continue
    }

    add_manhole(edit flood.survey, nodes, n, is_buried: rng.below(4) == 0)
    flowing = node.invert + 50
    water = if behind.has(n) { max(flowing, nodes[flooded].cover) } else { flowing }
    if rng.below(2) == 0 { flood.honest.push(sensor(edit rng, n, node, water, 1m)) }
    if rng.below(2) == 0 {
      lie = if water == flowing { nodes[flooded].cover } else { flowing }
      flood.broken.push(match rng.below(4) {
        0 => sensor(edit rng, n, node, lie, 16m)
        1 => sensor(edit rng, n, node, lie, 0s - 3m)
        2 => sensor(edit rng, n, node, node.invert - 500, 1m)
        else => Sensor { id: "L{n}", manhole: "M{n}", status: :faulty("fouled") }
      })
    }
  }

  var at = flooded
  loop {
    flood.path.push(outlet(nodes, at))
    if at == blocked { return flood }
    at = nodes[at].drains_to
  }
}

fn lay_out(edit rng: random.Rng) -> List<Node> {
  var nodes: List<Node> = [Node { drains_to: 0, is_pumped: false, invert: 0, cover: 9000 }]
  for n in 1..2 + rng.below(18) {
    drains_to = if rng.below(4) == 0 { rng.below(n) } else { n - 1 }
    is_pumped = rng.below(10) == 0
    invert = nodes[drains_to].invert + if is_pumped { -3000 } else { 50 + rng.below(400) }
    nodes.push(Node {
      drains_to,
      is_pumped,
      invert,
      cover: max(invert + 600, 2000 + rng.below(4000)),
    })
  }

  nodes
}

fn height(millimetres: Int) -> Height { Height(Metres.units(millimetres)) }

fn outlet(nodes: [Node], n: Int) -> Pipe {
  samples.pipe("M{n}{if nodes[n].is_pumped { "^" } else { ">" }}M{nodes[n].drains_to}")
}

fn add_manhole(edit survey: Survey, nodes: [Node], n: Int, is_buried: Bool) {
  var pipes = List<Pipe>()
  for other in 1..nodes.size {
    if other == n or nodes[other].drains_to == n { pipes.push(outlet(nodes, other)) }
  }

  manhole = Manhole {
    id: "M{n}",
    cover: height(nodes[n].cover),
    invert: height(nodes[n].invert),
    high_water: height(nodes[n].invert + 500),
    access: if is_buried { :barred("buried") } else { :accessible },
  }

  survey.add(manhole, pipes)
}

fn sensor(edit rng: random.Rng, n: Int, node: Node, water: Int, age: Duration) -> Sensor {
  reference = Reference.all[rng.below(3)]
  distance = match reference {
    :above_invert => water - node.invert
    :below_cover => node.cover - water
    :above_datum => water
  }

  reading = Reading { taken: samples.freshness.now - age, distance: height(distance), reference }
  Sensor { id: "L{n}", manhole: "M{n}", status: :working(reading) }
}
