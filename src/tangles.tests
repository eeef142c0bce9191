// Maps of five manholes that are joined in any way at all, with sensors that read anything.
import ./crew { Sight, Visits }
import ./readings { Sensor }
import ./samples
import ./sewer { Height, Manhole, Pipe, Survey }

pub type Spot = f | a | b | c | d

pub data Link { from: Spot, to: Spot, is_pumped: Bool }

// Some of these are level with each other, and some just miss.
pub table Depth | height: Height {
  low           | 9.1
  nearly_full   | 9.25
  full          | 9.3
  under_flood   | 11.84
  nearly_level  | 11.85
  level         | 12
  over_flood    | 12.15
  too_high      | 12.16
}

pub data Tangle { links: List<Link>, gauges: List<(Spot, Depth)> }

pub fn Spot.id(self) -> Text { @name.upper_ascii() }

// Puts gravity pipes between these manholes before the others.
pub fn Tangle.with_links(self, ends: [(Spot, Spot)]) -> Tangle {
  Tangle { ..self, links: ends.map(((from, to)) => Link { from, to, is_pumped: false }) + @links }
}

// Each has its own id, so a link that's repeated is a parallel pipe.
pub fn Tangle.pipes(self) -> List<Pipe> {
  var pipes: List<Pipe> = [samples.pipe("F>A")]
  for n, link in @links {
    sketch = "{link.from.id()}{if link.is_pumped { "^" } else { ">" }}{link.to.id()}"
    pipes.push(Pipe { ..samples.pipe(sketch), id: "P{n}" })
  }

  pipes
}

pub fn Tangle.survey(self, failed: Spot? = none, unfetched: Spot? = none) -> Survey {
  var survey = Survey.new("F")
  for spot in Spot.all {
    id = spot.id()
    if spot == failed { survey.add_failure(id, "no answer") }
    if spot == failed or spot == unfetched { continue }

    manhole = Manhole { ..samples.manhole(id), cover: if spot is :f { 12 } else { 13 } }
    samples.add(edit survey, manhole, @pipes().filter(pipe => pipe.from == id or pipe.to == id))
  }

  survey
}

pub fn Tangle.sensors(self) -> List<Sensor> {
  @gauges.map(((spot, depth)) => samples.sensor(spot.id(), depth.height))
}

// `listed` has a pipe for each kind that it's given, and `gravity` those that no end calls pumped.
pub data Dispute { survey: Survey, listed: List<Pipe>, gravity: List<Pipe> }

// The lower end of one pipe calls it pumped, and may also say that it runs the other way.
pub fn Tangle.dispute(self, at: Int, is_reversed: Bool) -> Dispute {
  pipes = @pipes()
  pipe = pipes[at]
  var survey = @survey(), pump = Pipe { ..pipe, is_pumped: true }
  if is_reversed { swap(edit pump.from, edit pump.to) }
  survey.add_pipes([pump])
  Dispute {
    survey,
    listed: pipes.filter(other => other != pump) + [pump],
    gravity: pipes.filter(other => other != pipe and not other.is_pumped),
  }
}

// Each choice runs the test again. The links are drawn at random, so later pipes would add time but
// no new kind of case.
const max_disputed = 4

// Runs the test with each of the first few pipes in dispute, reversed and not.
pub fn Tangle.each_dispute(self) -> Dispute {
  @dispute(each(0..min(@pipes().size, max_disputed)), each(false, true))
}

// If a manhole is seen twice, the later sight counts.
pub fn visits_of(seen: [(Spot, Sight)]) -> Visits {
  Visits { sights: Map.of(seen, ((spot, sight)) => (spot.id(), sight)) }
}

pub fn drains_to(pipes: [Pipe], upper: Str, lower: Str) -> Bool {
  var below: List<Text> = [upper]
  for _ in Spot.all {
    for pipe in pipes {
      if not pipe.is_pumped and below.has(pipe.from) { below.push_unique(pipe.to) }
    }
  }

  below.has(lower)
}

pub fn backwards(pipe: Pipe) -> Pipe { Pipe { ..pipe, from: pipe.to, to: pipe.from } }

pub fn both_ways(pipes: [Pipe]) -> List<Pipe> { pipes + pipes.map(backwards) }
