// Small sewers for the tests of every module.
import ./crew { Visits }
import ./cross_check
import ./findings { Findings }
import ./levels
import ./readings { Freshness, Reading, Sensor }
import ./sewer { Height, Manhole, Metres, Pipe, Survey }

pub fn manhole(id: Str) -> Manhole { Manhole { id, cover: 12, invert: 9, access: :accessible } }

// Reads "A>B" as a gravity pipe named AB, and "A^B" as a pumped one.
pub fn pipe(sketch: Str) -> Pipe {
  is_pumped = sketch.has('^')
  (from, some(to)) = sketch.cut(if is_pumped { '^' } else { '>' }) else panic("a pipe has two ends")
  Pipe { id: "{from}{to}", from, to, is_pumped, length: 50, diameter: 0.3 }
}

// Adds one of the map's answers.
pub fn add(edit sewer: Survey, take described: Manhole, pipes: [Pipe]) {
  sewer.add_manhole(described)
  sewer.add_pipes(pipes)
}

// Builds a sewer that's flooded at F from a sketch such as "F>A A>B". Its manholes are all alike:
// the channel is at 9 m, the top of the pipes at 9.3 m, and the cover at 12 m.
pub fn survey(sketch: Str, failed: [Str] = [], unfetched: [Str] = []) -> Survey {
  var built = Survey.new("F")
  for word in sketch.words() {
    link = pipe(word)
    for id in [link.from, link.to] {
      if failed.has(id) {
        built.add_failure(id, "no answer")
      } else if not unfetched.has(id) {
        add(edit built, manhole(id), [link])
      }
    }
  }

  built
}

// Changes a manhole that this sewer already has.
pub fn change(edit sewer: Survey, id: Str, how: fn(edit Manhole)) {
  var changed = copy sewer.manholes[id]
  how(edit changed)
  sewer.add_manhole(changed)
}

pub fn names(pipes: [Pipe]) -> Text { pipes.map(link => link.id).join(" ") }

pub const freshness = Freshness { now: Moment.epoch(), max_age: 15m }

pub fn sensor(at: Str, height: Height, age: Duration = 0s) -> Sensor {
  reading = Reading { taken: freshness.now - age, distance: height, reference: :above_datum }
  Sensor { id: "s{at}", manhole: at, status: :working(reading) }
}

// Reads "A=12 B=9.1" as fresh readings of those heights.
pub fn sensors(sketch: Str) -> List<Sensor> {
  sketch.words().map(word => {
    (at, some(number)) = word.cut('=') else panic("a reading has a height")
    sensor(at, Height(Metres.read(number) else panic("a height is a number")))
  })
}

// Reads "A=full B=low C=shut" as two looks, and a manhole that couldn't be opened.
pub fn visits(sketch: Str) -> Visits {
  var made = Visits {}
  for word in sketch.words() {
    match word.cut('=') {
      (id, some("full")) => made.sights[id] = :full
      (id, some("low")) => made.sights[id] = :low
      (id, some("shut")) => made.no_access.add(id)
      else => panic("a manhole is full, low or shut")
    }
  }

  made
}

pub fn measured(sewer: Survey, heights: Str) -> levels.Levels {
  levels.measure(sewer, cross_check.check(sewer, sensors(heights), freshness))
}

pub fn diagnosed(sewer: Survey, read: [Sensor] = [], tried: Visits = Visits {}) -> Findings {
  findings.diagnose(sewer, read, freshness, tried)
}
