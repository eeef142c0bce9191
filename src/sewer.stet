// The part of the utility's map that has been fetched so far.

pub type Metres = Decimal(3)

// Metres above the map's datum. The range takes in all the land on Earth.
pub type Height = Metres where -10_000 <= it <= 10_000

// The range is far more than any pipe measures, and keeps a sum of lengths from overflowing.
pub type Length = Metres where 0 <= it <= 1_000_000

pub fn height_of(metres: F64) -> Height? { Height.of(try Metres.from_float(metres, :half_even)) }

pub fn length_of(metres: F64) -> Length? { Length.of(try Metres.from_float(metres, :half_even)) }

// Any place where pipes meet or end, including a pump's wet well and an outfall.
pub data Manhole {
  id: Text,
  location: Text? = none,
  cover: Height? = none,
  invert: Height? = none,      // The bottom of the channel.
  high_water: Height? = none,  // In a wet well, the height that working pumps keep the water under.
  access: Access,
  is_outfall: Bool = false,
}

pub type Access = accessible | barred(reason: Text)

// Sewage runs from `from` to `to`. A pumped pipe stands for both a pump and its rising main.
pub data Pipe { id: Text, from: Text, to: Text, is_pumped: Bool, length: Length, diameter: Length? }

pub type Survey {
  pub readonly flooded: Text,
  pub readonly manholes: Map<Text, Manhole> = Map(),
  pub readonly failures: Map<Text, Text> = Map(),  // Why each of these couldn't be fetched.
  pipes_at: Map<Text, List<Pipe>> = Map(),
}

pub fn Survey.new(flooded: Str) -> Survey { Survey { flooded } }

// A pipe counts at both of its ends, even if the map only lists it at one.
pub fn Survey.add(edit self, take manhole: Manhole, pipes: [Pipe]) {
  for pipe in pipes {
    for end in [pipe.from, pipe.to] {
      edit known = @pipes_at.get_or_insert(end, [])
      if not known.any(other => other.is_same_as(pipe)) { known.push(pipe) }
    }
  }

  @manholes.put(manhole.id, manhole)
}

// If its two ends disagree on whether a pipe is pumped, it's kept as both kinds. Believing just one
// could hide either a pump or the pipes beyond it.
fn Pipe.is_same_as(self, other: Pipe) -> Bool {
  @id == other.id and @from == other.from and @to == other.to and @is_pumped == other.is_pumped
}

pub fn Survey.add_failure(edit self, id: Str, reason: Str) { @failures[id] = reason }

pub fn Survey.has_asked_for(self, id: Str) -> Bool { @manholes.has(id) or @failures.has(id) }

pub fn Survey.is_accessible(self, id: Str) -> Bool {
  @manholes.get(id) is some(manhole) and manhole.access is :accessible
}

pub fn Survey.outlets(self, id: Str) -> List<Pipe> {
  claim every pipe in result { pipe.from == id }

  pipes = @pipes_at.get(id) else return []
  pipes.filter(pipe => pipe.from == id)
}

pub fn Survey.inlets(self, id: Str) -> List<Pipe> {
  pipes = @pipes_at.get(id) else return []
  pipes.filter(pipe => pipe.to == id)
}

// The manholes that this one drains straight into, with no pump between.
pub fn Survey.next_below(self, id: Str) -> List<Text> {
  @outlets(id).filter(pipe => not pipe.is_pumped).map(pipe => pipe.to)
}

// The manholes that drain straight into this one, with no pump between.
pub fn Survey.next_above(self, id: Str) -> List<Text> {
  @inlets(id).filter(pipe => not pipe.is_pumped).map(pipe => pipe.from)
}

// The flooded manhole is overflowing, so its water stands at its cover.
pub fn Survey.flood_height(self) -> Height? { (try @manholes.get(@flooded)).cover }
