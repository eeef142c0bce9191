// The utility's map. API.md describes what it answers.
import json { Json }
import unicode
import ./remote { Server, bad_answer }
import ./sewer { Height, Length, Manhole, Metres, Pipe }

pub data Address is Json { address: Text, manhole: Id }

data Addresses is Json { matches: List<Address> }

pub type Id = Text where not it.is_blank(), "can't be blank"

// `pipes` has no default, or an answer that lacked them would pass for a dead end.
data ManholeJson is Json {
  id: Id,
  location: Text?,
  cover_m: F64?,
  invert_m: F64?,
  high_water_m: F64?,
  access: Text?,
  outfall: Bool?,
  pipes: List<PipeJson>,
}

type PipeKind = gravity | pumped

data PipeJson { id: Id, from: Id, to: Id, kind: PipeKind, length_m: F64, diameter_mm: F64? }

// The server may match loosely, so these can be other houses.
pub fn find_address(map: Server, address: Str) -> List<Address> {
  map.get<Addresses>("/addresses?q={address}").matches
}

// The matches that are just what was typed, or else those that only add to it after a comma.
pub fn exact_matches(matches: [Address], typed: Str) -> List<Address> {
  wanted = address_key(typed)
  whole = matches.filter(found => address_key(found.address) == wanted)
  if not whole.is_empty() { return whole }

  matches.filter(found => address_key(found.address).starts_with("{wanted},"))
}

// Whether this is what was typed, or only adds to it after a comma.
pub spec fn Address.is_named_by(self, typed: Str) -> Bool {
  (key, wanted) = (address_key(@address), address_key(typed))
  key == wanted or (key.starts_with(wanted) and key.get(wanted.size) == ',')
}

// Ignores case and extra spaces.
fn address_key(address: Str) -> Text {
  unicode.name_key(unicode.words(address).join(" ").replace(" ,", ","))
}

spec fn is_as_sent(manhole: Manhole, pipes: [Pipe], sent: ManholeJson) -> Bool {
  manhole.id == sent.id
    and (manhole.access is :accessible) == (sent.access == "accessible")
    and pipes.size == sent.pipes.size
    and every i, pipe in sent.pipes {
      (pipes[i].id, pipes[i].from, pipes[i].to) == (pipe.id, pipe.from, pipe.to)
        and pipes[i].is_pumped == (pipe.kind is :pumped)
    }
}

// Returns the manhole, and every pipe that enters or leaves it.
pub fn fetch_manhole(map: Server, id: Str) -> (Manhole, List<Pipe>) {
  claim if succeeds {
    any Server.get<ManholeJson>(_, _) returned answer {
      answer.id == id and is_as_sent(result.0, result.1, answer)
    }
  }

  sent = map.get<ManholeJson>("/manhole?id={id}")
  if sent.id != id { fail bad_answer("it describes {sent.id}") }

  (to_manhole(sent), sent.pipes.map(pipe => to_pipe(pipe, id)))
}

fn to_manhole(sent: ManholeJson) -> Manhole {
  var cover = to_height(sent.cover_m), invert = to_height(sent.invert_m)
  if (cover, invert) is (some(top), some(bottom)) and top <= bottom {
    // One of them is wrong, and there's no telling which.
    cover = none
    invert = none
  }

  access = sent.access else "access unknown"
  Manhole {
    id: sent.id,
    location: sent.location,
    cover,
    invert,
    high_water: to_height(sent.high_water_m),
    access: if access == "accessible" { :accessible } else { :barred(access) },
    is_outfall: sent.outfall else false,
  }
}

fn to_pipe(sent: PipeJson, manhole: Str) -> Pipe {
  if sent.from != manhole and sent.to != manhole {
    fail bad_answer("pipe {sent.id} doesn't touch this manhole")
  }

  // Maps often have 0 for a diameter that was never measured.
  diameter = to_length((sent.diameter_mm else 0.0) / 1000.0)
  Pipe {
    id: sent.id,
    from: sent.from,
    to: sent.to,
    is_pumped: sent.kind is :pumped,
    length: to_length(sent.length_m),
    diameter: if diameter == 0 { none } else { diameter },
  }
}

fn to_height(sent: F64?) -> Height? {
  number = try sent
  sewer.height_of(number) else fail bad_answer("a height is out of range")
}

fn to_length(number: F64) -> Length {
  sewer.length_of(number) else fail bad_answer("a pipe's size is out of range")
}
