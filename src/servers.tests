// Stand-ins for the map and the sensors, for the tests of the whole command. They're named "map"
// and "sensors", and answer as API.md says unless a test gives them trouble.
import json
import server/scenarios { FakeResponse, PeerRequest, Peers }
import ./map_server { Address }
import ./sewer { Manhole, Pipe, Survey }

// A sensor's id, its manhole, and the water's depth in millimetres.
pub type Depth = (Text, Text, Int)

// This server answers `count` requests in any `seconds`, and asks the others to wait that long.
pub data Rate { server: Text, count: Int = 1, seconds: Int = 1, status: Int = 429 }

// What a server does when it's asked about one manhole, in place of answering at once.
pub type Trouble = slow | once(FakeResponse) | always(FakeResponse)

// A request, and the wait that it was answered with. `about` is its manhole or address.
pub data Arrival { server: Text, route: Text, about: Text, at: Moment, wait: Duration? }

pub shared type Servers {
  map: Survey,
  depths: List<Depth>,
  addresses: List<Address>,
  offered: List<Address>? = none,
  misdrawn: Map<Text, List<Pipe>> = Map(),
  reading_age: Duration = 5m,
  troubles: Map<(Text, Text), Trouble> = Map(),  // By the server and the manhole.
  rate: Rate? = none,
  answered_at: List<Moment> = [],  // By the server that has a rate.
  pub arrivals: List<Arrival> = [],
}

// ## Setting them up

// Each of the addresses comes with the manhole that it drains to.
pub fn Servers.new(take map: Survey, take depths: List<Depth>, addresses: [(Str, Str)]) -> Servers {
  Servers { map, depths, addresses: to_addresses(addresses) }
}

fn to_addresses(pairs: [(Str, Str)]) -> List<Address> {
  pairs.map(((address, manhole)) => Address { address, manhole })
}

pub fn Servers.serve(edit self, take map: Survey, take depths: List<Depth> = []) {
  @map = map
  @depths = depths
}

// Makes these the map's matches, whatever is typed.
pub fn Servers.offer(edit self, matches: [(Str, Str)]) { @offered = to_addresses(matches) }

// Makes this manhole list these pipes, whatever the map has.
pub fn Servers.misdraw(edit self, id: Str, take pipes: List<Pipe>) { @misdrawn[id] = pipes }

pub fn Servers.age_readings(edit self, age: Duration) { @reading_age = age }

pub fn Servers.trouble(edit self, server: Str, id: Str, take trouble: Trouble) {
  @troubles[(server, id)] = trouble
}

pub fn Servers.limit(edit self, take rate: Rate?) { @rate = rate }

pub fn wait_for(seconds: Int, status: Int = 429) -> FakeResponse {
  FakeResponse { status, headers: [("Retry-After", "{seconds}")] }
}

// ## What they were asked

// The manhole of each map request.
pub fn Servers.asked(self) -> List<Text> {
  @arrivals.filter(arrival => arrival.route == "GET manhole").map(arrival => arrival.about)
}

// When each map request for this manhole came.
pub fn Servers.times_asked(self, id: Str) -> List<Moment> {
  @arrivals
    .filter(arrival => arrival.server == "map" and arrival.about == id)
    .map(arrival => arrival.at)
}

// Every request to either server since the last call.
pub fn Servers.take_requests(edit self) -> List<Text> {
  replace(edit @arrivals, []).map(arrival => "{arrival.server} {arrival.route} {arrival.about}")
}

// ## What they answer

pub Servers is Peers {
  fn respond(edit self, request: PeerRequest) -> FakeResponse {
    [about] = request.query.values() else panic("a request is about one manhole or address")
    response = @over_limit(request) else match @next_trouble(request.peer, about) {
      none => @reply(request)
      some(:slow) => FakeResponse { ..@reply(request), delay_ms: 2500 }
      some(:once(instead) | :always(instead)) => instead
    }

    wait = if response.headers is [(_, seconds)] { seconds.to_int() } else { none }
    @arrivals.push(Arrival {
      server: request.peer,
      route: request.route.join(" "),
      about,
      at: request.at,
      wait: wait.map(Duration.from_seconds),
    })

    response
  }
}

fn Servers.next_trouble(edit self, server: Str, id: Str) -> Trouble? {
  trouble = copy try @troubles.get((server, id))
  if trouble is :once(_) { _ = @troubles.swap_remove((server, id)) }
  trouble
}

fn Servers.over_limit(edit self, request: PeerRequest) -> FakeResponse? {
  rate = try @rate
  if request.peer != rate.server { return none }

  recent = @answered_at.count(at => request.at - at < Duration.from_seconds(rate.seconds))
  if recent >= rate.count { return wait_for(rate.seconds, rate.status) }

  @answered_at.push(request.at)
  none
}

fn Servers.reply(self, request: PeerRequest) -> FakeResponse {
  body = match (request.peer, request.route) {
    ("map", ["GET", "addresses"]) => {
      typed = request.query["q"].lower_ascii()
      matches =
        copy @offered else @addresses.filter(found => found.address.lower_ascii().contains(typed))
      "\{\"matches\": {json.encode(matches)}\}"
    }
    ("map", ["GET", "manhole"]) => {
      id = request.query["id"]
      pipes = copy @misdrawn.get(id) else (@map.inlets(id) + @map.outlets(id))
      manhole_json(@map.manholes[id], pipes)
    }
    ("sensors", ["GET", "sensors"]) =>
      sensors_json(request.query["manhole"], @depths, request.at - @reading_age)
    else => panic("no other request is ever made")
  }

  FakeResponse { body }
}

pub fn manhole_json(manhole: Manhole, listed: [Pipe]) -> Text {
  pipes = listed.map(pipe => {
    json.object()
      .put("id", pipe.id)
      .put("from", pipe.from)
      .put("to", pipe.to)
      .put("kind", if pipe.is_pumped { "pumped" } else { "gravity" })
      .put("length_m", pipe.length)
      .put("diameter_mm", pipe.diameter?.units)
      .finish()
  })

  json.object()
    .put("id", manhole.id)
    .put("access", if manhole.access is :barred(reason) { reason[..] } else { "accessible" })
    .put("cover_m", manhole.cover)
    .put("invert_m", manhole.invert)
    .put("high_water_m", manhole.high_water)
    .put("outfall", manhole.is_outfall)
    .raw_list("pipes", pipes)
    .finish()
}

fn sensors_json(id: Str, depths: [Depth], taken: Moment) -> Text {
  entries = depths.filter(((_, at, _)) => at == id).map(((sensor, _, depth)) => {
    reading = json.object()
      .put("status", "ok")
      .put("time", "{taken}")
      .put("value", depth)
      .put("unit", "mm")
      .put("measured", "above_invert")
      .finish()
    "\"{sensor}\": {reading}"
  })

  "\{\"manhole\": \"{id}\", \"sensors\": \{{entries.join(",")}\}\}"
}
