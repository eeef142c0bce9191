// which-manhole ADDRESS
//
// Narrows down where a blocked sewer should be opened. MAP_URL and SENSORS_URL say where the
// utility's map and its level sensors are.
import cli
import client
import io
import printf
import settings
import tasks
import ./crew { Visits }
import ./findings
import ./map_server { Address, Id }
import ./readings { Freshness }
import ./remote { Server }
import ./report
import ./sensor_server
import ./walk

// Says where to look for the blockage that floods an address. Set MAP_URL and SENSORS_URL first.
data Options {
  address: List<Text>,
  manhole: Id?,              // start from this manhole, and not from an address
  full: List<Id>,            // the crew found this manhole full
  low: List<Id>,             // the crew found this manhole low
  no_access: List<Id>,       // the crew couldn't open this manhole
  short: Bool,               // print a short report, with only the first stretch and the next step
  reach: Size = 30,          // how many pipes to follow downstream
  branch_reach: Size = 3,    // how many pipes to follow up each side branch
  max_age: Period = 15m,     // a reading that's older than this is stale
  time_limit: Period = 30s,  // how long to wait for each of the address, the map and the sensors
}
  where address.is_empty() != (manhole is none), "give either an address or --manhole",
    address.all(word => not word.is_blank()), "the address can't be blank"

Options is cli.Cli {
  address as "ADDRESS",
  manhole as "--manhole ID",
  full as "--full ID",
  low as "--low ID",
  no_access as "--no-access ID"
}

type Period = Duration where it > 0s, "must be more than 0s"

const incomplete_code: u8 = 1
const usage_code: u8 = 2
const no_map_code: u8 = 3

// Why no report could be made.
data Stopped { exit_code: u8, lines: List<Text> }

spec fn Options.tell_of(self, visits: Visits) -> Bool {
  every id: Id {
    (visits.sights.get(id) == :full) == @full.has(id)
      and (visits.sights.get(id) == :low) == @low.has(id)
      and visits.no_access.has(id) == @no_access.has(id)
  }
}

fn Options.visits(self) -> Visits {
  claim fails == any id in @low { @full.has(id) }
  claim if succeeds { @tell_of(result) }

  var visits = Visits { no_access: Set.of(@no_access) }
  for id in @full { visits.sights[id] = :full }
  if @low.first_where(id => visits.sights.has(id)) is some(both) {
    fail Stopped { exit_code: usage_code, lines: ["{both} can't be both full and low"] }
  }

  for id in @low { visits.sights[id] = :low }
  visits
}

fn connect(name: Str, url: Url?) -> Server {
  given = url else fail Stopped { exit_code: usage_code, lines: ["{name} isn't set"] }
  remote.server(given) catch e {
    fail Stopped { exit_code: usage_code, lines: ["{name}: {e.operator_message()}"] }
  }
}

fn locate(map: Server, typed: Str) -> Address {
  // **There's never a report for an address that only resembles the one typed.**
  claim if succeeds { result.is_named_by(typed) }

  matches = map_server.find_address(map, typed) catch e {
    fail Stopped { exit_code: no_map_code, lines: ["can't look up the address: {e.reason}"] }
  }

  if matches.is_empty() {
    fail Stopped { exit_code: usage_code, lines: ["the map has no address like {typed}"] }
  }

  exact = map_server.exact_matches(matches, typed)
  first = exact.first() else fail ask_to_choose("no address matches exactly", matches)
  if exact.all(other => other.manhole == first.manhole) { return first }

  fail ask_to_choose("several manholes match", exact)
}

fn ask_to_choose(why: Str, choices: [Address]) -> Stopped {
  var lines: List<Text> = ["{why}, so choose one:"]
  for choice in choices {
    lines.push("  --manhole {choice.manhole}  ({choice.address})")
  }

  Stopped { exit_code: usage_code, lines }
}

fn run(options: Options) -> u8 {
  // **A map request that failed is an unexplored branch, and never a dead end,** from the request
  // to the findings that the report is written from.
  claim before report.write(_, found, _, _) {
    every remote.request<walk.Fetched>(id, _) failed _ {
      not found.dead_ends.has(id) and any branch in found.unexplored { branch.manhole == id }
    }
  }

  // A reading is stale at the age that the user chose.
  claim before findings.diagnose(_, _, freshness, _) { freshness.max_age == options.max_age }

  // The report goes by all that the crew found.
  claim before report.write(_, found, _, _) { options.tell_of(found.visits) }

  visits = options.visits()
  map = connect("MAP_URL", settings.url("MAP_URL"))
  sensors = connect("SENSORS_URL", settings.url("SENSORS_URL"))
  flooded = if options.manhole is some(id) {
    copy id
  } else {
    found = tasks.limit_waits(options.time_limit, () => locate(map, options.address.join(" ")))
    Console.print(printf.replace_control_chars("{found.address} drains to {found.manhole}."))
    found.manhole
  }

  // A request that the time limit cuts short fails like any other, and the report shows it.
  reach = walk.Reach { downstream: options.reach, up_branches: options.branch_reach }
  survey = tasks.limit_waits(options.time_limit, () => {
    walk.explore(flooded, reach, id => {
      claim if succeeds { map_server.fetch_manhole(id: id) returned _ }

      map_server.fetch_manhole(map, id)
    })
  })

  gathered = tasks.limit_waits(options.time_limit, () => {
    sensor_server.gather(sensors, survey.manholes.keys())
  })

  freshness = Freshness { now: Clock.now(), max_age: options.max_age }
  diagnosis = findings.diagnose(survey, gathered.sensors, freshness, visits)
  Console.print(report.write(survey, diagnosis, gathered.failures, options.short).trim_end())
  if survey.failures.is_empty() and gathered.failures.is_empty() { 0 } else { incomplete_code }
}

fn main() -> u8 {
  options = cli.read<Options>("which-manhole") catch e { return cli.report(e) }

  // The report says which requests failed, so the client needn't log them too.
  with Http = client.new_pool(quiet: true) {
    run(options) catch Stopped(stopped) {
      message = stopped.lines.map(line => printf.replace_control_chars(line)).join("\n")
      io.print_error("which-manhole: {message}")
      stopped.exit_code
    }
  }
}
