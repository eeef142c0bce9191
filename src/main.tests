// These tests run the real main against the fakes in servers.tests, on a simulated network and
// clock.
import time
import server/scenarios { CommandResult, FakeResponse, Peers, peer_address, run_command, set_peer }
import ./printed { lines_under, starting_with }
import ./samples
import ./servers { Rate, Servers, Trouble, manhole_json, wait_for }
import ./sewer { Manhole, Pipe, Survey }
import ./streets { chamber, named, outfall, street, street_with_overflow, street_with_pump }

with scenarios

// Unless a test serves another map, the blockage is in BC, so that A is backed up and D isn't.
with Peers = Servers(
  town_with_c_buried(),
  depths: [("sA", "A", 2950), ("sD", "D", 60)],
  addresses: [("12 Quay Street", "F"), ("112 Quay Street", "S"), ("Fish & Chips", "F")],
)

fn town_with_c_buried() -> Survey {
  var map = samples.survey("F>A A>B B>C C>D D>E S>C")
  samples.change(edit map, "C", (edit manhole) => manhole.access = :barred("buried"))
  map
}

fn with_servers(scene: fn()) {
  urls: [Str] = ["MAP_URL={peer_address("map")}", "SENSORS_URL={peer_address("sensors")}"]
  scenarios.run(main, autostart: false, settings: urls, scene)
}

fn unexplored(text: Str) -> List<Str> {
  text.lines().filter(line => line.contains(": unexplored, as "))
}

const unavailable: Trouble = :always(FakeResponse { status: 503 })

// ## From the options to the report

test "a report, from the address to the order for opening" {
  stdout = """
    12 Quay Street drains to F.
    Flood at F.
    The water stands at its cover, at a height of 12.000 m.

    WHERE TO LOOK
    Stretch A, likely: A to D, 150 m along AB, BC, CD
       Above: A is backed up level with the flood.
       Below: D is flowing normally.
       C can't be opened: buried.
    Only sensor sA says that A is level with the flood. If A is low, look upstream of it.
    Only sensor sD says that D is flowing normally. If D is full, look downstream of it.

    ORDER FOR OPENING MANHOLES
    Full means water over the top of the outgoing pipe, or standing deep and still in it.
    A wet well is full over its high-water mark. Anything less is low.
    Run this again with --full ID, --low ID or --no-access ID for every manhole tried.
    1. Stretch A: open B.
       If it's low, suspect A to B.
       If it's full, suspect B to D.

    PIPES FROM THE FLOOD
    FA  F to A  gravity  50 m  ruled out: A is level with the flood
    AB  A to B  gravity  50 m  stretch A
    BC  B to C  gravity  50 m  stretch A
    CD  C to D  gravity  50 m  stretch A

    SENSORS
    sA  in A  11.950 m, backed up level with the flood
    sD  in D  9.060 m, flowing normally

    """
  with_servers(() => {
    expect run_command("12 quay street") == CommandResult { stdout }
  })
}

test "an address has to lead to one manhole" {
  with_servers(() => {
    expect run_command("'fish & chips'").stdout.starts_with("Fish & Chips drains to F.\n")
    expect run_command("'fish & c'") == refusal(inexact, [("Fish & Chips", "F")])
    expect run_command("Mill Lane") == CommandResult {
      exit_code: 2,
      stderr: "which-manhole: the map has no address like Mill Lane\n",
    }

    run = run_command("Quay Street")
    expect run.exit_code == 2 and run.stderr.contains("  --manhole S  (112 Quay Street)\n")
  })
}

test "a wrong command line or setting exits with 2" {
  arguments = each(
    "",
    "' '",
    "fish --manhole F",
    "fish --reach -1",
    "fish --max-age 0s",
    "fish --full ' '",
    "fish --low",
    "fish --no-access ' '",
    "fish --short=yes",
    "MAP_URL= fish",
    "SENSORS_URL=nonsense fish",
  )
  with_servers(() => {
    run = run_command(arguments)
    expect run.exit_code == 2 and run.stdout == ""
  })
}

test "--max-age decides what's stale" {
  with_servers(() => {
    text = run_command("--manhole F --max-age 4m").stdout
    expect text.contains("Stretch A, possible: F to E, 250 m along FA, AB, BC, CD, DE\n")
    expect text.contains("sD  in D  not used: stale (5 min old)\n")
  })
}

test "by default, a reading is stale after 15 minutes" {
  (age, stretch) = each((15m - 1s, "likely: A to D,"), (15m + 1s, "possible: F to E,"))
  Peers.age_readings(age)
  with_servers(() => {
    expect run_command("--manhole F").stdout.contains("Stretch A, {stretch}")
  })
}

// F drains to M1, M1 to M2 and so on, and U1 to U5 lie upstream of it.
fn long_town() -> Text {
  "U5>U4 U4>U3 U3>U2 U2>U1 U1>F F>M1 " + List.filled_by(32, n => "M{n + 1}>M{n + 2}").join(" ")
}

test "by default, the walk goes 30 pipes downstream and 3 up a branch" {
  (options, last, highest) = each(("", 30, 3), ("--reach 2 --branch-reach 4", 2, 4))
  Peers.serve(samples.survey(long_town()))
  with_servers(() => { expect run_command("--manhole F {options}").exit_code == 0 })

  expect Peers.asked()
    == ["F"] + List.filled_by(last, n => "M{n + 1}") + List.filled_by(highest, n => "U{n + 1}")
}

test "by default, the walk is cut off after 30 seconds" {
  Peers.serve(samples.survey(long_town()))
  with_servers(() => {
    set_peer("map", :slow(4s))
    start = Clock.now()
    text = run_command("--manhole F").stdout
    expect 30s <= Clock.now() - start < 31s
    expect text.contains("\nM7, by M6M7: unexplored, as the map request failed (no answer in")
  })
}

test "--reach decides where the walk stops" {
  with_servers(() => {
    run = run_command("--manhole F --reach 1")
    expect run.exit_code == 0 and run.stdout.contains("B, by AB: unexplored, as the walk stopped")
  })
}

test "the walk goes on past a pipe that one end has backwards" {
  Peers.serve(street(8), [("a", "M6", 3000), ("b", "M7", 50)])
  Peers.misdraw("M3", [named("P2", "M2>M3"), named("P3", "M4>M3")])
  with_servers(() => {
    run = run_command("--manhole M1")
    expect run.exit_code == 0 and unexplored(run.stdout).is_empty()
    expect run.stdout.contains("WHERE TO LOOK\nStretch A, likely: M6 to M7, 50 m along P6\n")
    a = "SENSORS\na  in M6  12.000 m, backed up level with the flood\n"
    expect run.stdout.ends_with("{a}b  in M7  8.850 m, flowing normally\n")

    cut = run_command("--manhole M1 --reach 5")
    expect cut.exit_code == 0 and cut.stdout.ends_with(a)
    expect unexplored(cut.stdout) == [
      "M7, by P6: unexplored, as the walk stopped here (see --reach). The blockage may be beyond it.",
    ]
  })
}

test "the walk goes on past a failed request, if a bypass shows what lies beyond it" {
  var map = street()
  samples.add(edit map, chamber("Y", 12.5, 9.6), [named("Q1", "M2>Y"), named("Q2", "Y>M5")])
  samples.add(edit map, outfall("Z", 12.5, 9.2), [named("Q3", "M4>Z")])
  Peers.serve(map)
  Peers.trouble("map", "M3", unavailable)
  with_servers(() => {
    run = run_command("--manhole M1")
    expect run.exit_code == 1
    expect unexplored(run.stdout).map(line => line.cut(',').0) == ["M3"]
    expect run.stdout.cut_text("\nWHERE THE MAP ENDS\n").1 is some(ends)
      and ends.contains("Z: an outfall.")
  })
}

test "the water is found by its height, where each channel is lower than the last" {
  Peers.serve(street(), [("a", "M2", 2200), ("b", "M4", 50)])
  with_servers(() => {
    expect run_command("--manhole M1").stdout.ends_with("""
      SENSORS
      a  in M2  12.000 m, backed up level with the flood
      b  in M4  9.450 m, flowing normally

      """)
  })
}

test "the pipe above a fork ranks by the overflow's normal flow, whichever outlet is listed first" {
  map = street_with_overflow(is_listed_first: each(true, false))
  Peers.serve(map, [("x", "X", 50), ("b", "M3", 1400)])
  with_servers(() => {
    run = run_command("--manhole M1")
    expect run.exit_code == 0
    expect starting_with(run.stdout, "Stretch") == [
      "Stretch A, likely: M1 to M2, 50 m along P1",
      "Stretch B, likely: M2 to X, 50 m along Q",
      "Stretch C, possible: M2 to M3, 50 m along P2",
      "Stretch D, possible: M3 to M5, 100 m along P3, P4",
    ]
    expect starting_with(run.stdout, "   Below:")[0] == "   Below: X is flowing normally."
  })
}

test "a way down counts even if it loops back, by a pipe that one end has backwards" {
  Peers.serve(street(), [("a", "M3", 2400), ("b", "M5", 50)])
  Peers.misdraw("M4", [named("P3", "M4>M3"), named("P4", "M4>M5")])
  with_servers(() => {
    run = run_command("--manhole M1")
    expect run.exit_code == 0
    expect starting_with(run.stdout, "Stretch") == [
      "Stretch A, likely: M4 to M5, 50 m along P4",
      "Stretch B, unlikely: M2 to M3, 50 m along P2",
      "Stretch C, unlikely: M3 to M4, 50 m along P3",
      "Stretch D, unlikely: M4 to M3, 50 m along P3",
    ]
    expect starting_with(run.stdout, "   Below:")[1..]
      == List.filled(3, "   Below: M3 is backed up level with the flood.")
    expect run.stdout.count("ruled out") == 1
    expect run.stdout.contains("\nP1  M1 to M2  gravity  50 m  ruled out")
  })
}

test "a pipe's length is rounded half up, and a stretch's only after they're added" {
  pipes = [Pipe { ..named("P1", "M1>M2"), length: 50.5 }]
    + List.filled_by(3, n => Pipe { ..named("P{n + 2}", "M{n + 2}>M{n + 3}"), length: 50.4 })
  Peers.serve(street(listed_first: pipes))
  with_servers(() => {
    run = run_command("--manhole M1")
    expect run.exit_code == 0
    expect starting_with(run.stdout, "Stretch")
      == ["Stretch A, possible: M1 to M5, 202 m along P1, P2, P3, P4"]
    expect lines_under(run.stdout, "PIPES FROM THE FLOOD") == [
      "P1  M1 to M2  gravity  51 m  stretch A",
      "P2  M2 to M3  gravity  50 m  stretch A",
      "P3  M3 to M4  gravity  50 m  stretch A",
      "P4  M4 to M5  gravity  50 m  stretch A",
    ]
  })
}

// ## What the crew found

test "a manhole that the crew couldn't open is left out of the steps, and its sensor still counts" {
  with_servers(() => {
    run = run_command(
      "--manhole F --no-access D --no-access Z --no-access B --no-access D --no-access C"
    )
    expect run.exit_code == 0
    expect run.stdout.contains("""
      at a height of 12.000 m.

      WHAT THE CREW FOUND
      D: no access
      Z: no access, not used: not fetched from the map
      B: no access
      C: no access

      WHERE TO LOOK
      Stretch A, likely: A to D, 150 m along AB, BC, CD
         Above: A is backed up level with the flood.
         Below: D is flowing normally.
         B can't be opened: the crew says so.
         C can't be opened: the crew says so.
         D can't be opened: the crew says so.
      """)
    expect run.stdout.contains("MANHOLES\n1. Stretch A: open A, and work from there.\n\n")
  })
}

test "the full manholes are listed, then the low and then the inaccessible, each once" {
  with_servers(() => {
    run = run_command(
      "--no-access D --low E --full B --low D --full Z --full A --low E --full B 12 Quay Street"
    )
    expect run.exit_code == 0
    expect run.stdout.contains("""
      WHAT THE CREW FOUND
      B: full
      Z: full, not used: not fetched from the map
      A: full
      E: low
      D: low
      D: no access

      WHERE TO LOOK
      """)
  })

  expect Peers.asked() == ["F", "A", "B", "C", "D", "E", "S"]
}

test "a manhole can't be both full and low" {
  start = each("--manhole F", "12 Quay Street")
  stderr = "which-manhole: M3 can't be both full and low\n"
  with_servers(() => {
    expect run_command("{start} --full M3 --low M3") == CommandResult { exit_code: 2, stderr }
  })
}

test "of several that are both, the first --low is named, before any request is made" {
  stderr = "which-manhole: M3 can't be both full and low\n"
  with_servers(() => {
    expect run_command("--manhole M1 --full M2 --full M3 --low M3 --low M2")
      == CommandResult { exit_code: 2, stderr }
  })

  expect Peers.arrivals.is_empty()
}

test "a pump is still to be checked if its wet well can't be opened" {
  Peers.serve(street_with_pump(high_water: 9.3))
  with_servers(() => {
    run = run_command("--manhole M1 --full M5 --no-access M5")
    expect run.exit_code == 0
    expect starting_with(run.stdout, "Stretch")
      == ["Stretch A, likely: the pump at M5, or its rising main R"]
    expect run.stdout.contains("\n   M5 can't be opened: the crew says so.\n")
    expect lines_under(run.stdout, "ORDER FOR OPENING MANHOLES")
      == ["1. Stretch A: check that the pump is running and delivering."]
  })
}

test "a look isn't used if its manhole's request failed" {
  Peers.serve(samples.survey("F>M3 M3>M4 M4>M5"))
  Peers.trouble("map", "M4", unavailable)
  with_servers(() => {
    run = run_command("--manhole F --full M4")
    expect run.exit_code == 1 and not run.stdout.contains("ruled out")
    expect run.stdout.contains("\nM4: full, not used: not fetched from the map\n")
    expect run.stdout.contains("\nM4, by M3M4: unexplored, as the map request failed")
  })
}

// ## The short report

test "--short takes no value, and is in the help" {
  with_servers(() => {
    run = run_command("--short 12 Quay Street")
    expect run.exit_code == 0 and run.stdout.starts_with("12 Quay Street drains to F.\n")
    expect run.stdout.contains("\n1. Stretch A: open B.\n\nPIPES FROM THE FLOOD\n")
    expect not run.stdout.contains("SENSORS")
    expect run_command("--help").stdout.contains("\n  --short  ")
  })
}

test "--short changes no request and no exit code, whatever else is given or fails" {
  options = each(
    "12 Quay Street",
    "--manhole F --full A --low D --no-access B",
    "--manhole F --reach 2 --branch-reach 0 --max-age 1m --time-limit 5s",
  )
  failing = each("nothing", "a manhole", "the sensors")
  if failing == "a manhole" { Peers.trouble("map", "B", unavailable) }
  with_servers(() => {
    if failing == "the sensors" { set_peer("sensors", :status(404)) }
    full = run_command(options)
    requests = Peers.take_requests()
    short = run_command("{options} --short")
    expect Peers.take_requests().sorted() == requests.sorted()
    expect short.exit_code == full.exit_code and short.stderr == ""
    expect short.exit_code == if failing == "nothing" { 0 } else { 1 }
    expect short.stdout.contains("\nINCOMPLETE: ") == (failing != "nothing")
  })
}

// ## Addresses that resemble each other

const inexact = "no address matches exactly"
const ambiguous = "several manholes match"

fn refusal(why: Str, choices: [(Str, Str)]) -> CommandResult {
  lines = choices.map(((address, id)) => "  --manhole {id}  ({address})\n")
  CommandResult { exit_code: 2, stderr: "which-manhole: {why}, so choose one:\n{lines.join("")}" }
}

test "another house gets no report, even if it's the map's only match" {
  matches = [("12 Quay Street", "F"), ("22 Quay Street", "F")]
  offered = matches[..each(1, 2)]
  Peers.offer(offered)
  with_servers(() => {
    expect run_command("2 Quay Street") == refusal(inexact, offered)
  })
}

test "a street with a longer name gets no report" {
  offered = [("12 Quay Street North", "A")]
  Peers.offer(offered)
  with_servers(() => {
    expect run_command("12 Quay Street") == refusal(inexact, offered)
  })
}

test "case, extra spaces and the town can be left to the map" {
  Peers.offer([("112 Quay Street, Eastport", "A"), ("12 Quay Street, Eastport", "F")])
  with_servers(() => {
    text = run_command("'12  quay STREET'").stdout
    expect text.starts_with("12 Quay Street, Eastport drains to F.\n")
  })
}

test "a space before a comma is an extra one" {
  Peers.offer([("12 Quay Street, Eastport", "F")])
  with_servers(() => {
    expect run_command("12 Quay Street , Eastport").exit_code == 0
  })
}

test "an address in two towns is refused, unless a third match is just what was typed" {
  towns = [("12 Quay Street, Eastport", "F"), ("12 Quay Street, Westport", "A")]
  with_servers(() => {
    Peers.offer(towns)
    expect run_command("12 Quay Street") == refusal(ambiguous, towns)

    Peers.offer([towns[0], towns[1], ("12 Quay Street", "B")])
    expect run_command("12 Quay Street").stdout.starts_with("12 Quay Street drains to B.\n")
  })
}

// What comes between an address's commas. No two are the same place, and each has two spellings.
table Part   | plain: Str             | untidy: Str {
  two        | "2 Quay Street"        | "2  QUAY street"
  twelve     | "12 Quay Street"       | " 12 quay\u{a0}Street "
  north      | "12 Quay Street North" | "12 Quay Street   NORTH"
  town       | "Écluse"               | "éCLUSE"
  other_town | "Écluses"              | "écluses "
}

type Parts = List<Part> where 1 <= it.size <= 3

data Listing { parts: Parts, is_untidy: Bool, drains_to_a: Bool }

fn spelled(parts: [Part], is_untidy: Bool) -> Text {
  parts.map(part => if is_untidy { part.untidy } else { part.plain }).join(", ")
}

fn Listing.address(self) -> Address {
  Address { address: spelled(@parts, @is_untidy), manhole: if @drains_to_a { "A" } else { "F" } }
}

fn pairs(matches: [Address]) -> List<(Str, Str)> {
  matches.map(found => (found.address[..], found.manhole[..]))
}

test "a report is only for the place that was typed, however it's spelled" (
  others: List<Listing>,
  last: Listing,
  stray: Part,
  is_untidy: Bool,
) {
  listings = others + [last]
  typed: List<Part> = each([stray], copy last.parts[..each(1..=last.parts.size)])
  same = listings.filter(listing => listing.parts == typed)
  within = listings.filter(listing => listing.parts.first_items(typed.size) == typed)
  meant = (if same.is_empty() { within } else { same }).map(listing => listing.address())
  offered = listings.map(listing => listing.address())
  Peers.offer(pairs(offered))
  with_servers(() => {
    run = run_command("'{spelled(typed, is_untidy)}' --reach 0")
    if meant.is_empty() {
      expect run == refusal(inexact, pairs(offered))
    } else if meant.any(other => other.manhole != meant[0].manhole) {
      expect run == refusal(ambiguous, pairs(meant))
    } else {
      id = meant[0].manhole
      expect run.stdout.starts_with("{meant[0].address} drains to {id}.\nFlood at {id}.\n")
    }
  })
}

// ## Servers that fail

test "however a map request fails, its manhole is unexplored and not a dead end" {
  breakdown = each(
    FakeResponse { status: each(0, 204, 302, 404, 429, 500) },
    FakeResponse { body: each("", "<html>", `{"id": "B"}`) },
    FakeResponse {
      body: manhole_json(samples.manhole("B"), ["A>B", "B>C"].map(sketch => samples.pipe(sketch))),
      delay_ms: 6000,
    },
  )
  Peers.trouble("map", "B", :always(breakdown))
  with_servers(() => {
    run = run_command("--manhole F")
    expect run.exit_code == 1 and run.stderr == ""
    expect run.stdout.contains("INCOMPLETE: 1 map request failed.\n")
    expect run.stdout.contains("\nB, by AB: unexplored, as the map request failed")
    expect not run.stdout.contains("dead end")
  })
}

test "a request gets a second try if that may help" {
  (status, tries) = each((each(429, 500, 502, 503, 504), 2), (404, 1))
  Peers.trouble("map", "B", :always(FakeResponse { status: u16(status) }))
  with_servers(() => { expect run_command("--manhole F").exit_code == 1 })

  expect Peers.asked().count(id => id == "B") == tries
}

test "with no map, an address gets no report, and a manhole is unexplored" {
  with_servers(() => {
    set_peer("map", each(:down, :stall, :status(404)))
    by_address = run_command("fish")
    expect by_address.exit_code == 3 and by_address.stdout == ""

    by_manhole = run_command("--manhole F")
    expect by_manhole.exit_code == 1 and by_manhole.stdout.contains("\nF: unexplored")
  })
}

test "with no sensors, every pipe is still suspected" {
  with_servers(() => {
    set_peer("sensors", each(:down, :stall, :status(404)))
    run = run_command("--manhole F")
    expect run.exit_code == 1
    expect run.stdout.contains("Stretch A, possible: F to E,")
    expect run.stdout.contains("Couldn't ask about F, A, B, C, D, E, S: ")
  })
}

test "slow servers can't hold the report past the time limit" {
  with_servers(() => {
    set_peer("map", :slow(2s))
    set_peer("sensors", :stall)
    start = Clock.now()
    text = run_command("--manhole F --time-limit 5s").stdout
    expect Clock.now() - start < 11s
    expect text.contains("B, by AB: unexplored, as the map request failed (no answer in time)")
  })
}

test "the time limit covers looking up the address" {
  with_servers(() => {
    set_peer("map", :slow(2s))
    stderr = "which-manhole: can't look up the address: no answer in time\n"
    expect run_command("fish --time-limit 1s") == CommandResult { exit_code: 3, stderr }
  })
}

test "whatever is lost, the blocked pipe is suspected or lies beyond an unexplored branch" {
  with_servers(() => {
    set_peer("map", :flaky(40))
    set_peer("sensors", :flaky(40), optional: true)
    text = simulate(only: [], () => run_command("--manhole F")).stdout
    expect text.lines().any(line => {
      (line.starts_with("BC ") and line.contains("stretch"))
        or (["F:", "A,", "B,"].any(id => line.starts_with(id))
          and line.ends_with("may be beyond it."))
    })

    expect text.lines().all(line => line.starts_with("E:") or not line.contains("dead end"))
  })
}

// ## Servers that ask for a wait

test "a sensor server that allows one request a second loses no answers" {
  Peers.serve(street(each(6, 12)), [("a", "M4", 2600), ("b", "M5", 50)])
  with_servers(() => {
    unlimited = run_command("--manhole M1")
    expect unlimited.exit_code == 0 and unlimited.stdout.contains("Stretch A, likely: M4 to M5,")

    Peers.limit(Rate { server: "sensors" })
    expect run_command("--manhole M1") == unlimited
  })
}

test "a long wait is kept if it ends within the time limit" {
  seconds = each(31, 70, 80_000)
  Peers.serve(street())
  Peers.limit(Rate { server: "map", count: 3, seconds })
  with_servers(() => {
    start = Clock.now()
    run = run_command("--manhole M1 --time-limit {if seconds < 120 { "2m" } else { "23h" }}")
    expect run.exit_code == 0 and run.stdout.contains("Stretch A, possible: M1 to M5,")
    expect (Clock.now() - start).seconds() == seconds
  })
}

test "a shorter wait doesn't cut a longer one short" {
  var map = street()
  samples.add(edit map, outfall("X", 12.5, 9.8), [named("Q", "M1>X")])
  Peers.serve(map)
  Peers.trouble("map", "M2", :once(FakeResponse { ..wait_for(3), delay_ms: 200 }))
  Peers.trouble("map", "X", :once(FakeResponse { ..wait_for(1), delay_ms: 500 }))
  with_servers(() => {
    run = run_command("--manhole M1")
    expect Set.of(Peers.asked()[..3]) == Set.of(["M1", "M2", "X"])

    refused_at = Peers.times_asked("M2")[0] + 200ms
    expect Peers.arrivals[3..].all(arrival => arrival.at >= refused_at + 3s)
    expect run.exit_code == 0 and run == run_command("--manhole M1")
  })
}

test "a wait can be given as a date" {
  Peers.serve(street())
  with_servers(() => {
    // Such a date has no fraction of a second.
    until = Moment.from_seconds(Clock.now().seconds() + 3)
    refused = FakeResponse { status: 429, headers: [("Retry-After", time.format_http(until))] }
    Peers.trouble("map", "M3", :once(refused))
    run = run_command("--manhole M1")
    expect run.exit_code == 0 and run.stdout.contains("Stretch A, possible: M1 to M5,")
    expect Peers.times_asked("M3") is [_, again] and until <= again < until + 1.1s
  })
}

test "a refusal whose wait can't be read only has a second try" {
  Peers.serve(street())
  Peers.trouble("map", "M3", :always(FakeResponse {
    status: 429,
    headers: [("Retry-After", "soon")],
  }))

  with_servers(() => {
    run = run_command("--manhole M1")
    expect run.exit_code == 1 and run.stdout.contains("Stretch A, possible: M1 to M3,")
    expect unexplored(run.stdout).map(line => line.cut(',').0) == ["M3"]
  })

  expect Peers.times_asked("M3").size == 2
}

test "a manhole that's refused every time fails, and the rest are fetched" {
  (seconds, longest) = each((1, 10s), (45, 50ms))
  Peers.serve(street_with_overflow())
  Peers.trouble("map", "X", :always(wait_for(seconds)))
  with_servers(() => {
    start = Clock.now()
    run = run_command("--manhole M1")
    expect Clock.now() - start < longest
    expect run.exit_code == 1 and run.stdout.contains("\nM5: a dead end.")
    expect unexplored(run.stdout) == [
      "X, by Q: unexplored, as the map request failed (the server answered 429)."
        + " The blockage may be beyond it.",
    ]
  })
}

test "a manhole that's refused every time doesn't hold up a long queue of others" {
  Peers.serve(street(31))
  Peers.trouble("sensors", "M2", :always(wait_for(1)))
  with_servers(() => {
    start = Clock.now()
    text = run_command("--manhole M1").stdout
    expect Clock.now() - start < 5s
    expect text.ends_with("\nCouldn't ask about M2: the server answered 429.\n")
  })
}

// Several requests are under way at once in each ring of this sewer, and for its sensors.
const fan = "F>A F>B F>C F>D F>E A>G B>H"

// A's requests use up the rate too, and its waits are too short for the next request.
test "a manhole that's refused every time doesn't make a rate limit lose another" {
  Peers.serve(samples.survey(fan))
  Peers.trouble("map", "A", :always(wait_for(1)))
  Peers.limit(Rate { server: "map", seconds: 2 })
  with_servers(() => {
    expect unexplored(run_command("--manhole F").stdout).map(line => line.cut(',').0) == ["A"]
  })
}

test "a server that refuses everything takes little more than one wait for each manhole" {
  Peers.serve(street(12))
  Peers.limit(Rate { server: "sensors", count: 0 })
  with_servers(() => {
    start = Clock.now()
    text = run_command("--manhole M1").stdout
    expect Clock.now() - start < 16s
    expect text.ends_with(", M11, M12: the server answered 429.\n")
  })
}

type Count = Int where 1 <= it <= 3

type Seconds = Int where 0 <= it <= 3

// The kinds of trouble that the next test draws from.
type Mishap = slow | broken | refused(Seconds)

fn Mishap.trouble(self, refusal_status: Int) -> Trouble {
  match self {
    :slow => :slow
    :broken => :always(FakeResponse { status: 500 })
    :refused(seconds) => :always(wait_for(seconds, refusal_status))
  }
}

test "waits change no report, nothing is sent during one, and no manhole causes many" (
  mishaps: [Mishap?; 5],
  rate: (Count, Count)?,
  is_unavailable: Bool,
) {
  status = if is_unavailable { 503 } else { 429 }
  server = each("map", "sensors")
  var drawn = List<(Str, Mishap)>()
  for at, id in ["A", "C", "D", "E", "H"] {
    if mishaps[at] is some(mishap) { drawn.push((id, mishap)) }
  }

  Peers.serve(samples.survey(fan), [("sA", "A", 2950), ("sD", "D", 60)])
  with_servers(() => {
    for (id, mishap) in drawn {
      without_wait: Mishap = if mishap is :refused(_) { :refused(0) } else { mishap }
      Peers.trouble(server, id, without_wait.trouble(status))
    }

    unhindered = run_command("--manhole F --time-limit 10m")

    for (id, mishap) in drawn { Peers.trouble(server, id, mishap.trouble(status)) }
    Peers.limit(rate.map(((count, seconds)) => Rate { server, count, seconds, status }))
    run = run_command("--manhole F --time-limit 10m")
    expect run == unhindered
  })

  // A request that's already on its way can't be held back.
  arrivals = Peers.arrivals.filter(arrival => arrival.server == server)
  for refusal in arrivals {
    wait = refusal.wait else continue
    expect not arrivals.any(other => refusal.at + 20ms < other.at < refusal.at + wait)
  }

  if rate is none {
    refused = drawn.count(((_, mishap)) => mishap is :refused(1..))
    expect arrivals.count(arrival => arrival.wait is some(wait) and wait > 0s) <= 3 * refused
  }
}
