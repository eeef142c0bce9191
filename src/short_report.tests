// What --short keeps of a report, and what it says of the rest.
import ./crew { Visits }
import ./floods
import ./printed { lines_under, reported, rows_under, starting_with }
import ./readings { Sensor }
import ./samples { diagnosed }
import ./sewer { Manhole, Survey }
import ./streets {
  chamber, gauge, named, outfall, street, street_with_m3_at, street_with_overflow, street_with_pump,
}
import ./tangles { Tangle }

const try_in_full = "If that doesn't find the blockage, run this again without --short."

const p1_and_p2: List<Text> = [
  "P1  M1 to M2  gravity  50 m  stretch A",
  "P2  M2 to M3  gravity  50 m  stretch A",
]

fn printed_steps(text: Str) -> List<Text> {
  lines_under(text, "ORDER FOR OPENING MANHOLES").filter(line => line.contains(". Stretch "))
}

// ## On small sewers

test "a short report has one step, and doesn't say what follows it" {
  expect reported(street(), is_short: true) == """
    Flood at M1.
    The water stands at its cover, at a height of 12.000 m.

    WHERE TO LOOK
    Stretch A, possible: M1 to M5, 200 m along P1, P2, P3, P4
       Above: M1 is overflowing.
       Below: no sensor shows how the water is flowing.

    ORDER FOR OPENING MANHOLES
    Full means water over the top of the outgoing pipe, or standing deep and still in it.
    A wet well is full over its high-water mark. Anything less is low.
    Run this again with --full ID, --low ID or --no-access ID for every manhole tried.
    1. Stretch A: open M4.

    WHERE THE MAP ENDS
    M5: a dead end. The blockage may be in a pipe that isn't mapped.

    PIPES FROM THE FLOOD
    P1  M1 to M2  gravity  50 m  stretch A
    P2  M2 to M3  gravity  50 m  stretch A
    P3  M3 to M4  gravity  50 m  stretch A
    P4  M4 to M5  gravity  50 m  stretch A

    """
}

test "a short report says that one stretch isn't shown" {
  text = reported(street_with_m3_at(11.56), [], samples.visits("M3=low"), is_short: true)
  expect lines_under(text, "WHAT THE CREW FOUND") == ["M3: low, but rules nothing out"]
  expect lines_under(text, "WHERE TO LOOK") == [
    "Stretch A, likely: M1 to M3, 100 m along P1, P2",
    "   Above: M1 is overflowing.",
    "   Below: M3 was found low.",
    "1 more stretch isn't shown, and the blockage may be in it.",
  ]
  expect printed_steps(text) == ["1. Stretch A: open M2."]
  expect lines_under(text, "PIPES FROM THE FLOOD") == p1_and_p2
}

test "a short report counts the other stretches before it names a lone sensor" {
  var survey = street()
  samples.add(edit survey, outfall("X", 12.5, 9.8), [named("Q1", "M1>X")])
  samples.add(edit survey, outfall("Y", 12.5, 9.8), [named("Q2", "M1>Y")])
  text = reported(survey, [gauge("b", "M3", 9.65)], is_short: true)
  expect lines_under(text, "WHERE TO LOOK") == [
    "Stretch A, likely: M1 to M3, 100 m along P1, P2",
    "   Above: M1 is overflowing.",
    "   Below: M3 is flowing normally.",
    "2 more stretches aren't shown, and the blockage may be in one of them.",
    "Only sensor b says that M3 is flowing normally. If M3 is full, look downstream of it.",
  ]
  expect printed_steps(text) == ["1. Stretch A: open M2."]
  expect rows_under(text, "WHERE THE MAP ENDS").map(row => row[0]) == ["X", "Y"]
  expect lines_under(text, "PIPES FROM THE FLOOD") == p1_and_p2
}

test "a short report names the lone sensors and the failed requests, but lists no sensors" {
  sensors = [gauge("a", "M2", 12), gauge("b", "M4", 9.45)]
  text = reported(street(), sensors, is_short: true)
  expect lines_under(text, "WHERE TO LOOK") == [
    "Stretch A, likely: M2 to M4, 100 m along P2, P3",
    "   Above: M2 is backed up level with the flood.",
    "   Below: M4 is flowing normally.",
    "Only sensor a says that M2 is level with the flood. If M2 is low, look upstream of it.",
    "Only sensor b says that M4 is flowing normally. If M4 is full, look downstream of it.",
  ]
  expect printed_steps(text) == ["1. Stretch A: open M3."]
  expect text.ends_with("""
    PIPES FROM THE FLOOD
    P1  M1 to M2  gravity  50 m  ruled out: M2 is level with the flood
    P2  M2 to M3  gravity  50 m  stretch A
    P3  M3 to M4  gravity  50 m  stretch A

    """)

  expect reported(street(), sensors, is_short: true, unread: Map.of_pairs([("M5", "no answer")]))
    == text.replace("12.000 m.\n", "12.000 m.\nINCOMPLETE: 1 sensor request failed.\n")
}

test "a report with nothing to leave out is the same when it's short" {
  (visits, order): (Str, List<Text>) =
    each(("M3=full M4=low", ["1. Stretch A: open M4, and work from there."]), ("M5=full", []))
  text = reported(street(), [], samples.visits(visits), is_short: true)
  expect text == reported(street(), [], samples.visits(visits))
  expect lines_under(text, "ORDER FOR OPENING MANHOLES") == order
}

test "a short report doesn't say what full means if only a later step asks" {
  survey = samples.survey("F>A F>B B>C")
  sensors = samples.sensors("A=9.1")
  expect reported(survey, sensors).contains("\nFull means")
  expect lines_under(reported(survey, sensors, is_short: true), "ORDER FOR OPENING MANHOLES")
    == ["1. Stretch A: open A, and work from there.", try_in_full]
}

test "a short report says what to do if working from a dry overflow finds nothing" {
  (survey, sensors) = (street_with_overflow(), [gauge("x", "X", 9.8)])
  expect lines_under(
    reported(survey, sensors, samples.visits("M2=full"), is_short: true),
    "ORDER FOR OPENING MANHOLES",
  ) == ["1. Stretch A: open X, and work from there.", try_in_full]
  expect not reported(survey, sensors, samples.visits("M2=full")).contains("--short")
}

test "a short report says what to do if the pump is running" {
  survey = street_with_pump(high_water: 9.3)
  expect lines_under(
    reported(survey, [gauge("w", "M5", 9.46)], is_short: true),
    "ORDER FOR OPENING MANHOLES",
  ) == ["1. Stretch A: check that the pump is running and delivering.", try_in_full]
}

test "a short report says what to do if none of Stretch A's manholes can be opened" {
  var survey = street_with_m3_at(11.56)
  expect not reported(survey, [], samples.visits("M3=low"), is_short: true).contains("--short")

  for id in ["M1", "M2", "M3"] {
    samples.change(edit survey, id, (edit manhole) => manhole.access = :barred("buried"))
  }

  expect lines_under(
    reported(survey, [], samples.visits("M3=low"), is_short: true),
    "ORDER FOR OPENING MANHOLES",
  ) == ["1. Stretch A: no manhole on it is known to be accessible.", try_in_full]
}

test "a short report's columns fit the pipes that it lists" {
  text = reported(samples.survey("F>A F>Faraway"), samples.sensors("A=9.1"), is_short: true)
  expect lines_under(text, "PIPES FROM THE FLOOD") == ["FA  F to A  gravity  50 m  stretch A"]
}

test "a short report keeps the other stretches' pipes that join Stretch A to the flood" {
  text = reported(samples.survey("F>A F>X A>B B>C"), samples.sensors("B=11 C=9.1"), is_short: true)
  expect text.contains("\n2 more stretches aren't shown")
  expect lines_under(text, "PIPES FROM THE FLOOD") == [
    "FA  F to A  gravity  50 m  stretch B",
    "AB  A to B  gravity  50 m  stretch B",
    "BC  B to C  gravity  50 m  stretch A",
  ]
}

test "a short report keeps one way through a fork, and every pipe that's ruled out" {
  text = reported(
    samples.survey("F>A F>B A>J B>J J>K K>L J>X"),
    samples.sensors("K=12 X=12 L=9.1"),
    is_short: true,
  )
  expect rows_under(text, "PIPES FROM THE FLOOD").map(row => row[0])
    == ["FA", "AJ", "JK", "JX", "KL"]
}

test "a short report shows a failed map request as an unexplored branch" {
  var survey = Survey.new("M1")
  for id in ["M1", "M2", "M3"] {
    samples.add(edit survey, street().manholes[id], street().outlets(id))
  }

  survey.add_failure("M4", "no answer")
  text = reported(survey, is_short: true)
  expect text.contains("\nINCOMPLETE: 1 map request failed.\n")
  expect starting_with(text, "Stretch") == ["Stretch A, possible: M1 to M4, 150 m along P1, P2, P3"]
  expect printed_steps(text) == ["1. Stretch A: open M3."]
  expect text.contains("\nUNEXPLORED BRANCHES\nM4, by P3: unexplored, as the map request failed")
}

// ## Checked against the full one's words

// A slow model of the short report, which works on the full one's words. It keeps Stretch A and
// step 1, counts the other stretches and drops SENSORS, but leaves the pipes as they are.
fn cut_down(full: Str) -> Text {
  others = starting_with(full, "Stretch ").size - 1
  order = lines_under(full, "ORDER FOR OPENING MANHOLES")
  first_asks = order.size > 4 and order[3].starts_with("1. ") and order[4].starts_with("   If it's")
  var kept = List<Text>(), is_past_first = false
  for block in full.trim_end().split_text("\n\n") {
    title = block.lines()[0]
    if title == "SENSORS" { continue }

    for line in block.lines() {
      if line.starts_with("Stretch B,") {
        is_past_first = true
        kept.push(match others {
          1 => "1 more stretch isn't shown, and the blockage may be in it."
          else => "{others} more stretches aren't shown, and the blockage may be in one of them."
        })
      }

      stays = line == title or match title {
        "WHERE TO LOOK" => not is_past_first or line.starts_with("Only sensor")
        "ORDER FOR OPENING MANHOLES" =>
          line.starts_with("1. ") or (first_asks and order[..3].has(line))
        else => true
      }

      if stays { kept.push(line) }
      if line.starts_with("1. ") and others > 0 and not first_asks { kept.push(try_in_full) }
    }

    kept.push("")
  }

  kept.join("\n")
}

fn is_in_stretch_a(row: [Text]) -> Bool { row[7..] is ["stretch", "A"] }

// Whether the flood gets to each of Stretch A's pipes by these rows, without a pump.
fn join_stretch_a(rows: [List<Text>], flooded: Str) -> Bool {
  var reached: List<Text> = [flooded]
  for row in rows {
    if reached.has(row[1]) and row[4] == "gravity" { reached.push(row[3]) }
  }

  rows.all(row => not is_in_stretch_a(row) or reached.has(row[1]))
}

fn check_short_report(survey: Survey, sensors: [Sensor], visits: Visits = Visits {}) {
  full = reported(survey, sensors, visits)
  short = reported(survey, sensors, visits, is_short: true)
  title = "\nPIPES FROM THE FLOOD\n"
  expect short.cut_text(title).0 == cut_down(full).cut_text(title).0

  (all_rows, rows) =
    (rows_under(full, "PIPES FROM THE FLOOD"), rows_under(short, "PIPES FROM THE FLOOD"))
  expect rows == all_rows.filter(row => rows.has(row) or row[7] == "ruled" or is_in_stretch_a(row))
  expect join_stretch_a(rows, survey.flooded)
  for row in rows {
    if row[7] == "ruled" or is_in_stretch_a(row) { continue }
    expect not join_stretch_a(rows.filter(other => other != row), survey.flooded)
  }

  expect not short.contains("\nSENSORS\n")
}

test "a flood's short report is its full one cut down, with Stretch A still joined to the flood" (
  seed: u64,
  crew_seed: u64?,
) {
  flood = floods.generate(seed, each(floods.Layout.all))
  visits = crew_seed.map(drawn => flood.visit(drawn)) else Visits {}
  check_short_report(flood.survey, flood.honest + flood.broken, visits)
}

test "a tangled map's short report is its full one cut down, even if a pump is disputed" (
  tangle: Tangle,
) {
  survey = each(tangle.survey(), tangle.dispute(0, false).survey)
  check_short_report(survey, tangle.sensors())
}

test "a crew that does as short reports say isn't left stuck on the wrong stretch" (seed: u64) {
  flood = floods.generate(seed, each(floods.Layout.all))
  var visits = Visits {}
  loop {
    text = reported(flood.survey, flood.honest, visits, is_short: true)
    rows = rows_under(text, "ORDER FOR OPENING MANHOLES")
    some(["1", "Stretch", "A", "open", id]) = rows.last() else {
      found = diagnosed(flood.survey, flood.honest, visits)
      at = found.stretches.find_where(stretch => stretch.pipes.has(flood.blocked))
      if at is some(number) and number > 0 {
        expect text.contains("run this again without --short")
      }

      return
    }

    expect not visits.sights.has(id)
    visits.sights[id] = if flood.full.has(id) { :full } else { :low }
  }
}
