// Words the findings for the crew, with what to do first and the evidence after it.
part short_report

import printf
import unicode
import ./crew { Objection }
import ./findings { Findings }
import ./levels { Water, has_water, is_from_look }
import ./lone_sensors
import ./loose_ends { Branch }
import ./openings { Next, Step }
import ./readings { Checked, Distrust }
import ./routes { kept_lead_from, lead_from }
import ./sewer { Metres, Pipe, Survey }
import ./signs { Clue, Sign }
import ./stretches { Stretch }

// `unread` says why each of its manholes' sensors couldn't be read. A short report is for a phone.
pub fn write(
  survey: Survey,
  found: Findings,
  unread: Map<Text, Text>,
  is_short: Bool = false,
) -> Text {
  claim before openings.plan(_, _, visits) { visits == found.visits }

  steps = openings.plan(survey, found.stretches, found.visits)
  details = if is_short {
    Details.short(survey, found, steps)
  } else {
    Details.full(survey, found, steps, unread)
  }

  paragraph(summary(survey, found, unread))
    + section("WHAT THE CREW FOUND", visit_lines(survey, found))
    + section("WHERE TO LOOK", details.stretches + lone_sensor_lines(survey, found))
    + section("ORDER FOR OPENING MANHOLES", details.order)
    + section("PUMPS UPSTREAM", found.feeding_pumps.map(pipe => pump_line(pipe)))
    + section("UNEXPLORED BRANCHES", found.unexplored.map(branch => branch_line(survey, branch)))
    + section("WHERE THE MAP ENDS", found.dead_ends.map(id => dead_end_line(survey, id)))
    + section("PIPES FROM THE FLOOD", details.pipes)
    + section("SENSORS", details.sensors)
}

// The lines that differ between a full report and a short one.
data Details { stretches: List<Text>, order: List<Text>, pipes: List<Text>, sensors: List<Text> }

fn Details.full(
  survey: Survey,
  found: Findings,
  steps: [Step],
  unread: Map<Text, Text>,
) -> Details {
  Details {
    stretches: stretch_lines(survey, found, found.stretches),
    order: order_lines(survey, steps),
    pipes: pipe_lines(found, found.pipes),
    sensors: sensor_lines(survey, found) + unread_lines(unread),
  }
}

fn section(title: Str, lines: [Text]) -> Text {
  if lines.is_empty() { "" } else { "\n{title}\n{paragraph(lines)}" }
}

// Every line passes through here, so that a server's text can't forge a line or work the terminal.
fn paragraph(lines: [Text]) -> Text {
  lines.map(line => "{printf.replace_control_chars(line)}\n").join("")
}

fn columns(rows: [List<Text>]) -> List<Text> {
  unicode.format_table(rows, []).lines().map(line => copy line)
}

fn summary(survey: Survey, found: Findings, unread: Map<Text, Text>) -> List<Text> {
  var lines: List<Text> = ["Flood at {place(survey, survey.flooded)}."]
  lines.push(
    if survey.flood_height() is some(flood) {
      "The water stands at its cover, at a height of {height(flood)}."
    } else {
      "The height of its cover is unknown, so sensors rank the stretches but rule none out."
    }
  )

  if not survey.failures.is_empty() {
    lines.push(
      "INCOMPLETE: {survey.failures.size.with_noun("map request", "map requests")} failed."
    )
  }

  if not unread.is_empty() {
    lines.push("INCOMPLETE: {unread.size.with_noun("sensor request", "sensor requests")} failed.")
  }

  if found.sensors.any(checked => checked.verdict == :set_aside(:contradicted(survey.flooded))) {
    lines.push("A sensor conflicts with a flood here. Check that this is the right manhole.")
  }

  if found.stretches.is_empty() { lines.push("No stretch of known pipe is suspected.") }
  lines
}

// ## What the crew found

fn visit_lines(survey: Survey, found: Findings) -> List<Text> {
  var lines = List<Text>()
  for id, sight in found.visits.sights {
    remark = match found.looks[id] {
      :full | :firm_low => ""
      :weak_low => ", but rules nothing out"
      :unused(objection) => ", not used: {objection_words(objection)}"
    }

    lines.push("{id}: {sight.name}{remark}")
  }

  for id in found.visits.no_access {
    remark = if survey.manholes.has(id) {
      ""
    } else {
      ", not used: {objection_words(:not_fetched)}"
    }

    lines.push("{id}: no access{remark}")
  }

  lines
}

table objection_words(objection: Objection) -> Str {
  :not_fetched     => "not fetched from the map"
  :not_below_flood => "not below the flood by gravity"
  :below_firm_low  => "below a low manhole, so there may be a second blockage"
}

// This is none unless the manhole has a look that's used.
fn look_words(found: Findings, id: Str) -> Text? {
  if is_from_look(found.levels, id) {
    "{id} was found {found.visits.sights[id].name}"
  } else {
    none
  }
}

// ## Stretches

fn stretch_lines(survey: Survey, found: Findings, shown: [Stretch]) -> List<Text> {
  var lines = List<Text>()
  for number, stretch in shown {
    lines.push("Stretch {letter(number)}, {stretch.likelihood.name}: {extent(stretch)}")
    lines.push("   Above: {clue_words(found, stretch.above)}.")
    if stretch.below is some(clue) {
      lines.push("   Below: {clue_words(found, clue)}.")
    } else if not stretch.is_pump() {
      lines.push("   Below: no sensor shows how the water is flowing.")
    }

    for id in stretch.manholes() {
      if found.visits.access(survey, id) is some(:barred(reason)) {
        lines.push("   {id} can't be opened: {reason}.")
      }
    }
  }

  lines
}

fn extent(stretch: Stretch) -> Text {
  ids = stretch.manholes()
  pipes = stretch.pipes.map(pipe => pipe.id).join(", ")
  if stretch.is_pump() { return "the pump at {ids[0]}, or its rising main {pipes}" }

  total = stretch.pipes.sum(pipe => pipe.length)
  "{ids[0]} to {ids[ids.size - 1]}, {length(total)} along {pipes}"
}

fn clue_words(found: Findings, clue: Clue) -> Text {
  if look_words(found, clue.manhole) is some(seen) { return seen }

  words = sign_words(clue.sign)
  side = clue.inferred_from else return "{clue.manhole} is {words}"
  "{clue.manhole} seems to be {words}, going by {side} on a side branch"
}

table sign_words(sign: Sign) -> Str {
  :overflowing     => "overflowing"
  :at_flood_height => "backed up level with the flood"
  :backed_up       => "backed up"
  :normal          => "flowing normally"
}

fn lone_sensor_lines(survey: Survey, found: Findings) -> List<Text> {
  lone_sensors.find(survey, found).map(checked => {
    id = checked.sensor.manhole
    start = "Only sensor {checked.sensor.id} says that {id} is"
    if has_water(found.levels, id, :normal) {
      "{start} flowing normally. If {id} is full, look downstream of it."
    } else {
      "{start} level with the flood. If {id} is low, look upstream of it."
    }
  })
}

// ## The order for opening

const how_to_look: List<Text> = [
  "Full means water over the top of the outgoing pipe, or standing deep and still in it.",
  "A wet well is full over its high-water mark. Anything less is low.",
  "Run this again with --full ID, --low ID or --no-access ID for every manhole tried.",
]

fn order_lines(survey: Survey, steps: [Step]) -> List<Text> {
  var lines = List<Text>()
  if steps.any(step => step.task is :look(_, _, _)) { lines.extend(how_to_look) }
  for number, step in steps {
    lines.push(step_line(survey, number, step))
    if step.task is :look(_, if_low, if_full) {
      lines.push("   If it's low, {next_words(if_low)}.")
      lines.push("   If it's full, {next_words(if_full)}.")
    }
  }

  lines
}

fn step_line(survey: Survey, number: Int, step: Step) -> Text {
  start = "{number + 1}. Stretch {letter(step.stretch)}:"
  match step.task {
    :look(id, _, _) => "{start} open {place(survey, id)}."
    :clear_from(id) => "{start} open {place(survey, id)}, and work from there."
    :check_pump => "{start} check that the pump is running and delivering."
    :get_access => "{start} no manhole on it is known to be accessible."
  }
}

fn next_words(next: Next) -> Text {
  match next {
    :go_to(step) => "go to step {step + 1}"
    :suspect(upper, lower) => "suspect {upper} to {lower}"
    :look_above_stretch => "look upstream of this stretch"
    :look_below_stretch => "look downstream of this stretch"
  }
}

fn pump_line(pipe: Pipe) -> Text {
  "{pipe.from} pumps into {pipe.to} by {pipe.id}, and can start without warning."
}

// ## Where the walk stopped

fn branch_line(survey: Survey, branch: Branch) -> Text {
  id = branch.manhole
  pipes = (survey.inlets(id) + survey.outlets(id)).map(pipe => pipe.id)
  way = if pipes.is_empty() { "" } else { ", by {pipes.join(", ")}" }
  why = match branch.obstacle {
    :request_failed(reason) => "the map request failed ({reason})"
    :out_of_reach => "the walk stopped here (see --reach)"
    :fork_upstream => "it's a fork upstream, which may be spilling this way"
  }

  risk = if branch.may_hide_blockage { " The blockage may be beyond it." } else { "" }
  "{id}{way}: unexplored, as {why}.{risk}"
}

fn dead_end_line(survey: Survey, id: Str) -> Text {
  if survey.manholes[id].is_outfall {
    "{place(survey, id)}: an outfall. It may be blocked, or held shut by high water outside."
  } else {
    "{place(survey, id)}: a dead end. The blockage may be in a pipe that isn't mapped."
  }
}

// ## The evidence

fn pipe_lines(found: Findings, shown: [Pipe]) -> List<Text> {
  var verdicts = Map<Pipe, Text>()
  for pipe, witnesses in found.ruled_out {
    why = look_words(found, witnesses.nearest) else "{witnesses.nearest} is level with the flood"
    verdicts[pipe] = "ruled out: {why}"
  }

  for number, stretch in found.stretches {
    for pipe in stretch.pipes { verdicts[pipe] = "stretch {letter(number)}" }
  }

  columns(shown.map(pipe => pipe_row(pipe, verdicts[pipe])))
}

fn pipe_row(pipe: Pipe, verdict: Str) -> List<Text> {
  kind = if pipe.is_pumped { "pumped" } else { "gravity" }
  [pipe.id, "{pipe.from} to {pipe.to}", kind, length(pipe.length), verdict]
}

fn sensor_lines(survey: Survey, found: Findings) -> List<Text> {
  columns(found.sensors.map(checked => sensor_row(survey, checked)))
}

fn sensor_row(survey: Survey, checked: Checked) -> List<Text> {
  id = checked.sensor.manhole
  verdict = match checked.verdict {
    :trusted(water) => "{height(water)}, {water_words(levels.water_in(survey, id, water))}"
    :set_aside(distrust) => "not used: {distrust_words(distrust)}"
  }

  [checked.sensor.id, "in {id}", verdict]
}

table water_words(water: Water) -> Str {
  :normal           => "flowing normally"
  :seemingly_normal => "seems to be flowing normally"
  :at_flood_height  => "backed up level with the flood"
  :backed_up        => "backed up"
  :inconclusive     => "inconclusive"
}

fn distrust_words(distrust: Distrust) -> Text {
  match distrust {
    :faulty(reason) => "faulty ({reason})"
    :stale(age) => "stale ({age.seconds() / 60} min old)"
    :unsurveyed => "the map lacks this manhole's heights"
    :overruled_by_look => "the crew's look counts instead"
    :across_pump => "across a pipe that may be pumped"
    :contradicted(id) => "conflicts with the water in {id}"
  }
}

// A server that's down fails every request in the same way, which then takes one line.
fn unread_lines(unread: Map<Text, Text>) -> List<Text> {
  unread.keys()
    .group_by(id => unread[id])
    .map((reason, ids) => "Couldn't ask about {ids.join(", ")}: {reason}.")
}

// ## Names and numbers

fn place(survey: Survey, id: Str) -> Text {
  if survey.manholes.get(id) is some(manhole) and manhole.location is some(location) {
    "{id} ({location})"
  } else {
    id
  }
}

// Stretches are lettered, so that they can't be taken for the numbered steps.
fn letter(number: Int) -> Text {
  last = "ABCDEFGHIJKLMNOPQRSTUVWXYZ"[number % 26]
  if number < 26 { "{Char(last)}" } else { "{letter(number / 26 - 1)}{Char(last)}" }
}

fn height(metres: Metres) -> Text { "{metres} m" }

fn length(metres: Metres) -> Text { "{metres.to_int(:half_up)} m" }
