// What the crew found at the manholes that it has tried.
import ./levels { Level, Levels, Water, lies_under_flood }
import ./sewer { Access, Pipe, Survey }

pub type Sight = full | low

// Each is in the order that it was given.
pub data Visits { sights: Map<Text, Sight> = Map(), no_access: Set<Text> = Set() }

// The crew's word counts over the map's. This is none for a manhole that wasn't fetched.
pub fn Visits.access(self, survey: Survey, id: Str) -> Access? {
  manhole = try survey.manholes.get(id)
  if @no_access.has(id) { :barred("the crew says so") } else { manhole.access }
}

// What's made of a look into one manhole.
pub type Look =
  | full
  | firm_low  // The flood would have filled it, so it flows normally.
  | weak_low  // It may lie too high for the flood to fill.
  | unused(Objection)

pub type Objection = not_fetched | not_below_flood | below_firm_low

// By the manhole's id.
pub type Looks = Map<Text, Look>

pub fn Visits.weigh(self, survey: Survey) -> Looks {
  claim every id: Text { result.has(id) == @sights.has(id) }
  claim every id, look in result {
    match look {
      :full => @sights.get(id) == :full
      :firm_low => @sights.get(id) == :low and lies_under_flood(survey, id)
      :weak_low => @sights.get(id) == :low and not lies_under_flood(survey, id)
      :unused(_) => true
    }
  }

  starts: List<Text> = [survey.flooded]
  below_flood = survey.downstream(starts)
  var looks = Map<Text, Look>()
  for id, sight in @sights { looks[id] = weigh_alone(survey, below_flood, id, sight) }

  below_lows = survey.downstream(manholes_with(looks, :firm_low))
  for id in manholes_with(looks, :full) {
    if below_lows.has(id) { looks[id] = :unused(:below_firm_low) }
  }

  looks
}

fn weigh_alone(survey: Survey, below_flood: Set<Text>, id: Str, sight: Sight) -> Look {
  if not survey.manholes.has(id) { return :unused(:not_fetched) }
  if id == survey.flooded or not below_flood.has(id) { return :unused(:not_below_flood) }

  match sight {
    :full => :full
    :low => if levels.flood_would_fill(survey, id) { :firm_low } else { :weak_low }
  }
}

fn manholes_with(looks: Looks, wanted: Look) -> List<Text> {
  looks.keys().filter(id => looks[id] == wanted)
}

table counts_as(look: Look) -> Water? {
  :full      => :at_flood_height
  :firm_low  => :normal
  :weak_low  => :seemingly_normal
  :unused(_) => none
}

pub fn add_looks(edit measured: Levels, looks: Looks) {
  claim every id: Text {
    if looks.get(id) is some(look) and counts_as(look) is some(water) {
      measured.get(id) == Level { source: :look, water }
    } else {
      measured.get(id) == (old measured).get(id)
    }
  }

  for id, look in looks {
    if counts_as(look) is some(water) { measured[id] = Level { source: :look, water } }
  }
}

// The looks, and the manholes whose water they say something about.
pub type Seen { looks: Looks, above_full: Set<Text>, below_low: Set<Text> }

pub fn Seen.new(survey: Survey, looks: Looks) -> Seen {
  claim every way: List<Pipe>, upper: Text, lower: Text {
    if survey.drains_along(way, upper, lower) and looks.get(lower) == :full {
      result.overrules(upper, :normal)
    }
  }

  claim every way: List<Pipe>, upper: Text, lower: Text {
    if survey.drains_along(way, upper, lower) and looks.get(upper) is some(:firm_low | :weak_low) {
      result.overrules(lower, :at_flood_height)
    }
  }

  lows = manholes_with(looks, :firm_low) + manholes_with(looks, :weak_low)
  Seen {
    looks,
    above_full: survey.upstream(manholes_with(looks, :full)),
    below_low: survey.downstream(lows),
  }
}

// Whether a look counts instead of a sensor that shows this water in this manhole.
pub fn Seen.overrules(self, id: Str, water: Water) -> Bool {
  if @looks.get(id) is some(:full | :firm_low | :weak_low) { return true }

  match water {
    :normal | :seemingly_normal => @above_full.has(id)
    :at_flood_height => @below_low.has(id)
    :backed_up | :inconclusive => false
  }
}
