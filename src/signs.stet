// The manholes on the flood's routes where something shows whether the water is backed up.
import ./levels { Levels, has_water }
import ./readings { tolerance }
import ./routes { Routes }
import ./sewer { Height, Survey }

pub type Sign = overflowing | at_flood_height | backed_up | normal

// `inferred_from` is the manhole up a side branch whose sensor suggests the sign. A flap valve or a
// second blockage in the branch would mislead, so such a clue ranks pipes and never rules one out.
pub data Clue { manhole: Text, sign: Sign, inferred_from: Text? = none }

pub fn Clue.was_seen_in(self, id: Str) -> Bool { @manhole == id and @inferred_from is none }

// By the manhole's id.
pub type Signs = Map<Text, Clue>

pub fn find(survey: Survey, levels: Levels, routes: Routes) -> Signs {
  // A side branch is compared with the backed-up water along the routes, so not across a pump.
  unpumped = routes.surely_unpumped(survey)
  backup = lowest_backup(survey, levels, unpumped)
  var signs = Map<Text, Clue>()
  for id in routes.manholes {
    if own_sign(survey, levels, id) is some(sign) {
      signs[id] = Clue { manhole: id, sign }
    } else if unpumped.has(id)
        and backup is some(height)
        and infer(survey, levels, routes, id, height) is some(clue) {
      signs[id] = clue
    }
  }

  signs
}

fn own_sign(survey: Survey, levels: Levels, id: Str) -> Sign? {
  if id == survey.flooded { return :overflowing }

  match (try levels.get(id)).water {
    :normal | :seemingly_normal => :normal
    :at_flood_height => :at_flood_height
    :backed_up => :backed_up
    :inconclusive => none
  }
}

// The lowest that water is known to stand where it's backed up in these manholes.
fn lowest_backup(survey: Survey, levels: Levels, manholes: Set<Text>) -> Height? {
  var lowest = try survey.flood_height()
  for id, level in levels {
    :sensor(height) = level.source else continue
    if manholes.has(id) and level.water is :backed_up and height < lowest { lowest = height }
  }

  lowest
}

// Water that's backed up at a junction runs up its side branches until it's level. So a branch that
// lies lower and still flows normally shows that its junction is clear.
// The nearest clue counts, and level water comes first among those that are equally near.
fn infer(survey: Survey, levels: Levels, routes: Routes, junction: Str, backup: Height) -> Clue? {
  var ring = survey.feeders(routes.manholes, junction)
  while not ring.is_empty() {
    if ring.first_where(id => has_water(levels, id, :at_flood_height)) is some(id) {
      return Clue { manhole: junction, sign: :at_flood_height, inferred_from: id }
    }

    if ring.first_where(id => flows_under(levels, id, backup)) is some(id) {
      return Clue { manhole: junction, sign: :normal, inferred_from: id }
    }

    ring = ring.flat_map(id => survey.feeders(routes.manholes, id))
  }

  none
}

fn flows_under(levels: Levels, id: Str, backup: Height) -> Bool {
  level = levels.get(id) else return false
  level.water is :normal and level.source is :sensor(height) and height < backup - tolerance
}
