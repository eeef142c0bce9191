// The manholes on the flood's routes where something shows whether the water is backed up.
import ./levels { Levels }
import ./routes { Routes }
import ./sewer { Survey }

pub type Sign = overflowing | at_flood_height | backed_up | normal

// By the manhole's id.
pub type Signs = Map<Text, Sign>

pub fn find(survey: Survey, levels: Levels, routes: Routes) -> Signs {
  var signs = Map<Text, Sign>()
  for id in routes.manholes {
    if own_sign(survey, levels, id) is some(sign) { signs[id] = sign }
  }

  signs
}

fn own_sign(survey: Survey, levels: Levels, id: Str) -> Sign? {
  if id == survey.flooded { return :overflowing }

  match (try levels.get(id)).water {
    :normal => :normal
    :at_flood_height => :at_flood_height
    :backed_up => :backed_up
    :inconclusive => none
  }
}
