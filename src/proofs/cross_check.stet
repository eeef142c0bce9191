// Why a search that crosses no pump stays out of a district that only pumps join to the flood.
part of cross_check

proof fn stays_out(ids: [Text], count: Int, district: [Text], survey: Survey) {
  require 0 <= count <= ids.size, is_beyond_pumps(district, survey)
  require every at, id in ids {
    id == survey.flooded or any earlier in 0..at {
      survey.surely_below(ids[earlier]).has(id) or survey.surely_above(ids[earlier]).has(id)
    }
  }

  claim every at in 0..count { not district.has(ids[at]) }

  if count > 0 { stays_out(ids, count - 1, district, survey) }
}
