// Why a search along gravity pipes takes in the far end of every way from where it starts.
part of sewer

proof fn takes_in_lower(ids: Set<Text>, survey: Survey, way: [Pipe], upper: Str, lower: Str) {
  require ids.has(upper), survey.drains_along(way, upper, lower)
  require every id in ids {
    every below in survey.surely_below(id) { ids.has(below) }
  }

  claim ids.has(lower)

  if way.last() is some(last) {
    takes_in_lower(ids, survey, way[..way.size - 1], upper, last.from)
  }
}

proof fn takes_in_upper(ids: Set<Text>, survey: Survey, way: [Pipe], upper: Str, lower: Str) {
  require ids.has(lower), survey.drains_along(way, upper, lower)
  require every id in ids {
    every above in survey.surely_above(id) { ids.has(above) }
  }

  claim ids.has(upper)

  if way.last() is some(last) {
    takes_in_upper(ids, survey, way[..way.size - 1], upper, last.from)
  }
}
