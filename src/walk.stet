// Walks the map outward from the flooded manhole, a ring of manholes at a time.
import ./remote { RequestFailed }
import ./sewer { Manhole, Pipe, Survey }

// Both are counted in pipes.
pub data Reach { downstream: Size, up_branches: Size }

// Goes downstream first, since that matters most if time runs out, and then up the branches that
// join it. It never crosses a pump.
pub fn explore(
  flooded: Str,
  reach: Reach,
  fetch: concurrent fn(Str) -> (Manhole, List<Pipe>) fails RequestFailed,
) -> Survey {
  var survey = Survey.new(flooded)
  var ring: List<Text> = [flooded]
  fetch_ring(edit survey, ring, fetch)
  for _ in 0..reach.downstream {
    ring = not_yet_asked(survey, ring.flat_map(id => survey.next_below(id)))
    if ring.is_empty() { break }
    fetch_ring(edit survey, ring, fetch)
  }

  ring = survey.manholes.keys()
  for _ in 0..reach.up_branches {
    ring = not_yet_asked(survey, ring.flat_map(id => survey.next_above(id)))
    if ring.is_empty() { break }
    fetch_ring(edit survey, ring, fetch)
  }

  survey
}

fn not_yet_asked(survey: Survey, ids: [Text]) -> List<Text> {
  Set.of(ids).filter(id => not survey.has_asked_for(id)).into_list()
}

fn fetch_ring(
  edit survey: Survey,
  ring: [Text],
  fetch: concurrent fn(Str) -> (Manhole, List<Pipe>) fails RequestFailed,
) {
  for (id, answer) in remote.ask_each(ring, fetch) {
    match answer {
      :answered((manhole, pipes)) => survey.add(manhole, pipes)
      :failed(reason) => survey.add_failure(id, reason)
    }
  }
}
