// Walks the map outward from the flooded manhole, a ring of manholes at a time.
import ./remote { Answer, RequestFailed }
import ./sewer { Manhole, Pipe, Survey }

// Both are counted in pipes.
pub data Reach { downstream: Size, up_branches: Size }

// A manhole, and the pipes that enter or leave it.
pub type Fetched = (Manhole, List<Pipe>)

// Whether each map request that has failed so far is recorded as a failure.
spec fn has_every_failure(survey: Survey) -> Bool {
  every remote.request<Fetched>(id, _) failed _ { survey.failures.has(id) }
}

spec fn has_every_answer(survey: Survey) -> Bool {
  every remote.request<Fetched>(_, _) returned fetched { holds(survey, fetched) }
}

spec fn was_sent(manhole: Manhole) -> Bool {
  any remote.request<Fetched>(_, _) returned fetched { fetched.0 == manhole }
}

spec fn holds(survey: Survey, fetched: Fetched) -> Bool {
  survey.manholes.has(fetched.0.id) and every pipe in fetched.1 { survey.knows(pipe) }
}

// Goes downstream first, since that matters most if time runs out, and then up the branches that
// join it. It never crosses a pump.
pub fn explore(
  flooded: Str,
  reach: Reach,
  fetch: concurrent fn(Str) -> Fetched fails RequestFailed,
) -> Survey {
  claim result.flooded == flooded
  claim has_every_failure(result) and has_every_answer(result)
  claim every id, manhole in result.manholes { manhole.id == id and was_sent(manhole) }

  var survey = Survey.new(flooded)
  start: List<Text> = [flooded]

  // An answer can show a pipe from a manhole that the walk has already left, if that one's own
  // answer failed or had it wrong. So it goes over the map again until it finds nothing to ask for.
  loop {
    invariant has_every_failure(survey) and has_every_answer(survey)
    invariant every id, manhole in survey.manholes { manhole.id == id and was_sent(manhole) }

    asked = survey.asked_count()
    below = fetch_rings(edit survey, start, reach.downstream, Survey.next_below, fetch)
    _ = fetch_rings(edit survey, below, reach.up_branches, Survey.next_above, fetch)
    if survey.asked_count() == asked { return survey }
  }
}

// Returns `starts` and the manholes that are at most `limit` pipes from them, nearest first. It
// asks for those that haven't been asked for, and goes on through the others.
fn fetch_rings(
  edit survey: Survey,
  starts: [Text],
  limit: Size,
  next: fn(Survey, Str) -> List<Text>,
  fetch: concurrent fn(Str) -> Fetched fails RequestFailed,
) -> List<Text> {
  claim has_every_failure(survey) and has_every_answer(survey)
  claim adds_to(survey, old survey)
  claim every id, manhole in survey.manholes {
    (old survey).manholes.get(id) == manhole or (manhole.id == id and was_sent(manhole))
  }

  var reached = Set<Text>(), ring = copy starts
  for _ in 0..=limit {
    if ring.is_empty() { break }

    unasked = ring.filter(id => not survey.has_asked_for(id))
    record(edit survey, remote.ask_each(unasked, fetch))
    reached.extend(ring)
    ring =
      Set.of(ring.flat_map(id => next(survey, id))).filter(id => not reached.has(id)).into_list()
  }

  reached.into_list()
}

fn record(edit survey: Survey, answers: [(Text, Answer<Fetched>)]) {
  claim every (id, answer) in answers { is_recorded(survey, id, answer) }
  claim adds_to(survey, old survey)
  claim every id, manhole in survey.manholes {
    (old survey).manholes.get(id) == manhole
      or (manhole.id == id
        and any (_, answer) in answers { answer is :answered(fetched) and fetched.0 == manhole })
  }

  var pipes = List<Pipe>()
  for at, (id, answer) in answers {
    // Each answer so far is recorded, apart from its pipes, which are still to be added.
    invariant every (asked, earlier) in answers[..at] {
      match earlier {
        :answered((kept, sent)) => survey.manholes.has(kept.id)
          and every pipe in sent { pipes.has(pipe) }
        :failed(_) => survey.failures.has(asked)
      }
    }

    invariant adds_to(survey, old survey)

    match answer {
      :answered((manhole, listed)) => {
        survey.add_manhole(manhole)
        pipes.extend(listed)
      }
      :failed(reason) => survey.add_failure(id, reason)
    }
  }

  survey.add_pipes(pipes)
}

spec fn is_recorded(survey: Survey, id: Str, answer: Answer<Fetched>) -> Bool {
  match answer {
    :answered(fetched) => holds(survey, fetched)
    :failed(_) => survey.failures.has(id)
  }
}

spec fn adds_to(later: Survey, earlier: Survey) -> Bool {
  later.flooded == earlier.flooded
    and every id, _ in earlier.failures { later.failures.has(id) }
    and every id, _ in earlier.manholes { later.manholes.has(id) }
    and every pipe: Pipe {
      if earlier.knows(pipe) { later.knows(pipe) }
    }
}
