// Where the search for the blockage stops: at unexplored branches, dead ends and pumps upstream.
import graph
import ./levels { Levels, has_water }
import ./routes { Routes }
import ./sewer { Pipe, Survey }

pub type Obstacle = request_failed(reason: Text) | out_of_reach | fork_upstream

// A manhole whose own pipes are unknown, or weren't followed.
pub data Branch { manhole: Text, obstacle: Obstacle, may_hide_blockage: Bool }

// The manholes whose requests failed, and those on the routes that the walk didn't ask for.
pub fn unexplored_branches(survey: Survey, followed: Routes) -> List<Branch> {
  claim every id, _ in survey.failures {
    any branch in result { branch.manhole == id }
  }

  claim every id in followed.manholes {
    survey.manholes.has(id)
      or any branch in result { branch.manhole == id and branch.may_hide_blockage }
  }

  var branches = List<Branch>()
  for manhole, reason in survey.failures {
    invariant every branch in branches {
      branch.may_hide_blockage == followed.manholes.has(branch.manhole)
    }

    may_hide_blockage = followed.manholes.has(manhole)
    branches.push(Branch { manhole, obstacle: :request_failed(reason), may_hide_blockage })
  }

  for manhole in followed.manholes {
    if not survey.has_asked_for(manhole) {
      branches.push(Branch { manhole, obstacle: :out_of_reach, may_hide_blockage: true })
    }
  }

  branches
}

// A blockage in one outlet of a fork sends its sewage down the other, so it can flood pipes that
// don't drain to it.
pub fn forks_upstream(survey: Survey, water: Levels, followed: Routes) -> List<Branch> {
  searched = followed.manholes.filter(id => not has_water(water, id, :normal))
  graph
    .reachable(searched.keys(), id => survey.next_above(id))
    .keys()
    .filter(id => not searched.has(id) and is_fork(survey.outlets(id)))
    .map(manhole => Branch { manhole, obstacle: :fork_upstream, may_hide_blockage: true })
}

fn is_fork(outlets: [Pipe]) -> Bool { outlets.any(pipe => pipe.to != outlets[0].to) }

// The pumps whose sewage runs into the routes, and so into manholes that the crew may have open.
pub fn feeding_pumps(survey: Survey, followed: Routes) -> List<Pipe> {
  upstream = graph.reachable(followed.manholes.keys(), id => survey.next_above(id))
  upstream.keys().flat_map(id => survey.inlets(id)).filter(pipe => pipe.is_pumped)
}

// The manholes on the routes from which the map shows no way on.
pub fn dead_ends(survey: Survey, water: Levels, followed: Routes) -> List<Text> {
  followed.manholes.keys().filter(id => {
    survey.manholes.has(id)
      and not survey.failures.has(id)
      and survey.outlets(id).is_empty()
      and not has_water(water, id, :normal)
  })
}
