// Ranks families by how many of a contest's entrants have never opened a solution in them.
import ./past_papers { ContestsByFamily }
import ./roster { Enrolled }
import ./state { State }

// Of the fresh entrants, `sat` have sat one of its problems in a contest, and `unlocked` have
// unlocked a solution and left it shut.
pub data Tally {
  family_id: Text,
  fresh: Size,
  exposed: List<Enrolled>,
  sat: List<Enrolled>,
  unlocked: List<Enrolled>,
}

// Of two families that are equally fresh, the one that fewer have sat comes first, and then the one
// that fewer have unlocked. After that, they stay in the order given.
pub fn rank(
  db: State,
  family_ids: [Text],
  entrants: [Enrolled],
  contests: ContestsByFamily,
) -> List<Tally> {
  claim is_permutation(result.map(it => it.family_id), family_ids)
  claim every i in 1..result.size { result[i - 1].fresh >= result[i].fresh }
  claim every it in result {
    it.exposed == entrants.filter(entrant => db.exposures.has((it.family_id, entrant.id)))
  }

  claim every it in result {
    it.sat == entrants.filter(entrant => {
      past_papers.has_sat(db, contests, it.family_id, entrant.id)
        and not db.exposures.has((it.family_id, entrant.id))
    })
  }

  claim every i in 1..result.size {
    result[i - 1].fresh > result[i].fresh or result[i - 1].sat.size <= result[i].sat.size
  }

  // Nobody is counted twice, or left out.
  claim every it in result { it.fresh + it.exposed.size == entrants.size }

  var tallies = family_ids.map(id => tally(db, id, entrants, contests))
  tallies.sort_by(it => (-it.fresh, it.sat.size, it.unlocked.size))
  tallies
}

fn tally(db: State, family_id: Str, entrants: [Enrolled], contests: ContestsByFamily) -> Tally {
  exposed = entrants.filter(entrant => db.exposures.has((family_id, entrant.id)))
  Tally {
    family_id,
    fresh: entrants.size - exposed.size,
    exposed,
    sat: entrants.filter(entrant => {
      past_papers.has_sat(db, contests, family_id, entrant.id)
        and not db.exposures.has((family_id, entrant.id))
    }),
    unlocked: unlocked(db, family_id, entrants),
  }
}

fn unlocked(db: State, family_id: Str, entrants: [Enrolled]) -> List<Enrolled> {
  problem_ids = db.problems.all_with_key(it => it.family, family_id).keys()
  entrants.filter(entrant => {
    not db.exposures.has((family_id, entrant.id))
      and problem_ids.any(id => db.outcomes.has((id, entrant.id)))
  })
}
