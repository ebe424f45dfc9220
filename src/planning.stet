// All that a teacher needs to choose a contest's problems.
import server/backend { Staff }
import ./access
import ./contests { Summary }
import ./families { ListedFamily }
import ./ranking
import ./roster { Enrolled }
import ./state { State }

// Families that are equally fresh share a place.
pub data RankedFamily {
  family: ListedFamily,
  place: Int,
  fresh: Int,
  exposed: List<Enrolled>,
  unlocked: List<Enrolled>,
}

pub data Plan {
  summary: Summary,
  students: List<Enrolled>,
  entrant_ids: List<Text>,
  ranking: List<RankedFamily>,
  paper: List<Text>,
}

export query plan(teacher: Staff, db: State, id: Text) -> Plan {
  contest = access.contest(db, teacher, id)
  entrants = contests.entrants(db, contest)
  Plan {
    summary: contests.summary(db, id, contest),
    students: roster.by_name(db),
    entrant_ids: entrants.map(entrant => entrant.id),
    ranking: ranked_families(db, teacher, entrants),
    paper: contest.paper,
  }
}

// An empty family has nothing to choose, so it's left out.
fn ranked_families(db: State, teacher: Staff, entrants: [Enrolled]) -> List<RankedFamily> {
  usable = families.all_by_name(db, teacher).filter(family => not family.problems.is_empty())
  by_id = Map.of(usable, family => (family.id, family))
  tallies = ranking.rank(db, by_id.keys(), entrants)
  tallies.map(tally => RankedFamily {
    family: by_id.get(tally.family_id) else panic("only those families are ranked"),
    place: 1 + tallies.count(other => other.fresh > tally.fresh),
    fresh: tally.fresh,
    exposed: tally.exposed,
    unlocked: tally.unlocked,
  })
}
