// All that a teacher needs to choose a contest's problems.
part proofs/planning

import server/backend { Staff }
import ./access
import ./contests { Summary }
import ./families { ListedFamily }
import ./past_papers { ContestsByFamily }
import ./ranking
import ./roles { Role }
import ./roster { Enrolled }
import ./rules/exposure_rules
import ./state { State }

// Families that are equally fresh share a place.
pub data RankedFamily {
  family: ListedFamily,
  place: Int,
  fresh: Int,
  exposed: List<Enrolled>,
  sat: List<Enrolled>,
  unlocked: List<Enrolled>,
}

pub data Plan {
  summary: Summary,
  students: List<Enrolled>,
  entrant_ids: List<Text>,
  ranking: List<RankedFamily>,
  paper: List<Text>,
}

export query plan(teacher: Staff, db: State, id: Text) -> Plan {
  claim if teacher.role >= Role.teacher.rank() { succeeds == (db.contests.row(id) is not none) }
  claim if succeeds { are_the_entrants(result.entrant_ids, db, id) }
  claim if succeeds { has_each_family_once(result.ranking, db) }
  claim if succeeds {
    every it in result.ranking { counts_each_entrant(it, db, result.entrant_ids) }
  }

  claim if succeeds { is_freshest_first(result.ranking) }

  claim if succeeds { is_least_sat_first(result.ranking) }
  claim if succeeds {
    every it in result.ranking { names_each_sitter(it, db, result.entrant_ids) }
  }

  // No entrant who has opened a problem's solution passes for fresh beside that problem.
  claim if succeeds and exposure_rules.is_fair(db) {
    every it in result.ranking { names_each_opener(it, db, result.entrant_ids) }
  }

  contest = access.contest(db, teacher, id)
  entrants = contests.entrants(db, contest)
  Plan {
    summary: contests.summary(db, id, contest),
    students: roster.by_name(db),
    entrant_ids: entrants.map(entrant => entrant.id),
    ranking: ranked_families(db, teacher, entrants, past_papers.contests_by_family(db, teacher)),
    paper: contest.paper,
  }
}

// An empty family has nothing to choose, so it's left out.
fn ranked_families(
  db: State,
  teacher: Staff,
  entrants: [Enrolled],
  by_family: ContestsByFamily,
) -> List<RankedFamily> {
  proved require every it in entrants { roster.is_named(it, db) }
  proved require entrants.all_distinct(it => it.id) and past_papers.is_up_to_date(by_family, db)

  claim has_each_family_once(result, db)
  claim every it in result {
    counts_each_entrant(it, db, entrants.map(entrant => entrant.id))
  }

  claim is_freshest_first(result)
  claim is_least_sat_first(result)
  claim every it in result {
    names_each_sitter(it, db, entrants.map(entrant => entrant.id))
  }

  usable = families.all_by_name(db, teacher).filter(family => not family.problems.is_empty())
  by_id = Map.of(usable, family => (family.id, family))
  tallies = ranking.rank(db, by_id.keys(), entrants, by_family)

  prove every it in usable { is_usable(it, db) }
  proof tallies_each_once(usable, by_id.keys(), tallies)
  prove every id: Text {
    if db.problems.row(id) is some(problem) and db.families.row(problem.family_id) is not none {
      any it in usable { it.id == problem.family_id }
    }
  }

  ranked = tallies.map(tally => RankedFamily {
    family: by_id.get(tally.family_id) else panic("only those families are ranked"),
    place: 1 + tallies.count(other => other.fresh > tally.fresh),
    fresh: tally.fresh,
    exposed: tally.exposed,
    sat: tally.sat,
    unlocked: tally.unlocked,
  })

  prove every i in 0..ranked.size { ranked[i].family.id == tallies[i].family_id }
  prove every it in ranked {
    counts_each_entrant(it, db, entrants.map(entrant => entrant.id))
  } by {
    filter_counts_each(it, db, entrants)
  }

  prove every it in ranked {
    names_each_sitter(it, db, entrants.map(entrant => entrant.id))
  } by {
    filter_names_sitters(it, db, entrants, by_family)
  }

  ranked
}

// ## What a plan promises

// Each current student who is ticked is there once, and nobody else is.
spec fn are_the_entrants(ids: [Text], db: State, contest_id: Str) -> Bool {
  ids.all_distinct(id => id)
    and access.saved_contest(db, contest_id) is some(contest)
    and every id: Text {
      ids.has(id) == (contest.entrant_ids.has(id) and roster.is_student(db, id))
    }
}

// The families are just those that have a problem, each with its own name and problems.
spec fn has_each_family_once(ranked: [RankedFamily], db: State) -> Bool {
  ranked.all_distinct(it => it.family.id)
    and every it in ranked { is_usable(it.family, db) }
    and every id: Text {
      if db.problems.row(id) is some(problem) and db.families.row(problem.family_id) is not none {
        any it in ranked { it.family.id == problem.family_id }
      }
    }
}

spec fn is_usable(family: ListedFamily, db: State) -> Bool {
  opaque
  db.families.row(family.id)?.name == family.details.name
    and families.has_its_problems(family, db)
    and not family.problems.is_empty()
}

// Each entrant is either named as exposed or counted as fresh.
spec fn counts_each_entrant(ranked: RankedFamily, db: State, entrant_ids: [Text]) -> Bool {
  family_id = ranked.family.id
  ranked.exposed.map(it => it.id)
      == entrant_ids.filter(id => db.exposures.row((family_id, id)) is not none)
    and every it in ranked.exposed { roster.is_named(it, db) }
    and ranked.fresh + ranked.exposed.size == entrant_ids.size
}

spec fn names_each_opener(ranked: RankedFamily, db: State, entrant_ids: [Text]) -> Bool {
  every problem in ranked.family.problems {
    every id in entrant_ids {
      if db.openings.row((problem.id, id)) is not none { ranked.exposed.map(it => it.id).has(id) }
    }
  }
}

spec fn is_freshest_first(ranked: [RankedFamily]) -> Bool {
  every i in 1..ranked.size { ranked[i - 1].fresh >= ranked[i].fresh } and every it in ranked {
    it.place == 1 + ranked.count(other => other.fresh > it.fresh)
  }
}

spec fn is_least_sat_first(ranked: [RankedFamily]) -> Bool {
  every i in 1..ranked.size {
    ranked[i - 1].fresh > ranked[i].fresh or ranked[i - 1].sat.size <= ranked[i].sat.size
  }
}

// Just the fresh entrants who have sat one of its problems are named as having sat it, once each.
spec fn names_each_sitter(ranked: RankedFamily, db: State, entrant_ids: [Text]) -> Bool {
  opaque
  ranked.sat.all_distinct(it => it.id) and every id: Text {
    ranked.sat.any(it => it.id == id)
      == (entrant_ids.has(id)
        and db.exposures.row((ranked.family.id, id)) is none
        and past_papers.has_met(db, ranked.family.id, id))
  }
}
