// Lemmas that carry the claims of `ranking.rank` over to a plan.
part of planning

proof fn tallies_each_once(usable: [ListedFamily], ids: [Text], tallies: [ranking.Tally]) {
  require ids.all_distinct(id => id) and every it in usable { ids.has(it.id) }
  require is_permutation(tallies.map(it => it.family_id), ids)

  claim tallies.all_distinct(it => it.family_id)
  claim every it in usable {
    any tally in tallies { tally.family_id == it.id }
  }
}

proof fn filter_counts_each(ranked: RankedFamily, db: State, entrants: [Enrolled]) {
  require every it in entrants { roster.is_named(it, db) }
  require ranked.exposed
    == entrants.filter(entrant => db.exposures.has((ranked.family.id, entrant.id)))
  require ranked.fresh + ranked.exposed.size == entrants.size

  claim counts_each_entrant(ranked, db, entrants.map(entrant => entrant.id))

  filter_keeps_ids(db, ranked.family.id, entrants)
}

proof fn filter_keeps_ids(db: State, family_id: Str, entrants: [Enrolled]) {
  claim entrants.filter(entrant => db.exposures.has((family_id, entrant.id))).map(it => it.id)
    == entrants
      .map(entrant => entrant.id)
      .filter(id => db.exposures.row((family_id, id)) is not none)
}

proof fn filter_names_sitters(
  ranked: RankedFamily,
  db: State,
  entrants: [Enrolled],
  by_family: ContestsByFamily,
) {
  require entrants.all_distinct(it => it.id) and past_papers.is_up_to_date(by_family, db)
  require ranked.sat == entrants.filter(entrant => {
    past_papers.has_sat(db, by_family, ranked.family.id, entrant.id)
      and not db.exposures.has((ranked.family.id, entrant.id))
  })

  claim names_each_sitter(ranked, db, entrants.map(entrant => entrant.id))
}
