// Carries what a review says back to the rows that it was fetched from.
part of closing

proof fn passing_words_are_approved(db: State, id: Str, facts: Facts, words: Text) {
  require are_stored(facts.decisions, db, id),
    state.is_whole_book(facts.book.entries, db.book.entries())
  require facts.clause_standing(words) is :standard | :accepted
  claim is_approved(db, id, words)

  prove every at, decision in facts.decisions {
    verdict_on(db, id, at + 1, words)
      == (if decision.subject == :clause(words) { some(decision.verdict) } else { none })
  }
}

proof fn settled_entry_is_given_up(db: State, id: Str, facts: Facts, entry: Standard) {
  require are_stored(facts.decisions, db, id)
  require not facts.is_missing(entry) or facts.omission_standing(entry) is :accepted
  claim not entry.is_mandatory
    or (any words in facts.clauses { entry.approves(words) })
    or is_given_up(db, id, entry.id)
}

spec fn are_stored(decisions: [Decision], db: State, id: Str) -> Bool {
  decisions.size == db.rulings.count_under(id)
    and (every at, decision in decisions { db.stored_ruling(id, at + 1)?.decision == decision })
}
