// A saved decision, as people read it.
import ./account
import ./records { Ruling }
import ./state { State }
import ./verdicts { Verdict }

pub data Opinion {
  verdict: Verdict,
  was_in_place_of_ours: Bool,  // as it was given, whatever has become of that entry since
  lawyer: Text,
  at: Moment,
  draft_number: Int,
  note: Text,
}

pub fn Opinion.new(db: State, ruling: Ruling) -> Opinion {
  Opinion {
    verdict: ruling.decision.verdict,
    was_in_place_of_ours: ruling.decision.in_place_of is not none,
    lawyer: account.name_of(db, ruling.made.user_id),
    at: ruling.made.at,
    draft_number: ruling.draft_number,
    note: ruling.note,
  }
}
