// Who pasted and decided what, in one contract.
import server/backend { User }
import ./access
import ./account
import ./opinions { Opinion }
import ./state { State }
import ./verdicts { Subject }

pub data PastDecision { point_name: Text, subject: Subject, opinion: Opinion }

// A draft, and the decisions that were made while it was the latest.
pub data Round {
  key number: Int,
  pasted_by: Text,
  pasted_at: Moment,
  note: Text,
  decisions: List<PastDecision>,
}

export query rounds(user: User, db: State, id: Text) -> List<Round> {
  matter = access.matter(db, user, id)
  var found = List<Round>()
  for number in reverse 1..=matter.draft_number {
    draft = access.draft(db, user, id, number)
    rulings = matter.rulings.filter(ruling => ruling.draft_number == number)
    found.push(Round {
      number,
      pasted_by: account.name_of(db, draft.pasted.user_id),
      pasted_at: draft.pasted.at,
      note: draft.note,
      decisions: rulings.map(ruling => PastDecision {
        point_name: ruling.point_name,
        subject: ruling.decision.subject,
        opinion: Opinion(db, ruling),
      }),
    })
  }

  found
}
