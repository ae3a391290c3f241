// Many contracts at a glance.
import fields
import server/backend { User }
import ./access
import ./account
import ./pairing { Index }
import ./review
import ./state { State }

pub type Status = changes_needed | with_legal | ready

pub data Summary {
  id: Text,
  customer: Text,
  title: Text,
  owner: Text,
  status: Status,
  waiting: Int,
  refused: Int,
  draft_number: Int,
  pasted_at: Moment,
}

pub Summary is fields.Fields

export query list(user: User, db: State) -> List<Summary> {
  book = db.standards()
  index = Index(book)
  access.matters(db, user).map(matter => {
    facts = matter.facts(book)
    points = review.points(db, matter, facts, index)
    refused = points.count(point => point.standing is :refused)
    Summary {
      id: matter.id,
      customer: matter.contract.customer,
      title: matter.contract.title,
      owner: account.name_of(db, matter.owner_id),
      status: if facts.may_sign() {
        :ready
      } else if refused > 0 {
        :changes_needed
      } else {
        :with_legal
      },
      waiting: points.count(point => point.standing is :waiting),
      refused,
      draft_number: matter.draft_number,
      pasted_at: matter.draft.pasted.at,
    }
  })
}
