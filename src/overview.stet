// Many contracts at a glance.
import fields
import server/backend { User }
import ./access
import ./account
import ./entries { Book }
import ./pairing { Index }
import ./records { Matter }
import ./review { Point }
import ./state { State }

pub type Status = changes_needed | with_legal | ready | signed | dropped

pub data Summary {
  id: Text,
  customer: Text,
  title: Text,
  owner: Text,
  status: Status,
  waiting: Int,
  refused: Int,
  draft_number: Int,
  pasted_at: Moment,
}

pub Summary is fields.Fields

export query list(user: User, db: State) -> List<Summary> {
  book = Book(db.standards())
  index = Index(book)
  access.contract_ids(db, user).map(id => {
    matter = access.matter(db, user, id)
    match matter.contract.stage {
      :signed(_) => Summary(db, matter, :signed, [])
      :dropped(_) => Summary(db, matter, :dropped, [])
      :open => {
        points = review.points(matter, matter.facts(book), index)
        Summary(db, matter, status_of(points), points)
      }
    }
  })
}

// A refusal comes first, since the salesperson can work on it while the lawyers do the rest.
fn status_of(points: [Point]) -> Status {
  if points.any(point => point.standing is :refused) { return :changes_needed }
  if points.any(point => point.standing is :waiting) { :with_legal } else { :ready }
}

fn Summary.new(db: State, matter: Matter, status: Status, points: [Point]) -> Summary {
  Summary {
    id: matter.id,
    customer: matter.contract.customer,
    title: matter.contract.title,
    owner: account.name_of(db, matter.owner_id),
    status,
    waiting: points.count(point => point.standing is :waiting),
    refused: points.count(point => point.standing is :refused),
    draft_number: matter.draft_number,
    pasted_at: matter.draft.pasted.at,
  }
}
