// What's waiting for the lawyers.
import server/backend { Staff, User }
import ./access
import ./account
import ./entries { Book }
import ./pairing { Index }
import ./review
import ./state { State }

pub data Request {
  key id: Text,
  customer: Text,
  title: Text,
  owner: Text,
  draft_number: Int,
  pasted_at: Moment,
  note: Text,
  point_names: List<Text>,
}

export query list(lawyer: Staff, db: State) -> List<Request> {
  requests_seen_by(User.of_staff(lawyer), db)
}

// The draft that has waited longest comes first.
pub fn requests_seen_by(user: User, db: State) -> List<Request> {
  book = Book(db.standards())
  index = Index(book)
  var requests = List<Request>()
  for id in access.open_contract_ids(db, user) {
    matter = access.matter(db, user, id)
    points = review.points(matter, matter.facts(book), index)
    waiting = points.filter(point => point.standing is :waiting)
    if waiting.is_empty() { continue }
    requests.push(Request {
      id: matter.id,
      customer: matter.contract.customer,
      title: matter.contract.title,
      owner: account.name_of(db, matter.owner_id),
      draft_number: matter.draft_number,
      pasted_at: matter.draft.pasted.at,
      note: matter.draft.note,
      point_names: waiting.map(point => point.name.in_full()),
    })
  }

  requests.sorted_by(request => request.pasted_at)
}
