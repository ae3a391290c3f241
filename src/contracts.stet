// Pasting in contracts, and reading their reviews.
import calls { Edit }
import server/backend { Tx, User }
import server/private_rows { Private }
import ../share/clauses
import ./access
import ./account
import ./cards { Card }
import ./pairing { Index }
import ./records { Contract, Draft, DraftText, Name, Note, Stage, Stamp }
import ./state { State }

// What "Rename" changes.
pub data ContractName { customer: Name, title: Name }

fn ContractName.new(contract: Contract) -> ContractName {
  ContractName { customer: contract.customer, title: contract.title }
}

// A Stamp as it's shown, with the person's name.
pub data Byline { person: Text, at: Moment }

pub data Reviewed {
  id: Text,
  name: ContractName,
  owner: Text,
  draft_number: Int,
  pasted_by: Text,
  pasted_at: Moment,
  note: Text,
  cards: List<Card>,
  stage: Stage<Byline>,
  may_sign: Bool,
  may_decide: Bool,
  may_rename: Bool,
}

export query get(user: User, db: State, id: Text) -> Reviewed {
  (matter, book) = (access.matter(db, user, id), access.book_for(db, user, id))
  (facts, stage) = (matter.facts(book), matter.contract.stage)
  Reviewed {
    id,
    name: ContractName(matter.contract),
    owner: account.name_of(db, matter.owner_id),
    draft_number: matter.draft_number,
    pasted_by: account.name_of(db, matter.draft.pasted.user_id),
    pasted_at: matter.draft.pasted.at,
    note: matter.draft.note,
    cards: cards.list(db, user, matter, facts, Index(book)),
    stage: stage.map(stamp => Byline { person: account.name_of(db, stamp.user_id), at: stamp.at }),
    may_sign: stage is :open and facts.may_sign(),
    may_decide: stage is :open and access.is_lawyer(user),
    may_rename: access.may_rename(user, matter),
  }
}

export mutation add(
  user: User,
  edit db: State,
  edit tx: Tx,
  customer: Name,
  title: Name,
  text: DraftText,
  note: Note,
) -> Text {
  id = tx.new_id()
  pasted = Stamp { user_id: user.id, at: tx.now }
  db.contracts.insert(id, Private(user.id, Contract { customer, title }))
  draft = Draft { text, note, pasted, clauses: clauses.split(text) }
  db.drafts.insert((id, 1), Private(user.id, draft))
  id
}

export mutation rename(
  user: User,
  edit db: State,
  id: Text,
  change: Edit<ContractName>,
) -> ContractName {
  matter = access.matter(db, user, id)
  matter.check_is_unsigned()
  if not access.may_rename(user, matter) {
    fail calls.forbidden(
      "A lawyer has made decisions for this customer, so only a lawyer can rename it."
    )
  }

  name = change.over(ContractName(matter.contract))
  renamed = Contract { ..matter.contract, customer: name.customer, title: name.title }
  db.contracts.put(id, Private(matter.owner_id, renamed))
  name
}
