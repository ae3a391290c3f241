// A lawyer accepts or refuses a clause or an omission.
import calls { Seen }
import server/backend { Staff, Tx, User }
import server/private_rows { Private }
import ./access
import ./entries { Book }
import ./pairing { Index }
import ./records { Note, Ruling, Stamp }
import ./review { Question }
import ./state { State }
import ./verdicts { Decision }

// `accept_in_place` also lets the clause stand for the mandatory one that it resembles.
pub type Answer = accept | accept_in_place | refuse

// `draft_number` and `seen` say what was on the lawyer's screen. They're only compared, and what's
// saved comes from the server's own review.
export mutation decide(
  lawyer: Staff,
  edit db: State,
  edit tx: Tx,
  id: Text,
  draft_number: Int,
  seen: Seen<Question>,
  answer: Answer,
  note: Note,
) {
  // What's saved is this answer, to the question that was on the screen, for the latest draft.
  spec count = (old db).rulings.count_under(id)
  claim if succeeds {
    draft_number == db.drafts.count_under(id)
      and db.rulings.differs_only_at((old db).rulings, (id, count + 1))
      and db.stored_ruling(id, count + 1) is some(saved)
      and saved.draft_number == draft_number
      and saved.note == note
      and saved.decision.subject == seen.value.subject
      and (saved.decision.verdict is :refused) == (answer is :refuse)
      and saved.decision.in_place_of
        == (if answer is :accept_in_place { seen.value.may_replace } else { none })
  }

  // A concession only goes to the customer and the deal that the lawyer was looking at.
  claim if succeeds {
    db.stored_contract(id) is some(contract)
      and contract.customer == seen.value.customer
      and contract.title == seen.value.contract_title
  }

  // Nobody overrules a decision that they haven't seen.
  claim if succeeds {
    every at in 0..count {
      if (old db).stored_ruling(id, at + 1)?.decision.subject == seen.value.subject {
        seen.value.last_ruling is some(last_seen) and at <= last_seen
      }
    }
  }

  claim if succeeds and answer is :refuse { not note.is_blank() }

  matter = access.matter(db, User.of_staff(lawyer), id)
  matter.check_is_current(draft_number)

  book = Book(db.standards())
  facts = matter.facts(book)
  points = review.points(matter, facts, Index(book))
  point = points.first_where(
    it => it.question.subject == seen.value.subject and it.standing is not :standard
  ) else fail calls.invalid("That point has changed, or no longer needs a decision.")
  seen.check_unchanged(
    point.question,
    message: "Someone has just decided this point, changed its entry in the book or renamed the contract. Look at it again.",
  )

  if answer is :refuse and note.is_blank() {
    fail calls.invalid("Say why, so that sales knows what to ask for.", field: "note")
  }

  ruling = Ruling {
    decision: decision_on(point.question, answer, matter.fingerprint()),
    point_name: point.name.in_full(),
    draft_number,
    note,
    made: Stamp { user_id: tx.user_id, at: tx.now },
  }

  prove match ruling.decision.subject {
    :clause(words) => matter.clause_words().has(words)
    :omission(required) => db.book.row(required.entry_id)?.entry.is_mandatory == true
  }

  db.rulings.insert((id, db.rulings.count_under(id) + 1), Private(matter.owner_id, ruling))
}

fn decision_on(question: Question, answer: Answer, fingerprint: Str) -> Decision {
  claim if succeeds {
    result.subject == question.subject and (result.verdict is :refused) == (answer is :refuse)
  }

  claim if succeeds {
    (result.in_place_of is not none) == (answer is :accept_in_place)
  }

  claim if succeeds { result.fingerprint == fingerprint }

  accepted = Decision { subject: question.subject, verdict: :accepted, fingerprint }
  match answer {
    :accept => accepted
    :refuse => Decision { ..accepted, verdict: :refused }
    :accept_in_place => {
      replaced = question.may_replace
        else fail calls.invalid("There's no missing mandatory clause for this to replace.")
      Decision { ..accepted, in_place_of: replaced }
    }
  }
}
