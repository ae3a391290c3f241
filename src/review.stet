// Lays a draft out for people to read: each clause beside the closest wording in the book, and then
// the mandatory clauses that are missing. verdicts.stet says where each of them stands.
import server/backend { User }
import ../share/clauses { Clause, Pasted }
import ../share/point_names { PointName }
import ./entries { Requirement, Standard }
import ./new_headings { NewHeading }
import ./opinions { Opinion }
import ./pairing { Index, Pairing }
import ./precedents { Precedents }
import ./records { Matter, Ruling }
import ./state { State }
import ./verdicts { Facts, Standing, Subject }

// The entry that a point is about. `wording` is the one of its wordings to compare with.
pub data Ours {
  entry_id: Text,
  title: Text,
  is_mandatory: Bool,
  wording: Text,
  preferred: Text,  // as the lawyer wrote it
  guidance: Text,
}

// All that a lawyer's answer depends on. The page sends it back with that answer.
pub data Question {
  subject: Subject,
  customer: Text = "",
  contract_title: Text = "",
  may_replace: Requirement? = none,  // the mandatory clause that this one could stand for
  last_ruling: Size? = none,         // its position among the contract's rulings
}

// A clause or an omission, which a lawyer may have to decide.
pub data Point {
  key anchor: Text,
  name: PointName,
  ours: Ours?,
  standing: Standing,
  question: Question,
  opinion: Opinion? = none,

  // An approved heading that's all of the clause, or one of `ours` that the clause opens with.
  heading: Text? = none,

  // A clause's paragraph in the latest draft. `cards` sets this.
  pasted: Pasted = Pasted {},

  // What "As a heading" would add to the book, if the clause is accepted. `cards` sets this too.
  new_heading: NewHeading? = none,

  // How other contracts' clauses with these words were decided, if this one is waiting. It's kept
  // out of `question`, so that a decision elsewhere doesn't stop one here. `cards` sets it.
  decided_before: Precedents = Precedents {},
}

// The points as they're read and decided. This goes through the draft's text again, which a list of
// many contracts has no need to do.
pub fn cards(db: State, user: User, matter: Matter, facts: Facts, index: Index) -> List<Point> {
  proved require facts.clauses == matter.reading.clauses.map(clause => clause.words)
  claim are_points_of(result, facts)

  // Nothing that was pasted is kept from the lawyer or the reply, however the paragraph was read.
  claim every at in 0..facts.clauses.size {
    clauses.shows_whole_paragraph(matter.reading, at, result[at].pasted)
  }

  // Only a waiting clause has a list of other contracts' decisions, which is for its own words.
  claim every point in result {
    if point.standing is :waiting and point.question.subject is :clause(words) {
      precedents.is_list_for(point.decided_before, db, user, matter.id, words)
    } else {
      point.decided_before == Precedents {}
    }
  }

  var shown = points(db, matter, facts, index)
  var searched = Map<Text, Precedents>()  // A draft may repeat a paragraph many times.
  for at, pasted in matter.reading.pasted() {
    invariant every words, list in searched {
      precedents.is_list_for(list, db, user, matter.id, words)
    }

    invariant every i, point in shown {
      if i < at and point.standing is :waiting {
        precedents.is_list_for(point.decided_before, db, user, matter.id, facts.clauses[i])
      } else {
        point.decided_before == Precedents {}
      }
    }

    words = facts.clauses[at]
    shown[at].pasted = pasted
    if shown[at].standing is :accepted {
      shown[at].new_heading = new_headings.find(facts.book, words)
    } else if shown[at].standing is :waiting {
      if not searched.has(words) {
        searched[words] = precedents.find(db, user, matter.id, words)
      }

      shown[at].decided_before = searched.get(words) else panic("it was just added")
    }
  }

  shown
}

pub fn points(db: State, matter: Matter, facts: Facts, index: Index) -> List<Point> {
  proved require facts.clauses == matter.reading.clauses.map(clause => clause.words)
  claim are_points_of(result, facts)
  claim every point in result {
    point.question.last_ruling == facts.find_latest(point.question.subject)
      and point.question.customer == matter.contract.customer
      and point.question.contract_title == matter.contract.title
  }

  claim every point in result { point.decided_before == Precedents {} }

  // The screens show something that blocks signing exactly when something does.
  claim facts.clauses.is_empty()
    or facts.may_sign() == (every point in result { point.standing is :standard | :accepted })

  // A mandatory clause that isn't there word for word is always in front of the lawyers.
  claim every entry in facts.book.entries {
    not is_absent(facts, entry) or is_raised(result, entry)
  }

  missing = facts.book.entries.filter(entry => facts.is_missing(entry)).map(entry => entry.id)
  var found = List<Point>()
  for at, clause in matter.reading.clauses {
    invariant found.size == at
      and (every i, point in found {
        is_point_at(point, i, facts) and point.question.last_ruling is none
      })

    invariant every entry in facts.book.entries {
      every i in 0..at {
        not verdicts.stands_in_for(facts, facts.clauses[i], entry)
          or found[i].ours?.entry_id == entry.id
      }
    }

    found.push(clause_point(facts, missing, clause, at + 1, index.closest(clause.words)))
  }

  for done, entry in facts.book.entries {
    invariant every i in 0..done {
      if facts.is_missing(facts.book.entries[i])
          and facts.omission_standing(facts.book.entries[i]) is not :accepted {
        found.any(blocks)
      }
    }

    invariant every i, other in facts.book.entries {
      if is_absent(facts, other) and (i < done or not facts.is_missing(other)) {
        is_raised(found, other)
      }
    }

    invariant are_points_of(found, facts)
      and (every point in found { point.question.last_ruling is none })

    if not facts.is_missing(entry) { continue }
    omission = omission_point(facts, entry)
    if not is_argued_elsewhere(omission, found) { found.push(omission) }
  }

  for edit point in found {
    point.question.customer = matter.contract.customer
    point.question.contract_title = matter.contract.title
    at = facts.find_latest(point.question.subject) else continue
    point.question.last_ruling = at
    point.opinion = opinion_on(db, point.question, matter.rulings[at])
  }

  found
}

// While the customer's own version of a mandatory clause is blocking, that's the thing to settle,
// so the omission isn't listed as well.
fn is_argued_elsewhere(omission: Point, others: [Point]) -> Bool {
  blocks(omission)
    and others.any(other => blocks(other) and other.ours?.entry_id == omission.ours?.entry_id)
}

fn blocks(point: Point) -> Bool { point.standing is :waiting | :refused }

// `missing` has the ids of the entries that the draft lacks.
fn clause_point(
  facts: Facts,
  missing: [Text],
  clause: Clause,
  position: Int,
  take closest: Pairing?,
) -> Point {
  var paired = closest, standing = facts.clause_standing(clause.words)

  // Signing rests on a replacement, so it stays beside what it replaces, whatever the book gains.
  if facts.entry_replaced_by(clause.words) is some(replaced) {
    if standing is :standard { standing = :accepted }
    if paired?.entry.id != replaced.id {
      paired = Pairing { entry: replaced, wording: replaced.wordings[0] }
    }
  }

  var question = Question { subject: :clause(clause.words) }
  if paired is some(Pairing { entry, .. })
      and (missing.has(entry.id) or facts.replaces(clause.words, entry)) {
    question.may_replace = entry.requirement()
  }

  is_heading = facts.book.is_lone_heading(clause.words)
  topic = paired?.entry.title else if is_heading { "Heading" } else { "Not in the book" }
  Point {
    anchor: "clause-{position}",
    name: point_names.of_clause(clause.label, position, topic),
    ours: paired.map(it => Ours(it.entry, it.wording)),
    standing,
    question,
    heading: if is_heading { clause.words } else { paired?.entry.opening_heading(clause.words) },
  }
}

fn omission_point(facts: Facts, entry: Standard) -> Point {
  Point {
    anchor: "missing-{entry.id}",
    name: point_names.of_omission(entry.title),
    ours: Ours(entry, entry.wordings[0]),
    standing: facts.omission_standing(entry),
    question: Question { subject: :omission(entry.requirement()) },
  }
}

// A replacement lapses if the entry is reworded or removed.
fn opinion_on(db: State, question: Question, ruling: Ruling) -> Opinion {
  replaced = ruling.decision.in_place_of
  Opinion {
    ..Opinion(db, ruling),
    is_replacement: replaced is not none and replaced == question.may_replace,
  }
}

fn Ours.new(entry: Standard, wording: Str) -> Ours {
  Standard { id, title, is_mandatory, wordings, guidance, written, .. } = entry
  Ours { entry_id: id, title, is_mandatory, wording, preferred: written else wordings[0], guidance }
}

// ## What the claims mean

// Each clause in order, and then only missing entries, each with the standing that it really has.
spec fn are_points_of(shown: [Point], facts: Facts) -> Bool {
  shown.size >= facts.clauses.size and (every at, point in shown { is_point_at(point, at, facts) })
}

spec fn is_point_at(point: Point, at: Int, facts: Facts) -> Bool {
  if facts.clauses.get(at) is some(words) {
    return point.question.subject == :clause(words)
      and point.standing
        == (if any entry in facts.book.entries { verdicts.stands_in_for(facts, words, entry) } {
          Standing.accepted
        } else {
          facts.clause_standing(words)
        })
  }

  any entry in facts.book.entries {
    facts.is_missing(entry)
      and point.question.subject == :omission(entry.requirement())
      and point.standing == facts.omission_standing(entry)
  }
}

spec fn is_absent(facts: Facts, entry: Standard) -> Bool {
  entry.is_mandatory and (every words in facts.clauses { not entry.approves(words) })
}

// A standard point is left off the screen for review, and can't be decided.
spec fn is_raised(shown: [Point], entry: Standard) -> Bool {
  any point in shown {
    point.ours?.entry_id == entry.id and point.standing is not :standard
  }
}
