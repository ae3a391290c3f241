// Lists a draft's points: each clause beside the closest wording in the book, and then the
// mandatory clauses that are missing. verdicts.stet says where each of them stands.
import ../share/clauses { Clause }
import ../share/point_names { PointName }
import ./entries { Requirement, Standard }
import ./pairing { Index, Pairing }
import ./records { Matter }
import ./verdicts { Facts, Standing, Subject }

// All that a lawyer's answer depends on. The page sends it back with that answer.
pub data Question {
  subject: Subject,
  customer: Text,
  contract_title: Text,
  may_replace: Requirement?,  // the mandatory clause that this one could stand for
  last_ruling: Size?,         // its position among the contract's rulings
}

// A clause or an omission, which a lawyer may have to decide. This is all that listing and deciding
// need, and cards.stet makes a card of it for the screen.
pub data Point {
  name: PointName,
  paired: Pairing?,  // An omission is paired with its entry's preferred wording.
  standing: Standing,
  question: Question,
}

pub fn points(matter: Matter, facts: Facts, index: Index) -> List<Point> {
  from facts, index

  proved require facts.clauses == matter.reading.clauses.map(clause => clause.words)
  claim are_points_of(result, facts)
  claim every point in result { is_current(point.question, matter, facts) }

  // The screens show something that blocks signing exactly when something does.
  claim facts.clauses.is_empty()
    or facts.may_sign() == (every point in result { point.standing is :standard | :accepted })

  // A mandatory clause that isn't there word for word is always in front of the lawyers.
  claim every entry in facts.book.entries {
    not is_absent(facts, entry) or is_raised(result, entry)
  }

  missing = facts.book.entries.filter(entry => facts.is_missing(entry)).map(entry => entry.id)
  var found = List<Point>()
  for at, clause in matter.reading.clauses {
    invariant found.size == at and are_in_place(found, facts)
    invariant every point in found { is_current(point.question, matter, facts) }
    invariant every entry in facts.book.entries {
      every i in 0..at {
        not verdicts.stands_in_for(facts, facts.clauses[i], entry)
          or found[i].paired?.entry.id == entry.id
      }
    }

    found.push(clause_point(matter, facts, missing, clause, at + 1, index.closest(clause.words)))
  }

  for done, entry in facts.book.entries {
    invariant every i in 0..done {
      if facts.is_missing(facts.book.entries[i])
          and facts.omission_standing(facts.book.entries[i]) is not :accepted {
        found.any(blocks)
      }
    }

    invariant every i, other in facts.book.entries {
      if is_absent(facts, other) and (i < done or not facts.is_missing(other)) {
        is_raised(found, other)
      }
    }

    invariant are_points_of(found, facts)
    invariant every point in found { is_current(point.question, matter, facts) }

    if not facts.is_missing(entry) { continue }
    omission = omission_point(matter, facts, entry)
    if not is_argued_elsewhere(omission, found) { found.push(omission) }
  }

  found
}

// While the customer's own version of a mandatory clause is blocking, that's the thing to settle,
// so the omission isn't listed as well.
fn is_argued_elsewhere(omission: Point, others: [Point]) -> Bool {
  blocks(omission)
    and others.any(other => blocks(other) and other.paired?.entry.id == omission.paired?.entry.id)
}

fn blocks(point: Point) -> Bool { point.standing is :waiting | :refused }

// `missing` has the ids of the entries that the draft lacks.
fn clause_point(
  matter: Matter,
  facts: Facts,
  missing: [Text],
  clause: Clause,
  position: Int,
  take closest: Pairing?,
) -> Point {
  from facts, closest

  var paired = closest, standing = facts.clause_standing(clause.words)

  // Signing rests on a replacement, so it stays beside what it replaces, whatever the book gains.
  if facts.entry_replaced_by(clause.words) is some(replaced) {
    if standing is :standard { standing = :accepted }
    if paired?.entry.id != replaced.id {
      paired = Pairing { entry: replaced, wording: replaced.wordings[0] }
    }
  }

  may_replace: Requirement? = if paired is some(Pairing { entry, .. })
      and (missing.has(entry.id) or facts.replaces(clause.words, entry)) {
    entry.requirement()
  } else {
    none
  }

  topic = paired?.entry.title
    else if facts.book.is_lone_heading(clause.words) { "Heading" } else { "Not in the book" }
  Point {
    name: point_names.of_clause(clause.label, position, topic),
    paired,
    standing,
    question: Question(matter, facts, :clause(clause.words), may_replace),
  }
}

fn omission_point(matter: Matter, facts: Facts, entry: Standard) -> Point {
  from entry

  Point {
    name: point_names.of_omission(entry.title),
    paired: Pairing { entry, wording: entry.wordings[0] },
    standing: facts.omission_standing(entry),
    question: Question(matter, facts, :omission(entry.requirement()), none),
  }
}

fn Question.new(
  matter: Matter,
  facts: Facts,
  take subject: Subject,
  take may_replace: Requirement?,
) -> Question {
  last_ruling = facts.find_latest(subject)
  Question {
    subject,
    customer: matter.contract.customer,
    contract_title: matter.contract.title,
    may_replace,
    last_ruling,
  }
}

// ## What the claims mean

// Each clause in order, and then only missing entries, each with the standing that it really has.
spec fn are_points_of(found: [Point], facts: Facts) -> Bool {
  found.size >= facts.clauses.size and are_in_place(found, facts)
}

spec fn are_in_place(found: [Point], facts: Facts) -> Bool {
  every at, point in found {
    is_point_at(point.question.subject, point.standing, at, facts)
  }
}

pub spec fn is_point_at(subject: Subject, standing: Standing, at: Int, facts: Facts) -> Bool {
  if facts.clauses.get(at) is some(words) {
    return subject == :clause(words)
      and standing
        == (if any entry in facts.book.entries { verdicts.stands_in_for(facts, words, entry) } {
          Standing.accepted
        } else {
          facts.clause_standing(words)
        })
  }

  any entry in facts.book.entries {
    facts.is_missing(entry)
      and subject == :omission(entry.requirement())
      and standing == facts.omission_standing(entry)
  }
}

// The question has the contract's customer and title, and the last decision on its subject.
spec fn is_current(question: Question, matter: Matter, facts: Facts) -> Bool {
  question.last_ruling == facts.find_latest(question.subject)
    and question.customer == matter.contract.customer
    and question.contract_title == matter.contract.title
}

spec fn is_absent(facts: Facts, entry: Standard) -> Bool {
  entry.is_mandatory and (every words in facts.clauses { not entry.approves(words) })
}

// A standard point is left off the screen for review, and can't be decided.
spec fn is_raised(found: [Point], entry: Standard) -> Bool {
  any point in found {
    point.paired?.entry.id == entry.id and point.standing is not :standard
  }
}
