// Lays a draft out for people to read: each clause beside the closest wording in the book, and then
// the mandatory clauses that are missing. verdicts.stet says where each of them stands.
import ../share/clauses { Clause }
import ../share/numbering
import ./entries { Standard }
import ./pairing { Index, Pairing }
import ./records { Matter }
import ./verdicts { Facts, Standing }

// The entry that a point is about. `wording` is the one of its wordings to compare with.
pub data Ours {
  entry_id: Text,
  title: Text,
  is_mandatory: Bool,
  wording: Text,
  preferred: Text,
  guidance: Text,
}

// Something that a lawyer may have to decide, which is a clause or else an omission.
pub data Point {
  key anchor: Text,
  name: Text,    // such as "Clause 4.2"
  words: Text?,  // none for an omission
  ours: Ours?,
  standing: Standing,
}

pub fn points(matter: Matter, facts: Facts, index: Index) -> List<Point> {
  var found = List<Point>()
  for at, clause in clauses.split(matter.draft.text) {
    found.push(clause_point(facts, clause, at + 1, index.closest(clause.words)))
  }

  omissions =
    facts.book.filter(entry => facts.is_missing(entry)).map(entry => omission_point(facts, entry))
  found + omissions.filter(omission => not is_argued_elsewhere(omission, found))
}

// While the customer's own version of a mandatory clause is blocking, that's the thing to settle,
// so the omission isn't listed as well.
fn is_argued_elsewhere(omission: Point, others: [Point]) -> Bool {
  blocks(omission)
    and others.any(other => blocks(other) and other.ours?.entry_id == omission.ours?.entry_id)
}

pub fn blocks(point: Point) -> Bool { point.standing is :waiting | :refused }

fn clause_point(facts: Facts, clause: Clause, position: Int, closest: Pairing?) -> Point {
  Point {
    anchor: "clause-{position}",
    name: clause_name(clause.label, position),
    words: clause.words,
    ours: closest.map(it => Ours(it.entry, it.wording)),
    standing: facts.clause_standing(clause.words),
  }
}

fn omission_point(facts: Facts, entry: Standard) -> Point {
  Point {
    anchor: "missing-{entry.id}",
    name: "Missing",
    words: none,
    ours: Ours(entry, entry.wordings[0]),
    standing: facts.omission_standing(entry),
  }
}

fn Ours.new(entry: Standard, wording: Str) -> Ours {
  Standard { id, title, is_mandatory, wordings, guidance } = entry
  Ours { entry_id: id, title, is_mandatory, wording, preferred: wordings[0], guidance }
}

// A clause goes by the customer's own number if it has one, so that both sides can talk about it.
fn clause_name(label: Str, position: Int) -> Text {
  if label.is_empty() { return "Paragraph {position}" }
  bare = label.strip_suffix(".") else label.strip_suffix(":") else label
  if numbering.names_a_clause(bare.cut(' ').0) { bare } else { "Clause {bare}" }
}
