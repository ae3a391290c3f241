// Makes a card of each point, for people to read and decide. This goes through the draft's text
// again, which a list of many contracts has no need to do.
import server/backend { User }
import ../share/clauses { Pasted }
import ../share/point_names { PointName }
import ./new_headings { NewHeading }
import ./opinions { Opinion }
import ./pairing { Index, Pairing }
import ./precedents { Precedents }
import ./records { Matter }
import ./review { Point, Question }
import ./state { State }
import ./verdicts { Facts, Standing }

pub data Card {
  key anchor: Text,
  name: PointName,
  standing: Standing,
  question: Question,
  ours: Ours?,
  opinion: Opinion?,  // the last decision on this point
  theirs: Theirs?,    // none for an omission
}

// The entry that a card is about.
pub data Ours {
  entry_id: Text,
  title: Text,
  is_mandatory: Bool,
  compared_words: Text,  // those of the wording that the point is paired with
  preferred_as_typed: Text,
  guidance: Text,
}

// What only a customer's clause has. Its words are the subject of the card's question.
pub data Theirs {
  pasted: Pasted,  // its paragraph in the latest draft

  // An approved heading that's all of the clause, or one of `ours` that the clause opens with.
  heading: Text?,

  // Whether it's accepted in place of ours now. That lapses if the entry is reworded or removed.
  replaces_ours: Bool,

  // What "As a heading" would add to the book. It's only offered for an accepted clause.
  new_heading: NewHeading?,

  // How these words were decided in other contracts, which is only looked up for a waiting clause.
  // It's kept out of the question, so that a decision elsewhere doesn't stop one here.
  decided_before: Precedents?,
}

pub fn list(db: State, user: User, matter: Matter, facts: Facts, index: Index) -> List<Card> {
  proved require facts.clauses == matter.reading.clauses.map(clause => clause.words)
  claim result.size >= facts.clauses.size
  claim every at, card in result {
    review.is_point_at(card.question.subject, card.standing, at, facts)
  }

  // Nothing that was pasted is kept from the lawyer or the reply, however the paragraph was read.
  claim every at in 0..facts.clauses.size {
    result[at].theirs is some(theirs)
      and clauses.shows_whole_paragraph(matter.reading, at, theirs.pasted)
  }

  claim every card in result { has_its_list(card, db, user, matter.id) }

  points = review.points(matter, facts, index)
  lists = lists_by_words(db, user, matter.id, points)
  var cards = List<Card>()
  for at, pasted in take matter.reading.pasted() {
    theirs = Theirs(facts, points[at], facts.clauses[at], pasted, lists)
    cards.push(Card(db, matter, points[at], at, theirs))
  }

  for at in facts.clauses.size..points.size { cards.push(Card(db, matter, points[at], at, none)) }
  cards
}

// "Decided before" for each waiting clause. A draft may repeat a paragraph many times.
fn lists_by_words(db: State, user: User, own_id: Str, points: [Point]) -> Map<Text, Precedents> {
  claim every words, found in result { precedents.is_list_for(found, db, user, own_id, words) }
  claim every point in points {
    if point.standing is :waiting and point.question.subject is :clause(words) { result.has(words) }
  }

  var lists = Map<Text, Precedents>()
  for point in points {
    if point.standing is :waiting
        and point.question.subject is :clause(words)
        and not lists.has(words) {
      lists[words] = precedents.find(db, user, own_id, words)
    }
  }

  lists
}

fn Card.new(db: State, matter: Matter, point: Point, at: Size, take theirs: Theirs?) -> Card {
  Point { name, paired, standing, question } = point
  Card {
    anchor: match question.subject {
      :clause(_) => "clause-{at + 1}"
      :omission(required) => "missing-{required.entry_id}"
    },
    name,
    standing,
    question,
    ours: paired.map(it => Ours(it)),
    opinion: question.last_ruling.map(last => Opinion(db, matter.rulings[last])),
    theirs,
  }
}

fn Ours.new(paired: Pairing) -> Ours {
  entry = paired.entry
  Ours {
    entry_id: entry.id,
    title: entry.title,
    is_mandatory: entry.is_mandatory,
    compared_words: paired.wording,
    preferred_as_typed: entry.written else entry.wordings[0],
    guidance: entry.guidance,
  }
}

fn Theirs.new(
  facts: Facts,
  point: Point,
  words: Text,
  take pasted: Pasted,
  lists: Map<Text, Precedents>,
) -> Theirs {
  Point { paired, standing, question, .. } = point
  replaced = question.last_ruling.map(at => facts.decisions[at].in_place_of) else none
  is_lone_heading = paired is none and facts.book.has_heading(words)  // A wording is always paired.
  Theirs {
    pasted,
    heading: if is_lone_heading { words } else { paired?.entry.opening_heading(words) },
    replaces_ours: replaced is not none and replaced == question.may_replace,
    new_heading: if standing is :accepted { new_headings.find(facts.book, words) } else { none },
    decided_before: if standing is :waiting { lists.get(words) } else { none },
  }
}

// ## What the claims mean

// Only a waiting clause has a list of other contracts' decisions, which is for its own words.
spec fn has_its_list(card: Card, db: State, user: User, own_id: Str) -> Bool {
  if card.standing is :waiting and card.question.subject is :clause(words) {
    card.theirs?.decided_before is some(found)
      and precedents.is_list_for(found, db, user, own_id, words)
  } else {
    card.theirs?.decided_before is none
  }
}
