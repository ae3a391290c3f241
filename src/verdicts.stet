// The rules of a review: which clauses pass, which are missing, and when a draft may be signed.
// Nothing here asks how alike two wordings are, so a poor pairing can't let anything through.
import codec
import sha256
import ./entries { Book, Requirement, Standard }

pub type Verdict = accepted | refused

// A clause is known by its words alone, so a decision follows it wherever it moves.
pub type Subject = clause(words: Text) | omission(Requirement)

pub data Decision {
  subject: Subject,
  verdict: Verdict,
  in_place_of: Requirement? = none,  // the mandatory clause that the lawyer let this one replace
  fingerprint: Text = "",            // of the draft that the lawyer saw
}

// `standard` is a clause that's in the book, and so needs no lawyer.
pub type Standing = standard | accepted | waiting | refused

// All that a draft is judged by. The decisions are the contract's own, oldest first.
pub data Facts { clauses: List<Text>, book: read Book, decisions: List<Decision> }

pub fn Facts.fingerprint(self) -> Text { fingerprint_of(@clauses) }

// Two drafts have the same fingerprint if they have the same clauses, in any order.
pub fn fingerprint_of(clauses: [Text]) -> Text { codec.hex(sha256.sha256(listing(clauses))) }

fn listing(clauses: [Text]) -> Text { clauses.sorted().join("\n") }

// Returns the position of the decision that stands, which is the last one on its subject.
pub fn Facts.find_latest(self, subject: Subject) -> Size? {
  claim if result is some(at) {
    is_last_on(@decisions, at, subject)
  } else {
    every other in @decisions { other.subject != subject }
  }

  @decisions.find_last_where(decision => decision.subject == subject)
}

fn Facts.latest(self, subject: Subject) -> read Decision? {
  from self

  @decisions[try @find_latest(subject)]
}

pub fn Facts.clause_standing(self, words: Text) -> Standing {
  spec is_refused = has_verdict(self, :clause(words), :refused)
  spec is_listed = is_in_book(self, words) and not has_refused_wording(self, words)
  claim (result is :refused) == is_refused
  claim (result is :standard) == (is_listed and not is_refused)
  claim (result is :accepted) == (not is_listed and has_verdict(self, :clause(words), :accepted))

  verdict = @latest(:clause(words))?.verdict
  if verdict == :refused { return :refused }
  if (@book.has_heading(words) or @book.approves(words)) and not @hides_a_refusal(words) {
    return :standard
  }

  if verdict == :accepted { :accepted } else { :waiting }
}

// Whether these words put a heading over a wording that stands refused, bare or under a heading.
fn Facts.hides_a_refusal(self, words: Text) -> Bool {
  claim result == has_refused_wording(self, words)

  @decisions.any(decision => decision.verdict is :refused) and @book.entries.any(entry => {
    entry.wordings.any(wording => entry.is_headed(words, wording) and @refuses(entry, wording))
  })
}

fn Facts.refuses(self, entry: Standard, wording: Text) -> Bool {
  claim result == is_wording_refused(self, entry, wording)

  @decisions.any(decision => {
    decision.verdict is :refused
      and decision.subject is :clause(refused)
      and (refused == wording or entry.is_headed(refused, wording))
      and @latest(decision.subject)?.verdict == :refused
  })
}

pub fn Facts.is_missing(self, entry: Standard) -> Bool {
  claim result == (entry.is_mandatory and not is_supplied(self, entry))

  entry.is_mandatory
    and not @clauses.any(words => entry.approves(words))
    and not @is_replaced(entry)
}

// This starts from the few decisions that name the entry, since looking one up is a search.
fn Facts.is_replaced(self, entry: Standard) -> Bool {
  @decisions.any(decision => {
    decision.in_place_of?.entry_id == entry.id
      and decision.subject is :clause(words)
      and @clauses.has(words)
      and @replaces(words, entry)
  })
}

// Whether a lawyer has accepted these words in place of this entry's. That lapses if they're then
// approved as a heading, which supplies nothing.
pub fn Facts.replaces(self, words: Text, entry: Standard) -> Bool {
  claim result == is_replacement(self, words, entry)

  decision = @latest(:clause(words)) else return false
  decision.verdict is :accepted
    and decision.in_place_of == entry.requirement()
    and not @book.is_lone_heading(words)
}

// The mandatory entry that a lawyer has let these words stand for, though they aren't its own.
pub fn Facts.entry_replaced_by(self, words: Text) -> read Standard? {
  from self

  claim if result is some(entry) {
    @book.entries.has(entry) and stands_in_for(self, words, entry)
  }

  claim every entry in @book.entries {
    not stands_in_for(self, words, entry) or result?.id == entry.id
  }

  required = try (try @latest(:clause(words))).in_place_of
  @book.entries.first_where(entry => {
    entry.id == required.entry_id
      and entry.is_mandatory
      and not entry.approves(words)
      and @replaces(words, entry)
  })
}

// A refusal lasts through revisions. An acceptance doesn't, since the lawyer may have let the
// clause go because of something else that the draft said.
pub fn Facts.omission_standing(self, entry: Standard) -> Standing {
  claim result is not :standard
  claim (result is :accepted) == is_waived(self, entry)
  claim (result is :refused) == has_verdict(self, :omission(entry.requirement()), :refused)

  decision = @latest(:omission(entry.requirement())) else return :waiting
  if decision.verdict is :refused { return :refused }
  if decision.fingerprint == @fingerprint() { :accepted } else { :waiting }
}

pub fn Facts.may_sign(self) -> Bool {
  claim result
    == (not @clauses.is_empty()
      and (every words in @clauses { is_cleared(self, words) })
      and (every entry in @book.entries {
        not entry.is_mandatory or is_supplied(self, entry) or is_waived(self, entry)
      }))

  // The company never signs words that no lawyer has approved.
  claim if result {
    every words in @clauses {
      is_in_book(self, words)
        or (any decision in @decisions {
          decision.subject == :clause(words) and decision.verdict is :accepted
        })
    }
  }

  // No heading gets a refused wording signed, unless a lawyer has accepted the two together.
  claim if result {
    every entry in @book.entries {
      every wording in entry.wordings {
        every words in @clauses {
          if entry.is_headed(words, wording) and has_verdict(self, :clause(wording), :refused) {
            has_verdict(self, :clause(words), :accepted)
          }
        }
      }
    }
  }

  // Until a lawyer has decided something, each mandatory clause has to be there word for word,
  // bare or under a heading of its own.
  claim if result and @decisions.is_empty() {
    every entry in @book.entries {
      if entry.is_mandatory {
        any words in @clauses { entry.approves(words) }
      }
    }
  }

  not @clauses.is_empty()
    and @clauses.all(words => @clause_standing(words) is :standard | :accepted)
    and @book.entries.all(entry => not @is_missing(entry) or @omission_standing(entry) is :accepted)
}

// A clause keeps its standing wherever it moves, and whatever happens to the clauses around it.
pub proof fn survives_a_move(facts: Facts, revised: List<Text>, words: Text) {
  claim Facts { ..facts, clauses: revised }.clause_standing(words) == facts.clause_standing(words)
}

// Adding a heading to a draft never makes up for a clause that it lacks, whatever was decided.
pub proof fn a_heading_supplies_nothing(
  facts: Facts,
  heading: Text,
  revised: List<Text>,
  entry: Standard,
) {
  require facts.book.entries.has(entry), facts.is_missing(entry), is_only_a_heading(facts, heading)
  require every words in revised { words == heading or facts.clauses.has(words) }
  claim Facts { ..facts, clauses: revised }.is_missing(entry)
}

// A refused omission stays refused in any revision, and blocks each one that lacks the clause.
pub proof fn refused_omission_lasts(facts: Facts, revised: List<Text>, entry: Standard) {
  require facts.omission_standing(entry) is :refused

  spec later = Facts { ..facts, clauses: revised }
  claim later.omission_standing(entry) is :refused
  claim if facts.book.entries.has(entry) and later.is_missing(entry) { not later.may_sign() }
}

// Putting the clauses in another order changes neither the fingerprint nor what blocks signing.
pub proof fn order_is_ignored(facts: Facts, moved: List<Text>, entry: Standard) {
  require is_permutation(moved, facts.clauses)

  spec later = Facts { ..facts, clauses: moved }
  claim later.fingerprint() == facts.fingerprint()
  claim later.is_missing(entry) == facts.is_missing(entry)
  claim later.omission_standing(entry) == facts.omission_standing(entry)
  claim later.may_sign() == facts.may_sign()

  prove every words in facts.clauses { is_cleared(later, words) == is_cleared(facts, words) }
  prove every other in facts.book.entries {
    is_supplied(later, other) == is_supplied(facts, other)
      and is_waived(later, other) == is_waived(facts, other)
  }
}

// A clause's standing only depends on the entries that have it as a wording or as a heading.
pub proof fn other_entries_are_ignored(facts: Facts, kept: Book, words: Text) {
  require every entry in kept.entries { facts.book.entries.has(entry) }
  require every entry in facts.book.entries {
    kept.entries.has(entry) or not (entry.approves(words) or entry.has_heading(words))
  }

  claim Facts { ..facts, book: kept }.clause_standing(words) == facts.clause_standing(words)
}

// Two drafts with one fingerprint have the same clauses, each as often, unless SHA-256 collides.
pub proof fn fingerprint_tells_drafts_apart(one: Facts, other: Facts) {
  require are_lines(one.clauses), are_lines(other.clauses)
  require one.fingerprint() == other.fingerprint()
  claim is_permutation(one.clauses, other.clauses)
    or is_collision(listing(one.clauses), listing(other.clauses))

  lines_read_back(one.clauses.sorted())
  lines_read_back(other.clauses.sorted())
}

proof fn lines_read_back(lines: [Text]) {
  require are_lines(lines)
  claim lines.join("\n").parts('\n') == lines

  if lines.size > 1 { lines_read_back(lines[..lines.size - 1]) }
}

// ## What the claims mean

spec fn are_lines(clauses: [Text]) -> Bool {
  clauses.size > 0 and (every words in clauses { not words.bytes.has('\n') })
}

spec fn is_collision(one: Str, other: Str) -> Bool {
  one != other and sha256.sha256(one) == sha256.sha256(other)
}

spec fn is_last_on(decisions: [Decision], at: Int, subject: Subject) -> Bool {
  0 <= at < decisions.size
    and decisions[at].subject == subject
    and (every later in at + 1..decisions.size { decisions[later].subject != subject })
}

spec fn has_verdict(facts: Facts, subject: Subject, verdict: Verdict) -> Bool {
  any at, decision in facts.decisions {
    is_last_on(facts.decisions, at, subject) and decision.verdict == verdict
  }
}

spec fn is_in_book(facts: Facts, words: Text) -> Bool {
  any entry in facts.book.entries {
    entry.has_heading(words)
      or (any wording in entry.wordings { wording == words or entry.is_headed(words, wording) })
  }
}

spec fn has_refused_wording(facts: Facts, words: Text) -> Bool {
  any entry in facts.book.entries {
    any wording in entry.wordings {
      entry.is_headed(words, wording) and is_wording_refused(facts, entry, wording)
    }
  }
}

spec fn is_wording_refused(facts: Facts, entry: Standard, wording: Text) -> Bool {
  any refused: Text {
    has_verdict(facts, :clause(refused), :refused)
      and (refused == wording or entry.is_headed(refused, wording))
  }
}

spec fn is_cleared(facts: Facts, words: Text) -> Bool {
  has_verdict(facts, :clause(words), :accepted)
    or (is_in_book(facts, words)
      and not has_verdict(facts, :clause(words), :refused)
      and not has_refused_wording(facts, words))
}

spec fn is_only_a_heading(facts: Facts, words: Text) -> Bool {
  (any entry in facts.book.entries { entry.has_heading(words) })
    and (every entry in facts.book.entries { not entry.approves(words) })
}

spec fn is_replacement(facts: Facts, words: Text, entry: Standard) -> Bool {
  not is_only_a_heading(facts, words)
    and (any at, decision in facts.decisions {
      is_last_on(facts.decisions, at, :clause(words))
        and decision.verdict is :accepted
        and decision.in_place_of == entry.requirement()
    })
}

pub spec fn stands_in_for(facts: Facts, words: Text, entry: Standard) -> Bool {
  entry.is_mandatory and not entry.approves(words) and is_replacement(facts, words, entry)
}

spec fn is_supplied(facts: Facts, entry: Standard) -> Bool {
  any words in facts.clauses { entry.approves(words) or is_replacement(facts, words, entry) }
}

spec fn is_waived(facts: Facts, entry: Standard) -> Bool {
  any at, decision in facts.decisions {
    is_last_on(facts.decisions, at, :omission(entry.requirement()))
      and decision.verdict is :accepted
      and decision.fingerprint == facts.fingerprint()
  }
}
