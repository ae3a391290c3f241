// How a waiting clause's words were decided in other contracts. This only informs, and nothing that
// decides or signs reads it.
import server/backend { User }
import ./access
import ./records { Stage }
import ./review { Opinion }
import ./state { State }

const most_lines = 3

pub type Outcome = open | signed | dropped

// A contract as it is now, with its last decision on the words.
pub data Precedent {
  key contract_id: Text,
  customer: Text,
  title: Text,
  outcome: Outcome,
  opinion: Opinion,
}

// `lines` has the newest decisions first, and `more` counts the contracts that it leaves out.
pub data Precedents { lines: List<Precedent> = [], more: Int = 0 }

// Where a ruling is saved, and when it was made. Only the few that are shown are read in full.
data Found { id: Text, number: Int, at: Moment }

// A contract that the user may not see is neither listed nor counted.
pub fn find(db: State, user: User, own_id: Str, words: Text) -> Precedents {
  found = last_rulings(db, user, own_id, words).values().sorted_by(it => (it.at, it.id)).reversed()
  count = min(found.size, most_lines)
  Precedents { lines: found[..count].map(it => Precedent(db, user, it)), more: found.size - count }
}

// Each other contract's last ruling on these words, by the contract's id.
fn last_rulings(db: State, user: User, own_id: Str, words: Text) -> Map<Text, Found> {
  var last = Map<Text, Found>()
  for (id, number) in db.rulings.all_with_key(it => it.words, state.words_key(words)).keys() {
    ruling = access.find_ruling(db, user, id, number) else continue
    if id != own_id and ruling.decision.subject is :clause(decided) and decided == words {
      last[id] = Found { id, number, at: ruling.made.at }
    }
  }

  last
}

fn Precedent.new(db: State, user: User, found: Found) -> Precedent {
  ruling = access.find_ruling(db, user, found.id, found.number) else panic("it was just found")
  contract =
    access.find_contract(db, user, found.id) else panic("a ruling has its contract's owner")
  Precedent {
    contract_id: found.id,
    customer: contract.customer,
    title: contract.title,
    outcome: outcome_of(contract.stage),
    opinion: Opinion(db, ruling),
  }
}

table outcome_of(stage: Stage) -> Outcome {
  :open       => :open
  :signed(_)  => :signed
  :dropped(_) => :dropped
}
