// How a waiting clause's words were decided in other contracts. This only informs, and nothing that
// decides or signs reads it.
import server/backend { User }
import ./access
import ./opinions { Opinion }
import ./records { Stage }
import ./roles { Role }
import ./state { State }

const most_lines = 3

// A contract as it is now, with its last decision on the words.
pub data Precedent {
  key contract_id: Text,
  customer: Text,
  title: Text,
  stage: Stage<()>,
  opinion: Opinion,
}

// `lines` has the newest decisions first, and `more` counts the contracts that it leaves out.
pub data Precedents { lines: List<Precedent>, more: Int }

// Where a ruling is saved, and when it was made. A ruling can be long, so it isn't held.
data Found { id: Text, number: Int, at: Moment }

// A contract that the user may not see is neither listed nor counted.
pub fn find(db: State, user: User, own_id: Str, words: Text) -> Precedents {
  claim is_list_for(result, db, user, own_id, words)

  // Each contract that could be listed is counted once, and no other is.
  claim any ids: List<Text> {
    ids.size == result.lines.size + result.more and are_all_deciders(ids, db, user, own_id, words)
  }

  found = newest_first(last_rulings(db, user, own_id, words))
  prove are_all_deciders(found.map(it => it.id), db, user, own_id, words)

  count = min(found.size, most_lines)
  Precedents { lines: found[..count].map(it => Precedent(db, user, it)), more: found.size - count }
}

// Each other contract's last ruling on these words, by the contract's id.
fn last_rulings(db: State, user: User, own_id: Str, words: Text) -> Map<Text, Found> {
  claim every id, found in result { found.id == id and is_found(db, user, own_id, words, found) }
  claim every id: Text {
    every number: Int {
      if is_on(db, id, number, words) and id != own_id and may_see(db, user, id) { result.has(id) }
    }
  }

  // These are in order, so a contract's later ruling takes the place of its earlier one.
  keys = db.rulings.all_with_key(it => it.words, state.words_key(words)).keys()
  prove every key: (Text, Int) { not is_on(db, key.0, key.1, words) or keys.has(key) }

  var last = Map<Text, Found>()
  for done, (id, number) in keys {
    invariant every other, found in last {
      found.id == other
        and other != own_id
        and may_see(db, user, other)
        and is_on(db, other, found.number, words)
        and db.stored_ruling(other, found.number)?.made.at == found.at
    }

    invariant every key in keys[..done] {
      if is_on(db, key.0, key.1, words) and key.0 != own_id and may_see(db, user, key.0) {
        last.get(key.0) is some(found) and key.1 <= found.number
      }
    }

    if id == own_id { continue }
    ruling = access.find_ruling(db, user, id, number) else continue
    if ruling.decision.subject is :clause(decided) and decided == words {
      last[id] = Found { id, number, at: ruling.made.at }
    }
  }

  last
}

// A tie goes to the newer contract, whose id sorts later.
fn newest_first(by_id: Map<Text, Found>) -> List<Found> {
  proved require every id, found in by_id { found.id == id }
  claim result.size == by_id.size
  claim every found in result { by_id.get(found.id) == found }
  claim every _, found in by_id { result.has(found) }
  claim every at, found in result {
    every later in at + 1..result.size {
      result[later].id != found.id and result[later].at <= found.at
    }
  }

  by_id.values().sorted_by(it => (it.at, it.id)).reversed()
}

fn Precedent.new(db: State, user: User, found: Found) -> Precedent {
  ruling = access.find_ruling(db, user, found.id, found.number) else panic("it was just found")
  contract = access.find_contract(db, user, found.id) else panic("it was just found")
  Precedent {
    contract_id: found.id,
    customer: contract.customer,
    title: contract.title,
    stage: contract.stage.map(_ => ()),
    opinion: Opinion(db, ruling),
  }
}

// ## What the claims mean

pub spec fn is_list_for(list: Precedents, db: State, user: User, own_id: Str, words: Text) -> Bool {
  lines = list.lines
  lines.size <= 3
    and (list.more == 0 or lines.size == 3)
    and (every line in lines {
      line.contract_id != own_id and is_true(line, db, user, words)
    })
    and (every at, line in lines {
      every later in at + 1..lines.size {
        lines[later].contract_id != line.contract_id and lines[later].opinion.at <= line.opinion.at
      }
    })
    and (every id: Text {
      every number: Int {
        if id != own_id and is_last_on(db, id, number, words) and may_see(db, user, id) {
          (any line in lines { line.contract_id == id })
            or (list.more > 0 and is_no_newer(db, id, number, lines[2].opinion.at))
        }
      }
    })
}

// The line has a contract that the user may see, as it is now, and its last decision on the words.
spec fn is_true(line: Precedent, db: State, user: User, words: Text) -> Bool {
  (id, opinion) = (line.contract_id, line.opinion)
  may_see(db, user, id)
    and db.stored_contract(id) is some(contract)
    and line.customer == contract.customer
    and line.title == contract.title
    and (line.stage is :signed(_)) == (contract.stage is :signed(_))
    and (line.stage is :dropped(_)) == (contract.stage is :dropped(_))
    and (any number: Int {
      is_last_on(db, id, number, words)
        and db.stored_ruling(id, number) is some(ruling)
        and opinion.verdict == ruling.decision.verdict
        and opinion.was_in_place_of_ours == (ruling.decision.in_place_of is not none)
        and opinion.lawyer == (db.names.row(ruling.made.user_id) else "")
        and opinion.at == ruling.made.at
        and opinion.note == ruling.note
    })
}

spec fn are_all_deciders(ids: [Text], db: State, user: User, own_id: Str, words: Text) -> Bool {
  (every at, id in ids {
    every later in at + 1..ids.size { ids[later] != id }
  })
    and (every id: Text {
      ids.has(id)
        == (id != own_id
          and may_see(db, user, id)
          and (any number: Int { is_on(db, id, number, words) }))
    })
}

spec fn is_found(db: State, user: User, own_id: Str, words: Text, found: Found) -> Bool {
  found.id != own_id
    and may_see(db, user, found.id)
    and is_last_on(db, found.id, found.number, words)
    and db.stored_ruling(found.id, found.number)?.made.at == found.at
}

spec fn is_no_newer(db: State, id: Str, number: Int, time: Moment) -> Bool {
  db.stored_ruling(id, number) is some(ruling) and ruling.made.at <= time
}

spec fn is_last_on(db: State, id: Str, number: Int, words: Text) -> Bool {
  is_on(db, id, number, words)
    and (every later: Int { later <= number or not is_on(db, id, later, words) })
}

spec fn is_on(db: State, id: Str, number: Int, words: Text) -> Bool {
  db.stored_ruling(id, number)?.decision.subject == :clause(words)
}

spec fn may_see(db: State, user: User, id: Str) -> Bool {
  db.contracts.row(id) is some(row) and (row.owner == user.id or user.role >= Role.lawyer.rank())
}
