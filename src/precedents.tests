// Compares the list with a plain search of every decision.
import server/backend
import server/private_rows { Private }
import ./deciding { Answer }
import ./entries { Requirement }
import ./records { Contract, Ruling, Stamp }
import ./verdicts { Decision, Subject }

// Some of these ids begin with another, and the last two contracts are Tess's.
const ids: List<Text> = ["a", "a2", "b", "c", "d", "e", "f", "g"]
const required = Requirement { entry_id: "pay", words: "Pay." }
const subjects: List<Subject> = [:clause("Pay."), :clause("Pay"), :omission(required)]

// With so few times, some are equal, and the clock is sometimes set back.
data Step { contract: u8, subject: u8, answer: Answer, time: u8 }

fn Step.id(self) -> Text { ids[@contract % ids.size] }
fn Step.about(self) -> Subject { subjects[@subject % subjects.size] }
fn Step.at(self) -> Moment { Moment.epoch() + 1ms * Int(@time % 8) }

fn owner_of(id: Str) -> Text {
  if id >= "f" { "tess" } else { "sam" }
}

// Each decision's note is its step's position.
fn state_after(steps: [Step]) -> State {
  var db = State {}
  for id in ids {
    db.contracts.insert(id, Private(owner_of(id), Contract { customer: id, title: "MSA" }))
  }

  for position, step in steps {
    decision = Decision {
      subject: step.about(),
      verdict: if step.answer is :refuse { :refused } else { :accepted },
      in_place_of: if step.answer is :accept_in_place { required } else { none },
    }

    (id, made) = (step.id(), Stamp { user_id: "lena", at: step.at() })
    ruling = Ruling { decision, point_name: "", draft_number: 1, note: "{position}", made }
    db.rulings.insert((id, db.rulings.count_under(id) + 1), Private(owner_of(id), ruling))
  }

  db
}

fn answer_of(opinion: Opinion) -> Answer {
  if opinion.verdict is :refused { return :refuse }
  if opinion.was_in_place_of_ours { :accept_in_place } else { :accept }
}

test "the list is what a search of every decision gives" (steps: [Step; 30], count: u8) {
  taken = steps[..count % 31]
  db = state_after(taken)
  for name in ["sam", "tess"] {
    others = ids.filter(id => id != "b" and owner_of(id) == name)
    positions = others
      .filter_map(id => taken.find_last_where(it => it.id() == id and it.about() == subjects[0]))
      .sorted_by(position => taken[position].at())
      .reversed()
    expected = positions.map(at => (taken[at].id(), taken[at].answer, taken[at].at(), "{at}"))

    Precedents { lines, more } = find(db, backend.fake_user(name), "b", "Pay.")
    listed =
      lines.map(it => (it.contract_id, answer_of(it.opinion), it.opinion.at, it.opinion.note))
    expect listed == expected[..min(3, expected.size)] and more == max(0, expected.size - 3)
  }
}

// As text, "10" would come before "9".
test "a contract's tenth decision stands over its ninth" {
  refusal = Step { contract: 0, subject: 0, answer: :refuse, time: 0 }
  db = state_after(List.filled(9, refusal) + [Step { ..refusal, answer: :accept }])
  lines = find(db, backend.fake_user("sam"), "b", "Pay.").lines
  expect lines.map(it => answer_of(it.opinion)) == [:accept]
}
