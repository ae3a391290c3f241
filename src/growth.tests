// Nothing is ever deleted, so the saved contracts will outgrow the memory that one request may use.
// These tests call the queries directly, with a limit that takes little data to reach.
import tasks
import server/backend
import server/private_rows { Private }
import ../share/clauses { Clause }
import ./contracts
import ./history
import ./overview
import ./queue
import ./records { Contract, Draft, Ruling, Stage, Stamp }
import ./state { State }
import ./verdicts { Decision }

const little_memory = tasks.Limits { memory: 1 << 20 }
const stamp = Stamp { user_id: "sam", at: Moment.epoch() }

// Each draft takes 80 KB, as text and as a clause.
fn add_contract(edit db: State, id: Str, stage: Stage<Stamp>, draft_count: Int = 1) {
  db.contracts.insert(id, Private("sam", Contract { customer: "Acme", title: "Order", stage }))
  text = "x".repeat(40_000)
  draft = Draft { text, note: "", pasted: stamp, clauses: [Clause { label: "", words: text }] }
  for number in 1..=draft_count { db.drafts.insert((id, number), Private("sam", draft)) }
}

fn listed_count(db: State) -> Int {
  tasks.isolated(limits: little_memory, () => overview.list(backend.fake_user("sam"), db).size)
}

fn queued_count(db: State) -> Int {
  tasks.isolated(limits: little_memory, () => {
    queue.requests_seen_by(backend.fake_user("sam"), db).size
  })
}

test "the lists still open after many contracts have been dropped" {
  var db = State {}
  count = each(1, 40)
  for number in 0..count { add_contract(edit db, "{number}", :dropped(stamp)) }
  expect listed_count(db) == count and queued_count(db) == 0
}

type DrawnStage = open | signed | dropped

test "no query holds many drafts at once, whatever has become of them" (stages: [DrawnStage; 30]) {
  set_time_limit(2m)
  var db = State {}
  add_contract(edit db, "haggled", :open, draft_count: 30)
  for number, stage in stages {
    add_contract(edit db, "{number}", match stage {
      :open => :open
      :signed => :signed(stamp)
      :dropped => :dropped(stamp)
    })
  }

  (round_count, latest) = tasks.isolated(limits: little_memory, () => {
    sam = backend.fake_user("sam")
    (history.rounds(sam, db, "haggled").size, contracts.get(sam, db, "haggled").draft_number)
  })

  expect round_count == 30 and latest == 30
  expect queued_count(db) == 1 + stages.count(stage => stage is :open)
  expect listed_count(db) == 31
}

test "a review holds few of the decisions that other contracts have on its words" {
  var db = State {}
  add_contract(edit db, "renewal", :open)
  decision = Decision { subject: :clause("x".repeat(40_000)), verdict: :refused }
  ruling = Ruling { decision, point_name: "", draft_number: 1, note: "No.", made: stamp }
  for number in 0..40 {
    add_contract(edit db, "{number}", :dropped(stamp))
    db.rulings.insert(("{number}", 1), Private("sam", ruling))
  }

  shown = tasks.isolated(limits: little_memory, () => {
    copy contracts.get(backend.fake_user("sam"), db, "renewal").cards[0].theirs?.decided_before
  })

  expect shown?.lines.size == 3 and shown?.more == 37
}
