// Plays people's actions on the server and on a plain model, which is written from NOTES.md and
// calls none of the server's code.
import calls { Seen }
import random
import tasks
import server/scenarios
import ./closing
import ./contracts
import ./deciding { Answer }
import ./drafts
import ./entries { Alternative }
import ./fixtures {
  Office, audit, decided_before, edit_entry, english_law, entry_called, numbered, open_office,
  paste, pay_in_30, pay_in_90, publicity, revise, set_headings,
}
import ./main { play }
import ./records

with scenarios

type Topic = press | payment | law  // in the order of the fixtures' book

table Wording        | words: Str                          | topic: Topic? {
  usual_terms        | pay_in_30                           | :payment
  long_terms         | pay_in_90                           | :payment
  our_law            | english_law                         | :law
  no_press           | publicity                           | :press
  visits             | audit                               | none
  headed_usual_terms | "Payment. {pay_in_30}"              | :payment
  headed_long_terms  | "Payment. {pay_in_90}"              | :payment
  shouted_long_terms | "PAYMENT: {pay_in_90}"              | :payment
  rewritten_terms    | "Payment. Sums fall due quarterly." | :payment
  lone_heading       | "INVOICE DAYS"                      | :payment
}

type Point = clause(Wording) | omission(Topic)
type Standing = standard | accepted | waiting | refused
type Stage = open | signed | dropped
data Ruling { point: Point, answer: Answer, draft: List<Wording> }

// `decide` picks a point by its position on the screen.
type Action =
  | revise(List<Wording>)
  | decide(Size, Answer)
  | sign
  | drop
  | reopen
  | toggle_press
  | toggle_long_terms
  | toggle_headings

data Model {
  draft: List<Wording>,
  number: Int = 1,
  stage: Stage = :open,
  rulings: List<Ruling> = [],
  is_press_mandatory: Bool = false,
  has_long_terms: Bool = false,
  has_headings: Bool = false,
}

fn Model.is_in_book(self, wording: Wording) -> Bool {
  match wording {
    :usual_terms | :our_law | :no_press => true
    :long_terms => @has_long_terms
    :headed_usual_terms | :lone_heading => @has_headings
    :headed_long_terms | :shouted_long_terms => @has_headings and @has_long_terms
    :visits | :rewritten_terms => false
  }
}

// The entry that a clause stands beside. Only its heading says what the rewritten terms are about.
fn Model.topic_of(self, wording: Wording) -> Topic? {
  if wording is :lone_heading and @has_headings { return none }
  if wording is :rewritten_terms and not @has_headings and not @is_replacement(wording) {
    return none
  }

  wording.topic
}

fn Model.is_refused(self, wording: Wording) -> Bool {
  @rulings_on(:clause(wording)).last()?.answer == :refuse
}

fn Model.hides_a_refusal(self, wording: Wording) -> Bool {
  match wording {
    :headed_usual_terms => @is_refused(:usual_terms)
    :headed_long_terms => @is_refused(:long_terms) or @is_refused(:shouted_long_terms)
    :shouted_long_terms => @is_refused(:long_terms) or @is_refused(:headed_long_terms)
    else => false
  }
}

fn Model.rulings_on(self, point: Point) -> List<Ruling> { @rulings.filter(it => it.point == point) }

fn Model.is_replacement(self, wording: Wording) -> Bool {
  @rulings_on(:clause(wording)).last()?.answer == :accept_in_place
}

fn Model.is_missing(self, topic: Topic) -> Bool {
  (topic != :press or @is_press_mandatory)
    and not @draft.any(it => @topic_of(it) == topic and (@is_in_book(it) or @is_replacement(it)))
}

fn Model.may_replace(self, point: Point) -> Bool {
  point is :clause(wording)
    and @topic_of(wording) is some(topic)
    and (@is_missing(topic) or @is_replacement(wording))
}

fn Model.standing(self, point: Point) -> Standing {
  rulings = @rulings_on(point)
  if rulings.last()?.answer == :refuse { return :refused }
  if point is :clause(wording) and @is_in_book(wording) and not @hides_a_refusal(wording) {
    return :standard
  }

  last = rulings.last() else return :waiting
  has_same_words = last.draft.map(it => Int(it)).sorted() == @draft.map(it => Int(it)).sorted()
  if point is :clause(_) or has_same_words { :accepted } else { :waiting }
}

fn Model.blocks(self, point: Point) -> Bool { @standing(point) is :waiting | :refused }

fn Model.points(self) -> List<Point> {
  var points = @draft.map(it => Point.clause(it))
  for topic in Topic.all {
    is_argued = @blocks(:omission(topic))
      and @draft.any(it => @topic_of(it) == topic and @blocks(:clause(it)))
    if @is_missing(topic) and not is_argued { points.push(:omission(topic)) }
  }

  points
}

fn Model.may_sign(self) -> Bool { @stage is :open and not @points().any(it => @blocks(it)) }

// Returns whether the action succeeds. `seen` is how things stood on the screen that it came from.
fn Model.apply(edit self, action: Action, seen: Model) -> Bool {
  is_current = @stage is :open and @number == seen.number
  match action {
    :revise(draft) if is_current and draft != @draft => (@draft, @number) = (draft, @number + 1)
    :decide(at, answer) if is_current => {
      point = copy seen.points()[at]
      is_as_seen = @points().has(point)
        and @rulings_on(point) == seen.rulings_on(point)
        and @may_replace(point) == seen.may_replace(point)
      if not is_as_seen or @standing(point) is :standard { return false }
      if answer is :accept_in_place and not @may_replace(point) { return false }
      @rulings.push(Ruling { point, answer, draft: @draft })
    }
    :sign if is_current and @may_sign() => @stage = :signed
    :drop if is_current => @stage = :dropped
    :reopen if @stage != :signed => @stage = :open
    // A signed contract keeps the book that it had.
    :toggle_press => if @stage != :signed { @is_press_mandatory = not @is_press_mandatory }
    :toggle_long_terms => if @stage != :signed { @has_long_terms = not @has_long_terms }
    :toggle_headings => if @stage != :signed { @has_headings = not @has_headings }
    else => return false
  }

  true
}

// What each point's card lists, given the office's other contract.
fn Model.decided_before(self, other: Model?) -> List<List<(Answer, Stage)>> {
  @points().map(point => {
    earlier = other else return []
    last = copy (earlier.rulings_on(point).last() else return [])
    if point is :clause(_) and @standing(point) is :waiting {
      [(last.answer, earlier.stage)]
    } else {
      []
    }
  })
}

data Screen { points: List<Text>, number: Int, stage: Stage, may_sign: Bool }

fn Model.screen(self) -> Screen {
  points = @points().map(point => match point {
    :clause(wording) => "{wording.words} {@standing(point).name}"
    :omission(topic) =>
      "No {[publicity, pay_in_30, english_law][Int(topic)]} {@standing(point).name}"
  })

  Screen { points, number: @number, stage: @stage, may_sign: @may_sign() }
}

// ## Playing it on the server

fn stage_of<By>(sent: records.Stage<By>) -> Stage {
  match sent {
    :open => :open
    :signed(_) => :signed
    :dropped(_) => :dropped
  }
}

fn screen_of(shown: contracts.Reviewed) -> Screen {
  points = shown.cards.map(card => match card.question.subject {
    :clause(words) => "{words} {card.standing.name}"
    :omission(required) => "No {required.words} {card.standing.name}"
  })

  Screen {
    points,
    number: shown.draft_number,
    stage: stage_of(shown.stage),
    may_sign: shown.may_sign,
  }
}

fn lists_of(shown: contracts.Reviewed) -> List<List<(Answer, Stage)>> {
  shown.cards.map(card => decided_before(card).map(line => {
    accepted = if line.opinion.was_in_place_of_ours {
      Answer.accept_in_place
    } else {
      Answer.accept
    }

    (if line.opinion.verdict is :refused { Answer.refuse } else { accepted }, stage_of(line.stage))
  }))
}

// One contract, on the server and in the model.
data Deal { office: Office, id: Text, model: Model, shown: contracts.Reviewed }

fn has_headings(office: Office) -> Bool {
  not entry_called(office.sam, "Payment").entry.headings.is_empty()
}

fn Deal.new(office: Office, draft: List<Wording>) -> Deal {
  id = paste(office.sam, draft.map(it => it.words))
  model = Model {
    draft,
    is_press_mandatory: entry_called(office.sam, "Publicity").entry.is_mandatory,
    has_long_terms: entry_called(office.sam, "Payment").entry.alternatives.size == 2,
    has_headings: has_headings(office),
  }

  Deal { office, id, model, shown: office.sam.send(Server.contracts.get(id)) }
}

// Returns whether it succeeded. A refusal has to be an orderly one, and not a broken rule's 500.
fn Deal.send(self, action: Action) -> Bool {
  (Office { lena, sam }, number) = (@office, @shown.draft_number)
  reply = match action {
    :revise(draft) => sam.post_call(
      Server.drafts.add(@id, Seen.of(number), numbered(draft.map(it => it.words)), "")
    )
    :decide(at, answer) => lena.post_call(
      Server.deciding.decide(@id, number, Seen.of(@shown.cards[at].question), answer, "Why.")
    )
    :sign => sam.post_call(Server.closing.sign(@id, number))
    :drop => sam.post_call(Server.closing.drop(@id, number))
    :reopen => lena.post_call(Server.closing.reopen(@id))
    :toggle_press => {
      edit_entry(lena, "Publicity", it => { it.is_mandatory = not it.is_mandatory })
      return true
    }
    :toggle_headings => {
      set_headings(
        lena,
        "Payment",
        if has_headings(@office) { [] } else { ["Payment", "Invoice Days"] },
      )
      return true
    }
    :toggle_long_terms => {
      edit_entry(lena, "Payment", it => {
        if it.alternatives.size == 2 {
          it.alternatives.truncate(1)
        } else {
          it.alternatives.push(Alternative { id: 2, text: pay_in_90 })
        }
      })

      return true
    }
  }

  expect reply.status() is 200 | 400 | 409
  reply.status() == 200
}

// Sends the actions at once, all from the same screen. Taking them in some order has to explain
// every reply, and the review that's left.
fn Deal.act_at_once(edit self, actions: [Action]) {
  before = copy self
  succeeded = tasks.map_index(actions.size, at => before.send(actions[at]))
  @shown = @office.sam.send(Server.contracts.get(@id))
  outcomes = orders_of(actions.size).filter_map(order => {
    var model = copy before.model
    for at in order {
      if model.apply(actions[at], before.model) != succeeded[at] { return none }
    }

    some(model)
  })

  expect outcomes.map(it => it.screen()).has(screen_of(@shown))
  @model = outcomes.first_where(it => it.screen() == screen_of(@shown)) else panic("it's there")
}

fn orders_of(count: Int) -> List<List<Int>> {
  if count == 0 { return [[]] }
  orders_of(count - 1)
    .flat_map(order => List.filled_by(count, at => order[..at] + [count - 1] + order[at..]))
}

fn drawn_draft(edit rng: random.Rng) -> List<Wording> {
  List.filled_by(1 + rng.below(4), _ => Wording.all[rng.below(Wording.all.size)])
}

// Half are decisions, so that contracts often come clear.
fn drawn_action(edit rng: random.Rng, model: Model) -> Action {
  match rng.below(20) {
    0 => :revise(drawn_draft(edit rng))
    1 => :revise(model.draft.reversed())
    2 => :revise(model.draft + [Wording.all[rng.below(Wording.all.size)]])
    3 | 4 => :sign
    5 => :drop
    6 => :reopen
    7 => :toggle_press
    8 => :toggle_long_terms
    9 => :toggle_headings
    10..=13 if model.stage is :dropped => :reopen
    else => :decide(rng.below(model.points().size), Answer.all[rng.below(3)])
  }
}

// Of two such edits at once, the book refuses one. book.tests covers that.
fn edits_payment(action: Action) -> Bool { action is :toggle_long_terms | :toggle_headings }

test "the server agrees with the model, when up to three people act at once" (seed: u32) {
  set_time_limit(5m)
  play(() => {
    office = open_office()
    var rng = random.new(seed), earlier: Model? = none
    for _ in 0..2 {
      var deal = Deal(office, drawn_draft(edit rng))
      if rng.below(2) == 0 { deal.act_at_once([:toggle_headings]) }
      for _ in 0..25 {
        var actions = List<Action>()
        for _ in 0..=rng.below(3) {
          action = drawn_action(edit rng, deal.model)
          if not actions.any(it => it == action or (edits_payment(it) and edits_payment(action))) {
            actions.push(action)
          }
        }

        deal.act_at_once(actions)
        expect lists_of(deal.shown) == deal.model.decided_before(earlier)
      }

      earlier = deal.model
    }
  })
}

// On a clear contract of long terms and our law, each of these can spoil some of the others.
const rivals: List<Action> = [
  :sign,
  :drop,
  :decide(0, :refuse),
  :decide(0, :accept),
  :revise([:long_terms, :our_law, :visits]),
  :revise([:our_law, :long_terms]),
  :toggle_press,
]

test "any two rival actions end as if one of them came first" {
  set_time_limit(5m)
  first = each(0..rivals.size)
  play(() => {
    office = open_office()
    simulate(only: [], () => {
      for second, rival in rivals {
        if second == first { continue }
        var deal = Deal(office, [:long_terms, :our_law])
        if deal.model.is_press_mandatory { deal.act_at_once([:toggle_press]) }
        deal.act_at_once([:decide(0, :accept_in_place)])
        expect deal.shown.may_sign
        deal.act_at_once([rivals[first], rival])
      }
    })
  })
}

test "a signing or a decision that races the removal of its heading goes by one book" {
  set_time_limit(5m)
  rival = each(Action.sign, Action.decide(0, :refuse))
  play(() => {
    office = open_office()
    simulate(only: [], () => {
      var deal = Deal(office, [:headed_usual_terms, :our_law, :lone_heading])
      if not deal.model.has_headings { deal.act_at_once([:toggle_headings]) }
      expect deal.shown.may_sign
      deal.act_at_once([rival, :toggle_headings])
    })
  })
}
