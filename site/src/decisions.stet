// What a lawyer has decided about a point, and the form in which they decide.
import calls
import widgets/relative_time { RelativeTime }
import ../../src/deciding { Answer }
import ../../src/opinions { Opinion }
import ../../src/review { Point }
import ./add_to_book { AddToBook }
import ./standings

// The draft that's on the screen.
pub data Shown { contract_id: Text, draft_number: Int }

pub view Decision(point: Point, shown: Shown, may_decide: Bool) {
  var is_changing = false

  if point.opinion is some(opinion) {
    <div class="opinion row">
      <OpinionText point={point} opinion={opinion}/>
      if may_decide and point.standing is :accepted and point.question.subject is :clause(words) {
        <AddToBook point={point} words={words}/>
      }
      if may_decide and point.standing is not :waiting {
        <button
          class="ghost small"
          aria-label="Change the decision on {point.name.in_full()}"
          aria-expanded={@is_changing}
          on.click={@is_changing = not @is_changing}
        >
          "Change"
        </button>
      }
    </div>
  }
  if may_decide and (point.standing is :waiting or @is_changing) {
    <DecisionForm point={point} shown={shown} on.done={@is_changing = false}/>
  }
}

view OpinionText(point: Point, opinion: Opinion) {
  <div>
    <p>
      <strong>"{headline(point, opinion)} "</strong>
      <RelativeTime class="muted" at={opinion.at} is_past={true}/>
    </p>
    if not opinion.note.is_blank() { <p class="note">{opinion.note}</p> }
  </div>
}

fn headline(point: Point, opinion: Opinion) -> Text {
  if opinion.verdict is :accepted and point.standing is :waiting {
    return "The contract has changed since {opinion.lawyer} accepted this in draft {opinion.draft_number}"
  }

  answer_of(opinion)
}

pub fn answer_of(opinion: Opinion) -> Text {
  if opinion.verdict is :refused { return "Refused by {opinion.lawyer}" }
  if opinion.is_replacement {
    "Accepted in place of ours by {opinion.lawyer}"
  } else {
    "Accepted by {opinion.lawyer}"
  }
}

view DecisionForm(point: Point, shown: Shown, on.done) {
  live decision = calls.deciding_on(point.question)
  live name = point.name.in_full()

  // The page puts an unsent note back by its form's key. An anchor can pass to other words.
  <form
    key={point.question.subject}
    on.submit={
      await Server.deciding.decide(shown.contract_id, shown.draft_number, @decision.seen, form)
      await on.done()
    }
  >
    <div>
      <textarea
        name="note"
        aria-label="Note on {@name}"
        placeholder="Note for sales (needed if you refuse)"
        rows="1"
      ></textarea>
    </div>
    <div class="row">
      for (answer, label) in choices(point) key answer {
        <button
          name="answer"
          value={answer.name}
          class={if answer is :refuse { "refuse end" } else { "accept" }}
          aria-label="{label}: {@name}"
        >
          {label}
        </button>
      }
    </div>
  </form>
}

fn choices(point: Point) -> List<(Answer, Text)> {
  match (point.question.subject, point.question.may_replace) {
    (:omission(_), _) => [(:accept, "Accept without it"), (:refuse, "Refuse")]
    (:clause(_), none) => [(:accept, "Accept"), (:refuse, "Refuse")]
    (:clause(_), some(_)) => [
      (:accept_in_place, "Accept in place of ours"),
      (:accept, "Accept, but still require ours"),
      (:refuse, "Refuse"),
    ]
  }
}
