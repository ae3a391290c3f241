// What a lawyer has decided about a point, and the form in which they decide.
import calls
import widgets/relative_time { RelativeTime }
import ../../src/cards { Card }
import ../../src/deciding { Answer }
import ../../src/opinions { Opinion }
import ./add_to_book { AddToBook }

// The draft that's on the screen.
pub data Shown { contract_id: Text, draft_number: Int }

pub view Decision(card: Card, shown: Shown, may_decide: Bool) {
  var is_changing = false

  if card.opinion is some(opinion) {
    <div class="opinion row">
      <OpinionText card={card} opinion={opinion}/>
      if may_decide
          and card.standing is :accepted
          and card.theirs is some(theirs)
          and card.question.subject is :clause(words) {
        <AddToBook card={card} theirs={theirs} words={words}/>
      }
      if may_decide and card.standing is not :waiting {
        <button
          class="ghost small"
          aria-label="Change the decision on {card.name.in_full()}"
          aria-expanded={@is_changing}
          on.click={@is_changing = not @is_changing}
        >
          "Change"
        </button>
      }
    </div>
  }
  if may_decide and (card.standing is :waiting or @is_changing) {
    <DecisionForm card={card} shown={shown} on.done={@is_changing = false}/>
  }
}

view OpinionText(card: Card, opinion: Opinion) {
  <div>
    <p>
      <strong>"{headline(card, opinion)} "</strong>
      <RelativeTime class="muted" at={opinion.at} is_past={true}/>
    </p>
    if not opinion.note.is_blank() { <p class="note">{opinion.note}</p> }
  </div>
}

fn headline(card: Card, opinion: Opinion) -> Text {
  if opinion.verdict is :accepted and card.standing is :waiting {
    return "The contract has changed since {opinion.lawyer} accepted this in draft {opinion.draft_number}"
  }

  answer_of(opinion, card.theirs?.replaces_ours == true)
}

pub fn answer_of(opinion: Opinion, is_in_place_of_ours: Bool) -> Text {
  if opinion.verdict is :refused { return "Refused by {opinion.lawyer}" }
  if is_in_place_of_ours {
    "Accepted in place of ours by {opinion.lawyer}"
  } else {
    "Accepted by {opinion.lawyer}"
  }
}

view DecisionForm(card: Card, shown: Shown, on.done) {
  live decision = calls.deciding_on(card.question)
  live name = card.name.in_full()

  // The page puts an unsent note back by its form's key. An anchor can pass to other words.
  <form
    key={card.question.subject}
    on.submit={
      await Server.deciding.decide(shown.contract_id, shown.draft_number, @decision.seen, form)
      await on.done()
    }
  >
    <div>
      <textarea
        name="note"
        aria-label="Note on {@name}"
        placeholder="Note for sales (needed if you refuse)"
        rows="1"
      ></textarea>
    </div>
    <div class="row">
      for (answer, label) in choices(card) key answer {
        <button
          name="answer"
          value={answer.name}
          class={if answer is :refuse { "refuse end" } else { "accept" }}
          aria-label="{label}: {@name}"
        >
          {label}
        </button>
      }
    </div>
  </form>
}

fn choices(card: Card) -> List<(Answer, Text)> {
  match (card.question.subject, card.question.may_replace) {
    (:omission(_), _) => [(:accept, "Accept without it"), (:refuse, "Refuse")]
    (:clause(_), none) => [(:accept, "Accept"), (:refuse, "Refuse")]
    (:clause(_), some(_)) => [
      (:accept_in_place, "Accept in place of ours"),
      (:accept, "Accept, but still require ours"),
      (:refuse, "Refuse"),
    ]
  }
}
