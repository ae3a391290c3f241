// A contract's earlier drafts and decisions.
import locale
import extra/diff_view
import extra/prose_diff { Paragraph, Span }
import widgets/dialog
import ../../share/clauses { Reading }
import ../../src/drafts
import ../../src/history { PastDecision, Round }
import ./wording { Wording, spelled_out }

// Compares the latest draft with an earlier one.
pub view Changes(id: Text, latest: Int) {
  var earlier = max(1, latest - 1)
  live before = Server.drafts.reading_of(id, @earlier)
  live after = Server.drafts.reading_of(id, latest)

  <label class="since">
    "Changes since"
    <select value={edit @earlier}>
      for number in 1..latest { <option value={number}>"Draft {number}"</option> }
    </select>
  </label>
  if @before is some(old_draft) and @after is some(new_draft) {
    <diff_view.Prose
      class="wording card"
      before={paragraphs(old_draft)}
      after={paragraphs(new_draft)}
    />
  }
}

fn paragraphs(draft: Reading) -> List<Paragraph> {
  draft.clauses.map(clause => Paragraph {
    spans: [Span { text: spelled_out(clause.words) }],
    label: clause.label,
  })
}

pub view History(id: Text) {
  live rounds = Server.history.rounds(id)

  for round in @rounds else [] { <RoundCard id={id} round={round}/> }
}

view RoundCard(id: Text, round: Round) {
  var is_reading = false

  <div class="round card stack">
    <div class="row">
      <div class="subject">
        <h3>"Draft {round.number}"</h3>
        <small class="muted">
          "Pasted by {round.pasted_by} on {locale.date_time(round.pasted_at)}"
        </small>
      </div>
      <button class="small end" on.click={@is_reading = true}>
        "Read draft {round.number} as pasted"
      </button>
    </div>
    if not round.note.is_blank() { <p class="note">"“{round.note}”"</p> }
    for i, decision in round.decisions key i { <DecisionRecord decision={decision}/> }
  </div>
  if @is_reading {
    <PastedText id={id} number={round.number} on.close={@is_reading = false}/>
  }
}

view DecisionRecord(decision: PastDecision) {
  live opinion = decision.opinion

  <div class="record is-{@opinion.verdict.name}">
    <strong>{decision.point_name}</strong>
    <p class="verdict">
      "{@opinion.lawyer} {@opinion.verdict.name} "
      if decision.subject is :omission(_) { "the omission" } else { "these words" }
      if @opinion.was_in_place_of_ours { " in place of ours" }
    </p>
    if decision.subject is :clause(words) { <Wording words={words}/> }
    if not @opinion.note.is_blank() { <p class="note">"“{@opinion.note}”"</p> }
    <small class="muted">{locale.date_time(@opinion.at)}</small>
  </div>
}

view PastedText(id: Text, number: Int, on.close) {
  live text = Server.drafts.text_of(id, number)

  <dialog.Dialog aria-label="Draft {number}" class="roomy" on.close={on.close()}>
    <div class="stack">
      <div class="row">
        <h2>"Draft {number}"</h2>
        <button class="end" on.click={on.close()}>"Close"</button>
      </div>
      <p class="wording pasted">{@text else ""}</p>
    </div>
  </dialog.Dialog>
}
