// How a waiting clause's words were decided in other contracts.
import locale
import ../../src/precedents { Precedent, Precedents }
import ./decisions

pub view DecidedBefore(precedents: Precedents) {
  if precedents.lines.is_empty() { return }
  <div class="decided-before">
    <h4 class="caption">"Decided before"</h4>
    <ul>
      for line in precedents.lines { <PrecedentLine line={line}/> }
    </ul>
    if precedents.more > 0 {
      <p class="muted">"and {precedents.more.with_commas()} more"</p>
    }
  </div>
}

view PrecedentLine(line: Precedent) {
  live opinion = line.opinion

  <li class="is-{@opinion.verdict.name}">
    <p>
      <a href="/contracts/{line.contract_id}">"{line.customer}: {line.title}"</a>
      match line.stage {
        :open => {}
        :signed(_) => <span class="badge primary">"Signed"</span>
        :dropped(_) => <span class="badge">"Dropped"</span>
      }
    </p>
    <p>
      "{decisions.answer_of(@opinion, @opinion.was_in_place_of_ours)} "
      <span class="muted">"on {locale.date_time(@opinion.at)}"</span>
    </p>
    if not @opinion.note.is_blank() { <p class="note">"“{@opinion.note}”"</p> }
  </li>
}
