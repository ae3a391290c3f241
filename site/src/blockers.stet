// The panel beside a review, which says what still blocks signing.
import ../../src/cards { Card }
import ../../src/contracts { Reviewed }
import ../../src/verdicts { Standing }
import ./reply { ReplyButton }
import ./stages { SignButton }
import ./standings

pub view Blockers(contract: Reviewed, on.pick: Card) {
  live refused = contract.cards.filter(card => card.standing is :refused)
  live waiting = contract.cards.filter(card => card.standing is :waiting)
  live count = @refused.size + @waiting.size

  <aside class="card stack" aria-label="What blocks signing">
    <h2 aria-live="polite">
      if contract.may_sign {
        "Ready to sign"
      } else {
        "{@count.with_noun("point blocks", "points block")} signing"
      }
    </h2>
    <Tally cards={contract.cards}/>
    <BlockerList title="Take back to the customer" cards={@refused} on.pick={on.pick(value)}/>
    if not @refused.is_empty() { <ReplyButton refused={@refused}/> }
    <BlockerList title="Waiting for a lawyer" cards={@waiting} on.pick={on.pick(value)}/>
    if contract.may_sign { <SignButton contract={contract}/> }
  </aside>
}

// A stripe for each point, in the contract's order, and how many there are of each color.
view Tally(cards: [Card]) {
  <div class="stripes" aria-hidden="true">
    for card in cards { <span class="is-{card.standing.name}"></span> }
  </div>
  <ul class="tally">
    for standing in Standing.all {
      count = cards.count(card => card.standing == standing)
      if count == 0 { continue }
      <li class="row">
        <span class="status {standings.tone(standing)}">"{standings.label(standing)} "</span>
        <span class="end number">"{count}"</span>
      </li>
    }
  </ul>
}

view BlockerList(title: Str, cards: [Card], on.pick: Card) {
  if cards.is_empty() { return }
  <div class="blockers">
    <h3 class="caption">{title}</h3>
    for card in cards {
      <button class="plain is-{card.standing.name}" on.click={on.pick(card)}>
        {card.name.in_full()}
      </button>
    }
  </div>
}
