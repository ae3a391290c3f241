// The panel beside a review, which says what still blocks signing.
import ../../src/contracts { Reviewed }
import ../../src/review { Point }
import ../../src/verdicts { Standing }
import ./reply { ReplyButton }
import ./stages { SignButton }
import ./standings

pub view Blockers(contract: Reviewed, on.pick: Point) {
  live refused = contract.points.filter(point => point.standing is :refused)
  live waiting = contract.points.filter(point => point.standing is :waiting)
  live count = @refused.size + @waiting.size

  <aside class="card stack" aria-label="What blocks signing">
    <h2 aria-live="polite">
      if contract.may_sign {
        "Ready to sign"
      } else {
        "{@count.with_noun("point blocks", "points block")} signing"
      }
    </h2>
    <Tally points={contract.points}/>
    <BlockerList title="Take back to the customer" points={@refused} on.pick={on.pick(value)}/>
    if not @refused.is_empty() { <ReplyButton refused={@refused}/> }
    <BlockerList title="Waiting for a lawyer" points={@waiting} on.pick={on.pick(value)}/>
    if contract.may_sign { <SignButton contract={contract}/> }
  </aside>
}

// A stripe for each point, in the contract's order, and how many there are of each color.
view Tally(points: [Point]) {
  <div class="stripes" aria-hidden="true">
    for point in points { <span class="is-{point.standing.name}"></span> }
  </div>
  <ul class="tally">
    for standing in Standing.all {
      count = points.count(point => point.standing == standing)
      if count == 0 { continue }
      <li class="row">
        <span class="status {standings.tone(standing)}">"{standings.label(standing)} "</span>
        <span class="end number">"{count}"</span>
      </li>
    }
  </ul>
}

view BlockerList(title: Str, points: [Point], on.pick: Point) {
  if points.is_empty() { return }
  <div class="blockers">
    <h3 class="caption">{title}</h3>
    for point in points {
      <button class="plain is-{point.standing.name}" on.click={on.pick(point)}>
        {point.name.in_full()}
      </button>
    }
  </div>
}
