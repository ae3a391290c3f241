// The controls that sign, drop and reopen a contract.
import icons { Icon }
import locale
import widgets/dialog
import ../../src/closing
import ../../src/contracts { Byline, Reviewed }

pub view SignButton(contract: Reviewed) {
  <button
    class="primary"
    on.click={
      number = contract.draft_number
      detail = "The contract and its review are then kept as they are. This can't be undone."
      if await dialog.confirm(
        "Mark draft {number} as signed?",
        detail: detail,
        accept: "It's signed",
      ) {
        await Server.closing.sign(contract.id, number)
      }
    }
  >
    <Icon name={icons.signature}/>"Mark as signed"
  </button>
}

pub view DropButton(contract: Reviewed) {
  <button
    class="ghost"
    on.click={
      number = contract.draft_number
      detail = "The lawyers will stop reviewing it. You can reopen it later."
      if await dialog.confirm("Drop this contract?", detail: detail, accept: "Drop it") {
        await Server.closing.drop(contract.id, number)
      }
    }
  >
    "Drop"
  </button>
}

pub view SignedNotice(contract: Reviewed, byline: Byline) {
  <aside class="card stack">
    <h2 class="row success"><Icon name={icons.signature}/>"Signed"</h2>
    <p>"Draft {contract.draft_number} was marked as signed by {who_and_when(byline)}."</p>
    <p class="muted">"This review shows the clause book as it was then."</p>
  </aside>
}

pub view DroppedNotice(contract: Reviewed, byline: Byline) {
  <aside class="card stack">
    <h2>"Dropped"</h2>
    <p>"This contract was dropped by {who_and_when(byline)}."</p>
    <button on.click={await Server.closing.reopen(contract.id)}>"Reopen"</button>
  </aside>
}

fn who_and_when(byline: Byline) -> Text { "{byline.person} on {locale.date_time(byline.at)}" }
