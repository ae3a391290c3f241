// A message that asks the customer for the changes that the lawyers want.
import icons { Icon }
import widgets/dialog
import widgets/toasts
import ../../share/clauses
import ../../src/cards { Card, Ours }

pub view ReplyButton(refused: [Card]) {
  var is_open = false

  <button on.click={@is_open = true}><Icon name={icons.mail}/>"Draft a reply"</button>
  if @is_open {
    <ReplyDialog refused={refused} on.close={@is_open = false}/>
  }
}

view ReplyDialog(refused: [Card], on.close) {
  var message = reply_to(refused)

  <dialog.AlertDialog aria-label="Reply to the customer" class="roomy" on.close={on.close()}>
    <form
      on.submit={
        if await Clipboard.write(@message) {
          toasts.show("Copied. Paste it into your email.", kind: :success)
          await on.close()
        } else {
          toasts.show("Your browser wouldn't copy it. Select the text and copy that.", kind: :error)
        }
      }
    >
      <hgroup>
        <h2>"Reply to the customer"</h2>
        <p>"This leaves out the lawyers' notes, and the alternatives that we'd settle for."</p>
      </hgroup>
      <textarea aria-label="Message" value={edit @message}></textarea>
      <footer>
        <button type="button" on.click={on.close()}>"Close"</button>
        <button class="primary"><Icon name={icons.clipboard}/>"Copy"</button>
      </footer>
    </form>
  </dialog.AlertDialog>
}

fn reply_to(refused: [Card]) -> Text {
  requests = refused.map(request_for).join("\n\n")
  "Thank you for your draft. We need these changes before we can sign.\n\n{requests}"
}

// A customer's clause is quoted, since its label may be another's too.
fn request_for(card: Card) -> Text {
  match (card.theirs, card.ours) {
    (some(theirs), some(ours)) =>
      "Please replace this:\n{quoted(theirs.pasted.lines)}\nwith this:\n{our_wording(ours)}"
    (some(theirs), none) => "Please remove this:\n{quoted(theirs.pasted.lines)}"
    (none, some(ours)) => "{ours.title}: please add this clause.\n{our_wording(ours)}"
    (none, none) => panic("an omission always has its entry")
  }
}

fn our_wording(ours: Ours) -> Text { quoted(clauses.nonblank_lines(ours.preferred_as_typed)) }

fn quoted(lines: [Text]) -> Text { "“{lines.join("\n")}”" }
