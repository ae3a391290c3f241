// Corrects a contract's customer or title.
import editing { Draft }
import widgets/dialog
import ../../src/contracts { Reviewed }
import ./layout { Field }

pub view RenameButton(contract: Reviewed) {
  var is_open = false

  <button class="ghost" on.click={@is_open = true}>"Rename"</button>
  if @is_open {
    <RenameDialog contract={contract} on.close={@is_open = false}/>
  }
}

view RenameDialog(contract: Reviewed, on.close) {
  var draft = Draft.of(contract.name)

  <dialog.Dialog aria-label="Rename this contract" on.close={on.close()}>
    <form
      edits={edit @draft}
      key={contract.id}
      on.submit={
        await Server.contracts.rename(contract.id, form)
        on.close()
      }
    >
      <h2>"Rename this contract"</h2>
      <Field label="Customer" value={edit @draft.customer} required/>
      <Field label="Contract title" value={edit @draft.title} required/>
      <footer>
        <button type="button" on.click={on.close()}>"Cancel"</button>
        <button class="primary">"Save"</button>
      </footer>
    </form>
  </dialog.Dialog>
}
